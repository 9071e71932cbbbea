# Notes

## Open questions
- **Does `(f (succ ?n)) --- (f (succ ?n))` cover `succ`?** Taken as no, since it only goes round in
  a circle, though its input isn't a variable. A construct that's handed whole to any other input
  isn't followed, so two relations that only hand `(succ ?n)` to each other both cover it.
- **Which of two premises is malformed, if they disagree about a variable's kind?** The later one is
  reported. For coverage it's taken as both, so that their order can't change the gaps.

## Rules that must always hold
1. My rule passes only if its premises can be ordered so that every input is known before use, and
   every output of its conclusion is known at the end.
2. If there is such an order, it's found, however I happened to list the premises.
3. Variables in different rules are always distinct, whatever I named them.
4. Each reported overlap includes a term that matches both conclusions.
5. If two rules of a one-answer relation could apply to the same inputs, I'm told.
6. I'm told of each construct that no rule covers, however my rules hand it around.
7. A judgment with an unknown name, the wrong number of terms or a term of the wrong kind never
   passes.
8. I'm never shown a gap that has a term about which my rules can derive something at that input.
9. The order of my rules, premises and relations never changes which constructs are reported.

## Other rules
- Problems are printed in the order of the source. A gap is placed at its relation, and an overlap
  at the later rule. Columns count characters.
- Kinds, constructs, relations and rules each have their own names, which are compared exactly. A
  construct belongs to one kind, and there are no subkinds: write "is a value" as a relation.
- `zero` and `(zero)` are the same term. A rule can only name the constants that are listed, even in
  a kind with `...`.
- Every kind is taken to have terms, even one with no base case.
- Only a judgment's first mistake is reported. A variable's kind comes from the conclusion, or else
  from the first premise that uses it. A `!=` comes last, and waits until one side has a kind.
- A rule with a malformed conclusion covers and overlaps nothing. One with a malformed premise does
  both, but its flow isn't checked until that's mended.
- A variable that comes from nowhere is reported once for each judgment that needs it. Each `_` is
  its own variable, so two in one judgment give two lines.
- Inputs alone decide an overlap, and only a `!=` excuses one: a single one whose sides are equal
  throughout the overlap.
- `unique` compares pairs of rules, and doesn't look at where an answer comes from.
- A rule with `(!= ?x ?x)` can never apply, so it overlaps nothing.
- A premise's output may be a pattern, or already known. Either way, it gives all of its variables.
- Every relation that isn't `partial` is covered, one input at a time, even if it has no rules. It
  gets its own gaps, even where another has the same one. There's one for each construct at each
  input, with one example. It says "this case of" if the construct has some term covered.
- Where a whole input of a conclusion is a variable that's also a whole input of a premise, the rule
  covers there only what the premise's relation covers at that input. If it's handed to several
  premises or inputs, even of its own relation, all of them have to cover the term. A variable
  inside a construct isn't followed.
- A term is followed through any number of relations, `partial` or not. Going round in a circle
  covers nothing: some rule has to deal with the term in the end.
- A premise limits nothing if it's malformed, or if its relation has no rules. A rule with a
  malformed conclusion doesn't count as a rule for that.
- With a `!=` between a variable and a constant, either way round, a rule covers no term that has
  the constant where the conclusion's input has the variable, at any depth. Several count together,
  and they count when a term is followed.
- For coverage, a repeated variable counts as any term, and all other premises are assumed to hold.
