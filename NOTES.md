# Notes

## Open questions
- **Do two conclusions overlap if their outputs differ?** Taken as yes, since that is just how a
  relation gets two answers. Only inputs are compared, and the reported term has `_` for outputs.
- **Can premises excuse an overlap?** Only a `!=` whose sides are equal throughout the overlap.
  Other premises aren't run, so small-step rules that are kept apart by "values don't step" are
  still reported. So are two that only their `!=` taken together keep apart: with just the bits 0
  and 1, a rule for `(!= ?a 0)` overlaps one for `(!= ?a 1)`, though no bit suits both.
- **Should `unique` look at premises?** Taken as no: it compares pairs of rules. So a `unique`
  relation passes with one rule that takes its answer from a relation that has two.
- **Which relations have to cover the language?** Taken as all that aren't marked `partial`, so
  that forgetting a mark can't hide a gap.
- **Does every combination of inputs need a rule?** Taken as no. Each input position is covered on
  its own, since a subtyping relation is meant to have no rule for `bool` against `nat`. But then
  a table for `and` passes with only the rows for 0 0 and 1 1.

## Rules that must always hold
1. My rule passes only if its premises can be ordered so that every input is known before use, and
   every output of its conclusion is known at the end.
2. If there is such an order, it's found, however I happened to list the premises.
3. Variables in different rules are always distinct, whatever I named them.
4. Each reported overlap includes a term that matches both conclusions.
5. If two rules of a one-answer relation could apply to the same inputs, I'm told.
6. I'm told of each construct that no rule covers, however my rules hand it around.
7. A judgment with an unknown name, the wrong number of terms or a term of the wrong kind never
   passes.
8. I'm never shown a gap that has a term about which my rules can derive something at that input.
9. The order of my rules, premises and relations never changes which constructs are reported.

## Other rules
- Problems are printed in the order of the source. A gap is placed at its relation, and an overlap
  at the later rule. Columns count characters.
- Kinds, constructs, relations and rules each have their own names, which are compared exactly. A
  construct belongs to one kind, and there are no subkinds: write "is a value" as a relation.
- `zero` and `(zero)` are the same term. A rule can only name the constants that are listed, even in
  a kind with `...`.
- Every kind is taken to have terms, even one with no base case.
- Only a judgment's first mistake is reported. A variable's kind comes from the conclusion, or else
  from the first premise that uses it. A `!=` comes last, and waits until one side has a kind.
- A rule with a malformed conclusion covers and overlaps nothing. One with a malformed premise does
  both, but its flow isn't checked until that's mended.
- A variable that comes from nowhere is reported once for each judgment that needs it. Each `_` is
  its own variable, so two in one judgment give two lines.
- A rule with `(!= ?x ?x)` can never apply, so it overlaps nothing.
- A premise's output may be a pattern, or already known. Either way, it gives all of its variables.
- Each relation that isn't `partial` gets its own gaps, even where another has the same one. There's
  one for each construct at each input, with one example. It says "this case of" if the construct
  has some term covered.
- Where a whole input of a conclusion is a variable that's also a whole input of a premise, the rule
  covers there only what the premise's relation covers at that input. If it's handed to several
  premises or inputs, even of its own relation, all of them have to cover the term. A variable
  inside a construct isn't followed.
- A term is followed through any number of relations, `partial` or not. Going round in a circle
  covers nothing: some rule has to deal with the term in the end.
- A premise limits nothing if it's malformed, or if its relation has no rules. A rule with a
  malformed conclusion doesn't count as a rule for that. If premises disagree about a variable's
  kind, none of them limits anything, whichever is reported.
- With a `!=` between a variable and a constant, either way round, a rule covers no term that has
  the constant where the conclusion's input has the variable, at any depth. Several count together,
  and they count when a term is followed.
- For coverage, a repeated variable counts as any term, and all other premises are assumed to hold.
