# Notes

## Open questions
- **Should a numeral that only a premise asks about get its own line?** Rule 15 is taken to mean an
  input of a rule's conclusion. So with just `(f 0) --- (f 1)`, 0 counts under "an unlisted Int".

## Rules that must always hold
1. My rule passes only if its premises can be ordered so that every input is known before use, and
   every output of its conclusion is known at the end.
2. If there is such an order, it's found, however I happened to list the premises.
3. Variables in different rules are always distinct, whatever I named them.
4. Each reported overlap includes a term that matches both conclusions.
5. If I'm told "0 problems", every `never` is true, and no `unique` relation has two answers, or two
   rules that apply, for the same inputs. That assumes only that relations with no rules are as I
   declared them.
6. I'm told of each construct that no rule covers, however my rules hand it around.
7. A judgment with an unknown name, the wrong number of terms or a term of the wrong kind never
   passes.
8. I'm never shown a gap that has a term about which my rules can derive something at that input.
9. The order of my rules, premises and relations never changes which constructs are reported.
10. The order of my declarations and premises never changes which pairs are reported.
11. A numeral never passes as a term of a kind that neither lists it nor has `...`.
12. A file that passed before still passes, unless it has a gap where a `!=` shuts a term out, an
    invisible character outside a comment, or a problem in lines that a comment used to hide.
13. A rule never covers a term that its `!=` shuts out.
14. Which line ending I use never changes my report.
15. Every uncovered numeral that a well-formed rule has, or shuts out, as a whole input gets its own
    line.

## Other rules
- Problems are printed in the order of the source. A gap is placed at its relation, and an overlap
  at the later rule. Columns count characters.
- Kinds, constructs, relations, rules and `never`s each have their own names, which are compared
  exactly. Only one kind may list a name, even a numeral, and there are no subkinds: write "is a
  value" as a relation.
- `zero` and `(zero)` are the same term. Apart from numerals, a rule can only name the constants
  that are listed, even in a kind with `...`.
- A numeral is `0`, or ASCII digits that don't begin with 0 and may follow a `-`. It equals only
  itself, and is a constant of every kind with `...` that doesn't list it, even if another kind does.
- In a `!=`, a numeral takes the other side's kind, and never gives one, even if it's listed. If that
  side has no kind, or is a numeral too, it's accepted.
- A kind may list a construct with parts whose name is a numeral, as in `(kind Bits end (1 Bits))`.
  In that kind, `1` is just that construct, and `(1 end)` gives its kind to a `!=`.
- A numeral's kind is checked before its terms are counted, so `(2 ?x)` as a Bit is reported as
  `Bit has no constant 2`.
- Every kind is taken to have terms, even one with no base case.
- Only a judgment's first mistake is reported. A variable's kind comes from the conclusion, or else
  from the first premise that uses it. A `!=` comes last, and waits until one side has a kind.
- If premises disagree about a variable's kind, the later one is reported. But none of them limits
  coverage or keeps rules apart, so that their order can't matter. In such a rule, a `!=` plays no
  part either if it has, inside a construct, a variable that gets no kind from the conclusion or the
  other premises that are left.
- A rule with a malformed conclusion covers, overlaps and fits nothing, and doesn't count as one of
  its relation's rules. One with a malformed premise does, but its flow and its answer aren't
  checked until that's mended.
- A variable that comes from nowhere is reported once for each judgment that needs it. Each `_` is
  its own variable, so two in one judgment give two lines.
- A bar in a `never` makes it a bad declaration, and a `!=` there is a malformed judgment.
- A `never` is believed if either of its relations has no rules.
- One premise may serve as both judgments of a `never`.
- If two rules can give a `never`'s judgments either way round, each way gets a line.
- Where two rules' variables are made equal, an overlap shows the later rule's name for them, and an
  `unproved` line shows RULE2's. A `never`'s own names show only inside a term that the rules leave
  open.
- A rule with `(!= ?x ?x)` can never apply, so it overlaps nothing.
- A premise's output may be a pattern, or already known. Either way, it gives all of its variables.
- Every relation that isn't `partial` is covered, one input at a time, even if it has no rules. It
  gets its own gaps, even where another has the same one. There's one for each construct at each
  input, with one example. It says "this case of" if the construct has some term covered.
- Where a whole input of a conclusion is a variable that's also a whole input of a premise, the rule
  covers there only what the premise's relation covers at that input. If it's handed to several
  premises or inputs, even of its own relation, all of them have to cover the term. A variable
  inside a construct isn't followed.
- A term is followed through any number of relations, `partial` or not. Going round in a circle
  covers nothing: some rule has to deal with the term in the end.
- `(f (succ ?n)) --- (f (succ ?n))` covers nothing, since it only goes round in a circle. A
  construct that's handed whole to any other input isn't followed, so two relations that only hand
  `(succ ?n)` to each other both cover it.
- A premise limits nothing if it's malformed, or if its relation has no rules.
- A `!=` between a variable and a term with no variable or `_`, either way round, shuts that term
  out. The rule covers nothing that has it where the conclusion's input has the variable, at any
  depth. Several count together, and they count when a term is followed.
- An unlisted numeral is covered and shut out like any constant. If it's uncovered, it gets its own
  line where a rule has it, or shuts it out, as the whole of that input or of one that the term is
  handed to. Those lines follow the listed constructs, from the least numeral to the greatest. Any
  other numeral counts under "an unlisted" one.
- A rule that only goes round in a circle still gives lines to its numerals, and to those of the
  other inputs that it hands the term to.
- A gap's `...` leaves out the numerals that the rules have at that place, and doesn't list them.
- For coverage, a repeated variable counts as any term, and all other premises are assumed to hold.
