# Notes

## Open questions
None.

## Rules that must always hold
1. My rule passes only if its premises can be ordered so that every input is known before use, and
   every output of its conclusion is known at the end. If there is such an order, it's found.
2. Variables in different rules are always distinct, whatever I named them.
3. Each reported overlap includes a term that matches both conclusions.
4. If I'm told "0 problems", every `never` is true, and no `unique` relation has two answers, or two
   rules that apply, for the same inputs. That takes my word only for what I declared about a
   relation with no rules.
5. A judgment with an unknown name, the wrong number of terms or a term of the wrong kind never
   passes. Nor does a numeral, as a term of a kind that neither lists it nor has `...`.
6. I'm told of each construct that no rule covers, however my rules hand it around. A rule never
   covers a term that its `!=` shuts out.
7. An uncovered numeral gets its own line if a well-formed rule has it, or shuts it out, as a whole
   input of its conclusion.
8. I'm never shown a gap that has a term about which my rules can derive something at that input.
9. The order of my declarations and premises never changes which constructs or pairs are reported.
10. Which line ending I use never changes my report.

## Other rules
These are the rules that neither SPEC.md nor README.md gives.

### Names and terms
- Kinds, constructs, relations, rules and `never`s each have their own names, which are compared
  exactly. There are no subkinds: write "is a value" as a relation.
- `zero` and `(zero)` are the same term. Apart from numerals, a rule can only name the constants
  that are listed, even in a kind with `...`.
- A listed numeral doesn't give its kind to a `!=`.
- A kind may list a construct with parts whose name is a numeral, as in `(kind Bits end (1 Bits))`.
  In that kind, `1` is just that construct, and `(1 end)` does give its kind to a `!=`.
- Every kind is taken to have terms, even one with no base case.

### Malformed rules
- Only a judgment's first mistake is reported. A numeral's kind is checked before its terms are
  counted, so `(2 ?x)` as a Bit is reported as `Bit has no constant 2`.
- A variable's kind comes from the conclusion, or else from the first premise that uses it. A `!=`
  comes last, and waits until one side has a kind.
- If premises disagree about a variable's kind, the later one is reported. But none of them limits
  coverage or keeps rules apart, so that their order can't matter. In such a rule, a `!=` plays no
  part either if it has, inside a construct, a variable that gets no kind from the conclusion or the
  other premises that are left.
- A rule with a malformed conclusion covers, overlaps and fits nothing, and doesn't count as one of
  its relation's rules. One with a malformed premise does, but its flow and its answer aren't
  checked until that's mended.
- A bar in a `never` makes it a bad declaration, and a `!=` there is a malformed judgment.

### Flow and `never`s
- A premise's output may be a pattern, or already known. Either way, it gives all of its variables.
- One premise may serve as both judgments of a `never`.

### Coverage
- A relation that isn't `partial` is checked even if it has no rules.
- A term is followed into a `partial` relation too, and to the other inputs of its own relation.
- A construct that's handed whole to another input isn't followed, so two relations that only hand
  `(succ ?n)` to each other both cover it.
- A term is shut out wherever the conclusion's input has the variable, at any depth. Several such
  terms count together, and they count when a term is followed.

### The report
- Problems are printed in the order of the source. A gap is placed at its relation, and an overlap
  at the later rule. Columns count characters.
- A variable that comes from nowhere is reported once for each judgment that needs it, so two `_` in
  one judgment give two lines.
- If two rules can give a `never`'s judgments either way round, each way gets a line.
- Where variables are made equal, a report may show any one of their names.
- A relation gets its own gaps, even where another has the same one. There's one for each construct
  at each input, with one example.
- The lines for unlisted numerals follow those for the listed constructs, from the least numeral to
  the greatest. A rule that only goes round in a circle still gives lines to its numerals, and to
  those of the other inputs that it hands the term to.
- A gap's `...` doesn't list the numerals that it leaves out.
