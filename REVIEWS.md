# Reviews

## 2027-01-08, at a6f8b87

One small bug. No panic was seen, nor any "0 problems" that the documents rule out.

### Bug: an uncovered numeral gets no line if its rule asks about that numeral again

```lisp
(kind Int ...)
(kind Nat z (s Nat))
(relation pow (in Int) (in Nat) (out Int))
(rule One (pow 1 ?n ?r) --- (pow 1 (s ?n) ?r))
(rule Two (pow 2 z 1))
```

The base case for 1 is missing, so 1 is uncovered: "a rule never covers an input that it asks of the
same relation again" (README.md). NOTES.md says that an uncovered numeral "gets its own line where a
rule has it, or shuts it out, as the whole of that input". So the right answer is:

    <stdin>:3:1: uncovered: no rule covers 1: (pow 1 _ _)
    <stdin>:3:1: uncovered: no rule covers an unlisted Int: (pow ... _ _)
    2 rules checked, 2 problems found.

The program leaves out the first line, and counts 1 problem. The second line doesn't stand in for
it, since README.md says that `...` leaves out "the numerals that the rules have at that place". So
the student would take 1 to be covered, like 2. With `(kind Int 1 ...)`, both lines are printed.

It's the same for a numeral that's shut out: if `(!= ?n 0) (f ?n) --- (f ?n)` is the only rule for
`f`, there's no line for 0.

### For the owner to decide

README.md or NOTES.md allows each of these, and most were settled in earlier tickets. Each was tried,
and could still hurt a user. These all give **0 problems**:

| Rules | What's missed |
|-|-|
| `(never X (l ?x) (p ?x))` and `(l ?x) --- (p ?x)`, where `l` has no rules | The rule breaks the `never` whenever `l` holds. |
| `(!= ?b (num 0)) --- (safe (div _ ?b))` | Division by `(num 0)`. Only a bare constant is shut out, and numerals are usually wrapped. |
| `(nz ?n) --- (f (div _ ?n))` and `(!= ?n 0) --- (nz ?n)` | `(f (div _ 0))`. A variable in a construct isn't followed. |
| `(div 0 0)` and `(!= ?n 0) --- (div _ ?n)` | `(div 1 0)`. Inputs are covered one at a time. |
| Just one of `(f (eq ?n ?n))` and `(!= ?m ?n) --- (f (eq ?m ?n))` | The other half of `eq`. |
| `(g 0) --- (f 0)`, `(f 0) --- (g 0)` and `(!= ?n 0) --- (f ?n)` | `(f 0)`, which only goes round in a circle. |
| `(var 0)`, where `var` takes a `(kind Name ...)` | A slip for `(num 0)`. A kind of names can't refuse numerals. |

- With just the rule `(f 0)`, the gap reads `an unlisted Int: (f ...)`, and doesn't say that 0 is
  covered. That's the open question in NOTES.md.
- A `unique` table of numerals, with a default rule that shuts each one out, takes 0.1 s for 256
  rows, 5 s for 1,000 and 42 s for 2,000. README.md warns of rules with that many premises.
- No document mentions this one: a lone carriage return ends a comment, but isn't counted as a line.
  A file with only those line endings has every problem placed on line 1.

### What was tried

- 20,000 random files against a separate model of flow, answers, overlaps, `never`s and coverage,
  which also checked the terms that are shown. They had listed and unlisted numerals, and one that
  names a construct with parts. The only differences, in 188 files, were the bug above.
- Those, and 10,000 more with slips in their kinds, each with its declarations and premises shuffled
  twice. The order never changed which pairs or constructs were reported.
- Odd text: empty, cut short, doubled, not UTF-8, a byte order mark, control characters, Unicode
  names and spaces, numerals as names, and the program's own report piped back in.
- A link, a pipe, a folder, closed input and a full disk.
- Size: 3,000 rules, numerals of five million digits, lists 900 deep, 100,000 open parentheses, and
  machines of 32 registers that test for 0. Each took a second or less.
