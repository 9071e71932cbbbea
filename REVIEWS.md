# Reviews

Each review describes the commit that it names. Of the bugs below, only the wrong rule's name for a
variable is still open.

## 2027-01-08, at a6f8b87

One small bug. No panic was seen, nor any "0 problems" that the documents rule out.

### Bug: an uncovered numeral gets no line if its rule asks about that numeral again

```lisp
(kind Int ...)
(kind Nat z (s Nat))
(relation pow (in Int) (in Nat) (out Int))
(rule One (pow 1 ?n ?r) --- (pow 1 (s ?n) ?r))
(rule Two (pow 2 z 1))
```

The base case for 1 is missing, so 1 is uncovered: "a rule never covers an input that it asks of the
same relation again" (README.md). NOTES.md says that an uncovered numeral "gets its own line where a
rule has it, or shuts it out, as the whole of that input". So the right answer is:

    <stdin>:3:1: uncovered: no rule covers 1: (pow 1 _ _)
    <stdin>:3:1: uncovered: no rule covers an unlisted Int: (pow ... _ _)
    2 rules checked, 2 problems found.

The program leaves out the first line, and counts 1 problem. The second line doesn't stand in for
it, since README.md says that `...` leaves out "the numerals that the rules have at that place". So
the student would take 1 to be covered, like 2. With `(kind Int 1 ...)`, both lines are printed.

It's the same for a numeral that's shut out: if `(!= ?n 0) (f ?n) --- (f ?n)` is the only rule for
`f`, there's no line for 0.

### For the owner to decide

README.md or NOTES.md allows each of these, and most were settled in earlier tickets. Each was tried,
and could still hurt a user. These all give **0 problems**:

| Rules | What's missed |
|-|-|
| `(never X (l ?x) (p ?x))` and `(l ?x) --- (p ?x)`, where `l` has no rules | The rule breaks the `never` whenever `l` holds. |
| `(!= ?b (num 0)) --- (safe (div _ ?b))` | Division by `(num 0)`. Only a bare constant is shut out, and numerals are usually wrapped. |
| `(nz ?n) --- (f (div _ ?n))` and `(!= ?n 0) --- (nz ?n)` | `(f (div _ 0))`. A variable in a construct isn't followed. |
| `(div 0 0)` and `(!= ?n 0) --- (div _ ?n)` | `(div 1 0)`. Inputs are covered one at a time. |
| Just one of `(f (eq ?n ?n))` and `(!= ?m ?n) --- (f (eq ?m ?n))` | The other half of `eq`. |
| `(g 0) --- (f 0)`, `(f 0) --- (g 0)` and `(!= ?n 0) --- (f ?n)` | `(f 0)`, which only goes round in a circle. |
| `(var 0)`, where `var` takes a `(kind Name ...)` | A slip for `(num 0)`. A kind of names can't refuse numerals. |

- With just the rule `(f 0)`, the gap reads `an unlisted Int: (f ...)`, and doesn't say that 0 is
  covered. That's the open question in NOTES.md.
- A `unique` table of numerals, with a default rule that shuts each one out, takes 0.1 s for 256
  rows, 5 s for 1,000 and 42 s for 2,000. README.md warns of rules with that many premises.
- No document mentions this one: a lone carriage return ends a comment, but isn't counted as a line.
  A file with only those line endings has every problem placed on line 1.

### What was tried

- 20,000 random files against a separate model of flow, answers, overlaps, `never`s and coverage,
  which also checked the terms that are shown. They had listed and unlisted numerals, and one that
  names a construct with parts. The only differences, in 188 files, were the bug above.
- Those, and 10,000 more with slips in their kinds, each with its declarations and premises shuffled
  twice. The order never changed which pairs or constructs were reported.
- Odd text: empty, cut short, doubled, not UTF-8, a byte order mark, control characters, Unicode
  names and spaces, numerals as names, and the program's own report piped back in.
- A link, a pipe, a folder, closed input and a full disk.
- Size: 3,000 rules, numerals of five million digits, lists 900 deep, 100,000 open parentheses, and
  machines of 32 registers that test for 0. Each took a second or less.

## 2027-01-08, second review, at 20658fe

Two more bugs: one of time, and one of wording. The bug above is still open. No panic was seen, nor
any "0 problems" that the documents rule out.

### Bug: 46 easy rules take minutes, though two of them cover everything

This Python prints the rules for a bus and `n` caches. Each cache has four rules, and each of those
looks at just that cache's two parts.

```python
n = 11
def rule(name, at):
    print(f"(rule {name} (live (sys", *(at.get(i, "_") for i in range(2 * n + 1)), ")))")
print("(kind Bus free held) (kind Line M E S I) (kind Op load store evict snoop)")
print(f"(kind Sys (sys Bus{' Line Op' * n})) (relation live (in Sys))")
rule("Take", {0: "free"})
rule("Drop", {0: "held"})
for i in range(n):
    for line, op in zip("MESI", ["evict", "store", "snoop", "load"]):
        rule(f"{line}{i}", {2 * i + 1: line, 2 * i + 2: op})
```

The right answer is "0 problems", at once: the first two rules take both cases of the first part,
and ask nothing else. With only those two, it takes 3 ms. With the caches' rules too:

| Caches | Rules | Time to say "0 problems" |
|-|-|-|
| 8 | 34 | 0.9 s |
| 10 | 42 | 21 s |
| 11 | 46 | 96 s |
| 12 | 50 | stopped after 4 minutes |

README.md warns of exponential time only for rules that "encode a hard puzzle", and these don't.
Without Drop, the gap is reported in 4 ms, so it's mending the gap that makes the checker seem to
hang. It takes a state with twenty or so parts side by side, which few theses will have.

The order of the parts can decide it too. With 20 processes of two rules each, and two rules for a
mode that cover everything, it's instant if the mode is the first part. If it's the last, it was
stopped after 30 s.

### Bug: a report can show the wrong rule's name for a variable

The terms are right apart from the name, so this is minor. NOTES.md says: "Where two rules' variables
are made equal, an overlap shows the later rule's name for them, and an `unproved` line shows
RULE2's. A `never`'s own names show only inside a term that the rules leave open." All three can fail.

```lisp
(kind Nat z (s Nat))
(relation f (in Nat) (in Nat) (in Nat) unique partial)
(rule A (f (s ?a) ?b ?b))
(rule B (f ?x (s ?y) ?x))
```

A's `?a` and B's `?y` are made equal, so the term should be `(f (s ?y) (s ?y) (s ?y))`. The program
prints `A and B both match (f (s ?a) (s ?a) (s ?a))`. With `partial` relations `p` and `q` over Nat:

| Declarations | Should show | Shows |
|-|-|-|
| `(never N (p ?k ?m ?n) (q ?k ?m ?n))`, `(rule A (p (s ?a) ?b ?b))`, `(rule B (q ?x (s ?y) ?x))` | B's `?y` | A's `?a` |
| `(never N (p (s ?n) ?m ?m) (q z))`, `(rule P (p ?x (s ?y) ?x))`, `(rule Q (q z))` | P's `?y` | the `never`'s `?n` |

### For the owner to decide

- **An invisible character makes a new name.** In examples/stlc.rules, put a zero-width space after
  the `?τ` of T-If's third premise. The rule looks the same and gets 0 problems, but its branches
  need no longer agree. Soft hyphens and word joiners are also taken as part of a name, and any of
  these may be pasted from a paper. NOTES.md does say that names "are compared exactly".
- **U+2028 and U+0085 separate words, but don't end a comment.** In a file with only those line
  endings, the first comment hides all that follows: "0 rules checked, 0 problems found".
- **A flow problem hides a rule's "many answers"** until it's mended. An earlier ticket asked for
  that, but neither README.md nor NOTES.md says so.
- **Large tables are slow.** A `unique` table of 128 by 128 numerals takes 20 s. So, at 25 s, do 1,000
  rules that are kept apart by a premise whose relation has 1,000 rules and isn't `unique`.

### What was tried

- "A file that passes today still passes": 30,000 random files through the builds from before and
  after numerals. The 6,350 that passed still do, and every file that had no malformed judgment gets
  the same report.
- 30,000 more against a separate model of kinds, comparing each message, line and column. 12,323 had
  a malformed judgment, and there was no difference.
- Each of those again with its variables renamed, with a malformed premise added to every rule, and
  with a renamed copy of its relations and rules appended. The reports changed only as they should.
- The command line: two files, `-`, `--`, unknown options, and names with a newline, an escape or
  bytes that aren't UTF-8. Also CRLF, UTF-16, brackets, commas, `;` as a construct, relations with no
  positions, and one name for a construct, relation, rule and `never`.
- Size: decoders of 600 32-bit patterns and 300 relations that share a context (4 s each), contexts
  of 32 fields, an overlap 30,000 deep, 50,000 problems on one line, and a million overlaps. Two
  contrived files were stopped: an overlap 100,000 deep after 30 s, and a table of 900 numbers
  written with `s` after 20 s.
