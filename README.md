# rulecheck

rulecheck checks the inference rules that define a small language, such as the typing rules in a
thesis. You write the syntax and the rules in a text file, and it tells you about:

- judgments that are malformed;
- variables that come from nowhere;
- constructs that no rule covers;
- rules that may give a second answer, in a relation that's meant to have one; and
- rules that may give two judgments that are never meant to hold together.

## Running it

Build it, and give it a file of rules. This one, the simply typed lambda calculus, passes:

    $ stet build -o tmp/rulecheck
    $ tmp/rulecheck examples/stlc.rules
    8 rules checked, 0 problems found.

This draft has six common mistakes, which its comments explain. Each line of the report gives the
file, the line and the column, then the sort of problem, and then what's wrong.

    $ tmp/rulecheck examples/draft.rules
    examples/draft.rules:6:1: uncovered: no rule covers pred: (types (pred _) _)
    examples/draft.rules:13:24: malformed judgment: in T-Succ, zero has kind Term, but Type is expected here
    examples/draft.rules:16:31: unbound output: in T-Inl, ?b comes from nowhere in (types (inl ?e) (sum ?a ?b))
    examples/draft.rules:20:43: unbound input: in T-If, ?els comes from nowhere in (types ?els ?t)
    examples/draft.rules:25:1: overlap: T-If and T-IfTrue both match (types (if true ?e _) _)
    examples/draft.rules:28:1: circular premises: in T-Cast, (widens ?a ?b) waits for ?a; (widens ?b ?a) waits for ?b
    7 rules checked, 6 problems found.

With no file, it reads standard input. It exits with 0 if the rules pass, with 1 if there are
problems, and with 2 if it couldn't run. One problem can hide another, so run it again until it
finds none.

## Writing rules

A file declares kinds of terms, relations between them, and the rules for those relations.

```lisp
; A kind lists its constructs. With ..., it also has endlessly many unlisted constants.
(kind Number ...)
(kind Type int (product Type Type))
(kind Term (num Number) (pair Term Term) (first Term))

; A relation marks each position as an input or an output.
(relation types (in Term) (out Type) unique)

; A rule has premises, a bar of three or more dashes, and a conclusion. An axiom needs no bar.
(rule T-Num (types (num _) int))
(rule T-First (types ?e (product ?t _)) --- (types (first ?e) ?t))
(rule T-Pair
  (types ?a ?s)   (types ?b ?t)
  ------------------------------------
  (types (pair ?a ?b) (product ?s ?t)))
```

- `?x` is a variable of its own rule, and each `_` is a new variable. Names may use symbols such as
  `⊢` and `?Γ`, and declarations may come in any order.
- A `unique` relation is meant to have one answer, so it's checked for overlaps, and for where each
  rule's answer comes from.
- A `partial` relation is meant to leave constructs out, so it isn't checked for coverage. Use that
  too for a side condition that's defined elsewhere and has no rules here.
- The built-in premise `(!= a b)` says that two known terms differ.
- `(never NAME JUDGMENT JUDGMENT)` says that two judgments never both hold. It's checked too.
- A comment runs from `;` to the end of its line.

## What's reported

| Report | Meaning |
|-|-|
| syntax error, bad declaration | The language can't be read, so no rule is checked yet. |
| malformed rule | The rule doesn't have exactly one conclusion. |
| malformed judgment | The judgment has an unknown name, the wrong number of terms, or a term or variable of the wrong kind. |
| unbound input, unbound output | A premise's input or the conclusion's output has a variable that is in no input of the conclusion and no output of a premise. |
| circular premises | The premises wait for each other, so no order works. |
| uncovered | No rule covers this construct at this input. With "this case of", only some of its terms are covered. `_` is any term, and `...` is an unlisted constant, other than the numerals that the rules have at that place. |
| overlap | Two conclusions accept the same inputs, and the rules aren't kept apart. The term is the most general one that matches both, with `_` for the outputs. |
| many answers | A `unique` relation's rule has a variable in its outputs that isn't fixed. A variable is fixed if it's in an input of the conclusion, or in an output of a `unique` premise whose inputs have only fixed variables. |
| unproved | Two rules, or one rule twice, may give both judgments of a `never`, and aren't kept apart. The judgments are the most general such ones. |

A rule's flow problem, which is an unbound variable or circular premises, hides its "many answers"
until it's mended.

## What a rule covers

A rule covers the terms that match an input of its conclusion, with two exceptions:

- **It hands the term on.** `(infer ?e ?t) --- (check ?e ?t)` covers just the terms that `infer`
  does. That goes for any variable that's a whole input of both the conclusion and a premise. With
  several such premises or inputs, all of them have to cover the term. It's followed through any
  number of relations, and going round in a circle covers nothing. A premise limits nothing if it's
  malformed, or if its relation has no rules.
- **It shuts a term out.** `(!= ?b (num 0)) --- (safe (div _ ?b))` doesn't cover `(div _ (num 0))`.
  That goes for a `!=` between a variable and any term with no variable or `_`, either way round.

## What keeps two rules apart

Two rules may match the same inputs, so long as their premises can't hold together. This
small-step semantics, examples/steps.rules, passes. E-Pair1 and E-Pair2 both match any pair, but one
needs `?a` to step, and the other needs it to be a value.

```lisp
(kind Term unit (pair Term Term) (fst Term))
(relation value (in Term) partial)
(relation step (in Term) (out Term) unique partial)

(never ValuesDontStep (value ?e) (step ?e _))

(rule V-Unit (value unit))
(rule V-Pair (value ?a) (value ?b) --- (value (pair ?a ?b)))

(rule E-Pair1 (step ?a ?c) --- (step (pair ?a ?b) (pair ?c ?b)))
(rule E-Pair2 (value ?a) (step ?b ?c) --- (step (pair ?a ?b) (pair ?a ?c)))
(rule E-Fst (step ?a ?b) --- (step (fst ?a) (fst ?b)))
(rule E-FstPair (value ?a) (value ?b) --- (step (fst (pair ?a ?b)) ?a))
```

Where two rules match, their premises are taken together. Those of one `unique` relation that have
identical inputs get their outputs made equal, repeatedly. The premises *clash* if:

1. those outputs can't be made equal;
2. a `!=` has identical sides;
3. a premise's relation has rules, but none *fits* it: no conclusion can be made equal to it,
   outputs included; or
4. they already include both judgments of a `never`, for some choice of its own variables.

The rules are *kept apart* if their premises clash, or if each rule that fits some one premise leads
to a clash, once it's matched and its own premises are added.

## Numerals

A *numeral* is `0`, or a run of ASCII digits, however long, that doesn't begin with 0 and may follow
a `-`. So `7` and `-12` are numerals, while `007`, `-0`, `+1` and `1.5` are ordinary names, which
have to be listed. A kind with `...` has every numeral, even one that another kind lists. This is
examples/numerals.rules, which passes. Without E-DivZero, `(eval (div _ 0) _)` would be uncovered.

```lisp
(kind Int ...)
(kind Term (num Int) (div Int Int))
(kind Answer error (ok Int))

(relation quotient (in Int) (in Int) (out Int) unique partial)
(relation eval (in Term) (out Answer) unique)

(rule E-Num (eval (num ?n) (ok ?n)))
(rule E-DivZero (eval (div _ 0) error))
(rule E-Div (!= ?n 0) (quotient ?m ?n ?q) --- (eval (div ?m ?n) (ok ?q)))
```

- A numeral is a constant that equals only itself. `(7)` is the same as `7`, and `(7 ?x)` is
  malformed.
- A kind without `...` has only what it lists. With `(kind Bit 0 1)`, writing 2 as a Bit gives
  `Bit has no constant 2`. Two kinds can't list the same name, even a numeral.
- In a `!=`, a numeral takes the kind of the other side, either way round. If that side has no kind,
  or is a numeral too, the numeral is simply accepted.
- An uncovered numeral gets its own line if a rule has it, or shuts it out, as the whole of that
  input of its conclusion, or of one that the term is handed to. Any other, such as one that only a
  premise asks about, counts under "an unlisted Int".

## What's proved, and what's only tested

What's proved holds for every file, and `stet prove` checks the proofs. What's tested has been tried
on examples and on random files, by `stet test --scripts`.

**If the checks find nothing, so that you're told "0 problems", all of this is proved:**

- **No check was skipped.** Every rule, relation and `never` has passed each check that applies to
  it.
- **Each rule and `never` was taken as you wrote it,** with no premise lost or added.
- **Each judgment is well formed.** It's a `!=` or has a declared relation, with the right number of
  terms, of the right kinds. A variable has one kind throughout its rule or `never`. A numeral never
  passes as a term of a kind that neither lists it nor has `...`.
- **Every `never` is true, and no `unique` relation has two answers, or two rules that apply, for
  the same inputs.** That holds of all that the rules can derive. But it takes your word for two
  things: a `unique` on a relation with no rules, and a `never` in which *either* relation has no
  rules.

**This is proved of what each check finds:**

- **Variables.** No two rules share a variable, whatever the names.
- **Flow.** A well-formed rule passes this check exactly when its premises have an order in which
  every input is known before use, and the conclusion's outputs are known at the end.
- **No overlap is missed.** If two rules of a `unique` relation can both apply to the same inputs,
  they're found, unless deriving their premises already breaks a `unique` or a `never`.
- **An overlap's term matches both conclusions** at their inputs, and has `_` for the outputs. In it,
  a name stands for one variable, and no two `_` have to be equal. Two well-formed rules are never
  said to overlap if matching them makes the two sides of a `!=` identical.
- **No gap is missed.** At each input of a relation that isn't `partial`, if no rule covers some
  finite term, a gap is found for its construct. A rule never covers a term that its `!=` shuts out.
  "Covers" has the limits below, so it doesn't promise that a rule will apply.
- **An uncovered numeral has a gap of its own** if one of the relation's rules has it, or shuts it
  out, as the whole of that input of its conclusion.
- **No gap is made up.** Its example is well formed, and no rule covers any finite term that it
  stands for. For `...`, that's proved of the constants that no conclusion names anywhere.

**These are only tested:**

- **What comes before and after the checks:** parsing the file (with its line endings and invisible
  characters), giving each `_` its own place in it, reading the declarations (such as which
  positions are inputs, and which relations are `unique` or `partial`), passing every rule and
  `never` to the checks, printing the report, and the exit code.
- **That a report lists every problem.** It's proved that a file doesn't pass if it has one of the
  problems above, but not that one run shows them all.
- **That the only false alarms are those under Limits.** A well-formed rule or `never` isn't called
  malformed, a fixed variable gets no "many answers", and a relation gets no check that it's exempt
  from. Two matching rules are reported exactly when they aren't kept apart.
- **Which premises count** in a rule that has a malformed one. What's proved of gaps and overlaps is
  about the premises that do.
- **That order doesn't matter.** Reordering declarations or premises doesn't change which pairs or
  constructs are reported, even if premises disagree about a variable's kind.
- **What a line names:** the variables and premises of a flow report or of "many answers", the
  judgments of an `unproved`, and that an overlap's term is the most general one.
- **The rest about gaps:** that the rules can derive nothing about one, that a construct is reported
  just once, when a gap says "this case of", and which other numerals get a line of their own.
- **That a run finishes,** and how soon. The proofs are about runs that do.

Kinds, flow, overlaps, `never`s and coverage are also each compared with a brute-force model on small
cases, starting from the source text. Nothing that's called proved rests on a check at run time.

## Limits

- **Premises are followed one level deep, and one at a time.** So an overlap or an `unproved` may be
  a false alarm. If `(succ ?a)` only steps when `?a` does, it's seen that `(succ zero)` can't step,
  but not that `(succ (succ zero))` can't. A premise such as `(value ?n)`, with a `never`, gets past
  that.
- **Two rules overlap whatever their outputs,** even if they give the same answer.
- **A variable isn't split into its kind's constructs.** With just the bits 0 and 1, a rule for
  `(!= ?a 0)` overlaps one for `(!= ?a 1)`.
- **Only a `unique` premise fixes an answer,** even if another relation happens to have just one.
- **Every `unique` and `never` is assumed in all of these checks,** its own included, and even if it
  fails. So a real overlap may show only as a problem with a declaration that it depends on. Rely on
  none of them until there are 0 problems.
- **A declaration about a relation with no rules is simply believed.** That includes a `never` whose
  other relation has rules.
- **Every relation that isn't `partial` is covered, one input at a time.** A table for `and` passes
  with only the rows for 0 0 and 1 1.
- **For coverage, a repeated variable counts as any term.** `(pair ?a ?a)` covers every pair.
- **For coverage, all other premises are assumed to hold.** That includes `(!= ?a ?b)`,
  `(!= ?a (succ _))`, and a premise about a variable inside a construct:
  `(number ?e) --- (runs (succ ?e))` covers all of `succ`. But a rule never covers an input that it
  asks of the same relation again, unchanged.
- **Names that only look alike still differ.** A Latin `?a` and a Cyrillic `?а` are two variables,
  and so are an `?é` of one character and one with a combining accent. A rule that mixes them may
  pass. Of the invisible characters, only control characters, direction marks and those listed at
  the end of this page are refused.
- **Parentheses may nest about 1,000 deep.**

## Time and memory

A chapter of a few hundred rules usually takes a few hundredths of a second, and 3,000 rules in one
relation take about a second. These things take longer:

- **A large table.** Every pair of a `unique` relation's rules is compared, so a table of 128 by 128
  numerals takes about 20 seconds, or twice that on a slower machine.
- **Many rules that match the same inputs.** A hundred of them take one to four seconds, if
  thousands of pairs are only kept apart by trying 100 or 200 rules each.
- **Many premises.** The time for one pair of matching rules grows with the cube of their premises.
  100 premises take 0.2 seconds, and 1,000 take minutes.
- **Many gaps, or deep patterns.** 300 rules in 30 relations that hand terms to each other take
  nearly a second if they have thousands of gaps, or very tangled patterns. So can 120 rules that
  spell out lists of up to 60 items.
- **Tangled rules about one construct's many parts.** Coverage can take exponential time, even if a
  few of the rules cover the construct by just two parts. It can take as much memory too, if they
  hand terms to several premises or shut terms out. But it's quick if rules with no premises cover
  the construct between them, and each looks at just the same one of its parts, wherever that comes.

Two other things can take a lot of memory:

- **A very wide pattern.** Checking the coverage of one that spells out 3,000 parts side by side can
  take 500 MB, and that grows with the square of their number.
- **A very large overlap.** The term that two conclusions share is built in full, so a pair that's
  contrived to double it at each of twenty or more repeated variables takes gigabytes.

## Line endings and invisible characters

A file is UTF-8 text, and one byte order mark at the very start is skipped. A line ends at a line
feed, a carriage return, the two together as CR LF, U+0085, U+2028 or U+2029.

Outside a comment, each of these invisible characters is a syntax error: U+00AD, U+034F, U+180E,
U+200B to U+200D, U+2060 to U+2064, U+FE00 to U+FE0F, and U+FEFF.
