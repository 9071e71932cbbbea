# rulecheck

Checks a language's inference rules. It finds malformed judgments, variables that come from
nowhere, constructs that no rule covers, and overlapping conclusions in relations that are meant to
have one answer.

    stet build -o tmp/rulecheck
    tmp/rulecheck examples/stlc.rules     # passes
    tmp/rulecheck examples/draft.rules    # has six mistakes

With no file, it reads standard input. It exits with 0 if the rules pass, 1 if there are problems,
and 2 if it couldn't run. Among the draft's problems are these:

    examples/draft.rules:6:1: uncovered: no rule covers pred: (types (pred _) _)
    examples/draft.rules:16:31: unbound output: in T-Inl, ?b comes from nowhere in (types (inl ?e) (sum ?a ?b))
    examples/draft.rules:25:1: overlap: T-If and T-IfTrue both match (types (if true ?e _) _)

## Writing rules

```lisp
; A kind lists its constructs. With ..., it also has endlessly many unlisted constants.
(kind Number 0 ...)
(kind Type int (product Type Type))
(kind Term (num Number) (pair Term Term) (first Term))

; A relation marks each position as an input or an output.
(relation types (in Term) (out Type) unique)

; A rule has premises, a bar of three or more dashes, and a conclusion. An axiom needs no bar.
(rule T-Num (types (num _) int))
(rule T-First (types ?e (product ?t _)) --- (types (first ?e) ?t))
(rule T-Pair
  (types ?a ?s)   (types ?b ?t)
  ------------------------------------
  (types (pair ?a ?b) (product ?s ?t)))
```

- `?x` is a variable of its own rule, and each `_` is a new variable. Names may use symbols such as
  `⊢` and `?Γ`, and declarations may come in any order.
- A `unique` relation is meant to have one answer, so it's checked for overlaps.
- A `partial` relation is meant to leave constructs out, so it isn't checked for coverage. Use that
  too for a side condition that's defined elsewhere and has no rules here.
- The built-in premise `(!= a b)` says that two known terms differ.

## What's reported

| Report | Meaning |
|-|-|
| syntax error, bad declaration | The language can't be read, so no rule is checked yet. |
| malformed rule | The rule doesn't have exactly one conclusion. |
| malformed judgment | An unknown name, the wrong number of terms, or a term or variable of the wrong kind. |
| unbound input, unbound output | A premise's input or the conclusion's output has a variable that is in no input of the conclusion and no output of a premise. |
| circular premises | The premises wait for each other, so no order works. |
| uncovered | No conclusion accepts this construct at this input. `_` is any term, and `...` is an unlisted constant. |
| overlap | Two conclusions accept the same inputs. The term is the most general one that matches both, with `_` for the outputs. |

## What's proved

- The flow check passes a rule if and only if its premises have an order in which every input is
  known before use, and the conclusion's outputs are known at the end. Sorting a rule's terms into
  inputs and outputs, and turning a failure into messages, are only tested.
- The term that's found for an overlap matches the inputs of both conclusions. If any term matches
  both, one is found, and the search always ends. Two sides of a `!=` are only taken as equal if
  the overlap forces that. Keeping each rule's variables distinct, pairing up the rules and printing
  the term are only tested.

Reading the file, checking kinds and coverage are only tested. Kinds, flow, overlaps and coverage
are each compared with a brute-force model on small cases.

## Size

3,000 rules in one relation take about a second. Parentheses may nest about 1,000 deep. The term
that two conclusions share is built in full, so a pair that's contrived to double it at each of
twenty or more repeated variables takes gigabytes.
