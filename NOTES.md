# Notes

## Open questions
- **Do two conclusions overlap if their outputs differ?** Taken as yes, since that is just how a
  relation gets two answers. Only inputs are compared, and the reported term has `_` for outputs.
- **Which relations have to cover the language?** Taken as all that aren't marked `partial`, so
  that forgetting a mark can't hide a gap.
- **Does every combination of inputs need a rule?** Taken as no. Each input position is covered on
  its own, since a subtyping relation is meant to have no rule for `bool` against `nat`.

## Rules that must always hold
1. My rule passes only if its premises can be ordered so that every input is known before use, and
   every output of its conclusion is known at the end.
2. If there is such an order, it's found, however I happened to list the premises.
3. Variables in different rules are always distinct, whatever I named them.
4. Each reported overlap includes a term that matches both conclusions.
5. If two rules of a one-answer relation could apply to the same inputs, I'm told.
6. I'm told of each construct that no rule covers, and never shown a gap that a rule does cover.
7. A judgment with an unknown name, the wrong number of terms or a term of the wrong kind never
   passes.
