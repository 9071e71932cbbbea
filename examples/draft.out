draft.rules:6:1: uncovered: no rule covers pred: (types (pred _) _)
draft.rules:13:24: malformed judgment: in T-Succ, zero has kind Term, but Type is expected here
draft.rules:16:31: unbound output: in T-Inl, ?b comes from nowhere in (types (inl ?e) (sum ?a ?b))
draft.rules:20:43: unbound input: in T-If, ?els comes from nowhere in (types ?els ?t)
draft.rules:25:1: overlap: T-If and T-IfTrue both match (types (if true ?e _) _)
draft.rules:28:1: circular premises: in T-Cast, (widens ?a ?b) waits for ?a; (widens ?b ?a) waits for ?b
7 rules checked, 6 problems found.
