; A draft with six common mistakes.

(kind Type bool nat (sum Type Type))
(kind Term true zero (succ Term) (pred Term) (inl Term) (if Term Term Term) (cast Term))

(relation types (in Term) (out Type) unique)
(relation widens (in Type) (out Type) partial)

(rule T-True (types true bool))
(rule T-Zero (types zero nat))

; zero is a term, and not a type.
(rule T-Succ (types ?e zero) --- (types (succ ?e) nat))

; Nothing says what the other half of the sum is.
(rule T-Inl (types ?e ?a) --- (types (inl ?e) (sum ?a ?b)))

; ?els is a slip for ?else.
(rule T-If
  (types ?test bool)   (types ?then ?t)   (types ?els ?t)
  -------------------------------------------------------
  (types (if ?test ?then ?else) ?t))

; T-If applies here too.
(rule T-IfTrue (types ?e ?t) --- (types (if true ?e _) ?t))

; Neither premise can go first.
(rule T-Cast (widens ?a ?b) (widens ?b ?a) --- (types (cast _) ?b))

; And pred was forgotten.
