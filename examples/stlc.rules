; The simply typed lambda calculus, with booleans.

(kind Name ...)
(kind Type bool (→ Type Type))
(kind Term true false (if Term Term Term) (var Name) (λ Name Type Term) (app Term Term))
(kind Context empty (bind Name Type Context))

(relation lookup (in Context) (in Name) (out Type) unique partial)
(relation ⊢ (in Context) (in Term) (out Type) unique)

(rule L-Here (lookup (bind ?x ?τ _) ?x ?τ))

(rule L-There
  (!= ?x ?y)   (lookup ?Γ ?x ?τ)
  ------------------------------
  (lookup (bind ?y _ ?Γ) ?x ?τ))

(rule T-True (⊢ ?Γ true bool))
(rule T-False (⊢ ?Γ false bool))

(rule T-If
  (⊢ ?Γ ?c bool)   (⊢ ?Γ ?a ?τ)   (⊢ ?Γ ?b ?τ)
  --------------------------------------------
  (⊢ ?Γ (if ?c ?a ?b) ?τ))

(rule T-Var
  (lookup ?Γ ?x ?τ)
  ------------------
  (⊢ ?Γ (var ?x) ?τ))

(rule T-Abs
  (⊢ (bind ?x ?σ ?Γ) ?e ?τ)
  -----------------------------
  (⊢ ?Γ (λ ?x ?σ ?e) (→ ?σ ?τ)))

(rule T-App
  (⊢ ?Γ ?f (→ ?σ ?τ))   (⊢ ?Γ ?e ?σ)
  ----------------------------------
  (⊢ ?Γ (app ?f ?e) ?τ))
