// How a rule's premises limit what it covers.
import ./helpers { report }

const bidirectional = """
  (kind Type bool (prod Type Type))
  (kind Term true (pair Term Term) (fst Term) (snd Term))
  (relation infer (in Term) (out Type) partial)
  (relation check (in Term) (in Type))
  (rule I-True (infer true bool))
  (rule I-Fst (infer ?e (prod ?s _)) --- (infer (fst ?e) ?s))
  (rule C-Pair (check ?a ?s) (check ?b ?t) --- (check (pair ?a ?b) (prod ?s ?t)))
  """

test "a rule that hands a term to another relation covers just what that one does" {
  source = "{bidirectional} (rule C-Infer (infer ?e ?t) --- (check ?e ?t))"
  expect report(source) == [
    "<stdin>:4:1: uncovered: no rule covers snd: (check (snd _) _)",
    "4 rules checked, 1 problem found.",
  ]
  expect report("{source} (rule I-Snd (infer ?e (prod _ ?t)) --- (infer (snd ?e) ?t))")
    == ["5 rules checked, 0 problems found."]
}

test "a side condition hides no gap that another premise leaves" {
  expect report("""
    {bidirectional}
    (rule C-Infer (closed ?e) (infer ?e ?t) --- (check ?e ?t))
    (relation closed (in Term) partial)
    """)
    == [
      "<stdin>:4:1: uncovered: no rule covers snd: (check (snd _) _)",
      "4 rules checked, 1 problem found.",
    ]
}

test "going round in a circle covers nothing, and each relation gets its own gap" {
  expect report("""
    (kind K a b c)
    (relation p (in K))
    (relation q (in K))
    (rule P-A (p a))
    (rule Q-B (q b))
    (rule P-Q (q ?x) --- (p ?x))
    (rule Q-P (p ?x) --- (q ?x))
    """)
    == [
      "<stdin>:2:1: uncovered: no rule covers c: (p c)",
      "<stdin>:3:1: uncovered: no rule covers c: (q c)",
      "4 rules checked, 2 problems found.",
    ]
}

test "a relation with no rules limits nothing, and a variable in a construct isn't followed" {
  expect report("""
    (kind Term zero (succ Term) (pred Term))
    (relation closed (in Term) partial)
    (relation program (in Term))
    (relation number (in Term) partial)
    (relation runs (in Term))
    (rule Program (closed ?e) --- (program ?e))
    (rule N-Zero (number zero))
    (rule R-Number (number ?e) --- (runs ?e))
    (rule R-Succ (number ?e) --- (runs (succ ?e)))
    (rule R-Pred (number ?e) --- (runs (pred ?e)))
    """)
    == ["5 rules checked, 0 problems found."]
}
