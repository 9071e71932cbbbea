import ./helpers { problems, report, tree_kind }

const pairs = """
  (kind Term unit (pair Term Term) (fst Term))
  (relation value (in Term) partial)
  (relation step (in Term) (out Term) unique partial)
  (never ValuesDontStep (value ?e) (step ?e _))
  (rule V-Unit (value unit))
  (rule V-Pair (value ?a) (value ?b) --- (value (pair ?a ?b)))
  (rule E-Pair1 (step ?a ?c) --- (step (pair ?a ?b) (pair ?c ?b)))
  (rule E-Pair2 (value ?a) (step ?b ?c) --- (step (pair ?a ?b) (pair ?a ?c)))
  (rule E-Fst (step ?a ?b) --- (step (fst ?a) (fst ?b)))
  (rule E-FstPair (value ?a) (value ?b) --- (step (fst (pair ?a ?b)) ?a))
  """

test "a small-step semantics passes, since values don't step" {
  expect report(pairs) == ["6 rules checked, 0 problems found."]
}

test "a rule that doesn't wait for a value overlaps" {
  expect report(pairs.replace("E-Pair2 (value ?a)", "E-Pair2")) == [
    "<stdin>:8:1: overlap: E-Pair1 and E-Pair2 both match (step (pair ?a ?b) _)",
    "6 rules checked, 1 problem found.",
  ]
}

test "a never that fails is reported, and still trusted" {
  expect report("{pairs}\n(rule V-Slip (value (fst (pair unit unit))))") == [
    "<stdin>:4:1: unproved: in ValuesDontStep, V-Slip may give (value (fst (pair unit unit))) "
      + "while E-FstPair gives (step (fst (pair unit unit)) unit)",
    "7 rules checked, 1 problem found.",
  ]
}

fn unproved(judgments: Str, rules: Str) -> List<Text> {
  relations = "(relation p (in T) partial) (relation q (in T) partial) (relation r (in T) partial)"
  lines = problems("{tree_kind} {relations} (never N {judgments}) {rules}")
  lines.map(line => copy line.trim_prefix("unproved: in N, "))
}

test "lines are ordered by the first rule and then the second, which may be the same" {
  expect unproved("(p ?x) (p ?y)", "(rule B (p leaf)) (rule A (p (wrap ?a)))") == [
    "B may give (p leaf) while B gives (p leaf)",
    "B may give (p leaf) while A gives (p (wrap ?a))",
    "A may give (p (wrap ?a)) while B gives (p leaf)",
    "A may give (p (wrap ?a)) while A gives (p (wrap ?a'))",
  ]
}

test "the never and each use of a rule have variables of their own" {
  expect unproved("(p ?x) (p (wrap ?x))", "(rule A (p ?x))")
    == ["A may give (p ?x) while A gives (p (wrap ?x))"]
  expect unproved("(p ?x) (q ?x)", "(rule A (p (wrap ?x))) (rule B (q ?x))")
    == ["A may give (p (wrap ?x)) while B gives (q (wrap ?x))"]
}

test "variables are named as in an overlap, across both judgments" {
  expect unproved("(p ?e) (q ?e)", "(rule A (p (wrap ?a))) (rule B (q (wrap ?b)))")
    == ["A may give (p (wrap ?b)) while B gives (q (wrap ?b))"]
  expect unproved("(p ?e) (q (pair ?e _))", "(rule A (p (wrap _))) (rule B (q _))")
    == ["A may give (p (wrap ?x)) while B gives (q (pair (wrap ?x) _))"]
}

test "both conclusions have to be made equal to the judgments at once" {
  expect unproved("(p ?x) (q ?x)", "(rule A (p leaf)) (rule B (q (wrap _)))") == []
}

test "a never is assumed of premises, and not of the conclusions that it's checked on" {
  steps = "(rule A (p ?a) --- (p (wrap ?a))) (rule B (q ?a) --- (q (wrap ?a))) (rule C (p leaf))"
  expect unproved("(p ?x) (q ?x)", steps) == []
  expect unproved("(p ?x) (q ?x)", "{steps} (rule D (q leaf))")
    == ["C may give (p leaf) while D gives (q leaf)"]
}

test "a never's rules are kept apart one level deep too" {
  expect unproved(
    "(p ?x) (q ?x)",
    "(rule A (r ?a) --- (p ?a)) (rule B (!= ?a leaf) --- (q ?a)) (rule C (r leaf))",
  ) == []
}

test "a never is believed if either of its relations has no rules" {
  expect unproved(each("(p ?x) (q ?x)", "(q ?x) (p ?x)"), "(rule A (q ?a) --- (p ?a))") == []
}
