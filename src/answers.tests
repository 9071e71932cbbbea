import ./helpers { problems, report, tree_kind }

const relations = """
  (relation f (in T) (out T) unique partial)
  (relation one (in T) (out T) unique partial)
  (relation many (in T) (out T) partial)
  """

fn problems_of(rule: Str) -> List<Text> { problems("{tree_kind} {relations} (rule R {rule})") }

fn unfixed(rule: Str) -> List<Text> {
  problems_of(rule)
    .map(line => copy line.trim_prefix("many answers: in R, no unique premise fixes "))
}

test "a type that's looked up in a relation with many answers isn't fixed" {
  expect report("""
    (kind Name ...)
    (kind Type int bool (fn Type Type))
    (kind Term (var Name) (id Name) (ok Name))
    (relation declared (in Name) (out Type) partial)
    (relation widen (in Type) (out Type) unique partial)
    (relation types (in Term) (out Type) unique)
    (rule T-Var (widen ?s ?t) (declared ?x ?s) --- (types (var ?x) ?t))
    (rule T-Id (declared ?x ?t) --- (types (id ?x) (fn ?t ?t)))
    (rule T-Ok (declared ?x _) (widen int ?t) --- (types (ok ?x) ?t))
    """)
    == [
      "<stdin>:7:1: many answers: in T-Var, no unique premise fixes ?t",
      "<stdin>:8:1: many answers: in T-Id, no unique premise fixes ?t",
      "3 rules checked, 2 problems found.",
    ]
}

test "unique premises fix a variable in any order, whatever else gives it" {
  expect unfixed("(one ?b (wrap ?c)) (one ?a ?b) --- (f ?a ?c)") == []
  expect unfixed("(many ?a ?b) (one ?a ?b) --- (f ?a ?b)") == []
  expect unfixed("(f ?a ?b) --- (f (wrap ?a) ?b)") == []
}

test "a premise fixes nothing until all of its inputs are fixed" {
  expect unfixed("(many ?a ?b) (one (pair ?a ?b) ?c) --- (f ?a ?c)") == ["?c"]
  expect unfixed("(many ?a ?b) (one ?b ?c) (one ?c ?b) --- (f ?a ?b)") == ["?b"]
}

test "each unfixed variable is reported once, from left to right" {
  expect unfixed("(many ?a (pair ?b ?c)) --- (f ?a (pair (pair ?c ?a) (pair ?b ?c)))")
    == ["?c", "?b"]
}

test "only a unique relation's rule is checked, once it's well formed and its flow passes" {
  expect problems_of("(many ?a ?b) --- (many (wrap ?a) ?b)") == []
  expect problems_of("(many ?a ?b) (on ?a ?b) --- (f ?a ?b)")
    == ["malformed judgment: in R, there is no relation on"]
  expect problems_of("(many ?c ?b) --- (f ?a ?b)")
    == ["unbound input: in R, ?c comes from nowhere in (many ?c ?b)"]
}

test "a rule's answers are reported before its overlaps" {
  expect problems("{tree_kind} {relations} (rule A (f ?a ?a)) (rule B (many ?a ?b) --- (f ?a ?b))")
    == ["many answers: in B, no unique premise fixes ?b", "overlap: A and B both match (f ?a _)"]
}
