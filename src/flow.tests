import ./helpers { problems }

fn problems_of(rules: Str) -> List<Text> {
  problems("(kind T leaf (pair T T)) (relation f (in T) (out T) partial) {rules}")
}

test "values flow through patterns, and through premises in any order" {
  expect problems_of("""
    (rule R
      (f (pair ?c ?b) ?d)
      (f ?a (pair ?c _))
      (f ?b ?a)  ; An output that's already known is a comparison.
      ---
      (f (pair ?a ?b) (pair ?d ?d)))
    """)
    == []
}

test "an output that nothing gives is reported once" {
  expect problems_of("(rule R (f ?a (pair ?b ?b)))")
    == ["unbound output: in R, ?b comes from nowhere in (f ?a (pair ?b ?b))"]
}

test "one blank doesn't give another" {
  expect problems_of("(rule R (f _ _))")
    == ["unbound output: in R, _ comes from nowhere in (f _ _)"]
  expect problems_of("(rule R (f _ (pair _ _)))").size == 2
}

test "a variable isn't known from another rule" {
  expect problems_of("(rule R (f ?a ?a)) (rule S (f leaf ?a))")
    == ["unbound output: in S, ?a comes from nowhere in (f leaf ?a)"]
}

test "an input that nothing gives is reported, and not what follows from it" {
  expect problems_of("(rule R (f ?typo ?b) (f ?b ?c) --- (f ?a ?c))")
    == ["unbound input: in R, ?typo comes from nowhere in (f ?typo ?b)"]
}

test "premises can't wait for each other, or for themselves" {
  expect problems_of("(rule R (f (pair ?a ?b) ?c) (f ?c ?b) (f ?a _) --- (f ?a ?c))")
    == ["circular premises: in R, (f (pair ?a ?b) ?c) waits for ?b; (f ?c ?b) waits for ?c"]
  expect problems_of("(rule R (f ?b ?b) --- (f ?a ?a))")
    == ["circular premises: in R, (f ?b ?b) waits for ?b"]
}

test "a malformed premise isn't reported a second time, as a missing value" {
  expect problems_of("(rule R (g ?a ?b) --- (f ?a ?b))")
    == ["malformed judgment: in R, there is no relation g"]
}

test "an inequality needs both sides, and gives nothing" {
  expect problems_of("(rule R (!= ?a ?b) (f ?a ?b) --- (f ?a ?b))") == []
  expect problems_of("(rule R (!= ?a ?b) --- (f ?a ?a))")
    == ["unbound input: in R, ?b comes from nowhere in (!= ?a ?b)"]
  expect problems_of("(rule R (!= ?b ?c) --- (f ?a ?a))") == [
    "unbound input: in R, ?b comes from nowhere in (!= ?b ?c)",
    "unbound input: in R, ?c comes from nowhere in (!= ?b ?c)",
  ]
}

test "a name is one variable, even if only inequalities use it" {
  expect problems_of("(rule R (!= ?x ?x) --- (f ?a ?a))")
    == ["unbound input: in R, ?x comes from nowhere in (!= ?x ?x)"]
}

type Name = a | b | c | d

// A judgment of f with a pair on each side, whose halves are variables or else leaf.
type PairJudgment { inputs: [Name?; 2], outputs: [Name?; 2] }
type Premises = List<PairJudgment> where it.size <= 5

fn written(judgment: PairJudgment) -> Text {
  sides = [judgment.inputs, judgment.outputs].map(names => {
    "(pair {names.map(name => name.map(each => "?{each.name}") else "leaf").join(" ")})"
  })

  "(f {sides.join(" ")})"
}

fn knows(known: [Name?], names: [Name?]) -> Bool {
  names.all(name => name is none or known.has(name))
}

// Tries every order.
fn some_order_works(known: [Name?], premises: [PairJudgment], wanted: [Name?]) -> Bool {
  if premises.is_empty() { return knows(known, wanted) }
  for at, premise in premises {
    if not knows(known, premise.inputs) { continue }
    others = premises[..at] + premises[at + 1..]
    if some_order_works(known + premise.outputs, others, wanted) { return true }
  }

  false
}

test "a rule passes just if some order works" (premises: Premises, conclusion: PairJudgment) {
  rule = "(rule R {premises.map(written).join(" ")} --- {written(conclusion)})"
  expect problems_of(rule).is_empty()
    == some_order_works(conclusion.inputs, premises, conclusion.outputs)
}

test "just the variables that nothing gives are said to come from nowhere" (
  premises: Premises,
  conclusion: PairJudgment,
) {
  given = conclusion.inputs + premises.flat_map(premise => copy premise.outputs[..])
  var expected = List<Text>()
  for name in Name.all.filter(each => not given.has(each)) {
    lost = "in R, ?{name.name} comes from nowhere in"
    for premise in premises.filter(each => each.inputs.has(name)) {
      expected.push("unbound input: {lost} {written(premise)}")
    }

    if conclusion.outputs.has(name) {
      expected.push("unbound output: {lost} {written(conclusion)}")
    }
  }

  found = problems_of("(rule R {premises.map(written).join(" ")} --- {written(conclusion)})")
  expect found.filter(problem => problem.starts_with("unbound")).sorted() == expected.sorted()
}
