fn named(name: Str, rule: Size = 0) -> Term { :variable(Variable { rule, name }) }
fn leaf() -> Term { :construct("leaf", []) }
fn pair(take a: Term, take b: Term) -> Term { :construct("pair", [a, b]) }

fn instance(a: Term, b: Term) -> Text? { unify(a, b).map(found => "{found.instance}") }

test "each pattern fills in the other" {
  expect instance(pair(named("x"), named("x")), pair(pair(named("y"), leaf()), named("z")))
    == "(pair (pair y leaf) (pair y leaf))"
}

test "a repeated variable can't be two things" {
  expect instance(pair(named("x"), named("x")), pair(leaf(), pair(leaf(), leaf()))) is none
}

test "a variable can't contain itself, but may contain its namesake" {
  expect instance(named("x"), pair(named("x"), leaf())) is none
  expect instance(named("x", 9), pair(named("x"), leaf())) == "(pair x leaf)"
}
