// When premises keep two rules apart.
import ./helpers { problems, report, tree_kind }

// Only `small` and `twin` have rules.
const relations = """
  (relation f (in T) (in T) unique partial)
  (relation one (in T) (out T) unique partial)
  (relation many (in T) (out T) partial)
  (relation small (in T) partial)
  (rule Small (small leaf))
  (relation twin (in T) (out T) partial)
  (rule Twin (twin ?a (pair ?a ?a)))
  """

// Whether two rules for (f ?a ?b) with these premises are kept apart, whichever comes first.
fn are_kept_apart(first: Str, second: Str, more: Str = "") -> Bool {
  verdicts = [(first, second), (second, first)].map(((a, b)) => {
    rules = "(rule A {a} --- (f ?a ?b)) (rule B {b} --- (f ?a ?b))"
    lines = problems("{tree_kind} {relations} {more} {rules}")
    expect not lines.any(line => line.starts_with("syntax") or line.starts_with("bad"))
    not lines.has("overlap: A and B both match (f ?a ?b)")
  })

  expect verdicts[0] == verdicts[1]
  verdicts[0]
}

test "a big-step semantics passes" {
  expect report("""
    (kind Term true false (eq Term Term) (if Term Term Term))
    (relation eval (in Term) (out Term) unique)
    (rule B-True (eval true true))
    (rule B-False (eval false false))
    (rule B-IfT (eval ?c true) (eval ?a ?v) --- (eval (if ?c ?a _) ?v))
    (rule B-IfF (eval ?c false) (eval ?b ?v) --- (eval (if ?c _ ?b) ?v))
    (rule B-EqT (eval ?a ?v) (eval ?b ?v) --- (eval (eq ?a ?b) true))
    (rule B-EqF (!= ?v ?w) (eval ?a ?v) (eval ?b ?w) --- (eval (eq ?a ?b) false))
    """)
    == ["6 rules checked, 0 problems found."]
}

test "only a unique relation's answers to identical inputs have to be equal" {
  expect are_kept_apart("(one ?a leaf)", "(one ?a (wrap _))")
  expect are_kept_apart("(one ?a ?b)", "(one ?a (wrap ?b))")
  expect not are_kept_apart("(one ?a ?c)", "(one ?a (wrap ?c))")
  expect not are_kept_apart("(one ?a leaf)", "(one ?b (wrap _))")
  expect not are_kept_apart("(many ?a leaf)", "(many ?a (wrap _))")
}

test "answers that are made equal can make more inputs identical" {
  expect are_kept_apart("(one ?c leaf) (one ?a ?c)", "(one ?d (wrap _)) (one ?a ?d)")
  expect are_kept_apart("(one ?a ?c) (!= ?c leaf)", "(one ?a leaf)")
  expect are_kept_apart("(one ?a ?c) (small ?c)", "(one ?a (wrap _))")
}

test "one rule's premises can clash by themselves" {
  expect are_kept_apart("(one ?a leaf) (one ?a (wrap _))", "")
}

test "a premise clashes if its relation has rules and none fits it, outputs included" {
  expect are_kept_apart("(small (wrap ?a))", "")
  expect are_kept_apart("(twin ?a leaf)", "")
  expect are_kept_apart("(twin ?a ?a)", "")
  expect not are_kept_apart("(twin (wrap ?a) ?b)", "")
  expect not are_kept_apart("(many ?a ?a)", "")
}

test "a rule fits its own premise with new variables" {
  expect problems("""
    {tree_kind} (relation g (in T) unique partial)
    (rule A (g (wrap (wrap ?a))) --- (g (wrap ?a)))
    (rule B (g (wrap leaf)))
    """)
    == ["overlap: A and B both match (g (wrap leaf))"]
}

test "a rule with a malformed conclusion isn't one of its relation's rules" {
  expect not are_kept_apart("(many (wrap ?a) _)", "", "(rule Slip (many leaf))")
  expect are_kept_apart("(small (wrap ?a))", "", "(rule Slip (small ?a ?a))")
  expect not are_kept_apart("(small (wrap ?a))", "", "(rule Slip (smal ?a) --- (small ?a))")
}

test "rules are kept apart one level deep, and no further" {
  expect report("""
    (kind Term true false zero (succ Term) (pred Term) (if Term Term Term))
    (relation step (in Term) (out Term) unique partial)
    (rule E-IfTrue (step (if true ?a _) ?a))
    (rule E-IfFalse (step (if false _ ?b) ?b))
    (rule E-If (step ?c ?d) --- (step (if ?c ?a ?b) (if ?d ?a ?b)))
    (rule E-Succ (step ?a ?b) --- (step (succ ?a) (succ ?b)))
    (rule E-Pred (step ?a ?b) --- (step (pred ?a) (pred ?b)))
    (rule E-PredOne (step (pred (succ zero)) zero))
    (rule E-PredTwo (step (pred (succ (succ zero))) (succ zero)))
    """)
    == [
      "<stdin>:9:1: overlap: E-Pred and E-PredTwo both match (step (pred (succ (succ zero))) _)",
      "7 rules checked, 1 problem found.",
    ]
}

test "a fitting rule's match and premises meet those of both rules" {
  expect are_kept_apart("(small ?a)", "(!= ?a leaf)")
  expect are_kept_apart("(small ?b)", "(twin ?a ?b)")
  expect are_kept_apart(
    "(many ?a _)",
    "(one ?a leaf)",
    "(rule M (one ?b (wrap ?a)) --- (many ?b ?a))",
  )
}

test "each fitting rule of some one premise has to clash" {
  two = "(rule Wrapped (small (wrap leaf)))"
  expect not are_kept_apart("(small ?a)", "(!= ?a leaf)", two)
  expect are_kept_apart("(small ?b) (small ?a)", "(!= ?a leaf) (!= ?a (wrap leaf))", two)

  // This would take going into both premises at once.
  expect not are_kept_apart("(small ?a) (small ?b)", "(!= ?a ?b)")
}

test "a fitting rule's own premises are fitted with new variables again" {
  expect not are_kept_apart("(many ?a _)", "", "(rule M (many (wrap ?a) ?b) --- (many ?a ?b))")
}

const bits = "(kind Bit 0 1) (kind Box (box Bit)) (relation bit (out Bit) partial)"

test "a malformed premise plays no part, but its rule's other premises do" {
  expect not are_kept_apart("(one ?a leaf leaf)", "(one ?a (wrap _))")
  expect are_kept_apart("(on ?a ?c) (one ?a leaf)", "(one ?a (wrap _))")
  expect are_kept_apart("(on ?a ?c) (!= (wrap ?c) (wrap ?c))", "")
}

test "premises that disagree about a kind play no part, in either order" {
  (a, b) = each(
    ("(small (wrap ?c))", "(bit ?c)"),
    ("(!= (wrap ?c) (wrap ?c)) (many ?a ?c)", "(bit ?c)"),
    ("(!= (wrap ?c) (wrap ?c))", "(!= ?c 0)"),
    ("(!= (box ?c) (box ?c))", "(!= ?d leaf) (!= ?c ?d)"),
  )
  premises = each("{a} {b}", "{b} {a}")
  expect not are_kept_apart(premises, "", bits)
  expect not are_kept_apart("(many ?a _)", "", "{bits} (rule M {premises} --- (many ?a ?a))")

  // These are well formed in any order.
  expect are_kept_apart("{premises} (!= (wrap ?a) (wrap ?a))", "", bits)
  expect are_kept_apart("{premises} (!= ?c ?c)", "", bits)
}

test "premises clash if they already include both judgments of a never" {
  declared = "(never N (many ?a ?b) (one (wrap ?b) _))"
  expect are_kept_apart("(many ?b ?a)", "(one (wrap ?a) leaf)", declared)
  expect are_kept_apart("(one (wrap ?a) _) (many _ ?a)", "", declared)
  expect are_kept_apart("(one ?a ?c) (many ?a ?c)", "(one ?a ?d) (one (wrap ?d) _)", declared)

  // Only the never's variables may be chosen, and each just once.
  expect not are_kept_apart("(many ?b ?a)", "(one (wrap ?b) leaf)", declared)
  expect not are_kept_apart("(many ?b ?a)", "(one ?b leaf)", declared)
  expect not are_kept_apart("(many ?a ?c)", "(one (wrap ?c) leaf)", declared)
  expect not are_kept_apart("(many ?a _)", "(one (wrap _) leaf)", declared)
}

test "one premise may be both judgments, and each blank in a never is its own variable" {
  expect are_kept_apart("(many ?a ?a)", "", "(never N (many ?x ?y) (many ?y ?x))")
  expect are_kept_apart("(many ?a leaf)", "(one ?b ?a)", "(never N (many _ _) (one _ _))")
}

const scopes = """
  (kind Name ...)
  (kind Place stack heap)
  (relation local (in Name) partial)
  (relation global (in Name) partial)
  """

test "a never about relations with no rules is believed" {
  expect report("""
    {scopes}
    (relation place (in Name) (in Name) (out Place) unique)
    (never OneScope (local ?x) (global ?x))
    (rule P-Local (local ?x) --- (place ?x ?y stack))
    (rule P-Global (global ?x) (local ?y) --- (place ?x ?y heap))
    (rule P-Other (global ?y) --- (place ?x ?y heap))
    """)
    == [
      "<stdin>:9:1: overlap: P-Local and P-Other both match (place ?x ?y _)",
      "3 rules checked, 1 problem found.",
    ]
}

test "a malformed never is ignored" {
  expect report("""
    {scopes}
    (relation place (in Name) (out Place) unique)
    (never OneScope (local ?x) (globl ?x))
    (rule P-Local (local ?x) --- (place ?x stack))
    (rule P-Global (global ?x) --- (place ?x heap))
    """)
    == [
      "<stdin>:6:28: malformed judgment: in OneScope, there is no relation globl",
      "<stdin>:8:1: overlap: P-Local and P-Global both match (place ?x _)",
      "2 rules checked, 2 problems found.",
    ]
}
