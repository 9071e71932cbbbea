import ./checker
import ./helpers { problems, report }
import ./sources { Source }

const declarations = """
  (kind Nat zero (succ Nat))
  (kind List nil (cons Nat List))
  (relation length (in List) (out Nat) partial)
  (relation holds partial)

  """

// Only what this module finds, so that the rules below needn't pass the later checks.
fn mistakes(rules: Str) -> List<Text> {
  checker.check(Source(declarations + rules)).findings
    .filter(finding => finding.category is :malformed_judgment | :malformed_rule)
    .map(finding => finding.message)
}

test "well-formed rules pass" {
  expect mistakes("""
    (rule Axiom (length nil zero))
    (rule Barred ----- (length (nil) zero))
    (rule Bare holds --- (holds))
    (rule Cons (length ?rest ?n) --- (length (cons _ ?rest) (succ ?n)))
    (rule Blanks (length (cons _ _) zero))
    """)
    == []
}

test "each malformed judgment is named, in a premise or a conclusion" {
  (judgment, message) = each(
    ("()", "expected (RELATION TERM ...)"),
    ("(size nil zero)", "there is no relation size"),
    ("(length nil)", "length takes 2 terms, but is given 1"),
    ("(length nil zero zero)", "length takes 2 terms, but is given 3"),
    ("(length nil succ)", "succ takes 1 term, but is given 0"),
    ("(length nil ())", "expected (CONSTRUCT TERM ...)"),
    ("(length nil n)", "there is no construct n (a variable is written ?n)"),
    ("(length nil (?f zero))", "there is no construct ?f"),
    ("(length (cons nil nil) zero)", "nil has kind List, but Nat is expected here"),
    ("(length ?x (succ ?x))", "?x has kind List elsewhere, but Nat is expected here"),
  )
  expect mistakes("(rule R {judgment})") == ["in R, {message}"]
  expect mistakes("(rule R {judgment} --- holds)") == ["in R, {message}"]
}

test "a rule has exactly one conclusion" {
  body = each("", "---", "holds ---", "holds holds", "--- holds holds", "--- --- holds")
  expect mistakes("(rule R {body})")
    == ["in R, expected premises, --- and one conclusion, or a conclusion alone"]
}

test "a variable keeps its kind within a rule, but not from one rule to the next" {
  expect mistakes("(rule R (length nil ?x) --- (length ?x zero))")
    == ["in R, ?x has kind List elsewhere, but Nat is expected here"]
  expect mistakes("(rule R (length ?x zero)) (rule S (length (cons ?x nil) ?x))") == []
}

test "a malformed premise doesn't put the blame on a good one" {
  expect mistakes("(rule R (length ?n nil) (length nil ?n) --- holds)")
    == ["in R, nil has kind List, but Nat is expected here"]
}

test "an inequality is a premise about two terms of one kind" {
  expect mistakes("(rule R (!= ?n zero) (!= nil ?l) (length ?l ?n) --- holds)") == []
  expect mistakes("(rule R (!= ?l ?n) (length ?l ?n) --- holds)")
    == ["in R, ?n has kind Nat elsewhere, but List is expected here"]
  expect mistakes("(rule R (!= ?n (one)) --- holds)") == ["in R, there is no construct one"]
  expect mistakes("(rule R (!= nil) --- holds)") == ["in R, != takes 2 terms, but is given 1"]
  expect mistakes("(rule R (!= nil nil))") == ["in R, != can only be a premise"]
}

test "inequalities hand kinds on to each other, in any order" {
  expect mistakes("(rule R (!= ?a ?b) (!= ?a zero) (!= ?b nil) --- holds)")
    == ["in R, nil has kind List, but Nat is expected here"]
  expect mistakes("(rule R (!= ?a ?b) (!= ?b ?c) (!= ?c nil) --- holds)") == []
}

// Any tree of these words, whether or not it's well formed.
type Word = zero | succ | nil | cons | x | y
type Tree { word: Word, children: List<Tree> }

fn written(tree: Tree) -> Text {
  if tree.word is :x | :y { return "?{tree.word.name}" }
  "({tree.word.name} {tree.children.map(written).join(" ")})"
}

// The grammar, for a given choice of which variables are lists.
fn tree_fits(tree: Tree, wants_list: Bool, lists: [Word]) -> Bool {
  match (tree.word, tree.children) {
    (:x | :y, _) => lists.has(tree.word) == wants_list
    (:zero, []) => not wants_list
    (:nil, []) => wants_list
    (:succ, [n]) => not wants_list and tree_fits(n, false, lists)
    (:cons, [n, rest]) => wants_list and tree_fits(n, false, lists) and tree_fits(rest, true, lists)
    else => false
  }
}

fn small_trees() -> List<Tree> {
  leaves = Word.all.map(word => Tree { word, children: [] })
  var trees = copy leaves
  for word in [Word.succ, Word.cons] {
    for a in leaves {
      trees.push(Tree { word, children: [a] })
      for b in leaves { trees.push(Tree { word, children: [a, b] }) }
    }
  }

  trees
}

fn agrees_with_grammar(list: Tree, nat: Tree) -> Bool {
  choices: List<List<Word>> = [[], [:x], [:y], [:x, :y]]
  is_well_formed =
    choices.any(lists => tree_fits(list, true, lists) and tree_fits(nat, false, lists))
  mistakes("(rule R (length {written(list)} {written(nat)}))").is_empty() == is_well_formed
}

test "a small judgment passes just if some kinds for its variables fit the grammar" {
  trees = small_trees()
  for list in trees {
    for nat in trees { expect agrees_with_grammar(list, nat) }
  }
}

test "so does a generated one" (list: Tree, nat: Tree) { expect agrees_with_grammar(list, nat) }

type ListJudgment = holds | length(Tree, Tree) | differ(Tree, Tree)

fn written_judgment(judgment: ListJudgment) -> Text {
  match judgment {
    :holds => "holds"
    :length(list, nat) => "(length {written(list)} {written(nat)})"
    :differ(a, b) => "(!= {written(a)} {written(b)})"
  }
}

fn judgment_fits(judgment: ListJudgment, lists: [Word]) -> Bool {
  match judgment {
    :holds => true
    :length(list, nat) => tree_fits(list, true, lists) and tree_fits(nat, false, lists)
    :differ(a, b) => [true, false].any(
      wants_list => tree_fits(a, wants_list, lists) and tree_fits(b, wants_list, lists)
    )
  }
}

fn tree(word: Word, take children: List<Tree> = []) -> Tree { Tree { word, children } }

test "a rule passes just if one choice of kinds fits all of its judgments" {
  set_time_limit(120s)
  x = tree(:x)
  y = tree(:y)
  conclusions: List<ListJudgment> = [:holds, :length(x, tree(:zero)), :length(tree(:nil), y)]
  premises: List<ListJudgment> = conclusions + [
    :length(x, y),
    :length(y, x),
    :length(tree(:cons, [x, y]), tree(:succ, [x])),
    :differ(x, x),
    :differ(x, y),
    :differ(x, tree(:zero)),
    :differ(tree(:nil), x),
    :differ(y, tree(:nil)),
    :differ(tree(:succ, [x]), y),
    :differ(x, tree(:cons, [y, x])),
    :differ(tree(:zero), tree(:nil)),
  ]

  choices: List<List<Word>> = [[], [:x], [:y], [:x, :y]]
  for conclusion in conclusions {
    for a in premises {
      for b in premises {
        for c in premises {
          rule = "(rule R {[a, b, c].map(written_judgment).join(" ")} --- {written_judgment(conclusion)})"
          expect mistakes(rule).is_empty()
            == choices.any(lists => [a, b, c, conclusion].all(each => judgment_fits(each, lists)))
        }
      }
    }
  }
}

fn never_problems(judgments: Str) -> List<Text> {
  problems("""
    (kind A a) (kind B b) (relation p (in A) partial) (relation q (in B) (out A) partial)
    (never N {judgments})
    """)
}

test "a never's judgments are checked like conclusions, with one kind for each variable" {
  (judgments, message) = each(
    ("(p ?x) (r ?x)", "there is no relation r"),
    ("(p ?x ?x) (p ?x)", "p takes 1 term, but is given 2"),
    ("(p b) (p _)", "b has kind B, but A is expected here"),
    ("(p ?x) (q ?x _)", "?x has kind A elsewhere, but B is expected here"),
    ("(q ?x b) (p ?x)", "b has kind B, but A is expected here"),
    ("(p ?x) (!= ?x a)", "!= can only be a premise"),
    ("() (p _)", "expected (RELATION TERM ...)"),
  )
  expect never_problems(judgments) == ["malformed judgment: in N, {message}"]
}

test "both of a never's judgments are reported" {
  expect never_problems("(!= a a) (r a)") == [
    "malformed judgment: in N, != can only be a premise",
    "malformed judgment: in N, there is no relation r",
  ]
}

test "a never has no flow, isn't counted as a rule, and may share a rule's name" {
  expect never_problems("(p _) (q _ ?x)") == []
  expect report("(never N p q) (relation p) (relation q) (rule N p)")
    == ["1 rule checked, 0 problems found."]
}
