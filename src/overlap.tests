import random
import ./helpers {
  Tree, form_of, matches, matches_with, problems, report, tree_kind, trees_up_to, written,
}

fn overlaps(rules: Str) -> List<Text> {
  problems("{tree_kind} (relation f (in T) (out T) unique partial) {rules}")
}

fn overlap(a: Str, b: Str) -> Text? {
  found = overlaps("(rule A (f {a} leaf)) (rule B (f {b} (wrap leaf)))")
  (try found.first()).trim_prefix("overlap: A and B both match (f ").trim_suffix(" _)")
}

test "each pair is reported once, whatever its outputs" {
  expect overlaps("(rule A (f ?a ?a)) (rule B (f leaf leaf)) (rule C (f (wrap ?c) leaf))")
    == ["overlap: A and B both match (f leaf _)", "overlap: A and C both match (f (wrap ?c) _)"]
}

test "only a unique relation's own rules are compared" {
  expect overlaps("""
    (relation g (in T) (out T) partial)
    (rule A (f ?a ?a)) (rule B (g ?a ?a)) (rule C (g ?a leaf))
    """)
    == []
}

test "variables in different rules are distinct, and are printed that way" {
  expect overlap("?x", "(wrap ?x)") == "(wrap ?x)"
  expect overlap("(pair ?x leaf)", "(pair (wrap leaf) ?x)") == "(pair (wrap leaf) leaf)"
  expect overlap("(pair (wrap ?x) _)", "(pair _ (wrap ?x))") == "(pair (wrap ?x) (wrap ?x'))"
}

test "variables that are made equal may take the earlier rule's name" {
  expect report("""
    (kind Nat z (s Nat))
    (relation f (in Nat) (in Nat) (in Nat) unique partial)
    (relation g (in Nat) (in Nat) unique partial)
    (rule A (f (s ?a) ?b ?b))
    (rule B (f ?x (s ?y) ?x))
    (rule C (g (s ?n) _))
    (rule D (g _ (s ?n)))
    """)
    == [
      "<stdin>:5:1: overlap: A and B both match (f (s ?a) (s ?a) (s ?a))",
      "<stdin>:7:1: overlap: C and D both match (g (s ?n) (s ?n'))",
      "4 rules checked, 2 problems found.",
    ]
}

test "a blank gets a name if it has to be the same in two places" {
  expect overlap("(pair ?a ?a)", "(pair (wrap _) _)") == "(pair (wrap ?x) (wrap ?x))"
  expect overlap("(pair ?a ?b)", "(pair (wrap _) _)") == "(pair (wrap _) _)"
}

test "no finite term is equal to a part of itself" {
  expect overlap("(pair ?x ?x)", "(pair ?y (wrap ?y))") is none
}

test "an inequality parts two rules only if it fails on all that they share" {
  same = "(rule Same (f (pair ?a ?a) leaf))"
  apart = "(rule Apart (!= ?a ?b) --- (f (pair ?a ?b) leaf))"
  expect overlaps("{same} {apart}") == [] and overlaps("{apart} {same}") == []
  expect overlaps("{apart} (rule Left (f (pair leaf ?a) leaf))")
    == ["overlap: Apart and Left both match (f (pair leaf ?a) _)"]
  expect overlaps("{same} (rule Asks (f ?a ?b) --- (f (pair ?a ?b) ?b)) (rule Leaf (f leaf leaf))")
    == ["overlap: Same and Asks both match (f (pair ?b ?b) _)"]

  // Here no rule fits (f ?b ?b).
  expect overlaps("{same} (rule Asks (f ?a ?b) --- (f (pair ?a ?b) leaf))") == []
}

test "a rule that needs a variable to differ from itself overlaps nothing" {
  expect overlaps("(rule A (f ?a ?a)) (rule B (!= ?a ?a) --- (f ?a ?a))") == []
  expect overlaps("(rule A (f ?a ?a)) (rule B (!= ?x ?x) --- (f ?a ?a))")
    == ["unbound input: in B, ?x comes from nowhere in (!= ?x ?x)"]
}

test "the reported term matches both patterns, and stands for every small term that does" {
  set_time_limit(120s)
  patterns = trees_up_to(2, [:x, :y, :leaf]).map(tree => form_of(written(tree)))
  terms = trees_up_to(3, [:leaf]).map(tree => form_of(written(tree)))
  for at, a in patterns {
    terms_of_a = terms.filter(term => matches(a, term))
    for b in patterns[at..] {
      shared = terms_of_a.filter(term => matches(b, term))
      if overlap("{a}", "{b}") is some(text) {
        reported = form_of(text)
        expect matches(a, reported) and matches(b, reported)
        expect shared.all(term => matches(reported, term))
      } else {
        expect shared == []
      }
    }
  }
}

test "renaming one rule's variables makes no overlap come or go" (a: Tree, b: Tree) {
  renamed = written(b).replace("?", "?other-")
  expect (overlap(written(a), written(b)) is none) == (overlap(written(a), renamed) is none)
}

// A rule for (g IN OUT IN).
type TreeRule { first: Tree, second: Tree, apart: List<(Tree, Tree)> }

fn draw_rule(edit rng: random.Rng) -> TreeRule {
  // Variables are drawn more often than their share, so that many pairs of rules unify.
  patterns = trees_up_to(1, [:x, :y, :leaf]) + [:x, :y, :x, :y, :x, :y]
  sides: List<Tree> = [:x, :y, :x, :y, :leaf, :wrap(:x), :wrap(:y)]
  apart =
    List.filled_by(rng.below(3), _ => (sides[rng.below(sides.size)], sides[rng.below(sides.size)]))
  TreeRule {
    first: patterns[rng.below(patterns.size)],
    second: patterns[rng.below(patterns.size)],
    apart,
  }
}

fn written_rule(at: Int, rule: TreeRule) -> Text {
  premises = rule.apart.map(((a, b)) => "(!= {written(a)} {written(b)})").join(" ")
  output = if at % 2 == 0 { "leaf" } else { "(wrap ?x)" }
  "(rule R{at} {premises} --- (g {written(rule.first)} {output} {written(rule.second)}))"
}

fn filled(tree: Tree, x: Str, y: Str) -> Text { written(tree).replace("?x", x).replace("?y", y) }

fn holds_apart(rule: TreeRule, x: Str, y: Str) -> Bool {
  rule.apart.all(((a, b)) => filled(a, x, y) != filled(b, x, y))
}

fn small_questions(rule: TreeRule) -> Set<Text> {
  values = trees_up_to(2, [:leaf]).map(written)
  var questions = Set<Text>()
  for x in values {
    for y in values.filter(each => holds_apart(rule, x, each)) {
      questions.add("(g {filled(rule.first, x, y)} _ {filled(rule.second, x, y)})")
    }
  }

  questions
}

// The reported term's variables are taken as constants, which differ from all else.
fn applies_to(rule: TreeRule, reported: Str) -> Bool {
  var values = Map<Text, Text>()
  conclusion = form_of("(g {written(rule.first)} _ {written(rule.second)})")
  matches_with(conclusion, form_of(reported.replace("?", "some-")), edit values)
    and holds_apart(rule, values.get("?x") else "free-x", values.get("?y") else "free-y")
}

test "among several rules with inequalities, just the pairs that share inputs are reported" (
  seed: u32,
) {
  var rng = random.new(seed)
  rules = List.filled_by(5, _ => draw_rule(edit rng))
  var source = "(relation g (in T) (out T) (in T) unique partial)"
  for at, rule in rules { source.add(written_rule(at, rule)) }

  lines = overlaps(source).filter(line => line.starts_with("overlap"))
  questions = rules.map(small_questions)
  var reported_count = 0
  for later in 0..rules.size {
    for earlier in 0..later {
      shared = questions[earlier].intersection(questions[later])
      start = "overlap: R{earlier} and R{later} both match "
      if lines.first_where(line => line.starts_with(start)) is some(line) {
        reported = line.trim_prefix(start)
        expect applies_to(rules[earlier], reported) and applies_to(rules[later], reported)
        expect shared.all(each => matches(form_of(reported), form_of(each)))
        reported_count += 1
      } else {
        expect shared.is_empty()
      }
    }
  }

  expect lines.size == reported_count
}

test "an inequality in a third rule, or between other variables, excuses nothing" {
  expect overlaps("""
    (rule A (f (pair ?a ?a) leaf))
    (rule B (!= ?a ?b) --- (f (pair ?a ?b) leaf))
    (rule C (f ?a ?c) (!= ?a ?c) --- (f (pair ?a ?b) leaf))
    """)
    == [
      "overlap: A and C both match (f (pair ?b ?b) _)",
      "overlap: B and C both match (f (pair ?a ?b) _)",
    ]
}
