import ./helpers { Tree, form_of, matches, problems, tree_kind, trees_up_to, written }

fn overlaps(rules: Str) -> List<Text> {
  problems("{tree_kind} (relation f (in T) (out T) unique partial) {rules}")
}

fn overlap(a: Str, b: Str) -> Text? {
  found = overlaps("(rule A (f {a} leaf)) (rule B (f {b} (wrap leaf)))")
  (try found.first()).trim_prefix("overlap: A and B both match (f ").trim_suffix(" _)")
}

test "each pair is reported once, whatever its outputs" {
  expect overlaps("(rule A (f ?a ?a)) (rule B (f leaf leaf)) (rule C (f (wrap ?c) leaf))")
    == ["overlap: A and B both match (f leaf _)", "overlap: A and C both match (f (wrap ?c) _)"]
}

test "only a unique relation's own rules are compared" {
  expect overlaps("""
    (relation g (in T) (out T) partial)
    (rule A (f ?a ?a)) (rule B (g ?a ?a)) (rule C (g ?a leaf))
    """)
    == []
}

test "variables in different rules are distinct, and are printed that way" {
  expect overlap("?x", "(wrap ?x)") == "(wrap ?x)"
  expect overlap("(pair ?x leaf)", "(pair (wrap leaf) ?x)") == "(pair (wrap leaf) leaf)"
  expect overlap("(pair (wrap ?x) _)", "(pair _ (wrap ?x))") == "(pair (wrap ?x) (wrap ?x'))"
}

test "a blank gets a name if it has to be the same in two places" {
  expect overlap("(pair ?a ?a)", "(pair (wrap _) _)") == "(pair (wrap ?x) (wrap ?x))"
  expect overlap("(pair ?a ?b)", "(pair (wrap _) _)") == "(pair (wrap _) _)"
}

test "no finite term is equal to a part of itself" {
  expect overlap("(pair ?x ?x)", "(pair ?y (wrap ?y))") is none
}

test "an inequality parts two rules only if it fails on all that they share" {
  same = "(rule Same (f (pair ?a ?a) leaf))"
  apart = "(rule Apart (!= ?a ?b) --- (f (pair ?a ?b) leaf))"
  expect overlaps("{same} {apart}") == [] and overlaps("{apart} {same}") == []
  expect overlaps("{apart} (rule Left (f (pair leaf ?a) leaf))")
    == ["overlap: Apart and Left both match (f (pair leaf ?a) _)"]
  expect overlaps("{same} (rule Asks (f ?a ?b) --- (f (pair ?a ?b) leaf))")
    == ["overlap: Same and Asks both match (f (pair ?b ?b) _)"]
}

test "the reported term matches both patterns, and stands for every small term that does" {
  set_time_limit(120s)
  patterns = trees_up_to(2, [:x, :y, :leaf]).map(tree => form_of(written(tree)))
  terms = trees_up_to(3, [:leaf]).map(tree => form_of(written(tree)))
  for at, a in patterns {
    terms_of_a = terms.filter(term => matches(a, term))
    for b in patterns[at..] {
      shared = terms_of_a.filter(term => matches(b, term))
      if overlap("{a}", "{b}") is some(text) {
        reported = form_of(text)
        expect matches(a, reported) and matches(b, reported)
        expect shared.all(term => matches(reported, term))
      } else {
        expect shared == []
      }
    }
  }
}

test "renaming one rule's variables makes no overlap come or go" (a: Tree, b: Tree) {
  renamed = written(b).replace("?", "?other-")
  expect (overlap(written(a), written(b)) is none) == (overlap(written(a), renamed) is none)
}
