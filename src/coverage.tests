import random
import ./helpers { Tree, form_of, matches, problems, tree_kind, trees_up_to, written }

fn uncovered(rules: Str) -> List<Text> {
  problems("{tree_kind} (relation f (in T) (out T)) {rules}")
    .map(problem => copy problem.trim_prefix("uncovered: no rule covers "))
}

test "each construct with no rule is reported, and outputs cover nothing" {
  expect uncovered("(rule R (f (wrap ?a) leaf))") == ["leaf: (f leaf _)", "pair: (f (pair _ _) _)"]
}

test "a variable covers every construct" { expect uncovered("(rule R (f ?a leaf))") == [] }

test "a construct that's covered in part gets an example" {
  expect uncovered("""
    (rule A (f leaf leaf))
    (rule B (f (wrap _) leaf))
    (rule C (f (pair _ leaf) leaf))
    """)
    == ["this case of pair: (f (pair _ (wrap _)) _)"]
}

test "subsumption hides no gap, but a rule that asks about something else counts" {
  expect uncovered("(rule Sub (f ?a ?b) --- (f ?a (wrap ?b))) (rule R (f leaf leaf))")
    == ["wrap: (f (wrap _) _)", "pair: (f (pair _ _) _)"]
  expect uncovered("(rule R (f leaf ?b) --- (f ?a ?b))") == []
  expect uncovered("(relation g (in T) partial) (rule R (g ?a) --- (f ?a ?a))") == []
}

test "each input is covered on its own" {
  expect problems("""
    (kind Bit 0 1)
    (relation below (in Bit) (in Bit))
    (rule A (below 0 1)) (rule B (below 1 1))
    """)
    == ["uncovered: no rule covers 0: (below _ 0)"]
}

test "only a variable covers an open kind" {
  expect problems("""
    (kind Int 0 ...) (kind Term (num Int))
    (relation f (in Int) (in Term) (in Int))
    (rule R (f 0 (num 0) _))
    """)
    == [
      "uncovered: no rule covers an unlisted Int: (f ... _ _)",
      "uncovered: no rule covers this case of num: (f _ (num ...) _)",
    ]
}

test "a construct is reported just if some small term of it matches no rule" (seed: u32) {
  // Most sets of patterns leave a gap at once, so start from a full cover and damage it.
  var rng = random.new(seed)
  shallow = ["leaf", "(wrap _)", "(pair _ _)"]
  var texts: List<Text> = ["leaf"]
  for left in shallow {
    texts.push("(wrap {left})")
    for right in shallow { texts.push("(pair {left} {right})") }
  }

  texts.retain(_ => rng.chance(0.85))
  extras = rng.sample(trees_up_to(2, [:x, :leaf]), 6)
  texts.append(extras.map(tree => written(tree).replace("?x", "_")))

  var rules = ""
  for at, text in texts { rules.add("(rule R{at} (f {text} leaf))") }
  examples = uncovered(rules).map(line => form_of(line.cut(':').1 else panic("no example")))

  conclusions = texts.map(text => form_of("(f {text} leaf)"))
  judgments = trees_up_to(3, [:leaf]).map(tree => form_of("(f {written(tree)} leaf)"))
  missed = judgments.filter(judgment => not conclusions.any(each => matches(each, judgment)))
  for text in shallow {
    construct = form_of("(f {text} _)")
    expect examples.count(example => matches(construct, example))
      == if missed.any(judgment => matches(construct, judgment)) { 1 } else { 0 }
  }

  for judgment in judgments {
    if examples.any(example => matches(example, judgment)) { expect missed.has(judgment) }
  }
}
