// Compares coverage with what the rules can really derive.
import random
import ./helpers { problems }

// Relations with three inputs, on a kind that's small enough to derive every judgment.
const letters: List<Text> = ["a", "b", "c", "d"]
const letter_language = """
  (kind L a b c d) (relation f (in L) (in L) (in L)) (relation g (in L) (in L) (in L) partial)
  """

// Each judgment is a relation's name, and then letters or variables.
type LetterRule { premises: List<List<Text>>, conclusion: List<Text> }

fn draw_axioms(relation: Str, edit rng: random.Rng) -> List<LetterRule> {
  List.filled_by(rng.below(4), _ => LetterRule {
    premises: [],
    conclusion: draw(relation, letters, edit rng),
  })
}

fn draw(relation: Str, words: [Text], edit rng: random.Rng) -> List<Text> {
  [copy relation]
    + List.filled_by(if relation == "!=" { 2 } else { 3 }, _ => words[rng.below(words.size)])
}

fn derivable(rules: [LetterRule]) -> Set<List<Text>> {
  var instances = copy rules
  for variable in ["?x", "?y", "?z"] {
    instances = instances.flat_map(rule => letters.map(letter => LetterRule {
      premises: rule.premises.map(premise => premise.map(word => word.replace(variable, letter))),
      conclusion: rule.conclusion.map(word => word.replace(variable, letter)),
    }))
  }

  var derived = Set<List<Text>>()
  loop {
    size_before = derived.size
    for rule in instances {
      if rule.premises.all(premise => holds(premise, derived)) { derived.add(rule.conclusion) }
    }

    if derived.size == size_before { return derived }
  }
}

fn holds(premise: List<Text>, derived: Set<List<Text>>) -> Bool {
  if premise is ["!=", left, right] { left != right } else { derived.has(premise) }
}

// A line of the report for each letter and input that no derivation has together.
fn underivable(rules: [LetterRule]) -> List<Text> {
  derived = derivable(rules).filter(judgment => judgment[0] == "f")
  var lines = List<Text>()
  for at in 0..3 {
    for letter in letters.filter(each => not derived.any(judgment => judgment[1 + at] == each)) {
      example = List.filled_by(3, place => if place == at { copy letter } else { "_" })
      lines.push("uncovered: no rule covers {letter}: (f {example.join(" ")})")
    }
  }

  lines
}

fn reported_gaps(rules: [LetterRule]) -> List<Text> {
  var source = copy letter_language
  for at, rule in rules {
    premises = rule.premises.map(premise => "({premise.join(" ")})").join(" ")
    source.add("(rule R{at} {premises} --- ({rule.conclusion.join(" ")}))")
  }

  problems(source).filter(line => line.starts_with("uncovered"))
}

test "with rules that only rearrange inputs, the gaps are just what can't be derived" (seed: u32) {
  var rng = random.new(seed), rules = draw_axioms("f", edit rng)
  for _ in 0..rng.below(3) {
    var asked: List<Text> = ["?x", "?y", "?z"]
    rng.shuffle(edit asked)
    asked.insert(0, "f")
    rules.push(LetterRule { premises: [asked], conclusion: ["f", "?x", "?y", "?z"] })
  }

  expect reported_gaps(rules) == underivable(rules)
}

test "whatever the rules ask of their own relation, no gap can be derived" (seed: u32) {
  var rng = random.new(seed), rules = draw_axioms("f", edit rng)
  words: List<Text> = ["?x", "?y", "?z", "?x", "?y", "?z", "a", "b"]
  for _ in 0..1 + rng.below(3) {
    premises = List.filled_by(1 + rng.below(2), _ => draw("f", words, edit rng))
    rules.push(LetterRule { premises, conclusion: draw("f", words, edit rng) })
  }

  true_gaps = underivable(rules)
  expect reported_gaps(rules).all(line => true_gaps.has(line))
}

test "nor can a gap be derived with another relation and inequalities" (seed: u32) {
  var rng = random.new(seed), rules = draw_axioms("f", edit rng) + draw_axioms("g", edit rng)
  words: List<Text> = ["?x", "?y", "?z", "?x", "?y", "?z", "a", "b"]
  relations: List<Text> = ["f", "g", "!="]
  for _ in 0..1 + rng.below(4) {
    premises = List.filled_by(1 + rng.below(3), _ => draw(relations[rng.below(3)], words, edit rng))
    rules.push(LetterRule { premises, conclusion: draw(relations[rng.below(2)], words, edit rng) })
  }

  true_gaps = underivable(rules)
  expect reported_gaps(rules).all(line => true_gaps.has(line))
}
