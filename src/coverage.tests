import random
import ./forms { Form }
import ./helpers { applied, form_of, matches, problems, report, tree_gaps, trees_up_to, written }

test "each construct with no rule is reported, and outputs cover nothing" {
  expect tree_gaps("(rule R (f (wrap ?a) leaf))") == ["leaf: (f leaf _)", "pair: (f (pair _ _) _)"]
}

test "a variable covers every construct" { expect tree_gaps("(rule R (f ?a leaf))") == [] }

test "a construct that's covered in part gets an example" {
  expect tree_gaps("""
    (rule A (f leaf leaf))
    (rule B (f (wrap _) leaf))
    (rule C (f (pair _ leaf) leaf))
    """)
    == ["this case of pair: (f (pair _ (wrap _)) _)"]
}

test "a gap is found among rules that each look at different parts" {
  expect report("""
    (kind Mode run halt wait)
    (kind Bit 0 1)
    (kind Sys (sys Bit Bit Mode))
    (relation live (in Sys))
    (rule Run (live (sys _ _ run)))
    (rule Halt (live (sys _ _ halt)))
    (rule Low (live (sys 0 _ wait)))
    (rule High (live (sys 1 1 _)))
    """)
    == [
      "<stdin>:4:1: uncovered: no rule covers this case of sys: (live (sys 1 0 wait))",
      "4 rules checked, 1 problem found.",
    ]
}

test "subsumption hides no gap, but a rule that asks about something else counts" {
  expect tree_gaps("(rule Sub (f ?a ?b) --- (f ?a (wrap ?b))) (rule R (f leaf leaf))")
    == ["wrap: (f (wrap _) _)", "pair: (f (pair _ _) _)"]
  expect tree_gaps("(rule R (f leaf ?b) --- (f ?a ?b))") == []
  expect tree_gaps("(relation g (in T) partial) (rule R (g ?a) --- (f ?a ?a))") == []
}

test "symmetry hides no gap, and covers what the other input covers" {
  expect problems("""
    (kind Session end (send Session) (receive Session) (select Session Session))
    (relation dual (in Session) (in Session))
    (rule End (dual end end))
    (rule Send (dual ?s ?r) --- (dual (send ?s) (receive ?r)))
    (rule Symmetry (dual ?b ?a) --- (dual ?a ?b))
    """)
    == [
      "uncovered: no rule covers select: (dual (select _ _) _)",
      "uncovered: no rule covers select: (dual _ (select _ _))",
    ]
}

test "a term is followed through several moves, but not to an output" {
  expect problems("""
    (kind Bit 0 1) (relation f (in Bit) (in Bit) (in Bit))
    (rule Base (f 0 0 1)) (rule Rotate (f ?b ?c ?a) --- (f ?a ?b ?c))
    """)
    == []
  expect tree_gaps("(rule Back (f leaf ?a) --- (f ?a leaf))") == []
}

test "a rule that swaps the inputs for one construct covers that construct, and no other" {
  expect problems("""
    (kind T a b c) (relation f (in T) (in T))
    (rule Base (f a b)) (rule Flip (f ?x b) --- (f b ?x))
    """)
    == ["uncovered: no rule covers c: (f c _)", "uncovered: no rule covers c: (f _ c)"]
}

test "a repeated variable counts as any term" {
  expect tree_gaps(
    "(rule A (f leaf leaf)) (rule B (f (wrap _) leaf)) (rule C (f (pair ?a ?a) leaf))"
  ) == []
}

test "a kind with no base case still has to be covered" {
  expect problems("(kind Stream (more Stream)) (relation f (in Stream))")
    == ["uncovered: no rule covers more: (f (more _))"]
}

test "each input is covered on its own" {
  expect problems("""
    (kind Bit 0 1)
    (relation below (in Bit) (in Bit))
    (rule A (below 0 1)) (rule B (below 1 1))
    """)
    == ["uncovered: no rule covers 0: (below _ 0)"]
}

test "only a variable covers an open kind" {
  expect problems("""
    (kind Int 0 ...) (kind Term (num Int))
    (relation f (in Int) (in Term) (in Int))
    (rule R (f 0 (num 0) _))
    """)
    == [
      "uncovered: no rule covers an unlisted Int: (f ... _ _)",
      "uncovered: no rule covers this case of num: (f _ (num ...) _)",
    ]
}

test "a construct is reported just if some small term of it matches no rule" (seed: u32) {
  // Most sets of patterns leave a gap at once, so start from a full cover and damage it.
  var rng = random.new(seed)
  shallow = ["leaf", "(wrap _)", "(pair _ _)"]
  var texts: List<Text> = ["leaf"]
  for left in shallow {
    texts.push("(wrap {left})")
    for right in shallow { texts.push("(pair {left} {right})") }
  }

  texts.retain(_ => rng.chance(0.85))
  extras = rng.sample(trees_up_to(2, [:x, :leaf]), 6)
  texts.append(extras.map(tree => written(tree).replace("?x", "_")))

  var rules = ""
  for at, text in texts { rules.add("(rule R{at} (f {text} leaf))") }
  examples = tree_gaps(rules).map(line => form_of(line.cut(':').1 else panic("no example")))

  conclusions = texts.map(text => form_of("(f {text} leaf)"))
  judgments = trees_up_to(3, [:leaf]).map(tree => form_of("(f {written(tree)} leaf)"))
  missed = judgments.filter(judgment => not conclusions.any(each => matches(each, judgment)))
  for text in shallow {
    construct = form_of("(f {text} _)")
    expect examples.count(example => matches(construct, example))
      == if missed.any(judgment => matches(construct, judgment)) { 1 } else { 0 }
  }

  for judgment in judgments {
    if examples.any(example => matches(example, judgment)) { expect missed.has(judgment) }
  }
}

// A language with an open kind, and with parts of other kinds. 7 is an unlisted N.
const mixed_language = """
  (kind N 0 ...) (kind B yes no) (kind T leaf (num N) (tag B T) (let N T B))
  (relation f (in T) (out B) (in N) (in T))
  (relation g (in T) (out B) (in N) (in T) partial)

  """

type Sort = n | b | t
const input_sorts: List<(Size, Sort)> = [(0, :t), (2, :n), (3, :t)]

fn heads(sort: Sort) -> List<(Text, List<Sort>)> {
  match sort {
    :n => [("0", []), ("7", [])]
    :b => [("yes", []), ("no", [])]
    :t => [("leaf", []), ("num", [:n]), ("tag", [:b, :t]), ("let", [:n, :t, :b])]
  }
}

// Has every construct in the top `depth` levels, and one constant of each kind below those.
fn terms_of(sort: Sort, depth: Int) -> List<Text> {
  if depth == 0 { return [heads(sort)[0].0] }
  heads(sort)
    .flat_map(((head, parts)) => applied(head, parts.map(part => terms_of(part, depth - 1))))
}

// Gives patterns that together cover nearly all of the kind.
fn draw_patterns(sort: Sort, depth: Int, edit rng: random.Rng) -> List<Text> {
  if depth == 0 or rng.chance(0.45) { return ["_"] }
  var patterns = List<Text>()
  for (head, parts) in heads(sort) {
    if head == "7" or rng.chance(0.08) { continue }
    patterns.append(applied(head, parts.map(part => draw_patterns(part, depth - 1, edit rng))))
  }

  patterns
}

// Makes each `_` a variable that a premise can repeat.
fn with_variables(pattern: Str, prefix: Str) -> Text {
  var text = ""
  for at, piece in pattern.split('_').list() {
    text.add(if at == 0 { copy piece } else { "?{prefix}{at}{piece}" })
  }

  text
}

type Premise = absent | asks_own_relation | asks_other_relation

// Adds rules with `patterns` at one input, and returns those of the patterns that count. At the
// other inputs, each rule hands its term on unchanged, or has a constant that the rule Base has
// too.
fn add_rules(edit source: Text, at: Size, patterns: [Text], edit rng: random.Rng) -> List<Text> {
  var counted = List<Text>()
  for number, pattern in patterns {
    premise = Premise.all[if rng.chance(0.6) { 0 } else { 1 + rng.below(2) }]
    var terms: List<Text> = if premise is :asks_own_relation {
      ["?a", "yes", "?b", "?c"]
    } else {
      ["leaf", "yes", "0", "leaf"]
    }

    terms[at] = with_variables(pattern, "v")
    var asked = copy terms
    is_passed_on = rng.chance(0.3)
    if not is_passed_on { asked[at] = "?other" }

    relation = if premise is :asks_own_relation { "f" } else { "g" }
    premises = if premise is :absent { "" } else { "({relation} {asked.join(" ")})" }
    source.add("(rule R{at}-{number} {premises} --- (f {terms.join(" ")}))")
    if not (premise is :asks_own_relation and is_passed_on) { counted.push(pattern) }
  }

  counted
}

test "at each input, just the constructs with a term that no rule covers are reported" (seed: u32) {
  set_time_limit(120s)
  var rng = random.new(seed), source = "{mixed_language} (rule Base (f leaf no 0 leaf))"
  covering = input_sorts.map(((at, sort)) => {
    add_rules(edit source, at, draw_patterns(sort, 3, edit rng), edit rng) + [heads(sort)[0].0]
  })

  expect not problems(source).any(line => line.starts_with("malformed"))
  reports = problems(source)
    .filter(line => line.starts_with("uncovered"))
    .map(line => form_of(line.cut_last(':').1?.replace("...", "7") else panic("no example")))

  var gap_count = 0
  for index, (at, sort) in input_sorts {
    patterns = covering[index].map(form_of)
    examples = reports.map(report => part_at(report, at)).filter(example => example.word() != "_")
    terms = terms_of(sort, 3).map(form_of)
    missed = terms.filter(term => not patterns.any(pattern => matches(pattern, term)))
    missed_heads = Set.of(missed.map(head_of))
    expect examples.map(head_of).sorted() == missed_heads.keys().sorted()
    for example in examples {
      meant = terms.filter(term => matches(example, term))
      expect not meant.is_empty() and meant.all(term => missed.has(term))
    }

    gap_count += examples.size
  }

  expect reports.size == gap_count
}

fn head_of(form: Form) -> Text { form.head_and_rest()?.0 else panic("no head") }

fn part_at(form: Form, at: Size) -> Form { (form.head_and_rest()?.1 else panic("no head"))[at] }

// Relations with three inputs, on a kind that's small enough to derive every judgment.
const letters: List<Text> = ["a", "b", "c", "d"]
const letter_language = """
  (kind L a b c d) (relation f (in L) (in L) (in L)) (relation g (in L) (in L) (in L) partial)
  """

// Each judgment is a relation's name, and then letters or variables.
type Sketch { premises: List<List<Text>>, conclusion: List<Text> }

fn draw_axioms(relation: Str, edit rng: random.Rng) -> List<Sketch> {
  List.filled_by(rng.below(4), _ => Sketch {
    premises: [],
    conclusion: draw(relation, letters, edit rng),
  })
}

fn draw(relation: Str, words: [Text], edit rng: random.Rng) -> List<Text> {
  [copy relation]
    + List.filled_by(if relation == "!=" { 2 } else { 3 }, _ => words[rng.below(words.size)])
}

fn derivable(sketches: [Sketch]) -> Set<List<Text>> {
  var instances = copy sketches
  for variable in ["?x", "?y", "?z"] {
    instances = instances.flat_map(sketch => letters.map(letter => Sketch {
      premises: sketch.premises.map(premise => premise.map(word => word.replace(variable, letter))),
      conclusion: sketch.conclusion.map(word => word.replace(variable, letter)),
    }))
  }

  var derived = Set<List<Text>>()
  loop {
    size_before = derived.size
    for rule in instances {
      if rule.premises.all(premise => holds(premise, derived)) { derived.add(rule.conclusion) }
    }

    if derived.size == size_before { return derived }
  }
}

fn holds(premise: List<Text>, derived: Set<List<Text>>) -> Bool {
  if premise is ["!=", left, right] { left != right } else { derived.has(premise) }
}

// A line of the report for each letter and input that no derivation has together.
fn underivable(sketches: [Sketch]) -> List<Text> {
  derived = derivable(sketches).filter(judgment => judgment[0] == "f")
  var lines = List<Text>()
  for at in 0..3 {
    for letter in letters.filter(each => not derived.any(judgment => judgment[1 + at] == each)) {
      example = List.filled_by(3, place => if place == at { copy letter } else { "_" })
      lines.push("uncovered: no rule covers {letter}: (f {example.join(" ")})")
    }
  }

  lines
}

fn reported_gaps(sketches: [Sketch]) -> List<Text> {
  var source = copy letter_language
  for at, sketch in sketches {
    premises = sketch.premises.map(premise => "({premise.join(" ")})").join(" ")
    source.add("(rule R{at} {premises} --- ({sketch.conclusion.join(" ")}))")
  }

  problems(source).filter(line => line.starts_with("uncovered"))
}

test "with rules that only rearrange inputs, the gaps are just what can't be derived" (seed: u32) {
  var rng = random.new(seed), sketches = draw_axioms("f", edit rng)
  for _ in 0..rng.below(3) {
    var asked: List<Text> = ["?x", "?y", "?z"]
    rng.shuffle(edit asked)
    asked.insert(0, "f")
    sketches.push(Sketch { premises: [asked], conclusion: ["f", "?x", "?y", "?z"] })
  }

  expect reported_gaps(sketches) == underivable(sketches)
}

test "whatever the rules ask of their own relation, no gap can be derived" (seed: u32) {
  var rng = random.new(seed), sketches = draw_axioms("f", edit rng)
  words: List<Text> = ["?x", "?y", "?z", "?x", "?y", "?z", "a", "b"]
  for _ in 0..1 + rng.below(3) {
    premises = List.filled_by(1 + rng.below(2), _ => draw("f", words, edit rng))
    sketches.push(Sketch { premises, conclusion: draw("f", words, edit rng) })
  }

  true_gaps = underivable(sketches)
  expect reported_gaps(sketches).all(line => true_gaps.has(line))
}

test "nor can a gap be derived with another relation and inequalities" (seed: u32) {
  var rng = random.new(seed), sketches = draw_axioms("f", edit rng) + draw_axioms("g", edit rng)
  words: List<Text> = ["?x", "?y", "?z", "?x", "?y", "?z", "a", "b"]
  relations: List<Text> = ["f", "g", "!="]
  for _ in 0..1 + rng.below(4) {
    premises = List.filled_by(1 + rng.below(3), _ => draw(relations[rng.below(3)], words, edit rng))
    sketches.push(Sketch { premises, conclusion: draw(relations[rng.below(2)], words, edit rng) })
  }

  true_gaps = underivable(sketches)
  expect reported_gaps(sketches).all(line => true_gaps.has(line))
}
