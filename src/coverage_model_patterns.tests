// Compares coverage with a model that tries each small term against the conclusions' patterns.
import random
import ./forms { Form }
import ./grammars { Grammar }
import ./helpers { applied, form_of, matches, problems, tree_gaps, trees_up_to, written }

test "a construct is reported just if some small term of it matches no rule" (seed: u32) {
  // Most sets of patterns leave a gap at once, so start from a full cover and damage it.
  var rng = random.new(seed)
  shallow = ["leaf", "(wrap _)", "(pair _ _)"]
  var texts: List<Text> = ["leaf"]
  for left in shallow {
    texts.push("(wrap {left})")
    for right in shallow { texts.push("(pair {left} {right})") }
  }

  texts.retain(_ => rng.chance(0.85))
  extras = rng.sample(trees_up_to(2, [:x, :leaf]), 6)
  texts.append(extras.map(tree => written(tree).replace("?x", "_")))

  var rules = ""
  for at, text in texts { rules.add("(rule R{at} (f {text} leaf))") }
  examples = tree_gaps(rules).map(line => form_of(line.cut(':').1 else panic("no example")))

  conclusions = texts.map(text => form_of("(f {text} leaf)"))
  judgments = trees_up_to(3, [:leaf]).map(tree => form_of("(f {written(tree)} leaf)"))
  missed = judgments.filter(judgment => not conclusions.any(each => matches(each, judgment)))
  for text in shallow {
    construct = form_of("(f {text} _)")
    expect examples.count(example => matches(construct, example))
      == if missed.any(judgment => matches(construct, judgment)) { 1 } else { 0 }
  }

  for judgment in judgments {
    if examples.any(example => matches(example, judgment)) { expect missed.has(judgment) }
  }
}

// A language with an open kind, and with parts of other kinds. 7 is an unlisted N.
const mixed_language = """
  (kind N 0 ...) (kind B yes no) (kind T leaf (num N) (tag B T) (let N T B))
  (relation f (in T) (out B) (in N) (in T))
  (relation g (in T) (out B) (in N) (in T) partial)

  """

const grammar = Grammar {
  constructs: Map.of_pairs([
    ("N", [("0", []), ("7", [])]),
    ("B", [("yes", []), ("no", [])]),
    ("T", [("leaf", []), ("num", ["N"]), ("tag", ["B", "T"]), ("let", ["N", "T", "B"])]),
  ]),
}

const input_kinds: List<(Size, Text)> = [(0, "T"), (2, "N"), (3, "T")]

// Gives patterns that together cover nearly all of the kind.
fn draw_patterns(kind: Str, depth: Int, edit rng: random.Rng) -> List<Text> {
  if depth == 0 or rng.chance(0.45) { return ["_"] }
  var patterns = List<Text>()
  for (head, parts) in grammar.constructs[kind] {
    if head == "7" or rng.chance(0.08) { continue }
    patterns.append(applied(head, parts.map(part => draw_patterns(part, depth - 1, edit rng))))
  }

  patterns
}

// Makes each `_` a variable that a premise can repeat.
fn with_variables(pattern: Str, prefix: Str) -> Text {
  var text = ""
  for at, piece in pattern.split('_').list() {
    text.add(if at == 0 { copy piece } else { "?{prefix}{at}{piece}" })
  }

  text
}

type Premise = absent | asks_own_relation | asks_other_relation

// Adds rules with `patterns` at one input, and returns those of the patterns that count. At the
// other inputs, each rule hands its term on unchanged, or has a constant that the rule Base has
// too.
fn add_rules(edit source: Text, at: Size, patterns: [Text], edit rng: random.Rng) -> List<Text> {
  var counted = List<Text>()
  for number, pattern in patterns {
    premise = Premise.all[if rng.chance(0.6) { 0 } else { 1 + rng.below(2) }]
    var terms: List<Text> = if premise is :asks_own_relation {
      ["?a", "yes", "?b", "?c"]
    } else {
      ["leaf", "yes", "0", "leaf"]
    }

    terms[at] = with_variables(pattern, "v")
    var asked = copy terms
    is_passed_on = rng.chance(0.3)
    if not is_passed_on { asked[at] = "?other" }

    relation = if premise is :asks_own_relation { "f" } else { "g" }
    premises = if premise is :absent { "" } else { "({relation} {asked.join(" ")})" }
    source.add("(rule R{at}-{number} {premises} --- (f {terms.join(" ")}))")
    if not (premise is :asks_own_relation and is_passed_on) { counted.push(pattern) }
  }

  counted
}

test "at each input, just the constructs with a term that no rule covers are reported" (seed: u32) {
  set_time_limit(120s)
  var rng = random.new(seed), source = "{mixed_language} (rule Base (f leaf no 0 leaf))"
  covering = input_kinds.map(((at, kind)) => {
    add_rules(edit source, at, draw_patterns(kind, 3, edit rng), edit rng)
      + [grammar.first_constant(kind)]
  })

  expect not problems(source).any(line => line.starts_with("malformed"))
  reports = problems(source)
    .filter(line => line.starts_with("uncovered"))
    .map(line => form_of(line.cut_last(':').1?.replace("...", "7") else panic("no example")))

  var gap_count = 0
  for index, (at, kind) in input_kinds {
    patterns = covering[index].map(form_of)
    examples = reports.map(report => part_at(report, at)).filter(example => example.word() != "_")
    terms = grammar.terms_of(kind, 3).map(form_of)
    missed = terms.filter(term => not patterns.any(pattern => matches(pattern, term)))
    missed_heads = Set.of(missed.map(head_of))
    expect examples.map(head_of).sorted() == missed_heads.keys().sorted()
    for example in examples {
      meant = terms.filter(term => matches(example, term))
      expect not meant.is_empty() and meant.all(term => missed.has(term))
    }

    gap_count += examples.size
  }

  expect reports.size == gap_count
}

fn head_of(form: Form) -> Text { form.head_and_rest()?.0 else panic("no head") }

fn part_at(form: Form, at: Size) -> Form { (form.head_and_rest()?.1 else panic("no head"))[at] }
