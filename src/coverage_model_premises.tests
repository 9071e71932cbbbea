// Compares coverage with a model that tries each term, on relations that hand terms to each other.
import random
import ./forms { Form }
import ./grammars { Grammar }
import ./helpers { applied, form_of, matches, problems }

// No kind is recursive, so every term can be listed. The rules may have -1 and, as a T, 0, which
// are unlisted. 7 stands for all other unlisted constants.
const declared_kinds = """
  (kind N 0 ...) (kind B yes no) (kind P nil (cell B N))
  (kind T leaf (box P) (pair B P) (both B B) ...)
  """

const grammar = Grammar {
  constructs: Map.of_pairs([
    ("N", [("0", []), ("-1", []), ("7", [])]),
    ("B", [("yes", []), ("no", [])]),
    ("P", [("nil", []), ("cell", ["B", "N"])]),
    (
      "T",
      [
        ("leaf", []),
        ("box", ["P"]),
        ("pair", ["B", "P"]),
        ("both", ["B", "B"]),
        ("0", []),
        ("7", []),
      ],
    ),
  ]),
}

const kind_names = grammar.constructs.keys()

// No term is deeper than this.
fn all_terms(kind: Str) -> List<Text> { grammar.terms_of(kind, 3) }

// Each relation has an input, an output and another input, all of kind T.
const relations: List<Text> = ["f", "g", "h", "k"]
const inputs: List<Size> = [0, 2]

data Judgment { relation: Text, terms: List<Text> }
data Rule { premises: List<Judgment>, conclusion: Judgment }

// With so few names, variables are often repeated.
fn draw_variable(kind: Str, edit rng: random.Rng) -> Text { "?{kind}{rng.below(2)}" }

fn draw_pattern(kind: Str, variable_chance: F64, edit rng: random.Rng) -> Text {
  if rng.chance(variable_chance) { return draw_variable(kind, edit rng) }
  listed = grammar.constructs[kind].filter(((head, _)) => head != "7")
  (name, parts) = listed[rng.below(listed.size)]
  applied(name, parts.map(part => [draw_pattern(part, 0.55, edit rng)]))[0]
}

fn draw_judgment(variable_chance: F64, edit rng: random.Rng) -> Judgment {
  relation = relations[rng.below(relations.size)]
  Judgment { relation, terms: List.filled_by(3, _ => draw_pattern("T", variable_chance, edit rng)) }
}

// Mostly between a variable and a construct, either way round.
fn draw_inequality(edit rng: random.Rng) -> Judgment {
  kind = kind_names[rng.below(kind_names.size)]
  var terms: List<Text> = [draw_pattern(kind, 0.9, edit rng), draw_pattern(kind, 0.1, edit rng)]
  rng.shuffle(edit terms)
  Judgment { relation: "!=", terms }
}

// A rule that asks no relation seldom has a whole variable, since that would cover nearly
// everything.
fn draw_rule(edit rng: random.Rng) -> Rule {
  asked_count = if rng.chance(0.6) { 0 } else { 1 + rng.below(3) }
  asked = List.filled_by(asked_count, _ => draw_judgment(0.85, edit rng))
  inequalities = List.filled_by(rng.below(2) * rng.below(9), _ => draw_inequality(edit rng))
  conclusion = draw_judgment(if asked.is_empty() { 0.03 } else { 0.85 }, edit rng)
  Rule { premises: asked + inequalities, conclusion }
}

fn Judgment.written(self) -> Text { "({@relation} {@terms.join(" ")})" }

// Writes the relations, rules and premises in any order.
fn draw_source(rules: [Rule], partial: [Text], edit rng: random.Rng) -> Text {
  var declarations = relations.map(name => {
    "(relation {name} (in T) (out T) (in T) {if partial.has(name) { "partial" } else { "" }})"
  })

  for number, rule in rules {
    var premises = rule.premises.map(premise => premise.written())
    rng.shuffle(edit premises)
    declarations.push("(rule R{number} {premises.join(" ")} --- {rule.conclusion.written()})")
  }

  rng.shuffle(edit declarations)
  "{declared_kinds} {declarations.join("\n")}"
}

fn Rule.admits(self, pattern: Form, term: Form) -> Bool {
  (head, patterns) = pattern.head_and_rest() else panic("no head")
  (name, parts) = term.head_and_rest() else panic("no head")
  if head.starts_with("?") {
    return not @premises.any(premise => {
      premise.relation == "!=" and premise.terms.has(head) and premise.terms.has("{term}")
    })
  }

  head == name and every at, each in patterns { @admits(each, parts[at]) }
}

// Whether the rule covers the term at the input `at`, given where it's known to be covered.
fn Rule.covers(self, term: Form, at: Size, rules: [Rule], covered: Set<(Text, Size)>) -> Bool {
  pattern = @conclusion.terms[at]
  for premise in @premises {
    if not rules.any(rule => rule.conclusion.relation == premise.relation) { continue }
    for to in inputs {
      is_circle = premise.relation == @conclusion.relation and to == at
      is_followed = premise.terms[to] == pattern and (pattern.starts_with("?") or is_circle)
      if is_followed and not covered.has((premise.relation, to)) { return false }
    }
  }

  @admits(form_of(pattern), term)
}

// The relations and inputs at which the term is covered.
fn covered_at(term: Form, rules: [Rule]) -> Set<(Text, Size)> {
  var covered = Set<(Text, Size)>()
  loop {
    size_before = covered.size
    for rule in rules {
      for at in inputs {
        if rule.covers(term, at, rules, covered) { covered.add((rule.conclusion.relation, at)) }
      }
    }

    if covered.size == size_before { return covered }
  }
}

// The inputs where a rule has the whole numeral or shuts it out, and those that hand a term there.
fn singled_out_at(numeral: Str, rules: [Rule]) -> Set<(Text, Size)> {
  var places = Set<(Text, Size)>()
  loop {
    size_before = places.size
    for rule in rules {
      for at in inputs {
        if rule.singles_out(numeral, at, places) { places.add((rule.conclusion.relation, at)) }
      }
    }

    if places.size == size_before { return places }
  }
}

fn Rule.singles_out(self, numeral: Str, at: Size, places: Set<(Text, Size)>) -> Bool {
  pattern = @conclusion.terms[at]
  if not pattern.starts_with("?") { return pattern == numeral }
  not @admits(form_of(pattern), form_of(numeral)) or @premises.any(premise => {
    inputs.any(to => places.has((premise.relation, to)) and premise.terms[to] == pattern)
  })
}

// A line of the report. `construct` is the one that its example starts with.
data Gap { subject: Text, relation: Text, at: Size, construct: Text, example: Text }

fn read_gap(line: Str) -> Gap? {
  rest = try line.strip_prefix("uncovered: no rule covers ")
  (subject, some(shown)) = rest.cut(':') else panic("no example")
  judgment = form_of(shown.replace("...", "7"))
  (relation, terms) = judgment.head_and_rest() else panic("no head")
  at = terms.find_where(term => term.word() != "_") else panic("no example")
  (construct, _) = terms[at].head_and_rest() else panic("no head")
  Gap { subject, relation, at, construct, example: "{terms[at]}" }
}

fn compare_with_model(rules: [Rule], edit rng: random.Rng) {
  partial = relations.filter(_ => rng.chance(0.3))
  lines = problems(draw_source(rules, partial, edit rng))
  expect not lines.any(line => line.starts_with("malformed"))

  var gaps = lines.filter_map(line => read_gap(line))
  for (construct, parts) in grammar.constructs["T"] {
    terms = applied(construct, parts.map(part => all_terms(part))).map(form_of)
    coverage = terms.map(term => (copy term, covered_at(term, rules)))
    for relation in relations.filter(name => not partial.has(name)) {
      for at in inputs {
        missed = coverage.filter(each => not each.1.has((relation, at))).map(each => each.0)
        if missed.is_empty() { continue }

        found = gaps.find_where(gap => {
          gap.relation == relation and gap.at == at and gap.construct == construct
        })

        // A numeral that the rules treat like any other is left to "an unlisted T".
        if construct == "0" and not singled_out_at("0", rules).has((relation, at)) {
          expect not covered_at(form_of("7"), rules).has((relation, at))
          continue
        }

        gap = gaps.remove(found else panic("{missed[0]} isn't reported for {relation} at {at}"))
        meant = terms.filter(term => matches(form_of(gap.example), term))
        if missed == terms {
          expect gap.subject == if construct == "7" { "an unlisted T" } else { construct }
          expect meant == terms
        } else {
          expect gap.subject == "this case of {construct}"
          expect not meant.is_empty() and meant.all(term => missed.has(term))
        }
      }
    }
  }

  expect gaps == []
}

test "in any order, just the constructs with an uncovered term are reported" (seed: u32) {
  set_time_limit(120s)
  var rng = random.new(seed)
  rules = List.filled_by(rng.below(30), _ => draw_rule(edit rng))
  compare_with_model(rules, edit rng)
}

// Shuts out anything from a few of each kind's terms to nearly all, which can use up a construct.
fn shut_terms_out(edit rule: Rule, edit rng: random.Rng) {
  share = rng.float()
  for kind in kind_names {
    variable = draw_variable(kind, edit rng)
    for term in all_terms(kind) {
      if not term.contains("7") and rng.chance(share) {
        rule.premises.push(Judgment { relation: "!=", terms: rng.sample([variable, term], 2) })
      }
    }
  }
}

test "a rule covers just the terms that it matches and doesn't shut out" (seed: u32) {
  set_time_limit(120s)
  var rng = random.new(seed), rules = List.filled_by(rng.below(8), _ => draw_rule(edit rng))
  rules.push(Rule { premises: [], conclusion: draw_judgment(0.6, edit rng) })
  for edit rule in rules { shut_terms_out(edit rule, edit rng) }
  compare_with_model(rules, edit rng)
}

test "a numeral's line doesn't depend on whether its rule covers anything" (seed: u32) {
  set_time_limit(120s)
  var rng = random.new(seed), rules = List.filled_by(rng.below(12), _ => draw_rule(edit rng))
  for edit rule in rules {
    if rng.chance(0.5) { rule.premises.push(rule.conclusion) }
  }

  compare_with_model(rules, edit rng)
}

// Swaps some of the premises' variables for others of any kind, and leaves some terms out.
fn damage(edit rule: Rule, edit rng: random.Rng) {
  for edit premise in rule.premises {
    for edit term in premise.terms {
      [from, to] = rng.sample(kind_names, 2) else panic("there are enough kinds")
      term = term.replace(draw_variable(from, edit rng), draw_variable(to, edit rng))
    }

    if rng.chance(0.05) { premise.terms.truncate(1) }
  }
}

test "even with malformed premises, no order changes which constructs are reported" (seed: u32) {
  set_time_limit(120s)
  var rng = random.new(seed), rules = List.filled_by(rng.below(30), _ => draw_rule(edit rng))
  for edit rule in rules { damage(edit rule, edit rng) }

  reports = List.filled_by(2, _ => {
    gaps = problems(draw_source(rules, [], edit rng)).filter_map(line => read_gap(line))
    gaps.map(gap => "{gap.subject}, for {gap.relation} at {gap.at}").sorted()
  })

  expect reports[0] == reports[1]
}
