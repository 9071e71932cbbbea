// Compares the pairs that are reported, on drawn chapters, with a slow model of what README.md says
// keeps rules apart.
import random
import ./helpers { problems, tree_kind }

// A term or a judgment. A variable's head starts with a question mark.
type Node { head: Text, parts: List<Node> = [] }

Node is Shown {
  fn text(self) -> Text {
    if @parts.is_empty() { @head } else { "({@head} {spaced(@parts)})" }
  }
}

fn spaced(nodes: [Node]) -> Text { nodes.map(node => node.text()).join(" ") }

fn Node.is_variable(self) -> Bool { @head.starts_with("?") }
fn Node.has(self, head: Str) -> Bool { @head == head or @parts.any(part => part.has(head)) }

fn Node.marked(self, mark: Str) -> Node {
  head = if @is_variable() { "{@head}-{mark}" } else { copy @head }
  Node { head, parts: @parts.map(part => part.marked(mark)) }
}

type Values = Map<Text, Node>

fn Node.under(self, values: Values) -> Node {
  if values.get(@head) is some(value) { return value.under(values) }
  Node { head: @head, parts: @parts.map(part => part.under(values)) }
}

fn make_equal(left: Node, right: Node, edit values: Values) -> Bool {
  (a, b) = (left.under(values), right.under(values))
  if a == b { return true }
  if a.is_variable() {
    if b.has(a.head) { return false }
    values[a.head] = b
    return true
  }

  if b.is_variable() { return make_equal(b, a, edit values) }
  if a.head != b.head { return false }
  for at, part in a.parts {
    if not make_equal(part, b.parts[at], edit values) { return false }
  }

  true
}

type ChapterRule { name: Text, premises: List<Node>, conclusion: Node }

fn ChapterRule.marked(self, mark: Str) -> ChapterRule {
  premises = @premises.map(premise => premise.marked(mark))
  ChapterRule { name: @name, premises, conclusion: @conclusion.marked(mark) }
}

// Each relation has one input, and f and g have an output after it.
const relations: List<Text> = ["p", "q", "f", "g"]

type Chapter { uniques: List<Text>, nevers: List<(Text, Node, Node)>, rules: List<ChapterRule> }

fn Chapter.declarations(self) -> List<Text> {
  relations.map(name => {
    output = if name is "f" | "g" { "(out T)" } else { "" }
    "(relation {name} (in T) {output} partial {if @uniques.has(name) { "unique" } else { "" }})"
  })
    + @nevers.map(((name, first, second)) => "(never {name} {first} {second})")
    + @rules.map(rule => "(rule {rule.name} {spaced(rule.premises)} --- {rule.conclusion})")
}

fn problems_in(declarations: [Text]) -> List<Text> {
  problems("{tree_kind} {declarations.join("\n")}")
}

fn Chapter.rules_for(self, judgment: Node) -> List<ChapterRule> {
  @rules.filter(rule => rule.conclusion.head == judgment.head)
}

fn Chapter.clash(self, written: [Node], edit values: Values) -> Bool {
  premises = written.map(premise => premise.under(values))
  for a in premises {
    for b in premises {
      if a.head == b.head and @uniques.has(a.head) and a.parts[0] == b.parts[0] and a != b {
        return not make_equal(a, b, edit values) or @clash(written, edit values)
      }
    }
  }

  premises.any(premise => premise.head == "!=" and premise.parts[0] == premise.parts[1])
    or premises.any(premise => @each_fit(premise, values, (_, _) => false))
    or @nevers.any(((_, first, second)) => premises.any(a => premises.any(b => {
      var chosen = Values()
      make_equal(first, frozen(a), edit chosen) and make_equal(second, frozen(b), edit chosen)
    })))
}

// Turns each variable into a constant.
fn frozen(node: Node) -> Node {
  Node { head: node.head.replace("?", "some-"), parts: node.parts.map(frozen) }
}

// Whether the premise's relation has rules, and `holds` is true of each one that fits it.
fn Chapter.each_fit(
  self,
  premise: Node,
  values: Values,
  holds: fn(ChapterRule, Values) -> Bool,
) -> Bool {
  rules = @rules_for(premise).map(rule => rule.marked("{values.size}{premise.under(values)}"))
  not rules.is_empty() and rules.all(rule => {
    var matched = copy values
    not make_equal(premise, rule.conclusion, edit matched) or holds(rule, matched)
  })
}

fn Chapter.keeps_apart(self, a: ChapterRule, b: ChapterRule, take values: Values) -> Bool {
  premises = a.premises + b.premises
  if @clash(premises, edit values) { return true }
  premises.any(premise => @each_fit(premise, values, (rule, matched) => {
    var own = copy matched
    @clash(premises + rule.premises, edit own)
  }))
}

fn Chapter.expected_pairs(self) -> List<Text> {
  var pairs = List<Text>()
  for a in @rules.map(rule => rule.marked("a")) {
    for b in @rules.map(rule => rule.marked("b")) {
      var inputs = Values()
      if a.name < b.name
          and a.conclusion.head == b.conclusion.head
          and @uniques.has(a.conclusion.head)
          and make_equal(a.conclusion.parts[0], b.conclusion.parts[0], edit inputs)
          and not @keeps_apart(a, b, inputs) {
        pairs.push("{a.name} {b.name}")
      }

      for (name, first, second) in @nevers {
        var values = Values()
        if make_equal(a.conclusion, first, edit values)
            and make_equal(b.conclusion, second, edit values)
            and not @keeps_apart(a, b, values) {
          pairs.push("{name}, {a.name} {b.name}")
        }
      }
    }
  }

  pairs.sorted()
}

// Only the names of rules and nevers have capitals.
fn reported_pairs(declarations: [Text]) -> List<Text> {
  var pairs = List<Text>()
  for line in problems_in(declarations) {
    names = line.words().filter(word => word != word.lower_ascii())
    if line.starts_with("overlap") { pairs.push(names.sorted().join(" ")) }
    if line.starts_with("unproved") { pairs.push(names.join(" ")) }
  }

  pairs.sorted()
}

fn draw_term(edit rng: random.Rng, depth: Int) -> Node {
  match rng.below(if depth == 0 { 6 } else { 9 }) {
    0..=2 => Node { head: "?x" }
    3 | 4 => Node { head: "?y" }
    5 => Node { head: "leaf" }
    6 | 7 => Node { head: "wrap", parts: [draw_term(edit rng, depth - 1)] }
    else => Node { head: "pair", parts: List.filled_by(2, _ => draw_term(edit rng, depth - 1)) }
  }
}

fn draw_judgment(edit rng: random.Rng, heads: [Text], depth: Int) -> Node {
  head = heads[rng.below(heads.size)]
  count = if head is "p" | "q" { 1 } else { 2 }
  Node { head, parts: List.filled_by(count, _ => draw_term(edit rng, depth)) }
}

fn draw_rule(edit rng: random.Rng, number: Int) -> ChapterRule {
  heads = relations + ["!="]
  premises = List.filled_by(rng.below(4), _ => draw_judgment(edit rng, heads, rng.below(2)))
  ChapterRule { name: "R{number}", premises, conclusion: draw_judgment(edit rng, relations, 2) }
}

fn draw_chapter(edit rng: random.Rng, rule_count: Size) -> Chapter {
  Chapter {
    uniques: relations.filter(_ => rng.below(4) > 0),
    nevers: List.filled_by(rng.below(3), at => {
      ("N{at}", draw_judgment(edit rng, relations, 1), draw_judgment(edit rng, relations, 1))
    }),
    rules: List.filled_by(rule_count, at => draw_rule(edit rng, at)),
  }
}

test "just the pairs that the model doesn't keep apart are reported" (seed: u32) {
  var rng = random.new(seed)
  chapter = draw_chapter(edit rng, 10)
  expect reported_pairs(chapter.declarations()) == chapter.expected_pairs()
}

test "order doesn't change which pairs are reported, even if premises disagree on kinds" (
  seed: u32,
) {
  var rng = random.new(seed)
  var chapter = draw_chapter(edit rng, 10)
  numbers: List<Text> = [
    "(kind Bit 0 1)",
    "(relation bit (out Bit))",
    "(kind Int ...)",
    "(relation int (out Int))",
  ]
  for edit rule in chapter.rules {
    extra = ["", "(bit ?y)", "(!= ?y 0)", "(!= ?x ?y) (!= ?x 0)"][rng.below(4)]
    rule.premises.push(Node { head: extra })
    for numeric in ["(int ?y)", "(!= 7 ?y)", "(!= 0 7)"] {
      if rng.chance(0.15) { rule.premises.push(Node { head: numeric }) }
    }
  }

  before = reported_pairs(numbers + chapter.declarations())
  for edit rule in chapter.rules { rng.shuffle(edit rule.premises) }

  var declarations = numbers + chapter.declarations()
  rng.shuffle(edit declarations)
  expect reported_pairs(declarations) == before
}

// Each conclusion that the rule gives from these facts, with small terms for its variables.
fn ChapterRule.conclusions(self, facts: [Node]) -> List<Node> {
  leaf = Node { head: "leaf" }
  terms = [leaf, Node { head: "wrap", parts: [leaf] }, Node { head: "pair", parts: [leaf, leaf] }]
  choices = terms.flat_map(x => terms.map(y => Values.of_pairs([("?x", copy x), ("?y", copy y)])))
  choices
    .filter(values => @premises.map(premise => premise.under(values)).all(premise => {
      if premise.head == "!=" { premise.parts[0] != premise.parts[1] } else { facts.has(premise) }
    }))
    .map(values => @conclusion.under(values))
}

test "nothing that's derived in a chapter with no problems breaks a declaration" (seed: u32) {
  var rng = random.new(seed)
  var chapter = draw_chapter(edit rng, 0)
  for number in 0..40 {
    chapter.rules.push(draw_rule(edit rng, number))
    if not problems_in(chapter.declarations()).is_empty() { chapter.rules.pop() }
  }

  var facts = List<Node>(), answers = Map<Text, Text>()
  for _ in 0..3 {
    for rule in chapter.rules {
      for fact in rule.conclusions(facts) {
        facts.push_unique(fact)
        if chapter.uniques.has(fact.head) {
          answer = "{fact} by {rule.name}"
          expect answers.get_or_insert("{fact.head} {fact.parts[0]}", answer) == answer
        }
      }
    }
  }

  for (_, first, second) in chapter.nevers {
    expect not facts.any(a => facts.any(b => {
      var values = Values()
      make_equal(first, a, edit values) and make_equal(second, b, edit values)
    }))
  }
}
