// Reports the constructs that no rule of a relation accepts as an input. The search is Maranget's,
// from "Warnings for pattern matching".
import ./findings { Finding }
import ./language { Language, Position, Relation, differs, ellipsis }
import ./patterns { Pattern }
import ./rules { Judgment, Rule }
import ./terms { Term, blank }
import ./well_formed { fits, fits_relation }

part coverage_handing, coverage_lemmas

// One of a relation's input positions.
data Input { relation: Text, at: Size }

// A term with no variables. An open kind has every constant that no kind lists.
pub spec fn is_term_of(language: Language, term: Term, kind: Str) -> Bool {
  :construct(name, parts) = term else return false
  construct = language.constructs.get(name)
    else return parts.is_empty() and language.kinds.get(kind)?.is_open == true

  construct.kind == kind
    and parts.size == construct.part_kinds.size
    and every at, part in parts { is_term_of(language, part, construct.part_kinds[at]) }
}

// The rule has a `!=` between the variable and the constant, either way round.
spec fn shuts_out(rule: Rule, variable: Term, constant: Str) -> Bool {
  any premise in rule.premises {
    premise.relation == differs
      and any side in premise.arguments { side.term == variable }
      and any side in premise.arguments { side.term is :construct(name, []) and name == constant }
  }
}

// A variable admits any term that the rule doesn't shut out, even if it's repeated.
spec fn admits(rule: Rule, written: Term, term: Term) -> Bool {
  :construct(name, written_parts) =
    written else return not (term is :construct(constant, _) and shuts_out(rule, written, constant))
  :construct(term_name, parts) = term else return false
  name == term_name
    and written_parts.size == parts.size
    and every at, each in written_parts { admits(rule, each, parts[at]) }
}

spec fn position_of(language: Language, input: Input) -> Position? {
  (try language.relations.get(input.relation)).positions.get(input.at)
}

// A premise has at `to` just what the conclusion has at `from`.
spec fn passes_input_on(rule: Rule, from: Input, to: Input) -> Bool {
  any premise in rule.premises {
    premise.relation == to.relation
      and premise.arguments.get(to.at)?.term == rule.conclusion.arguments.get(from.at)?.term
  }
}

// The rule has a variable at one input, and leaves its term to the rules for another. A relation
// that has no rules is defined elsewhere, so nothing is left to it.
spec fn hands_on(language: Language, rules: [Rule], rule: Rule, from: Input, to: Input) -> Bool {
  rule.conclusion.arguments.get(from.at)?.term is some(:variable(_))
    and passes_input_on(rule, from, to)
    and position_of(language, to) == position_of(language, from)
    and any other in rules { other.conclusion.relation == to.relation }
}

// The rule's conclusion admits the term, and no premise asks the very same of the same input.
spec fn takes(rule: Rule, input: Input, term: Term) -> Bool {
  rule.conclusion.relation == input.relation
    and rule.conclusion.arguments.get(input.at) is some(argument)
    and admits(rule, argument.term, term)
    and not passes_input_on(rule, input, input)
}

// Each rule that takes the term at one of these inputs hands it to one of them again.
spec fn traps(inputs: [Input], language: Language, rules: [Rule], term: Term) -> Bool {
  every from in inputs {
    every rule in rules {
      if takes(rule, from, term) {
        any to in inputs { hands_on(language, rules, rule, from, to) }
      }
    }
  }
}

// Wherever the term is handed, some rule has to deal with it in the end.
spec fn is_covered(language: Language, rules: [Rule], input: Input, term: Term) -> Bool {
  not any inputs: List<Input> { inputs.has(input) and traps(inputs, language, rules, term) }
}

pub spec fn covers_every_input(language: Language, relation: Relation, rules: [Rule]) -> Bool {
  every at, position in relation.positions {
    every term: Term {
      if position.mode is :input and is_term_of(language, term, position.kind) {
        is_covered(language, rules, Input { relation: relation.name, at }, term)
      }
    }
  }
}

// An example is a term of its kind, but may have `_` for any term and `...` for an unlisted one.
spec fn is_example_of(language: Language, example: Term, kind: Str) -> Bool {
  :construct(name, parts) = example else return false
  if name == "_" { return parts.is_empty() }
  if name == ellipsis {
    return parts.is_empty() and language.kinds.get(kind)?.is_open == true
  }

  language.constructs.get(name) is some(construct)
    and construct.kind == kind
    and parts.size == construct.part_kinds.size
    and every at, part in parts { is_example_of(language, part, construct.part_kinds[at]) }
}

spec fn stands_for(language: Language, example: Term, term: Term) -> Bool {
  :construct(name, examples) = example else return false
  if name == "_" { return true }
  :construct(term_name, parts) = term else return false
  if name == ellipsis { return not language.constructs.has(term_name) }
  name == term_name
    and examples.size == parts.size
    and every at, each in examples { stands_for(language, each, parts[at]) }
}

// Whether the example is for the construct that the term starts with.
spec fn is_about(language: Language, example: Term, term: Term) -> Bool {
  example is :construct(name, _)
    and term is :construct(term_name, _)
    and name == if language.constructs.has(term_name) { term_name } else { ellipsis }
}

spec fn conclusions_fit(language: Language, rules: [Rule]) -> Bool {
  every rule in rules { fits_relation(language, rule.conclusion) }
}

// Takes the rules of every relation, and looks at each of this one's inputs on its own.
pub fn check(language: Language, relation: Relation, rules: [Rule]) -> List<Finding> {
  proved require conclusions_fit(language, rules)
  proved require language.relations.get(relation.name) == relation
  claim if result.is_empty() { covers_every_input(language, relation, rules) }

  var findings = List<Finding>()
  for at, position in relation.positions {
    if position.mode is :output { continue }

    for gap in gaps_at(language, rules, Input { relation: relation.name, at }, position.kind) {
      var arguments = List.filled(relation.positions.size, blank())
      arguments[at] = gap.example
      message = "no rule covers {gap.subject}: {Term.construct(relation.name, arguments)}"
      findings.push(Finding { offset: relation.offset, category: :uncovered, message })
    }
  }

  findings
}

// The patterns that one rule has for a sequence of terms, which are parts of the term at `input`.
// It covers what matches them, provided that this is also covered at each of `handed_to`.
data Row { input: Input, patterns: List<Pattern>, handed_to: List<Input> }

data Gap { subject: Text, example: Term }

fn gaps_at(language: Language, rules: [Rule], goal: Input, kind: Str) -> List<Gap> {
  proved require conclusions_fit(language, rules) and position_of(language, goal)?.kind == kind

  // If no rule covers a term, its construct is reported.
  claim every term: Term {
    if is_term_of(language, term, kind) and not is_covered(language, rules, goal, term) {
      any gap in result { is_about(language, gap.example, term) }
    }
  }

  // Each example is well formed, and no rule covers any term that it stands for.
  claim every gap in result {
    is_example_of(language, gap.example, kind) and every term: Term {
      if is_term_of(language, term, kind) and stands_for(language, gap.example, term) {
        not is_covered(language, rules, goal, term)
      }
    }
  }

  gaps(language, goal, kind, covering_rows(language, rules, goal))
}

// The rows for `goal`, and for each input that a term can be handed to from there.
fn covering_rows(language: Language, rules: [Rule], goal: Input) -> List<Row> {
  var rows = List<Row>(), reached = Set<Input>(), waiting: List<Input> = [goal]
  while waiting.pop() is some(input) {
    if not reached.add(input) { continue }

    found = rules.filter_map(rule => row_at(language, rules, rule, input))
    waiting.append(found.flat_map(row => row.handed_to))
    rows.append(found)
  }

  rows
}

fn row_at(language: Language, rules: [Rule], rule: Rule, input: Input) -> Row? {
  if rule.conclusion.relation != input.relation { return none }
  written = rule.conclusion.arguments[input.at].term
  asked = rule.premises.flat_map(premise => places_of(written, premise))

  // A rule like subsumption only applies where another rule does.
  if asked.has(input) { return none }

  // An input that has the same variable has the same kind, so this only leaves out outputs.
  handed_to = asked.filter(to => {
    written is :variable(_)
      and language.relations.get(to.relation)?.positions.get(to.at)
        == language.relations[input.relation].positions[input.at]
      and rules.any(other => other.conclusion.relation == to.relation)
  })

  Row { input, patterns: [Pattern(rule, written)], handed_to }
}

// The positions at which the premise has just this term.
fn places_of(term: Term, premise: Judgment) -> List<Input> {
  var places = List<Input>()
  for at, argument in premise.arguments {
    if argument.term == term { places.push(Input { relation: premise.relation, at }) }
  }

  places
}

// Gives one example for each construct that isn't fully covered.
fn gaps(language: Language, goal: Input, kind_name: Str, rows: [Row]) -> List<Gap> {
  proved require rows_fit(language, rows, [kind_name])
  claim every term: Term {
    if is_term_of(language, term, kind_name) and not is_matched(goal, [term], rows) {
      any gap in result { is_about(language, gap.example, term) }
    }
  }

  claim every gap in result { escape(language, goal, [gap.example], [kind_name], rows) }

  kind = language.kinds[kind_name]
  var found = List<Gap>()
  for at, name in kind.constructs {
    invariant every gap in found { escape(language, goal, [gap.example], [kind_name], rows) }
    invariant every term: Term {
      if is_term_of(language, term, kind_name)
          and not is_matched(goal, [term], rows)
          and term is :construct(head, _)
          and kind.constructs[..at].has(head) {
        any gap in found { is_about(language, gap.example, term) }
      }
    }

    prove every term: Term {
      if is_term_of(language, term, kind_name) { are_terms_of(language, [term], [kind_name]) }
    }

    terms = unmatched_starting_with(language, goal, name, [kind_name], rows) else continue
    found.push(
      if matches_any_starting_with(language, goal, name, [kind_name], rows) {
        Gap { subject: "this case of {name}", example: terms[0] }
      } else {
        Gap { subject: name, example: with_blank_parts(language, name) }
      }
    )
  }

  if kind.is_open and unmatched(language, goal, [], rests_after_variable(rows)) is not none {
    found.push(Gap { subject: "an unlisted {kind_name}", example: unlisted() })
  }

  found
}

// Finds a term of each kind, such that the sequence matches no row, whatever fills its blanks.
fn unmatched(
  language: Language,
  goal: Input,
  kinds: [Text],
  take all_rows: List<Row>,
) -> List<Term>? {
  proved require rows_fit(language, all_rows, kinds)
  claim if result is some(examples) { escape(language, goal, examples, kinds, all_rows) }
  claim every terms: List<Term> {
    if result is none and are_terms_of(language, terms, kinds) { is_matched(goal, terms, all_rows) }
  }

  rows = try undecided_rows(goal, all_rows)
  if rows.is_empty() { return List.filled(kinds.size, blank()) }

  // Splitting on a column copies each row that has a variable there into every case. So it starts
  // with the column that has the fewest, wherever that's written.
  column = column_with_fewest_variables(rows)
  if column > 0 {
    reordered = with_column_first(rows, column)
    reordered_kinds = swapped_with_first(kinds, column)
    prove every terms: List<Term> {
      if are_terms_of(language, terms, kinds) {
        are_terms_of(language, swapped_with_first(terms, column), reordered_kinds)
          and (not is_matched(goal, swapped_with_first(terms, column), reordered)
            or is_matched(goal, terms, rows))
      }
    }

    examples = try unmatched(language, goal, reordered_kinds, reordered)
    return swapped_with_first(examples, column)
  }

  other = unmentioned(language, kinds[0], rows)
  if other is some(first)
      and unmatched(language, goal, kinds[1..], rests_after_variable(rows)) is some(later) {
    return [first] + later
  }

  shut_out = first_shut_out(rows)
  names = language.kinds[kinds[0]].constructs
  for at, name in names {
    invariant every terms: List<Term> {
      if are_terms_of(language, terms, kinds)
          and terms[0] is :construct(head, _)
          and names[..at].has(head) {
        is_matched(goal, terms, rows)
      }
    }

    // If the rows that start with a variable were enough, only what they shut out is left.
    if other is not none and not shut_out.has(name) { continue }
    if unmatched_starting_with(language, goal, name, kinds, rows) is some(terms) { return terms }
  }

  none
}

// The same, where the first term is the construct `name`.
fn unmatched_starting_with(
  language: Language,
  goal: Input,
  name: Str,
  kinds: [Text],
  rows: [Row],
) -> List<Term>? {
  proved require rows_fit(language, rows, kinds)
  proved require kinds.size > 0 and language.constructs.get(name)?.kind == kinds[0]
  claim if result is some(examples) {
    escape(language, goal, examples, kinds, rows) and starts_with(examples, name)
  }

  claim every terms: List<Term> {
    if result is none and are_terms_of(language, terms, kinds) and starts_with(terms, name) {
      is_matched(goal, terms, rows)
    }
  }

  part_kinds = language.constructs[name].part_kinds
  count = part_kinds.size
  opened = opened_rows(rows, name, count)

  prove every terms: List<Term> {
    if are_terms_of(language, terms, kinds) and starts_with(terms, name) {
      are_terms_of(language, spread(terms), part_kinds + kinds[1..])
        and (not is_matched(goal, spread(terms), opened) or is_matched(goal, terms, rows))
    }
  }

  terms = try unmatched(language, goal, part_kinds + kinds[1..], opened)
  [Term.construct(name, terms[..count])] + terms[count..]
}

// Whether the rows match any sequence at all.
fn matches_any(
  language: Language,
  goal: Input,
  all_kinds: [Text],
  take all_rows: List<Row>,
) -> Bool {
  undecided = undecided_rows(goal, all_rows) else return true

  // Only two things can leave a row with nothing to match: constants that use up a kind, and inputs
  // that have no term in common.
  if not undecided.any(row => row.handed_to.size > 1 or row.patterns.any(Pattern.shuts_any_out)) {
    return not undecided.is_empty()
  }

  column = column_with_fewest_variables(undecided)
  rows = with_column_first(undecided, column)
  kinds = swapped_with_first(all_kinds, column)
  kind = language.kinds[kinds[0]]
  named = first_constructs(rows).union(first_shut_out(rows))
  names = kind.constructs.filter(name => named.has(name))
  has_others = kind.is_open or kind.constructs.any(name => not named.has(name))
  names.any(name => matches_any_starting_with(language, goal, name, kinds, rows))
    or (has_others and matches_any(language, goal, kinds[1..], rests_after_variable(rows)))
}

// The same, where the first term is the construct `name`.
fn matches_any_starting_with(
  language: Language,
  goal: Input,
  name: Str,
  kinds: [Text],
  rows: [Row],
) -> Bool {
  part_kinds = language.constructs[name].part_kinds
  matches_any(language, goal, part_kinds + kinds[1..], opened_rows(rows, name, part_kinds.size))
}

// A tie goes to the first.
fn column_with_fewest_variables(rows: [Row]) -> Size {
  width = rows[0].patterns.size
  counts = List.filled_by(width, at => rows.count(row => row.patterns[at].accepts_all()))
  counts.find_min_by(count => count) else panic("some row is undecided")
}

fn with_column_first(rows: [Row], column: Size) -> List<Row> {
  rows.map(row => row.with_patterns(swapped_with_first(row.patterns, column)))
}

fn Row.with_patterns(self, take patterns: List<Pattern>) -> Row {
  Row { input: @input, patterns, handed_to: @handed_to }
}

fn swapped_with_first<T: Copy>(items: [T], at: Size) -> List<T> {
  var swapped = copy items
  swapped.swap(0, at)
  swapped
}

// The rows that start with a variable, without it.
fn rests_after_variable(rows: [Row]) -> List<Row> {
  claim every rest in result {
    any row in rows { drops_to(row, rest) }
  }

  claim every row in rows {
    if row.patterns.first() is some(:any_but(_)) {
      any rest in result { drops_to(row, rest) }
    }
  }

  rows
    .filter(row => row.patterns[0] is :any_but(_))
    .map(row => row.with_patterns(row.patterns[1..]))
}

// The rows that accept the construct, with patterns for its `count` parts in its place.
fn opened_rows(rows: [Row], name: Str, count: Size) -> List<Row> {
  claim every opened in result {
    any row in rows { opens_to(row, name, count, opened) }
  }

  claim every row in rows {
    if can_open(row, name) {
      any opened in result { opens_to(row, name, count, opened) }
    }
  }

  rows
    .filter(row => row.patterns[0].accepts(name))
    .map(row => row.with_patterns(row.patterns[0].parts(count) + row.patterns[1..]))
}

// Finds a term of the kind that, among the rows' first patterns, only a variable can match.
fn unmentioned(language: Language, kind_name: Str, rows: [Row]) -> Term? {
  proved require every row in rows {
    row.patterns.size > 0 and pattern_fits(language, row.patterns[0], kind_name)
  }

  claim if result is none { language.kinds.get(kind_name)?.is_open == false }
  claim if result is some(example) {
    is_example_of(language, example, kind_name) and every row in rows {
      row.patterns[0] is :any_but(_) or every term: Term {
        not (stands_for(language, example, term) and pattern_admits(row.patterns[0], term))
      }
    }
  }

  mentioned = first_constructs(rows)
  if mentioned.is_empty() { return blank() }

  kind = language.kinds[kind_name]
  if kind.constructs.first_where(name => not mentioned.has(name)) is some(name) {
    return with_blank_parts(language, name)
  }

  if kind.is_open { unlisted() } else { none }
}

fn first_constructs(rows: [Row]) -> Set<Text> {
  var names = Set<Text>()
  for row in rows {
    if row.patterns[0] is :construct(name, _) { names.add(name) }
  }

  names
}

fn first_shut_out(rows: [Row]) -> Set<Text> {
  var names = Set<Text>()
  for row in rows {
    if row.patterns[0] is :any_but(shut_out) { names.extend(shut_out) }
  }

  names
}

fn with_blank_parts(language: Language, name: Str) -> Term {
  :construct(name, language.constructs[name].part_kinds.map(_ => blank()))
}

fn unlisted() -> Term { :construct(ellipsis, []) }
