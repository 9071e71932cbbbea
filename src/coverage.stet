// Reports the constructs that no rule of a relation accepts as an input. The search is Maranget's,
// from "Warnings for pattern matching".
import ./findings { Finding }
import ./language { Language, Relation, ellipsis }
import ./rules { Rule }
import ./terms { Term, blank }
import ./well_formed { fits, fits_relation }

part coverage_lemmas

// A term with no variables. An open kind has every constant that no kind lists.
pub spec fn is_term_of(language: Language, term: Term, kind: Str) -> Bool {
  :construct(name, parts) = term else return false
  construct = language.constructs.get(name)
    else return parts.is_empty() and language.kinds.get(kind)?.is_open == true

  construct.kind == kind
    and parts.size == construct.part_kinds.size
    and every at, part in parts { is_term_of(language, part, construct.part_kinds[at]) }
}

// A variable admits any term, even if it's repeated.
spec fn admits(pattern: Term, term: Term) -> Bool {
  :construct(name, patterns) = pattern else return true
  :construct(term_name, parts) = term else return false
  name == term_name
    and patterns.size == parts.size
    and every at, each in patterns { admits(each, parts[at]) }
}

// The rule hands its input at `from`, unchanged, to its own relation at `to`.
spec fn passes_input_on(rule: Rule, from: Int, to: Int) -> Bool {
  any premise in rule.premises {
    premise.relation == rule.conclusion.relation
      and premise.arguments.get(to)?.term == rule.conclusion.arguments.get(from)?.term
  }
}

// Like symmetry, the rule takes any term at one input, and leaves it to the rules for another.
spec fn moves_input(relation: Relation, rule: Rule, from: Int, to: Int) -> Bool {
  rule.conclusion.arguments.get(from)?.term is some(:variable(_))
    and relation.positions.get(to) == relation.positions.get(from)
    and passes_input_on(rule, from, to)
    and not passes_input_on(rule, from, from)
}

spec fn moves_stay_in(inputs: [Size], relation: Relation, rules: [Rule], from: Int) -> Bool {
  every to in 0..relation.positions.size {
    if any rule in rules { moves_input(relation, rule, from, to) } { inputs.has(to) }
  }
}

// Whether a term that starts at the input `from` can never leave `inputs`.
spec fn confines(inputs: [Size], relation: Relation, rules: [Rule], from: Int) -> Bool {
  inputs.has(from) and every each in inputs { moves_stay_in(inputs, relation, rules, each) }
}

// A term at the input `from` can end up at `to`, after any number of moves.
spec fn reaches(relation: Relation, rules: [Rule], from: Int, to: Int) -> Bool {
  every inputs: List<Size> {
    if confines(inputs, relation, rules, from) { inputs.has(to) }
  }
}

spec fn keeps_input(relation: Relation, rule: Rule, at: Int) -> Bool {
  not passes_input_on(rule, at, at)
    and every to in 0..relation.positions.size { not moves_input(relation, rule, at, to) }
}

// However the term is handed around, some rule has to deal with it in the end.
spec fn is_covered(term: Term, relation: Relation, rules: [Rule], at: Int) -> Bool {
  any last in 0..relation.positions.size {
    reaches(relation, rules, at, last) and any rule in rules {
      rule.conclusion.arguments.get(last) is some(argument)
        and admits(argument.term, term)
        and keeps_input(relation, rule, last)
    }
  }
}

pub spec fn covers_every_input(language: Language, relation: Relation, rules: [Rule]) -> Bool {
  every at, position in relation.positions {
    every term: Term {
      if position.mode is :input and is_term_of(language, term, position.kind) {
        is_covered(term, relation, rules, at)
      }
    }
  }
}

// An example is a term of its kind, but may have `_` for any term and `...` for an unlisted one.
spec fn is_example_of(language: Language, example: Term, kind: Str) -> Bool {
  :construct(name, parts) = example else return false
  if name == "_" { return parts.is_empty() }
  if name == ellipsis {
    return parts.is_empty() and language.kinds.get(kind)?.is_open == true
  }

  language.constructs.get(name) is some(construct)
    and construct.kind == kind
    and parts.size == construct.part_kinds.size
    and every at, part in parts { is_example_of(language, part, construct.part_kinds[at]) }
}

spec fn stands_for(language: Language, example: Term, term: Term) -> Bool {
  :construct(name, examples) = example else return false
  if name == "_" { return true }
  :construct(term_name, parts) = term else return false
  if name == ellipsis { return not language.constructs.has(term_name) }
  name == term_name
    and examples.size == parts.size
    and every at, each in examples { stands_for(language, each, parts[at]) }
}

// Whether the example is for the construct that the term starts with.
spec fn is_about(language: Language, example: Term, term: Term) -> Bool {
  example is :construct(name, _)
    and term is :construct(term_name, _)
    and name == if language.constructs.has(term_name) { term_name } else { ellipsis }
}

spec fn conclude(language: Language, relation: Relation, rules: [Rule]) -> Bool {
  language.relations.get(relation.name) == relation and every rule in rules {
    rule.conclusion.relation == relation.name and fits_relation(language, rule.conclusion)
  }
}

// Takes the relation's own rules, and looks at each input position on its own.
pub fn check(language: Language, relation: Relation, rules: [Rule]) -> List<Finding> {
  proved require conclude(language, relation, rules)
  claim if result.is_empty() { covers_every_input(language, relation, rules) }

  var findings = List<Finding>()
  for at, position in relation.positions {
    if position.mode is :output { continue }

    for gap in gaps_at(language, relation, rules, at) {
      var arguments = List.filled(relation.positions.size, blank())
      arguments[at] = gap.example
      message = "no rule covers {gap.subject}: {Term.construct(relation.name, arguments)}"
      findings.push(Finding { offset: relation.offset, category: :uncovered, message })
    }
  }

  findings
}

// The patterns that one rule has for a sequence of terms.
type Row = List<Term>

data Gap { subject: Text, example: Term }

fn gaps_at(language: Language, relation: Relation, rules: [Rule], at: Size) -> List<Gap> {
  proved require conclude(language, relation, rules) and at < relation.positions.size

  // If no rule covers a term, its construct is reported.
  claim every term: Term {
    if is_term_of(language, term, relation.positions[at].kind)
        and not is_covered(term, relation, rules, at) {
      any gap in result { is_about(language, gap.example, term) }
    }
  }

  // Each example is well formed, and no rule covers any term that it stands for.
  claim every gap in result {
    is_example_of(language, gap.example, relation.positions[at].kind) and every term: Term {
      not (stands_for(language, gap.example, term) and is_covered(term, relation, rules, at))
    }
  }

  kind = relation.positions[at].kind
  rows = covering_rows(language, relation, rules, at)
  found = gaps(language, kind, rows)
  prove every gap in found {
    every row in rows {
      every term: Term {
        not (stands_for(language, gap.example, term) and admits(row[0], term))
      }
    }
  } by {
    clash_keeps_terms_out(language, gap.example, row[0], kind, term)
  }

  found
}

fn covering_rows(language: Language, relation: Relation, rules: [Rule], at: Size) -> List<Row> {
  proved require conclude(language, relation, rules) and at < relation.positions.size
  claim rows_fit(language, result, [relation.positions[at].kind])
  claim every term: Term {
    is_covered(term, relation, rules, at) == any row in result { admits(row[0], term) }
  }

  inputs_reached(relation, rules, at)
    .flat_map(last => rules.filter_map(rule => covered_by(relation, rule, last)))
}

// A rule like subsumption or symmetry asks its own relation about the very term that it was given.
// It only applies where another rule does, and counting its pattern would hide every gap.
fn covered_by(relation: Relation, rule: Rule, at: Size) -> Row? {
  claim (result is not none) == keeps_input(relation, rule, at)
  claim if result is some(row) { row == [rule.conclusion.arguments[at].term] }

  if is_passed_on(rule, at, at) or not moved_to(relation, [rule], at).is_empty() { return none }
  [rule.conclusion.arguments[at].term]
}

// The input `at`, and those that the rules can move its term to.
fn inputs_reached(relation: Relation, rules: [Rule], at: Size) -> List<Size> {
  proved require at < relation.positions.size
  claim every to in result { relation.positions.get(to) == relation.positions[at] }
  claim every to in 0..relation.positions.size {
    result.has(to) == reaches(relation, rules, at, to)
  }

  var reached: List<Size> = [at], done = 0
  while reached.get(done) is some(from) {
    invariant 0 <= done <= reached.size and reached.has(at)
    invariant every to in reached {
      relation.positions.get(to) == relation.positions[at] and reaches(relation, rules, at, to)
    }

    invariant every each in reached[..done] { moves_stay_in(reached, relation, rules, each) }

    reached.append(moved_to(relation, rules, from).filter(to => not reached.has(to)))
    done += 1
  }

  // No move leads out of these inputs, so none has been missed.
  prove confines(reached, relation, rules, at)
  reached
}

fn moved_to(relation: Relation, rules: [Rule], from: Size) -> List<Size> {
  claim every to in result { to < relation.positions.size }
  claim every to in 0..relation.positions.size {
    result.has(to) == any rule in rules { moves_input(relation, rule, from, to) }
  }

  var inputs = List<Size>()
  for to in 0..relation.positions.size {
    if rules.any(rule => is_moved(relation, rule, from, to)) { inputs.push(to) }
  }

  inputs
}

fn is_moved(relation: Relation, rule: Rule, from: Size, to: Size) -> Bool {
  claim result == moves_input(relation, rule, from, to)

  rule.conclusion.arguments[from].term is :variable(_)
    and relation.positions[to] == relation.positions[from]
    and is_passed_on(rule, from, to)
    and not is_passed_on(rule, from, from)
}

fn is_passed_on(rule: Rule, from: Size, to: Size) -> Bool {
  claim result == passes_input_on(rule, from, to)

  pattern = rule.conclusion.arguments[from].term
  rule.premises.any(premise => {
    premise.relation == rule.conclusion.relation and premise.arguments[to].term == pattern
  })
}

// Gives one example for each construct that isn't fully covered.
fn gaps(language: Language, kind_name: Str, rows: [Row]) -> List<Gap> {
  proved require rows_fit(language, rows, [kind_name])
  claim every term: Term {
    if is_term_of(language, term, kind_name) and not is_matched([term], rows) {
      any gap in result { is_about(language, gap.example, term) }
    }
  }

  claim every gap in result { escapes_first(language, gap.example, kind_name, rows) }

  kind = language.kinds[kind_name]
  var found = List<Gap>()
  for at, name in kind.constructs {
    invariant every gap in found { escapes_first(language, gap.example, kind_name, rows) }
    invariant every term: Term {
      if is_term_of(language, term, kind_name)
          and not is_matched([term], rows)
          and term is :construct(head, _)
          and kind.constructs[..at].has(head) {
        any gap in found { is_about(language, gap.example, term) }
      }
    }

    prove every term: Term {
      if is_term_of(language, term, kind_name) { are_terms_of(language, [term], [kind_name]) }
    }

    terms = unmatched_starting_with(language, name, [kind_name], rows) else continue
    is_partly_covered = rows.any(row => accepts(row[0], name))
    subject = if is_partly_covered { "this case of {name}" } else { copy name }
    found.push(Gap { subject, example: terms[0] })
  }

  if kind.is_open and not rows.any(row => row[0] is :variable(_)) {
    found.push(Gap { subject: "an unlisted {kind_name}", example: unlisted() })
  }

  found
}

// Finds a term of each kind, such that the sequence matches no row, whatever fills its blanks.
fn unmatched(language: Language, kinds: [Text], rows: [Row]) -> List<Term>? {
  proved require rows_fit(language, rows, kinds)
  claim if result is some(examples) { escape(language, examples, kinds, rows) }
  claim every terms: List<Term> {
    if result is none and are_terms_of(language, terms, kinds) { is_matched(terms, rows) }
  }

  if rows.is_empty() { return List.filled(kinds.size, blank()) }
  if rows.any(row => row.all(pattern => pattern is :variable(_))) { return none }

  // Splitting on a column copies each row that has a variable there into every case. So it starts
  // with the column that has the fewest, wherever that's written.
  column = column_with_fewest_variables(rows)
  if column > 0 {
    reordered = rows.map(row => swapped_with_first(row, column))
    reordered_kinds = swapped_with_first(kinds, column)
    prove every terms: List<Term> {
      if are_terms_of(language, terms, kinds) {
        are_terms_of(language, swapped_with_first(terms, column), reordered_kinds)
          and (not is_matched(swapped_with_first(terms, column), reordered)
            or is_matched(terms, rows))
      }
    }

    examples = try unmatched(language, reordered_kinds, reordered)
    return swapped_with_first(examples, column)
  }

  if unmentioned(language, kinds[0], rows) is some(first) {
    rests = rests_after_variable(rows)
    prove every terms: List<Term> {
      if are_terms_of(language, terms, kinds) {
        are_terms_of(language, terms[1..], kinds[1..])
          and (not is_matched(terms[1..], rests) or is_matched(terms, rows))
      }
    }

    later = try unmatched(language, kinds[1..], rests)
    return [first] + later
  }

  names = language.kinds[kinds[0]].constructs
  for at, name in names {
    invariant every terms: List<Term> {
      if are_terms_of(language, terms, kinds)
          and terms[0] is :construct(head, _)
          and names[..at].has(head) {
        is_matched(terms, rows)
      }
    }

    if unmatched_starting_with(language, name, kinds, rows) is some(terms) { return terms }
  }

  none
}

// The same, where the first term is the construct `name`.
fn unmatched_starting_with(
  language: Language,
  name: Str,
  kinds: [Text],
  rows: [Row],
) -> List<Term>? {
  proved require rows_fit(language, rows, kinds)
  proved require kinds.size > 0 and language.constructs.get(name)?.kind == kinds[0]
  claim if result is some(examples) {
    escape(language, examples, kinds, rows) and starts_with(examples, name)
  }

  claim every terms: List<Term> {
    if result is none and are_terms_of(language, terms, kinds) and starts_with(terms, name) {
      is_matched(terms, rows)
    }
  }

  part_kinds = language.constructs[name].part_kinds
  count = part_kinds.size
  opened = opened_rows(rows, name, count)

  prove every terms: List<Term> {
    if are_terms_of(language, terms, kinds) and starts_with(terms, name) {
      are_terms_of(language, spread(terms), part_kinds + kinds[1..])
        and (not is_matched(spread(terms), opened) or is_matched(terms, rows))
    }
  } by {
    opening_keeps_matches(rows, name, count, opened, terms)
  }

  terms = try unmatched(language, part_kinds + kinds[1..], opened)
  examples = [Term.construct(name, terms[..count])] + terms[count..]
  proof closing_keeps_clashes(rows, name, count, opened, terms, examples)
  examples
}

// A tie goes to the first.
fn column_with_fewest_variables(rows: [Row]) -> Size {
  counts = List.filled_by(rows[0].size, at => rows.count(row => row[at] is :variable(_)))
  counts.find_min_by(count => count) else panic("some row has a construct")
}

fn swapped_with_first<T: Copy>(items: [T], at: Size) -> List<T> {
  var swapped = copy items
  swapped.swap(0, at)
  swapped
}

// The rows that start with a variable, without it.
fn rests_after_variable(rows: [Row]) -> List<Row> {
  claim every rest in result {
    any row in rows { drops_to(row, rest) }
  }

  claim every row in rows {
    if row.first() is some(:variable(_)) {
      any rest in result { drops_to(row, rest) }
    }
  }

  rows.filter(row => row[0] is :variable(_)).map(row => copy row[1..])
}

// The rows that accept the construct, with patterns for its `count` parts in its place.
fn opened_rows(rows: [Row], name: Str, count: Size) -> List<Row> {
  claim every opened in result {
    any row in rows { opens_to(row, name, count, opened) }
  }

  claim every row in rows {
    if can_open(row, name) {
      any opened in result { opens_to(row, name, count, opened) }
    }
  }

  rows.filter(row => accepts(row[0], name)).map(row => parts_of(row[0], count) + row[1..])
}

// Finds a term of the kind that, among the rows' first patterns, only a variable can match.
fn unmentioned(language: Language, kind_name: Str, rows: [Row]) -> Term? {
  proved require every row in rows { row.size > 0 and fits(language, row[0], kind_name) }
  claim if result is none { language.kinds.get(kind_name)?.is_open == false }
  claim if result is some(example) {
    is_example_of(language, example, kind_name)
      and every row in rows { row[0] is :variable(_) or clashes(example, row[0]) }
  }

  var mentioned = Set<Text>()
  for at, row in rows {
    invariant every done in rows[..at] {
      if done[0] is :construct(name, _) { mentioned.has(name) }
    }

    if row[0] is :construct(name, _) { mentioned.add(name) }
  }

  if mentioned.is_empty() { return blank() }

  kind = language.kinds[kind_name]
  if kind.constructs.first_where(name => not mentioned.has(name)) is some(name) {
    return :construct(name, language.constructs[name].part_kinds.map(_ => blank()))
  }

  if kind.is_open { unlisted() } else { none }
}

fn unlisted() -> Term { :construct(ellipsis, []) }

fn accepts(pattern: Term, construct: Str) -> Bool {
  match pattern {
    :variable(_) => true
    :construct(name, _) => name == construct
  }
}

// A variable accepts anything in each part, so it stands for all of them.
fn parts_of(pattern: Term, count: Size) -> Row {
  match pattern {
    :variable(_) => List.filled(count, pattern)
    :construct(_, parts) => parts
  }
}
