// Reports the constructs that no rule of a relation accepts as an input. The search is Maranget's,
// from "Warnings for pattern matching".
import ./findings { Finding }
import ./language { Language, Relation, ellipsis }
import ./rules { Rule }
import ./terms { Term, blank }

// Takes the relation's own rules, and looks at each input position on its own.
pub fn check(language: Language, relation: Relation, rules: [Rule]) -> List<Finding> {
  var findings = List<Finding>()
  for at, position in relation.positions {
    if position.mode is :output { continue }

    rows = rules.filter_map(rule => covered_by(rule, at))
    for gap in gaps(language, position.kind, rows) {
      var arguments = List.filled(relation.positions.size, blank())
      arguments[at] = gap.example
      message = "no rule covers {gap.subject}: {Term.construct(relation.name, arguments)}"
      findings.push(Finding { offset: relation.offset, category: :uncovered, message })
    }
  }

  findings
}

// The patterns that one rule has for a sequence of terms.
type Row = List<Term>

data Gap { subject: Text, example: Term }

// A rule like subsumption asks its own relation about the very term that it was given. It covers
// nothing, since it only applies where another rule does, and counting it would hide every gap.
fn covered_by(rule: Rule, at: Size) -> Row? {
  pattern = rule.conclusion.arguments[at].term
  passes_it_on = rule.premises.any(premise => {
    premise.relation == rule.conclusion.relation and premise.arguments[at].term == pattern
  })

  if passes_it_on { none } else { [pattern] }
}

// Gives one example for each construct that isn't fully covered.
fn gaps(language: Language, kind_name: Str, rows: [Row]) -> List<Gap> {
  kind = language.kinds[kind_name]
  var found = List<Gap>()
  for name in kind.constructs {
    terms = unmatched_starting_with(language, name, [], rows) else continue
    is_partly_covered = rows.any(row => accepts(row[0], name))
    subject = if is_partly_covered { "this case of {name}" } else { copy name }
    found.push(Gap { subject, example: terms[0] })
  }

  if kind.is_open and not rows.any(row => row[0] is :variable(_)) {
    found.push(Gap { subject: "an unlisted {kind_name}", example: unlisted() })
  }

  found
}

// Finds a term of each kind, such that the sequence matches no row, whatever fills its blanks.
fn unmatched(language: Language, kinds: [Text], rows: [Row]) -> List<Term>? {
  if rows.is_empty() { return List.filled(kinds.size, blank()) }
  if rows.any(row => row.all(pattern => pattern is :variable(_))) { return none }

  if unmentioned(language, kinds[0], rows) is some(first) {
    rests = rows.filter(row => row[0] is :variable(_)).map(row => copy row[1..])
    return [first] + try unmatched(language, kinds[1..], rests)
  }

  for name in language.kinds[kinds[0]].constructs {
    if unmatched_starting_with(language, name, kinds[1..], rows) is some(terms) { return terms }
  }

  none
}

// The same, where the first term is the construct `name` and the others have `later_kinds`.
fn unmatched_starting_with(
  language: Language,
  name: Str,
  later_kinds: [Text],
  rows: [Row],
) -> List<Term>? {
  part_kinds = language.constructs[name].part_kinds
  count = part_kinds.size
  opened = rows.filter(row => accepts(row[0], name)).map(row => parts_of(row[0], count) + row[1..])
  terms = try unmatched(language, part_kinds + later_kinds, opened)
  [Term.construct(name, terms[..count])] + terms[count..]
}

// Finds a term of the kind that, among the rows' first patterns, only a variable can match.
fn unmentioned(language: Language, kind_name: Str, rows: [Row]) -> Term? {
  var mentioned = Set<Text>()
  for row in rows {
    if row[0] is :construct(name, _) { mentioned.add(name) }
  }

  if mentioned.is_empty() { return blank() }

  kind = language.kinds[kind_name]
  if kind.constructs.first_where(name => not mentioned.has(name)) is some(name) {
    return :construct(name, language.constructs[name].part_kinds.map(_ => blank()))
  }

  if kind.is_open { unlisted() } else { none }
}

fn unlisted() -> Term { :construct(ellipsis, []) }

fn accepts(pattern: Term, construct: Str) -> Bool {
  match pattern {
    :variable(_) => true
    :construct(name, _) => name == construct
  }
}

// A variable accepts anything in each part, so it stands for all of them.
fn parts_of(pattern: Term, count: Size) -> Row {
  match pattern {
    :variable(_) => List.filled(count, pattern)
    :construct(_, parts) => parts
  }
}
