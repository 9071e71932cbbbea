// Reports the constructs that no rule of a relation covers as an input.
import ./findings { Finding }
import ./language { Language, Position, Relation, ellipsis }
import ./numerals
import ./patterns { Pattern, admits, is_literal }
import ./rules { Judgment, Rule, Scope }
import ./terms { Term, blank }
import ./well_formed { fits_language, has_kind, is_well_formed_in, parts_of }

part coverage_column, coverage_handing, coverage_lemmas, coverage_matched, coverage_search
part coverage_shortcut, coverage_table, coverage_unmatched

// One of a relation's input positions.
data Input { relation: Text, at: Size }

// A term with no variables. An open kind also has every constant that no kind lists.
pub spec fn is_term_of(language: Language, term: Term, kind: Str) -> Bool {
  :construct(name, parts) = term else return false
  part_kinds = parts_of(language, kind, name) else {
    is_open = language.kinds.get(kind)?.is_open == true
    return is_open and parts.is_empty() and not language.constructs.has(name)
  }

  parts.size == part_kinds.size
    and every at, part in parts { is_term_of(language, part, part_kinds[at]) }
}

spec fn position_of(language: Language, input: Input) -> Position? {
  (try language.relations.get(input.relation)).positions.get(input.at)
}

// A premise has at `to` just what the conclusion has at `from`.
spec fn passes_input_on(rule: Rule, from: Input, to: Input) -> Bool {
  any premise in rule.premises {
    premise.relation == to.relation
      and premise.arguments.get(to.at)?.term == rule.conclusion.arguments.get(from.at)?.term
  }
}

// The rule has a variable at one input, and leaves its term to the rules for another. A relation
// that has no rules is defined elsewhere, so nothing is left to it. A rule that asks the very same
// of the same input, as subsumption does, hands even a construct back to that input.
spec fn hands_on(language: Language, rules: [Rule], rule: Rule, from: Input, to: Input) -> Bool {
  (rule.conclusion.arguments.get(from.at)?.term is some(:variable(_)) or to == from)
    and passes_input_on(rule, from, to)
    and position_of(language, to) == position_of(language, from)
    and any other in rules { other.conclusion.relation == to.relation }
}

spec fn concerns(rule: Rule, input: Input) -> Bool { rule.conclusion.relation == input.relation }

spec fn takes(rule: Rule, input: Input, term: Term) -> Bool {
  concerns(rule, input)
    and rule.conclusion.arguments.get(input.at) is some(argument)
    and admits(rule, argument.term, term)
}

// Each rule that takes the term at one of these inputs hands it to one of them again.
spec fn traps(inputs: SpecSet<Input>, language: Language, rules: [Rule], term: Term) -> Bool {
  every from: Input {
    every rule in rules {
      if inputs.has(from) and takes(rule, from, term) {
        any to: Input { inputs.has(to) and hands_on(language, rules, rule, from, to) }
      }
    }
  }
}

// Wherever the term is handed, some rule has to deal with it in the end.
spec fn is_covered(language: Language, rules: [Rule], input: Input, term: Term) -> Bool {
  not any inputs: SpecSet<Input> { inputs.has(input) and traps(inputs, language, rules, term) }
}

pub spec fn covers_every_input(language: Language, relation: Relation, rules: [Rule]) -> Bool {
  every at, position in relation.positions {
    every term: Term {
      if position.mode is :input and is_term_of(language, term, position.kind) {
        is_covered(language, rules, Input { relation: relation.name, at }, term)
      }
    }
  }
}

// An example is a term of its kind, but may have `_` for any term and `...` for an unlisted one.
spec fn is_example_of(language: Language, example: Term, kind: Str) -> Bool {
  :construct(name, parts) = example else return false
  if name == "_" { return parts.is_empty() }
  if name == ellipsis {
    return parts.is_empty() and language.kinds.get(kind)?.is_open == true
  }

  parts_of(language, kind, name) is some(part_kinds)
    and parts.size == part_kinds.size
    and every at, part in parts { is_example_of(language, part, part_kinds[at]) }
}

// `named` has the constructs in the rules' conclusions. `...` stands for none of those, not even an
// unlisted numeral.
spec fn stands_for(named: SpecSet<Text>, example: Term, term: Term) -> Bool {
  :construct(name, examples) = example else return false
  if name == "_" { return true }
  :construct(term_name, parts) = term else return false
  if name == ellipsis { return not named.has(term_name) }
  name == term_name
    and examples.size == parts.size
    and every at, each in examples { stands_for(named, each, parts[at]) }
}

// Whether the example is for the construct that the term starts with.
spec fn is_about(language: Language, example: Term, term: Term, kind: Str) -> Bool {
  example is :construct(name, _)
    and term is :construct(term_name, _)
    and if name == ellipsis {
      language.constructs.get(term_name)?.kind != kind
    } else {
      name == term_name and parts_of(language, kind, name) is not none
    }
}

// The rule has the constant, or shuts it out, as the whole of this input.
spec fn singles_out(rule: Rule, input: Input, constant: Term) -> Bool {
  concerns(rule, input)
    and rule.conclusion.arguments.get(input.at) is some(argument)
    and match argument.term {
      :variable(_) => not admits(rule, argument.term, constant)
      :construct(_, _) => argument.term == constant
    }
}

spec fn conclusion_names_only(rule: Rule, named: SpecSet<Text>) -> Bool {
  every argument in rule.conclusion.arguments { argument.term.names_only(named) }
}

spec fn all_name_only(rules: [Rule], named: SpecSet<Text>) -> Bool {
  every rule in rules { conclusion_names_only(rule, named) }
}

spec fn all_fit(language: Language, rules: [Rule]) -> Bool {
  every rule in rules { fits_language(language, rule) }
}

// Takes the rules of every relation, and looks at each of this one's inputs on its own.
pub fn check(language: Language, relation: Relation, rules: [Rule]) -> List<Finding> {
  proved require all_fit(language, rules)
  proved require language.relations.get(relation.name) == relation
  claim if result.is_empty() { covers_every_input(language, relation, rules) }

  var findings = List<Finding>()
  for at, position in relation.positions {
    if position.mode is :output { continue }

    for gap in gaps_at(language, rules, Input { relation: relation.name, at }, position.kind) {
      var arguments = List.filled(relation.positions.size, blank())
      arguments[at] = gap.example
      message = "no rule covers {gap.subject}: {Term.construct(relation.name, arguments)}"
      findings.push(Finding { offset: relation.offset, category: :uncovered, message })
    }
  }

  findings
}

fn gaps_at(language: Language, rules: [Rule], goal: Input, kind: Str) -> List<Gap> {
  proved require all_fit(language, rules) and position_of(language, goal)?.kind == kind

  // If no rule covers a term, its construct is reported.
  claim every term: Term {
    if is_term_of(language, term, kind) and not is_covered(language, rules, goal, term) {
      any gap in result { is_about(language, gap.example, term, kind) }
    }
  }

  // An uncovered numeral that a rule singles out isn't left to "an unlisted" one.
  claim every term: Term {
    if term is :construct(_, [])
        and is_literal(language, term, kind)
        and not is_covered(language, rules, goal, term)
        and any rule in rules { singles_out(rule, goal, term) } {
      any gap in result { gap.example == term }
    }
  }

  // Each example is well formed, and no rule covers any term that it stands for.
  claim every gap in result {
    is_example_of(language, gap.example, kind) and every term: Term, named: SpecSet<Text> {
      if all_name_only(rules, named)
          and is_term_of(language, term, kind)
          and stands_for(named, gap.example, term) {
        not is_covered(language, rules, goal, term)
      }
    }
  }

  // A circular rule covers nothing, but its numerals are still cases to report.
  table = covering_table(language, rules, goal, kind)
  names = table.cases_to_try(language)
  gaps(language, table.without_circles().without_unreached(), names)
}

// Has the rows for `goal`, and for each input that a term can be handed to from there. They come
// depth first, so that those that settle one premise are together.
fn covering_table(language: Language, rules: [Rule], goal: Input, kind: Str) -> Table {
  proved require all_fit(language, rules) and position_of(language, goal)?.kind == kind
  claim result.kinds.size == 1 and result.kinds[0] == kind and result.fits(language)
  claim every term: Term {
    result.matches([term]) == is_covered(language, rules, goal, term)
  }

  claim every named: SpecSet<Text> {
    if all_name_only(rules, named) { result.names_only(named) }
  }

  claim every name: Text {
    if any rule in rules { singles_out(rule, goal, :construct(name, [])) } {
      result.singles_out(name)
    }
  }

  var rows = List<Row>(), reached = Set<Input>(), waiting: List<Input> = [goal]
  while waiting.pop() is some(input) {
    invariant reached.has(goal) or waiting.has(goal)
    invariant every to in waiting { position_of(language, to)?.kind == kind }
    invariant every row in rows {
      row.patterns.size == 1 and row.patterns[0].fits_kind(language, kind)
    }

    invariant are_rows_of(rows, language, rules, reached, waiting)

    if not reached.add(input) { continue }

    found = rows_at(language, rules, input)
    push_handed_to(edit waiting, found)
    prove every row in rows {
      every to in row.link.handed_to { reached.has(to) or waiting.has(to) }
    }

    rows.append(found)
  }

  table = Table { goal, kinds: [kind], rows }
  prove every term: Term {
    table.matches([term]) == is_covered(language, rules, goal, term)
  } by {
    rows_match_what_rules_cover(table, language, rules, reached, term)
  }

  table
}

// What a circular row hands a term to settles nothing, so it goes to the bottom of the stack.
fn push_handed_to(edit stack: List<Input>, rows: [Row]) {
  claim every to: Input {
    stack.has(to) == ((old stack).has(to) or any row in rows { row.link.handed_to.has(to) })
  }

  for row in reverse rows {
    if row.is_circular() {
      stack = row.link.handed_to + stack
    } else {
      stack.append(row.link.handed_to.reversed())
    }
  }
}

fn rows_at(language: Language, rules: [Rule], input: Input) -> List<Row> {
  proved require all_fit(language, rules)
  claim has_rows_for(input, result, language, rules)
  claim every row in result {
    suits(row, language, input) and any rule in rules { is_row_of(row, language, rules, rule) }
  }

  rules.filter_map(rule => row_at(language, rules, rule, input))
}

fn row_at(language: Language, rules: [Rule], rule: Rule, input: Input) -> Row? {
  proved require fits_language(language, rule)
  claim (result is not none) == concerns(rule, input)
  claim if result is some(row) {
    suits(row, language, input) and is_row_of(row, language, rules, rule)
  }

  if rule.conclusion.relation != input.relation { return none }
  written = rule.conclusion.arguments[input.at].term
  asked = rule.premises.flat_map(premise => places_of(written, premise))
  prove every to: Input { asked.has(to) == passes_input_on(rule, input, to) }

  // An input that has the same variable has the same kind, so this only leaves out outputs.
  handed_to = asked.filter(to => {
    (written is :variable(_) or to == input)
      and language.relations.get(to.relation)?.positions.get(to.at)
        == language.relations[input.relation].positions[input.at]
      and rules.any(other => other.conclusion.relation == to.relation)
  })

  spec kind = language.relations[input.relation].positions[input.at].kind
  prove any scope: Scope {
    is_well_formed_in(language, scope, rule) and has_kind(language, scope, written, kind)
  }

  Row { patterns: [Pattern(rule, written)], link: Frozen.of(Link { input, handed_to }) }
}

// The positions at which the premise has just this term.
fn places_of(term: Term, premise: Judgment) -> List<Input> {
  claim every to: Input {
    result.has(to)
      == (premise.relation == to.relation and premise.arguments.get(to.at)?.term == term)
  }

  var places = List<Input>()
  for at, argument in premise.arguments {
    if argument.term == term { places.push(Input { relation: premise.relation, at }) }
  }

  places
}
