// What the proof of coverage knows about tables and their rows.
part of coverage

spec fn are_terms_of(language: Language, terms: [Term], kinds: [Text]) -> Bool {
  terms.size == kinds.size and every at, term in terms { is_term_of(language, term, kinds[at]) }
}

spec fn row_fits(language: Language, row: [Pattern], kinds: [Text]) -> Bool {
  row.size == kinds.size and every at, pattern in row { pattern.fits_kind(language, kinds[at]) }
}

spec fn row_admits(row: [Pattern], terms: [Term]) -> Bool {
  row.size == terms.size and every at, pattern in row { pattern.matches(terms[at]) }
}

spec fn rows_trap(inputs: SpecSet<Input>, terms: [Term], rows: [Row]) -> Bool {
  every row in rows {
    if inputs.has(row.link.input) and row_admits(row.patterns, terms) {
      any to in row.link.handed_to { inputs.has(to) }
    }
  }
}

spec fn Table.fits(self, language: Language) -> Bool {
  every row in @rows { row_fits(language, row.patterns, @kinds) }
}

spec fn Table.names_only(self, named: SpecSet<Text>) -> Bool {
  every row in @rows {
    every pattern in row.patterns { pattern.names_only(named) }
  }
}

spec fn Table.names_no_more_than(self, other: Table) -> Bool {
  every named: SpecSet<Text> {
    if other.names_only(named) { @names_only(named) }
  }
}

spec fn Table.matches(self, terms: [Term]) -> Bool {
  not any inputs: SpecSet<Input> { inputs.has(@goal) and rows_trap(inputs, terms, @rows) }
}

spec fn Table.matches_all(self, language: Language) -> Bool {
  every terms: List<Term> {
    if are_terms_of(language, terms, @kinds) { @matches(terms) }
  }
}

spec fn starts_with(terms: [Term], name: Str) -> Bool {
  terms.first() is some(:construct(head, _)) and head == name
}

spec fn stand_for(named: SpecSet<Text>, examples: [Term], terms: [Term]) -> Bool {
  examples.size == terms.size
    and every at, example in examples { stands_for(named, example, terms[at]) }
}

proof fn literal_stands_for_itself(language: Language, literal: Term, kind: Str) {
  require is_literal(language, literal, kind)
  claim is_example_of(language, literal, kind)
  claim every term: Term, named: SpecSet<Text> {
    if stands_for(named, literal, term) { term == literal }
  }

  if literal is :construct(name, parts) and parts_of(language, kind, name) is some(part_kinds) {
    prove every at, part in parts {
      is_example_of(language, part, part_kinds[at]) and every term: Term, named: SpecSet<Text> {
        if stands_for(named, part, term) { term == part }
      }
    } by {
      literal_stands_for_itself(language, part, part_kinds[at])
    }
  }
}

// The examples are well formed, and nothing that they stand for is matched.
spec fn Table.misses(self, language: Language, examples: [Term]) -> Bool {
  examples.size == @kinds.size
    and every at, example in examples { is_example_of(language, example, @kinds[at]) }
    and every terms: List<Term>, named: SpecSet<Text> {
      if @names_only(named)
          and are_terms_of(language, terms, @kinds)
          and stand_for(named, examples, terms) {
        not @matches(terms)
      }
    }
}

spec fn Table.matches_none(self, language: Language) -> Bool {
  every terms: List<Term> {
    if are_terms_of(language, terms, @kinds) { not @matches(terms) }
  }
}

spec fn begins_with(terms: [Term], prefix: [Term]) -> Bool {
  prefix.size <= terms.size and every at, term in prefix { terms[at] == term }
}

spec fn begins_with_any(terms: [Term], prefixes: [Prefix]) -> Bool {
  any prefix in prefixes { begins_with(terms, prefix) }
}

spec fn are_prefixes_of(language: Language, prefixes: [Prefix], kinds: [Text]) -> Bool {
  every prefix in prefixes { is_prefix_of(language, prefix, kinds) }
}

spec fn is_prefix_of(language: Language, prefix: [Term], kinds: [Text]) -> Bool {
  prefix.size <= kinds.size and every at, term in prefix { is_literal(language, term, kinds[at]) }
}

spec fn Table.matches_only(self, language: Language, prefixes: [Prefix]) -> Bool {
  every terms: List<Term> {
    if are_terms_of(language, terms, @kinds) and @matches(terms) {
      begins_with_any(terms, prefixes)
    }
  }
}

// Puts the first term's parts in its place.
spec fn spread(terms: [Term]) -> [Term] {
  some(:construct(_, parts)) = terms.first() else return terms
  parts + terms[1..]
}

spec fn picked(terms: [Term], columns: [Size]) -> [Term] {
  columns.map(at => terms.get(at) else blank())
}

spec fn can_open(row: Row, name: Str) -> Bool {
  row.patterns.first() is some(first) and first.allows(name)
}

spec fn opens_to(row: Row, name: Str, count: Int, opened: Row) -> Bool {
  row.link == opened.link and can_open(row, name) and match row.patterns[0] {
    :any_but(_) => 0 <= count <= opened.patterns.size
      and opened.patterns[count..] == row.patterns[1..]
      and every at in 0..count { opened.patterns[at].accepts_all() }
    :construct(_, parts) => opened.patterns == parts + row.patterns[1..]
  }
}

proof fn opening_keeps_matches(before: Table, name: Str, count: Int, after: Table, terms: [Term]) {
  require every opened in after.rows {
    any row in before.rows { opens_to(row, name, count, opened) }
  }

  require every row in before.rows {
    if can_open(row, name) {
      any opened in after.rows { opens_to(row, name, count, opened) }
    }
  }

  require after.goal == before.goal, before.is_rectangular(), terms.size == before.kinds.size
  require starts_with(terms, name), spread(terms).size == count + terms.size - 1
  claim if before.matches(terms) { after.matches(spread(terms)) }
  claim if before.variables_take(terms[0]) and after.matches(spread(terms)) {
    before.matches(terms)
  }

  // Row by row, the same is admitted, apart from what the first variable shuts out.
  prove every row in before.rows {
    every opened in after.rows {
      if opens_to(row, name, count, opened) {
        row_admits(row.patterns, terms)
          == (row_admits(opened.patterns, spread(terms))
            and not row.patterns[0].shut_out().has(terms[0]))
      }
    }
  }

  // So inputs that trap the opened sequence trap the whole one too.
  prove every inputs: SpecSet<Input> {
    if rows_trap(inputs, spread(terms), after.rows) { rows_trap(inputs, terms, before.rows) }
  }
}

// The table has the same columns as `other`, and no new patterns.
spec fn Table.is_shaped_like(self, other: Table) -> Bool {
  @goal == other.goal and @kinds == other.kinds and every row in @rows {
    any twin in other.rows { twin.patterns == row.patterns }
  }
}

// It also matches the same sequences.
spec fn Table.is_like(self, other: Table) -> Bool {
  @is_shaped_like(other) and every terms: List<Term> {
    if terms.size == @kinds.size { @matches(terms) == other.matches(terms) }
  }
}

// A sequence that all of the rows admit is trapped at these inputs.
spec fn all_trap(inputs: SpecSet<Input>, rows: [Row]) -> Bool {
  every row in rows {
    if inputs.has(row.link.input) {
      any to in row.link.handed_to { inputs.has(to) }
    }
  }
}

// The sequence is matched at each of these inputs.
spec fn Table.covers_at(self, certain: Set<Input>, terms: [Term]) -> Bool {
  every inputs: SpecSet<Input> {
    if rows_trap(inputs, terms, @rows) {
      every input: Input { not (inputs.has(input) and certain.has(input)) }
    }
  }
}

spec fn Table.is_rectangular(self) -> Bool {
  every row in @rows { row.patterns.size == @kinds.size }
}

// It starts with the construct, or with a variable that shuts one of its terms out.
spec fn Row.singles_out(self, name: Str) -> Bool {
  match @patterns.first() {
    some(:construct(head, _)) => head == name
    some(:any_but(shut_out)) => any term in shut_out { term.starts_with(name) }
    none => false
  }
}

spec fn Table.singles_out(self, name: Str) -> Bool {
  any row in @rows { row.singles_out(name) }
}

// These are constructs of the first column's kind, with all that it lists or that a row singles
// out.
spec fn Table.splits_into(self, language: Language, names: [Text]) -> Bool {
  kind = @kinds.first() else return false
  every name in names { parts_of(language, kind, name) is not none }
    and every name: Text {
      if language.constructs.get(name)?.kind == kind { names.has(name) }
    }
    and every name: Text {
      if @singles_out(name) and parts_of(language, kind, name) is not none { names.has(name) }
    }
}

// No variable that starts a row shuts the term out.
spec fn Table.variables_take(self, term: Term) -> Bool {
  every row in @rows {
    if row.patterns.first() is some(first) and first is :any_but(_) { first.matches(term) }
  }
}

// No construct that starts a row matches the term.
spec fn Table.only_variables_take(self, term: Term) -> Bool {
  every row in @rows {
    if row.patterns.first() is some(first) and first.matches(term) { first is :any_but(_) }
  }
}

// The columns are distinct, and no row looks at any other.
spec fn Table.needs_only(self, columns: [Size]) -> Bool {
  every i, column in columns {
    column < @kinds.size and every j in 0..i { columns[j] != column }
  }
    and every row in @rows {
      every at, pattern in row.patterns { pattern.accepts_all() or columns.has(at) }
    }
}

// Nothing is asked of `lacking`, since a wrong entry there could only cost time.
spec fn Searched.is_right(self, language: Language) -> Bool {
  every table: Table {
    if @full.has(table) { table.matches_all(language) }
  }
    and every table: Table {
      if @empty.has(table) { table.matches_none(language) }
    }
}

proof fn trapped_is_unmatched(table: Table, terms: [Term], inputs: SpecSet<Input>) {
  require inputs.has(table.goal), rows_trap(inputs, terms, table.rows)
  claim not table.matches(terms)
}

proof fn no_rows_match_nothing(table: Table) {
  claim every terms: List<Term> {
    if table.rows.is_empty() { not table.matches(terms) }
  } by {
    trapped_is_unmatched(table, terms, SpecSet<Input>().with_key(table.goal))
  }
}

// The row says just what the rule does at the row's input.
spec fn is_row_of(row: Row, language: Language, rules: [Rule], rule: Rule) -> Bool {
  row.patterns.size == 1
    and every term: Term {
      row.patterns[0].matches(term) == takes(rule, row.link.input, term)
    }
    and every name: Text {
      if singles_out(rule, row.link.input, :construct(name, [])) { row.singles_out(name) }
    }
    and every named: SpecSet<Text> {
      if conclusion_names_only(rule, named) { row.patterns[0].names_only(named) }
    }
    and every to: Input {
      row.link.handed_to.has(to) == hands_on(language, rules, rule, row.link.input, to)
    }
}

// The row is for this input, and its pattern and the inputs that it hands to have that one's kind.
spec fn suits(row: Row, language: Language, input: Input) -> Bool {
  row.link.input == input
    and position_of(language, input) is some(position)
    and row.patterns.size == 1
    and row.patterns[0].fits_kind(language, position.kind)
    and every to in row.link.handed_to { position_of(language, to) == position }
}

spec fn has_rows_for(input: Input, rows: [Row], language: Language, rules: [Rule]) -> Bool {
  every rule in rules {
    if concerns(rule, input) {
      any row in rows {
        row.link.input == input and is_row_of(row, language, rules, rule)
      }
    }
  }
}

// These are all the rows of the inputs `reached`, and they hand terms only there or to `waiting`.
spec fn are_rows_of(
  rows: [Row],
  language: Language,
  rules: [Rule],
  reached: Set<Input>,
  waiting: [Input],
) -> Bool {
  every input: Input {
    if reached.has(input) { has_rows_for(input, rows, language, rules) }
  }
    and every row in rows {
      any rule in rules { is_row_of(row, language, rules, rule) }
    }
    and every row in rows {
      every to in row.link.handed_to { reached.has(to) or waiting.has(to) }
    }
}

proof fn rows_match_what_rules_cover(
  table: Table,
  language: Language,
  rules: [Rule],
  reached: Set<Input>,
  term: Term,
) {
  require reached.has(table.goal), are_rows_of(table.rows, language, rules, reached, [])
  claim table.matches([term]) == is_covered(language, rules, table.goal, term)

  prove every inputs: SpecSet<Input> {
    if inputs.has(table.goal) and rows_trap(inputs, [term], table.rows) {
      not is_covered(language, rules, table.goal, term)
    }
  } by {
    near = inputs.filter(input => reached.has(input))
    prove near.has(table.goal) and traps(near, language, rules, term)
  }
}

spec fn is_without(certain: Set<Input>, row: Row, whole: Row) -> Bool {
  row.patterns == whole.patterns and row.link.input == whole.link.input and every to: Input {
    row.link.handed_to.has(to) == (whole.link.handed_to.has(to) and not certain.has(to))
  }
}

// A trap for the smaller table is one for the larger, once the certain inputs are taken out of it.
proof fn certain_inputs_trap_nothing(before: Table, after: Table, certain: Set<Input>) {
  require after.goal == before.goal, after.kinds == before.kinds
  require not certain.has(before.goal)
  require every row in after.rows {
    any whole in before.rows { is_without(certain, row, whole) }
  }

  require every whole in before.rows {
    certain.has(whole.link.input) or any row in after.rows { is_without(certain, row, whole) }
  }

  claim after.is_shaped_like(before)
  claim every terms: List<Term> {
    if before.covers_at(certain, terms) { after.matches(terms) == before.matches(terms) }
  }

  prove every terms: List<Term>, inputs: SpecSet<Input> {
    if before.covers_at(certain, terms) and rows_trap(inputs, terms, before.rows) {
      rows_trap(inputs, terms, after.rows)
    }
  }

  prove every terms: List<Term>, inputs: SpecSet<Input> {
    if inputs.has(after.goal) and rows_trap(inputs, terms, after.rows) { not before.matches(terms) }
  } by {
    trapped_is_unmatched(before, terms, inputs.filter(input => not certain.has(input)))
  }
}

spec fn Table.is_part_of(self, other: Table) -> Bool {
  @goal == other.goal and @kinds == other.kinds and every row in @rows { other.rows.has(row) }
}

spec fn dead_ends(rows: [Row], possible: Set<Input>) -> SpecSet<Input> {
  claim every input: Input { not (result.has(input) and possible.has(input)) }
  claim every row in rows {
    every to in row.link.handed_to { result.has(to) or possible.has(to) }
  }

  SpecSet.of(rows.flat_map(row => row.link.handed_to)).filter(to => not possible.has(to))
}

// A trap for the smaller table is one for the larger, once the dead ends are added to it.
proof fn dead_ends_trap_all(before: Table, after: Table, possible: Set<Input>) {
  require after.is_part_of(before)
  require every row in before.rows {
    (possible.has(row.link.input) and after.rows.has(row))
      or any to in row.link.handed_to { not possible.has(to) }
  }

  claim after.is_like(before)

  prove every terms: List<Term>, inputs: SpecSet<Input> {
    if inputs.has(after.goal) and rows_trap(inputs, terms, after.rows) { not before.matches(terms) }
  } by {
    trapped_is_unmatched(before, terms, inputs.union(dead_ends(before.rows, possible)))
  }
}

// The part of a trap that the goal can reach is a trap too.
proof fn only_reached_inputs_matter(before: Table, after: Table, reached: Set<Input>) {
  require after.is_part_of(before), reached.has(before.goal)
  require every row in before.rows {
    if reached.has(row.link.input) {
      after.rows.has(row) and every to in row.link.handed_to { reached.has(to) }
    }
  }

  claim after.is_like(before)

  prove every terms: List<Term>, inputs: SpecSet<Input> {
    if terms.size == before.kinds.size and rows_trap(inputs, terms, before.rows) {
      rows_trap(inputs, terms, after.rows)
    }
  }

  prove every terms: List<Term>, inputs: SpecSet<Input> {
    if inputs.has(after.goal) and rows_trap(inputs, terms, after.rows) { not before.matches(terms) }
  } by {
    trapped_is_unmatched(before, terms, inputs.filter(input => reached.has(input)))
  }
}
