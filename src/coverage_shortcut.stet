// A few rules often take all the cases of one of a construct's parts. The search for gaps might
// only come to that part after every combination of the others, so such rules are looked for first.
// That never changes which gap is found.
part of coverage

// Whether the rows that look at just one of the construct's parts cover it, apart from any of its
// terms that are shut out. It's only tried for a construct that's all that the rows still look at.
fn is_covered_by_one_part(
  language: Language,
  table: Table,
  name: Str,
  edit searched: Searched,
) -> Bool {
  proved require table.fits(language) and table.kinds.size > 0
  proved require parts_of(language, table.kinds[0], name) is not none
  proved require searched.is_right(language)
  claim searched.is_right(language)
  claim every terms: List<Term> {
    if result and are_terms_of(language, terms, table.kinds) and starts_with(terms, name) {
      table.matches(terms) or not table.variables_take(terms[0])
    }
  }

  table.first_part_kinds(language, name).size > 1
    and table.rows.all(row => row.looks_only_at(0))
    and is_plainly_full(language, table.opened(language, name), edit searched)
}

// Whether the rows that look at just one column show that every sequence is matched.
fn is_plainly_full(language: Language, take given: Table, edit searched: Searched) -> Bool {
  proved require given.fits(language)
  proved require searched.is_right(language)
  claim searched.is_right(language)
  claim if result { given.matches_all(language) }

  table = given.undecided() else return true
  if table.columns_in_use().size <= 1 { return false }  // The search is just as quick.
  if one_column_is_enough(language, table, edit searched) { return true }
  if not table.needs_several_inputs() { return false }

  // Each input that a term is handed to may go by a different column.
  var certain = Set<Input>()
  for input in inputs_reached(table.goal, table.rows) {
    invariant every terms: List<Term> {
      if are_terms_of(language, terms, table.kinds) { table.covers_at(certain, terms) }
    }

    if one_column_is_enough(language, table.only_at(input), edit searched) { certain.add(input) }
  }

  certain.has(table.goal)
    or (not certain.is_empty() and is_full(language, table.without_certain(certain), edit searched))
}

fn one_column_is_enough(language: Language, table: Table, edit searched: Searched) -> Bool {
  proved require table.fits(language)
  proved require searched.is_right(language)
  claim searched.is_right(language)
  claim if result { table.matches_all(language) }

  // Small patterns go first, since large ones may be slow to search themselves.
  narrowed = table.lone_columns().map(column => table.only_column(column))
  for each in narrowed.sorted_by(Table.largest_pattern_size) {
    if is_full(language, each, edit searched) { return true }
  }

  false
}

// The search that follows a shortcut comes upon the same shortcuts again. If it tried those that
// had failed, each level of a nested pattern would double the work.
fn is_full(language: Language, table: Table, edit searched: Searched) -> Bool {
  proved require table.fits(language)
  proved require searched.is_right(language)
  claim searched.is_right(language)
  claim if result { table.matches_all(language) }

  if searched.lacking.has(table) { return false }
  if unmatched(language, table, edit searched) is none { return true }
  searched.lacking.put(table)
  false
}

// Each column that's the only one that some row looks at.
fn Table.lone_columns(self) -> List<Size> {
  proved require @is_rectangular()
  claim every column in result { column < @kinds.size }

  lone = @rows.map(row => row.columns_in_use()).filter(columns => columns.size == 1)
  Set.of(lone.map(columns => columns[0])).keys()
}

// The rows that look at no other column, with just that one.
fn Table.only_column(self, column: Size) -> Table {
  proved require @is_rectangular() and column < @kinds.size
  claim every language: Language {
    if @fits(language) { result.fits(language) }
  }

  claim every language: Language {
    if result.matches_all(language) { @matches_all(language) }
  }

  table = Table { ..self, rows: @rows.filter(row => row.looks_only_at(column)) }
  table.with_columns([column])
}

// What the input's own rows match.
fn Table.only_at(self, input: Input) -> Table {
  claim result.kinds == @kinds and every row in result.rows { @rows.has(row) }
  claim every terms: List<Term>, inputs: SpecSet<Input> {
    if inputs.has(input) and rows_trap(inputs, terms, @rows) { not result.matches(terms) }
  }

  Table { goal: input, kinds: @kinds, rows: @rows.filter(row => row.link.input == input) }
}

fn Row.looks_only_at(self, column: Size) -> Bool {
  every at, pattern in @patterns { at == column or pattern.accepts_all() }
}

fn Table.largest_pattern_size(self) -> Int {
  @rows.flat_map(row => row.patterns.map(Pattern.node_count)).max() else 0
}
