// What's left of the rules' patterns, at some point in a search.
part of coverage

// A rule covers a term at `input`, provided that it's also covered at each of `handed_to`.
data Link { input: Input, handed_to: List<Input> }

// The patterns that one rule has for a sequence of a term's parts, and what follows if they match.
data Row { patterns: List<Pattern>, link: Frozen<Link> }

// Has a column for each of `kinds`, and matches the sequences that its rows cover at `goal`.
data Table { goal: Input, kinds: List<Text>, rows: List<Row> }

fn Row.with_patterns(self, take patterns: List<Pattern>) -> Row { Row { patterns, link: @link } }

// It only applies where another row for its input does.
fn Row.is_circular(self) -> Bool { @link.handed_to.has(@link.input) }

// The rows that start with a variable, without it.
fn Table.after_variable(self) -> Table {
  proved require @is_rectangular() and @kinds.size > 0
  claim result.kinds == @kinds[1..]
  claim result.names_no_more_than(self)
  claim every language: Language {
    if @fits(language) { result.fits(language) }
  }

  claim every terms: List<Term> {
    if terms.size == @kinds.size and @variables_take(terms[0]) and result.matches(terms[1..]) {
      @matches(terms)
    }
  }

  claim every terms: List<Term> {
    if terms.size == @kinds.size and @only_variables_take(terms[0]) and @matches(terms) {
      result.matches(terms[1..])
    }
  }

  rows = @rows
    .filter(row => row.patterns[0] is :any_but(_))
    .map(row => row.with_patterns(row.patterns[1..]))
  Table { goal: @goal, kinds: @kinds[1..], rows }
}

// The rows that accept the term first, without that column.
fn Table.after(self, first: Term) -> Table {
  proved require @is_rectangular() and @kinds.size > 0
  claim result.kinds == @kinds[1..]
  claim result.names_no_more_than(self)
  claim every language: Language {
    if @fits(language) { result.fits(language) }
  }

  claim every terms: List<Term> {
    if terms.size == @kinds.size and terms[0] == first {
      result.matches(terms[1..]) == @matches(terms)
    }
  }

  rows = @rows
    .filter(row => row.patterns[0].accepts(first))
    .map(row => row.with_patterns(row.patterns[1..]))
  Table { goal: @goal, kinds: @kinds[1..], rows }
}

// The rows that allow the construct first, with patterns for its parts in its place. This forgets
// the terms that the first variables shut out, so each of those has to be tried on its own.
fn Table.opened(self, language: Language, name: Str) -> Table {
  proved require @fits(language) and @kinds.size > 0
  proved require parts_of(language, @kinds[0], name) is not none
  claim result.names_no_more_than(self)
  claim result.fits(language)
    and parts_of(language, @kinds[0], name) is some(first)
    and result.kinds == first + @kinds[1..]
  claim every terms: List<Term> {
    if are_terms_of(language, terms, @kinds) and starts_with(terms, name) {
      are_terms_of(language, spread(terms), result.kinds)
        and (if @matches(terms) { result.matches(spread(terms)) })
        and if @variables_take(terms[0]) and result.matches(spread(terms)) { @matches(terms) }
    }
  } by {
    opening_keeps_matches(self, name, @first_part_kinds(language, name).size, result, terms)
  }

  part_kinds = @first_part_kinds(language, name)
  rows = opened_rows(@rows, name, part_kinds.size)
  Table { goal: @goal, kinds: part_kinds + @kinds[1..], rows }
}

// Takes a construct of the first column's kind.
fn Table.first_part_kinds(self, language: Language, name: Str) -> [Text] {
  language.part_kinds(@kinds[0], name) else panic("the kind has this construct")
}

fn opened_rows(rows: [Row], name: Str, count: Size) -> List<Row> {
  claim every opened in result {
    any row in rows { opens_to(row, name, count, opened) }
  }

  claim every row in rows {
    if can_open(row, name) {
      any opened in result { opens_to(row, name, count, opened) }
    }
  }

  rows
    .filter(row => row.patterns[0].allows(name))
    .map(row => row.with_patterns(row.patterns[0].parts(count) + row.patterns[1..]))
}

fn Table.needs_several_inputs(self) -> Bool { @rows.any(row => row.link.handed_to.size > 1) }

// The columns in the order to split them in. It may leave out those that no row looks at.
fn Table.column_order(self) -> List<Size> {
  proved require @is_rectangular()
  claim @needs_only(result)

  // Where a term has to be covered at several inputs, it pays to settle one before starting on the
  // next. Its cases then leave the same table, which is only searched once.
  if @needs_several_inputs() { return @columns_in_use() }

  // Splitting on a column copies each row that has a variable there into every case. So it starts
  // with the column that has the fewest, wherever that's written. A tie goes to the first.
  var columns = List.filled_by(@kinds.size, at => Size(at))
  best = columns.find_min_by(at => @rows.count(row => row.patterns[at].accepts_all()))
  columns.swap(0, best else panic("an undecided table has a column"))
  columns
}

// The columns that the first row looks at, then those that the second adds, and so on.
fn Table.columns_in_use(self) -> List<Size> {
  proved require @is_rectangular()
  claim @needs_only(result)

  Set.of(@rows.flat_map(row => row.columns_in_use())).keys()
}

fn Row.columns_in_use(self) -> List<Size> {
  claim every at in result { at < @patterns.size }
  claim every at, pattern in @patterns { pattern.accepts_all() or result.has(at) }

  var columns = List<Size>()
  for at, pattern in @patterns {
    if not pattern.accepts_all() { columns.push(at) }
  }

  columns
}

fn Table.with_columns(take self, columns: [Size]) -> Table {
  proved require @is_rectangular() and @needs_only(columns)
  claim result.names_no_more_than(self)
  claim result.kinds.size == columns.size
    and every i, at in columns { result.kinds[i] == @kinds[at] }
  claim every language: Language {
    if @fits(language) { result.fits(language) }
  }

  claim every terms: List<Term> {
    if terms.size == @kinds.size { result.matches(picked(terms, columns)) == @matches(terms) }
  }

  rows = @rows.map(row => row.with_patterns(columns.map(at => row.patterns[at])))
  Table { goal: @goal, kinds: columns.map(at => @kinds[at]), rows }
}
