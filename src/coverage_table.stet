// What's left of the rules' patterns, at some point in a search.
part of coverage

// The patterns that one rule has for a sequence of terms, which are parts of the term at `input`.
// It covers what matches them, provided that this is also covered at each of `handed_to`.
data Row { input: Input, patterns: List<Pattern>, handed_to: List<Input> }

// Has a column for each of `kinds`, and matches the sequences that its rows cover at `goal`.
data Table { goal: Input, kinds: List<Text>, rows: List<Row> }

fn Row.with_patterns(self, take patterns: List<Pattern>) -> Row {
  Row { input: @input, patterns, handed_to: @handed_to }
}

// The rows that start with a variable, without it.
fn Table.after_variable(self) -> Table {
  rows = @rows
    .filter(row => row.patterns[0] is :any_but(_))
    .map(row => row.with_patterns(row.patterns[1..]))
  Table { goal: @goal, kinds: @kinds[1..], rows }
}

// The rows that accept the construct first, with patterns for its parts in its place.
fn Table.opened(self, language: Language, name: Str) -> Table {
  part_kinds = language.constructs[name].part_kinds
  rows = @rows
    .filter(row => row.patterns[0].accepts(name))
    .map(row => row.with_patterns(row.patterns[0].parts(part_kinds.size) + row.patterns[1..]))
  Table { goal: @goal, kinds: part_kinds + @kinds[1..], rows }
}

fn Table.with_column_first(self, column: Size) -> Table {
  rows = @rows.map(row => row.with_patterns(swapped_with_first(row.patterns, column)))
  Table { goal: @goal, kinds: swapped_with_first(@kinds, column), rows }
}

fn swapped_with_first<T: Copy>(items: [T], at: Size) -> List<T> {
  var swapped = copy items
  swapped.swap(0, at)
  swapped
}

// A tie goes to the first.
fn Table.column_with_fewest_variables(self) -> Size {
  counts = List.filled_by(@kinds.size, at => @rows.count(row => row.patterns[at].accepts_all()))
  counts.find_min_by(count => count) else panic("some row is undecided")
}

// The constructs that a row starts with.
fn Table.first_constructs(self) -> Set<Text> {
  var names = Set<Text>()
  for row in @rows {
    if row.patterns[0] is :construct(name, _) { names.add(name) }
  }

  names
}

// The constants that a row's first variable shuts out.
fn Table.first_shut_out(self) -> Set<Text> {
  var names = Set<Text>()
  for row in @rows {
    if row.patterns[0] is :any_but(shut_out) { names.extend(shut_out) }
  }

  names
}
