// Follows a term from input to input, through the rows that may still match it.
part of coverage

// Keeps the rows that can still decide whether a sequence is matched. So none are left if no
// sequence can be. Returns none if every sequence is.
fn Table.undecided(take self) -> Table? {
  var rows = take @rows
  certain = inputs_covered(rows.filter(row => row.patterns.all(Pattern.accepts_all)))
  if certain.has(@goal) { return none }

  rows.retain(row => not certain.has(row.input))
  for edit row in rows { row.handed_to.retain(to => not certain.has(to)) }

  possible = inputs_covered(rows)
  rows.retain(row => row.handed_to.all(to => possible.has(to)))

  reached = inputs_reached(@goal, rows)
  rows.retain(row => reached.has(row.input))
  Table { goal: @goal, kinds: @kinds, rows }
}

// Where a term is covered if it matches all of these rows. Starting from nowhere is what keeps a
// circle from covering anything.
fn inputs_covered(rows: [Row]) -> Set<Input> {
  var covered = Set<Input>()
  loop {
    size_before = covered.size

    // Rows mostly hand a term to later ones, so going backward takes few rounds.
    for row in reverse rows {
      if row.handed_to.all(to => covered.has(to)) { covered.add(row.input) }
    }

    if covered.size == size_before { return covered }
  }
}

// The input `goal`, and those that the rows can hand its term to.
fn inputs_reached(goal: Input, rows: [Row]) -> Set<Input> {
  var reached = Set.of([goal])
  loop {
    size_before = reached.size
    for row in rows {
      if reached.has(row.input) { reached.extend(row.handed_to) }
    }

    if reached.size == size_before { return reached }
  }
}
