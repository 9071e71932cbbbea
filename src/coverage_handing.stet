// Follows a term from input to input, through the rows that may still match it.
part of coverage

// Keeps the rows that can still decide whether a sequence is matched. So none are left if no
// sequence can be. Returns none if every sequence is.
fn Table.undecided(take self) -> Table? {
  certain = inputs_covered(@rows.filter(row => row.patterns.all(Pattern.accepts_all)))
  if certain.has(@goal) { return none }
  @without_certain(certain).without_dead_ends().without_unreached()
}

// Takes inputs at which every sequence is matched.
fn Table.without_certain(take self, certain: Set<Input>) -> Table {
  if certain.is_empty() { return self }
  rows = @rows.filter(row => not certain.has(row.link.input)).map(row => {
    handed_to = row.link.handed_to.filter(to => not certain.has(to))
    Row { patterns: row.patterns, link: Frozen.of(Link { input: row.link.input, handed_to }) }
  })

  Table { ..self, rows }
}

// Drops the rows that hand their term to an input where no sequence can be matched.
fn Table.without_dead_ends(take self) -> Table {
  possible = inputs_covered(@rows)
  var table = self
  table.rows.retain(row => row.link.handed_to.all(to => possible.has(to)))
  table
}

fn Table.without_unreached(take self) -> Table {
  reached = inputs_reached(@goal, @rows)
  var table = self
  table.rows.retain(row => reached.has(row.link.input))
  table
}

// Where a term is covered if it matches all of these rows. Starting from nowhere is what keeps a
// circle from covering anything.
fn inputs_covered(rows: [Row]) -> Set<Input> {
  var covered = Set<Input>()
  loop {
    size_before = covered.size

    // Rows mostly hand a term to later ones, so going backward takes few rounds.
    for row in reverse rows {
      if row.link.handed_to.all(to => covered.has(to)) { covered.add(row.link.input) }
    }

    if covered.size == size_before { return covered }
  }
}

// The input `goal`, and those that the rows can hand its term to.
fn inputs_reached(goal: Input, rows: [Row]) -> Set<Input> {
  var reached = Set.of([goal])
  loop {
    size_before = reached.size
    for row in rows {
      if reached.has(row.link.input) { reached.extend(row.link.handed_to) }
    }

    if reached.size == size_before { return reached }
  }
}
