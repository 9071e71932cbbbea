// Follows a term from input to input, through the rows that may still match it.
part of coverage

// Keeps the rows that can still decide whether a sequence is matched. So none are left if no
// sequence can be. Returns none if every sequence is.
fn Table.undecided(take self) -> Table? {
  proved require @is_rectangular()
  claim if result is some(table) { table.is_like(self) }
  claim every terms: List<Term> {
    if result is none and terms.size == @kinds.size { @matches(terms) }
  }

  certain = inputs_covered(@rows.filter(row => row.patterns.all(Pattern.accepts_all)))
  prove every terms: List<Term> {
    if terms.size == @kinds.size { @covers_at(certain, terms) }
  }

  if certain.has(@goal) { return none }
  @without_certain(certain).without_dead_ends().without_unreached()
}

// Takes inputs at which every sequence is matched.
fn Table.without_certain(take self, certain: Set<Input>) -> Table {
  proved require not certain.has(@goal)
  claim result.is_shaped_like(self)
  claim every terms: List<Term> {
    if @covers_at(certain, terms) { result.matches(terms) == @matches(terms) }
  }

  if certain.is_empty() { return self }
  rows = @rows.filter(row => not certain.has(row.link.input)).map(row => {
    handed_to = row.link.handed_to.filter(to => not certain.has(to))
    Row { patterns: row.patterns, link: Frozen.of(Link { input: row.link.input, handed_to }) }
  })

  table = Table { ..self, rows }
  proof certain_inputs_trap_nothing(old self, table, certain)
  table
}

// Drops the rows that hand their term to an input where no sequence can be matched.
fn Table.without_dead_ends(take self) -> Table {
  claim result.is_like(self)

  possible = inputs_covered(@rows)
  var table = self
  table.rows.retain(row => row.link.handed_to.all(to => possible.has(to)))
  proof dead_ends_trap_all(old self, table, possible)
  table
}

fn Table.without_circles(take self) -> Table {
  claim result.is_like(self)

  Table { ..self, rows: @rows.filter(row => not row.is_circular()) }
}

fn Table.without_unreached(take self) -> Table {
  claim result.is_like(self)

  reached = inputs_reached(@goal, @rows)
  var table = self
  table.rows.retain(row => reached.has(row.link.input))
  proof only_reached_inputs_matter(old self, table, reached)
  table
}

// Where a term is covered if it matches all of these rows. Starting from nowhere is what keeps a
// circle from covering anything.
fn inputs_covered(rows: [Row]) -> Set<Input> {
  claim every row in rows {
    result.has(row.link.input) or any to in row.link.handed_to { not result.has(to) }
  }

  claim every inputs: SpecSet<Input> {
    if all_trap(inputs, rows) {
      every input: Input { not (inputs.has(input) and result.has(input)) }
    }
  }

  var covered = Set<Input>()
  loop {
    size_before = covered.size

    // Rows mostly hand a term to later ones, so going backward takes few rounds.
    for row in reverse rows {
      if row.link.handed_to.all(to => covered.has(to)) { covered.add(row.link.input) }
    }

    if covered.size == size_before { return covered }
  }
}

// The input `goal`, and those that the rows can hand its term to.
fn inputs_reached(goal: Input, rows: [Row]) -> Set<Input> {
  claim result.has(goal)
  claim every row in rows {
    if result.has(row.link.input) {
      every to in row.link.handed_to { result.has(to) }
    }
  }

  var reached = Set.of([goal])
  loop {
    size_before = reached.size
    for row in rows {
      if reached.has(row.link.input) { reached.extend(row.link.handed_to) }
    }

    if reached.size == size_before { return reached }
  }
}
