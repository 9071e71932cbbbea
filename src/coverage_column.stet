// What the rows have in a table's first column, which is the one that a search splits into cases.
part of coverage

// The constructs to try in the first column: those that its kind lists, and then the unlisted
// numerals that a row has or shuts out there. The rows treat all other constants alike.
fn Table.cases_to_try(self, language: Language) -> List<Text> {
  proved require @kinds.size > 0
  claim @splits_into(language, result)

  kind = language.kinds[@kinds[0]]
  if not kind.is_open { return kind.constructs }

  named = @singled_out_constructs()
  var others = named.keys().filter(name => {
    numerals.is_numeral(name) and language.constructs.get(name)?.kind != @kinds[0]
  })

  prove every name: Text {
    if named.has(name) and numerals.spells_numeral(name) {
      kind.constructs.has(name) or others.has(name)
    }
  }

  others.sort_with(numerals.is_less)
  kind.constructs + others
}

// The constructs that a row has here, or of which a row's variable shuts a term out.
fn Table.singled_out_constructs(self) -> Set<Text> {
  claim every name: Text {
    if @singles_out(name) { result.has(name) }
  }

  var names = @written_constructs()
  for row in @rows {
    names.extend(row.patterns[0].shut_out().filter_map(Term.head))
  }

  names
}

// The constructs that a row has here, in place of a variable.
fn Table.written_constructs(self) -> Set<Text> {
  claim every row in @rows {
    if row.patterns.first() is some(:construct(name, _)) { result.has(name) }
  }

  var names = Set<Text>()
  for row in @rows {
    if row.patterns[0] is :construct(name, _) { names.add(name) }
  }

  names
}

// Whether each variable here accepts every term.
fn Table.shuts_nothing_out(self) -> Bool {
  claim every term: Term {
    if result { @variables_take(term) }
  }

  @rows.all(row => row.patterns[0].shut_out().is_empty())
}

// The construct's terms that a variable here shuts out. They're sorted so that a gap's example is a
// short one.
fn Table.shut_out_terms(self, construct: Str) -> List<Term> {
  claim every term: Term {
    result.has(term) == (term.starts_with(construct) and not @variables_take(term))
  }

  terms =
    @rows.flat_map(row => row.patterns[0].shut_out().filter(term => term.starts_with(construct)))
  Set.of(terms).into_list().sorted_by(term => (term.text().size, term.text()))
}

// Finds a term for the first column that only a variable can match there.
fn unmentioned(language: Language, table: Table) -> Term? {
  proved require table.fits(language) and table.kinds.size > 0
  claim if result is none { language.kinds.get(table.kinds[0])?.is_open == false }
  claim if result is some(example) {
    is_example_of(language, example, table.kinds[0]) and every term: Term, named: SpecSet<Text> {
      if table.names_only(named) and stands_for(named, example, term) {
        table.only_variables_take(term)
      }
    }
  }

  mentioned = table.written_constructs()
  if mentioned.is_empty() { return blank() }

  kind = language.kinds[table.kinds[0]]
  if kind.constructs.first_where(name => not mentioned.has(name)) is some(name) {
    return with_blank_parts(language, table, name)
  }

  if kind.is_open { unlisted() } else { none }
}

fn with_blank_parts(language: Language, table: Table, name: Str) -> Term {
  :construct(name, table.first_part_kinds(language, name).map(_ => blank()))
}

fn unlisted() -> Term { :construct(ellipsis, []) }
