// Searches for what a table matches, and for what it doesn't. The search for gaps is Maranget's,
// from "Warnings for pattern matching".
part of coverage

// Finds a term for each column, such that the sequence isn't matched, whatever fills its blanks.
// `full` has tables that were already found to match everything.
fn unmatched(language: Language, take given: Table, edit full: Set<Table>) -> List<Term>? {
  proved require given.fits(language)
  proved require are_full(full, language)
  claim are_full(full, language)
  claim if result is some(examples) { given.misses(language, examples) }
  claim if result is none { given.matches_all(language) }

  undecided = try given.undecided()
  proof no_rows_match_nothing(undecided)
  if undecided.rows.is_empty() { return List.filled(undecided.kinds.size, blank()) }

  width = undecided.kinds.size
  columns = undecided.column_order()
  table = undecided.with_columns(columns)
  if full.has(table) { return none }

  found = unmatched_by_cases(language, table, edit full) else {
    if table.needs_several_inputs() { full.put(table) }
    return none
  }

  var examples = List.filled(width, blank())
  for at, column in columns { examples[column] = found[at] }
  examples
}

// The same, by trying the cases of the first column.
fn unmatched_by_cases(language: Language, table: Table, edit full: Set<Table>) -> List<Term>? {
  require table.kinds.size > 0
  proved require table.fits(language)
  proved require are_full(full, language)
  claim are_full(full, language)
  claim if result is some(examples) { table.misses(language, examples) }
  claim if result is none { table.matches_all(language) }

  other = unmentioned(language, table)
  if other is some(first)
      and unmatched(language, table.after_variable(), edit full) is some(later) {
    return [first] + later
  }

  shut_out = table.first_shut_out()
  if other is not none and shut_out.is_empty() { return none }  // It's costly to list the cases.

  names = table.first_cases(language)
  prove every terms: List<Term> {
    if other is not none
        and are_terms_of(language, terms, table.kinds)
        and terms[0] is :construct(head, _)
        and not (names.has(head) and shut_out.has(head)) {
      table.matches(terms)
    }
  } by {
    prove table.variables_take(terms[0])
  }

  for at, name in names {
    invariant every terms: List<Term> {
      if are_terms_of(language, terms, table.kinds)
          and terms[0] is :construct(head, _)
          and names[..at].has(head) {
        table.matches(terms)
      }
    }

    // If the rows that start with a variable were enough, only what they shut out is left.
    if other is not none and not shut_out.has(name) { continue }
    if unmatched_starting_with(language, table, name, edit full) is some(terms) { return terms }
  }

  none
}

// The same, where the first term is the construct `name`.
fn unmatched_starting_with(
  language: Language,
  table: Table,
  name: Str,
  edit full: Set<Table>,
) -> List<Term>? {
  proved require table.fits(language) and table.kinds.size > 0
  proved require parts_of(language, table.kinds[0], name) is not none
  proved require are_full(full, language)
  claim are_full(full, language)
  claim if result is some(examples) {
    table.misses(language, examples) and starts_with(examples, name)
  }

  claim every terms: List<Term> {
    if result is none and are_terms_of(language, terms, table.kinds) and starts_with(terms, name) {
      table.matches(terms)
    }
  }

  count = table.first_part_kinds(language, name).size
  found = try unmatched(language, table.opened(language, name), edit full)
  [Term.construct(name, found[..count])] + found[count..]
}

// Whether any sequence at all is matched. `empty` has tables that were found to match nothing.
fn matches_any(language: Language, take given: Table, edit empty: Set<Table>) -> Bool {
  proved require given.fits(language)
  proved require are_empty(empty, language)
  claim are_empty(empty, language)
  claim result or given.matches_none(language)

  undecided = given.undecided() else return true
  proof no_rows_match_nothing(undecided)
  if not undecided.rows.any(may_cover_nothing) { return not undecided.rows.is_empty() }

  table = undecided.with_columns(undecided.columns_in_use())
  if empty.has(table) { return false }
  if matches_any_by_cases(language, table, edit empty) { return true }
  empty.put(table)
  false
}

// The same, by trying the cases of the first column.
fn matches_any_by_cases(language: Language, table: Table, edit empty: Set<Table>) -> Bool {
  require table.kinds.size > 0
  proved require table.fits(language)
  proved require are_empty(empty, language)
  claim are_empty(empty, language)
  claim result or table.matches_none(language)

  kind = language.kinds[table.kinds[0]]
  named = table.first_constructs().union(table.first_shut_out())
  names = table.first_cases(language)
  for at, name in names {
    invariant are_empty(empty, language)
    invariant every terms: List<Term> {
      if are_terms_of(language, terms, table.kinds)
          and terms[0] is :construct(head, _)
          and names[..at].has(head)
          and named.has(head) {
        not table.matches(terms)
      }
    }

    if named.has(name) and matches_any(language, table.opened(language, name), edit empty) {
      return true
    }
  }

  has_others = kind.is_open or kind.constructs.any(name => not named.has(name))
  prove every terms: List<Term> {
    if are_terms_of(language, terms, table.kinds) and table.matches(terms) {
      has_others
        and table.only_variables_take(terms[0])
        and are_terms_of(language, terms[1..], table.kinds[1..])
    }
  }

  has_others and matches_any(language, table.after_variable(), edit empty)
}

// Two inputs may cover no term in common, and the constants that are shut out may use up a kind.
fn may_cover_nothing(row: Row) -> Bool {
  row.link.handed_to.size > 1 or row.patterns.any(Pattern.shuts_any_out)
}

// Finds a term for the first column that only a variable can match there.
fn unmentioned(language: Language, table: Table) -> Term? {
  proved require table.fits(language) and table.kinds.size > 0
  claim if result is none { language.kinds.get(table.kinds[0])?.is_open == false }
  claim if result is some(example) {
    is_example_of(language, example, table.kinds[0]) and every term: Term, named: SpecSet<Text> {
      if table.names_only(named) and stands_for(named, example, term) {
        table.only_variables_take(term)
      }
    }
  }

  mentioned = table.first_constructs()
  if mentioned.is_empty() { return blank() }

  kind = language.kinds[table.kinds[0]]
  if kind.constructs.first_where(name => not mentioned.has(name)) is some(name) {
    return with_blank_parts(language, table, name)
  }

  if kind.is_open { unlisted() } else { none }
}

fn with_blank_parts(language: Language, table: Table, name: Str) -> Term {
  :construct(name, table.first_part_kinds(language, name).map(_ => blank()))
}

fn unlisted() -> Term { :construct(ellipsis, []) }
