// Searches for a sequence of terms that a table doesn't match. This is Maranget's search, from
// "Warnings for pattern matching".
part of coverage

// Finds a term for each column, such that the sequence isn't matched, whatever fills its blanks.
fn unmatched(language: Language, take given: Table, edit searched: Searched) -> List<Term>? {
  proved require given.fits(language)
  proved require searched.is_right(language)
  claim searched.is_right(language)
  claim if result is some(examples) { given.misses(language, examples) }
  claim if result is none { given.matches_all(language) }

  undecided = try given.undecided()
  proof no_rows_match_nothing(undecided)
  if undecided.rows.is_empty() { return List.filled(undecided.kinds.size, blank()) }

  width = undecided.kinds.size
  columns = undecided.column_order()
  table = undecided.with_columns(columns)
  if searched.full.has(table) { return none }

  found = unmatched_by_cases(language, table, edit searched) else {
    if table.needs_several_inputs() { searched.full.put(table) }
    return none
  }

  var examples = List.filled(width, blank())
  for at, column in columns { examples[column] = found[at] }
  examples
}

// Finds an unmatched sequence by trying each case of the first column.
fn unmatched_by_cases(language: Language, table: Table, edit searched: Searched) -> List<Term>? {
  require table.kinds.size > 0
  proved require table.fits(language)
  proved require searched.is_right(language)
  claim searched.is_right(language)
  claim if result is some(examples) { table.misses(language, examples) }
  claim if result is none { table.matches_all(language) }

  other = unmentioned(language, table)
  if other is some(first)
      and unmatched(language, table.after_variable(), edit searched) is some(later) {
    return [first] + later
  }

  // If the rows that start with a variable were enough, only what they shut out is left.
  if other is not none and table.shuts_nothing_out() { return none }

  names = table.cases_to_try(language)
  for at, name in names {
    invariant every terms: List<Term> {
      if are_terms_of(language, terms, table.kinds)
          and terms[0] is :construct(head, _)
          and names[..at].has(head) {
        table.matches(terms)
      }
    }

    found = if other is none {
      unmatched_starting_with(language, table, name, edit searched)
    } else {
      unmatched_shut_out(language, table, name, edit searched)
    }

    if found is not none { return found }
  }

  none
}

// Finds an unmatched sequence whose first term is the construct `name`.
fn unmatched_starting_with(
  language: Language,
  table: Table,
  name: Str,
  edit searched: Searched,
) -> List<Term>? {
  proved require table.fits(language) and table.kinds.size > 0
  proved require parts_of(language, table.kinds[0], name) is not none
  proved require searched.is_right(language)
  claim searched.is_right(language)
  claim if result is some(examples) {
    table.misses(language, examples) and starts_with(examples, name)
  }

  claim every terms: List<Term> {
    if result is none and are_terms_of(language, terms, table.kinds) and starts_with(terms, name) {
      table.matches(terms)
    }
  }

  count = table.first_part_kinds(language, name).size

  // A constant that's shut out mustn't be tried twice, or each column would double the work.
  if count == 0 and not table.shut_out_terms(name).is_empty() {
    prove not table.variables_take(:construct(name, []))
    return unmatched_shut_out(language, table, name, edit searched)
  }

  if not is_covered_by_one_part(language, table, name, edit searched)
      and unmatched(language, table.opened(language, name), edit searched) is some(found) {
    return [Term.construct(name, found[..count])] + found[count..]
  }

  // Opening the table forgot what's shut out.
  unmatched_shut_out(language, table, name, edit searched)
}

// Finds an unmatched sequence whose first term is the construct `name`, trying only the terms that
// a variable shuts out.
fn unmatched_shut_out(
  language: Language,
  table: Table,
  name: Str,
  edit searched: Searched,
) -> List<Term>? {
  proved require table.fits(language) and table.kinds.size > 0
  proved require searched.is_right(language)
  claim searched.is_right(language)
  claim if result is some(examples) {
    table.misses(language, examples) and starts_with(examples, name)
  }

  claim every terms: List<Term> {
    if result is none and are_terms_of(language, terms, table.kinds) and starts_with(terms, name) {
      table.variables_take(terms[0]) or table.matches(terms)
    }
  }

  shut_out = table.shut_out_terms(name)
  for at, first in shut_out {
    invariant every terms: List<Term> {
      if are_terms_of(language, terms, table.kinds) and shut_out[..at].has(terms[0]) {
        table.matches(terms)
      }
    }

    proof literal_stands_for_itself(language, first, table.kinds[0])
    if unmatched(language, table.after(first), edit searched) is some(later) {
      return [first] + later
    }
  }

  none
}
