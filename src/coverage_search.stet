// Searches for what a table matches, and for what it doesn't. The search for gaps is Maranget's,
// from "Warnings for pattern matching".
part of coverage

// Some tables that were already found to match everything, and some that were found not to.
data Searched { full: Set<Table> = Set(), lacking: Set<Table> = Set() }

// Finds a term for each column, such that the sequence isn't matched, whatever fills its blanks.
fn unmatched(language: Language, take given: Table, edit searched: Searched) -> List<Term>? {
  proved require given.fits(language)
  proved require are_full(searched.full, language)
  claim are_full(searched.full, language)
  claim if result is some(examples) { given.misses(language, examples) }
  claim if result is none { given.matches_all(language) }

  undecided = try given.undecided()
  proof no_rows_match_nothing(undecided)
  if undecided.rows.is_empty() { return List.filled(undecided.kinds.size, blank()) }

  width = undecided.kinds.size
  columns = undecided.column_order()
  table = undecided.with_columns(columns)
  if searched.full.has(table) { return none }

  found = unmatched_by_cases(language, table, edit searched) else {
    if table.needs_several_inputs() { searched.full.put(table) }
    return none
  }

  var examples = List.filled(width, blank())
  for at, column in columns { examples[column] = found[at] }
  examples
}

// The same, by trying the cases of the first column.
fn unmatched_by_cases(language: Language, table: Table, edit searched: Searched) -> List<Term>? {
  require table.kinds.size > 0
  proved require table.fits(language)
  proved require are_full(searched.full, language)
  claim are_full(searched.full, language)
  claim if result is some(examples) { table.misses(language, examples) }
  claim if result is none { table.matches_all(language) }

  other = unmentioned(language, table)
  if other is some(first)
      and unmatched(language, table.after_variable(), edit searched) is some(later) {
    return [first] + later
  }

  // If the rows that start with a variable were enough, only what they shut out is left.
  if other is not none and table.first_shut_out().is_empty() { return none }

  names = table.first_cases(language)
  for at, name in names {
    invariant every terms: List<Term> {
      if are_terms_of(language, terms, table.kinds)
          and terms[0] is :construct(head, _)
          and names[..at].has(head) {
        table.matches(terms)
      }
    }

    found = if other is none {
      unmatched_starting_with(language, table, name, edit searched)
    } else {
      unmatched_shut_out(language, table, name, edit searched)
    }

    if found is not none { return found }
  }

  none
}

// The same, where the first term is the construct `name`.
fn unmatched_starting_with(
  language: Language,
  table: Table,
  name: Str,
  edit searched: Searched,
) -> List<Term>? {
  proved require table.fits(language) and table.kinds.size > 0
  proved require parts_of(language, table.kinds[0], name) is not none
  proved require are_full(searched.full, language)
  claim are_full(searched.full, language)
  claim if result is some(examples) {
    table.misses(language, examples) and starts_with(examples, name)
  }

  claim every terms: List<Term> {
    if result is none and are_terms_of(language, terms, table.kinds) and starts_with(terms, name) {
      table.matches(terms)
    }
  }

  count = table.first_part_kinds(language, name).size
  only_shut_out_is_left = if count == 0 {
    // A constant that's shut out mustn't be tried twice, or each column would double the work.
    not table.first_shut_out_of(name).is_empty()
  } else {
    // The shortcut is for a construct that's all that the rows still look at.
    count > 1
      and table.rows.all(row => row.looks_only_at(0))
      and is_plainly_full(language, table.opened(language, name), edit searched)
  }

  if not only_shut_out_is_left
      and unmatched(language, table.opened(language, name), edit searched) is some(found) {
    return [Term.construct(name, found[..count])] + found[count..]
  }

  unmatched_shut_out(language, table, name, edit searched)
}

// The same, where the first term is also one that a variable shuts out.
fn unmatched_shut_out(
  language: Language,
  table: Table,
  name: Str,
  edit searched: Searched,
) -> List<Term>? {
  proved require table.fits(language) and table.kinds.size > 0
  proved require are_full(searched.full, language)
  claim are_full(searched.full, language)
  claim if result is some(examples) {
    table.misses(language, examples) and starts_with(examples, name)
  }

  claim every terms: List<Term> {
    if result is none and are_terms_of(language, terms, table.kinds) and starts_with(terms, name) {
      table.variables_take(terms[0]) or table.matches(terms)
    }
  }

  shut_out = table.first_shut_out_of(name)
  for at, first in shut_out {
    invariant every terms: List<Term> {
      if are_terms_of(language, terms, table.kinds) and shut_out[..at].has(terms[0]) {
        table.matches(terms)
      }
    }

    proof literal_stands_for_itself(language, first, table.kinds[0])
    if unmatched(language, table.after(first), edit searched) is some(later) {
      return [first] + later
    }
  }

  none
}

// Whether any sequence at all is matched. `empty` has tables that were found to match nothing.
fn matches_any(language: Language, take given: Table, edit empty: Set<Table>) -> Bool {
  proved require given.fits(language)
  proved require are_empty(empty, language)
  claim are_empty(empty, language)
  claim result or given.matches_none(language)

  undecided = given.undecided() else return true
  proof no_rows_match_nothing(undecided)
  if not undecided.rows.any(may_cover_nothing) { return not undecided.rows.is_empty() }

  table = undecided.with_columns(undecided.columns_in_use())
  if empty.has(table) { return false }
  if matches_any_by_cases(language, table, [], edit empty) { return true }
  empty.put(table)
  false
}

// The same, leaving out the sequences that begin with one of `skipped`.
fn matches_any_but(
  language: Language,
  take table: Table,
  skipped: [List<Term>],
  edit empty: Set<Table>,
) -> Bool {
  proved require are_starts_of(language, skipped, table.kinds)
  proved require table.fits(language)
  proved require are_empty(empty, language)
  claim are_empty(empty, language)
  claim result or table.matches_only(language, skipped)

  if skipped.is_empty() { return matches_any(language, table, edit empty) }
  if skipped.any(start => start.is_empty()) { return false }
  matches_any_by_cases(language, table, skipped, edit empty)
}

// The same, by trying the cases of the first column.
fn matches_any_by_cases(
  language: Language,
  table: Table,
  skipped: [List<Term>],
  edit empty: Set<Table>,
) -> Bool {
  proved require are_starts_of(language, skipped, table.kinds)
  require table.kinds.size > 0
  proved require table.fits(language)
  proved require are_empty(empty, language)
  claim are_empty(empty, language)
  claim result or table.matches_only(language, skipped)

  kind = language.kinds[table.kinds[0]]
  named = table.first_names().union(constructs_of(skipped.map(start => start[0])))
  has_others = kind.is_open or kind.constructs.any(name => not named.has(name))
  if has_others and matches_any(language, table.after_variable(), edit empty) { return true }

  names = table.first_cases(language)
  prove every terms: List<Term> {
    if are_terms_of(language, terms, table.kinds) and table.matches(terms) {
      terms[0] is :construct(head, _) and named.has(head) and names.has(head)
    }
  } by {
    prove are_terms_of(language, terms[1..], table.kinds[1..])
    prove if has_others { not table.only_variables_take(terms[0]) }
  }

  for at, name in names {
    invariant are_empty(empty, language)
    invariant every terms: List<Term> {
      if are_terms_of(language, terms, table.kinds)
          and table.matches(terms)
          and terms[0] is :construct(head, _)
          and names[..at].has(head) {
        begins_with_any(terms, skipped)
      }
    }

    if named.has(name) and matches_any_starting_with(language, table, name, skipped, edit empty) {
      return true
    }
  }

  false
}

// The same, where the first term is the construct `name`.
fn matches_any_starting_with(
  language: Language,
  table: Table,
  name: Str,
  skipped: [List<Term>],
  edit empty: Set<Table>,
) -> Bool {
  proved require are_starts_of(language, skipped, table.kinds)
  proved require table.fits(language) and table.kinds.size > 0
  proved require parts_of(language, table.kinds[0], name) is not none
  proved require are_empty(empty, language)
  claim are_empty(empty, language)
  claim every terms: List<Term> {
    if are_terms_of(language, terms, table.kinds)
        and starts_with(terms, name)
        and table.matches(terms) {
      result or begins_with_any(terms, skipped)
    }
  }

  // Opening the table forgets what's shut out. So those terms are skipped there, and tried after.
  shut_out = table.first_shut_out_of(name)
  set_aside = with_starts(skipped, shut_out)
  prove are_starts_of(language, set_aside, table.kinds)
  opened = table.opened(language, name)
  if matches_any_but(language, opened, opened_starts(set_aside, name), edit empty) { return true }

  for at, first in shut_out {
    invariant every terms: List<Term> {
      if are_terms_of(language, terms, table.kinds)
          and starts_with(terms, name)
          and table.matches(terms) {
        begins_with_any(terms, skipped) or shut_out[at..].has(terms[0])
      }
    }

    if matches_any_but(language, table.after(first), starts_after(skipped, first), edit empty) {
      return true
    }
  }

  false
}

// Adds a start for each of the terms.
fn with_starts(starts: [List<Term>], firsts: [Term]) -> List<List<Term>> {
  claim every start in result {
    starts.has(start) or (start.size == 1 and firsts.has(start[0]))
  }

  starts + firsts.map(first => List.filled(1, first))
}

// Those that begin with the construct, with its parts in its place.
fn opened_starts(starts: [List<Term>], name: Str) -> List<List<Term>> {
  claim every language: Language, kinds: List<Text> {
    if are_starts_of(language, starts, kinds)
        and kinds.size > 0
        and parts_of(language, kinds[0], name) is some(first) {
      are_starts_of(language, result, first + kinds[1..])
    }
  }

  claim every language: Language, kinds: List<Text>, terms: List<Term> {
    if are_starts_of(language, starts, kinds)
        and are_terms_of(language, terms, kinds)
        and starts_with(terms, name)
        and begins_with_any(spread(terms), result) {
      begins_with_any(terms, starts)
    }
  }

  starts.filter_map(start => {
    if start[0] is :construct(head, parts) and head == name { return some(parts + start[1..]) }
    none
  })
}

// Those that begin with the term, without it.
fn starts_after(starts: [List<Term>], first: Term) -> List<List<Term>> {
  claim every language: Language, kinds: List<Text> {
    if are_starts_of(language, starts, kinds) and kinds.size > 0 {
      are_starts_of(language, result, kinds[1..])
    }
  }

  claim every terms: List<Term> {
    if terms.first() == first and begins_with_any(terms[1..], result) {
      begins_with_any(terms, starts)
    }
  }

  starts.filter(start => start[0] == first).map(start => copy start[1..])
}

// Two inputs may cover no term in common, and the terms that are shut out may use up a kind.
fn may_cover_nothing(row: Row) -> Bool {
  row.link.handed_to.size > 1 or row.patterns.any(Pattern.shuts_any_out)
}

// Finds a term for the first column that only a variable can match there.
fn unmentioned(language: Language, table: Table) -> Term? {
  proved require table.fits(language) and table.kinds.size > 0
  claim if result is none { language.kinds.get(table.kinds[0])?.is_open == false }
  claim if result is some(example) {
    is_example_of(language, example, table.kinds[0]) and every term: Term, named: SpecSet<Text> {
      if table.names_only(named) and stands_for(named, example, term) {
        table.only_variables_take(term)
      }
    }
  }

  mentioned = table.first_constructs()
  if mentioned.is_empty() { return blank() }

  kind = language.kinds[table.kinds[0]]
  if kind.constructs.first_where(name => not mentioned.has(name)) is some(name) {
    return with_blank_parts(language, table, name)
  }

  if kind.is_open { unlisted() } else { none }
}

fn with_blank_parts(language: Language, table: Table, name: Str) -> Term {
  :construct(name, table.first_part_kinds(language, name).map(_ => blank()))
}

fn unlisted() -> Term { :construct(ellipsis, []) }
