// Searches for any sequence of terms that a table does match.
part of coverage

// Literal terms for a table's first few columns. It stands for all the sequences that begin with
// them, which is how the search leaves out a term that's shut out while it goes into its parts.
type Prefix = List<Term>

// Whether any sequence at all is matched.
fn matches_any(language: Language, take given: Table, edit searched: Searched) -> Bool {
  proved require given.fits(language)
  proved require searched.is_right(language)
  claim searched.is_right(language)
  claim result or given.matches_none(language)

  undecided = given.undecided() else return true
  proof no_rows_match_nothing(undecided)
  if not undecided.rows.any(may_cover_nothing) { return not undecided.rows.is_empty() }

  table = undecided.with_columns(undecided.columns_in_use())
  if searched.empty.has(table) { return false }
  if matches_any_by_cases(language, table, [], edit searched) { return true }
  searched.empty.put(table)
  false
}

// Whether a sequence is matched, other than those that begin with one of `skipped`.
fn matches_any_but(
  language: Language,
  take table: Table,
  skipped: [Prefix],
  edit searched: Searched,
) -> Bool {
  proved require are_prefixes_of(language, skipped, table.kinds)
  proved require table.fits(language)
  proved require searched.is_right(language)
  claim searched.is_right(language)
  claim result or table.matches_only(language, skipped)

  if skipped.is_empty() { return matches_any(language, table, edit searched) }
  if skipped.any(prefix => prefix.is_empty()) { return false }
  matches_any_by_cases(language, table, skipped, edit searched)
}

// Looks for a matched sequence that isn't skipped, by trying each case of the first column.
fn matches_any_by_cases(
  language: Language,
  table: Table,
  skipped: [Prefix],
  edit searched: Searched,
) -> Bool {
  proved require are_prefixes_of(language, skipped, table.kinds)
  require table.kinds.size > 0
  proved require table.fits(language)
  proved require searched.is_right(language)
  claim searched.is_right(language)
  claim result or table.matches_only(language, skipped)

  kind = language.kinds[table.kinds[0]]
  var named = table.singled_out_constructs()
  named.extend(skipped.filter_map(prefix => prefix[0].head()))
  has_others = kind.is_open or kind.constructs.any(name => not named.has(name))
  if has_others and matches_any(language, table.after_variable(), edit searched) { return true }

  names = table.cases_to_try(language)
  prove every terms: List<Term> {
    if are_terms_of(language, terms, table.kinds) and table.matches(terms) {
      terms[0] is :construct(head, _) and named.has(head) and names.has(head)
    }
  } by {
    prove are_terms_of(language, terms[1..], table.kinds[1..])
    prove if has_others { not table.only_variables_take(terms[0]) }
  }

  for at, name in names {
    invariant searched.is_right(language)
    invariant every terms: List<Term> {
      if are_terms_of(language, terms, table.kinds)
          and table.matches(terms)
          and terms[0] is :construct(head, _)
          and names[..at].has(head) {
        begins_with_any(terms, skipped)
      }
    }

    if named.has(name)
        and matches_any_starting_with(language, table, name, skipped, edit searched) {
      return true
    }
  }

  false
}

// Looks for a matched sequence that isn't skipped, and whose first term is the construct `name`.
fn matches_any_starting_with(
  language: Language,
  table: Table,
  name: Str,
  skipped: [Prefix],
  edit searched: Searched,
) -> Bool {
  proved require are_prefixes_of(language, skipped, table.kinds)
  proved require table.fits(language) and table.kinds.size > 0
  proved require parts_of(language, table.kinds[0], name) is not none
  proved require searched.is_right(language)
  claim searched.is_right(language)
  claim every terms: List<Term> {
    if are_terms_of(language, terms, table.kinds)
        and starts_with(terms, name)
        and table.matches(terms) {
      result or begins_with_any(terms, skipped)
    }
  }

  // Opening the table forgets what's shut out. So those terms are skipped there, and tried after.
  shut_out = table.shut_out_terms(name)
  set_aside = with_prefixes(skipped, shut_out)
  prove are_prefixes_of(language, set_aside, table.kinds)
  opened = table.opened(language, name)
  if matches_any_but(language, opened, opened_prefixes(set_aside, name), edit searched) {
    return true
  }

  for at, first in shut_out {
    invariant every terms: List<Term> {
      if are_terms_of(language, terms, table.kinds)
          and starts_with(terms, name)
          and table.matches(terms) {
        begins_with_any(terms, skipped) or shut_out[at..].has(terms[0])
      }
    }

    if matches_any_but(
      language,
      table.after(first),
      prefixes_after(skipped, first),
      edit searched,
    ) {
      return true
    }
  }

  false
}

// Adds a prefix for each of the terms.
fn with_prefixes(prefixes: [Prefix], firsts: [Term]) -> List<Prefix> {
  claim every prefix in result {
    prefixes.has(prefix) or (prefix.size == 1 and firsts.has(prefix[0]))
  }

  prefixes + firsts.map(first => List.filled(1, first))
}

// The prefixes that begin with the construct, with its parts in its place.
fn opened_prefixes(prefixes: [Prefix], name: Str) -> List<Prefix> {
  claim every language: Language, kinds: List<Text> {
    if are_prefixes_of(language, prefixes, kinds)
        and kinds.size > 0
        and parts_of(language, kinds[0], name) is some(first) {
      are_prefixes_of(language, result, first + kinds[1..])
    }
  }

  claim every language: Language, kinds: List<Text>, terms: List<Term> {
    if are_prefixes_of(language, prefixes, kinds)
        and are_terms_of(language, terms, kinds)
        and starts_with(terms, name)
        and begins_with_any(spread(terms), result) {
      begins_with_any(terms, prefixes)
    }
  }

  prefixes.filter_map(prefix => {
    if prefix[0] is :construct(head, parts) and head == name { return some(parts + prefix[1..]) }
    none
  })
}

// The prefixes that begin with the term, without it.
fn prefixes_after(prefixes: [Prefix], first: Term) -> List<Prefix> {
  claim every language: Language, kinds: List<Text> {
    if are_prefixes_of(language, prefixes, kinds) and kinds.size > 0 {
      are_prefixes_of(language, result, kinds[1..])
    }
  }

  claim every terms: List<Term> {
    if terms.first() == first and begins_with_any(terms[1..], result) {
      begins_with_any(terms, prefixes)
    }
  }

  prefixes.filter(prefix => prefix[0] == first).map(prefix => copy prefix[1..])
}

// Two inputs may cover no term in common, and the terms that are shut out may use up a kind.
fn may_cover_nothing(row: Row) -> Bool {
  row.link.handed_to.size > 1 or row.patterns.any(Pattern.shuts_any_out)
}
