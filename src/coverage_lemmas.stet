// What the search in coverage.stet knows about its rows.
part of coverage

spec fn are_terms_of(language: Language, terms: [Term], kinds: [Text]) -> Bool {
  terms.size == kinds.size and every at, term in terms { is_term_of(language, term, kinds[at]) }
}

spec fn row_fits(language: Language, row: [Term], kinds: [Text]) -> Bool {
  row.size == kinds.size and every at, pattern in row { fits(language, pattern, kinds[at]) }
}

spec fn rows_fit(language: Language, rows: [Row], kinds: [Text]) -> Bool {
  every row in rows { row_fits(language, row, kinds) }
}

spec fn row_admits(row: [Term], terms: [Term]) -> Bool {
  row.size == terms.size and every at, pattern in row { admits(pattern, terms[at]) }
}

spec fn is_matched(terms: [Term], rows: [Row]) -> Bool {
  any row in rows { row_admits(row, terms) }
}

spec fn starts_with(terms: [Term], name: Str) -> Bool {
  terms.first() is some(:construct(head, _)) and head == name
}

// Puts the first term's parts in its place.
spec fn spread(terms: [Term]) -> [Term] {
  some(:construct(_, parts)) = terms.first() else return terms
  parts + terms[1..]
}

spec fn drops_to(row: [Term], rest: [Term]) -> Bool {
  row.first() is some(:variable(_)) and rest == row[1..]
}

spec fn can_open(row: [Term], name: Str) -> Bool {
  row.first() is some(:variable(_)) or starts_with(row, name)
}

spec fn opens_to(row: [Term], name: Str, count: Int, opened: [Term]) -> Bool {
  if row.first() is some(:variable(_)) {
    0 <= count <= opened.size
      and opened[count..] == row[1..]
      and every at in 0..count { opened[at] is :variable(_) }
  } else {
    starts_with(row, name) and opened == spread(row)
  }
}

proof fn opening_keeps_matches(rows: [Row], name: Str, count: Int, opened: [Row], terms: [Term]) {
  require every other in opened {
    any row in rows { opens_to(row, name, count, other) }
  }

  require every row in rows { row.size == terms.size }
  require starts_with(terms, name), spread(terms).size == count + terms.size - 1
  claim if is_matched(spread(terms), opened) { is_matched(terms, rows) }
}

// Somewhere the example and the pattern have different constructs.
spec fn clashes(example: Term, pattern: Term) -> Bool {
  :construct(name, examples) = example else return false
  :construct(pattern_name, patterns) = pattern else return false
  name != "_"
    and (name != pattern_name
      or any at, each in examples { at < patterns.size and clashes(each, patterns[at]) })
}

spec fn row_clashes(examples: [Term], row: [Term]) -> Bool {
  any at, example in examples { at < row.size and clashes(example, row[at]) }
}

spec fn escape(language: Language, examples: [Term], kinds: [Text], rows: [Row]) -> Bool {
  examples.size == kinds.size
    and every at, example in examples { is_example_of(language, example, kinds[at]) }
    and every row in rows { row_clashes(examples, row) }
}

spec fn escapes_first(language: Language, example: Term, kind: Str, rows: [Row]) -> Bool {
  is_example_of(language, example, kind)
    and every row in rows { row.size > 0 and clashes(example, row[0]) }
}

proof fn clash_keeps_terms_out(
  language: Language,
  example: Term,
  pattern: Term,
  kind: Str,
  term: Term,
) {
  require clashes(example, pattern), fits(language, pattern, kind)
  claim not (stands_for(language, example, term) and admits(pattern, term))

  :construct(_, examples) = example else return
  :construct(name, patterns) = pattern else return
  :construct(_, parts) = term else return
  construct = language.constructs.get(name) else return
  prove every at, each in examples {
    if at < patterns.size and at < parts.size and clashes(each, patterns[at]) {
      not (stands_for(language, each, parts[at]) and admits(patterns[at], parts[at]))
    }
  } by {
    clash_keeps_terms_out(language, each, patterns[at], construct.part_kinds[at], parts[at])
  }
}

proof fn closing_keeps_clashes(
  rows: [Row],
  name: Str,
  count: Int,
  opened: [Row],
  terms: [Term],
  examples: [Term],
) {
  require name != "_",
    starts_with(examples, name),
    spread(examples) == terms,
    terms.size == count + examples.size - 1
  require every row in rows { row.size == examples.size }
  require every row in rows {
    if can_open(row, name) {
      any other in opened { opens_to(row, name, count, other) }
    }
  }

  require every other in opened { other.size == terms.size and row_clashes(terms, other) }
  claim every row in rows { row_clashes(examples, row) }
}
