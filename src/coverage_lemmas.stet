// What the search in coverage.stet knows about its rows.
part of coverage

spec fn are_terms_of(language: Language, terms: [Term], kinds: [Text]) -> Bool {
  terms.size == kinds.size and every at, term in terms { is_term_of(language, term, kinds[at]) }
}

spec fn row_fits(language: Language, row: [Term], kinds: [Text]) -> Bool {
  row.size == kinds.size and every at, pattern in row { fits(language, pattern, kinds[at]) }
}

spec fn rows_fit(language: Language, rows: [Row], kinds: [Text]) -> Bool {
  every row in rows { row_fits(language, row, kinds) }
}

spec fn row_admits(row: [Term], terms: [Term]) -> Bool {
  row.size == terms.size and every at, pattern in row { admits(pattern, terms[at]) }
}

spec fn is_matched(terms: [Term], rows: [Row]) -> Bool {
  any row in rows { row_admits(row, terms) }
}

spec fn starts_with(terms: [Term], name: Str) -> Bool {
  terms.first() is some(:construct(head, _)) and head == name
}

// Puts the first term's parts in its place.
spec fn spread(terms: [Term]) -> [Term] {
  some(:construct(_, parts)) = terms.first() else return terms
  parts + terms[1..]
}

spec fn drops_to(row: [Term], rest: [Term]) -> Bool {
  row.first() is some(:variable(_)) and rest == row[1..]
}

spec fn opens_to(row: [Term], name: Str, count: Int, opened: [Term]) -> Bool {
  if row.first() is some(:variable(_)) {
    0 <= count <= opened.size
      and opened[count..] == row[1..]
      and every at in 0..count { opened[at] is :variable(_) }
  } else {
    starts_with(row, name) and opened == spread(row)
  }
}

proof fn opening_keeps_matches(rows: [Row], name: Str, count: Int, opened: [Row], terms: [Term]) {
  require every other in opened {
    any row in rows { opens_to(row, name, count, other) }
  }

  require every row in rows { row.size == terms.size }
  require starts_with(terms, name), spread(terms).size == count + terms.size - 1
  claim if is_matched(spread(terms), opened) { is_matched(terms, rows) }

  prove every row in rows {
    every other in opened {
      if opens_to(row, name, count, other) and row_admits(other, spread(terms)) {
        row_admits(row, terms)
      }
    }
  }
}
