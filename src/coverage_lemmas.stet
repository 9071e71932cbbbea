// What the search in coverage.stet knows about its rows.
part of coverage

spec fn are_terms_of(language: Language, terms: [Term], kinds: [Text]) -> Bool {
  terms.size == kinds.size and every at, term in terms { is_term_of(language, term, kinds[at]) }
}

spec fn pattern_fits(language: Language, pattern: Pattern, kind: Str) -> Bool {
  match pattern {
    :any_but(shut_out) => every name in shut_out { language.constructs.has(name) }
    :construct(name, parts) => language.constructs.get(name) is some(construct)
      and construct.kind == kind
      and parts.size == construct.part_kinds.size
      and every at, part in parts { pattern_fits(language, part, construct.part_kinds[at]) }
  }
}

spec fn pattern_admits(pattern: Pattern, term: Term) -> Bool {
  match pattern {
    :any_but(shut_out) => not (term is :construct(name, _) and shut_out.has(name))
    :construct(name, patterns) => term is :construct(term_name, parts)
      and name == term_name
      and patterns.size == parts.size
      and every at, each in patterns { pattern_admits(each, parts[at]) }
  }
}

spec fn row_fits(language: Language, row: [Pattern], kinds: [Text]) -> Bool {
  row.size == kinds.size and every at, pattern in row { pattern_fits(language, pattern, kinds[at]) }
}

spec fn rows_fit(language: Language, rows: [Row], kinds: [Text]) -> Bool {
  every row in rows { row_fits(language, row.patterns, kinds) }
}

spec fn row_admits(row: [Pattern], terms: [Term]) -> Bool {
  row.size == terms.size and every at, pattern in row { pattern_admits(pattern, terms[at]) }
}

spec fn rows_trap(inputs: [Input], terms: [Term], rows: [Row]) -> Bool {
  every row in rows {
    if inputs.has(row.link.input) and row_admits(row.patterns, terms) {
      any to in row.link.handed_to { inputs.has(to) }
    }
  }
}

spec fn Table.fits(self, language: Language) -> Bool { rows_fit(language, @rows, @kinds) }

spec fn Table.matches(self, terms: [Term]) -> Bool {
  not any inputs: List<Input> { inputs.has(@goal) and rows_trap(inputs, terms, @rows) }
}

spec fn Table.matches_all(self, language: Language) -> Bool {
  every terms: List<Term> {
    if are_terms_of(language, terms, @kinds) { @matches(terms) }
  }
}

spec fn starts_with(terms: [Term], name: Str) -> Bool {
  terms.first() is some(:construct(head, _)) and head == name
}

spec fn stand_for(language: Language, examples: [Term], terms: [Term]) -> Bool {
  examples.size == terms.size
    and every at, example in examples { stands_for(language, example, terms[at]) }
}

// The examples are well formed, and nothing that they stand for is matched.
spec fn Table.misses(self, language: Language, examples: [Term]) -> Bool {
  examples.size == @kinds.size
    and every at, example in examples { is_example_of(language, example, @kinds[at]) }
    and every terms: List<Term> {
      if are_terms_of(language, terms, @kinds) and stand_for(language, examples, terms) {
        not @matches(terms)
      }
    }
}
