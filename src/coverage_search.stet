// Turns a table into gaps, by two searches. The one in coverage_unmatched.stet finds an example of
// a construct that isn't covered. The one in coverage_matched.stet then tells whether any of that
// construct is covered, which decides whether the gap says "this case of".
part of coverage

data Gap { subject: Text, example: Term }

// The searches come upon the same tables many times, so they remember some of their answers.
data Searched {
  full: Set<Table> = Set(),     // These match every sequence.
  empty: Set<Table> = Set(),    // These match no sequence.
  lacking: Set<Table> = Set(),  // These aren't full. With no example, that only helps the shortcut.
}

// Gives one example for each of the cases that isn't fully covered, and one for all other
// constants.
fn gaps(language: Language, table: Table, names: [Text]) -> List<Gap> {
  proved require table.fits(language) and table.kinds.size == 1
  proved require table.splits_into(language, names)
  claim every term: Term {
    if is_term_of(language, term, table.kinds[0]) and not table.matches([term]) {
      any gap in result { is_about(language, gap.example, term, table.kinds[0]) }
    }
  }

  claim every term: Term {
    if term is :construct(name, [])
        and names.has(name)
        and is_term_of(language, term, table.kinds[0])
        and not table.matches([term]) {
      any gap in result { gap.example == term }
    }
  }

  claim every gap in result { table.misses(language, [gap.example]) }

  kind = language.kinds[table.kinds[0]]
  var found = List<Gap>(), searched = Searched {}
  for at, name in names {
    invariant every gap in found { table.misses(language, [gap.example]) }
    invariant every term: Term {
      if is_term_of(language, term, table.kinds[0])
          and not table.matches([term])
          and term is :construct(head, _)
          and names[..at].has(head) {
        any gap in found { gap.example.starts_with(head) }
      }
    }

    prove every term: Term {
      if is_term_of(language, term, table.kinds[0]) { are_terms_of(language, [term], table.kinds) }
    }

    terms = unmatched_starting_with(language, table, name, edit searched) else continue
    found.push(
      if matches_any_starting_with(language, table, name, [], edit searched) {
        Gap { subject: "this case of {name}", example: terms[0] }
      } else {
        Gap { subject: name, example: with_blank_parts(language, table, name) }
      }
    )
  }

  if kind.is_open and unmatched(language, table.after_variable(), edit searched) is not none {
    found.push(Gap { subject: "an unlisted {table.kinds[0]}", example: unlisted() })
  }

  found
}
