// Matches a term against a pattern, choosing terms for the pattern's variables alone.
import ./choices { Choice, chosen }
import ./terms { Term, Variable }

type Values = Map<Variable, Term>

spec fn includes(choice: Choice, values: Values) -> Bool {
  every variable: Variable {
    if values.has(variable) { choice.get(variable) == values.get(variable) }
  }
}

// Whether one choice turns the first pattern into `a`, and the second into `b`.
pub fn match_together(patterns: (Term, Term), a: Term, b: Term) -> Bool {
  claim if result {
    any choice: Choice {
      chosen(patterns.0, choice) == a and chosen(patterns.1, choice) == b
    }
  }

  var values = Values()
  is_match = matches(patterns.0, a, edit values) and matches(patterns.1, b, edit values)
  prove includes(SpecMap.of(values), values)
  is_match
}

fn matches(pattern: Term, term: Term, edit values: Values) -> Bool {
  claim every choice: Choice {
    if result and includes(choice, values) {
      includes(choice, old values) and chosen(pattern, choice) == term
    }
  }

  match pattern {
    :variable(variable) => values.get_or_insert(variable, term) == term
    :construct(name, patterns) => {
      :construct(other_name, parts) = term else return false
      if name != other_name or patterns.size != parts.size { return false }
      for at, part in parts {
        invariant every choice: Choice {
          if includes(choice, values) {
            includes(choice, old values)
              and every done in 0..at { chosen(patterns[done], choice) == parts[done] }
          }
        }

        if not matches(patterns[at], part, edit values) { return false }
      }

      true
    }
  }
}
