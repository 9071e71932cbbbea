// Matches a term against a pattern, choosing terms for the pattern's variables alone.
import ./terms { Term, Variable }

type Values = Map<Variable, Term>

// Whether one choice turns the first pattern into `a`, and the second into `b`.
pub fn match_together(patterns: (Term, Term), a: Term, b: Term) -> Bool {
  var values = Values()
  matches(patterns.0, a, edit values) and matches(patterns.1, b, edit values)
}

fn matches(pattern: Term, term: Term, edit values: Values) -> Bool {
  match pattern {
    :variable(variable) => values.get_or_insert(variable, term) == term
    :construct(name, patterns) => {
      :construct(other_name, parts) = term else return false
      if name != other_name or patterns.size != parts.size { return false }
      for at, part in parts {
        if not matches(patterns[at], part, edit values) { return false }
      }

      true
    }
  }
}
