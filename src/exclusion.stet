// Reports the pairs of rules that may give both judgments of a `never`.
import ./clauses { Clause }
import ./findings { Finding }
import ./naming { with_distinct_names }
import ./rules { Exclusion }
import ./terms { Term }
import ./theory { Theory }
import ./unify { unify }

pub fn check(theory: Theory, exclusion: Exclusion) -> List<Finding> {
  first = exclusion.first.as_term()
  second = exclusion.second.as_term()
  first_clauses = theory.clauses_for(first) else return []
  second_clauses = theory.clauses_for(second) else return []
  excluded = both(first, second)

  var findings = List<Finding>()
  for a in first_clauses {
    for b in second_clauses {
      given = given_together(theory, excluded, a, b) else continue
      message = "in {exclusion.name}, {who_gives(a, b, given)}"
      findings.push(Finding { offset: exclusion.offset, category: :unproved, message })
    }
  }

  findings
}

// Two judgments as one term, so that they're unified and named together.
fn both(take first: Term, take second: Term) -> Term { :construct("", [first, second]) }

// The most general case of `excluded` that the clauses conclude, unless they're kept apart.
fn given_together(theory: Theory, excluded: Term, a: Clause, b: Clause) -> Term? {
  first = a.in_generation(1)
  second = b.in_generation(2)

  // Where two variables meet, the one on the right is kept, so the rules' names are shown.
  unifier = try unify(excluded, both(first.conclusion, second.conclusion))
  if theory.refutes(unifier.apply_all(first.premises + second.premises), fresh: 3) { return none }
  unifier.instance
}

fn who_gives(a: Clause, b: Clause, given: Term) -> Text {
  :construct(_, [first, second]) = with_distinct_names(given) else panic("expected two judgments")
  "{a.name} may give {first} while {b.name} gives {second}"
}
