// Reports the pairs of rules that may give both judgments of a `never`.
import ./clauses { Clause }
import ./findings { Finding }
import ./naming { with_distinct_names }
import ./rules { Exclusion }
import ./terms { Term }
import ./theory { Theory }

// The `never`'s variables are of generation 0, the first rule's of 1 and the second rule's of 2.
pub fn check(theory: Theory, exclusion: Exclusion) -> List<Finding> {
  first = exclusion.first.as_term()
  second = exclusion.second.as_term()
  clauses = theory.clauses_for(first) else return []
  clauses.flat_map(clause => doubts_about(theory, clause, first, second)).map(doubt => {
    Finding {
      offset: exclusion.offset,
      category: :unproved,
      message: "in {exclusion.name}, {doubt}",
    }
  })
}

// Describes each rule that may give `second` while `clause` gives `first`.
fn doubts_about(theory: Theory, clause: Clause, first: Term, second: Term) -> List<Text> {
  unifier = clause.fit(first, 1) else return []
  premises = unifier.apply_all(clause.premises_in(1))
  wanted = unifier.apply(second)
  others = theory.clauses_for(wanted) else return []

  var doubts = List<Text>()
  for other in others {
    joint = other.fit(wanted, 2) else continue
    together = joint.apply_all(premises) + joint.apply_all(other.premises_in(2))
    if theory.refutes(together, fresh: 3) { continue }
    doubts.push(who_gives(clause, joint.apply(unifier.instance), other, joint.instance))
  }

  doubts
}

fn who_gives(a: Clause, first: Term, b: Clause, second: Term) -> Text {
  // As parts of one term, the judgments have their variables named together.
  named = with_distinct_names(:construct("", [first, second]))
  :construct(_, [of_a, of_b]) = named else panic("naming keeps a term's shape")
  "{a.name} may give {of_a} while {b.name} gives {of_b}"
}
