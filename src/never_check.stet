// Reports the pairs of rules that may give both judgments of a `never`.
import ./choices { Choice, chosen }
import ./clauses { Clause }
import ./findings { Finding }
import ./generations { is_before }
import ./naming { with_distinct_names }
import ./rules { Never, term_of }
import ./terms { Term }
import ./theory { Theory }

// From facts that obey every declaration, no two rules give the two judgments.
pub spec fn is_preserved(theory: Theory, declared: Never) -> Bool {
  every choice: Choice, facts: List<Term> {
    not (theory.trusts(facts)
      and theory.gives(chosen(term_of(declared.first), choice), facts)
      and theory.gives(chosen(term_of(declared.second), choice), facts))
  }
}

// The `never`'s variables are of generation 0, the first rule's of 1 and the second rule's of 2.
pub fn check(theory: Theory, declared: Never) -> List<Finding> {
  proved require declared.is_original()
  claim if result.is_empty() { is_preserved(theory, declared) }

  first = declared.first.as_term()
  second = declared.second.as_term()
  clauses = theory.clauses_for(first) else return []
  var doubts = List<Text>()
  for at, clause in clauses {
    invariant if doubts.is_empty() {
      every done in clauses[..at] { stands_alone(theory, done, first, second) }
    }

    doubts.append(doubts_about(theory, clause, first, second))
  }

  doubts.map(doubt => {
    message = "in {declared.name}, {doubt}"
    Finding { offset: declared.offset, category: :unproved, message }
  })
}

spec fn stands_alone(theory: Theory, clause: Clause, first: Term, second: Term) -> Bool {
  every choice: Choice, facts: List<Term> {
    if theory.trusts(facts) and clause.gives(chosen(first, choice), facts) {
      not theory.gives(chosen(second, choice), facts)
    }
  }
}

// Describes each rule that may give `second` while `clause` gives `first`.
fn doubts_about(theory: Theory, clause: Clause, first: Term, second: Term) -> List<Text> {
  proved require clause.is_original() and is_before(1, first) and is_before(1, second)
  proved require second is :construct(_, _)
  claim if result.is_empty() { stands_alone(theory, clause, first, second) }

  unifier = clause.fit(first, 1) else return []
  premises = unifier.apply_all(clause.premises_in(1))
  wanted = unifier.apply(second)
  others = theory.clauses_for(second) else return []

  var doubts = List<Text>()
  for at, other in others {
    invariant every choice: Choice, facts: List<Term> {
      if doubts.is_empty() and theory.allows(premises, choice, facts) {
        every done in others[..at] { not done.gives(chosen(wanted, choice), facts) }
      }
    }

    joint = other.fit(wanted, 2) else continue
    together = joint.apply_all(premises) + joint.apply_all(other.premises_in(2))
    if theory.refutes(together, fresh: 3) { continue }
    doubts.push(who_gives(clause, joint.apply(unifier.instance), other, joint.instance))
  }

  doubts
}

fn who_gives(a: Clause, first: Term, b: Clause, second: Term) -> Text {
  // As parts of one term, the judgments have their variables named together.
  named = with_distinct_names(:construct("", [first, second]))
  :construct(_, [of_a, of_b]) = named else panic("naming keeps a term's shape")
  "{a.name} may give {of_a} while {b.name} gives {of_b}"
}
