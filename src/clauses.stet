// A rule as plain terms, which can be copied and unified. A judgment's relation heads its term.
import ./rules { Rule }
import ./terms { Term }
import ./unify { Unifier, may_unify, unify }

pub data Clause { name: Text, premises: List<Term>, conclusion: Term }

pub fn Clause.of(rule: Rule) -> Clause {
  premises = rule.premises.filter(premise => not rule.disputed.has(premise.offset))
  Clause {
    name: rule.name,
    premises: premises.map(premise => premise.as_term()),
    conclusion: rule.conclusion.as_term(),
  }
}

// Makes a copy of the conclusion equal to the judgment. Where two variables meet, the copy's is
// kept.
pub fn Clause.fit(self, judgment: Term, generation: Size) -> Unifier? {
  if not may_unify(judgment, @conclusion) { return none }
  unify(judgment, @conclusion.in_generation(generation))
}

pub fn Clause.premises_in(self, generation: Size) -> List<Term> {
  @premises.map(premise => premise.in_generation(generation))
}
