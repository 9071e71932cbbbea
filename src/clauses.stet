// A rule as plain terms, which can be copied and unified. A judgment's relation heads its term.
import ./rules { Rule }
import ./terms { Term }

pub data Clause { name: Text, premises: List<Term>, conclusion: Term }

pub fn Clause.of(rule: Rule) -> Clause {
  premises = rule.premises.filter(premise => not rule.disputed.has(premise.offset))
  Clause {
    name: rule.name,
    premises: premises.map(premise => premise.as_term()),
    conclusion: rule.conclusion.as_term(),
  }
}

pub fn Clause.in_generation(self, generation: Size) -> Clause {
  Clause {
    name: @name,
    premises: @premises.map(premise => premise.in_generation(generation)),
    conclusion: @conclusion.in_generation(generation),
  }
}
