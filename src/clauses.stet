// A rule as plain terms, which can be copied and unified. A judgment's relation heads its term.
import ./choices { Choice, agree, chosen, variable_list }
import ./generations {
  agree_before, are_before, copy_of, in_generation, is_before, joined, joining_fills_the_copy,
  joining_keeps_earlier_terms,
}
import ./meaning { all_hold, applies }
import ./rules { Rule, term_of }
import ./terms { Term }
import ./unify { Unifier, may_unify, obeys, unify }

pub data Clause { name: Text, premises: List<Term>, conclusion: Term }

pub spec fn Clause.is_original(self) -> Bool {
  is_before(1, @conclusion) and are_before(1, @premises)
}

pub spec fn Clause.gives(self, fact: Term, facts: [Term]) -> Bool {
  any choice: Choice {
    all_hold(@premises, choice, facts) and chosen(@conclusion, choice) == fact
  }
}

pub spec fn Clause.stands_for(self, rule: Rule) -> Bool {
  @conclusion == term_of(rule.conclusion) and every choice: Choice, facts: List<Term> {
    if applies(rule, choice, facts) { all_hold(@premises, choice, facts) }
  }
}

pub fn Clause.of(rule: Rule) -> Clause {
  claim result.stands_for(rule)
  claim if rule.is_original() { result.is_original() }
  claim every premise in rule.premises { result.premises.has(term_of(premise)) }

  Clause {
    name: rule.name,
    premises: rule.premises.map(premise => premise.as_term()),
    conclusion: rule.conclusion.as_term(),
  }
}

pub spec fn Clause.copy_applies(self, generation: Size, choice: Choice, facts: [Term]) -> Bool {
  all_hold(@premises.map(premise => copy_of(premise, generation)), choice, facts)
}

// Makes a copy of the conclusion equal to the judgment. Of variables that are made equal, any one
// may be kept.
pub fn Clause.fit(self, judgment: Term, generation: Size) -> Unifier? {
  proved require @is_original() and is_before(generation, judgment)
  claim if result is some(unifier) { unifier.stays_before(generation + 1) }

  // No case of the judgment that this clause gives is lost.
  claim every choice: Choice, facts: List<Term> {
    if @gives(chosen(judgment, choice), facts) {
      result is some(unifier) and any wider: Choice {
        agree_before(generation, choice, wider)
          and obeys(wider, unifier.bindings)
          and @copy_applies(generation, wider, facts)
      }
    }
  } by {
    a_copy_gives_the_same(self, judgment, generation, choice, facts)
  }

  if not may_unify(judgment, @conclusion) { return none }
  unify(judgment, in_generation(@conclusion, generation))
}

pub fn Clause.premises_in(self, generation: Size) -> List<Term> {
  claim result == @premises.map(premise => copy_of(premise, generation))
  claim are_before(generation + 1, result)

  @premises.map(premise => in_generation(premise, generation))
}

proof fn a_copy_gives_the_same(
  clause: Clause,
  judgment: Term,
  generation: Size,
  choice: Choice,
  facts: [Term],
) {
  require clause.is_original(), is_before(generation, judgment)
  claim every own: Choice {
    if all_hold(clause.premises, own, facts)
        and chosen(clause.conclusion, own) == chosen(judgment, choice) {
      any wider: Choice {
        agree_before(generation, choice, wider)
          and agree(judgment, copy_of(clause.conclusion, generation), wider)
          and clause.copy_applies(generation, wider, facts)
      }
    }
  } by {
    variables = variable_list(clause.conclusion) + variable_list(:construct("", clause.premises))
    wider = joined(choice, own, variables, generation)
    prove every term: Term {
      if is_before(generation, term) { chosen(term, choice) == chosen(term, wider) }
    } by {
      joining_keeps_earlier_terms(term, choice, own, variables, generation)
    }

    prove every premise in clause.premises {
      chosen(copy_of(premise, generation), wider) == chosen(premise, own)
    } by {
      joining_fills_the_copy(premise, choice, own, variables, generation)
    }

    joining_fills_the_copy(clause.conclusion, choice, own, variables, generation)
  }
}
