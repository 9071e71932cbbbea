// Reports the outputs of a rule that its inputs don't decide, in a relation with one answer.
import ./choices { Choice, chosen }
import ./findings { Finding }
import ./language { Language, Mode, Relation, differs }
import ./meaning { applies, ask_the_same, filled_in, gives_one_answer, uniques_are_true }
import ./rules { Judgment, Rule }
import ./terms { Term, Variable, occurs }
import ./well_formed { is_well_formed_rule }

part answers_lemmas

spec fn has_one_value(variable: Variable, one: Choice, other: Choice) -> Bool {
  chosen(:variable(variable), one) == chosen(:variable(variable), other)
}

spec fn agree_on(judgment: Judgment, mode: Mode, one: Choice, other: Choice) -> Bool {
  every each: Variable {
    if judgment.uses_as(mode, each) { has_one_value(each, one, other) }
  }
}

spec fn inputs_decide(judgment: Judgment, one: Choice, other: Choice) -> Bool {
  agree_on(judgment, :output, one, other) or not agree_on(judgment, :input, one, other)
}

// Two uses of the rule on the same inputs, in which each unique premise has one answer.
spec fn are_twins(language: Language, rule: Rule, one: Choice, other: Choice) -> Bool {
  agree_on(rule.conclusion, :input, one, other) and every premise in rule.premises {
    if language.is_unique(premise.relation) { inputs_decide(premise, one, other) }
  }
}

pub spec fn passes(language: Language, rule: Rule) -> Bool {
  every one: Choice, other: Choice {
    if language.is_unique(rule.conclusion.relation) and are_twins(language, rule, one, other) {
      agree_on(rule.conclusion, :output, one, other)
    }
  }
}

// Takes a rule that has no flow report.
pub fn check(language: Language, rule: Rule) -> List<Finding> {
  claim if result.is_empty() and not rule.has_malformed_premise { passes(language, rule) }

  if rule.has_malformed_premise or not language.is_unique(rule.conclusion.relation) { return [] }

  fixed = fixed_variables(language, rule)
  rule.conclusion.variables(:output).filter(each => not fixed.has(each)).map(variable => {
    message = "in {rule.name}, no unique premise fixes {variable.name}"
    Finding { offset: rule.offset, category: :many_answers, message }
  })
}

spec fn is_decided(language: Language, rule: Rule, variable: Variable) -> Bool {
  every one: Choice, other: Choice {
    if are_twins(language, rule, one, other) { has_one_value(variable, one, other) }
  }
}

spec fn are_decided(language: Language, rule: Rule, variables: [Variable]) -> Bool {
  every each in variables { is_decided(language, rule, each) }
}

fn fixed_variables(language: Language, rule: Rule) -> Set<Variable> {
  claim every each in result { is_decided(language, rule, each) }

  var fixed = Set.of(rule.conclusion.variables(:input))
  var waiting = rule.premises
    .filter(premise => language.is_unique(premise.relation))
    .map(premise => (premise.variables(:input), premise.variables(:output)))
  while waiting.find_where(((inputs, _)) => inputs.all(each => fixed.has(each))) is some(at) {
    invariant every each in fixed { is_decided(language, rule, each) }
    invariant every pair in waiting {
      if are_decided(language, rule, pair.0) { are_decided(language, rule, pair.1) }
    }

    prove are_decided(language, rule, waiting[at].0)
    (_, outputs) = waiting.remove(at)
    fixed.extend(outputs)
  }

  fixed
}
