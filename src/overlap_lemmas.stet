// The steps between what unify proves of two terms, and what overlap.stet claims of two rules.
part of overlap

proof fn instance_matches_conclusion(term: Term, middle: Term, asked: Term, conclusion: Judgment) {
  require is_instance(term, middle), is_instance(middle, asked), is_question(asked, conclusion)
  claim matches_conclusion(term, conclusion)

  instance_of_instance(term, middle, asked)
}

spec fn serves_both(choice: Choice, a: Rule, question_a: Term, b: Rule, question_b: Term) -> Bool {
  agree(question_a, question_b, choice)
    and keeps_inequalities(a, choice)
    and keeps_inequalities(b, choice)
}

// This is where it matters that the rules share no variable, since unify makes a single choice.
proof fn one_choice_serves_both(
  theory: Theory,
  a: Rule,
  question_a: Term,
  b: Rule,
  question_b: Term,
) {
  require is_question(question_a, a.conclusion), is_question(question_b, b.conclusion)
  require are_alike(a.conclusion, b.conclusion), share_no_variable(a, b)
  claim if both_apply(theory, a, b) {
    any choice: Choice, facts: List<Term> {
      theory.trusts(facts)
        and agree(question_a, question_b, choice)
        and applies(a, choice, facts)
        and applies(b, choice, facts)
    }
  }

  prove every facts: List<Term>, terms: List<Term>, of_a: Choice, of_b: Choice {
    if applies_at(a, of_a, terms, facts) and applies_at(b, of_b, terms, facts) {
      any choice: Choice {
        agree(question_a, question_b, choice)
          and applies(a, choice, facts)
          and applies(b, choice, facts)
      }
    }
  } by {
    both = of_a.filter((each, _) => a.uses(each)).union(of_b.filter((each, _) => b.uses(each)))
    only_its_variables_affect_rule(a, of_a, both, terms, facts)
    only_its_variables_affect_rule(b, of_b, both, terms, facts)
    same_inputs_agree(a.conclusion, question_a, b.conclusion, question_b, both, terms)
  }
}

proof fn inequalities_are_kept(rule: Rule, choice: Choice, premises: [Term]) {
  require every premise in rule.premises { premises.has(filled_in(premise, choice)) }
  claim keeps_inequalities(rule, choice) or premises.any(denies_itself)
}

proof fn both_apply_to_the_answer(
  a: Rule,
  question_a: Term,
  b: Rule,
  question_b: Term,
  choice: Choice,
) {
  require is_question(question_a, a.conclusion), is_question(question_b, b.conclusion)
  require serves_both(choice, a, question_a, b, question_b)
  claim could_both_apply(a, b)
}

proof fn same_inputs_agree(
  a: Judgment,
  question_a: Term,
  b: Judgment,
  question_b: Term,
  choice: Choice,
  terms: [Term],
) {
  require is_question(question_a, a), is_question(question_b, b), are_alike(a, b)
  require takes_inputs(a, choice, terms), takes_inputs(b, choice, terms)
  claim agree(question_a, question_b, choice)
}

proof fn only_its_variables_affect_rule(
  rule: Rule,
  one: Choice,
  other: Choice,
  terms: [Term],
  facts: [Term],
) {
  require every each: Variable {
    if rule.uses(each) { one.get(each) == other.get(each) }
  }

  require applies_at(rule, one, terms, facts)
  claim applies_at(rule, other, terms, facts)

  only_its_variables_affect_judgment(rule.conclusion, one, other)
  prove every premise in rule.premises { filled_in(premise, one) == filled_in(premise, other) } by {
    only_its_variables_affect_term(term_of(premise), one, other)
  }
}

proof fn only_its_variables_affect_judgment(judgment: Judgment, one: Choice, other: Choice) {
  require every each: Variable {
    if judgment.uses(each) { one.get(each) == other.get(each) }
  }

  claim every argument in judgment.arguments {
    chosen(argument.term, one) == chosen(argument.term, other)
  } by {
    only_its_variables_affect_term(argument.term, one, other)
  }
}

proof fn only_its_variables_affect_term(term: Term, one: Choice, other: Choice) {
  require every each: Variable {
    if occurs(each, term) { one.get(each) == other.get(each) }
  }

  claim chosen(term, one) == chosen(term, other)

  if term is :construct(_, parts) {
    prove every part in parts { chosen(part, one) == chosen(part, other) } by {
      only_its_variables_affect_term(part, one, other)
    }
  }
}

pub proof fn only_one_rule_applies(
  language: Language,
  theory: Theory,
  relation: Relation,
  rules: [Rule],
  facts: List<Term>,
) {
  require language.relations.get(relation.name) == relation
  require every rule in rules {
    rule.conclusion.relation == relation.name and fits_language(language, rule)
  }

  require none_overlap(theory, rules), theory.trusts(facts)
  claim no_two_apply(relation, rules, facts)

  prove every a in rules {
    every b in rules {
      if compete(relation, a, b, facts) { both_apply(theory, a, b) }
    }
  } by {
    prove every of_a: Choice, of_b: Choice {
      if applies(a, of_a, facts)
          and applies(b, of_b, facts)
          and ask_the_same(relation, filled_in(a.conclusion, of_a), filled_in(b.conclusion, of_b)) {
        both_apply(theory, a, b)
      }
    } by {
      terms = a.conclusion.arguments.map(each => chosen(each.term, of_a))
      prove applies_at(a, of_a, terms, facts) and applies_at(b, of_b, terms, facts)
    }
  }
}
