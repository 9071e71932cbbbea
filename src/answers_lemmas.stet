// The steps from a rule's variables to the answers that it gives.
part of answers

pub proof fn one_rule_gives_one_answer(
  language: Language,
  relation: Relation,
  rule: Rule,
  facts: [Term],
) {
  require is_well_formed_rule(language, rule), rule.conclusion.relation != differs
  require language.relations.get(rule.conclusion.relation) == relation, relation.is_unique
  require passes(language, rule), uniques_are_true(language, facts)
  claim gives_one_answer(relation, rule, facts)

  prove every one: Choice, other: Choice {
    if applies(rule, one, facts)
        and applies(rule, other, facts)
        and ask_the_same(
          relation,
          filled_in(rule.conclusion, one),
          filled_in(rule.conclusion, other),
        ) {
      filled_in(rule.conclusion, one) == filled_in(rule.conclusion, other)
    }
  } by {
    prove every premise in rule.premises {
      if language.is_unique(premise.relation) { inputs_decide(premise, one, other) }
    } by {
      if premise.relation != differs and language.relations.get(premise.relation) is some(asked) {
        one_answer_is_same_outputs(asked, premise, one, other)
      }
    }
  }
}

proof fn one_answer_is_same_outputs(
  relation: Relation,
  judgment: Judgment,
  one: Choice,
  other: Choice,
) {
  require judgment.relation == relation.name, judgment.arguments.size == relation.positions.size
  require every at, position in relation.positions { judgment.arguments[at].mode == position.mode }
  claim inputs_decide(judgment, one, other)
    == (filled_in(judgment, one) == filled_in(judgment, other)
      or not ask_the_same(relation, filled_in(judgment, one), filled_in(judgment, other)))

  prove every argument in judgment.arguments {
    (chosen(argument.term, one) == chosen(argument.term, other))
      == agree_within(argument.term, one, other)
  } by {
    variables_decide_a_term(argument.term, one, other)
  }

  prove agree_on(judgment, :input, one, other)
    == ask_the_same(relation, filled_in(judgment, one), filled_in(judgment, other))
}

spec fn agree_within(term: Term, one: Choice, other: Choice) -> Bool {
  every each: Variable {
    if occurs(each, term) { has_one_value(each, one, other) }
  }
}

proof fn variables_decide_a_term(term: Term, one: Choice, other: Choice) {
  claim (chosen(term, one) == chosen(term, other)) == agree_within(term, one, other)

  if term is :construct(_, parts) {
    prove every part in parts {
      (chosen(part, one) == chosen(part, other)) == agree_within(part, one, other)
    } by {
      variables_decide_a_term(part, one, other)
    }
  }
}
