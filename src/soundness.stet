// Why it's safe to assume each `unique` and `never` while it's being checked. The checks only
// assume them of premises, and a premise is derived before its conclusion. So no fact can be the
// first to break one. Only claims use these.
import ./answers { one_rule_gives_one_answer }
import ./language { Language, Relation, differs }
import ./meaning {
  are_trusted, ask_the_same, follows, gives_one_answer, has_one_answer, has_rules, holds, is_backed,
  is_true, no_two_apply,
}
import ./never_check { is_preserved }
import ./overlap { none_overlap, only_one_rule_applies }
import ./rules { Never, Rule }
import ./terms { Term }
import ./theory { Theory }
import ./well_formed { fits_language, is_well_formed_rule }

// Each fact follows by a rule from those before it, or is about a relation with no rules.
spec fn is_derivation(facts: [Term], rules: [Rule]) -> Bool {
  every at, fact in facts { is_backed(fact, rules, facts[..at]) }
}

// The declarations about relations with no rules are true.
spec fn are_as_believed(facts: [Term], language: Language, rules: [Rule], nevers: [Never]) -> Bool {
  every _, relation in language.relations {
    if relation.is_unique and not has_rules(relation.name, rules) {
      has_one_answer(relation, facts)
    }
  }
    and every each in nevers {
      (has_rules(each.first.relation, rules) and has_rules(each.second.relation, rules))
        or is_true(each, facts)
    }
}

pub spec fn rules_of(relation: Relation, rules: [Rule]) -> List<Rule> {
  rules.filter(rule => rule.conclusion.relation == relation.name)
}

// What "0 problems" promises of all that the rules can derive.
pub spec fn declarations_are_true(language: Language, rules: [Rule], nevers: [Never]) -> Bool {
  every facts: List<Term> {
    if is_derivation(facts, rules) and are_as_believed(facts, language, rules, nevers) {
      every each in nevers { is_true(each, facts) } and every _, relation in language.relations {
        if relation.is_unique {
          has_one_answer(relation, facts)
            and no_two_apply(relation, rules_of(relation, rules), facts)
        }
      }
    }
  }
}

// The checks that bear on `unique` and `never` have passed. Flow and coverage play no part in that.
pub spec fn declaration_checks_pass(
  language: Language,
  theory: Theory,
  rules: [Rule],
  nevers: [Never],
) -> Bool {
  theory.stands_for(language, rules, nevers)
    and every rule in rules {
      is_well_formed_rule(language, rule)
        and fits_language(language, rule)
        and answers.passes(language, rule)
    }
    and every _, relation in language.relations {
      if relation.is_unique { none_overlap(theory, rules_of(relation, rules)) }
    }
    and every each in nevers { is_preserved(theory, each) }
}

pub proof fn trust_is_safe(language: Language, theory: Theory, rules: [Rule], nevers: [Never]) {
  require declaration_checks_pass(language, theory, rules, nevers)
  claim declarations_are_true(language, rules, nevers)

  prove every facts: List<Term> {
    if is_derivation(facts, rules) and are_as_believed(facts, language, rules, nevers) {
      are_trusted(facts, language, rules, nevers) and every _, relation in language.relations {
        if relation.is_unique { no_two_apply(relation, rules_of(relation, rules), facts) }
      }
    }
  } by {
    each_start_is_trusted(language, theory, rules, nevers, facts, facts.size)
    prove every _, relation in language.relations {
      if relation.is_unique { no_two_apply(relation, rules_of(relation, rules), facts) }
    } by {
      only_one_rule_applies(language, theory, relation, rules_of(relation, rules), facts)
    }
  }
}

// Each of the later facts that's about a relation with rules follows from the earlier facts.
spec fn all_follow(later: [Term], rules: [Rule], earlier: [Term]) -> Bool {
  every fact: Term {
    if holds(fact, later) { is_backed(fact, rules, earlier) }
  }
}

proof fn each_start_is_trusted(
  language: Language,
  theory: Theory,
  rules: [Rule],
  nevers: [Never],
  facts: List<Term>,
  count: Int,
) {
  require declaration_checks_pass(language, theory, rules, nevers), 0 <= count <= facts.size
  require is_derivation(facts, rules), are_as_believed(facts, language, rules, nevers)
  claim are_trusted(facts[..count], language, rules, nevers)
  decreases count

  later = facts[..count]
  start_follows(rules, facts, count, count)
  if count > 0 {
    // Without the last fact, every declaration is true. And no fact here needs that one as a
    // premise.
    earlier = facts[..count - 1]
    each_start_is_trusted(language, theory, rules, nevers, facts, count - 1)

    // So all of these facts follow from ones that can be trusted.
    start_follows(rules, facts, count, count - 1)

    prove every _, relation in language.relations {
      if relation.is_unique and has_rules(relation.name, rules) { has_one_answer(relation, later) }
    } by {
      one_answer_is_kept(language, theory, rules, nevers, relation, earlier, later)
    }

    prove every each in nevers {
      if has_rules(each.first.relation, rules) and has_rules(each.second.relation, rules) {
        is_true(each, later)
      }
    } by {
      a_never_is_kept(language, theory, rules, nevers, each, earlier, later)
    }
  }
}

proof fn start_follows(rules: [Rule], facts: [Term], count: Int, known: Int) {
  require is_derivation(facts, rules),
    0 <= count <= facts.size,
    0 <= known <= facts.size,
    count <= known + 1
  require every rule in rules { rule.conclusion.relation != differs }
  claim all_follow(facts[..count], rules, facts[..known])
}

proof fn a_never_is_kept(
  language: Language,
  theory: Theory,
  rules: [Rule],
  nevers: [Never],
  each: Never,
  earlier: List<Term>,
  later: [Term],
) {
  require theory.stands_for(language, rules, nevers), is_preserved(theory, each)
  require are_trusted(earlier, language, rules, nevers), all_follow(later, rules, earlier)
  require has_rules(each.first.relation, rules), has_rules(each.second.relation, rules)
  claim is_true(each, later)
}

proof fn one_answer_is_kept(
  language: Language,
  theory: Theory,
  rules: [Rule],
  nevers: [Never],
  relation: Relation,
  earlier: List<Term>,
  later: [Term],
) {
  require declaration_checks_pass(language, theory, rules, nevers)
  require are_trusted(earlier, language, rules, nevers), all_follow(later, rules, earlier)
  require language.relations.get(relation.name) == relation
  require relation.is_unique, has_rules(relation.name, rules)
  claim has_one_answer(relation, later)

  own = rules_of(relation, rules)
  only_one_rule_applies(language, theory, relation, own, earlier)
  prove every rule in own { gives_one_answer(relation, rule, earlier) } by {
    one_rule_gives_one_answer(language, relation, rule, earlier)
  }

  prove every a: Term, b: Term {
    if holds(a, later) and holds(b, later) and ask_the_same(relation, a, b) { a == b }
  } by {
    prove follows(a, own, earlier) and follows(b, own, earlier)
  }
}
