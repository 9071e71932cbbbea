// What rules derive, and what it means for a declaration to be true. Only claims use these.
// `facts` is always some of the judgments that hold, written as terms.
import ./choices { Choice, chosen }
import ./language { Language, Relation, differs }
import ./rules { Judgment, Never, Rule, term_of }
import ./terms { Term }

pub spec fn holds(judgment: Term, facts: [Term]) -> Bool {
  if judgment is :construct(name, [left, right]) and name == differs { return left != right }
  facts.has(judgment)
}

pub spec fn all_hold(judgments: [Term], choice: Choice, facts: [Term]) -> Bool {
  every judgment in judgments { holds(chosen(judgment, choice), facts) }
}

pub spec fn filled_in(judgment: Judgment, choice: Choice) -> Term {
  chosen(term_of(judgment), choice)
}

pub spec fn applies(rule: Rule, choice: Choice, facts: [Term]) -> Bool {
  every premise in rule.premises { holds(filled_in(premise, choice), facts) }
}

pub spec fn concludes(rule: Rule, fact: Term, facts: [Term]) -> Bool {
  any choice: Choice {
    applies(rule, choice, facts) and filled_in(rule.conclusion, choice) == fact
  }
}

pub spec fn follows(fact: Term, rules: [Rule], facts: [Term]) -> Bool {
  any rule in rules { concludes(rule, fact, facts) }
}

pub spec fn has_rules(relation: Str, rules: [Rule]) -> Bool {
  any rule in rules { rule.conclusion.relation == relation }
}

// A relation with no rules is defined elsewhere, so any fact about it may be given.
pub spec fn is_backed(fact: Term, rules: [Rule], facts: [Term]) -> Bool {
  :construct(relation, _) = fact else return true
  follows(fact, rules, facts) or not has_rules(relation, rules)
}

// Both judgments are of this relation, and have identical inputs.
pub spec fn ask_the_same(relation: Relation, a: Term, b: Term) -> Bool {
  a is :construct(name, terms)
    and b is :construct(other_name, other_terms)
    and name == relation.name
    and other_name == relation.name
    and every at, position in relation.positions {
      position.mode is :output or terms.get(at) == other_terms.get(at)
    }
}

pub spec fn has_one_answer(relation: Relation, facts: [Term]) -> Bool {
  every a: Term, b: Term {
    if holds(a, facts) and holds(b, facts) and ask_the_same(relation, a, b) { a == b }
  }
}

pub spec fn gives_one_answer(relation: Relation, rule: Rule, facts: [Term]) -> Bool {
  every a: Term, b: Term {
    if concludes(rule, a, facts) and concludes(rule, b, facts) and ask_the_same(relation, a, b) {
      a == b
    }
  }
}

pub spec fn compete(relation: Relation, one: Rule, other: Rule, facts: [Term]) -> Bool {
  any a: Term, b: Term {
    concludes(one, a, facts) and concludes(other, b, facts) and ask_the_same(relation, a, b)
  }
}

pub spec fn no_two_apply(relation: Relation, rules: [Rule], facts: [Term]) -> Bool {
  every later in 0..rules.size {
    every earlier in 0..later { not compete(relation, rules[earlier], rules[later], facts) }
  }
}

pub spec fn uniques_are_true(language: Language, facts: [Term]) -> Bool {
  every _, relation in language.relations {
    if relation.is_unique { has_one_answer(relation, facts) }
  }
}

pub spec fn never_both_hold(first: Term, second: Term, facts: [Term]) -> Bool {
  every choice: Choice {
    not (holds(chosen(first, choice), facts) and holds(chosen(second, choice), facts))
  }
}

pub spec fn is_true(declared: Never, facts: [Term]) -> Bool {
  never_both_hold(term_of(declared.first), term_of(declared.second), facts)
}

// What the checks assume of the facts that premises are drawn from.
pub spec fn are_trusted(facts: [Term], language: Language, rules: [Rule], nevers: [Never]) -> Bool {
  uniques_are_true(language, facts)
    and every declared in nevers { is_true(declared, facts) }
    and every fact: Term {
      if holds(fact, facts) { is_backed(fact, rules, facts) }
    }
}
