// Reports the pairs of rules whose conclusions accept the same inputs, unless their premises keep
// them apart.
import ./choices { Choice, agree, chosen, instance_of_instance, is_instance }
import ./clauses { Clause }
import ./findings { Finding }
import ./generations { is_before }
import ./language { Language, Relation, differs }
import ./meaning { all_hold, applies, ask_the_same, compete, filled_in, no_two_apply }
import ./naming { reads_as_meant, with_distinct_names }
import ./rules { Judgment, Rule, are_apart, share_no_variable, term_of }
import ./terms { Term, Variable, blank, occurs }
import ./theory { Theory, denies_itself }
import ./unify { as_choice, obeys, unify }
import ./well_formed { fits_language }

part overlap_lemmas

// The choice makes the conclusion's inputs equal to those of `terms`, which has one per position.
spec fn takes_inputs(conclusion: Judgment, choice: Choice, terms: [Term]) -> Bool {
  terms.size == conclusion.arguments.size and every at, argument in conclusion.arguments {
    argument.mode is :output or chosen(argument.term, choice) == terms[at]
  }
}

spec fn keeps_inequalities(rule: Rule, choice: Choice) -> Bool {
  every premise in rule.premises {
    if premise.relation == differs and premise.arguments.size == 2 {
      not agree(premise.arguments[0].term, premise.arguments[1].term, choice)
    }
  }
}

// Any premise but an inequality is supposed to hold.
spec fn could_apply(rule: Rule, choice: Choice, terms: [Term]) -> Bool {
  takes_inputs(rule.conclusion, choice, terms) and keeps_inequalities(rule, choice)
}

// Each rule has a choice of its own, so this doesn't depend on what their variables are called.
spec fn could_both_apply(a: Rule, b: Rule) -> Bool {
  any terms: List<Term>, of_a: Choice, of_b: Choice {
    could_apply(a, of_a, terms) and could_apply(b, of_b, terms)
  }
}

// Both rules apply to the same inputs, given some facts that obey every declaration.
spec fn both_apply(theory: Theory, a: Rule, b: Rule) -> Bool {
  any facts: List<Term>, terms: List<Term>, of_a: Choice, of_b: Choice {
    theory.trusts(facts) and applies_at(a, of_a, terms, facts) and applies_at(b, of_b, terms, facts)
  }
}

spec fn applies_at(rule: Rule, choice: Choice, terms: [Term], facts: [Term]) -> Bool {
  takes_inputs(rule.conclusion, choice, terms) and applies(rule, choice, facts)
}

// The term has the conclusion's relation, an instance of its inputs, and `_` for each output.
spec fn matches_conclusion(term: Term, conclusion: Judgment) -> Bool {
  term is :construct(relation, terms)
    and relation == conclusion.relation
    and any choice: Choice { takes_inputs(conclusion, choice, terms) }
    and every at, argument in conclusion.arguments {
      argument.mode is :input or terms.get(at) is some(:construct("_", []))
    }
}

spec fn are_alike(a: Judgment, b: Judgment) -> Bool {
  a.relation == b.relation
    and a.arguments.size == b.arguments.size
    and every at, argument in a.arguments { argument.mode == b.arguments[at].mode }
}

pub spec fn are_of_one_relation(rules: [Rule]) -> Bool {
  every a in rules {
    every b in rules { are_alike(a.conclusion, b.conclusion) }
  }
}

pub spec fn none_overlap(theory: Theory, rules: [Rule]) -> Bool {
  every later in 0..rules.size {
    every earlier in 0..later { not both_apply(theory, rules[earlier], rules[later]) }
  }
}

// Takes the rules of one relation, and reports each pair at its later rule.
pub fn check(theory: Theory, rules: [Rule]) -> List<Finding> {
  proved require are_of_one_relation(rules) and are_apart(rules)
  proved require every rule in rules { rule.is_original() }
  claim if result.is_empty() { none_overlap(theory, rules) }
  claim result.is_empty() or any later in 0..rules.size {
    any earlier in 0..later { could_both_apply(rules[earlier], rules[later]) }
  }

  overlaps_among(theory, rules).map(found => {
    rule = rules[found.later]
    message = "{rules[found.earlier].name} and {rule.name} both match {found.term}"
    Finding { offset: rule.offset, category: :overlap, message }
  })
}

// Two rules, by their places, and the term that's printed for them.
data Overlap { earlier: Size, later: Size, term: Term }

spec fn is_true_of(found: Overlap, rules: [Rule]) -> Bool {
  found.earlier < found.later < rules.size
    and could_both_apply(rules[found.earlier], rules[found.later])
    and matches_conclusion(found.term, rules[found.earlier].conclusion)
    and matches_conclusion(found.term, rules[found.later].conclusion)
    and reads_as_meant(found.term)
}

spec fn has_pair(overlaps: [Overlap], earlier: Int, later: Int) -> Bool {
  any found in overlaps { found.earlier == earlier and found.later == later }
}

fn overlaps_among(theory: Theory, rules: [Rule]) -> List<Overlap> {
  proved require are_of_one_relation(rules) and are_apart(rules)
  proved require every rule in rules { rule.is_original() }
  claim every found in result { is_true_of(found, rules) }
  claim every later in 0..rules.size {
    every earlier in 0..later {
      if both_apply(theory, rules[earlier], rules[later]) { has_pair(result, earlier, later) }
    }
  }

  questions = rules.map(rule => question(rule.conclusion))
  var overlaps = List<Overlap>()
  for later, rule in rules {
    for earlier, other in rules[..later] {
      invariant every j in 0..later {
        every i in 0..j {
          if both_apply(theory, rules[i], rules[j]) { has_pair(overlaps, i, j) }
        }
      }

      // So far, this rule has been compared with those before `other`.
      invariant every i in 0..earlier {
        if both_apply(theory, rules[i], rule) { has_pair(overlaps, i, later) }
      }

      term = shared_term(theory, other, questions[earlier], rule, questions[later]) else continue
      overlaps.push(Overlap { earlier, later, term })
    }
  }

  overlaps
}

fn shared_term(theory: Theory, a: Rule, question_a: Term, b: Rule, question_b: Term) -> Term? {
  proved require is_question(question_a, a.conclusion) and is_question(question_b, b.conclusion)
  proved require are_alike(a.conclusion, b.conclusion) and share_no_variable(a, b)
  proved require a.is_original() and b.is_original()
  claim if both_apply(theory, a, b) { result is not none }
  claim if result is not none { could_both_apply(a, b) }
  claim if result is some(term) {
    matches_conclusion(term, a.conclusion)
      and matches_conclusion(term, b.conclusion)
      and reads_as_meant(term)
  }

  proof one_choice_serves_both(theory, a, question_a, b, question_b)
  prove is_before(1, question_a) and is_before(1, question_b)
  unifier = try unify(question_a, question_b)
  premises = unifier.apply_all(Clause.of(a).premises + Clause.of(b).premises)
  prove every choice: Choice, facts: List<Term> {
    if obeys(choice, unifier.bindings) and applies(a, choice, facts) and applies(b, choice, facts) {
      all_hold(premises, choice, facts)
    }
  }

  proof inequalities_are_kept(a, as_choice(unifier.bindings), premises)
  proof inequalities_are_kept(b, as_choice(unifier.bindings), premises)
  if theory.refutes(premises, fresh: 1) { return none }

  proof both_apply_to_the_answer(a, question_a, b, question_b, as_choice(unifier.bindings))
  term = with_distinct_names(unifier.instance)

  // Naming gave an instance of an instance of each question.
  proof instance_matches_conclusion(term, unifier.instance, question_a, a.conclusion)
  proof instance_matches_conclusion(term, unifier.instance, question_b, b.conclusion)
  term
}

spec fn is_question(term: Term, conclusion: Judgment) -> Bool {
  term is :construct(relation, parts)
    and relation == conclusion.relation
    and parts.size == conclusion.arguments.size
    and every at, argument in conclusion.arguments {
      if argument.mode is :input {
        parts[at] == argument.term
      } else {
        parts[at] is :construct("_", [])
      }
    }
}

// Outputs are left blank, since two rules that give different ones are the worst overlap of all.
fn question(conclusion: Judgment) -> Term {
  claim is_question(result, conclusion)

  parts = conclusion.arguments.map(each => if each.mode is :input { each.term } else { blank() })
  :construct(conclusion.relation, parts)
}
