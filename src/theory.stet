// Tells when premises can't all hold, supposing that every `unique` and `never` is true.
import ./choices { Choice, choice_of, chosen, two_choices_make_one, variable_list }
import ./clauses { Clause }
import ./generations { are_before, is_before }
import ./language { Language, differs }
import ./matching { match_together }
import ./meaning {
  all_hold, are_trusted, follows, has_rules, holds, never_both_hold, uniques_are_true,
}
import ./rules { Never, Rule }
import ./terms { Term }
import ./unify { may_unify, unify }

part theory_lemmas

pub type Theory {
  language: Language,
  clauses: Map<Text, List<Clause>>,  // A relation with no rules has no entry.
  nevers: List<(Term, Term)>,
}
  claim every _, own in @clauses {
    every clause in own { clause.is_original() }
  }

pub spec fn Theory.gives(self, fact: Term, facts: [Term]) -> Bool {
  fact is :construct(relation, _)
    and @clauses.get(relation) is some(own)
    and any clause in own { clause.gives(fact, facts) }
}

spec fn Theory.defines(self, fact: Term) -> Bool {
  fact is :construct(relation, _) and @clauses.has(relation)
}

// The facts obey every declaration, and a relation with rules has only those that its rules give.
pub spec fn Theory.trusts(self, facts: [Term]) -> Bool {
  uniques_are_true(@language, facts)
    and every pair in @nevers { never_both_hold(pair.0, pair.1, facts) }
    and every fact: Term {
      if holds(fact, facts) and @defines(fact) { @gives(fact, facts) }
    }
}

pub spec fn Theory.stands_for(self, language: Language, rules: [Rule], nevers: [Never]) -> Bool {
  every facts: List<Term> {
    if are_trusted(facts, language, rules, nevers) { @trusts(facts) }
  }
    and every fact: Term, facts: List<Term> {
      if follows(fact, rules, facts) { @gives(fact, facts) }
    }
}

pub spec fn Theory.allows(self, premises: [Term], choice: Choice, facts: [Term]) -> Bool {
  @trusts(facts) and all_hold(premises, choice, facts)
}

pub fn Theory.new(language: Language, rules: [Rule], nevers: [Never]) -> Theory {
  proved require every rule in rules { rule.is_original() }
  claim result.stands_for(language, rules, nevers)

  pairs = nevers.map(each => (each.first.as_term(), each.second.as_term()))
  Theory { language, clauses: clauses_by_relation(rules), nevers: pairs }
}

spec fn files(clauses: Map<Text, List<Clause>>, rules: [Rule]) -> Bool {
  every relation, _ in clauses { has_rules(relation, rules) } and every rule in rules {
    clauses.get(rule.conclusion.relation) is some(own)
      and any clause in own { clause.stands_for(rule) }
  }
}

fn clauses_by_relation(rules: [Rule]) -> Map<Text, List<Clause>> {
  proved require every rule in rules { rule.is_original() }
  claim files(result, rules)
  claim every _, own in result {
    every clause in own { clause.is_original() }
  }

  var clauses = Map<Text, List<Clause>>()
  for at, rule in rules {
    invariant files(clauses, rules[..at])

    clauses.get_or_insert(rule.conclusion.relation, []).push(Clause.of(rule))
  }

  clauses
}

// Whether the premises keep their rules apart. Rules are copied into generations from `fresh` on.
pub fn Theory.refutes(self, take premises: List<Term>, fresh: Size) -> Bool {
  proved require are_before(fresh, premises)
  claim if premises.any(denies_itself) { result }
  claim every choice: Choice, facts: List<Term> {
    if result { not @allows(premises, choice, facts) }
  }

  merged = @without_clash(premises, fresh) else return true
  merged.any(premise => @each_rule_clashes(premise, merged, fresh))
}

// Goes one level into `premise`.
fn Theory.each_rule_clashes(self, premise: Term, premises: [Term], fresh: Size) -> Bool {
  proved require are_before(fresh, premises) and premises.has(premise)
  claim every choice: Choice, facts: List<Term> {
    if result { not @allows(premises, choice, facts) }
  }

  clauses = @clauses_for(premise) else return false
  clauses.all(clause => @rules_out(clause, premise, premises, fresh))
}

// Whether the clause doesn't fit `premise`, or leads to a clash once it's matched.
fn Theory.rules_out(self, clause: Clause, premise: Term, premises: [Term], fresh: Size) -> Bool {
  proved require clause.is_original() and is_before(fresh, premise) and are_before(fresh, premises)
  claim every choice: Choice, facts: List<Term> {
    if result and @allows(premises, choice, facts) {
      not clause.gives(chosen(premise, choice), facts)
    }
  }

  unifier = clause.fit(premise, fresh) else return true
  together = unifier.apply_all(premises) + unifier.apply_all(clause.premises_in(fresh))
  @without_clash(together, fresh + 1) is none
}

// Gives the premises with one answer to each question, or none if they clash.
fn Theory.without_clash(self, take premises: List<Term>, fresh: Size) -> List<Term>? {
  proved require are_before(fresh, premises)
  claim if result is some(merged) {
    are_before(fresh, merged) and not premises.any(denies_itself)
  }

  claim every choice: Choice, facts: List<Term> {
    if @allows(premises, choice, facts) {
      result is some(merged) and all_hold(merged, choice, facts)
    }
  }

  merged = try @with_answers_merged(premises)

  // The quickest tests go first.
  is_clash = merged.any(denies_itself)
    or @include_a_never(merged)
    or merged.any(premise => @nothing_resembles(premise))
    or merged.any(premise => @nothing_fits(premise, fresh))
  if is_clash { none } else { merged }
}

fn Theory.with_answers_merged(self, take premises: List<Term>) -> List<Term>? {
  claim if result is some(merged) and (old premises).any(denies_itself) {
    merged.any(denies_itself)
  }

  claim every fresh: Int {
    if result is some(merged) and are_before(fresh, old premises) { are_before(fresh, merged) }
  }

  claim every choice: Choice, facts: List<Term> {
    if @allows(old premises, choice, facts) {
      result is some(merged) and all_hold(merged, choice, facts)
    }
  }

  while @find_same_question(premises) is some((earlier, later)) {
    invariant if (old premises).any(denies_itself) { premises.any(denies_itself) }
    invariant every fresh: Int {
      if are_before(fresh, old premises) { are_before(fresh, premises) }
    }

    invariant every choice: Choice, facts: List<Term> {
      if @allows(old premises, choice, facts) { all_hold(premises, choice, facts) }
    }

    unifier = try unify(premises[earlier], premises[later])
    premises.remove(later)
    premises = unifier.apply_all(premises)
  }

  premises
}

spec fn Theory.must_be_equal(self, a: Term, b: Term) -> Bool {
  every choice: Choice, facts: List<Term> {
    if @trusts(facts) and holds(chosen(a, choice), facts) and holds(chosen(b, choice), facts) {
      chosen(a, choice) == chosen(b, choice)
    }
  }
}

fn Theory.find_same_question(self, premises: [Term]) -> (Size, Size)? {
  claim if result is some((earlier, later)) {
    earlier < later < premises.size and @must_be_equal(premises[earlier], premises[later])
  }

  for later, premise in premises {
    for earlier, other in premises[..later] {
      if @ask_for_one_answer(other, premise) { return (earlier, later) }
    }
  }

  none
}

// Whether both judgments are of one unique relation, and have identical inputs.
fn Theory.ask_for_one_answer(self, a: Term, b: Term) -> Bool {
  claim if result { @must_be_equal(a, b) }

  :construct(name, terms) = a else return false
  :construct(other_name, other_terms) = b else return false
  if name != other_name { return false }
  relation = @language.relations.get(name) else return false
  for at, position in relation.positions {
    if position.mode is :input and terms.get(at) != other_terms.get(at) { return false }
  }

  relation.is_unique
}

pub fn denies_itself(premise: Term) -> Bool {
  premise is :construct(name, [left, right]) and name == differs and left == right
}

// Finds most of what `nothing_fits` does, without copying a term.
fn Theory.nothing_resembles(self, premise: Term) -> Bool {
  claim every choice: Choice, facts: List<Term> {
    if result and @trusts(facts) { not holds(chosen(premise, choice), facts) }
  }

  clauses = @clauses_for(premise) else return false
  not clauses.any(clause => may_unify(clause.conclusion, premise))
}

fn Theory.nothing_fits(self, premise: Term, fresh: Size) -> Bool {
  proved require is_before(fresh, premise)
  claim every choice: Choice, facts: List<Term> {
    if result and @trusts(facts) { not holds(chosen(premise, choice), facts) }
  }

  clauses = @clauses_for(premise) else return false
  clauses.all(clause => clause.fit(premise, fresh) is none)
}

fn Theory.include_a_never(self, premises: [Term]) -> Bool {
  claim every choice: Choice, facts: List<Term> {
    if result { not @allows(premises, choice, facts) }
  } by {
    prove every pair in @nevers { no_case_holds(pair, choice, facts) or not @trusts(facts) } by {
      a_never_holds_of_each_case(pair, choice, facts)
    }
  }

  @nevers.any(pair => premises.any(a => {
    may_unify(pair.0, a) and premises.any(b => may_unify(pair.1, b) and match_together(pair, a, b))
  }))
}

// The rules of the judgment's relation, in the order of the file, if it has any.
pub fn Theory.clauses_for(self, judgment: Term) -> [Clause]? {
  claim if result is some(own) {
    every clause in own { clause.is_original() }
  }

  claim every choice: Choice, facts: List<Term> {
    if judgment is :construct(_, _) and @gives(chosen(judgment, choice), facts) {
      result is some(own) and any clause in own { clause.gives(chosen(judgment, choice), facts) }
    }
  }

  claim every choice: Choice, facts: List<Term> {
    if result is not none and @trusts(facts) and holds(chosen(judgment, choice), facts) {
      @gives(chosen(judgment, choice), facts)
    }
  }

  :construct(relation, _) = judgment else return none
  try @clauses.get(relation)
}
