// Tells when premises can't all hold, supposing that every `unique` and `never` is true.
import ./clauses { Clause }
import ./instances { match_together }
import ./language { Language, differs }
import ./rules { Exclusion, Rule }
import ./terms { Term }
import ./unify { may_unify, unify }

pub type Theory {
  language: Language,
  clauses: Map<Text, List<Clause>>,  // A relation with no rules has no entry.
  excluded: List<(Term, Term)>,
}

pub fn Theory.new(language: Language, rules: [Rule], exclusions: [Exclusion]) -> Theory {
  var clauses = Map<Text, List<Clause>>()
  for rule in rules {
    clauses.get_or_insert(rule.conclusion.relation, []).push(Clause.of(rule))
  }

  excluded = exclusions.map(each => (each.first.as_term(), each.second.as_term()))
  Theory { language, clauses, excluded }
}

// The premises' variables are all of generations before `fresh`.
pub fn Theory.refutes(self, take premises: List<Term>, fresh: Size) -> Bool {
  merged = @without_clash(premises, fresh) else return true
  merged.any(premise => @each_rule_clashes(premise, merged, fresh))
}

// Goes one level into `premise`, which is among `premises`.
fn Theory.each_rule_clashes(self, premise: Term, premises: [Term], fresh: Size) -> Bool {
  clauses = @clauses_for(premise) else return false
  clauses.all(clause => @rules_out(clause, premise, premises, fresh))
}

// Whether the clause doesn't fit `premise`, or leads to a clash once it's matched.
fn Theory.rules_out(self, clause: Clause, premise: Term, premises: [Term], fresh: Size) -> Bool {
  unifier = clause.fit(premise, fresh) else return true
  together = unifier.apply_all(premises) + unifier.apply_all(clause.premises_in(fresh))
  @without_clash(together, fresh + 1) is none
}

// Gives the premises with one answer to each question, or none if they clash.
fn Theory.without_clash(self, take premises: List<Term>, fresh: Size) -> List<Term>? {
  merged = try @with_answers_merged(premises)

  // The quickest tests go first.
  is_clash = merged.any(denies_itself)
    or @include_excluded_pair(merged)
    or merged.any(premise => @nothing_resembles(premise))
    or merged.any(premise => @nothing_fits(premise, fresh))
  if is_clash { none } else { merged }
}

fn Theory.with_answers_merged(self, take premises: List<Term>) -> List<Term>? {
  while @find_same_question(premises) is some((earlier, later)) {
    unifier = try unify(premises[earlier], premises[later])
    premises.remove(later)
    premises = unifier.apply_all(premises)
  }

  premises
}

fn Theory.find_same_question(self, premises: [Term]) -> (Size, Size)? {
  for later, premise in premises {
    for earlier, other in premises[..later] {
      if @ask_for_one_answer(other, premise) { return (earlier, later) }
    }
  }

  none
}

// Whether both judgments are of one unique relation, and have identical inputs.
fn Theory.ask_for_one_answer(self, a: Term, b: Term) -> Bool {
  :construct(name, terms) = a else return false
  :construct(other_name, other_terms) = b else return false
  if name != other_name { return false }
  relation = @language.relations.get(name) else return false
  for at, position in relation.positions {
    if position.mode is :input and terms.get(at) != other_terms.get(at) { return false }
  }

  relation.is_unique
}

fn denies_itself(premise: Term) -> Bool {
  premise is :construct(name, [left, right]) and name == differs and left == right
}

// Finds most of what `nothing_fits` does, without copying a term.
fn Theory.nothing_resembles(self, premise: Term) -> Bool {
  clauses = @clauses_for(premise) else return false
  not clauses.any(clause => may_unify(clause.conclusion, premise))
}

fn Theory.nothing_fits(self, premise: Term, fresh: Size) -> Bool {
  clauses = @clauses_for(premise) else return false
  clauses.all(clause => clause.fit(premise, fresh) is none)
}

fn Theory.include_excluded_pair(self, premises: [Term]) -> Bool {
  @excluded.any(pair => premises.any(a => {
    may_unify(pair.0, a) and premises.any(b => may_unify(pair.1, b) and match_together(pair, a, b))
  }))
}

// The rules of the judgment's relation, in the order of the file, if it has any.
pub fn Theory.clauses_for(self, judgment: Term) -> [Clause]? {
  :construct(relation, _) = judgment else return none
  try @clauses.get(relation)
}
