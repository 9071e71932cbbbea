// What it means for terms, judgments and rules to be well formed. Only claims use these.
import ./language { Language, differs }
import ./numerals { spells_numeral }
import ./rules { Judgment, Never, Rule, Scope }
import ./terms { Term }

// The kinds of the parts of one of the kind's constructs. It has those that it lists, and with
// `...`, each other numeral as a constant. So does the undeclared kind of a `!=` whose sides give
// it none.
pub spec fn parts_of(language: Language, kind: Str, name: Str) -> [Text]? {
  declared = language.kinds.get(kind) else return if spells_numeral(name) { some([]) } else { none }
  if declared.constructs.has(name) { return (try language.constructs.get(name)).part_kinds }
  if declared.is_open and spells_numeral(name) { some([]) } else { none }
}

// Each construct has the kind that's expected where it stands, and the right number of parts. Each
// named variable stands where its kind in `scope` is expected.
pub spec fn has_kind(language: Language, scope: Scope, term: Term, kind: Str) -> Bool {
  match term {
    :variable(variable) => variable.name == "_" or scope.get(variable.name) == kind
    :construct(name, parts) => parts_of(language, kind, name) is some(part_kinds)
      and parts.size == part_kinds.size
      and every at, part in parts { has_kind(language, scope, part, part_kinds[at]) }
  }
}

pub spec fn compares(language: Language, scope: Scope, judgment: Judgment, kind: Str) -> Bool {
  judgment.arguments.size == 2 and every side in judgment.arguments {
    side.mode is :input and has_kind(language, scope, side.term, kind)
  }
}

// It's a `!=` between two terms of one kind. Or its relation is declared, and each of its positions
// has a term of the right kind, with the right mode.
pub spec fn is_well_formed(language: Language, scope: Scope, judgment: Judgment) -> Bool {
  if judgment.relation == differs {
    return any kind: Text { compares(language, scope, judgment, kind) }
  }

  relation = language.relations.get(judgment.relation) else return false
  judgment.arguments.size == relation.positions.size and every at, position in relation.positions {
    judgment.arguments[at].mode == position.mode
      and has_kind(language, scope, judgment.arguments[at].term, position.kind)
  }
}

pub spec fn is_well_formed_in(language: Language, scope: Scope, rule: Rule) -> Bool {
  is_well_formed(language, scope, rule.conclusion)
    and every premise in rule.premises { is_well_formed(language, scope, premise) }
}

// This holds of each rule that's checked, even if one of its premises was malformed.
pub spec fn fits_language(language: Language, rule: Rule) -> Bool {
  rule.conclusion.relation != differs
    and any scope: Scope { is_well_formed_in(language, scope, rule) }
}

// One choice of kinds for the rule's variables suits all of its judgments.
pub spec fn is_well_formed_rule(language: Language, rule: Rule) -> Bool {
  not rule.has_malformed_premise and any scope: Scope { is_well_formed_in(language, scope, rule) }
}

pub spec fn is_well_formed_never(language: Language, declared: Never) -> Bool {
  any scope: Scope {
    is_well_formed(language, scope, declared.first)
      and is_well_formed(language, scope, declared.second)
  }
}

pub spec fn extends(wider: Scope, scope: Scope) -> Bool {
  every name: Text {
    if scope.has(name) { wider.get(name) == scope.get(name) }
  }
}
