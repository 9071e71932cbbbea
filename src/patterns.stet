// What a rule accepts at an input of its conclusion, as far as coverage looks.
import ./language { Language, differs }
import ./rules { Judgment, Rule, Scope }
import ./terms { Term, Variable, has_no_variables }
import ./well_formed { has_kind, is_well_formed_in, parts_of }

// It's a `!=` between the variable and a term that has no variables, either way round.
spec fn tells_apart(premise: Judgment, variable: Variable, term: Term) -> Bool {
  premise.relation == differs
    and any side in premise.arguments { side.term == :variable(variable) }
    and any side in premise.arguments { side.term == term }
    and has_no_variables(term)
}

// A conclusion's `_` is in no premise.
spec fn shuts_out(rule: Rule, variable: Variable, term: Term) -> Bool {
  variable.name != "_" and any premise in rule.premises { tells_apart(premise, variable, term) }
}

// A variable admits any term that the rule doesn't shut out, even if it's repeated.
pub spec fn admits(rule: Rule, written: Term, term: Term) -> Bool {
  match written {
    :variable(variable) => not shuts_out(rule, variable, term)
    :construct(name, written_parts) => term is :construct(term_name, parts)
      and name == term_name
      and written_parts.size == parts.size
      and every at, each in written_parts { admits(rule, each, parts[at]) }
  }
}

// A term of the kind that a rule can write in full, with no variables.
pub spec fn is_literal(language: Language, term: Term, kind: Str) -> Bool {
  term is :construct(name, parts)
    and parts_of(language, kind, name) is some(part_kinds)
    and parts.size == part_kinds.size
    and every at, part in parts { is_literal(language, part, part_kinds[at]) }
}

proof fn literal_if_no_variables(language: Language, scope: Scope, term: Term, kind: Str) {
  require has_kind(language, scope, term, kind), has_no_variables(term)
  claim is_literal(language, term, kind)

  if term is :construct(name, parts) and parts_of(language, kind, name) is some(part_kinds) {
    prove every at, part in parts { is_literal(language, part, part_kinds[at]) } by {
      literal_if_no_variables(language, scope, part, part_kinds[at])
    }
  }
}

// A variable accepts any term but those that its rule shuts out.
pub type Pattern = any_but(List<Term>) | construct(Text, List<Pattern>)

pub spec fn Pattern.matches(self, term: Term) -> Bool {
  match self {
    :any_but(shut_out) => not shut_out.has(term)
    :construct(name, patterns) => term is :construct(term_name, parts)
      and name == term_name
      and patterns.size == parts.size
      and every at, each in patterns { each.matches(parts[at]) }
  }
}

pub spec fn Pattern.fits_kind(self, language: Language, kind: Str) -> Bool {
  match self {
    :any_but(shut_out) => every term in shut_out { is_literal(language, term, kind) }
    :construct(name, parts) => parts_of(language, kind, name) is some(part_kinds)
      and parts.size == part_kinds.size
      and every at, part in parts { part.fits_kind(language, part_kinds[at]) }
  }
}

pub spec fn Pattern.names_only(self, named: SpecSet<Text>) -> Bool {
  :construct(name, parts) = self else return true
  named.has(name) and every part in parts { part.names_only(named) }
}

// Takes a term of the rule's conclusion.
pub fn Pattern.new(rule: Rule, written: Term) -> Pattern {
  claim every term: Term { result.matches(term) == admits(rule, written, term) }
  claim (result is :any_but(_)) == (written is :variable(_))
  claim every named: SpecSet<Text> {
    if written.names_only(named) { result.names_only(named) }
  }

  claim every language: Language, scope: Scope, kind: Text {
    if is_well_formed_in(language, scope, rule) and has_kind(language, scope, written, kind) {
      result.fits_kind(language, kind)
    }
  }

  match written {
    :variable(variable) => :any_but(terms_shut_out(rule, variable))
    :construct(name, parts) => :construct(name, parts.map(part => Pattern(rule, part)))
  }
}

fn terms_shut_out(rule: Rule, variable: Variable) -> List<Term> {
  claim every term: Term { result.has(term) == shuts_out(rule, variable, term) }
  claim every language: Language, scope: Scope, kind: Text, term: Term {
    if is_well_formed_in(language, scope, rule)
        and scope.get(variable.name) == kind
        and result.has(term) {
      is_literal(language, term, kind)
    }
  } by {
    literal_if_no_variables(language, scope, term, kind)
  }

  if variable.name == "_" { return [] }
  rule.premises.filter_map(premise => term_shut_out(premise, variable))
}

fn term_shut_out(premise: Judgment, variable: Variable) -> Term? {
  claim every term: Term { (result == term) == tells_apart(premise, variable, term) }

  if premise.relation != differs { return none }
  [left, right] = premise.arguments else panic("an inequality has two sides")
  if left.term == :variable(variable) and right.term.is_ground() { return right.term }
  if right.term == :variable(variable) and left.term.is_ground() { return left.term }
  none
}

pub fn Pattern.accepts_all(self) -> Bool { self is :any_but([]) }

pub fn Pattern.accepts(self, term: Term) -> Bool {
  claim result == @matches(term)

  match self {
    :any_but(shut_out) => not shut_out.has(term)
    :construct(name, patterns) => term is :construct(term_name, parts)
      and name == term_name
      and patterns.size == parts.size
      and every at, each in patterns { each.accepts(parts[at]) }
  }
}

// A variable allows every construct, whatever it shuts out.
pub fn Pattern.allows(self, construct: Str) -> Bool {
  :construct(name, _) = self else return true
  name == construct
}

// What it shuts out as a whole, and not in its parts.
pub fn Pattern.shut_out(self) -> [Term] {
  :any_but(terms) = self else return []
  terms
}

pub fn Pattern.shuts_any_out(self) -> Bool {
  match self {
    :any_but(shut_out) => not shut_out.is_empty()
    :construct(_, parts) => parts.any(part => part.shuts_any_out())
  }
}

pub fn Pattern.node_count(self) -> Int {
  :construct(_, parts) = self else return 1
  1 + parts.sum(part => part.node_count())
}

// The patterns for the `count` parts of a construct that this one allows.
pub fn Pattern.parts(self, count: Size) -> List<Pattern> {
  match self {
    :any_but(_) => List.filled(count, Pattern.any_but([]))
    :construct(_, parts) => parts
  }
}
