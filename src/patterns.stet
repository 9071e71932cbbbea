// What a rule accepts at an input of its conclusion, as far as coverage looks.
import ./language { Language, differs }
import ./numerals { spells_numeral }
import ./rules { Rule }
import ./terms { Term, Variable, occurs }
import ./well_formed { fits, fits_language, parts_of }

// The term has no variables, and the rule has a `!=` between it and `variable`, either way round.
spec fn shuts_out(rule: Rule, variable: Term, term: Term) -> Bool {
  (every inner: Variable { not occurs(inner, term) }) and any premise in rule.premises {
    premise.relation == differs
      and any side in premise.arguments { side.term == variable }
      and any side in premise.arguments { side.term == term }
  }
}

// A variable admits any term that the rule doesn't shut out, even if it's repeated.
pub spec fn admits(rule: Rule, written: Term, term: Term) -> Bool {
  :construct(name, written_parts) = written else return not shuts_out(rule, written, term)
  :construct(term_name, parts) = term else return false
  name == term_name
    and written_parts.size == parts.size
    and every at, each in written_parts { admits(rule, each, parts[at]) }
}

// A variable accepts any term but the constants that its rule shuts out.
pub type Pattern = any_but(List<Text>) | construct(Text, List<Pattern>)

pub spec fn Pattern.matches(self, term: Term) -> Bool {
  match self {
    :any_but(shut_out) => not (term is :construct(name, _) and shut_out.has(name))
    :construct(name, patterns) => term is :construct(term_name, parts)
      and name == term_name
      and patterns.size == parts.size
      and every at, each in patterns { each.matches(parts[at]) }
  }
}

pub spec fn Pattern.fits_kind(self, language: Language, kind: Str) -> Bool {
  match self {
    :any_but(shut_out) => every name in shut_out {
      language.constructs.has(name) or spells_numeral(name)
    }
    :construct(name, parts) => parts_of(language, kind, name) is some(part_kinds)
      and parts.size == part_kinds.size
      and every at, part in parts { part.fits_kind(language, part_kinds[at]) }
  }
}

pub spec fn Pattern.names_only(self, named: SpecSet<Text>) -> Bool {
  :construct(name, parts) = self else return true
  named.has(name) and every part in parts { part.names_only(named) }
}

// Takes a term of the rule's conclusion.
pub fn Pattern.new(rule: Rule, written: Term) -> Pattern {
  claim every term: Term { result.matches(term) == admits(rule, written, term) }
  claim every named: SpecSet<Text> {
    if written.names_only(named) { result.names_only(named) }
  }

  claim every language: Language, kind: Text {
    if fits_language(language, rule) and fits(language, written, kind) {
      result.fits_kind(language, kind)
    }
  }

  match written {
    :variable(_) => :any_but(constants_shut_out(rule, written))
    :construct(name, parts) => :construct(name, parts.map(part => Pattern(rule, part)))
  }
}

fn constants_shut_out(rule: Rule, variable: Term) -> List<Text> {
  proved require variable is :variable(_)
  claim every name: Text {
    result.has(name) == shuts_out(rule, variable, :construct(name, []))
  }

  rule.premises.filter_map(premise => {
    if premise.relation != differs { return none }
    [left, right] = premise.arguments else panic("an inequality has two sides")
    if left.term == variable and right.term is :construct(name, []) { return some(copy name) }
    if right.term == variable and left.term is :construct(name, []) { return some(copy name) }
    none
  })
}

pub fn Pattern.accepts_all(self) -> Bool { self is :any_but([]) }

pub fn Pattern.accepts(self, construct: Str) -> Bool {
  match self {
    :any_but(shut_out) => not shut_out.has(construct)
    :construct(name, _) => name == construct
  }
}

pub fn Pattern.shuts_any_out(self) -> Bool {
  match self {
    :any_but(shut_out) => not shut_out.is_empty()
    :construct(_, parts) => parts.any(part => part.shuts_any_out())
  }
}

// The patterns for the `count` parts of a construct that this one accepts.
pub fn Pattern.parts(self, count: Size) -> List<Pattern> {
  match self {
    :any_but(_) => List.filled(count, Pattern.any_but([]))
    :construct(_, parts) => parts
  }
}
