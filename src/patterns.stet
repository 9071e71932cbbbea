// What a rule accepts at an input of its conclusion, as far as coverage looks.
import ./language { differs }
import ./rules { Rule }
import ./terms { Term }

// A variable accepts any term but the constants that its rule shuts out.
pub type Pattern = any_but(List<Text>) | construct(Text, List<Pattern>)

// Takes a term of the rule's conclusion.
pub fn Pattern.new(rule: Rule, written: Term) -> Pattern {
  match written {
    :variable(_) => :any_but(constants_shut_out(rule, written))
    :construct(name, parts) => :construct(name, parts.map(part => Pattern(rule, part)))
  }
}

fn constants_shut_out(rule: Rule, variable: Term) -> List<Text> {
  rule.premises.filter_map(premise => {
    if premise.relation != differs { return none }
    [left, right] = premise.arguments else panic("an inequality has two sides")
    if left.term == variable and right.term is :construct(name, []) { return some(copy name) }
    if right.term == variable and left.term is :construct(name, []) { return some(copy name) }
    none
  })
}

pub fn Pattern.accepts_all(self) -> Bool { self is :any_but([]) }

pub fn Pattern.accepts(self, construct: Str) -> Bool {
  match self {
    :any_but(shut_out) => not shut_out.has(construct)
    :construct(name, _) => name == construct
  }
}

pub fn Pattern.shuts_any_out(self) -> Bool {
  match self {
    :any_but(shut_out) => not shut_out.is_empty()
    :construct(_, parts) => parts.any(part => part.shuts_any_out())
  }
}

// The patterns for the `count` parts of a construct that this one accepts.
pub fn Pattern.parts(self, count: Size) -> List<Pattern> {
  match self {
    :any_but(_) => List.filled(count, Pattern.any_but([]))
    :construct(_, parts) => parts
  }
}
