// A variable is identified by its rule's number and its name. Each `_` is a variable of its own, so
// it also has its offset in the source. To use a rule more than once, it's copied into later
// generations.
pub data Variable { rule: Size, name: Text, blank_at: Size? = none, generation: Size = 0 }

pub type Term = variable(Variable) | construct(Text, List<Term>)

// Stands for any term, in a report.
pub fn blank() -> Term { :construct("_", []) }

pub spec fn occurs(variable: Variable, term: Term) -> Bool {
  match term {
    :variable(other) => other == variable
    :construct(_, parts) => any part in parts { occurs(variable, part) }
  }
}

pub spec fn has_no_variables(term: Term) -> Bool {
  every variable: Variable { not occurs(variable, term) }
}

// Each construct in the term is one of `named`.
pub spec fn Term.names_only(self, named: SpecSet<Text>) -> Bool {
  :construct(name, parts) = self else return true
  named.has(name) and every part in parts { part.names_only(named) }
}

pub spec fn use_count(variable: Variable, term: Term) -> Int {
  match term {
    :variable(other) => if other == variable { 1 } else { 0 }
    :construct(_, parts) => parts.sum(part => use_count(variable, part))
  }
}

// Lists the variables from left to right, once for each use.
pub fn Term.variables(self) -> List<Variable> {
  claim every variable: Variable { result.has(variable) == occurs(variable, self) }
  claim every variable: Variable { result.count_of(variable) == use_count(variable, self) }

  match self {
    :variable(variable) => [variable]
    :construct(_, parts) => parts.flat_map(part => part.variables())
  }
}

pub fn Term.is_ground(self) -> Bool {
  claim result == has_no_variables(self)

  @variables().is_empty()
}

// The construct that it starts with, unless it's a variable.
pub fn Term.head(self) -> Text? {
  :construct(name, _) = self else return none
  name
}

pub fn Term.starts_with(self, construct: Str) -> Bool {
  self is :construct(name, _) and name == construct
}

pub Term is Shown {
  fn text(self) -> Text {
    match self {
      :variable(variable) => variable.name
      :construct(name, []) => name
      :construct(name, parts) => "({name} {parts.map(part => part.text()).join(" ")})"
    }
  }
}
