// Rules, `never`s and their judgments, once they're known to be well formed.
import ./language { Mode }
import ./terms { Term, Variable, occurs }

// The kind of each of a rule's variables, by name.
pub type Scope = Map<Text, Text>

pub data Argument { mode: Mode, term: Term }
pub data Judgment { offset: Size, relation: Text, arguments: List<Argument> }

// The premises are those that count. That's all that were written, unless one was malformed. Then
// it's left out, and so are any that disagree about a variable's kind (see disputes.stet).
pub data Rule {
  offset: Size,
  name: Text,
  premises: List<Judgment>,
  has_malformed_premise: Bool,
  conclusion: Judgment,
}

// Two judgments that are declared never to hold together.
pub data Never { offset: Size, name: Text, first: Judgment, second: Judgment }

pub spec fn Judgment.uses(self, variable: Variable) -> Bool {
  any argument in @arguments { occurs(variable, argument.term) }
}

pub spec fn Judgment.uses_as(self, mode: Mode, variable: Variable) -> Bool {
  any argument in @arguments { argument.mode == mode and occurs(variable, argument.term) }
}

pub spec fn Rule.uses(self, variable: Variable) -> Bool {
  @conclusion.uses(variable) or any premise in @premises { premise.uses(variable) }
}

// It isn't a copy.
pub spec fn Rule.is_original(self) -> Bool {
  every variable: Variable {
    if @uses(variable) { variable.generation == 0 }
  }
}

pub spec fn Never.is_original(self) -> Bool {
  every variable: Variable {
    if @first.uses(variable) or @second.uses(variable) { variable.generation == 0 }
  }
}

pub spec fn share_no_variable(a: Rule, b: Rule) -> Bool {
  every variable: Variable { not (a.uses(variable) and b.uses(variable)) }
}

pub spec fn are_apart(rules: [Rule]) -> Bool {
  every later in 0..rules.size {
    every earlier in 0..later { share_no_variable(rules[earlier], rules[later]) }
  }
}

pub fn Judgment.terms(self, mode: Mode) -> List<Term> {
  claim every variable: Variable {
    (any term in result { occurs(variable, term) }) == @uses_as(mode, variable)
  }

  @arguments.filter(argument => argument.mode == mode).map(argument => argument.term)
}

pub spec fn lists(variables: [Variable], judgment: Judgment, mode: Mode) -> Bool {
  every variable: Variable { variables.has(variable) == judgment.uses_as(mode, variable) }
}

// Lists each variable once, from left to right.
pub fn Judgment.variables(self, mode: Mode) -> List<Variable> {
  claim lists(result, self, mode)

  uses = @terms(mode).flat_map(term => term.variables())
  prove lists(uses, self, mode)  // Without this step, the proof takes a long search.
  Set.of(uses).into_list()
}

pub spec fn term_of(judgment: Judgment) -> Term {
  claim every variable: Variable { occurs(variable, result) == judgment.uses(variable) }

  :construct(judgment.relation, judgment.arguments.map(each => each.term))
}

pub fn Judgment.as_term(self) -> Term {
  claim result == term_of(self)

  :construct(@relation, @arguments.map(each => each.term))
}

pub Judgment is Shown {
  fn text(self) -> Text { @as_term().text() }
}
