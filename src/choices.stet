// What it means to choose terms for variables, and so to give an instance of a pattern. Only claims
// and proofs use these.
import ./terms { Term, Variable, occurs }

// A choice of a term for each of some variables.
pub type Choice = SpecMap<Variable, Term>

pub spec fn chosen(term: Term, choice: Choice) -> Term {
  match term {
    :variable(variable) => choice.get(variable) else term
    :construct(name, parts) => :construct(name, parts.map(part => chosen(part, choice)))
  }
}

pub spec fn agree(a: Term, b: Term, choice: Choice) -> Bool {
  chosen(a, choice) == chosen(b, choice)
}

pub spec fn is_instance(term: Term, pattern: Term) -> Bool {
  any choice: Choice { chosen(pattern, choice) == term }
}

pub spec fn variable_list(term: Term) -> List<Variable> {
  claim every each: Variable { result.has(each) == occurs(each, term) }

  match term {
    :variable(variable) => [variable]
    :construct(_, parts) => parts.flat_map(part => variable_list(part))
  }
}

pub spec fn choice_of(variables: [Variable], value: fn(Variable) -> Term) -> Choice {
  claim every each: Variable {
    result.get(each) == if variables.has(each) { some(value(each)) } else { none }
  }

  last = variables.last() else return SpecMap<Variable, Term>()
  choice_of(variables[..variables.size - 1], value).with_entry(last, value(last))
}

pub proof fn instance_of_instance(term: Term, middle: Term, pattern: Term) {
  require is_instance(term, middle), is_instance(middle, pattern)
  claim is_instance(term, pattern)

  prove every first: Choice, second: Choice {
    is_instance(chosen(chosen(pattern, first), second), pattern)
  } by {
    both = choice_of(variable_list(pattern), each => chosen(chosen(:variable(each), first), second))
    two_choices_make_one(pattern, first, second, both)
  }
}

pub proof fn two_choices_make_one(term: Term, first: Choice, second: Choice, both: Choice) {
  require every each: Variable {
    if occurs(each, term) {
      both.get(each) == chosen(chosen(:variable(each), first), second)
    }
  }

  claim chosen(term, both) == chosen(chosen(term, first), second)

  if term is :construct(_, parts) {
    prove every part in parts { chosen(part, both) == chosen(chosen(part, first), second) } by {
      two_choices_make_one(part, first, second, both)
    }
  }
}
