// Copies a term into a later generation, so that it shares no variable with the earlier ones.
import ./choices { Choice, choice_of, chosen }
import ./terms { Term, Variable, occurs }

pub spec fn is_before(generation: Int, term: Term) -> Bool {
  every variable: Variable {
    if occurs(variable, term) { variable.generation < generation }
  }
}

pub spec fn are_before(generation: Int, terms: [Term]) -> Bool {
  every term in terms { is_before(generation, term) }
}

// The choices differ at most in this generation and later ones.
pub spec fn agree_before(generation: Int, one: Choice, other: Choice) -> Bool {
  every term: Term {
    if is_before(generation, term) { chosen(term, one) == chosen(term, other) }
  }
}

pub spec fn copy_of(term: Term, generation: Size) -> Term {
  claim every variable: Variable {
    if occurs(variable, result) { variable.generation == generation }
  }

  match term {
    :variable(variable) => :variable(Variable { ..variable, generation })
    :construct(name, parts) => :construct(name, parts.map(part => copy_of(part, generation)))
  }
}

pub fn in_generation(term: Term, generation: Size) -> Term {
  claim result == copy_of(term, generation)

  match term {
    :variable(variable) => :variable(Variable { ..variable, generation })
    :construct(name, parts) => :construct(name, parts.map(part => in_generation(part, generation)))
  }
}

// Adds to `earlier` a choice for the copies of `variables`, which is what `own` has for them.
pub spec fn joined(
  earlier: Choice,
  own: Choice,
  variables: [Variable],
  generation: Size,
) -> Choice {
  copies = variables.map(each => Variable { ..each, generation })
  later = choice_of(copies, each => chosen(:variable(Variable { ..each, generation: 0 }), own))
  earlier.filter((each, _) => each.generation < generation).union(later)
}

pub proof fn joining_keeps_earlier_terms(
  term: Term,
  earlier: Choice,
  own: Choice,
  variables: [Variable],
  generation: Size,
) {
  require is_before(generation, term)
  claim chosen(term, joined(earlier, own, variables, generation)) == chosen(term, earlier)

  both = joined(earlier, own, variables, generation)
  if term is :construct(_, parts) {
    prove every part in parts { chosen(part, both) == chosen(part, earlier) } by {
      joining_keeps_earlier_terms(part, earlier, own, variables, generation)
    }
  }
}

pub proof fn joining_fills_the_copy(
  term: Term,
  earlier: Choice,
  own: Choice,
  variables: [Variable],
  generation: Size,
) {
  require every each: Variable {
    if occurs(each, term) { each.generation == 0 and variables.has(each) }
  }

  claim chosen(copy_of(term, generation), joined(earlier, own, variables, generation))
    == chosen(term, own)

  both = joined(earlier, own, variables, generation)
  if term is :construct(_, parts) {
    prove every part in parts { chosen(copy_of(part, generation), both) == chosen(part, own) } by {
      joining_fills_the_copy(part, earlier, own, variables, generation)
    }
  }
}
