// Finds the most general term that matches two patterns, by Robinson's algorithm.
import ./choices { Choice, agree, choice_of, chosen, is_instance, variable_list }
import ./generations { are_before, is_before }
import ./meaning { all_hold }
import ./terms { Term, Variable, occurs }

part unify_lemmas

pub data Binding { variable: Variable, term: Term }

// Applying `bindings` to either pattern, one after another, gives `instance`.
pub data Unifier { bindings: List<Binding>, instance: Term }

spec fn bound(term: Term, binding: Binding) -> Term {
  match term {
    :variable(variable) => if variable == binding.variable { binding.term } else { term }
    :construct(name, parts) => :construct(name, parts.map(part => bound(part, binding)))
  }
}

spec fn all_bound(term: Term, bindings: [Binding]) -> Term {
  last = bindings.last() else return term
  bound(all_bound(term, bindings[..bindings.size - 1]), last)
}

pub spec fn obeys(choice: Choice, bindings: [Binding]) -> Bool {
  every binding in bindings { agree(:variable(binding.variable), binding.term, choice) }
}

pub spec fn Unifier.stays_before(self, generation: Int) -> Bool {
  every binding in @bindings { is_before(generation, binding.term) }
}

pub fn unify(a: Term, b: Term) -> Unifier? {
  // The instance matches both patterns.
  claim if result is some(found) {
    found.instance == all_bound(a, found.bindings)
      and found.instance == all_bound(b, found.bindings)
  }

  claim if result is some(found) {
    is_instance(found.instance, a) and is_instance(found.instance, b)
  }

  claim if result is some(found) { agree(a, b, as_choice(found.bindings)) }

  // If any term matches both, an instance is found, and that term matches it too.
  claim every choice: Choice {
    if agree(a, b, choice) { result is some(found) and agree(found.instance, a, choice) }
  }

  // No binding is made unless the patterns force it.
  claim every choice: Choice {
    if agree(a, b, choice) and result is some(found) { obeys(choice, found.bindings) }
  }

  // No binding brings in a variable of a later generation.
  claim every generation: Int {
    if result is some(found) and is_before(generation, a) and is_before(generation, b) {
      found.stays_before(generation)
    }
  }

  claim terminates

  var left = copy a, right = copy b, bindings = List<Binding>()
  spec var unbound = variable_list(a) + variable_list(b)
  loop {
    decreases unbound.size
    invariant every each: Variable {
      if occurs(each, left) or occurs(each, right) { unbound.has(each) }
    }

    invariant every each in unbound { occurs(each, a) or occurs(each, b) }
    invariant left == all_bound(a, bindings) and right == all_bound(b, bindings)
    invariant every choice: Choice {
      if agree(a, b, choice) { agree(left, a, choice) and agree(right, a, choice) }
    }

    match first_difference(left, right) {
      :same => {
        // One choice turns the first pattern into the instance.
        proof bindings_are_a_choice(a, bindings)

        // The same choice does that for the second.
        proof bindings_are_a_choice(b, bindings)
        return Unifier { bindings, instance: left }
      }
      :clash => return none
      :needs(binding) => {
        // The binding loses no term that matches both patterns.
        prove every choice: Choice {
          if agree(a, b, choice) {
            agree(bound(left, binding), a, choice) and agree(bound(right, binding), a, choice)
          }
        } by {
          // The same holds of both sides.
          needed_binding_changes_nothing(left, binding, choice)
          needed_binding_changes_nothing(right, binding, choice)
        }

        spec unbound = unbound.filter(each => each != binding.variable)

        // Its variable is gone from both sides for good, which is why the loop ends.
        prove every each: Variable {
          if occurs(each, bound(left, binding)) or occurs(each, bound(right, binding)) {
            unbound.has(each)
          }
        } by {
          // The same holds of both sides.
          binding_removes_its_variable(left, binding, each)
          binding_removes_its_variable(right, binding, each)
        }

        left = binding.apply(left)
        right = binding.apply(right)
        bindings.push(binding)
      }
    }
  }
}

// A quick test that copies nothing. It takes each use of a variable as any term.
pub fn may_unify(a: Term, b: Term) -> Bool {
  claim every of_a: Choice, of_b: Choice {
    if chosen(a, of_a) == chosen(b, of_b) { result }
  }

  :construct(name, parts) = a else return true
  :construct(other_name, other_parts) = b else return true
  if name != other_name or parts.size != other_parts.size { return false }
  for at, part in parts {
    if not may_unify(part, other_parts[at]) { return false }
  }

  true
}

pub fn Unifier.apply_all(self, terms: [Term]) -> List<Term> {
  claim result == terms.map(term => chosen(term, as_choice(@bindings)))
  claim every choice: Choice, facts: List<Term> {
    if obeys(choice, @bindings) and all_hold(terms, choice, facts) {
      all_hold(result, choice, facts)
    }
  }

  claim every generation: Int {
    if @stays_before(generation) and are_before(generation, terms) {
      are_before(generation, result)
    }
  }

  terms.map(term => @apply(term))
}

pub fn Unifier.apply(self, term: Term) -> Term {
  claim result == all_bound(term, @bindings)
  claim every choice: Choice {
    if obeys(choice, @bindings) { agree(result, term, choice) }
  } by {
    needed_bindings_change_nothing(term, @bindings, choice)
  }

  claim result == chosen(term, as_choice(@bindings)) by { bindings_are_a_choice(term, @bindings) }
  claim every generation: Int {
    if @stays_before(generation) and is_before(generation, term) { is_before(generation, result) }
  } by {
    bindings_bring_nothing_later(term, @bindings, generation)
  }

  var applied = copy term
  for binding in @bindings {
    proof binding_leaves_other_terms(applied, binding)
    if mentions(applied, binding.variable) { applied = binding.apply(applied) }
  }

  applied
}

fn Binding.apply(self, term: Term) -> Term {
  claim result == bound(term, self)

  match term {
    :variable(variable) => if variable == @variable { copy @term } else { term }
    :construct(name, parts) => :construct(name, parts.map(part => @apply(part)))
  }
}

type Difference = same | clash | needs(Binding)

spec fn Difference.allows(self, choice: Choice) -> Bool {
  match self {
    :same => true
    :clash => false
    :needs(binding) => agree(:variable(binding.variable), binding.term, choice)
  }
}

// The binding takes one variable out of the two terms, and brings no new one in.
spec fn makes_progress(binding: Binding, a: Term, b: Term) -> Bool {
  (occurs(binding.variable, a) or occurs(binding.variable, b))
    and not occurs(binding.variable, binding.term)
    and every each: Variable {
      if occurs(each, binding.term) { occurs(each, a) or occurs(each, b) }
    }
}

fn first_difference(a: Term, b: Term) -> Difference {
  claim if result is :needs(binding) { makes_progress(binding, a, b) }
  claim if result is :same { a == b }
  claim every choice: Choice {
    if agree(a, b, choice) { result.allows(choice) }
  }

  match a {
    :variable(variable) => equate(variable, b)
    :construct(name, parts) => match b {
      :variable(variable) => equate(variable, a)
      :construct(other_name, other_parts) => {
        if name != other_name or parts.size != other_parts.size { return :clash }
        for at, part in parts {
          difference = first_difference(part, other_parts[at])
          if difference is not :same { return difference }
        }

        :same
      }
    }
  }
}

fn equate(variable: Variable, term: Term) -> Difference {
  claim if result is :needs(binding) { makes_progress(binding, :variable(variable), term) }
  claim if result is :same { term == :variable(variable) }
  claim every choice: Choice {
    if agree(:variable(variable), term, choice) { result.allows(choice) }
  } by {
    term_outgrows_its_variable(term, variable, choice)
  }

  if term is :variable(other) and other == variable { return :same }
  if mentions(term, variable) { :clash } else { :needs(Binding { variable, term }) }
}

fn mentions(term: Term, variable: Variable) -> Bool {
  claim result == occurs(variable, term)

  match term {
    :variable(other) => other == variable
    :construct(_, parts) => parts.any(part => mentions(part, variable))
  }
}
