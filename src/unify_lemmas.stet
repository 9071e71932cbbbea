// The inductions behind the claims in unify.stet.
part of unify

proof fn needed_binding_changes_nothing(term: Term, binding: Binding, choice: Choice) {
  require agree(:variable(binding.variable), binding.term, choice)
  claim agree(bound(term, binding), term, choice)

  if term is :construct(_, parts) {
    prove every part in parts { agree(bound(part, binding), part, choice) } by {
      needed_binding_changes_nothing(part, binding, choice)
    }
  }
}

proof fn needed_bindings_change_nothing(term: Term, bindings: [Binding], choice: Choice) {
  require obeys(choice, bindings)
  claim agree(all_bound(term, bindings), term, choice)

  if bindings.last() is some(last) {
    earlier = bindings[..bindings.size - 1]
    needed_bindings_change_nothing(term, earlier, choice)
    needed_binding_changes_nothing(all_bound(term, earlier), last, choice)
  }
}

proof fn bindings_give_an_instance(term: Term, bindings: [Binding]) {
  claim is_instance(all_bound(term, bindings), term)

  if bindings.last() is some(last) {
    earlier = bindings[..bindings.size - 1]
    middle = all_bound(term, earlier)
    bindings_give_an_instance(term, earlier)
    binding_is_a_choice(middle, last)
    instance_of_instance(bound(middle, last), middle, term)
  } else {
    choosing_nothing_changes_nothing(term)
  }
}

proof fn binding_is_a_choice(term: Term, binding: Binding) {
  claim bound(term, binding)
    == chosen(term, SpecMap<Variable, Term>().with_entry(binding.variable, binding.term))
}

proof fn choosing_nothing_changes_nothing(term: Term) {
  claim chosen(term, SpecMap<Variable, Term>()) == term
}

spec fn weight(term: Term) -> Int {
  claim result >= 1

  match term {
    :variable(_) => 1
    :construct(_, parts) => 1 + parts.sum(part => weight(part))
  }
}

// So a variable can never equal a construct that it's inside.
proof fn term_outgrows_its_variable(term: Term, variable: Variable, choice: Choice) {
  claim if term is :construct(_, _) and occurs(variable, term) {
    weight(chosen(term, choice)) > weight(chosen(:variable(variable), choice))
  }

  if term is :construct(_, parts) and parts.find_where(part => occurs(variable, part)) is some(at) {
    term_outgrows_its_variable(parts[at], variable, choice)
  }
}

proof fn binding_removes_its_variable(term: Term, binding: Binding, variable: Variable) {
  claim if occurs(variable, bound(term, binding)) {
    occurs(variable, binding.term) or (occurs(variable, term) and variable != binding.variable)
  }

  if term is :construct(_, parts)
      and parts.find_where(part => occurs(variable, bound(part, binding))) is some(at) {
    binding_removes_its_variable(parts[at], binding, variable)
  }
}
