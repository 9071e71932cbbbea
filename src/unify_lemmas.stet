// The inductions behind the claims in unify.stet.
part of unify

proof fn needed_binding_changes_nothing(term: Term, binding: Binding, choice: Choice) {
  require agree(:variable(binding.variable), binding.term, choice)
  claim agree(bound(term, binding), term, choice)

  if term is :construct(_, parts) {
    prove every part in parts { agree(bound(part, binding), part, choice) } by {
      needed_binding_changes_nothing(part, binding, choice)
    }
  }
}

proof fn needed_bindings_change_nothing(term: Term, bindings: [Binding], choice: Choice) {
  require obeys(choice, bindings)
  claim agree(all_bound(term, bindings), term, choice)

  if bindings.last() is some(last) {
    earlier = bindings[..bindings.size - 1]
    needed_bindings_change_nothing(term, earlier, choice)
    needed_binding_changes_nothing(all_bound(term, earlier), last, choice)
  }
}

// The choice that does at once what the bindings do one after another.
pub spec fn as_choice(bindings: [Binding]) -> Choice {
  choice_of(bindings.map(each => each.variable), each => all_bound(:variable(each), bindings))
}

pub proof fn bindings_are_a_choice(term: Term, bindings: [Binding]) {
  claim chosen(term, as_choice(bindings)) == all_bound(term, bindings)

  match term {
    :variable(variable) => bindings_leave_others(variable, bindings)
    :construct(_, parts) => {
      bindings_go_into_parts(term, bindings)
      prove every part in parts {
        chosen(part, as_choice(bindings)) == all_bound(part, bindings)
      } by {
        bindings_are_a_choice(part, bindings)
      }
    }
  }
}

proof fn bindings_leave_others(variable: Variable, bindings: [Binding]) {
  claim bindings.map(each => each.variable).has(variable)
    or all_bound(:variable(variable), bindings) == :variable(variable)
}

proof fn bindings_go_into_parts(term: Term, bindings: [Binding]) {
  claim if term is :construct(name, parts) {
    all_bound(term, bindings) == :construct(name, parts.map(part => all_bound(part, bindings)))
  }

  if bindings.size > 0 { bindings_go_into_parts(term, bindings[..bindings.size - 1]) }
}

spec fn weight(term: Term) -> Int {
  claim result >= 1

  match term {
    :variable(_) => 1
    :construct(_, parts) => 1 + parts.sum(part => weight(part))
  }
}

// So a variable can never equal a construct that it's inside.
proof fn term_outgrows_its_variable(term: Term, variable: Variable, choice: Choice) {
  claim if term is :construct(_, _) and occurs(variable, term) {
    weight(chosen(term, choice)) > weight(chosen(:variable(variable), choice))
  }

  if term is :construct(_, parts) and parts.find_where(part => occurs(variable, part)) is some(at) {
    term_outgrows_its_variable(parts[at], variable, choice)
  }
}

proof fn binding_removes_its_variable(term: Term, binding: Binding, variable: Variable) {
  claim if occurs(variable, bound(term, binding)) {
    occurs(variable, binding.term) or (occurs(variable, term) and variable != binding.variable)
  }

  if term is :construct(_, parts)
      and parts.find_where(part => occurs(variable, bound(part, binding))) is some(at) {
    binding_removes_its_variable(parts[at], binding, variable)
  }
}

proof fn binding_leaves_other_terms(term: Term, binding: Binding) {
  claim occurs(binding.variable, term) or bound(term, binding) == term

  if term is :construct(_, parts) and not occurs(binding.variable, term) {
    prove every part in parts { bound(part, binding) == part } by {
      binding_leaves_other_terms(part, binding)
    }
  }
}

proof fn bindings_bring_nothing_later(term: Term, bindings: [Binding], generation: Int) {
  require is_before(generation, term)
  require every binding in bindings { is_before(generation, binding.term) }
  claim is_before(generation, all_bound(term, bindings))

  if bindings.last() is some(last) {
    earlier = bindings[..bindings.size - 1]
    bindings_bring_nothing_later(term, earlier, generation)
    prove every each: Variable {
      if occurs(each, all_bound(term, bindings)) { each.generation < generation }
    } by {
      binding_removes_its_variable(all_bound(term, earlier), last, each)
    }
  }
}
