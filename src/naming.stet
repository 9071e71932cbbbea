// Names the variables of a term that mixes two rules, so that it can be printed.
import ./choices { Choice, choice_of, chosen, is_instance, variable_list }
import ./terms { Term, Variable, occurs, use_count }

// A reader takes each name for one variable, and each `_` for a new one.
pub spec fn reads_as_meant(term: Term) -> Bool {
  every a: Variable, b: Variable {
    if occurs(a, term) and occurs(b, term) and a.name == b.name { a == b or a.name == "_" }
  }
    and every blank: Variable {
      if blank.name == "_" and occurs(blank, term) { use_count(blank, term) <= 1 }
    }
}

// Variables from two rules may share a name, and a `_` may have been repeated. This renames them,
// so that the printed term means what it would if it were written in a rule.
pub fn with_distinct_names(term: Term) -> Term {
  claim is_instance(result, term) and reads_as_meant(result)

  names = distinct_names(term.variables())
  named = renamed(term, names)
  spec choice = choice_of(variable_list(term), each => :variable(with_name(each, names)))
  prove chosen(term, choice) == named
  named
}

type Names = Map<Variable, Text>

spec fn are_distinct(names: Names) -> Bool {
  every a: Variable, b: Variable {
    if names.get(a) is some(name) and names.get(b) == name { a == b or name == "_" }
  }
}

fn distinct_names(uses: [Variable]) -> Names {
  claim are_distinct(result)
  claim every each in uses { result.has(each) }
  claim every each: Variable {
    if result.get(each) == "_" { each.name == "_" and uses.count_of(each) <= 1 }
  }

  var use_counts = Map<Variable, Int>()
  for at, variable in uses {
    invariant every each: Variable { (use_counts.get(each) else 0) == uses[..at].count_of(each) }

    use_counts.increment(variable)
  }

  var names = Names(), taken = Set<Text>()
  for variable, count in use_counts {
    invariant are_distinct(names)
    invariant every each: Variable {
      if names.get(each) is some(name) { name == "_" or taken.has(name) }
    }

    invariant every each: Variable {
      if names.get(each) == "_" { each.name == "_" and uses.count_of(each) <= 1 }
    }

    invariant every each in uses { names.has(each) or _rest.has(each) }

    var name = if variable.name == "_" and count > 1 { "?x" } else { copy variable.name }
    while taken.has(name) {
      invariant if name == "_" { variable.name == "_" and count <= 1 }

      name.push('\'')
    }

    if name != "_" { taken.add(name) }
    names[variable] = name
  }

  names
}

spec fn with_name(variable: Variable, names: Names) -> Variable {
  Variable { ..variable, name: names.get(variable) else variable.name }
}

fn renamed(term: Term, names: Names) -> Term {
  claim every choice: Choice {
    if every each: Variable {
      if occurs(each, term) { choice.get(each) == Term.variable(with_name(each, names)) }
    } {
      chosen(term, choice) == result
    }
  }

  claim every new: Variable {
    if occurs(new, result) {
      any each: Variable { occurs(each, term) and with_name(each, names) == new }
    }
  }

  claim every blank: Variable {
    if every each: Variable {
      if occurs(each, term) and with_name(each, names) == blank { each == blank }
    } {
      use_count(blank, result) <= use_count(blank, term)
    }
  }

  match term {
    :variable(variable) => :variable(Variable { ..variable, name: names[variable] })
    :construct(name, parts) => :construct(name, parts.map(part => renamed(part, names)))
  }
}
