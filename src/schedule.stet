// Finds an order for a rule's premises in which every input is known before it's used.
import ./terms { Variable }

// A premise, by its place in the rule, with the variables of its inputs and of its outputs.
pub data Step { premise: Int, needs: List<Variable>, gives: List<Variable> }

// `given` has the variables of the conclusion's inputs, and `wanted` has those of its outputs.
pub data Flow { given: List<Variable>, steps: List<Step>, wanted: List<Variable> }

// `sourceless` has each use of a variable that nothing gives. Those count as `known`, so that a
// step is only `stuck` if it's in a cycle, or waits for one.
pub data Schedule {
  sourceless: List<Variable>,
  known: Set<Variable>,
  order: List<Step>,
  stuck: List<Step>,
}

pub spec fn is_known(variable: Variable, given: [Variable], done: [Step]) -> Bool {
  given.has(variable) or any step in done { step.gives.has(variable) }
}

pub spec fn can_run(given: [Variable], order: [Step]) -> Bool {
  every at, step in order {
    every variable in step.needs { is_known(variable, given, order[..at]) }
  }
}

pub spec fn is_working_order(flow: Flow, order: [Step]) -> Bool {
  is_permutation(order, flow.steps)
    and can_run(flow.given, order)
    and every variable in flow.wanted { is_known(variable, flow.given, order) }
}

pub spec fn is_needed(flow: Flow, variable: Variable) -> Bool {
  flow.wanted.has(variable) or any step in flow.steps { step.needs.has(variable) }
}

pub fn Schedule.passes(self) -> Bool { @sourceless.is_empty() and @stuck.is_empty() }

pub fn Flow.schedule(self) -> Schedule {
  claim if result.passes() { is_working_order(self, result.order) }
  claim every order: List<Step> {
    if is_working_order(self, order) { result.passes() }
  }

  claim every variable in result.sourceless { is_needed(self, variable) }

  sourceless = @sourceless()
  assumed = @given + sourceless
  var known = Set.of(assumed), order = List<Step>(), stuck = copy @steps

  // Taking a step never keeps another from being taken, so any step that's ready will do.
  while stuck.find_where(step => step.needs.all(variable => known.has(variable))) is some(at) {
    invariant is_permutation(order + stuck, @steps)
    invariant every variable: Variable { known.has(variable) == is_known(variable, assumed, order) }
    invariant can_run(assumed, order)

    step = stuck.remove(at)
    known.extend(step.gives)
    order.push(step)
  }

  prove every other: List<Step> {
    if is_working_order(self, other) { sourceless.is_empty() and stuck.is_empty() }
  } by {
    prove sourceless.is_empty()
    no_order_gets_further(@given, order, stuck, other)
    prove every step in stuck { @steps.has(step) and other.has(step) }
  }

  Schedule { sourceless, known, order, stuck }
}

spec fn has_sources(flow: Flow, variables: [Variable]) -> Bool {
  every variable in variables { is_known(variable, flow.given, flow.steps) }
}

spec fn has_all_sources(flow: Flow) -> Bool {
  has_sources(flow, flow.wanted) and every step in flow.steps { has_sources(flow, step.needs) }
}

fn Flow.sourceless(self) -> List<Variable> {
  claim result.is_empty() == has_all_sources(self)
  claim every variable in result { is_needed(self, variable) }

  gives = @steps.flat_map(step => step.gives)
  needs = @steps.flat_map(step => step.needs)

  // Each list has just the variables that some step gives, or needs.
  prove every each: Variable {
    gives.has(each) == any step in @steps { step.gives.has(each) }
  }

  prove every each: Variable {
    needs.has(each) == any step in @steps { step.needs.has(each) }
  }

  sources = Set.of(@given + gives)
  prove every each: Variable { sources.has(each) == is_known(each, @given, @steps) }
  (needs + @wanted).filter(variable => not sources.has(variable))
}

// The first stuck step in `other` would need a variable that none of the steps before it gives.
proof fn no_order_gets_further(given: [Variable], done: [Step], stuck: [Step], other: [Step]) {
  require can_run(given, other)
  require every step in other { done.has(step) or stuck.has(step) }
  require every step in stuck {
    any variable in step.needs { not is_known(variable, given, done) }
  }

  claim every step in other { not stuck.has(step) }

  if other.size > 0 {
    no_order_gets_further(given, done, stuck, other[..other.size - 1])
  }
}
