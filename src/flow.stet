// Reports the variables of a rule that come from nowhere, and premises that can't be ordered.
import ./findings { Category, Finding }
import ./language { Mode }
import ./rules { Judgment, Rule, lists }
import ./schedule { Flow, Schedule, Step, is_known, is_needed, is_working_order }
import ./terms { Variable }

part flow_lemmas

// Whether the variable has a value once the premises at these places have run.
spec fn is_known_after(variable: Variable, rule: Rule, done: [Int]) -> Bool {
  rule.conclusion.uses_as(:input, variable) or any place in done {
    rule.premises.get(place) is some(premise) and premise.uses_as(:output, variable)
  }
}

spec fn knows_all(rule: Rule, done: [Int], judgment: Judgment, mode: Mode) -> Bool {
  every variable: Variable {
    if judgment.uses_as(mode, variable) { is_known_after(variable, rule, done) }
  }
}

// `order` has the place of each premise once.
spec fn works_in_order(rule: Rule, order: [Int]) -> Bool {
  is_permutation(order, range_list(0, rule.premises.size))
    and every turn, place in order {
      rule.premises.get(place) is some(premise) and knows_all(rule, order[..turn], premise, :input)
    }
    and knows_all(rule, order, rule.conclusion, :output)
}

pub spec fn can_be_ordered(rule: Rule) -> Bool {
  any order: List<Int> { works_in_order(rule, order) }
}

pub fn check(rule: Rule) -> List<Finding> {
  claim if not rule.has_malformed_premise { result.is_empty() == can_be_ordered(rule) }

  // What the malformed premise was meant to give would seem to come from nowhere.
  if rule.has_malformed_premise { return [] }

  flow = flow_of(rule)
  schedule = flow.schedule()
  prove if schedule.passes() { can_be_ordered(rule) } by {
    steps_order_the_premises(rule, flow, schedule.order)
  }

  prove every order: List<Int> {
    if works_in_order(rule, order) { schedule.passes() }
  } by {
    premises_order_the_steps(rule, flow, order)
  }

  if schedule.passes() { return [] }

  sourceless = Set.of(schedule.sourceless)
  var findings = List<Finding>()
  for at, step in flow.steps {
    invariant if findings.is_empty() {
      every done in flow.steps[..at] {
        every variable in done.needs { not sourceless.has(variable) }
      }
    }

    for variable in step.needs.filter(each => sourceless.has(each)) {
      findings.push(unbound(:unbound_input, rule, rule.premises[step.premise], variable))
    }
  }

  for variable in flow.wanted.filter(each => sourceless.has(each)) {
    findings.push(unbound(:unbound_output, rule, rule.conclusion, variable))
  }

  // A variable with no source is needed somewhere, so it has been reported.
  prove if not schedule.sourceless.is_empty() { not findings.is_empty() } by {
    prove is_needed(flow, schedule.sourceless[0]) and sourceless.has(schedule.sourceless[0])
  }

  if not schedule.stuck.is_empty() { findings.push(circular(rule, schedule)) }
  findings
}

spec fn describes(flow: Flow, rule: Rule) -> Bool {
  lists(flow.given, rule.conclusion, :input)
    and lists(flow.wanted, rule.conclusion, :output)
    and flow.steps.size == rule.premises.size
    and every at, step in flow.steps {
      step.premise == at
        and lists(step.needs, rule.premises[at], :input)
        and lists(step.gives, rule.premises[at], :output)
    }
}

fn flow_of(rule: Rule) -> Flow {
  claim describes(result, rule)

  var steps = List<Step>()
  for at, premise in rule.premises {
    needs = premise.variables(:input)
    steps.push(Step { premise: at, needs, gives: premise.variables(:output) })
  }

  given = rule.conclusion.variables(:input)
  Flow { given, steps, wanted: rule.conclusion.variables(:output) }
}

fn unbound(category: Category, rule: Rule, judgment: Judgment, variable: Variable) -> Finding {
  message = "in {rule.name}, {variable.name} comes from nowhere in {judgment}"
  Finding { offset: judgment.offset, category, message }
}

fn circular(rule: Rule, schedule: Schedule) -> Finding {
  waits = schedule.stuck.map(step => {
    missing = step.needs.filter(variable => not schedule.known.has(variable))
    "{rule.premises[step.premise]} waits for {missing.map(each => each.name).join(" and ")}"
  })

  message = "in {rule.name}, {waits.join("; ")}"
  Finding { offset: rule.offset, category: :circular_premises, message }
}
