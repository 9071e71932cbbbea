// An order of a rule's premises works just if the same order of its flow's steps does.
part of flow

spec fn is_same_order(flow: Flow, steps: [Step], order: [Int]) -> Bool {
  steps.size == order.size and every turn, place in order { flow.steps.get(place) == steps[turn] }
}

proof fn same_is_known(rule: Rule, flow: Flow, steps: [Step], order: [Int], count: Int) {
  require describes(flow, rule), is_same_order(flow, steps, order), 0 <= count <= order.size
  claim every variable: Variable {
    is_known(variable, flow.given, steps[..count]) == is_known_after(variable, rule, order[..count])
  }
}

proof fn steps_order_the_premises(rule: Rule, flow: Flow, steps: List<Step>) {
  require describes(flow, rule), is_working_order(flow, steps)
  claim can_be_ordered(rule)

  order = steps.map(step => step.premise)
  prove flow.steps.map(step => step.premise) == range_list(0, rule.premises.size)
  prove every turn, place in order {
    knows_all(rule, order[..turn], rule.premises[place], :input)
  } by {
    same_is_known(rule, flow, steps, order, turn)
  }

  same_is_known(rule, flow, steps, order, order.size)
}

spec fn step_at(flow: Flow, place: Int) -> Step {
  flow.steps.get(place) else Step { premise: 0, needs: [], gives: [] }
}

proof fn premises_order_the_steps(rule: Rule, flow: Flow, order: List<Int>) {
  require describes(flow, rule), works_in_order(rule, order)
  claim any steps: List<Step> { is_working_order(flow, steps) }

  steps = order.map(place => step_at(flow, place))
  permutation_map(order, range_list(0, rule.premises.size), place => step_at(flow, place))
  prove range_list(0, rule.premises.size).map(place => step_at(flow, place)) == flow.steps
  prove every turn, step in steps {
    every variable in step.needs { is_known(variable, flow.given, steps[..turn]) }
  } by {
    same_is_known(rule, flow, steps, order, turn)
  }
}
