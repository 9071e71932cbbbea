// Reports the variables of a rule that come from nowhere, and premises that can't be ordered.
import ./findings { Category, Finding }
import ./language { Mode }
import ./rules { Judgment, Rule }
import ./schedule { Flow, Schedule, Step }
import ./terms { Variable }

pub fn check(rule: Rule) -> List<Finding> {
  // What the malformed premise was meant to give would seem to come from nowhere.
  if rule.has_malformed_premise { return [] }

  flow = flow_of(rule)
  schedule = flow.schedule()
  if schedule.passes() { return [] }

  sourceless = Set.of(schedule.sourceless)
  var findings = List<Finding>()
  for step in flow.steps {
    for variable in step.needs.filter(each => sourceless.has(each)) {
      findings.push(unbound(:unbound_input, rule, rule.premises[step.premise], variable))
    }
  }

  for variable in flow.wanted.filter(each => sourceless.has(each)) {
    findings.push(unbound(:unbound_output, rule, rule.conclusion, variable))
  }

  if not schedule.stuck.is_empty() { findings.push(circular(rule, schedule)) }
  findings
}

fn flow_of(rule: Rule) -> Flow {
  var steps = List<Step>()
  for at, premise in rule.premises {
    needs = variables_of(premise, :input)
    steps.push(Step { premise: at, needs, gives: variables_of(premise, :output) })
  }

  given = variables_of(rule.conclusion, :input)
  Flow { given, steps, wanted: variables_of(rule.conclusion, :output) }
}

// Lists each variable once.
fn variables_of(judgment: Judgment, mode: Mode) -> List<Variable> {
  Set.of(judgment.terms(mode).flat_map(term => term.variables())).into_list()
}

fn unbound(category: Category, rule: Rule, judgment: Judgment, variable: Variable) -> Finding {
  message = "in {rule.name}, {variable.name} comes from nowhere in {judgment}"
  Finding { offset: judgment.offset, category, message }
}

fn circular(rule: Rule, schedule: Schedule) -> Finding {
  waits = schedule.stuck.map(step => {
    missing = step.needs.filter(variable => not schedule.known.has(variable))
    "{rule.premises[step.premise]} waits for {missing.map(each => each.name).join(" and ")}"
  })

  message = "in {rule.name}, {waits.join("; ")}"
  Finding { offset: rule.offset, category: :circular_premises, message }
}
