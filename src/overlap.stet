// Reports the pairs of rules whose conclusions accept the same inputs.
import ./findings { Finding }
import ./language { differs }
import ./rules { Judgment, Rule }
import ./terms { Term, Variable, blank }
import ./unify { Unifier, unify }

// Takes the rules of one relation, and reports each pair at its later rule.
pub fn check(rules: [Rule]) -> List<Finding> {
  questions = rules.map(rule => question(rule.conclusion))
  var findings = List<Finding>()
  for later, rule in rules {
    for earlier, other in rules[..later] {
      unifier = unify(questions[earlier], questions[later]) else continue
      if is_ruled_out(rule, unifier) or is_ruled_out(other, unifier) { continue }

      message = "{other.name} and {rule.name} both match {with_distinct_names(unifier.instance)}"
      findings.push(Finding { offset: rule.offset, category: :overlap, message })
    }
  }

  findings
}

// Whether the rule needs two terms to differ that are equal wherever the conclusions overlap.
fn is_ruled_out(rule: Rule, unifier: Unifier) -> Bool {
  rule.premises.any(premise => {
    premise.relation == differs
      and unifier.equates(premise.arguments[0].term, premise.arguments[1].term)
  })
}

// Outputs are left blank, since two rules that give different ones are the worst overlap of all.
fn question(conclusion: Judgment) -> Term {
  parts = conclusion.arguments.map(each => if each.mode is :input { each.term } else { blank() })
  :construct(conclusion.relation, parts)
}

// The term mixes variables from two rules, which may share a name, and may repeat a `_`. This
// renames them, so that the printed term means what it would if it were written in a rule.
fn with_distinct_names(term: Term) -> Term {
  var use_counts = Map<Variable, Int>()
  for variable in term.variables() { use_counts.increment(variable) }

  var names = Map<Variable, Text>(), taken = Set<Text>()
  for variable, use_count in use_counts {
    var name = if variable.name == "_" and use_count > 1 { "?x" } else { copy variable.name }
    while name != "_" and not taken.add(name) { name.push('\'') }
    names[variable] = name
  }

  renamed(term, names)
}

fn renamed(term: Term, names: Map<Variable, Text>) -> Term {
  match term {
    :variable(variable) => :variable(Variable { ..variable, name: names[variable] })
    :construct(name, parts) => :construct(name, parts.map(part => renamed(part, names)))
  }
}
