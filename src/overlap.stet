// Reports the pairs of rules whose conclusions accept the same inputs.
import ./findings { Finding }
import ./language { differs }
import ./naming { with_distinct_names }
import ./rules { Judgment, Rule }
import ./terms { Term, blank }
import ./unify { Unifier, unify }

// Takes the rules of one relation, and reports each pair at its later rule.
pub fn check(rules: [Rule]) -> List<Finding> {
  questions = rules.map(rule => question(rule.conclusion))
  var findings = List<Finding>()
  for later, rule in rules {
    for earlier, other in rules[..later] {
      unifier = unify(questions[earlier], questions[later]) else continue
      if is_ruled_out(rule, unifier) or is_ruled_out(other, unifier) { continue }

      message = "{other.name} and {rule.name} both match {with_distinct_names(unifier.instance)}"
      findings.push(Finding { offset: rule.offset, category: :overlap, message })
    }
  }

  findings
}

// Whether the rule needs two terms to differ that are equal wherever the conclusions overlap.
fn is_ruled_out(rule: Rule, unifier: Unifier) -> Bool {
  rule.premises.any(premise => {
    premise.relation == differs
      and unifier.equates(premise.arguments[0].term, premise.arguments[1].term)
  })
}

// Outputs are left blank, since two rules that give different ones are the worst overlap of all.
fn question(conclusion: Judgment) -> Term {
  parts = conclusion.arguments.map(each => if each.mode is :input { each.term } else { blank() })
  :construct(conclusion.relation, parts)
}
