// Reports the outputs of a rule that its inputs don't decide, in a relation with one answer.
import ./findings { Finding }
import ./language { Language }
import ./rules { Rule }
import ./terms { Variable }

// Takes a rule that has no flow report.
pub fn check(language: Language, rule: Rule) -> List<Finding> {
  if rule.has_malformed_premise or not language.is_unique(rule.conclusion.relation) { return [] }

  fixed = fixed_variables(language, rule)
  rule.conclusion.variables(:output).filter(each => not fixed.has(each)).map(variable => {
    message = "in {rule.name}, no unique premise fixes {variable.name}"
    Finding { offset: rule.offset, category: :many_answers, message }
  })
}

fn fixed_variables(language: Language, rule: Rule) -> Set<Variable> {
  var fixed = Set.of(rule.conclusion.variables(:input))
  var waiting = rule.premises
    .filter(premise => language.is_unique(premise.relation))
    .map(premise => (premise.variables(:input), premise.variables(:output)))
  while waiting.find_where(((inputs, _)) => inputs.all(each => fixed.has(each))) is some(at) {
    (_, outputs) = waiting.remove(at)
    fixed.extend(outputs)
  }

  fixed
}
