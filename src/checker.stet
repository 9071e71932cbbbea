// Runs each check on a source text, and words the report.
import scan
import ./coverage
import ./findings { Finding }
import ./flow
import ./forms
import ./kinding
import ./language { Language, read_declarations }
import ./overlap

// `rule_count` is none if a mistake in the syntax or a declaration left the rules unchecked.
pub data Report { findings: List<Finding>, rule_count: Size? }

pub fn check(source: Str) -> Report {
  top_forms = forms.parse(source) catch e {
    finding = Finding { offset: e.offset, category: :syntax, message: e.message }
    return Report { findings: [finding], rule_count: none }
  }

  var findings = List<Finding>()
  declarations = read_declarations(top_forms, edit findings)
  language = Language.read(declarations, edit findings)

  // One bad declaration would make many good rules look wrong.
  if not findings.is_empty() { return Report { findings, rule_count: none } }

  written_rules = declarations.filter(each => each.keyword is :rule)
  rules = kinding.read_rules(language, written_rules, edit findings)
  for rule in rules { findings.append(flow.check(rule)) }

  for name, relation in language.relations {
    own_rules = rules.filter(rule => rule.conclusion.relation == name)
    if relation.is_unique { findings.append(overlap.check(own_rules)) }
    if not relation.is_partial {
      findings.append(coverage.check(language, relation, own_rules))
    }
  }

  Report { findings, rule_count: written_rules.size }
}

// Gives a line for each finding, in the order of the source, and then a summary.
pub fn Report.render(self, file_name: Str, source: Str) -> Text {
  lines = scan.LineIndex.new(source)
  var text = ""
  for finding in @findings.sorted_by(each => each.offset) {
    at = lines.position(finding.offset)
    text.add("{file_name}:{at.line}:{at.column}: {finding.category.label}: {finding.message}\n")
  }

  text + @summary() + "\n"
}

fn Report.summary(self) -> Text {
  problems = @findings.size.with_noun("problem", "problems")
  count = @rule_count else return "{problems} kept the rules from being checked."
  "{count.with_noun("rule", "rules")} checked, {problems} found."
}
