// Runs each check on a source text, and words the report.
import scan
import ./answers
import ./coverage
import ./findings { Finding }
import ./flow
import ./forms
import ./kinding
import ./language { Declaration, Language, Relation, read_declarations }
import ./never_check
import ./overlap
import ./rules { Never, Rule }
import ./soundness { declaration_checks_pass, declarations_are_true, rules_of, trust_is_safe }
import ./sources { Source }
import ./spelling { spells_never, spells_rule }
import ./theory { Theory }
import ./well_formed { is_well_formed_never, is_well_formed_rule }

// `rule_count` is none if a mistake in the syntax or a declaration left the rules unchecked.
pub data Report { findings: List<Finding>, rule_count: Size? }

pub fn check(source: Source) -> Report {
  top_forms = forms.parse(source.text) catch e {
    finding = Finding { offset: e.offset, category: :syntax, message: e.message }
    return Report { findings: [finding], rule_count: none }
  }

  var findings = List<Finding>()
  declarations = read_declarations(top_forms, edit findings)
  language = Language.read(declarations, edit findings)

  // One bad declaration would make many good rules look wrong.
  if not findings.is_empty() { return Report { findings, rule_count: none } }

  written_rules = declarations.filter(each => each.keyword is :rule)
  written_nevers = declarations.filter(each => each.keyword is :never)
  findings = check_rules(language, written_rules, written_nevers)
  Report { findings, rule_count: written_rules.size }
}

spec fn were_read(
  language: Language,
  written_rules: [Declaration],
  written_nevers: [Declaration],
  rules: [Rule],
  nevers: [Never],
) -> Bool {
  rules.size == written_rules.size
    and every at, rule in rules {
      spells_rule(written_rules[at].body, rule)
        and rule.is_original()
        and is_well_formed_rule(language, rule)
    }
    and nevers.size == written_nevers.size
    and every at, each in nevers {
      spells_never(written_nevers[at].body, each)
        and each.is_original()
        and is_well_formed_never(language, each)
    }
}

spec fn relation_passes(
  language: Language,
  theory: Theory,
  relation: Relation,
  rules: [Rule],
) -> Bool {
  (not relation.is_unique or overlap.none_overlap(theory, rules_of(relation, rules)))
    and (relation.is_partial or coverage.covers_every_input(language, relation, rules))
}

spec fn all_pass(language: Language, theory: Theory, rules: [Rule], nevers: [Never]) -> Bool {
  declaration_checks_pass(language, theory, rules, nevers)
    and every rule in rules { flow.can_be_ordered(rule) }
    and every _, relation in language.relations {
      relation.is_partial or coverage.covers_every_input(language, relation, rules)
    }
}

fn check_rules(
  language: Language,
  written_rules: [Declaration],
  written_nevers: [Declaration],
) -> List<Finding> {
  proved require every written in written_nevers { written.body.size == 2 }

  // If nothing is reported, then no check was skipped, for any rule, relation or `never`. And each
  // `unique` and `never` is then true of all that can be derived.
  claim if result.is_empty() {
    any rules: List<Rule>, nevers: List<Never>, theory: Theory {
      were_read(language, written_rules, written_nevers, rules, nevers)
        and all_pass(language, theory, rules, nevers)
        and declarations_are_true(language, rules, nevers)
    }
  }

  var findings = List<Finding>()
  rules = kinding.read_rules(language, written_rules, edit findings)
  nevers = kinding.read_nevers(language, written_nevers, edit findings)
  spec are_well_formed = findings.is_empty()
  for at, rule in rules {
    invariant if findings.is_empty() {
      are_well_formed and every done in rules[..at] {
        flow.can_be_ordered(done) and answers.passes(language, done)
      }
    }

    flow_findings = flow.check(rule)
    if flow_findings.is_empty() { findings.append(answers.check(language, rule)) }
    findings.append(flow_findings)
  }

  theory = Theory.new(language, rules, nevers)
  spec are_ordered = findings.is_empty()
  for name, relation in language.relations {
    invariant if findings.is_empty() {
      are_ordered and every other, done in language.relations {
        _rest.has(other) or relation_passes(language, theory, done, rules)
      }
    }

    own_rules = rules.filter(rule => rule.conclusion.relation == name)
    if relation.is_unique { findings.append(overlap.check(theory, own_rules)) }
    if not relation.is_partial { findings.append(coverage.check(language, relation, rules)) }
  }

  spec relations_pass = findings.is_empty()
  for at, each in nevers {
    invariant if findings.is_empty() {
      relations_pass and every done in nevers[..at] { never_check.is_preserved(theory, done) }
    }

    findings.append(never_check.check(theory, each))
  }

  prove if findings.is_empty() {
    were_read(language, written_rules, written_nevers, rules, nevers)
  }

  prove if findings.is_empty() { all_pass(language, theory, rules, nevers) }
  prove if findings.is_empty() { declarations_are_true(language, rules, nevers) } by {
    trust_is_safe(language, theory, rules, nevers)
  }

  findings
}

// Gives a line for each finding, in the order of the source, and then a summary.
pub fn Report.render(self, file_name: Str, source: Source) -> Text {
  lines = scan.LineIndex.new(source.text)
  var text = ""
  for finding in @findings.sorted_by(each => each.offset) {
    at = lines.position(finding.offset)
    text.add("{file_name}:{at.line}:{at.column}: {finding.category.label}: {finding.message}\n")
  }

  text + @summary() + "\n"
}

fn Report.summary(self) -> Text {
  problems = @findings.size.with_noun("problem", "problems")
  count = @rule_count else return "{problems} kept the rules from being checked."
  "{count.with_noun("rule", "rules")} checked, {problems} found."
}
