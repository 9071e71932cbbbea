import ./checker

// What the checker says about a source, in order and without the positions.
pub fn problems(source: Str) -> List<Text> {
  findings = checker.check(source).findings.sorted_by(finding => finding.offset)
  findings.map(finding => "{finding.category.label}: {finding.message}")
}
