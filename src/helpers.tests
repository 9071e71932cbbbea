import ./checker
import ./forms { Form }
import ./sources { Source }

// What the checker says about a source, in order and without the positions.
pub fn problems(source: Str) -> List<Text> {
  findings = checker.check(Source(source)).findings.sorted_by(finding => finding.offset)
  findings.map(finding => "{finding.category.label}: {finding.message}")
}

// All that the command prints for a source on standard input.
pub fn report(text: Str) -> List<Text> {
  source = Source(text)
  checker.check(source).render("<stdin>", source).lines().map(line => copy line)
}

// Just the gaps among the problems, each from its subject on.
pub fn uncovered(source: Str) -> List<Text> {
  problems(source)
    .filter_map(line => line.strip_prefix("uncovered: no rule covers ").map(rest => copy rest))
}

// Terms of a small language, for models that try every term.
pub const tree_kind = "(kind T leaf (wrap T) (pair T T))"
pub type Tree = x | y | leaf | wrap(Tree) | pair(Tree, Tree)

// The gaps that rules leave in (f IN OUT) on trees. Any other problem is listed too, in full.
pub fn tree_gaps(rules: Str) -> List<Text> {
  problems("{tree_kind} (relation f (in T) (out T)) {rules}")
    .map(problem => copy problem.trim_prefix("uncovered: no rule covers "))
}

pub fn written(tree: Tree) -> Text {
  match tree {
    :x => "?x"
    :y => "?y"
    :leaf => "leaf"
    :wrap(inner) => "(wrap {written(inner)})"
    :pair(left, right) => "(pair {written(left)} {written(right)})"
  }
}

pub fn trees_up_to(depth: Int, leaves: [Tree]) -> List<Tree> {
  var trees = copy leaves
  if depth == 0 { return trees }
  smaller = trees_up_to(depth - 1, leaves)
  for left in smaller {
    trees.push(:wrap(copy left))
    for right in smaller { trees.push(:pair(copy left, copy right)) }
  }

  trees
}

// Gives the head with each combination of parts.
pub fn applied(head: Str, choices: [List<Text>]) -> List<Text> {
  if choices.is_empty() { return [head] }
  var starts: List<Text> = ["({head}"]
  for parts in choices {
    starts = starts.flat_map(start => parts.map(part => "{start} {part}"))
  }

  starts.map(start => "{start})")
}

// Whether the variables of `pattern` can be replaced so as to give `term`.
pub fn matches(pattern: Form, term: Form) -> Bool {
  var values = Map<Text, Text>()
  matches_with(pattern, term, edit values)
}

pub fn matches_with(pattern: Form, term: Form, edit values: Map<Text, Text>) -> Bool {
  match pattern.shape {
    :word("_") => true
    :word(word) if word.starts_with("?") => values.get_or_insert(word, "{term}") == "{term}"
    :word(word) => term.word() == word
    :group(patterns) => {
      :group(terms) = term.shape else return false
      if patterns.size != terms.size { return false }
      for at, part in patterns {
        if not matches_with(part, terms[at], edit values) { return false }
      }

      true
    }
  }
}

pub fn form_of(text: Str) -> Form { forms.parse(text)[0] }
