// Plain examples of what's covered, and of how a gap is worded.
import ./helpers { problems, report, tree_gaps }

test "each construct with no rule is reported, and outputs cover nothing" {
  expect tree_gaps("(rule R (f (wrap ?a) leaf))") == ["leaf: (f leaf _)", "pair: (f (pair _ _) _)"]
}

test "a variable covers every construct" { expect tree_gaps("(rule R (f ?a leaf))") == [] }

test "a construct that's covered in part gets an example" {
  expect tree_gaps("""
    (rule A (f leaf leaf))
    (rule B (f (wrap _) leaf))
    (rule C (f (pair _ leaf) leaf))
    """)
    == ["this case of pair: (f (pair _ (wrap _)) _)"]
}

test "a gap is found among rules that each look at different parts" {
  expect report("""
    (kind Mode run halt wait)
    (kind Bit 0 1)
    (kind Sys (sys Bit Bit Mode))
    (relation live (in Sys))
    (rule Run (live (sys _ _ run)))
    (rule Halt (live (sys _ _ halt)))
    (rule Low (live (sys 0 _ wait)))
    (rule High (live (sys 1 1 _)))
    """)
    == [
      "<stdin>:4:1: uncovered: no rule covers this case of sys: (live (sys 1 0 wait))",
      "4 rules checked, 1 problem found.",
    ]
}

test "a repeated variable counts as any term" {
  expect tree_gaps(
    "(rule A (f leaf leaf)) (rule B (f (wrap _) leaf)) (rule C (f (pair ?a ?a) leaf))"
  ) == []
}

test "a kind with no base case still has to be covered" {
  expect problems("(kind Stream (more Stream)) (relation f (in Stream))")
    == ["uncovered: no rule covers more: (f (more _))"]
}

test "each input is covered on its own" {
  expect problems("""
    (kind Bit 0 1)
    (relation below (in Bit) (in Bit))
    (rule A (below 0 1)) (rule B (below 1 1))
    """)
    == ["uncovered: no rule covers 0: (below _ 0)"]
}

test "only a variable covers an open kind" {
  expect problems("""
    (kind Int 0 ...) (kind Term (num Int))
    (relation f (in Int) (in Term) (in Int))
    (rule R (f 0 (num 0) _))
    """)
    == [
      "uncovered: no rule covers an unlisted Int: (f ... _ _)",
      "uncovered: no rule covers this case of num: (f _ (num ...) _)",
    ]
}
