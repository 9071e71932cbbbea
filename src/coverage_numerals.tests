// The gaps of unlisted numerals, and which of them get a line of their own.
import ./helpers { problems, report, uncovered }

// Bit lists 0 and 1, which makes no difference to Int.
const numbers = "(kind Bit 0 1) (kind Int ...) (kind Term (div Int Int))"

test "an unlisted numeral that's shut out needs a rule of its own" {
  n = each("0", "-7")
  whole = "{numbers} (relation f (in Int)) (rule R (!= ?n {n}) --- (f ?n))"
  expect uncovered(whole) == ["{n}: (f {n})"]
  expect problems("{whole} (rule S (f {n}))") == []

  inner = "{numbers} (relation f (in Term)) (rule R (!= {n} ?n) --- (f (div _ ?n)))"
  expect uncovered(inner) == ["this case of div: (f (div _ {n}))"]
  expect uncovered("{inner} (rule S (f (div 1 {n})))") == ["this case of div: (f (div ... {n}))"]
  expect problems("{inner} (rule S (f (div _ {n})))") == []
}

test "rules for numerals never use up a kind, and a numeral in an output gets no line" {
  expect uncovered("{numbers} (relation f (in Int) (out Int)) (rule A (f 0 5)) (rule B (f 1 6))")
    == ["an unlisted Int: (f ... _)"]
}

test "uncovered numerals come after the listed constructs, from the least to the greatest" {
  expect uncovered("""
    (kind Int 5 ...) (relation f (in Int))
    (rule R (!= ?n 10) (!= ?n -1) (!= ?n 9) (!= ?n 5) (!= ?n -20) (!= 9 ?n) --- (f ?n))
    """)
    == ["5: (f 5)", "-20: (f -20)", "-1: (f -1)", "9: (f 9)", "10: (f 10)"]
}

test "a numeral gets its own line even if its rule only goes round in a circle" {
  expect report("""
    (kind Int ...)
    (kind Nat z (s Nat))
    (relation pow (in Int) (in Nat) (out Int))
    (relation f (in Int))
    (rule One (pow 1 ?n ?r) --- (pow 1 (s ?n) ?r))
    (rule Two (pow 2 z 1))
    (rule F (!= ?n 0) (f ?n) --- (f ?n))
    """)
    == [
      "<stdin>:3:1: uncovered: no rule covers 1: (pow 1 _ _)",
      "<stdin>:3:1: uncovered: no rule covers an unlisted Int: (pow ... _ _)",
      "<stdin>:4:1: uncovered: no rule covers 0: (f 0)",
      "<stdin>:4:1: uncovered: no rule covers an unlisted Int: (f ...)",
      "3 rules checked, 4 problems found.",
    ]
}

test "a numeral that only a premise asks about counts under an unlisted one" {
  expect report("""
    (kind Int ...)
    (relation f (in Int))
    (relation g (in Int))
    (rule F (f 0) --- (f 1))
    (rule G (!= ?n 10) (!= ?n 9) (!= -2 ?n) --- (g ?n))
    """)
    == [
      "<stdin>:2:1: uncovered: no rule covers an unlisted Int: (f ...)",
      "<stdin>:3:1: uncovered: no rule covers -2: (g -2)",
      "<stdin>:3:1: uncovered: no rule covers 9: (g 9)",
      "<stdin>:3:1: uncovered: no rule covers 10: (g 10)",
      "2 rules checked, 4 problems found.",
    ]
}

test "a numeral is followed from relation to relation" {
  (kind, p, q, expected) = each(
    ("Int", "7", "7", "an unlisted Int: (f ...)"),
    ("Int", "7", "8", "7: (f 7), 8: (f 8), an unlisted Int: (f ...)"),
    ("Term", "(div 7 _)", "(div 7 0)", "this case of div: (f (div ... _))"),
    ("Term", "(div 7 _)", "(div 8 0)", "div: (f (div _ _))"),
  )
  lines = uncovered("""
    {numbers} (relation f (in {kind})) (rule F (p ?x) (q ?x) --- (f ?x))
    (relation p (in {kind}) partial) (rule P (p {p}))
    (relation q (in {kind}) partial) (rule Q (q {q}))
    """)
  expect lines.join(", ") == expected
}

test "a numeral is a constant, even if it names another kind's construct with parts" {
  expect uncovered("""
    (kind Bits end (1 Bits)) (kind Int ...) (relation f (in Int)) (rule R (!= ?n 1) --- (f ?n))
    """)
    == ["1: (f 1)"]
}
