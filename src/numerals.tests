import ./helpers { problems, report }

test "a numeral is 0, or ASCII digits that don't begin with 0 and may follow a minus" {
  for word in ["0", "7", "-12", "10", "-90"] { expect is_numeral(word) }
  for word in [
    "", "007", "00", "-0", "-01", "-", "--1", "+1", "1.5", "1-", "1e3", "1_0", "٣", "1２",
  ] {
    expect not is_numeral(word)
  }
}

test "each number is written as a numeral, and they compare alike" (a: Int, b: Int) {
  expect is_numeral("{a}")
  expect is_less("{a}", "{b}") == (a < b)
}

test "a kind with ... has the numerals that it doesn't list" {
  expect report("""
    (kind Int ...)
    (kind Term true false error (num Int))
    (relation code (in Term) (out Term) unique)
    (rule C-True (code true (num 1)))
    (rule C-False (code false (num 0)))
    (rule C-Error (code error (num -1)))
    (rule C-Num (code (num ?n) (num ?n)))
    """)
    == ["4 rules checked, 0 problems found."]
}

test "it has them even if another kind lists them" {
  expect report("""
    (kind Bit 0 1)
    (kind Int ...)
    (kind Index ...)
    (kind Term (flag Bit) (num Int) (var Index) (lam Term))
    (relation expand (in Term) (out Term) unique partial)
    (rule X-Off (expand (flag 0) (num 0)))
    (rule X-On (expand (flag 1) (num 1)))
    (rule X-Zero (expand (num 0) (lam (lam (var 0)))))
    """)
    == ["3 rules checked, 0 problems found."]
}

test "a kind without ... has only what it lists, and other names still have to be listed" {
  expect report("""
    (kind Bit 0 1)
    (kind Int ...)
    (kind Term (flag Bit) (num Int))
    (relation value (in Term) partial)
    (rule A (value (flag 2)))
    (rule B (value 1))
    (rule C (value (num 007)))
    (rule D (value (num -0)))
    (rule E (value (num 1.5)))
    (rule F (value (num n)))
    (rule G (value (num (7 ?x))))
    """)
    == [
      "<stdin>:5:22: malformed judgment: in A, Bit has no constant 2",
      "<stdin>:6:16: malformed judgment: in B, Term has no constant 1",
      "<stdin>:7:21: malformed judgment: in C, there is no construct 007 (a variable is written ?007)",
      "<stdin>:8:21: malformed judgment: in D, there is no construct -0 (a variable is written ?-0)",
      "<stdin>:9:21: malformed judgment: in E, there is no construct 1.5 (a variable is written ?1.5)",
      "<stdin>:10:21: malformed judgment: in F, there is no construct n (a variable is written ?n)",
      "<stdin>:11:21: malformed judgment: in G, 7 takes 0 terms, but is given 1",
      "7 rules checked, 7 problems found.",
    ]
}

test "a numeral equals only itself, however long it is" {
  expect report("""
    (kind Int ...)
    (kind Size small large)
    (relation size (in Int) (out Size) unique partial)
    (rule A (size 340282366920938463463374607431768211456 large))
    (rule B (size 340282366920938463463374607431768211457 large))
    (rule C (size 7 small))
    (rule D (size -7 small))
    (rule E (size (7) large))
    """)
    == ["<stdin>:8:1: overlap: C and E both match (size 7 _)", "5 rules checked, 1 problem found."]
}

test "a never may have a numeral" {
  expect report("""
    (kind Int ...)
    (kind Term skip halt crash)
    (relation fails (in Term) partial)
    (relation status (in Term) (out Int) unique)
    (never FailureIsNotZero (fails ?e) (status ?e 0))
    (rule F-Halt (fails halt))
    (rule F-Crash (fails crash))
    (rule S-Skip (status skip 0))
    (rule S-Halt (status halt 0))
    (rule S-Crash (status crash 139))
    """)
    == [
      "<stdin>:5:1: unproved: in FailureIsNotZero, F-Halt may give (fails halt) while S-Halt gives (status halt 0)",
      "5 rules checked, 1 problem found.",
    ]
}

test "a never's numeral is checked against its kind too" {
  expect problems("(kind Bit 0 1) (relation p (in Bit) partial) (never N (p 1) (p 2))")
    == ["malformed judgment: in N, Bit has no constant 2"]
}

const strings = """
  (kind Int ...) (kind Bit 2) (kind Bits end (0 Bits) (1 Bits) ...)
  (relation p (in Bits) (in Int) (in Bit) partial)
  """

test "a construct with parts may be named by a numeral, which other kinds have as a constant" {
  expect problems("{strings} (rule R (p (1 (0 2)) 1 2))") == []
  (terms, message) = each(
    ("1 _ _", "1 takes 1 term, but is given 0"),
    ("_ (1 end) _", "1 takes 0 terms, but is given 1"),
    ("_ _ (1 end)", "Bit has no constant 1"),
  )
  expect problems("{strings} (rule R (p {terms}))") == ["malformed judgment: in R, {message}"]
}

test "in an inequality, a numeral takes the kind of the other side" {
  expect report("""
    (kind Bit 0 1)
    (kind Int ...)
    (kind Term unit (flag Bit) (num Int))
    (relation truthy (in Term) partial)
    (rule A (!= 0 ?n) --- (truthy (num ?n)))
    (rule B (!= ?b 0) --- (truthy (flag ?b)))
    (rule C (!= 2 ?b) --- (truthy (flag ?b)))
    (rule D (!= 1 2) --- (truthy unit))
    (rule E (!= ?x 5) --- (truthy unit))
    """)
    == [
      "<stdin>:7:13: malformed judgment: in C, Bit has no constant 2",
      "<stdin>:9:9: unbound input: in E, ?x comes from nowhere in (!= ?x 5)",
      "5 rules checked, 2 problems found.",
    ]
}

test "a construct with parts gives its kind to an inequality, even if a numeral names it" {
  expect problems("{strings} (rule R (!= (1 ?s) (0 end)) (!= 0 1) --- (p ?s _ _))") == []
  (premise, message) = each(
    ("(!= 0 (1 end))", "0 takes 1 term, but is given 0"),
    ("(!= 5 (2 end))", "2 takes 0 terms, but is given 1"),
    ("(!= (7 end) 5)", "7 takes 0 terms, but is given 1"),
    ("(!= 5 (07))", "there is no construct 07"),
  )
  expect problems("{strings} (rule R {premise} --- (p _ _ _))")
    == ["malformed judgment: in R, {message}"]
}

const numbers = """
  (kind Bit 0 1) (kind Int 2 ...) (kind Index ...) (kind Term unit (num Int))
  (relation p (in Bit) (in Int) (in Index) (in Term) unique partial)
  """

fn accepts(premises: Str) -> Bool {
  lines = problems("{numbers} (rule R {premises} --- (p ?b ?n ?i ?t))")
  not lines.any(line => line.starts_with("malformed"))
}

// Terms, each with all the kinds that it may have.
const sides: List<(Text, List<Text>)> = [
  ("0", ["Bit", "Int", "Index"]),
  ("(1)", ["Bit", "Int", "Index"]),
  ("2", ["Int", "Index"]),
  ("-3", ["Int", "Index"]),
  ("unit", ["Term"]),
  ("(num 0)", ["Term"]),
  ("?b", ["Bit"]),
  ("?n", ["Int"]),
  ("?i", ["Index"]),
  ("?t", ["Term"]),
  ("_", ["Bit", "Int", "Index", "Term"]),
]

test "two terms may be compared, even through other variables, just if some kind has both" {
  for (a, kinds) in sides {
    for (b, others) in sides {
      share_a_kind = kinds.any(kind => others.has(kind))
      expect accepts("(!= {a} {b})") == share_a_kind
      expect accepts("(!= {a} ?x) (!= ?x ?y) (!= ?y {b})") == share_a_kind
    }
  }
}

test "a rule that needs a numeral to differ from itself overlaps nothing" {
  source = "{numbers} (rule A (p 0 0 0 unit))"
  expect problems("{source} (rule B (!= 7 (7)) --- (p _ _ _ _))") == []
  expect problems("{source} (rule B (!= 7 -7) --- (p _ _ _ _))")
    == ["overlap: A and B both match (p 0 0 0 unit)"]
}

test "an inequality with a numeral keeps rules apart" {
  expect report("""
    (kind Int ...)
    (kind Term error (num Int) (div Term Term))
    (relation quotient (in Int) (in Int) (out Int) unique partial)
    (relation step (in Term) (out Term) unique partial)
    (rule E-DivZero (step (div (num ?m) (num 0)) error))
    (rule E-DivOne (step (div (num ?m) (num 1)) (num ?m)))
    (rule E-Div (!= 0 ?n) (quotient ?m ?n ?q) --- (step (div (num ?m) (num ?n)) (num ?q)))
    """)
    == [
      "<stdin>:7:1: overlap: E-DivOne and E-Div both match (step (div (num ?m) (num 1)) _)",
      "3 rules checked, 1 problem found.",
    ]
}
