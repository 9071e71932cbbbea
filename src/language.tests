import ./forms
import ./helpers { problems, report }

test "declarations are read in any order" {
  top_forms = forms.parse("""
    (relation eval (in Term) (out Int) unique)
    (kind Term (num Int) (add Term Term))
    (kind Int 0 ...)
    """)
  var findings = List<Finding>()
  declarations = read_declarations(top_forms, edit findings)
  language = Language.read(declarations, edit findings)

  expect findings == []
  expect language.kinds["Term"] == Kind { constructs: ["num", "add"] }
  expect language.kinds["Int"] == Kind { constructs: ["0"], is_open: true }
  expect language.constructs["num"] == Construct { kind: "Term", part_kinds: ["Int"] }
  expect language.relations["eval"] == Relation {
    name: "eval",
    offset: 0,
    positions: [Position { mode: :input, kind: "Term" }, Position { mode: :output, kind: "Int" }],
    is_unique: true,
  }
}

const unknown_declaration =
  "expected (kind NAME ...), (relation NAME ...), (rule NAME ...) or (never NAME ...)"

test "each mistake in a declaration is named" {
  (source, message) = each(
    ("(sort T a)", unknown_declaration),
    ("()", unknown_declaration),
    ("(kind)", "this kind needs a name"),
    ("(rule (r a))", "this rule needs a name"),
    ("(kind T)", "T has no constructs; for names or numbers, write (kind T ...)"),
    ("(kind T ?a)", "?a can't be a name, since it's a variable"),
    ("(kind T _)", "_ can't be a name, since it's a variable"),
    ("(relation ----)", "---- is reserved"),
    ("(relation !=)", "!= is reserved"),
    ("(kind T ((a)))", "expected NAME or (NAME KIND ...)"),
    ("(kind T (f U))", "there is no kind U"),
    ("(kind T a) (kind T b)", "there is already a kind T"),
    ("(kind T a) (kind U a)", "a is already a construct of T"),
    ("(relation r) (relation r)", "there is already a relation r"),
    ("(relation r) (rule R r) (rule R r)", "there is already a rule R"),
    ("(never (p ?x) (q ?x))", "this never needs a name"),
    ("(never N p)", "expected (never NAME JUDGMENT JUDGMENT)"),
    ("(never N p q r)", "expected (never NAME JUDGMENT JUDGMENT)"),
    ("(never N --- p)", "expected (never NAME JUDGMENT JUDGMENT)"),
    ("(never N p q) (never N q p)", "there is already a never N"),
    ("(relation r (out U))", "there is no kind U"),
    ("(relation r T)", "expected (in KIND), (out KIND), unique or partial, but found T"),
  )
  expect problems(source) == ["bad declaration: {message}"]
}

test "one mistake doesn't hide the next" {
  expect problems("(kind T (f U) (g V))")
    == ["bad declaration: there is no kind U", "bad declaration: there is no kind V"]
}

test "two kinds can't list one numeral, and a misspelled never is told of the keyword" {
  expect report("""
    (kind Int 0 ...)
    (kind Index 0 ...)
    (nevr N (even ?n) (odd ?n))
    """)
    == [
      "<stdin>:2:13: bad declaration: 0 is already a construct of Int",
      "<stdin>:3:1: bad declaration: {unknown_declaration}",
      "2 problems kept the rules from being checked.",
    ]
}
