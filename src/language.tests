import ./forms
import ./helpers { problems }

test "declarations are read in any order" {
  top_forms = forms.parse("""
    (relation eval (in Term) (out Int) unique)
    (kind Term (num Int) (add Term Term))
    (kind Int 0 ...)
    """)
  var findings = List<Finding>()
  declarations = read_declarations(top_forms, edit findings)
  language = Language.read(declarations, edit findings)

  expect findings == []
  expect language.kinds["Term"] == Kind { constructs: ["num", "add"] }
  expect language.kinds["Int"] == Kind { constructs: ["0"], is_open: true }
  expect language.constructs["num"] == Construct { kind: "Term", part_kinds: ["Int"] }
  expect language.relations["eval"] == Relation {
    name: "eval",
    offset: 0,
    positions: [Position { mode: :input, kind: "Term" }, Position { mode: :output, kind: "Int" }],
    is_unique: true,
  }
}

test "each mistake in a declaration is named" {
  (source, message) = each(
    ("(sort T a)", "expected (kind NAME ...), (relation NAME ...) or (rule NAME ...)"),
    ("()", "expected (kind NAME ...), (relation NAME ...) or (rule NAME ...)"),
    ("(kind)", "this kind needs a name"),
    ("(rule (r a))", "this rule needs a name"),
    ("(kind T)", "T has no constructs; for names or numbers, write (kind T ...)"),
    ("(kind T ?a)", "?a can't be a name, since it's a variable"),
    ("(kind T _)", "_ can't be a name, since it's a variable"),
    ("(relation ----)", "---- is reserved"),
    ("(relation !=)", "!= is reserved"),
    ("(kind T ((a)))", "expected NAME or (NAME KIND ...)"),
    ("(kind T (f U))", "there is no kind U"),
    ("(kind T a) (kind T b)", "there is already a kind T"),
    ("(kind T a) (kind U a)", "a is already a construct of T"),
    ("(relation r) (relation r)", "there is already a relation r"),
    ("(relation r) (rule R r) (rule R r)", "there is already a rule R"),
    ("(never (p ?x) (q ?x))", "this never needs a name"),
    ("(never N p)", "expected (never NAME JUDGMENT JUDGMENT)"),
    ("(never N p q r)", "expected (never NAME JUDGMENT JUDGMENT)"),
    ("(never N --- p)", "expected (never NAME JUDGMENT JUDGMENT)"),
    ("(never N p q) (never N q p)", "there is already a never N"),
    ("(relation r (out U))", "there is no kind U"),
    ("(relation r T)", "expected (in KIND), (out KIND), unique or partial, but found T"),
  )
  expect problems(source) == ["bad declaration: {message}"]
}

test "one mistake doesn't hide the next" {
  expect problems("(kind T (f U) (g V))")
    == ["bad declaration: there is no kind U", "bad declaration: there is no kind V"]
}
