// The kinds, constructs and relations that a file declares.
import ./findings { Category, Finding }
import ./forms { Form }
import ./numerals { is_numeral }
import ./well_formed { parts_of }

// Ends the list of an open kind's constructs, and stands for the constants that it doesn't list.
pub const ellipsis = "..."

// The built-in premise that two known terms differ.
pub const differs = "!="

// An open kind, such as names or numbers, has endlessly many constants besides `constructs`.
pub data Kind { constructs: List<Text> = [], is_open: Bool = false }
pub data Construct { kind: Text, part_kinds: List<Text> }

pub type Mode = input | output
pub data Position { mode: Mode, kind: Text }

pub data Relation {
  name: Text,
  offset: Size,
  positions: List<Position> = [],
  is_unique: Bool = false,   // It's meant to have only one answer for the same inputs.
  is_partial: Bool = false,  // It's meant to leave some constructs without a rule.
}

pub type Language {
  pub readonly kinds: Map<Text, Kind> = Map(),
  pub readonly constructs: Map<Text, Construct> = Map(),
  pub readonly relations: Map<Text, Relation> = Map(),
}
  // A kind lists just its own constructs, and all of them.
  claim every kind_name, kind in @kinds {
    every name in kind.constructs { @constructs.get(name)?.kind == kind_name }
  }
  claim every name, construct in @constructs {
    @kinds.get(construct.kind) is some(kind) and kind.constructs.has(name)
  }

  claim every name, relation in @relations { relation.name == name }

  // Reports give these two words meanings of their own.
  claim not @constructs.has("_") and not @constructs.has(ellipsis)

pub fn Language.is_unique(self, relation: Str) -> Bool {
  @relations.get(relation) is some(declared) and declared.is_unique
}

// The kinds of the parts that follow `name` in a term of this kind, or none if a rule can't write
// `name` there. Only a kind that's declared without `...` refuses a numeral.
pub fn Language.part_kinds(self, kind: Str, name: Str) -> [Text]? {
  claim result == parts_of(self, kind, name)

  if @constructs.get(name) is some(construct) and construct.kind == kind {
    return construct.part_kinds
  }

  if not is_numeral(name) or @kinds.get(kind)?.is_open == false { return none }
  some([])
}

pub type Keyword = kind | relation | rule | never

// A top-level form, `(KEYWORD NAME BODY...)`.
pub data Declaration { offset: Size, keyword: Keyword, name: Str, body: [Form] }

pub fn is_variable(word: Str) -> Bool { word.starts_with("?") or word == "_" }

// The line between a rule's premises and its conclusion.
fn is_bar(word: Str) -> Bool { word.size >= 3 and word.trim_chars("-").is_empty() }

pub fn find_bar(body: [Form]) -> Size? {
  body.find_where(form => form.word() is some(word) and is_bar(word))
}

fn bad(form: Form, take message: Text) -> Finding { Category.bad_declaration.at(form, message) }

fn check_name(form: Form, name: Str) {
  if is_variable(name) {
    fail bad(form, "{name} can't be a name, since it's a variable")
  }

  if is_bar(name) or name == ellipsis or name == differs { fail bad(form, "{name} is reserved") }
}

fn read_declaration(form: Form) -> Declaration {
  expected = "expected (kind NAME ...), (relation NAME ...), (rule NAME ...) or (never NAME ...)"
  (head, rest) = form.head_and_rest() else fail bad(form, expected)
  keyword = Keyword.from_name(head) else fail bad(form, expected)
  name = rest.first()?.word() else fail bad(form, "this {head} needs a name")
  check_name(rest[0], name)
  body = rest[1..]
  if keyword is :never and (body.size != 2 or find_bar(body) is not none) {
    fail bad(form, "expected (never NAME JUDGMENT JUDGMENT)")
  }

  Declaration { offset: form.offset, keyword, name, body }
}

pub fn read_declarations(forms: [Form], edit findings: List<Finding>) -> List<Declaration> {
  claim every declaration in result {
    if declaration.keyword is :never { declaration.body.size == 2 }
  }

  var declarations = List<Declaration>(), seen = Set<(Keyword, Text)>()
  for form in forms {
    declaration = read_declaration(form) catch finding {
      findings.push(finding)
      continue
    }

    if seen.put((declaration.keyword, declaration.name)) {
      declarations.push(declaration)
    } else {
      findings.push(bad(form, "there is already a {declaration.keyword.name} {declaration.name}"))
    }
  }

  declarations
}

// Declarations may come in any order. Whatever is reported in `findings` is left out of the result.
pub fn Language.read(declarations: [Declaration], edit findings: List<Finding>) -> Language {
  var kinds = Map<Text, Kind>()
  for declaration in declarations {
    if declaration.keyword is :kind { kinds[declaration.name] = Kind {} }
  }

  var language = Language { kinds }
  for declaration in declarations {
    match declaration.keyword {
      :kind => language.fill_kind(declaration, edit findings)
      :relation => language.add_relation(declaration, edit findings)
      :rule | :never => {}
    }
  }

  language
}

fn Language.fill_kind(edit self, declaration: Declaration, edit findings: List<Finding>) {
  Declaration { offset, name, body, .. } = declaration
  if body.is_empty() {
    message = "{name} has no constructs; for names or numbers, write (kind {name} ...)"
    findings.push(Finding { offset, category: :bad_declaration, message })
  }

  for form in body {
    if form.word() == ellipsis {
      @kinds[name].is_open = true
    } else {
      @add_construct(name, form) catch finding { findings.push(finding) }
    }
  }
}

fn Language.add_construct(edit self, kind: Str, form: Form) {
  (name, parts) = form.head_and_rest() else fail bad(form, "expected NAME or (NAME KIND ...)")
  check_name(form, name)
  if @constructs.get(name) is some(earlier) {
    fail bad(form, "{name} is already a construct of {earlier.kind}")
  }

  part_kinds = parts.map(part => @read_kind_name(part))
  @constructs[name] = Construct { kind, part_kinds }
  @kinds[kind].constructs.push(name)
}

fn Language.add_relation(edit self, declaration: Declaration, edit findings: List<Finding>) {
  var relation = Relation { name: declaration.name, offset: declaration.offset }
  for form in declaration.body {
    @extend_relation(edit relation, form) catch finding { findings.push(finding) }
  }

  @relations[declaration.name] = relation
}

fn Language.extend_relation(self, edit relation: Relation, form: Form) {
  match form.head_and_rest() {
    some(("in", [kind])) => relation.positions.push(@read_position(:input, kind))
    some(("out", [kind])) => relation.positions.push(@read_position(:output, kind))
    some(("unique", [])) => relation.is_unique = true
    some(("partial", [])) => relation.is_partial = true
    else => fail bad(form, "expected (in KIND), (out KIND), unique or partial, but found {form}")
  }
}

fn Language.read_position(self, mode: Mode, kind: Form) -> Position {
  Position { mode, kind: @read_kind_name(kind) }
}

fn Language.read_kind_name(self, form: Form) -> Text {
  if form.word() is some(name) and @kinds.has(name) { return name }
  fail bad(form, "there is no kind {form}")
}
