// Reads a rule or a `never`, and verifies the kind of each term in it.
import ./disputes { Reading }
import ./findings { Category, Finding }
import ./forms { Form }
import ./language { Declaration, Language, differs, find_bar, is_variable }
import ./numerals { is_numeral }
import ./rules { Argument, Judgment, Never, Rule, Scope, are_apart }
import ./spelling { spell_judgments, spells, spells_judgment, spells_never, spells_rule }
import ./terms { Term, Variable, occurs }
import ./well_formed {
  extends, fits_language, has_kind, is_well_formed, is_well_formed_in, is_well_formed_never,
  is_well_formed_rule,
}

// The kind of variables and numerals that are only ever compared with each other. Nothing gives
// those variables a value either, which the flow check reports. No declared kind has this name.
const no_kind = ""

spec fn belongs_to(judgment: Judgment, rule: Size) -> Bool {
  every variable: Variable {
    if judgment.uses(variable) { variable.rule == rule and variable.generation == 0 }
  }
}

// It has the entries of `earlier` first.
spec fn grew_from(scope: Scope, earlier: Scope) -> Bool {
  extends(scope, earlier)
    and scope.size >= earlier.size
    and every at in 0..earlier.size { scope.key_at(at) == earlier.key_at(at) }
}

// Leaves out the rules that have no well-formed conclusion.
pub fn read_rules(
  language: Language,
  declarations: [Declaration],
  edit findings: List<Finding>,
) -> List<Rule> {
  // Variables in different rules are distinct, whatever their names.
  claim are_apart(result)
  claim every rule in result { fits_language(language, rule) }
  claim every rule in result { rule.is_original() }

  // A malformed judgment never passes, and the rules that are checked are the ones that were
  // written.
  claim findings.size >= (old findings).size
  claim if findings.size == (old findings).size {
    result.size == declarations.size and every at, rule in result {
      spells_rule(declarations[at].body, rule) and is_well_formed_rule(language, rule)
    }
  }

  var rules = List<Rule>()
  for number, declaration in declarations {
    invariant every rule in rules {
      every variable: Variable {
        if rule.uses(variable) { variable.rule < number }
      }
    }

    if read_rule(language, number, declaration, edit findings) is some(rule) { rules.push(rule) }
  }

  rules
}

// Reports the first mistake in each judgment. Returns none if there's no well-formed conclusion.
fn read_rule(
  language: Language,
  number: Size,
  declaration: Declaration,
  edit findings: List<Finding>,
) -> Rule? {
  claim if result is some(rule) { spells_rule(declaration.body, rule) }
  claim if result is some(rule) { fits_language(language, rule) }
  claim if result is some(rule) { rule.is_original() }
  claim findings.size >= (old findings).size
  claim if findings.size == (old findings).size {
    result is some(rule) and is_well_formed_rule(language, rule)
  }

  claim if result is some(rule) {
    every variable: Variable {
      if rule.uses(variable) { variable.rule == number }
    }
  }

  Declaration { offset, name, body, .. } = declaration
  (premise_forms, conclusion_form) = split_at_bar(body) else {
    message = "in {name}, expected premises, --- and one conclusion, or a conclusion alone"
    findings.push(Finding { offset, category: :malformed_rule, message })
    return none
  }

  if is_inequality(conclusion_form) {
    findings.push(found_in(name, misplaced_inequality(conclusion_form)))
    return none
  }

  // The conclusion goes first, so that a premise that disagrees with it gets the blame.
  // Inequalities go last, since they take their kinds from the other judgments.
  var scope = Scope(), mistakes = List<Finding>()
  conclusions = read_judgments(language, number, [conclusion_form], edit scope, edit mistakes)
  conclusion_scope = copy scope
  forms = premise_forms.sorted_by(is_inequality)
  var premises = read_judgments(language, number, forms, edit scope, edit mistakes)
  findings.append(mistakes.map(mistake => found_in(name, mistake)))

  [conclusion] = conclusions else return none
  has_malformed_premise = premises.size < forms.size
  if has_malformed_premise {
    readings = forms.filter_map(form => read_alone(language, number, form, copy conclusion_scope))
    premises = disputes.premises_that_count(conclusion, premises, readings)
  }

  rule = Rule { offset, name, premises, has_malformed_premise, conclusion }
  prove is_well_formed_in(language, scope, rule)
  rule
}

// Reads a premise as if it were its rule's only one. `scope` has the kinds from the conclusion.
fn read_alone(language: Language, rule: Size, form: Form, take scope: Scope) -> Reading? {
  premise = read_judgment(language, rule, form, edit scope) catch _ { return none }
  Reading { is_inequality: premise.relation == differs, scope }
}

// Leaves out each `never` that has a malformed judgment.
pub fn read_nevers(
  language: Language,
  declarations: [Declaration],
  edit findings: List<Finding>,
) -> List<Never> {
  proved require every declaration in declarations { declaration.body.size == 2 }
  claim every declared in result { declared.is_original() }
  claim findings.size >= (old findings).size
  claim if findings.size == (old findings).size {
    result.size == declarations.size and every at, declared in result {
      spells_never(declarations[at].body, declared) and is_well_formed_never(language, declared)
    }
  }

  var nevers = List<Never>()
  for declaration in declarations {
    if read_never(language, declaration, edit findings) is some(each) { nevers.push(each) }
  }

  nevers
}

fn read_never(
  language: Language,
  declaration: Declaration,
  edit findings: List<Finding>,
) -> Never? {
  proved require declaration.body.size == 2
  claim if result is some(declared) { declared.is_original() }
  claim findings.size >= (old findings).size
  claim if findings.size == (old findings).size {
    result is some(declared)
      and spells_never(declaration.body, declared)
      and is_well_formed_never(language, declared)
  }

  Declaration { offset, name, body, .. } = declaration
  var scope = Scope(), mistakes = body.filter(is_inequality).map(misplaced_inequality)
  forms = body.filter(form => not is_inequality(form))

  // Any rule's number will do, since these variables are only unified with copies of rules.
  judgments = read_judgments(language, 0, forms, edit scope, edit mistakes)
  findings.append(mistakes.map(mistake => found_in(name, mistake)))

  [first, second] = judgments else return none
  Never { offset, name, first, second }
}

fn split_at_bar(body: [Form]) -> ([Form], Form)? {
  match find_bar(body) {
    none if body.size == 1 => (body[..0], body[0])
    some(bar) if bar == body.size - 2 => (body[..bar], body[bar + 1])
    else => none
  }
}

fn malformed(form: Form, take message: Text) -> Finding {
  Category.malformed_judgment.at(form, message)
}

fn misplaced_inequality(form: Form) -> Finding {
  malformed(form, "{differs} can only be a premise")
}

fn found_in(name: Str, mistake: Finding) -> Finding {
  Finding { ..mistake, message: "in {name}, {mistake.message}" }
}

fn read_judgments(
  language: Language,
  rule: Size,
  forms: [Form],
  edit scope: Scope,
  edit mistakes: List<Finding>,
) -> List<Judgment> {
  claim every judgment in result { belongs_to(judgment, rule) }
  claim if result.size == forms.size { spell_judgments(forms, result) }
  claim if result.size == forms.size and not forms.any(is_inequality) {
    every at, judgment in result { spells_judgment(forms[at], judgment) }
  }

  claim mistakes.size >= (old mistakes).size
  claim mistakes.size - (old mistakes).size == forms.size - result.size
  claim extends(scope, old scope)
  claim every wider: Scope {
    if extends(wider, scope) {
      every judgment in result { is_well_formed(language, wider, judgment) }
    }
  }

  var judgments = List<Judgment>(), unread = copy forms
  while not unread.is_empty() {
    invariant if mistakes.size == (old mistakes).size and not forms.any(is_inequality) {
      unread == forms[judgments.size..]
        and every at, judgment in judgments { spells_judgment(forms[at], judgment) }
    }

    invariant every form in unread { forms.has(form) }
    invariant every judgment in judgments {
      any form in forms { spells_judgment(form, judgment) }
    }

    invariant if mistakes.size == (old mistakes).size {
      every form in forms {
        unread.has(form) or any judgment in judgments { spells_judgment(form, judgment) }
      }
    }

    invariant mistakes.size - (old mistakes).size == forms.size - unread.size - judgments.size

    // A judgment stays well formed, whatever kinds the later ones add.
    invariant extends(scope, old scope) and every wider: Scope {
      if extends(wider, scope) {
        every judgment in judgments { is_well_formed(language, wider, judgment) }
      }
    }

    form = unread.remove(unread.find_where(each => not awaits_kind(language, each, scope)) else 0)
    trusted_count = scope.size
    spec trusted = scope
    judgments.push(read_judgment(language, rule, form, edit scope)) catch mistake {
      mistakes.push(mistake)

      // The kinds that a malformed judgment gave to variables could make good ones look wrong.
      while scope.size > trusted_count {
        invariant grew_from(scope, trusted)

        scope.swap_remove(scope.key_at(scope.size - 1))
      }
    }
  }

  judgments
}

fn read_judgment(language: Language, rule: Size, form: Form, edit scope: Scope) -> Judgment {
  claim if succeeds { belongs_to(result, rule) }
  claim grew_from(scope, old scope)
  claim every wider: Scope {
    if succeeds and extends(wider, scope) { is_well_formed(language, wider, result) }
  }

  claim if succeeds { spells_judgment(form, result) }

  (name, rest) = form.head_and_rest() else fail malformed(form, "expected (RELATION TERM ...)")
  if name == differs {
    return read_inequality(language, rule, form, rest, edit scope)
  }

  relation = language.relations.get(name) else fail malformed(form, "there is no relation {name}")
  check_count(form, name, relation.positions.size, rest.size)

  var arguments = List<Argument>()
  for at, position in relation.positions {
    invariant arguments.size == at and grew_from(scope, old scope)
    invariant every wider: Scope {
      if extends(wider, scope) {
        every i, argument in arguments {
          has_kind(language, wider, argument.term, relation.positions[i].kind)
        }
      }
    }

    term = read_term(language, rule, rest[at], position.kind, edit scope)
    arguments.push(Argument { mode: position.mode, term })
  }

  Judgment { offset: form.offset, relation: name, arguments }
}

fn is_inequality(form: Form) -> Bool { form.head_and_rest() is some((name, _)) and name == differs }

fn read_inequality(
  language: Language,
  rule: Size,
  form: Form,
  sides: [Form],
  edit scope: Scope,
) -> Judgment {
  claim if succeeds { belongs_to(result, rule) }
  claim grew_from(scope, old scope)
  claim every wider: Scope {
    if succeeds and extends(wider, scope) { is_well_formed(language, wider, result) }
  }

  claim if succeeds {
    result.offset == form.offset
      and result.relation == differs
      and result.arguments.size == sides.size
      and every at, side in sides { spells(side, result.arguments[at].term) }
  }

  check_count(form, differs, 2, sides.size)
  kind = kind_of(language, sides[0], scope) else kind_of(language, sides[1], scope) else no_kind
  left = Argument { mode: :input, term: read_term(language, rule, sides[0], kind, edit scope) }
  right = Argument { mode: :input, term: read_term(language, rule, sides[1], kind, edit scope) }
  Judgment { offset: form.offset, relation: differs, arguments: [left, right] }
}

// Whether this is an inequality that has no kind yet. Another one may still give it a kind.
fn awaits_kind(language: Language, form: Form, scope: Scope) -> Bool {
  (name, sides) = form.head_and_rest() else return false
  name == differs and sides.all(side => kind_of(language, side, scope) is none)
}

fn kind_of(language: Language, form: Form, scope: Scope) -> Text? {
  (name, rest) = try form.head_and_rest()
  if is_variable(name) { return scope.get(name) }
  construct = try language.constructs.get(name)

  // Many kinds may have a numeral as a constant, but only one as a construct with parts.
  if is_numeral(name) and (rest.is_empty() or construct.part_kinds.is_empty()) { return none }
  construct.kind
}

fn read_term(language: Language, rule: Size, form: Form, kind: Str, edit scope: Scope) -> Term {
  claim if succeeds { spells(form, result) }
  claim grew_from(scope, old scope)
  claim every wider: Scope {
    if succeeds and extends(wider, scope) { has_kind(language, wider, result, kind) }
  }

  // Nothing, not even a numeral, passes as a term of a kind that neither lists it nor has `...`.
  claim if succeeds
      and result is :construct(head, _)
      and language.kinds.get(kind) is some(declared) {
    declared.is_open or declared.constructs.has(head)
  }

  claim if succeeds {
    every variable: Variable {
      if occurs(variable, result) { variable.rule == rule and variable.generation == 0 }
    }
  }

  if form.word() is some(word) and is_variable(word) {
    return :variable(read_variable(rule, form, word, kind, edit scope))
  }

  (name, rest) = form.head_and_rest() else fail malformed(form, "expected (CONSTRUCT TERM ...)")
  part_kinds = language.part_kinds(kind, name) else fail not_of_kind(language, form, name, kind)
  check_count(form, name, part_kinds.size, rest.size)
  var parts = List<Term>()
  for at, part_kind in part_kinds {
    invariant parts.size == at and grew_from(scope, old scope)
    invariant every wider: Scope {
      if extends(wider, scope) {
        every i, part in parts { has_kind(language, wider, part, part_kinds[i]) }
      }
    }

    parts.push(read_term(language, rule, rest[at], part_kind, edit scope))
  }

  :construct(name, parts)
}

fn not_of_kind(language: Language, form: Form, name: Str, kind: Str) -> Finding {
  if is_numeral(name) { return malformed(form, "{kind} has no constant {name}") }
  if language.constructs.get(name) is some(construct) {
    return malformed(form, "{name} has kind {construct.kind}, but {kind} is expected here")
  }

  hint = if form.shape is :word(_) { " (a variable is written ?{name})" } else { "" }
  malformed(form, "there is no construct {name}{hint}")
}

fn read_variable(rule: Size, form: Form, name: Str, kind: Str, edit scope: Scope) -> Variable {
  if name == "_" { return Variable { rule, name, blank_at: form.offset } }

  first_kind = scope.get_or_insert(name, kind)
  if first_kind != kind {
    fail malformed(form, "{name} has kind {first_kind} elsewhere, but {kind} is expected here")
  }

  Variable { rule, name }
}

fn check_count(form: Form, name: Str, expected: Size, given: Size) {
  if given != expected {
    fail malformed(form, "{name} takes {expected.with_noun("term", "terms")}, but is given {given}")
  }
}
