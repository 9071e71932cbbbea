// Rules about a state with many parts, which would take hours to search in the wrong order. These
// tests fail by running out of time.
import random
import ./helpers { applied, form_of, matches, problems, report, uncovered }

// A state of `width` parts, which has `others` wherever `given` has nothing.
fn sys(width: Size, given: [(Size, Text)], others: Str = "_") -> Text {
  var parts = List<Text>.filled(width, others)
  for (at, part) in given { parts[at] = part }
  "(sys {parts.join(" ")})"
}

fn axioms(relation: Str, patterns: [Text]) -> Text {
  List
    .filled_by(patterns.size, at => "(rule {relation}{at} ({relation} {patterns[at]}))\n")
    .join("")
}

test "two rules for a bus are enough, however many caches have rules" {
  count = each(16, 32)
  width = 2 * count + 1
  var patterns = ["free", "held"].map(bus => sys(width, [(0, bus)]))
  for cache in 0..count {
    for (line, op) in [("M", "evict"), ("E", "store"), ("S", "snoop"), ("I", "load")] {
      patterns.push(sys(width, [(2 * cache + 1, line), (2 * cache + 2, op)]))
    }
  }

  expect report("""
    (kind Bus free held) (kind Line M E S I) (kind Op load store evict snoop)
    (kind Sys (sys Bus{" Line Op".repeat(count)})) (relation live (in Sys))
    {axioms("live", patterns)}
    """)
    == ["{4 * count + 2} rules checked, 0 problems found."]
}

test "two rules for a mode that comes last are enough, however many processes have rules" {
  count = each(20, 40)
  width = 2 * count + 1
  var patterns = List<Text>()
  for process in 0..count {
    for (pc, flag) in [("idle", "up"), ("busy", "down")] {
      patterns.push(sys(width, [(2 * process, pc), (2 * process + 1, flag)]))
    }
  }

  for mode in ["run", "halt"] { patterns.push(sys(width, [(2 * count, mode)])) }
  expect report("""
    (kind Mode run halt) (kind Pc idle busy) (kind Flag up down)
    (kind Sys (sys{" Pc Flag".repeat(count)} Mode)) (relation live (in Sys))
    {axioms("live", patterns)}
    """)
    == ["{2 * count + 2} rules checked, 0 problems found."]
}

const part_count = 62

// Patterns that cover a V between them, and have no term in common.
fn draw_cases(depth: Int, edit rng: random.Rng) -> List<Text> {
  parts = List.filled_by(3, _ => {
    if depth == 0 or rng.chance(0.6) {
      List<Text>.filled(1, "_")
    } else {
      draw_cases(depth - 1, edit rng)
    }
  })

  applied("nil", []) + applied("one", parts[..1]) + applied("two", parts[1..])
}

// Some rules take all the cases of one part. Each of the others looks at one or two other parts.
fn draw_cover(edit rng: random.Rng) -> List<Text> {
  places = rng.sample(List.filled_by(part_count, at => Size(at)), part_count)
  var patterns = draw_cases(1, edit rng).map(each => sys(part_count, [(places[0], each)]))
  for at in 2..part_count by 2 {
    if rng.chance(0.3) { patterns.push(sys(part_count, [(places[at], "(one nil)")])) }
    for each in draw_cases(0, edit rng) {
      patterns.push(sys(part_count, [(places[at], each), (places[at + 1], each)]))
    }
  }

  rng.shuffle(edit patterns)
  patterns
}

test "wherever the deciding part comes, and whatever its cases, there's no wait" (seed: u32) {
  set_time_limit(120s)
  var rng = random.new(seed)
  patterns = draw_cover(edit rng)
  rules = match rng.below(3) {
    0 => "(relation live (in Sys)) {axioms("live", patterns)}"
    1 => """
      (relation live (in Net)) (rule Down (live (net _ nil)))
      {axioms("live", patterns.map(pattern => "(net {pattern} _)"))}
      """
    else => """
      (relation ok (in Sys)) (rule Ok (live ?s) (safe ?s) --- (ok ?s))
      (relation live (in Sys) partial) {axioms("live", patterns)}
      (relation safe (in Sys) partial) {axioms("safe", draw_cover(edit rng))}
      """
  }

  expect problems("""
    (kind V nil (one V) (two V V)) (kind Sys (sys{" V".repeat(part_count)})) (kind Net (net Sys V))
    {rules}
    """)
    == []
}

// A machine's state has registers with `value_count` values each, and a mode, which is written at
// `mode_at` among them. Each mode has a rule for every value of one register, and ignores the rest.
data Machine { register_count: Size, value_count: Size, mode_at: Size }

fn Machine.judgment(self, mode: Size, value: Size) -> Text {
  register_at = if mode < @mode_at { mode } else { mode + 1 }
  "(step {sys(@register_count + 1, [(@mode_at, "m{mode}"), (register_at, "v{value}")])})"
}

fn Machine.source(self, forgotten: Text? = none) -> Text {
  var source = """
    (kind Value {List.filled_by(@value_count, value => "v{value}").join(" ")})
    (kind Mode {List.filled_by(@register_count, mode => "m{mode}").join(" ")})
    (kind Sys {sys(@register_count + 1, [(@mode_at, "Mode")], "Value")})
    (relation step (in Sys))
    """
  for mode in 0..@register_count {
    for value in 0..@value_count {
      judgment = @judgment(mode, value)
      if judgment != forgotten { source.add("(rule R{mode}-{value} {judgment})") }
    }
  }

  source
}

// Trying each combination of the registers would take hours, and so fail on the time limit.
test "a machine whose mode is written last is checked quickly" {
  expect problems(Machine { register_count: 6, value_count: 35, mode_at: 6 }.source()) == []
}

test "wherever a machine's mode is written, a forgotten rule is found in time" (seed: u32) {
  var rng = random.new(seed)
  register_count = 1 + rng.below(14)
  value_count = 2 + rng.below(7)
  machine = Machine { register_count, value_count, mode_at: rng.below(register_count + 1) }
  expect problems(machine.source()) == []

  forgotten = machine.judgment(rng.below(register_count), rng.below(value_count))
  lines = problems(machine.source(forgotten))
  expect lines.size == 1
  var example = copy lines[0].trim_prefix("uncovered: no rule covers this case of sys: ")
  if register_count == 1 { example = example.replace("_", "m0") }  // There's no other mode.
  expect matches(form_of(forgotten), form_of(example))
}

// Trying each way in which the registers can differ from that term would never end.
test "a term that's shut out of each of many registers is checked quickly" {
  zero = each("nil", "(cell nil nil)", "(cell (cell nil nil) nil)")
  variables = List.filled_by(32, at => (Size(at), "?r{at}"))
  var source = """
    (kind V nil (cell V V)) (kind Sys {sys(32, [], "V")}) (relation ok (in Sys))
    (rule Rest {variables.map(((_, name)) => "(!= {name} {zero})").join(" ")}
      --- (ok {sys(32, variables)}))
    """
  for at in 0..32 {
    if at == 31 { expect uncovered(source).size == 1 }
    source.add("(rule Zero{at} (ok {sys(32, [(at, zero)])}))")
  }

  expect problems(source) == []
}

// The two parts of a state that one relation looks at.
fn own_parts(relation: Size, left: Str, right: Str) -> List<(Size, Text)> {
  [(relation, left), (57 - relation, right)]
}

// `ok` hands a state to 29 relations, and each has a rule for each of its `values`.
fn chapter(values: fn(Size) -> List<(Text, Text)>) -> Text {
  var source = """
    (kind V nil (one V) (two V V)) (kind Sys {sys(58, [], "V")}) (relation ok (in Sys))
    (rule Ok {List.filled_by(29, number => "(r{number} ?s)").join(" ")} --- (ok ?s))
    """
  for number in 0..29 {
    source.add("(relation r{number} (in Sys) partial)")
    for at, (left, right) in values(number) {
      source.add("(rule R{number}-{at} (r{number} {sys(58, own_parts(number, left, right))}))")
    }
  }

  source
}

fn value_pairs() -> List<(Text, Text)> {
  values: List<Text> = ["nil", "(one _)", "(two _ _)"]
  values.flat_map(left => values.map(right => (copy left, copy right)))
}

// Trying each combination of the relations' rules would never end.
test "relations that each look at their own parts of a term are checked quickly" {
  expect problems(chapter(_ => value_pairs())) == []

  careless = each(0, 14, 28)
  lines = uncovered(chapter(number => value_pairs()[if number == careless { 1 } else { 0 }..]))
  expect lines.size == 1
  example = lines[0].strip_prefix("this case of sys: ") else panic("it's covered in part")
  expect matches(form_of("(ok {sys(58, own_parts(careless, "nil", "nil"))})"), form_of(example))
}

test "two among many relations are quickly found to have no term in common" {
  source = chapter(_ => value_pairs()[1..]) + """
    (relation start (in Sys) partial) (rule Start (start {sys(58, own_parts(each(0, 28), "nil", "nil"))}))
    (relation both (in Sys)) (rule Both (ok ?s) (start ?s) --- (both ?s))
    """
  expect uncovered(source).last() == "sys: (both {sys(58, [])})"
}
