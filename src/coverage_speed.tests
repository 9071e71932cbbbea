// Rules that cover a construct by one of its parts, among others that would take hours to search.
// These tests fail by running out of time.
import random
import ./helpers { applied, problems, report }

// A `sys` of `width` parts, which has `_` wherever `given` has no pattern.
fn sys(width: Size, given: [(Size, Text)]) -> Text {
  var parts = List<Text>.filled(width, "_")
  for (at, pattern) in given { parts[at] = pattern }
  "(sys {parts.join(" ")})"
}

fn axioms(relation: Str, patterns: [Text]) -> Text {
  List
    .filled_by(patterns.size, at => "(rule {relation}{at} ({relation} {patterns[at]}))\n")
    .join("")
}

test "two rules for a bus are enough, however many caches have rules" {
  count = each(16, 32)
  width = 2 * count + 1
  var patterns = ["free", "held"].map(bus => sys(width, [(0, bus)]))
  for cache in 0..count {
    for (line, op) in [("M", "evict"), ("E", "store"), ("S", "snoop"), ("I", "load")] {
      patterns.push(sys(width, [(2 * cache + 1, line), (2 * cache + 2, op)]))
    }
  }

  expect report("""
    (kind Bus free held) (kind Line M E S I) (kind Op load store evict snoop)
    (kind Sys (sys Bus{" Line Op".repeat(count)})) (relation live (in Sys))
    {axioms("live", patterns)}
    """)
    == ["{4 * count + 2} rules checked, 0 problems found."]
}

test "two rules for a mode that comes last are enough, however many processes have rules" {
  count = each(20, 40)
  width = 2 * count + 1
  var patterns = List<Text>()
  for process in 0..count {
    for (pc, flag) in [("idle", "up"), ("busy", "down")] {
      patterns.push(sys(width, [(2 * process, pc), (2 * process + 1, flag)]))
    }
  }

  for mode in ["run", "halt"] { patterns.push(sys(width, [(2 * count, mode)])) }
  expect report("""
    (kind Mode run halt) (kind Pc idle busy) (kind Flag up down)
    (kind Sys (sys{" Pc Flag".repeat(count)} Mode)) (relation live (in Sys))
    {axioms("live", patterns)}
    """)
    == ["{2 * count + 2} rules checked, 0 problems found."]
}

const part_count = 62

// Patterns that cover a V between them, and have no term in common.
fn draw_cases(depth: Int, edit rng: random.Rng) -> List<Text> {
  parts = List.filled_by(3, _ => {
    if depth == 0 or rng.chance(0.6) {
      List<Text>.filled(1, "_")
    } else {
      draw_cases(depth - 1, edit rng)
    }
  })

  applied("nil", []) + applied("one", parts[..1]) + applied("two", parts[1..])
}

// Some rules take all the cases of one part. Each of the others looks at one or two other parts.
fn draw_cover(edit rng: random.Rng) -> List<Text> {
  places = rng.sample(List.filled_by(part_count, at => Size(at)), part_count)
  var patterns = draw_cases(1, edit rng).map(each => sys(part_count, [(places[0], each)]))
  for at in 2..part_count by 2 {
    if rng.chance(0.3) { patterns.push(sys(part_count, [(places[at], "(one nil)")])) }
    for each in draw_cases(0, edit rng) {
      patterns.push(sys(part_count, [(places[at], each), (places[at + 1], each)]))
    }
  }

  rng.shuffle(edit patterns)
  patterns
}

test "wherever the deciding part comes, and whatever its cases, there's no wait" (seed: u32) {
  set_time_limit(120s)
  var rng = random.new(seed)
  patterns = draw_cover(edit rng)
  rules = match rng.below(3) {
    0 => "(relation live (in Sys)) {axioms("live", patterns)}"
    1 => """
      (relation live (in Net)) (rule Down (live (net _ nil)))
      {axioms("live", patterns.map(pattern => "(net {pattern} _)"))}
      """
    else => """
      (relation ok (in Sys)) (rule Ok (live ?s) (safe ?s) --- (ok ?s))
      (relation live (in Sys) partial) {axioms("live", patterns)}
      (relation safe (in Sys) partial) {axioms("safe", draw_cover(edit rng))}
      """
  }

  expect problems("""
    (kind V nil (one V) (two V V)) (kind Sys (sys{" V".repeat(part_count)})) (kind Net (net Sys V))
    {rules}
    """)
    == []
}
