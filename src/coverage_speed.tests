// Rules that cover a construct by one of its parts, among others that would take hours to search.
// These tests fail by running out of time.
import ./helpers { report }

// A `sys` of `width` parts, which has `_` wherever `given` has no pattern.
fn sys(width: Size, given: [(Size, Text)]) -> Text {
  var parts = List<Text>.filled(width, "_")
  for (at, pattern) in given { parts[at] = pattern }
  "(sys {parts.join(" ")})"
}

fn axioms(relation: Str, patterns: [Text]) -> Text {
  List
    .filled_by(patterns.size, at => "(rule {relation}{at} ({relation} {patterns[at]}))\n")
    .join("")
}

test "two rules for a bus are enough, however many caches have rules" {
  count = each(16, 32)
  width = 2 * count + 1
  var patterns = ["free", "held"].map(bus => sys(width, [(0, bus)]))
  for cache in 0..count {
    for (line, op) in [("M", "evict"), ("E", "store"), ("S", "snoop"), ("I", "load")] {
      patterns.push(sys(width, [(2 * cache + 1, line), (2 * cache + 2, op)]))
    }
  }

  expect report("""
    (kind Bus free held) (kind Line M E S I) (kind Op load store evict snoop)
    (kind Sys (sys Bus{" Line Op".repeat(count)})) (relation live (in Sys))
    {axioms("live", patterns)}
    """)
    == ["{4 * count + 2} rules checked, 0 problems found."]
}

test "two rules for a mode that comes last are enough, however many processes have rules" {
  count = each(20, 40)
  width = 2 * count + 1
  var patterns = List<Text>()
  for process in 0..count {
    for (pc, flag) in [("idle", "up"), ("busy", "down")] {
      patterns.push(sys(width, [(2 * process, pc), (2 * process + 1, flag)]))
    }
  }

  for mode in ["run", "halt"] { patterns.push(sys(width, [(2 * count, mode)])) }
  expect report("""
    (kind Mode run halt) (kind Pc idle busy) (kind Flag up down)
    (kind Sys (sys{" Pc Flag".repeat(count)} Mode)) (relation live (in Sys))
    {axioms("live", patterns)}
    """)
    == ["{2 * count + 2} rules checked, 0 problems found."]
}
