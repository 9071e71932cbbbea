// How the checks bear on each other.
import random
import ./helpers { problems, report }

const bits = "(kind Bit 0 1) (relation f (in Bit) (out Bit) unique) (rule Zero (f 0 0))"

test "a rule with a malformed conclusion covers and overlaps nothing" {
  expect problems("{bits} (rule Any (f ?a))") == [
    "uncovered: no rule covers 1: (f 1 _)",
    "malformed judgment: in Any, f takes 2 terms, but is given 1",
  ]
}

test "a rule with a malformed premise still covers and overlaps" {
  expect problems("{bits} (rule Any (g ?a ?b) --- (f ?a ?b))") == [
    "overlap: Zero and Any both match (f 0 _)",
    "malformed judgment: in Any, there is no relation g",
  ]
}

test "a malformed inequality excuses no overlap" {
  expect problems("{bits} (rule Any (!= ?a 0 0) --- (f ?a 1))") == [
    "overlap: Zero and Any both match (f 0 _)",
    "malformed judgment: in Any, != takes 2 terms, but is given 3",
  ]
  expect problems("{bits} (rule Any (!= ?a 0) --- (f ?a 1))") == []
}

test "a constant is the same with or without parentheses" {
  expect problems("{bits} (rule One (f (1) 0)) (rule Again (f (0) 1))")
    == ["overlap: Zero and Again both match (f 0 _)"]
}

test "a kind, a construct, a relation and a rule may share a name, and case matters" {
  expect problems("(kind a a A) (relation a (in a) unique) (rule a (a a)) (rule A (a A))") == []
}

test "a unique relation can't take its answer from one that isn't" {
  expect problems("""
    {bits} (relation pick (out Bit))
    (rule A (pick 0)) (rule B (pick 1)) (rule One (pick ?b) --- (f 1 ?b))
    """)
    == ["many answers: in One, no unique premise fixes ?b"]
}

test "a relation with no inputs has nothing to cover, and all of its rules overlap" {
  expect problems("(relation r unique)") == []
  expect problems("(relation r unique) (rule A r) (rule B r)") == ["overlap: A and B both match r"]
}

const draft: Str = embed "../examples/draft.rules"
const line_endings: List<Text> = ["\n", "\r\n", "\r", "\u{85}", "\u{2028}", "\u{2029}"]

test "no choice of line endings changes the report" (seed: u32) {
  var rng = random.new(seed), plain = "", mixed = ""
  for line in draft.lines() {
    if rng.chance(0.05) { continue }  // This may break the syntax or a declaration.

    // A line feed would join a carriage return that's just before it.
    endings = line_endings.filter(ending => not (mixed + line).ends_with("\r") or ending != "\n")
    plain.add("{line}\n")
    mixed.add("{line}{endings[rng.below(endings.size)]}")
  }

  expect report(mixed) == report(plain)
}

test "no other blank or control character ends a comment or a line" {
  for code in 0..=0x3000 {
    c = Char.of(u32(code)) else panic("it's a character")
    if (c.is_space() or c.is_unsafe_to_print()) and not line_endings.has("{c}") {
      expect report(";{c}(\n)")[0] == "<stdin>:2:1: syntax error: this ) closes nothing"
    }
  }
}
