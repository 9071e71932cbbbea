fn reprinted(source: Str) -> Text { parse(source).map(form => "{form}").join(" ") }

fn refusal(source: Str) -> Text {
  _ = parse(source) catch e { return "{e.line}:{e.column}: {e.message}" }
  "accepted"
}

test "blanks and comments only separate forms" {
  expect reprinted("") == ""
  expect reprinted(" ( a(b\tc)()) ; (not this\r\nd;nor this") == "(a (b c) ()) d"
  expect reprinted("(⊢\u{a0}?Γ ?e′\u{2009}(→ ?τ₁ ?τ₂))") == "(⊢ ?Γ ?e′ (→ ?τ₁ ?τ₂))"
}

test "a form knows where it starts" {
  expect parse("ab (c)\n d").map(form => form.offset) == [0, 3, 8]
}

test "broken text is refused at the place that broke it" {
  expect refusal("(a)\n (b (c)") == "2:2: this ( is never closed"
  expect refusal("(τ))") == "1:4: this ) closes nothing"
  expect refusal("(a\u{1b}[2J)") == "1:3: this character isn't printable"
}

const invisible_codes: List<Int> = [
  0x00ad, 0x034f, 0x180e, 0x200b, 0x200c, 0x200d, 0x2060, 0x2061, 0x2062, 0x2063, 0x2064, 0xfe00,
  0xfe01, 0xfe02, 0xfe03, 0xfe04, 0xfe05, 0xfe06, 0xfe07, 0xfe08, 0xfe09, 0xfe0a, 0xfe0b, 0xfe0c,
  0xfe0d, 0xfe0e, 0xfe0f, 0xfeff,
]

test "an invisible character is refused wherever it is, except in a comment" {
  source = "(rule R (f ?xs _) --- (f -10)) end"
  for code in invisible_codes {
    c = Char.of(u32(code)) else panic("it's a character")
    for at in 0..=source.size {
      expect refusal("{source[..at]}{c}{source[at..]}")
        == "1:{at + 1}: this character isn't printable"
    }

    expect reprinted(";{c} a{c}b\n{source};{c}") == source
  }
}

test "a name keeps any other character that's safe to print" {
  for code in 0x80..0x10000 {
    c = Char.of(u32(code)) else continue
    if invisible_codes.has(code) or c.is_space() or c.is_unsafe_to_print() { continue }
    expect reprinted("?t{c}") == "?t{c}"
  }
}

test "nesting is refused before it can overflow the stack" {
  expect refusal("(".repeat(1000) + ")".repeat(1000)) == "accepted"
  expect refusal("(".repeat(100_000)) == "1:1001: this is nested too deeply"
}

test "what's printed reads back the same" (source: Text) {
  once = reprinted(source) catch _ { return }
  expect reprinted(once) == once
}

fn offsets_in(form: Form, source: Str) -> List<Size> {
  match form.shape {
    :word(word) => {
      expect source[form.offset..].starts_with(word)
      [form.offset]
    }
    :group(items) => {
      expect source[form.offset..].starts_with("(")
      [form.offset] + items.flat_map(item => offsets_in(item, source))
    }
  }
}

// Only its offset tells one `_` from another in the same rule.
test "each form has an offset of its own, where it's written" {
  pieces = ["_", "τ", "(", ")", " ", ";_\n", "(_ _)"]
  for a in pieces {
    for b in pieces {
      for c in pieces {
        source = "({a}{b}{c}) {a}{c}"
        top_forms = parse(source) catch _ { continue }
        offsets = top_forms.flat_map(form => offsets_in(form, source))
        expect offsets.is_sorted() and Set.of(offsets).size == offsets.size
      }
    }
  }
}
