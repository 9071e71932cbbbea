fn reprinted(source: Str) -> Text { parse(source).map(form => "{form}").join(" ") }

fn refusal(source: Str) -> Text {
  _ = parse(source) catch e { return "{e.line}:{e.column}: {e.message}" }
  "accepted"
}

test "blanks and comments only separate forms" {
  expect reprinted("") == ""
  expect reprinted(" ( a(b\tc)()) ; (not this\r\nd;nor this") == "(a (b c) ()) d"
  expect reprinted("(⊢\u{a0}?Γ ?e′\u{2009}(→ ?τ₁ ?τ₂))") == "(⊢ ?Γ ?e′ (→ ?τ₁ ?τ₂))"
}

test "a form knows where it starts" {
  expect parse("ab (c)\n d").map(form => form.offset) == [0, 3, 8]
}

test "broken text is refused at the place that broke it" {
  expect refusal("(a)\n (b (c)") == "2:2: this ( is never closed"
  expect refusal("(τ))") == "1:4: this ) closes nothing"
  expect refusal("(a\u{1b}[2J)") == "1:3: this character isn't printable"
}

test "nesting is refused before it can overflow the stack" {
  expect refusal("(".repeat(1000) + ")".repeat(1000)) == "accepted"
  expect refusal("(".repeat(100_000)) == "1:1001: this is nested too deeply"
}

test "what's printed reads back the same" (source: Text) {
  once = reprinted(source) catch _ { return }
  expect reprinted(once) == once
}

fn offsets_in(form: Form, source: Str) -> List<Size> {
  match form.shape {
    :word(word) => {
      expect source[form.offset..].starts_with(word)
      [form.offset]
    }
    :group(items) => {
      expect source[form.offset..].starts_with("(")
      [form.offset] + items.flat_map(item => offsets_in(item, source))
    }
  }
}

// Only its offset tells one `_` from another in the same rule.
test "each form has an offset of its own, where it's written" {
  pieces = ["_", "τ", "(", ")", " ", ";_\n", "(_ _)"]
  for a in pieces {
    for b in pieces {
      for c in pieces {
        source = "({a}{b}{c}) {a}{c}"
        top_forms = parse(source) catch _ { continue }
        offsets = top_forms.flat_map(form => offsets_in(form, source))
        expect offsets.is_sorted() and Set.of(offsets).size == offsets.size
      }
    }
  }
}
