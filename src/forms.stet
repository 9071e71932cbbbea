// Reads text as prefix forms: words, and groups of forms in parentheses.
import scan

// `offset` is where the form starts in the source, in bytes.
pub data Form { offset: Size, shape: Shape }
pub type Shape = word(Text) | group(List<Form>)

pub fn Form.word(self) -> Str? {
  :word(word) = @shape else return none
  word
}

// Splits `(head a b)` into its first word and the rest. A bare word is a head on its own.
pub fn Form.head_and_rest(self) -> (Str, [Form])? {
  match @shape {
    :word(word) => (word, [])
    :group(items) => (try (try items.first()).word(), items[1..])
  }
}

pub Form is Shown {
  fn text(self) -> Text {
    match @shape {
      :word(word) => word
      :group(items) => "({items.map(item => item.text()).join(" ")})"
    }
  }
}

// These take no room, so a name that has one looks just like a name that doesn't.
table is_invisible(c: Char) -> Bool {
  '\u{ad}'                => true  // soft hyphen
  '\u{34f}'               => true  // combining grapheme joiner
  '\u{180e}'              => true  // Mongolian vowel separator
  '\u{200b}'..='\u{200d}' => true  // zero-width space, non-joiner and joiner
  '\u{2060}'..='\u{2064}' => true  // word joiner and invisible operators
  '\u{fe00}'..='\u{fe0f}' => true  // variation selectors
  '\u{feff}'              => true  // byte order mark
  else                    => false
}

// Words are printed in reports, so they can't hold characters that would control a terminal.
fn is_in_word(c: Char) -> Bool {
  not (c is '(' | ')' | ';' or c.is_space() or c.is_unsafe_to_print() or is_invisible(c))
}

fn skip_blanks_and_comments(edit input: scan.Scanner) {
  loop {
    _ = input.eat_chars_while(c => c.is_space())
    if not input.eat(";") { return }
    _ = input.eat_chars_while(c => c != '\n')
  }
}

fn parse_form(edit input: scan.Scanner) -> Form {
  max_depth 1000  // Every later pass recurses over terms, and must not run out of stack.

  offset = input.offset()
  if input.eat(")") { fail input.error_at(offset, "this ) closes nothing") }
  if not input.eat("(") {
    word = input.eat_chars_while(is_in_word)
    if word.is_empty() { fail input.error("this character isn't printable") }
    return Form { offset, shape: :word(word) }
  }

  var items = List<Form>()
  loop {
    skip_blanks_and_comments(edit input)
    if input.eat(")") { return Form { offset, shape: :group(items) } }
    if input.is_at_end() { fail input.error_at(offset, "this ( is never closed") }
    items.push(parse_form(edit input))
  }
}

// Takes text whose lines end in line feeds, as a Source's do.
pub fn parse(source: Str) -> List<Form> {
  var input = scan.new(source), forms = List<Form>()
  loop {
    skip_blanks_and_comments(edit input)
    if input.is_at_end() { return forms }
    form = parse_form(edit input) catch TooDeep(_) { fail input.error("this is nested too deeply") }
    forms.push(form)
  }
}
