// What the checker has to say about a place in the source.
import ./forms { Form }

pub table Category   | label: Str {
  syntax             | "syntax error"
  bad_declaration    | "bad declaration"
  malformed_rule     | "malformed rule"
  malformed_judgment | "malformed judgment"
  unbound_input      | "unbound input"
  unbound_output     | "unbound output"
  circular_premises  | "circular premises"
  many_answers       | "many answers"
  overlap            | "overlap"
  unproved           | "unproved"
  uncovered          | "uncovered"
}

pub data Finding { offset: Size, category: Category, message: Text }

pub fn Category.at(self, form: Form, take message: Text) -> Finding {
  Finding { offset: form.offset, category: self, message }
}
