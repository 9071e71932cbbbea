// Rules and their judgments, once they're known to be well formed.
import ./language { Mode }
import ./terms { Term }

pub data Argument { mode: Mode, term: Term }
pub data Judgment { offset: Size, relation: Text, arguments: List<Argument> }

pub data Rule {
  offset: Size,
  name: Text,
  premises: List<Judgment>,  // Malformed premises are left out.
  has_malformed_premise: Bool,
  conclusion: Judgment,
}

pub fn Judgment.terms(self, mode: Mode) -> List<Term> {
  @arguments.filter(argument => argument.mode == mode).map(argument => argument.term)
}

pub Judgment is Shown {
  fn text(self) -> Text {
    Term.construct(@relation, @arguments.map(each => each.term)).text()
  }
}
