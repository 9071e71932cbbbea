// The terms of a few kinds, for the models of coverage to list and to draw from.
import ./helpers { applied }

// Each kind's constructs, with the kinds of their parts. The first has to be a constant.
pub data Grammar { constructs: Map<Text, List<(Text, List<Text>)>> }

// Has every construct in the top `depth` levels, and one constant of each kind below those.
pub fn Grammar.terms_of(self, kind: Str, depth: Int) -> List<Text> {
  if depth == 0 { return [@first_constant(kind)] }
  @constructs[kind].flat_map(
    ((head, parts)) => applied(head, parts.map(part => @terms_of(part, depth - 1)))
  )
}

pub fn Grammar.first_constant(self, kind: Str) -> Text { @constructs[kind][0].0 }
