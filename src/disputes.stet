// Decides which premises count in a rule that has a malformed one. If premises disagree about a
// variable's kind, their order decides which of them is reported. It mustn't change what the other
// checks find, so none of those premises counts.
import ./language { differs }
import ./rules { Judgment, Scope }
import ./terms { Variable }

// A premise that's well formed if it's the rule's only one, and the kinds that variables then have.
pub data Reading { is_inequality: Bool, scope: Scope }

// `accepted` has the premises that were well formed when all were read together. `readings` has one
// for each of those, and for each that was only refused because of another.
pub fn premises_that_count(
  conclusion: Judgment,
  take accepted: List<Judgment>,
  readings: [Reading],
) -> List<Judgment> {
  claim every premise in result { (old accepted).has(premise) }

  if readings.size == accepted.size { return accepted }  // No two premises disagree.

  disputed = disputed_names(readings)
  accepted.retain(premise => premise.relation == differs or not uses_any(premise, disputed))

  var settled = Set.of(conclusion.as_term().variables())
  for premise in accepted {
    if premise.relation != differs { settled.extend(premise.as_term().variables()) }
  }

  accepted.retain(premise => not is_unsettled_inequality(premise, settled))
  accepted
}

// The variables to which two premises, other than inequalities, give different kinds.
fn disputed_names(readings: [Reading]) -> Set<Text> {
  var first_kinds = Scope(), names = Set<Text>()
  for reading in readings {
    if reading.is_inequality { continue }
    for name, kind in reading.scope {
      if first_kinds.get_or_insert(name, kind) != kind { names.add(name) }
    }
  }

  names
}

fn uses_any(premise: Judgment, names: Set<Text>) -> Bool {
  premise.as_term().variables().any(variable => names.has(variable.name))
}

// A construct gives a kind to each variable inside it. Unless that's already settled, the
// inequality could be malformed in another order.
fn is_unsettled_inequality(premise: Judgment, settled: Set<Variable>) -> Bool {
  premise.relation == differs and premise.arguments.any(side => {
    side.term is :construct(_, _) and side.term.variables().any(each => not settled.has(each))
  })
}
