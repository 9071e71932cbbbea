// The steps behind the claims in theory.stet.
part of theory

spec fn no_case_holds(pair: (Term, Term), choice: Choice, facts: [Term]) -> Bool {
  every own: Choice {
    not (holds(chosen(chosen(pair.0, own), choice), facts)
      and holds(chosen(chosen(pair.1, own), choice), facts))
  }
}

proof fn a_never_holds_of_each_case(pair: (Term, Term), choice: Choice, facts: [Term]) {
  claim if never_both_hold(pair.0, pair.1, facts) { no_case_holds(pair, choice, facts) }

  prove every own: Choice {
    any both: Choice {
      chosen(pair.0, both) == chosen(chosen(pair.0, own), choice)
        and chosen(pair.1, both) == chosen(chosen(pair.1, own), choice)
    }
  } by {
    variables = variable_list(pair.0) + variable_list(pair.1)
    both = choice_of(variables, each => chosen(chosen(:variable(each), own), choice))
    two_choices_make_one(pair.0, own, choice, both)
    two_choices_make_one(pair.1, own, choice, both)
  }
}
