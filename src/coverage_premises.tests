// How a rule's premises limit what it covers.
import ./helpers { applied, problems, report, tree_gaps, uncovered }

const bidirectional = """
  (kind Type bool (prod Type Type))
  (kind Term true (pair Term Term) (fst Term) (snd Term))
  (relation infer (in Term) (out Type) partial)
  (relation check (in Term) (in Type))
  (rule I-True (infer true bool))
  (rule I-Fst (infer ?e (prod ?s _)) --- (infer (fst ?e) ?s))
  (rule C-Pair (check ?a ?s) (check ?b ?t) --- (check (pair ?a ?b) (prod ?s ?t)))
  """

test "a rule that hands a term to another relation covers just what that one does" {
  source = "{bidirectional} (rule C-Infer (infer ?e ?t) --- (check ?e ?t))"
  expect report(source) == [
    "<stdin>:4:1: uncovered: no rule covers snd: (check (snd _) _)",
    "4 rules checked, 1 problem found.",
  ]
  expect report("{source} (rule I-Snd (infer ?e (prod _ ?t)) --- (infer (snd ?e) ?t))")
    == ["5 rules checked, 0 problems found."]
}

test "a side condition hides no gap that another premise leaves" {
  expect report("""
    {bidirectional}
    (rule C-Infer (closed ?e) (infer ?e ?t) --- (check ?e ?t))
    (relation closed (in Term) partial)
    """)
    == [
      "<stdin>:4:1: uncovered: no rule covers snd: (check (snd _) _)",
      "4 rules checked, 1 problem found.",
    ]
}

test "going round in a circle covers nothing, and each relation gets its own gap" {
  expect report("""
    (kind K a b c)
    (relation p (in K))
    (relation q (in K))
    (rule P-A (p a))
    (rule Q-B (q b))
    (rule P-Q (q ?x) --- (p ?x))
    (rule Q-P (p ?x) --- (q ?x))
    """)
    == [
      "<stdin>:2:1: uncovered: no rule covers c: (p c)",
      "<stdin>:3:1: uncovered: no rule covers c: (q c)",
      "4 rules checked, 2 problems found.",
    ]
}

test "a relation with no rules limits nothing, and a variable in a construct isn't followed" {
  expect report("""
    (kind Term zero (succ Term) (pred Term))
    (relation closed (in Term) partial)
    (relation program (in Term))
    (relation number (in Term) partial)
    (relation runs (in Term))
    (rule Program (closed ?e) --- (program ?e))
    (rule N-Zero (number zero))
    (rule R-Number (number ?e) --- (runs ?e))
    (rule R-Succ (number ?e) --- (runs (succ ?e)))
    (rule R-Pred (number ?e) --- (runs (pred ?e)))
    """)
    == ["5 rules checked, 0 problems found."]
}

const both = """
  (kind K a b) (kind T (pair K K))
  (relation both (in T)) (relation p (in T) partial) (relation q (in T) partial)
  (rule Both (p ?x) (q ?x) --- (both ?x))
  """

test "a term that's handed to two relations has to be covered by both" {
  expect uncovered("{both} (rule P (p _)) (rule Q (q (pair _ _)))") == []
  expect uncovered("{both} (rule P (p _)) (rule Q (q (pair _ a)))")
    == ["this case of pair: (both (pair _ b))"]
  expect uncovered("{both} (rule P (p (pair a _))) (rule Q (q (pair b _)))")
    == ["pair: (both (pair _ _))"]
}

test "subsumption hides no gap, but a rule that asks about something else counts" {
  expect tree_gaps("(rule Sub (f ?a ?b) --- (f ?a (wrap ?b))) (rule R (f leaf leaf))")
    == ["wrap: (f (wrap _) _)", "pair: (f (pair _ _) _)"]
  expect tree_gaps("(rule R (f leaf ?b) --- (f ?a ?b))") == []
  expect tree_gaps("(relation g (in T) partial) (rule R (g ?a) --- (f ?a ?a))") == []
}

test "symmetry hides no gap, and covers what the other input covers" {
  expect problems("""
    (kind Session end (send Session) (receive Session) (select Session Session))
    (relation dual (in Session) (in Session))
    (rule End (dual end end))
    (rule Send (dual ?s ?r) --- (dual (send ?s) (receive ?r)))
    (rule Symmetry (dual ?b ?a) --- (dual ?a ?b))
    """)
    == [
      "uncovered: no rule covers select: (dual (select _ _) _)",
      "uncovered: no rule covers select: (dual _ (select _ _))",
    ]
}

test "a term is followed through several moves, but not to an output" {
  expect problems("""
    (kind Bit 0 1) (relation f (in Bit) (in Bit) (in Bit))
    (rule Base (f 0 0 1)) (rule Rotate (f ?b ?c ?a) --- (f ?a ?b ?c))
    """)
    == []
  expect tree_gaps("(rule Back (f leaf ?a) --- (f ?a leaf))") == []
}

test "a rule that swaps the inputs for one construct covers that construct, and no other" {
  expect problems("""
    (kind T a b c) (relation f (in T) (in T))
    (rule Base (f a b)) (rule Flip (f ?x b) --- (f b ?x))
    """)
    == ["uncovered: no rule covers c: (f c _)", "uncovered: no rule covers c: (f _ c)"]
}

test "a term that's handed to two inputs of its own relation has to be covered at both" {
  expect uncovered("""
    (kind K a b) (relation f (in K) (in K) (in K))
    (rule Base (f a _ a)) (rule Spread (f a ?x ?x) --- (f ?x a a))
    """)
    == ["b: (f b _ _)", "b: (f _ _ b)"]
}

test "a rule that asks the same input about the same construct doesn't cover it" {
  expect uncovered("""
    (kind N zero (succ N)) (relation f (in N))
    (rule Zero (f zero)) (rule Again (f (succ ?n)) --- (f (succ ?n)))
    """)
    == ["succ: (f (succ _))"]
}

const f_and_g = "(kind K a b) (relation f (in K)) (relation g (in K) partial)"

test "a malformed premise limits nothing, but the others still do" {
  expect uncovered("{f_and_g} (rule G (g a)) (rule F (g ?x a) --- (f ?x))") == []
  expect uncovered("{f_and_g} (rule G (g a)) (rule F (h ?x) (g ?x) --- (f ?x))") == ["b: (f b)"]
}

test "of two premises that disagree about a variable's kind, neither limits anything" {
  premises = each("(g ?x) (p ?x ?y) (q ?x ?y)", "(q ?x ?y) (p ?x ?y) (g ?x)")
  expect uncovered("""
    (kind K a b c) (kind L l) (relation f (in K)) (relation g (in K) partial)
    (relation p (in K) (out K) partial) (relation q (in K) (out L) partial)
    (rule G (!= ?x c) --- (g ?x)) (rule P (p a a)) (rule Q (q b l)) (rule F {premises} --- (f ?x))
    """)
    == ["c: (f c)"]
}

test "the later of two premises that disagree is reported, and a third still limits its rule" {
  expect report("""
    (kind K a b c)
    (kind L l)
    (relation f (in K))
    (relation g (in K) partial)
    (relation p (in K) (out K) partial)
    (relation q (in K) (out L) partial)
    (rule G (!= ?x b) --- (g ?x))
    (rule P (p a a))
    (rule Q (q b l))
    (rule F (p ?x ?y) (q ?x ?y) (g ?x) --- (f ?x))
    """)
    == [
      "<stdin>:3:1: uncovered: no rule covers b: (f b)",
      "<stdin>:10:25: malformed judgment: in F, ?y has kind K elsewhere, but L is expected here",
      "4 rules checked, 2 problems found.",
    ]
}

test "a premise that's malformed on its own disagrees with no other" {
  expect report("""
    (kind K a b)
    (kind L l)
    (relation f (in K))
    (relation p (in K) (out K) partial)
    (relation q (in L) (in L) partial)
    (rule P (p a a))
    (rule F (q ?y a) (p ?x ?y) --- (f ?x))
    (rule Two (f a) (f b))
    """)
    == [
      "<stdin>:3:1: uncovered: no rule covers b: (f b)",
      "<stdin>:7:15: malformed judgment: in F, a has kind K, but L is expected here",
      "<stdin>:8:1: malformed rule: in Two, expected premises, --- and one conclusion, or a conclusion alone",
      "3 rules checked, 3 problems found.",
    ]
}

test "a relation whose only rule has a malformed conclusion is a side condition" {
  expect uncovered("{f_and_g} (rule G (g a a)) (rule F (g ?x) --- (f ?x))") == []
}

test "a side condition that isn't partial has gaps of its own, and still limits nothing" {
  expect uncovered("{f_and_g} (relation h (in K)) (rule F (h ?x) --- (f ?x))")
    == ["a: (h a)", "b: (h b)"]
}

test "a rule doesn't cover a constant that it shuts out" {
  source = """
    (kind Number 0 ...)
    (kind Term (num Number) (div Term Number))
    (relation safe (in Term))
    (rule S-Num (safe (num _)))
    (rule S-Div (safe ?e) (!= ?n 0) --- (safe (div ?e ?n)))
    """
  expect report(source) == [
    "<stdin>:3:1: uncovered: no rule covers this case of div: (safe (div _ 0))",
    "2 rules checked, 1 problem found.",
  ]
  expect report("{source} (rule S-Zero (safe (div _ 0)))") == ["3 rules checked, 0 problems found."]
}

test "a constant that's shut out counts when a term is followed" {
  expect report("""
    (kind K a b c)
    (relation both (in K))
    (relation p (in K) partial)
    (relation q (in K) partial)
    (rule P-A (p a))
    (rule P-B (p b))
    (rule Q (!= a ?x) --- (q ?x))
    (rule Both (p ?x) (q ?x) --- (both ?x))
    """)
    == [
      "<stdin>:2:1: uncovered: no rule covers a: (both a)",
      "<stdin>:2:1: uncovered: no rule covers c: (both c)",
      "4 rules checked, 2 problems found.",
    ]
}

const cells = "(kind K a b c) (kind Cell (cell K K)) (kind T (box Cell)) (relation f (in T))"

fn uncovered_with(premises: Str) -> List<Text> {
  uncovered("{cells} (rule R {premises} --- (f (box (cell ?x ?y))))")
}

test "constants that are shut out count together, at any depth, and can use up a kind" {
  expect uncovered_with("(!= (b) ?x)") == ["this case of box: (f (box (cell b _)))"]
  expect uncovered_with("(!= ?y c) (!= ?y b)") == ["this case of box: (f (box (cell _ b)))"]
  expect uncovered_with("(!= ?y c) (!= ?y b) (!= a ?y)") == ["box: (f (box _))"]
}

test "terms with parts that are shut out count together, and can use up a kind" {
  expect uncovered("{cells} (rule R (!= ?c (cell a a)) --- (f (box ?c)))")
    == ["this case of box: (f (box (cell a a)))"]

  letters: List<Text> = ["a", "b", "c"]
  premises = applied("cell", [letters, letters]).map(cell => "(!= {cell} ?c)")
  expect uncovered("{cells} (rule R {premises[1..].join(" ")} --- (f (box ?c)))")
    == ["this case of box: (f (box (cell a b)))"]
  expect uncovered("{cells} (rule R {premises.join(" ")} --- (f (box ?c)))") == ["box: (f (box _))"]
}

test "a construct may be shut out wholly, in part, or only where another rule covers it" {
  expect report("""
    (kind B y n)
    (kind T (one B) (two B B) (box B))
    (relation f (in T))
    (rule R (!= ?t (one y)) (!= (one n) ?t) (!= ?t (two n y)) (!= ?t (box n)) --- (f ?t))
    (rule S (f (box n)))
    """)
    == [
      "<stdin>:3:1: uncovered: no rule covers one: (f (one _))",
      "<stdin>:3:1: uncovered: no rule covers this case of two: (f (two n y))",
      "2 rules checked, 2 problems found.",
    ]
}

test "any other inequality is assumed to hold, and so is a malformed one" {
  premise =
    each("(!= ?x ?y)", "(!= ?x ?x)", "(!= a a)", "(!= (cell ?x ?y) (cell a a))", "(!= ?x a a)")
  expect uncovered_with(premise) == []
  expect uncovered("{cells} (rule R (!= ?c (cell a _)) --- (f (box ?c)))") == []
}

test "a constant is shut out at each place that has the variable" {
  expect uncovered("""
    {cells} (rule R (!= ?x a) --- (f (box (cell ?x ?x)))) (rule A (f (box (cell a _))))
    """)
    == ["this case of box: (f (box (cell b a)))"]
}

test "a rule doesn't cover a term with parts that it shuts out" {
  source = """
    (kind Int ...)
    (kind Term (num Int) (div Term Term))
    (relation safe (in Term))
    (rule S-Num (safe (num _)))
    (rule S-Div (!= ?b (num 0)) --- (safe (div _ ?b)))
    """
  expect report(source) == [
    "<stdin>:3:1: uncovered: no rule covers this case of div: (safe (div _ (num 0)))",
    "2 rules checked, 1 problem found.",
  ]
  expect report("{source} (rule S-Zero (safe (div _ (num 0))))")
    == ["3 rules checked, 0 problems found."]
}

test "a term that's shut out counts when it's followed, unless it has a variable" {
  expect report("""
    (kind Nat z (s Nat))
    (relation big (in Nat) partial)
    (relation fib (in Nat))
    (relation apart (in Nat) (in Nat))
    (rule Big (!= ?n z) (!= (s z) ?n) --- (big ?n))
    (rule F-Zero (fib z))
    (rule F-Big (big ?n) --- (fib ?n))
    (rule Apart (!= ?m (s ?n)) --- (apart ?m ?n))
    """)
    == [
      "<stdin>:3:1: uncovered: no rule covers this case of s: (fib (s z))",
      "4 rules checked, 1 problem found.",
    ]
}
