// These tests run the real main on a simulated machine.
import server/scenarios { CommandResult, run_command, write_file }

const stlc: [u8] = embed "../examples/stlc.rules"
const steps: [u8] = embed "../examples/steps.rules"
const division: [u8] = embed "../examples/numerals.rules"
const draft: [u8] = embed "../examples/draft.rules"
const draft_report: Str = embed "../examples/draft.out"

fn with_tool(scene: fn()) { scenarios.run(main, autostart: false, scene) }

test "the simply typed lambda calculus passes" with scenarios {
  with_tool(() => {
    write_file("stlc.rules", stlc)
    expect run_command("stlc.rules")
      == CommandResult { stdout: "8 rules checked, 0 problems found.\n" }
  })
}

test "the small-step example passes" with scenarios {
  with_tool(() => {
    write_file("steps.rules", steps)
    expect run_command("steps.rules")
      == CommandResult { stdout: "6 rules checked, 0 problems found.\n" }
  })
}

test "the example of numerals passes" with scenarios {
  with_tool(() => {
    write_file("numerals.rules", division)
    expect run_command("numerals.rules")
      == CommandResult { stdout: "3 rules checked, 0 problems found.\n" }
  })
}

test "one run finds all of a draft's mistakes" with scenarios {
  with_tool(() => {
    write_file("draft.rules", draft)
    expect run_command("draft.rules") == CommandResult { exit_code: 1, stdout: draft_report }
  })
}

test "a rule's flow problem hides its many answers" with scenarios {
  source = """
    (kind T leaf (pair T T))
    (relation f (in T) (out T) unique partial)
    (relation many (in T) (out T) partial)
    (rule Both (many ?a ?b) --- (f (pair ?a leaf) (pair ?b ?c)))
    (rule Mended (many ?a ?b) --- (f (pair ?a (pair _ _)) (pair ?b ?a)))
    (rule Loop (many ?b ?c) (many ?c ?b) --- (f leaf ?b))
    """
  with_tool(() => {
    write_file("flow.rules", source)
    expect run_command("flow.rules") == CommandResult {
      exit_code: 1,
      stdout: """
        flow.rules:4:29: unbound output: in Both, ?c comes from nowhere in (f (pair ?a leaf) (pair ?b ?c))
        flow.rules:5:1: many answers: in Mended, no unique premise fixes ?b
        flow.rules:6:1: circular premises: in Loop, (many ?b ?c) waits for ?b; (many ?c ?b) waits for ?c
        3 rules checked, 3 problems found.

        """,
    }
  })
}

test "problems are printed with their places, and the exit code is 1" with scenarios {
  with_tool(() => {
    write_file("a.rules", "\u{feff}(kind τ (→ τ σ))\r\n")
    expect run_command("a.rules") == CommandResult {
      exit_code: 1,
      stdout: "a.rules:1:14: bad declaration: there is no kind σ\n"
        + "1 problem kept the rules from being checked.\n",
    }

    expect run_command("-", input: "\n(kind") == CommandResult {
      exit_code: 1,
      stdout: "<stdin>:2:1: syntax error: this ( is never closed\n"
        + "1 problem kept the rules from being checked.\n",
    }
  })
}

test "a zero-width space is refused outside a comment" with scenarios {
  source = """
    \u{feff}(kind Type bool int) ; pas\u{ad}ted\u{200b}
    (kind Term true (if Term Term Term))
    (relation types (in Term) (out Type) unique)
    (rule T-True (types true bool))
    (rule T-If (types ?c bool) (types ?a ?t) (types ?b ?t\u{200b}) --- (types (if ?c ?a ?b) ?t))
    """
  with_tool(() => {
    expect run_command("", input: source) == CommandResult {
      exit_code: 1,
      stdout: "<stdin>:5:54: syntax error: this character isn't printable\n"
        + "1 problem kept the rules from being checked.\n",
    }
  })
}

test "only one byte order mark is skipped" with scenarios {
  with_tool(() => {
    expect run_command("", input: "\u{feff}\u{feff}(kind K a)") == CommandResult {
      exit_code: 1,
      stdout: "<stdin>:1:1: syntax error: this character isn't printable\n"
        + "1 problem kept the rules from being checked.\n",
    }
  })
}

test "each kind of line ending ends a comment, and counts as a line" with scenarios {
  source = "; one\u{2028}(kind K a b) ; two\u{85}; three\r\n; four\r"
    + "(relation f (in K)) ; five\u{2029}(rule A (f a))\n(rule B (f c))\n"
  with_tool(() => {
    expect run_command("", input: source) == CommandResult {
      exit_code: 1,
      stdout: "<stdin>:5:1: uncovered: no rule covers b: (f b)\n"
        + "<stdin>:7:12: malformed judgment: in B, there is no construct c (a variable is written ?c)\n"
        + "2 rules checked, 2 problems found.\n",
    }
  })
}

test "an empty input passes" with scenarios {
  with_tool(() => {
    expect run_command("") == CommandResult { stdout: "0 rules checked, 0 problems found.\n" }
  })
}

test "input that can't be read exits with 2" with scenarios {
  with_tool(() => {
    expect run_command("missing.rules") == CommandResult {
      exit_code: 2,
      stderr: "rulecheck: \"missing.rules\": no such file or folder\n",
    }

    write_file("latin", [0xe9])
    expect run_command("latin")
      == CommandResult { exit_code: 2, stderr: "rulecheck: the input isn't UTF-8 text\n" }
    expect run_command("--wrong").exit_code == 2
  })
}
