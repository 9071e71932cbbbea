#!/bin/sh
# Tests the output and exit codes of the built program, $PROGRAM. It runs in an empty folder.
set -eu

# Runs a command, saves what it prints in the files out and err, and checks its exit code.
expect_exit() {
  expected_code=$1
  shift
  code=0
  "$@" > out 2> err || code=$?
  if [ "$code" != "$expected_code" ]; then
    echo "$*: expected exit code $expected_code, but got $code: $(cat err)"
    exit 1
  fi
}

expect_text() {
  grep -qF -- "$2" "$1" || { echo "expected '$2' in $1, but got: $(cat "$1")"; exit 1; }
}

echo '(kind Nat zero (succ Nat))' > in
expect_exit 0 "$PROGRAM" in
expect_text out '0 rules checked, 0 problems found.'

# Far more rules than any thesis has, each compared with all the others. The last construct has none.
awk 'BEGIN {
  printf "(relation f (in T) (out T) unique) (kind T"
  for (i = 0; i <= 2000; i++) printf " (c%d T T)", i
  print ")"
  for (i = 0; i < 2000; i++) printf "(rule R%d (f ?a ?t) (f ?b ?t) --- (f (c%d ?a ?b) ?t))\n", i, i
}' > many
expect_exit 1 "$PROGRAM" many
expect_text out 'no rule covers c2000'
expect_text out '2,000 rules checked, 1 problem found.'

# A chapter of 30 relations in a ring, where each hands a term to the next three, two at a time.
# Each has a rule for eight constructs, and none has one for c30.
awk 'BEGIN {
  printf "(kind T"
  for (i = 0; i <= 30; i++) printf " (c%d T T)", i
  print ")"
  for (i = 0; i < 30; i++) {
    printf "(relation r%d (in T))\n", i
    for (j = 0; j < 8; j++) printf "(rule A%d-%d (r%d (c%d _ _)))\n", i, j, i, (i + j) % 30
    for (j = 1; j <= 2; j++) {
      printf "(rule H%d-%d (r%d ?e) (r%d ?e) --- (r%d ?e))\n", i, j, (i + j) % 30, (i + j + 1) % 30, i
    }
  }
}' > chapter
expect_exit 1 "$PROGRAM" chapter
expect_text out 'no rule covers c30: (r29 (c30 _ _))'
expect_text out '300 rules checked, 30 problems found.'

# A small-step chapter: 100 rules for step, and 20 for each of ten sorts of value that never step.
awk 'BEGIN {
  printf "(relation step (in T) (out T) unique partial) (kind T"
  for (i = 0; i < 20; i++) printf " (c%d T T T) (open%d T)", i, i
  print ")"
  for (j = 0; j < 10; j++) {
    printf "(relation v%d (in T) partial) (never N%d (v%d ?e) (step ?e _))\n", j, j, j
  }
  for (i = 0; i < 20; i++) {
    c = "(c" i
    all = c " ?a ?b ?c)"
    printf "(rule A%d (step ?a ?d) --- (step %s %s ?d ?b ?c)))\n", i, all, c
    printf "(rule B%d (v0 ?a) (step ?b ?d) --- (step %s %s ?a ?d ?c)))\n", i, all, c
    printf "(rule C%d (v1 ?a) (v2 ?b) (step ?c ?d) --- (step %s %s ?a ?b ?d)))\n", i, all, c
    printf "(rule D%d (step ?e ?d) --- (step (open%d ?e) (open%d ?d)))\n", i, i, i
    printf "(rule E%d (v3 ?a) (v4 ?b) (v5 ?c) --- (step (open%d %s) ?a))\n", i, i, all
    for (j = 0; j < 10; j++) {
      printf "(rule V%d-%d (v%d ?a) (v%d ?b) (v%d ?c) --- (v%d %s))\n", i, j, j, j, j, j, all
    }
  }
}' > steps
expect_exit 0 "$PROGRAM" steps
expect_text out '300 rules checked, 0 problems found.'

# A table of 2,000 unlisted numerals. Its default rule also shuts out one of 100,000 digits.
awk 'BEGIN {
  print "(kind Int ...) (relation f (in Int) (out Int))"
  for (i = 1; i <= 2000; i++) printf "(rule R%d (f %d -%d))\n", i, i, i
  printf "(rule Default (!= ?n "
  for (i = 0; i < 10000; i++) printf "1234567890"
  print ")"
  for (i = 1; i <= 2000; i++) printf "(!= ?n %d)\n", i
  print "--- (f ?n 0))"
}' > numerals
expect_exit 1 "$PROGRAM" numerals
expect_text out 'no rule covers 12345678901234567890'
expect_text out '2,001 rules checked, 1 problem found.'

# A state of 100 processes with two rules each. Two more rules cover it by its last part.
awk 'BEGIN {
  printf "(kind Bit 0 1) (relation live (in Sys)) (kind Sys (sys"
  for (j = 0; j <= 200; j++) printf " Bit"
  print "))"
  for (i = 0; i < 202; i++) {
    printf "(rule R%d (live (sys", i
    for (j = 0; j <= 200; j++) printf " %s", (int(j / 2) == int(i / 2) ? i % 2 : "_")
    print ")))"
  }
}' > processes
expect_exit 0 "$PROGRAM" processes
expect_text out '202 rules checked, 0 problems found.'

# A long chain of premises, written in the worst order.
awk 'BEGIN {
  print "(kind T ...) (relation f (in T) (out T) unique partial) (rule R"
  for (i = 5000; i > 0; i--) printf "(f ?v%d ?v%d)\n", i - 1, i
  print "--- (f ?v0 ?v5000))"
}' > chain
expect_exit 0 "$PROGRAM" < chain

# The deepest nesting that's accepted, through every check.
awk 'BEGIN {
  for (i = 0; i < 997; i++) { left = left "(s "; right = right ")" }
  print "(kind N z (s N)) (relation f (in N) unique)"
  print "(rule A (f " left "?n" right "))"
  print "(rule B (f " left "z" right "))"
}' > deep
expect_exit 1 "$PROGRAM" deep
expect_text out 'A and B both match'
expect_text out '2 rules checked, 3 problems found.'

expect_exit 2 "$PROGRAM" missing
expect_text err 'no such file or folder'

expect_exit 0 "$PROGRAM" --help
expect_text out usage
