#!/bin/sh
# Crashes the real index while the built program plans the sample board. On that board GND has five
# neighbours, D1 has three, and each of the others has at most two.
set -eu
. "$(dirname "$0")"/planner.sh
cp "$(dirname "$0")"/../testdata/board.* .

# plan JOB CRASH_AFTER
plan() {
  export NINDEX_CRASH_AFTER="$2"
  expect_plan 0 "$1" SN1 board.nets board.geo
}

expect_error() {
  grep -qF -- "$1" err || { echo "expected '$1', but got: $(cat err)"; exit 1; }
}

# Lists the pairs that a job's tests cover, whichever net drives.
pairs() {
  "$PROGRAM" tests "$1" | awk -F, 'NR > 1 {
    for (i = split($4, group, " "); i > 0; i--) print ($3 < group[i] ? $3 " " group[i] : group[i] " " $3)
  }' | sort
}

plan calm ''
pairs calm > expected
test "$(wc -l < expected)" -eq 7

echo 'A rebuilt index answers, so the plan is the same.'
plan rebuilt 5
expect_error 'killed by signal'
cmp calm rebuilt

echo 'GND and D1 crash even a fresh index, and the same pairs are covered.'
plan dense 2
expect_error 'no list for GND'
expect_error 'no list for D1'
pairs dense | diff expected -

echo 'Every net that has a neighbour crashes it, so those six are all tested against each other.'
plan hopeless 0
pairs hopeless > all
test "$(wc -l < all)" -eq 15
test -z "$(comm -23 expected all)"
