#!/bin/sh
# Crashes the real index while the built program plans the sample board. On that board GND has five
# neighbours, D1 has three, and each of the others has at most two.
set -eu
cp "$(dirname "$0")"/../testdata/board.* .

# plan JOB CRASH_AFTER GEOMETRY
plan() {
  NINDEX_CRASH_AFTER=$2 "$PROGRAM" plan "$1" --board SN1 --nets board.nets --geometry "$3" \
    --clearance 200 --max-group 4 > out 2> err
}

expect_error() {
  grep -qF -- "$1" err || { echo "expected '$1', but got: $(cat err)"; exit 1; }
}

# Lists the pairs that a job's tests cover, whichever net drives.
pairs() {
  "$PROGRAM" tests "$1" | awk -F, 'NR > 1 {
    for (i = split($4, group, " "); i > 0; i--) print ($3 < group[i] ? $3 " " group[i] : group[i] " " $3)
  }' | sort
}

plan calm '' board.geo
pairs calm > expected
test "$(wc -l < expected)" -eq 7

echo 'A rebuilt index answers, so the plan is the same.'
plan rebuilt 5 board.geo
expect_error 'killed by signal'
cmp calm rebuilt

echo 'GND and D1 crash even a fresh index, and the same pairs are covered.'
plan dense 2 board.geo
expect_error 'no list for GND'
expect_error 'no list for D1'
pairs dense | diff expected -

echo 'Every net that has a neighbour crashes it, so those six are all tested against each other.'
plan hopeless 0 board.geo
pairs hopeless > all
test "$(wc -l < all)" -eq 15
test -z "$(comm -23 expected all)"

# Plans from a named pipe, which holds the sample board at first, and the file $1 after the crash.
expect_refusal_when_rebuilt_from() {
  rm -f pipe err
  mkfifo pipe
  timeout 60 sh -c 'cat board.geo > pipe
    until grep -qs "killed by signal" err; do sleep 0.05; done
    while :; do cat "$0" > pipe; sleep 0.05; done' "$1" &
  writer=$!
  code=0
  plan refused 5 pipe || code=$?
  kill "$writer"
  wait "$writer" || true
  expect_error "$2"
  test "$code" -eq 2
  test ! -e refused
}

echo 'No plan is made from two different boards, or once the index is lost.'
sed 's/8000/4000/' board.geo > moved.geo
expect_refusal_when_rebuilt_from moved.geo 'pipe: the file changed while the board was being planned'
expect_refusal_when_rebuilt_from board.nets "pipe: the neighbour index crashed, and couldn't be rebuilt"
