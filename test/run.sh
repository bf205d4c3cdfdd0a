#!/bin/sh
# Takes the sample board through the built program, $PROGRAM. It runs in an empty folder.
set -eu
cp "$(dirname "$0")"/../testdata/board.* .

# Runs the program, saves what it prints in the files out and err, and checks its exit code.
expect_exit() {
  expected_code=$1
  shift
  code=0
  "$PROGRAM" "$@" > out 2> err || code=$?
  if [ "$code" != "$expected_code" ]; then
    echo "$*: expected exit code $expected_code, but got $code: $(cat err)"
    exit 1
  fi
}

expect_lines() {
  file=$1
  shift
  printf '%s\n' "$@" | diff - "$file"
}

options="--board SN1 --nets board.nets --clearance 200 --max-group 4"

expect_exit 2 plan job $options --geometry missing
# A development build's runtime adds a notice of its own about the missing file.
grep -v "^src/neighbour_index: it can't use missing," err > message
expect_lines message 'shorts: missing: No such file or directory'

expect_exit 0 plan job $options --geometry board.geo
expect_exit 0 tests job
expect_lines out board,test,net,group,result 'SN1,1,GND,+5V CLK D0 D1,' SN1,2,GND,D2, 'SN1,3,D1,D0 D2,'

# D1 is shorted to D2.
for round in 1 2; do
  expect_exit 3 report job
  "$PROGRAM" tests job | sed -e '/,D1,.*D2,$/s/$/fail/' -e 's/,$/,pass/' > "results$round.csv"
  expect_exit 0 record job "results$round.csv"
done
expect_exit 1 report job
expect_lines out 'short: D1 to D2 (test 5)' 'SN1: faulty, 5 of 5 tests done, 1 short found'
