#!/bin/sh
# Takes the sample board through the built program, $PROGRAM. It runs in an empty folder.
set -eu
. "$(dirname "$0")"/planner.sh
cp "$(dirname "$0")"/../testdata/board.* .

expect_lines() {
  file=$1
  shift
  printf '%s\n' "$@" | diff - "$file"
}

expect_plan 2 job SN1 board.nets missing
# A development build's runtime adds a notice of its own about the missing file.
grep -v "^src/neighbour_index: it can't use missing," err > message
expect_lines message 'shorts: missing: No such file or directory'

expect_plan 0 job SN1 board.nets board.geo
expect_exit 0 tests job
expect_lines out board,test,net,group,result 'SN1,1,GND,+5V CLK D0 D1,' SN1,2,GND,D2, 'SN1,3,D1,D0 D2,'

# D1 is shorted to D2.
for round in 1 2; do
  expect_exit 3 report job
  "$PROGRAM" tests job | sed -e '/,D1,.*D2,$/s/$/fail/' -e 's/,$/,pass/' > "results$round.csv"
  expect_exit 0 record job "results$round.csv"
done
expect_exit 1 report job
expect_lines out 'short: D1 to D2 (test 5)' 'SN1: faulty, 5 of 5 tests done, 1 short found'

# D2 is repaired, and its retest passes.
expect_exit 0 repair job D2
expect_lines out 'SN1: repair 1, planned 1 test for 2 pairs of nets'
"$PROGRAM" tests job | sed 's/,$/,pass/' > results3.csv
expect_exit 0 record job results3.csv
expect_exit 4 report job
expect_lines out 'repair 1: D2 (1 test)' 'was short: D1 to D2 (test 5)' \
  'SN1: repaired, 6 of 6 tests done, 0 shorts found, 1 repair'

# A net's name may look like an option, or like a file that the program mustn't be given.
printf '%s\n' --help /dev/null > odd.nets
printf '%s\n' 'round --help 1 0 0 100' 'round /dev/null 1 200 0 100' end > odd.geo
expect_plan 0 odd SN2 odd.nets odd.geo
"$PROGRAM" tests odd | sed 's/,$/,pass/' > odd.csv
expect_exit 0 record odd odd.csv
expect_exit 0 repair odd /dev/null -- --help
expect_lines out 'SN2: repair 1, planned 1 test for 1 pair of nets'

# A net named --now is repaired while its test is waiting, with the option on either side of the job.
printf '%s\n' --now GND > now.nets
printf '%s\n' 'round --now 1 0 0 100' 'round GND 1 200 0 100' end > now.geo
expect_plan 0 now SN3 now.nets now.geo
expect_exit 2 repair now -- --now
expect_exit 0 repair now --now -- --now
expect_lines out 'SN3: repair 1, planned 1 test for 1 pair of nets'
expect_exit 0 repair --now now GND
expect_exit 0 tests now
expect_lines out board,test,net,group,result SN3,1,--now,GND, SN3,2,--now,GND, SN3,3,GND,--now,
