# Notes

## Rules that must always hold
1. No pair of neighbours that the index reports is left out of the tests, whatever crashes.
2. A net is never tested against a group that it's in.
3. No group has more nets than the fixture can merge.
4. A failing group is retested as two nonempty halves, which together are exactly the group, and whose sizes differ by at most one.
5. A pair is reported as shorted only when a test of exactly that pair failed.
6. No pair is counted twice among a board's open shorts.
7. A board is never called clean while a test has failed or is still to be run, or once it has had a repair.
8. A board is called repaired only if it has had a repair since its last new failure was recorded, and every planned pair has passed a test planned since either of its nets was last repaired.
9. No row that's accepted turns a failure into a pass.
10. Neither a crash nor a repair loses or changes a test, a recorded result or a recorded repair. So a waiting test keeps its number, net and group, and its result is still accepted afterwards.
11. When no test is waiting, a repair is the same with or without `--now`.
12. No job file is used unless its checksum matches. Any other, even one from before checksums, is refused as damaged and left as it is.
13. A geometry file that has lost its end, wherever it was cut, never gives a job with fewer pairs than the whole file.

## Other rules
These are the ones that neither SPEC.md nor README.md gives.

### The board's files
- Net names are case-sensitive. An empty net list is refused, and so are a net with no copper, and copper for a net that isn't listed.
- The geometry's `end` is in lower case, may have blanks around it, and needs no line ending. What mustn't follow it, even a second `end`, is refused with its line number. A net may be named `end`, and the net list has no end line.
- Geometry that isn't a regular file, or whose path isn't UTF-8, is refused before the net list is read.
- Geometry in /dev, /proc or /sys is refused before the program starts, with exit code 2 and in the runtime's words, which don't include `regular`.
- A geometry file is refused for changing while it's read, or else for its first malformed line, even one that a cut left, or else as incomplete, and only then for a net with no copper.

### Planning
- In a pair's first test, the net with more neighbours drives, or the earlier one in the net list if they tie.
- A plan with no pair is refused after every other check of the input, but before any try at saving, so a job's folder that's missing or can't be written to isn't reported then.
- A list from the index that has an invalid id, or the net itself, is thrown away and counts as one of the net's three tries.
- There's no limit on how many nets with no list are tested against each other, since a slow test is better than none.
- A load of the index that crashes, the first or a rebuild, is tried up to ten times in a row. A rebuild that finds the file refused, or being written to, counts as one of the ten. None counts among a net's three tries.
- No job is saved if all ten fail, or if the index is rebuilt from a geometry file that has changed.
- Each crash of the index, and each net that got no list, is reported on standard error.

### Results and repairs
- A row with an empty result is skipped, and so is a result that's already recorded. Extra columns are ignored.
- Rows with an opposite result are only named once the job is saved, so a `record` that's refused names none.
- An unexplained failure dates from its group's result, and not its halves'. A short that survives a repair is a new finding.
- A repair may name any of the job's nets, in any order, and a repeat counts once. If several names are unknown, the refusal gives the first.
- A repair that needs no tests still counts, and there's no limit on repairs.
- In a repair's tests the named nets drive, in net-list order. Each takes its partners in net-list order, except named nets before it, in full groups and then one of the rest.

### What's printed
- The report begins with each repair, its nets in net-list order and the count of its tests without later halves. Under it are the shorts and then the unexplained failures that it closed, each in test order. A short's line has its test's driven net first.
- A summary counts all of the job's tests, and counts repairs only if there are any. An older build's job that has no tests is clean, unless it has had a repair.
- Counts in a summary have commas, as in `4,560 of 4,560 tests done`. A test's own number has none, in sheets or in the report, and nor has a repair's.
- If `plan`, `record` or `repair` can't print its summary, it exits with 101, but the job has been saved. A repair that's given again then counts twice, unless it's refused, as it is without `--now` while a test is waiting.
