# Notes

## Open questions
None.

## Rules that must always hold
1. No pair of neighbours that the index reports is left out of the tests.
2. A net is never tested against a group that it's in.
3. No group has more nets than the fixture can merge.
4. A failing group is retested as two nonempty halves, which together are exactly the group, and whose sizes differ by at most one.
5. A pair is reported as shorted only when a test of exactly that pair failed.
6. A board is never called clean while a test has failed or is still to be run, or once it has had a repair.
7. A crash, of the index or of the planner, never loses a pair, a recorded result or a recorded repair.
8. No job file is used unless its checksum matches. Any other, even one from before checksums, is refused as damaged and left as it is.
9. A geometry file that has lost its end, wherever it was cut, never gives a job with fewer pairs than the whole file.
10. A board is called repaired only if every planned pair has passed a test planned since either of its nets was last repaired.
11. A repair never loses or changes a test or a result.
12. A waiting test keeps its number, net and group through a repair, and its result is still accepted afterwards.
13. When no test is waiting, a repair is the same with or without `--now`.
14. Once a new failure is recorded, the board is neither clean nor repaired until a later repair.
15. No row that's accepted turns a failure into a pass.
16. No pair is counted twice among a board's open shorts.

## Other rules
- Each pair of neighbours is in one first test. The net with more neighbours drives, or the earlier one in the net list if they tie.
- The driven net doesn't count toward the fixture's limit. Only the merged nets do.
- Both halves of a failing group are always retested, since a group may hold several shorts.
- A failing group whose halves both pass is reported as unexplained. No pair is called shorted, and the board is faulty until a repair closes that finding.
- A job is for one physical board, and `plan` never overwrites one.
- A result has to repeat its test's board, number, net and group exactly. If any row is refused, nothing from that `record` command is kept.
- Rows with an opposite result are named on standard error once the job is saved, so a `record` that's refused names none.
- Sheets have five columns, and only the serial tells one job's results from another's.
- A row with an empty result is skipped, and so is a result that's already recorded. Extra columns are ignored.
- Net names are case-sensitive. An empty net list is refused, and so are a repeated name, a net with no copper, and copper for a net that isn't listed.
- The geometry's `end` is in lower case, may have blanks around it, and needs no line ending. Anything after it but blank lines and comments, even a second `end`, is refused with its line number. A net may be named `end`, and the net list has no end line.
- A geometry file is refused for changing while it's read, or else for its first malformed line, even one that a cut left, or else as incomplete, and only then for a net with no copper.
- Counts in a summary have commas, as in `4,560 of 4,560 tests done`. A test's own number has none, in sheets or in the report, and nor has a repair's.
- A plan with no pair is refused after every other check of the input, but before any try at saving, so a job's folder that's missing or can't be written to isn't reported then.
- An older build's job that has no tests is clean, unless it has had a repair.
- A net gets three tries for its list. Nets with no list are all tested against each other, however many there are, since a slow test is better than none. Their other neighbours' lists still name them.
- A list from the index that has an invalid id, or the net itself, is thrown away and counts as one of the net's three tries.
- A load of the index that crashes, the first or a rebuild, is tried up to ten times in a row. Those don't count among a net's three tries.
- Each crash of the index, and each net that got no list, is reported on standard error.
- No job is saved if the index can't be rebuilt, or if it's rebuilt from a geometry file that has changed. A rebuild that finds the file refused, or being written to, counts as one of its ten tries.
- Geometry that isn't a regular file, or whose path isn't UTF-8, is refused before the net list is read. Standard input is refused however it's given.
- Geometry in /dev, /proc or /sys is refused before the program starts, with exit code 2 and in the runtime's words, which don't include `regular`.
- If `plan`, `record` or `repair` can't print its summary, it exits with 101, but the job has been saved. A repair that's given again then counts twice, unless it's refused, as it is without `--now` while a test is waiting.
- A repair may name any of the job's nets, in any order, and a repeat counts once. With no names, it takes the driven net and the whole group of every open finding.
- A repair gives each planned pair with a named net exactly one new test, even if the pair is in a waiting test, and no other pair any. One that needs no tests still counts, and there's no limit on repairs.
- In a repair's tests the named nets drive, in net-list order. Each takes its partners in net-list order, except named nets before it, in full groups and then one of the rest.
- A finding is a short or an unexplained failure. It's open until repairs made after its failure was recorded have, between them, named its driven net or every net of its group. An unexplained failure dates from its group's result, and not its halves'. A short that survives a repair is a new finding.
- A failed group isn't a finding while either of its halves is waiting.
- A failure that was recorded by a build that didn't date failures is closed by repairs made after its test was planned.
- A pair that's in both a waiting test and a repair's test can fail in both. Among the open findings, and under each repair, a pair is listed once, by its lowest-numbered failed test there, with that test's driven net first.
- The verdict is `unfinished` while a test is waiting, and else `faulty` while a finding is open. Otherwise it's `repaired` if the board has had a repair.
- The report begins with each repair, its nets in net-list order and the count of its tests without later halves. Under it are the shorts and then the unexplained failures that it closed, each in test order.
- A summary counts all of the job's tests but only the pairs with an open short, and counts repairs only if there are any.
- `repair` is refused while a test is waiting, unless it has `--now`, or else for the first name that isn't one of the job's nets, or else if it has no names and no finding is open. The job is left as it is.
