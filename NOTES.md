# Notes

## Open questions
- **Does a refusal of geometry in /dev, /proc or /sys need the word `regular`?** For a device such as /dev/null, or /dev/stdin redirected from a file, Stet's runtime stops the program before it starts, since the index's sandbox can't be granted those places. That's at once, with exit code 2 and nothing saved, but the message is the runtime's: "a setting can't grant it /dev/null, which is in /dev, /proc or /sys". It refuses a regular file in /dev/shm too. The alternative is for the planner to read the geometry and pass its bytes, but SPEC.md has the index load the file.

## Rules that must always hold
1. No pair of neighbours that the index reports is left out of the tests.
2. A net is never tested against a group that it's in.
3. No group has more nets than the fixture can merge.
4. A failing group is retested as two nonempty halves, which together are exactly the group, and whose sizes differ by at most one.
5. A pair is reported as shorted only when a test of exactly that pair failed.
6. A board is never called clean while a test has failed or is still to be run.
7. A crash, of the index or of the planner, never loses a pair or a recorded result.
8. No job file is used unless its checksum matches. Any other, even one from before checksums, is refused as damaged and left as it is.
9. A geometry file that has lost its end, wherever it was cut, never gives a job with fewer pairs than the whole file.

## Other rules
- Each pair of neighbours is in one first test. The net with more neighbours drives, or the earlier one in the net list if they tie.
- The driven net doesn't count toward the fixture's limit. Only the merged nets do.
- Both halves of a failing group are always retested, since a group may hold several shorts.
- A failing group whose halves both pass is reported as unexplained. No pair is called shorted, and the board isn't clean.
- A job is for one physical board, and `plan` never overwrites one.
- A result has to repeat its test's board, number, net and group exactly. If any row is refused, nothing from that `record` command is kept.
- A result that contradicts a recorded one is refused. To test a board again after a repair, plan a new job.
- Sheets have five columns, and only the serial tells one job's results from another's.
- A row with an empty result is skipped, and so is a result that's already recorded. Extra columns are ignored.
- Net names are case-sensitive. An empty net list is refused, and so are a repeated name, a net with no copper, and copper for a net that isn't listed.
- The geometry's `end` is in lower case, may have blanks around it, and needs no line ending. Anything after it but blank lines and comments, even a second `end`, is refused with its line number. A net may be named `end`, and the net list has no end line.
- A geometry file is refused for its first malformed line, even one that a cut left, or else as incomplete, and only then for a net with no copper.
- Counts in a summary have commas, as in `4,560 of 4,560 tests done`. A test's own number has none, in sheets or in the report.
- A board that has no neighbouring nets needs no tests, and is clean.
- A net gets three tries for its list. Nets with no list are all tested against each other, however many there are, since a slow test is better than none. Their other neighbours' lists still name them.
- A list from the index that has an invalid id, or the net itself, is thrown away and counts as one of the net's three tries.
- A load of the index that crashes, the first or a rebuild, is tried up to ten times in a row. Those don't count among a net's three tries.
- Each crash of the index, and each net that got no list, is reported on standard error.
- No job is saved if the index can't be rebuilt, or if it's rebuilt from a geometry file that has changed.
- Geometry that isn't a regular file, or whose path isn't UTF-8, is refused before the net list is read. Standard input is refused however it's given.
- If `plan` or `record` can't print its summary, it exits with 101, but the job has been saved.
