# shorts

This program helps a test shop find the shorts on a bare printed circuit board, without probing every pair of nets. It plans the tests, takes in the tester's results, and narrows each failure down to one pair. After a repair, it plans just the tests that have to be run again.

- A **net** is a set of tracks and pads that are meant to be joined, such as GND. A **short** is a join between two nets that are meant to be apart.
- Two nets are **neighbours** if they have copper on the same layer whose edges are at most the **clearance** apart. The planner gets each net's neighbours from the **neighbour index**, which is the C library in nindex/. If the index crashes, the planner rebuilds it and goes on.
- The **fixture** is the rig that holds the board and probes it. In one **test** it drives one net, and merges some of that net's neighbours into a **group**. The test fails if current reaches the group. A fixture can only merge so many nets, not counting the one that it drives.
- A group that fails is split in two, and both **halves** are tested, until each short is pinned to one pair.
- A **job** is the file that holds one physical board's tests, results and repairs. A test is **waiting** until its result is recorded there.

## The commands
| Command | What it does |
|-|-|
| `plan JOB --board SERIAL --nets FILE --geometry FILE --clearance MICROMETRES --max-group N` | It plans a board's first tests, in groups of at most N nets, and saves them as a new job. It never overwrites a job. |
| `tests JOB` | It prints the waiting tests as a CSV sheet for the tester. |
| `record JOB RESULTS...` | It records the tester's results, and plans the halves of each group that failed. |
| `repair JOB [--now] [NET...]` | It records that these nets were worked on, and plans their retests. |
| `report JOB` | It prints the repairs, what the tests have found, and the verdict. |

Any command exits with 2 if it refuses its input, and then it changes no job. Otherwise `report` exits with its verdict's code:

| Verdict | Code | When it's given |
|-|-|-|
| `clean` | 0 | Every test has passed, and the board has never been repaired. |
| `faulty` | 1 | No test is waiting, and the tests have found a short or an unexplained failure that no repair has closed. |
| `unfinished` | 3 | A test is waiting. |
| `repaired` | 4 | The board has been repaired, no test is waiting, and all that the tests found has been closed. |

## An example
In the project's folder, run `stet build`, which needs a C compiler. It writes tmp/main, which needs the folder main.foreign beside it. Then plan the sample board, and list its tests. What the commands print is shown below them.

```sh
tmp/main plan tmp/SN1.job --board SN1 --clearance 200 --max-group 4 \
  --nets testdata/board.nets --geometry testdata/board.geo
tmp/main tests tmp/SN1.job
```
```text
SN1: planned 3 tests for 7 pairs of nets
board,test,net,group,result
SN1,1,GND,+5V CLK D0 D1,
SN1,2,GND,D2,
SN1,3,D1,D0 D2,
```

The tester sends those rows back under the same header, with `pass` or `fail` as the result. Record them, and list the tests again, until none is left. Here `sed` plays a tester for a board on which D1 is shorted to D2. Test 3 fails in the first round, and one of its halves fails in the second:

```sh
for round in 1 2; do
  tmp/main tests tmp/SN1.job | sed -e '/,D1,.*D2,$/s/$/fail/' -e 's/,$/,pass/' > tmp/results.csv
  tmp/main record tmp/SN1.job tmp/results.csv
done
tmp/main report tmp/SN1.job
```
```text
SN1: unfinished, 3 of 5 tests done, 0 shorts found
SN1: faulty, 5 of 5 tests done, 1 short found
short: D1 to D2 (test 5)
SN1: faulty, 5 of 5 tests done, 1 short found
```

Someone mends D2. Record that in the same job, and run the test that it plans, which passes here:

```sh
tmp/main repair tmp/SN1.job D2
tmp/main tests tmp/SN1.job | sed 's/,$/,pass/' > tmp/results.csv
tmp/main record tmp/SN1.job tmp/results.csv
tmp/main report tmp/SN1.job
```
```text
SN1: repair 1, planned 1 test for 2 pairs of nets
SN1: repaired, 6 of 6 tests done, 0 shorts found, 1 repair
repair 1: D2 (1 test)
was short: D1 to D2 (test 5)
SN1: repaired, 6 of 6 tests done, 0 shorts found, 1 repair
```

To run the example again, remove tmp/SN1.job first.

## Results
Rows may come in any order, in any number of files, and hours apart. Each has to repeat its test's board, number, net and group exactly. If any row is refused, nothing from that `record` command is kept.

A test has failed once any row says so. A `fail` replaces a pass, and counts as recorded then, and a `pass` for a failed test is skipped. `record` goes on in either case, and gives the row's file and line on standard error.

If a group fails but both of its halves pass, the report calls that failure **unexplained**, and calls none of its pairs shorted. A **finding** is a short or an unexplained failure.

**A repeated `fail` changes nothing, even after a repair,** since it may be an old file given again. So rerunning a test that has already failed can't reopen its finding. Report a short that's still there against the repair's new tests.

**Give each new job a serial of its own,** even if it's for a board that has had one before. Only the serial tells one job's results from another's. If two jobs share one, an old results file can pass tests that were never run, and a shorted board can be called clean.

## Repairs
Record a repair in the board's own job, by naming the nets that were worked on. Names that begin with a dash go after `--`. With no names, `repair` takes every net in an open finding, which means its driven net and its whole group.

A repair can make new shorts, so every planned pair with a named net gets one new test. Those are listed, recorded and halved like any others.

A finding is **open** until repairs made after its failure was recorded have, between them, named its driven net or every net of its group. The last of those repairs closes it.

**Record all the results in hand before a repair.** The job can't know when a test was run, so a failure that's recorded afterwards stays open until another repair, even if that short has been mended.

### Before the tests are finished
`repair` refuses while a test is waiting. To mend a board before its tests are finished, add `--now`, anywhere before `--`. Here a second board is repaired while all three of its first tests are waiting:

```sh
tmp/main plan tmp/SN2.job --board SN2 --clearance 200 --max-group 4 \
  --nets testdata/board.nets --geometry testdata/board.geo
tmp/main repair tmp/SN2.job --now D2
tmp/main tests tmp/SN2.job
```
```text
SN2: planned 3 tests for 7 pairs of nets
SN2: repair 1, planned 1 test for 2 pairs of nets
board,test,net,group,result
SN2,1,GND,+5V CLK D0 D1,
SN2,2,GND,D2,
SN2,3,D1,D0 D2,
SN2,4,D2,GND D1,
```

The waiting tests stay as they are, so a sheet that's already at the tester is still good, and the repair's tests take the next numbers. **A pair with a named net gets a new test even if it's in a waiting one,** since that may have been run before the repair. If one short fails both tests, it's listed and counted once, by the lower number. With no names, a failed group isn't taken while either of its halves is waiting.

## The board's files
The net list has one name on each line. A name has no spaces.

The geometry file has one shape on each line, and a line that begins with `#` is a comment:

    track NET LAYER X1 Y1 X2 Y2 WIDTH
    round NET LAYER X Y DIAMETER
    rect  NET LAYER X1 Y1 X2 Y2
    end

A track has round ends, and a rectangle is given by two opposite corners. LAYER is a number from 1, or `all` for a via or a through-hole pad. Lengths, including the clearance, are whole micrometres, up to 100 m.

The file has to finish with a line that holds just `end`, and without one it's refused as incomplete. Only blank lines and comments may follow it. testdata/board.geo is a whole sample. The index reads the file again after a crash, so it has to be a regular file or a link to one, and not a pipe or standard input.

**Let an export finish before you run `plan`.** If the geometry is written to while it's being read, `plan` refuses, says that it changed, and saves no job. But a file that's already partly overwritten, by a writer that then pauses for the whole of the read, can go unnoticed and lose pairs. So can one whose writer leaves its size and modification time as they were, and only changes parts that haven't been read yet. A change after the read is only noticed if the index has to be rebuilt, and otherwise the plan is for the old version. Writing the export under another name, and then renaming it, never gives a mix.

`plan` refuses a board with no pair to test, even a board of one net, since the clearance may have been given in another unit. **A wrong clearance that finds some pairs isn't caught,** and the pairs that it misses are never tested.

## Jobs from older builds
Jobs that older builds saved with a checksum can still be used. A failure that one of those builds recorded is closed by repairs made after its test was planned. But older builds refuse, as damaged, any job that this one has saved.

## What's proved
The compiler proves these rules for every input, when you run `stet prove`. They're about the neighbours that the index reports, and the rows that are read from a results file. Finding every neighbour, reading the rows, and saving a job after `record` or `repair` are only tested.

### Planning
- The index is asked about every net, at the clearance that was given. The list that's used for a net is one that the index returned for it, whole, and a net goes without only after three failed tries.
- Each pair in those lists is covered by a test in the job that's saved, and so is each pair of nets that both got no list.
- `plan` looks at the geometry file before the index does, and goes no further if it finds anything but a regular file.
- `plan` never saves a job with no tests.
- The net names that are accepted are single words, and all differ.

### Tests and results
- In any job, no group is empty, contains the net that it's tested against, or exceeds the fixture's limit.
- A failing group of two or more nets always has two retests. Their groups are nonempty, together are exactly the group, and differ in size by at most one.
- `tests` prints the header and one row for each waiting test, with its board, number, net and whole group, and nothing else.
- A row is accepted exactly when it repeats a test's board, number, net and group. If `record` succeeds, every test with a `fail` row has failed, every other with a `pass` row has a result, and no test gets a result that no row gave it.
- Recording a result loses no test, and changes no other result. No row turns a failure into a pass, or changes when it was recorded.

### Repairs
- A repair is refused exactly when a test is waiting and there's no `--now`, a name isn't one of the job's nets, or there's no name and no open finding, in that order. Otherwise it's of just the named nets, or with no names, just those in the open findings.
- Every planned pair with one of those nets gets a new test, which one of them drives, and no other pair does.
- A repair loses or changes no test, no result and no earlier repair. A waiting test keeps its number, net and group and goes on waiting, and a row that would have been accepted for it still is.
- When no test is waiting, a repair gives the same job, or the same refusal, with or without `--now`.
- A board is called repaired only if every planned pair has passed a test planned since either of its nets was last repaired, unless its job file was forged.
- Once a new failure is recorded, the board is neither clean nor repaired until a later repair. Only repairs made after that count toward closing it.

### The report
- `report` names each pair that failed a test of its own, and calls no other pair shorted. Among the open findings, and under each repair, a pair has one line, for its lowest-numbered failed test there. Its lines for unexplained failures and repairs, and its summary, match the job too. Each finding is listed under the repair that closed it, or else as open.
- A summary counts each pair with an open short exactly once.
- If a planned pair fails every test that it's in, the finished job's report names that pair.
- If `report` prints its report, it exits with 0 exactly when every test has passed and there's been no repair, with 3 exactly when a test is waiting, with 4 exactly when there's been a repair and no test is waiting or finding open, and otherwise with 1.

### The job file
- The bytes that are saved read back as the same job. If any one of them changes, the file is refused.
- A job is only ever read from a file whose CRC-32 matches. Wider damage than one byte has about one chance in four billion of matching.

## What's checked as it runs
- Each list from the C index holds valid net ids, and never the net itself.
- An index that's rebuilt after a crash has read the same geometry as the first, going by a checksum.
- After each load, the geometry's size and modification time are as they were, and reading it again gives the same checksum.
- A job file, when it's read, keeps the rules above about groups and their halves, and its repairs refer only to its own nets and tests.

## What's only tested
`stet test --scripts` runs the tests. They try these things on some inputs, and nothing proves them.
- The C index and its glue are compared with a plain model on random boards, and tried on a dense board and on two neighbours that each have 70,000 others. A net that got no list relies on its neighbours' lists naming it.
- A geometry file that has lost its end is refused. The tests cut two boards at every byte.
- Geometry that's overwritten during `plan` gives one version's whole plan or is refused. test/overwrites.py tries six kinds of writer, and needs Linux's inotify.
- Standard input, and a name that isn't UTF-8, are refused as geometry, and the index checks the kind of file again at each load.
- The planner recovers from the index's crashes, in a search, in a rebuild and in the first load. To cause them, set `NINDEX_CRASH_AFTER=N`, and each index crashes once it has found more than N neighbours. test/load_crashes.py kills the index as it opens the geometry, and needs Linux's file leases.
- Each pair is in just one of the first tests, and `plan` reads the net list and the geometry from the files that were named.
- A repair retests each pair just once, orders and fills its groups as NOTES.md says, and prints the right line. Repairs, with and without `--now`, and their reports are compared with a plain model.
- Every net in the net list is read, and the CSV library turns a results file into the right rows.
- The command line is read correctly, a refusal has the right words and exit code, and each opposite result gets its warning.
- `record` and `repair` save the job that they changed, or nothing if they refuse.
- A job survives a kill, a power loss or a failing disk, and two commands at once.

The tests include a board of 100,000 nets. One of a million nets and three million pairs took 10 to 15 seconds to plan, and a second or two for each other command, even a repair of every net. With every pair shorted and then repaired, the slowest took 5 seconds.
