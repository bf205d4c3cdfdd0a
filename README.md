# shorts

Plans a bare board's tests for shorts. It asks the C neighbour index in nindex/ which nets lie within the clearance of each net, and plans tests that drive one net against a merged group of its neighbours. A group that fails is halved and retested, until each short is pinned to one pair. After a repair, it retests just the pairs of the nets that were worked on. If the index crashes, the planner rebuilds it and goes on.

## Running it
`stet build` writes tmp/main, which needs the folder main.foreign beside it. Building needs a C compiler.

    tmp/main plan tmp/SN1.job --board SN1 --clearance 200 --max-group 4 \
      --nets testdata/board.nets --geometry testdata/board.geo
    tmp/main tests tmp/SN1.job

That prints the tests that are waiting:

    board,test,net,group,result
    SN1,1,GND,+5V CLK D0 D1,
    SN1,2,GND,D2,
    SN1,3,D1,D0 D2,

The tester sends rows back under the same header, with `pass` or `fail` as the result. They may come in any order, in any number of files, and hours apart. Record them, and list the tests again, until none is left. Here `sed` plays a tester for a board on which D1 is shorted to D2:

    for round in 1 2; do
      tmp/main tests tmp/SN1.job | sed -e '/,D1,.*D2,$/s/$/fail/' -e 's/,$/,pass/' > tmp/results.csv
      tmp/main record tmp/SN1.job tmp/results.csv
    done
    tmp/main report tmp/SN1.job

The report is:

    short: D1 to D2 (test 5)
    SN1: faulty, 5 of 5 tests done, 1 short found

`report` exits with 0 for a clean board, 1 for a faulty one, 3 while tests are waiting, and 4 for a repaired one. Any command exits with 2 if it refuses its input.

A test has failed once any row says so. A `fail` replaces a pass, and counts as recorded then, and a `pass` for a failed test is skipped. `record` goes on in either case, and gives the row's file and line on standard error.

**A repeated `fail` changes nothing, even after a repair,** since it may be an old file given again. So rerunning a test that has already failed can't reopen its finding. Report a short that's still there against the repair's new tests.

**Give each new job a serial of its own,** even if it's for a board that has had one before. Only the serial tells one job's results from another's. If two jobs share one, an old results file can pass tests that were never run, and a shorted board can be called clean.

## After a repair
Record a repair in the board's own job, by naming the nets that were worked on. Names that begin with a dash go after `--`. With no names, `repair` takes every net in an open finding.

    tmp/main repair tmp/SN1.job D2
    tmp/main tests tmp/SN1.job | sed 's/,$/,pass/' > tmp/results.csv
    tmp/main record tmp/SN1.job tmp/results.csv
    tmp/main report tmp/SN1.job

A repair can make new shorts, so every planned pair with a named net gets one new test. Those are listed, recorded and halved like any others. Here they pass, and the report is:

    repair 1: D2 (1 test)
    was short: D1 to D2 (test 5)
    SN1: repaired, 6 of 6 tests done, 0 shorts found, 1 repair

A finding is a short or an unexplained failure. It's open until repairs made after its failure was recorded have, between them, named its driven net or every net of its group. A board is faulty while a finding is open, and one that has had a repair is never called clean.

**Record all the results in hand before a repair.** The job can't know when a test was run, so a failure that's recorded afterwards stays open until another repair, even if that short has been mended.

`repair` refuses while a test is waiting. To mend a board before its tests are finished, add `--now`, anywhere before `--`:

    tmp/main repair tmp/SN1.job --now D2

The waiting tests stay as they are, so a sheet that's already at the tester is still good, and the repair's tests take the next numbers. **A pair with a named net gets a new test even if it's in a waiting one,** since that may have been run before the repair. If one short fails both tests, it's listed and counted once, by the lower number. With no names, a failed group isn't taken while either of its halves is waiting.

Jobs that older builds saved with a checksum can still be used. A failure that one of those builds recorded is closed by repairs made after its test was planned. But older builds refuse, as damaged, any job that this one has saved.

## The board's files
The net list has one name on each line. A name has no spaces.

The geometry file has one shape on each line, and a line that begins with `#` is a comment:

    track NET LAYER X1 Y1 X2 Y2 WIDTH
    round NET LAYER X Y DIAMETER
    rect  NET LAYER X1 Y1 X2 Y2
    end

The file has to finish with a line that holds just `end`, and without one it's refused as incomplete. Only blank lines and comments may follow it. testdata/board.geo is a whole sample. The index reads the file again after a crash, so it has to be a regular file or a link to one, and not a pipe or standard input.

**Let an export finish before you run `plan`.** If the geometry is written to while it's being read, `plan` refuses, says that it changed, and saves no job. But a file that's already partly overwritten, by a writer that then pauses for the whole of the read, can go unnoticed and lose pairs. So can one whose writer leaves its size and modification time as they were, and only changes parts that haven't been read yet. A change after the read is only noticed if the index has to be rebuilt, and otherwise the plan is for the old version. Writing the export under another name, and then renaming it, never gives a mix.

A track has round ends, and a rectangle is given by two opposite corners. LAYER is a number from 1, or `all` for a via or a through-hole pad. Lengths, including the clearance, are whole micrometres, up to 100 m. Two nets are neighbours if they have copper on the same layer whose edges are at most the clearance apart.

`plan` refuses a board with no pair to test, even a board of one net, since the clearance may have been given in another unit. **A wrong clearance that finds some pairs isn't caught,** and the pairs that it misses are never tested.

## What's proved
These rules are about the neighbours that the index reports, and the rows that are read from a results file. Finding every neighbour, reading the rows, and saving a job after `record` or `repair` are only tested.

Planning:
- The index is asked about every net, at the clearance that was given. The list that's used for a net is one that the index returned for it, whole, and a net goes without only after three failed tries.
- Each pair in those lists is covered by a test in the job that's saved, and so is each pair of nets that both got no list.
- `plan` looks at the geometry file before the index does, and goes no further if it finds anything but a regular file.
- `plan` never saves a job with no tests.
- The net names that are accepted are single words, and all differ.

Tests and results:
- In any job, no group is empty, contains the net that it's tested against, or exceeds the fixture's limit.
- A failing group of two or more nets always has two retests. Their groups are nonempty, together are exactly the group, and differ in size by at most one.
- `tests` prints the header and one row for each waiting test, with its board, number, net and whole group, and nothing else.
- A row is accepted exactly when it repeats a test's board, number, net and group. If `record` succeeds, every test with a `fail` row has failed, every other with a `pass` row has a result, and no test gets a result that no row gave it.
- Recording a result loses no test, and changes no other result. No row turns a failure into a pass, or changes when it was recorded.

Repairs:
- A repair is refused exactly when a test is waiting and there's no `--now`, a name isn't one of the job's nets, or there's no name and no open finding, in that order. Otherwise it's of just the named nets, or with no names, just those in the open findings.
- Every planned pair with one of those nets gets a new test, which one of them drives, and no other pair does.
- A repair loses or changes no test, no result and no earlier repair. A waiting test keeps its number, net and group and goes on waiting, and a row that would have been accepted for it still is.
- When no test is waiting, a repair gives the same job, or the same refusal, with or without `--now`.
- A board is called repaired only if every planned pair has passed a test planned since either of its nets was last repaired, unless its job file was forged.
- Once a new failure is recorded, the board is neither clean nor repaired until a later repair. Only repairs made after that count toward closing it.

The report:
- `report` names each pair that failed a test of its own, and calls no other pair shorted. Among the open findings, and under each repair, a pair has one line, for its lowest-numbered failed test there. Its lines for unexplained failures and repairs, and its summary, match the job too. Each finding is listed under the repair that closed it, or else as open.
- A summary counts each pair with an open short exactly once.
- If a planned pair fails every test that it's in, the finished job's report names that pair.
- If `report` prints its report, it exits with 0 exactly when every test has passed and there's been no repair, with 3 exactly when a test is waiting, with 4 exactly when there's been a repair and no test is waiting or finding open, and otherwise with 1.

The job file:
- The bytes that are saved read back as the same job. If any one of them changes, the file is refused.
- A job is only ever read from a file whose CRC-32 matches. Wider damage than one byte has about one chance in four billion of matching.

## What's checked as it runs
- Each list from the C index holds valid net ids, and never the net itself.
- An index that's rebuilt after a crash has read the same geometry as the first, going by a checksum.
- After each load, the geometry's size and modification time are as they were, and reading it again gives the same checksum.
- A job file, when it's read, keeps the rules above about groups and their halves, and its repairs refer only to its own nets and tests.

## What's only tested
- The C index and its glue. They're compared with a plain model on random boards, and tried on a dense board and on two neighbours that each have 70,000 others. A net that got no list relies on its neighbours' lists naming it.
- That a geometry file that has lost its end is refused. Two boards are cut at every byte.
- That geometry that's overwritten during `plan` gives one version's whole plan or is refused. test/overwrites.py tries six kinds of writer, and needs Linux's inotify.
- That standard input, and a name that isn't UTF-8, are refused as geometry, and that the index checks the kind of file again at each load.
- Recovery from the index's crashes, in a search, in a rebuild and in the first load. To cause them, set `NINDEX_CRASH_AFTER=N`, and each index crashes once it has found more than N neighbours. test/load_crashes.py kills the index as it opens the geometry, and needs Linux's file leases.
- That each pair is in just one of the first tests, and that `plan` reads the net list and the geometry from the files that were named.
- That a repair retests each pair just once, the order and filling of its groups, and the line that `repair` prints. Repairs, with and without `--now`, and their reports are compared with a plain model.
- That every net in the net list is read, and that the CSV library turns a results file into the right rows.
- Reading the command line, the wording and exit code of a refusal, and the warnings about opposite results.
- That `record` and `repair` save the job that they changed, or nothing if they refuse.
- That a job survives a kill, a power loss or a failing disk, and two commands at once.

The tests include a board of 100,000 nets. One of a million nets and three million pairs took 10 seconds to plan, and a second or two for each other command, even a repair of every net.
