# Reviews

## 2027-01-07, at 1bd5797

### Bug: geometry that's overwritten while it loads loses pairs, with no warning
It needs an unlucky moment, and a writer that overwrites the file in place.

Input: two exports of one row of 300,000 pads, which differ only in their origin. The second is written over the first while `plan` is reading it. The right delay depends on the machine, so try several.

    pads() { awk -v y=$1 'BEGIN { for (s = 0; s < 2; s++) for (i = s; i < 300000; i += 2)
      print "round N" i, 1, i * 300, y, 100; print "end" }'; }
    pads 1000 > g; pads 9000 > new; seq -f N%g 0 299999 > nets
    tmp/main plan j --board S --nets nets --geometry g --clearance 200 --max-group 4 &
    sleep 0.2; dd if=new of=g bs=1M conv=notrunc; wait

Right answer: 299,999 pairs, as either export gives by itself, or a refusal such as `the file changed while the board was being planned`. A board mustn't be called clean when neighbours in both versions of its geometry were never tested.

What it did: it printed `S: planned 1,935 tests for 1,936 pairs of nets`, and exited with 0. No test covered N0 and N1, and passing the tests gave `S: clean`. Five of 14 runs, with delays from 0.05 to 0.5 s, lost pairs like this. With `cp` (49 runs) or `mv` (9) in place of `dd`, the plan was always whole or refused.

### For the owner to decide
All of these follow README.md or NOTES.md. The first four use testdata/board.geo, planned as in README.md.
1. **A board can go out as `repaired` though the last test that was run on it found a short.** Run `repair --now D2`, pass tests 1, 3 and 4, and then record test 2 (GND to D2) as failed, as a short that comes and goes might. The report has `was short: GND to D2 (test 2)` and `repaired, 4 of 4 tests done, 0 shorts found`, and exits with 4. The job takes any waiting test's failure to be from before the repair. Should a failure that's recorded after the repair need another retest?
2. **Reusing a serial lets old results pass a new job.** Plan a second job as SN1, and record the first one's passes: it's `clean` with no test run. README.md warns of this, but nothing stops it.
3. **A good early repair can leave the board `faulty`.** Fail test 3 (D1 to D0 D2), mend the short, run `repair --now D2`, and pass everything else. The halves pass because the short is gone, so the report has `unexplained: D1 to D0 D2`, and exits with 1. Closing that takes another repair, of a net that wasn't worked on.
4. **`repair --now` retests pairs that are already waiting,** though the ticket says not to (the open question in NOTES.md). `repair --now GND D1` on a new job lists the same three tests twice. One short can also be counted twice, as `D2 to D1` and `D1 to D2`.
5. **Nets that get no list can multiply the fixture's time.** With `NINDEX_CRASH_AFTER=1`, a row of 400 pads gets 19,902 tests in place of 398. Each such net is reported on standard error, and `plan` exits with 0.

### Also tried, with no bug found
- About 65 odd words, each as a net and as a serial, through a short, its repair and the report: quotes, commas, `'+5V`, `/sys/CLK`, `--now`, `end`, and a name of 5,000 bytes.
- Results with a byte-order mark, CR or CR LF, repeated headers or columns, open quotes, wrong words and contradictions. Results from pipes, and 39,996 files in one command.
- A job cut at every byte, doubled, reached through a link, and given as its own results. Forty `record`s and ten `repair`s at once, half of the `record`s through a link.
- Geometry through links, and changed or replaced between the index's crashes. A plan with repeated crashes saved the same bytes as one with none.
- Large boards: 3 million shapes (11 s), 20,000 long diagonal tracks (15 s), a hatched ground plane with 100,000 vias (21 s), and 50,000 copies of one pad (33 s). One group of 200,000 nets, all shorted, halved to the end and repaired.

## 2027-01-07, second review, at 47b012e

No new bug was found. The code hasn't changed since the review above, so its bug and its five questions are still open.

### For the owner to decide
All of these follow README.md or NOTES.md. The first three use testdata/board.geo, planned as in README.md.
1. **A board stays `clean` after the tester reports a short on it.** Pass all three tests, and then record `SN1,2,GND,D2,fail`, as a rerun or the correction of a slip would. `record` refuses it with `this test already has the opposite result`, and exits with 2. The job keeps no trace of that, so `report` says `clean` and exits with 0. Should a later failure stop a board from being clean?
2. **A clearance that's too small gives a `clean` board with no test run.** With `--clearance 20` in place of 200, `plan` prints `planned 0 tests for 0 pairs of nets`, and `report` exits with 0. A clearance given in mils could do this. Should a plan with no pairs get a warning?
3. **A short that runs through a third net stays open after a good repair.** Short D1 to both GND and D2, so that GND to D2 fails too. Mend D1, run `repair D1`, and pass its test. The report still has `short: GND to D2 (test 2)` and `faulty`, and that pair gets no retest. Closing it takes a repair of a net that wasn't worked on. `repair` with no names avoids this.
4. **A dense region that always crashes the index costs three loads of the whole board for each of its nets.** Take 100,000 pads that are far apart, and 200 that are all near each other. With `NINDEX_CRASH_AFTER=100`, `plan` took 79 s and 600 crashes, against 0.9 s with none. The job was the same.

### Also tried, with no bug found
- 400 random boards with a tester that models the copper: shorts that conduct through other nets, results that are recorded late and out of order, and early repairs that fail or make new shorts. Every short that was left was listed, and no shorted board was `clean` or `repaired`.
- `plan` interrupted, killed, or paused for 12 s, at four points each, and the index or its parent process killed from outside. The job was the same as usual or wasn't saved, and no process or file was left. A plan with 2,999 crashes gave the right counts.
- Closed or full standard streams, few file descriptors, a file size limit, ignored SIGCHLD, and a missing main.foreign.
- Each of the 1,111,840 characters that the net list accepts, as a net's name, through `plan`, `tests`, `record`, `repair` and `report`. Repairs of 100,000 named nets at a time.
- Odd paths: 255 bytes long, `..` after a link, a dangling link, a folder whose name isn't UTF-8, and a job named `plan`. Odd spellings of options, numbers and results, and results with ragged rows, notes or trailing junk.
- Large boards of other kinds: a million shapes on 32 layers (23 s, against 6 s on two), a pour of 1.8 million strips (12 s, or 34 s at a clearance of 1,270), and arcs of 2 million segments (22 s). The slowest was 500,000 shapes under a 45° hatch, at 55 s.
