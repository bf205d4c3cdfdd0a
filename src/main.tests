// These tests run the real main on a simulated machine.
import server/scenarios {
  CommandResult, check_all_or_nothing, check_concurrent, read_file_bytes, run_command, write_file,
}

const nets: [u8] = embed "../testdata/board.nets"
const unchecked_job: [u8] = embed "../testdata/unchecked.job"
const undated_job: [u8] = embed "../testdata/undated.job"
const job_with_no_tests: [u8] = embed "../testdata/no_tests.job"
const header = "board,test,net,group,result\n"
const pass_replaced = "this test had the opposite result, which this fail replaces"
const pass_skipped = "this test already has the opposite result, so this pass is skipped"

// The C library can't see the simulated disk, and reads the geometry from the real testdata/.
fn with_tool(scene: fn()) {
  scenarios.run(main, autostart: false, files: [("nets", nets)], scene)
}

fn plan_command(board: Str = "SN1", max_group: Int = 4, clearance: Int = 200) -> Text {
  "plan job --board {board} --nets nets --geometry testdata/board.geo --clearance {clearance} --max-group {max_group}"
}

fn refused(message: Str) -> CommandResult {
  CommandResult { exit_code: 2, stderr: "shorts: {message}\n" }
}

test "a board is planned, and its tests are listed" with scenarios {
  with_tool(() => {
    expect run_command(plan_command())
      == CommandResult { stdout: "SN1: planned 3 tests for 7 pairs of nets\n" }
    expect run_command("tests job") == CommandResult {
      stdout: "{header}SN1,1,GND,+5V CLK D0 D1,\nSN1,2,GND,D2,\nSN1,3,D1,D0 D2,\n",
    }
  })
}

test "a job is never overwritten" with scenarios {
  with_tool(() => {
    expect run_command(plan_command()).exit_code == 0
    expect run_command(plan_command("SN2")) == refused("job: this job already exists")
  })
}

test "bad input is refused, and leaves no job" with scenarios {
  with_tool(() => {
    expect run_command(plan_command(max_group: 0)).exit_code == 2
    write_file("nets", "GND\nGND\n")
    expect run_command(plan_command()) == refused("nets: line 2: this net is already in the list")
    write_file("nets", "\n")
    expect run_command(plan_command()) == refused("nets: there are no nets")
    write_file("nets", "GND\n")
    expect run_command(plan_command())
      == refused("testdata/board.geo: line 3: this net isn't in the net list")
    expect run_command("tests job") == refused("job: no such file or folder")
    expect run_command("tests nets") == refused("nets: this isn't a job file, or it's damaged")
  })
}

test "whatever fails, there's a whole job or none" with scenarios {
  with_tool(() => check_all_or_nothing(plan_command(), reads: ["tests job"]))
}

test "of two plans for one job file, only one is kept" with scenarios {
  with_tool(() => check_concurrent(plan_command("SN1"), plan_command("SN2"), reads: ["tests job"]))
}

// Runs `scene` once the board has been planned.
fn with_job(scene: fn()) {
  with_tool(() => {
    expect run_command(plan_command()).exit_code == 0
    write_file("first", "{header}SN1,1,GND,+5V CLK D0 D1,pass\nSN1,2,GND,D2,pass\n")
    write_file("passes", "{header}SN1,3,D1,D0 D2,pass\n")
    write_file("fails", "{header}SN1,3,D1,D0 D2,fail\n")
    scene()
  })
}

test "a board is clean once every test has passed" with scenarios {
  with_job(() => {
    unfinished = "SN1: unfinished, 2 of 3 tests done, 0 shorts found\n"
    expect run_command("record job first") == CommandResult { stdout: unfinished }
    expect run_command("report job") == CommandResult { exit_code: 3, stdout: unfinished }
    expect run_command("record job first passes").exit_code == 0
    expect run_command("tests job") == CommandResult { stdout: header }
    expect run_command("report job")
      == CommandResult { stdout: "SN1: clean, 3 of 3 tests done, 0 shorts found\n" }
  })
}

test "a short is pinned to its pair" with scenarios {
  with_job(() => {
    write_file("retests", "{header}SN1,4,D1,D0,pass\nSN1,5,D1,D2,fail\n")
    expect run_command("record job first fails").exit_code == 0
    expect run_command("tests job").stdout == "{header}SN1,4,D1,D0,\nSN1,5,D1,D2,\n"
    expect run_command("record job retests").exit_code == 0
    expect run_command("report job") == CommandResult {
      exit_code: 1,
      stdout: "short: D1 to D2 (test 5)\nSN1: faulty, 5 of 5 tests done, 1 short found\n",
    }
  })
}

test "a failure that neither half repeats still makes the board faulty" with scenarios {
  with_job(() => {
    write_file("retests", "{header}SN1,4,D1,D0,pass\nSN1,5,D1,D2,pass\n")
    expect run_command("record job first fails retests").exit_code == 0
    expect run_command("report job") == CommandResult {
      exit_code: 1,
      stdout: "unexplained: D1 to D0 D2 (test 3 failed, but both halves passed)\n"
        + "SN1: faulty, 5 of 5 tests done, 0 shorts found\n",
    }
  })
}

test "if any result is refused, none is recorded" with scenarios {
  with_job(() => {
    before = run_command("tests job")
    write_file("odd", "{header}SN1,3,D1,D0 D2,maybe\n")
    write_file("stray", "{header}SN2,3,D1,D0 D2,pass\n")
    expect run_command("record job first passes fails stray")
      == refused("stray: line 2: this result is for another board")
    expect run_command("record job first odd")
      == refused("odd: result: must be one of the allowed values (pass, fail), on line 2")
    write_file("cut", "{header}SN1,3,D1,D0 D2,pass\nSN1,2,GND")
    expect run_command("record job first cut").exit_code == 2
    expect run_command("record job first lost") == refused("lost: no such file or folder")
    expect run_command("record lost first") == refused("lost: no such file or folder")
    expect run_command("record first job").exit_code == 2
    expect run_command("tests job") == before
  })
}

test "a damaged job is refused by every command, and left as it is" with scenarios {
  command = each("tests job", "record job passes", "repair job D2", "report job")
  with_job(() => {
    // One flipped bit turns test 1's group from +5V CLK D0 D1 into +5V D0 D0 D1.
    var damaged = read_file_bytes("job") else panic("there's no job")
    at = damaged.find_bytes([1, 2, 3, 4]) else panic("the first group is missing")
    damaged[at + 1] ^= 1
    write_file("job", damaged)
    expect run_command(command) == refused("job: this isn't a job file, or it's damaged")
    expect read_file_bytes("job") == damaged
  })
}

test "a job with no checksum is refused by every command, and left as it is" with scenarios {
  command = each("tests job", "record job passes", "repair job D2", "report job")
  with_job(() => {
    // With its one flipped bit, test 2 is of GND against D1, and GND to D2 is never tested.
    var damaged = copy unchecked_job
    at = damaged.find_bytes([0x41, 5]) else panic("the second group is missing")
    damaged[at + 1] ^= 1
    saved = each(damaged[..], unchecked_job)
    write_file("job", saved)
    expect run_command(command) == refused("job: this isn't a job file, or it's damaged")
    expect read_file_bytes("job") == saved
  })
}

test "whatever fails, all of the results are recorded or none" with scenarios {
  with_job(() => check_all_or_nothing("record job first fails", reads: ["tests job"]))
}

test "two commands at once act as if one ran after the other" with scenarios {
  first = each("record job first", "record job fails")
  second = each("record job passes", "record job fails", "report job")
  with_job(() => check_concurrent(first, second, reads: ["tests job"]))
}

test "a board is repaired twice in its own job" with scenarios {
  with_tool(() => {
    expect run_command(plan_command(max_group: 2)).stdout
      == "SN1: planned 4 tests for 7 pairs of nets\n"
    write_file(
      "a",
      "{header}SN1,1,GND,+5V CLK,fail\nSN1,2,GND,D0 D1,pass\nSN1,3,GND,D2,pass\nSN1,4,D1,D0 D2,fail\n",
    )
    write_file(
      "b",
      "{header}SN1,5,GND,+5V,pass\nSN1,6,GND,CLK,pass\nSN1,7,D1,D0,fail\nSN1,8,D1,D2,fail\n",
    )
    expect run_command("record job a b")
      == CommandResult { stdout: "SN1: faulty, 8 of 8 tests done, 2 shorts found\n" }

    expect run_command("repair job D2 RESET +5V D2")
      == CommandResult { stdout: "SN1: repair 1, planned 2 tests for 3 pairs of nets\n" }
    expect run_command("repair job CLK")
      == refused("job: tests are still waiting, so record their results first, or use --now")
    expect run_command("tests job").stdout == "{header}SN1,9,+5V,GND,\nSN1,10,D2,GND D1,\n"
    write_file(
      "c",
      "{header}SN1,9,+5V,GND,pass\nSN1,10,D2,GND D1,fail\nSN1,11,D2,GND,pass\nSN1,12,D2,D1,fail\n",
    )
    expect run_command("record job a b c")
      == CommandResult { stdout: "SN1: faulty, 12 of 12 tests done, 2 shorts found, 1 repair\n" }

    expect run_command("repair job")
      == CommandResult { stdout: "SN1: repair 2, planned 5 tests for 7 pairs of nets\n" }
    write_file(
      "d",
      "{header}SN1,13,GND,+5V CLK,pass\nSN1,14,GND,D0 D1,pass\nSN1,15,GND,D2,pass\n"
        + "SN1,16,D0,D1,pass\nSN1,17,D1,D2,pass\n",
    )
    summary = "SN1: repaired, 17 of 17 tests done, 0 shorts found, 2 repairs\n"
    expect run_command("record job d") == CommandResult { stdout: summary }
    expect run_command("report job") == CommandResult {
      exit_code: 4,
      stdout: "repair 1: +5V D2 RESET (2 tests)\n"
        + "was short: D1 to D2 (test 8)\n"
        + "repair 2: GND +5V CLK D0 D1 D2 (5 tests)\n"
        + "was short: D1 to D0 (test 7)\n"
        + "was short: D2 to D1 (test 12)\n"
        + "was unexplained: GND to +5V CLK (test 1 failed, but both halves passed)\n"
        + summary,
    }
  })
}

// Runs `scene` once D1 has been found shorted to D2.
fn with_short(scene: fn()) {
  with_job(() => {
    write_file("retests", "{header}SN1,4,D1,D0,pass\nSN1,5,D1,D2,fail\n")
    expect run_command("record job first fails retests").exit_code == 0
    scene()
  })
}

test "a repair that's refused leaves the job as it is" with scenarios {
  with_job(() => {
    expect run_command("record job first passes").exit_code == 0
    saved = read_file_bytes("job")
    expect run_command("repair job D2 -- -5V") == refused("job: this job has no net named -5V")
    expect run_command("repair job")
      == refused("job: no net was named and no finding is open, so there's nothing to repair")
    expect run_command("repair lost D2") == refused("lost: no such file or folder")
    expect read_file_bytes("job") == saved
  })
}

test "a repair that needs no tests still keeps a board from being clean" with scenarios {
  with_job(() => {
    expect run_command("record job first passes").exit_code == 0
    expect run_command("repair job RESET").stdout
      == "SN1: repair 1, planned 0 tests for 0 pairs of nets\n"
    expect run_command("report job") == CommandResult {
      exit_code: 4,
      stdout: "repair 1: RESET (0 tests)\nSN1: repaired, 3 of 3 tests done, 0 shorts found, 1 repair\n",
    }
  })
}

test "a result from before a repair can't undo a failure, or pass a retest" with scenarios {
  with_short(() => {
    expect run_command("repair job D1").exit_code == 0
    saved = read_file_bytes("job")
    expect run_command("record job passes") == CommandResult {
      stdout: "SN1: unfinished, 5 of 6 tests done, 0 shorts found, 1 repair\n",
      stderr: "shorts: passes: line 2: {pass_skipped}\n",
    }

    expect read_file_bytes("job") == saved
    expect run_command("record job first fails retests").stdout
      == "SN1: unfinished, 5 of 6 tests done, 0 shorts found, 1 repair\n"
  })
}

test "whatever fails, a repair is saved with all of its tests or not at all" with scenarios {
  with_short(() => check_all_or_nothing("repair job D2", reads: ["tests job", "report job"]))
}

test "a repair and another command at once act as if one ran after the other" with scenarios {
  first = each("repair job D2", "repair job RESET")
  second = each("repair job", "repair job RESET", "record job retested", "report job")
  with_short(() => {
    write_file("retested", "{header}SN1,6,D2,GND D1,pass\n")
    check_concurrent(first, second, reads: ["tests job", "report job"])
  })
}

test "a board is repaired before its tests are finished" with scenarios {
  with_tool(() => {
    expect run_command(plan_command(max_group: 2)).stdout
      == "SN1: planned 4 tests for 7 pairs of nets\n"
    expect run_command("repair job --now")
      == refused("job: no net was named and no finding is open, so there's nothing to repair")
    write_file("a", "{header}SN1,2,GND,D0 D1,pass\nSN1,3,GND,D2,pass\nSN1,4,D1,D0 D2,fail\n")
    write_file("b", "{header}SN1,5,D1,D0,pass\nSN1,6,D1,D2,fail\n")
    expect run_command("record job a b")
      == CommandResult { stdout: "SN1: unfinished, 5 of 6 tests done, 1 short found\n" }

    expect run_command("repair job D2")
      == refused("job: tests are still waiting, so record their results first, or use --now")
    expect run_command("repair job --now")
      == CommandResult { stdout: "SN1: repair 1, planned 3 tests for 4 pairs of nets\n" }
    expect run_command("tests job") == CommandResult {
      stdout: "{header}SN1,1,GND,+5V CLK,\nSN1,7,D1,GND D0,\nSN1,8,D1,D2,\nSN1,9,D2,GND,\n",
    }

    write_file(
      "c",
      "{header}SN1,1,GND,+5V CLK,fail\nSN1,7,D1,GND D0,pass\nSN1,8,D1,D2,pass\nSN1,9,D2,GND,pass\n",
    )
    write_file("d", "{header}SN1,10,GND,+5V,pass\nSN1,11,GND,CLK,fail\n")
    summary = "SN1: faulty, 11 of 11 tests done, 1 short found, 1 repair\n"
    expect run_command("record job c d") == CommandResult { stdout: summary }
    expect run_command("report job") == CommandResult {
      exit_code: 1,
      stdout: "repair 1: D1 D2 (3 tests)\n"
        + "was short: D1 to D2 (test 6)\n"
        + "short: GND to CLK (test 11)\n"
        + summary,
    }
  })
}

test "--now may come before, among or after the names" with scenarios {
  arguments = each("--now job CLK D2", "job --now CLK D2", "job CLK --now D2", "job CLK D2 --now")
  with_job(() => {
    waiting = run_command("tests job").stdout
    expect run_command("repair {arguments}")
      == CommandResult { stdout: "SN1: repair 1, planned 2 tests for 3 pairs of nets\n" }
    expect run_command("tests job").stdout == "{waiting}SN1,4,CLK,GND,\nSN1,5,D2,GND D1,\n"
  })
}

test "after --, --now is a net's name" with scenarios {
  with_job(() => {
    saved = read_file_bytes("job")
    expect run_command("repair job -- --now")
      == refused("job: tests are still waiting, so record their results first, or use --now")
    expect run_command("repair job --now -- --now")
      == refused("job: this job has no net named --now")
    expect read_file_bytes("job") == saved
  })
}

test "the help describes --now" with scenarios {
  with_tool(() => {
    expect run_command("repair --help").stdout.contains("--now")
    expect run_command("--help").stdout.contains("--now")
  })
}

test "whatever fails, a repair with --now is saved whole or not at all" with scenarios {
  with_job(() => check_all_or_nothing("repair job --now D2", reads: ["tests job", "report job"]))
}

test "a repair with --now and another command at once act as if they took turns" with scenarios {
  second = each("record job first", "record job fails", "repair job --now CLK", "repair job CLK")
  with_job(() => {
    check_concurrent("repair job --now D2", second, reads: ["tests job", "report job"])
  })
}

// Runs `scene` once the board has been planned in groups of two.
fn with_groups_of_two(scene: fn()) {
  with_tool(() => {
    expect run_command(plan_command(max_group: 2)).exit_code == 0
    write_file(
      "passes",
      "{header}SN1,1,GND,+5V CLK,pass\nSN1,2,GND,D0 D1,pass\nSN1,3,GND,D2,pass\nSN1,4,D1,D0 D2,pass\n",
    )
    scene()
  })
}

test "a short that's recorded after a repair is open" with scenarios {
  with_groups_of_two(() => {
    expect run_command("repair job --now D2").exit_code == 0
    write_file(
      "a",
      "{header}SN1,1,GND,+5V CLK,pass\nSN1,2,GND,D0 D1,pass\nSN1,4,D1,D0 D2,pass\nSN1,5,D2,GND D1,pass\n",
    )
    write_file("b", "{header}SN1,3,GND,D2,fail\n")
    expect run_command("record job a b").exit_code == 0
    expect run_command("report job") == CommandResult {
      exit_code: 1,
      stdout: "repair 1: D2 (1 test)\nshort: GND to D2 (test 3)\n"
        + "SN1: faulty, 5 of 5 tests done, 1 short found, 1 repair\n",
    }
  })
}

test "an earlier build's failures close as they did, and its waiting tests' don't" with scenarios {
  with_tool(() => {
    // Tests 1 and 3 failed after `repair --now GND`, and test 2 is still waiting.
    write_file("job", undated_job)
    history = "repair 1: GND (3 tests)\nwas short: GND to D2 (test 3)\n"
      + "was unexplained: GND to +5V CLK (test 1 failed, but both halves passed)\n"
    expect run_command("report job").stdout
      == "{history}SN1: unfinished, 8 of 9 tests done, 0 shorts found, 1 repair\n"

    write_file(
      "a",
      "{header}SN1,3,GND,D2,fail\nSN1,2,GND,D0 D1,fail\nSN1,10,GND,D0,pass\nSN1,11,GND,D1,pass\n",
    )
    expect run_command("record job a").exit_code == 0
    expect run_command("report job") == CommandResult {
      exit_code: 1,
      stdout: "{history}unexplained: GND to D0 D1 (test 2 failed, but both halves passed)\n"
        + "SN1: faulty, 11 of 11 tests done, 0 shorts found, 1 repair\n",
    }
  })
}

test "a board isn't clean once a rerun has found a short" with scenarios {
  with_groups_of_two(() => {
    write_file("rerun", "{header}SN1,3,GND,D2,fail\n")
    expect run_command("record job passes").exit_code == 0
    expect run_command("record job rerun") == CommandResult {
      stdout: "SN1: faulty, 4 of 4 tests done, 1 short found\n",
      stderr: "shorts: rerun: line 2: {pass_replaced}\n",
    }

    expect run_command("report job") == CommandResult {
      exit_code: 1,
      stdout: "short: GND to D2 (test 3)\nSN1: faulty, 4 of 4 tests done, 1 short found\n",
    }
  })
}

test "each row with an opposite result is named, and a repeated failure isn't" with scenarios {
  with_groups_of_two(() => {
    write_file("rerun", "{header}SN1,1,GND,+5V CLK,pass\nSN1,4,D1,D0 D2,fail\n")
    expect run_command("record job passes rerun rerun passes") == CommandResult {
      stdout: "SN1: unfinished, 4 of 6 tests done, 0 shorts found\n",
      stderr: "shorts: rerun: line 3: {pass_replaced}\nshorts: passes: line 5: {pass_skipped}\n",
    }

    expect run_command("tests job").stdout == "{header}SN1,5,D1,D0,\nSN1,6,D1,D2,\n"
  })
}

test "a clearance that finds no pair is refused, and leaves no job" with scenarios {
  with_tool(() => {
    expect run_command(plan_command(clearance: 8)) == refused(
      "no two nets are within the clearance of 8 micrometres, so there's nothing to test"
    )
    expect read_file_bytes("job") is none
  })
}

test "an earlier build's job with no tests is still read" with scenarios {
  with_tool(() => {
    write_file("job", job_with_no_tests)
    expect run_command("report job")
      == CommandResult { stdout: "SN1: clean, 0 of 0 tests done, 0 shorts found\n" }
    expect run_command(plan_command(clearance: 8)) == refused("job: this job already exists")
  })
}

test "a short that fails a waiting test and a repair's test is counted once" with scenarios {
  with_groups_of_two(() => {
    expect run_command("repair job --now D2").exit_code == 0
    write_file("a", "{header}SN1,1,GND,+5V CLK,pass\nSN1,2,GND,D0 D1,pass\nSN1,3,GND,D2,pass\n")
    write_file("b", "{header}SN1,4,D1,D0 D2,fail\nSN1,5,D2,GND D1,fail\n")
    write_file(
      "c",
      "{header}SN1,6,D1,D0,pass\nSN1,8,D2,GND,pass\nSN1,7,D1,D2,fail\nSN1,9,D2,D1,fail\n",
    )
    summary = "SN1: faulty, 9 of 9 tests done, 1 short found, 1 repair\n"
    expect run_command("record job a b c") == CommandResult { stdout: summary }
    expect run_command("report job") == CommandResult {
      exit_code: 1,
      stdout: "repair 1: D2 (1 test)\nshort: D1 to D2 (test 7)\n{summary}",
    }
  })
}

test "reruns and a late result around a repair leave one open short" with scenarios {
  with_groups_of_two(() => {
    expect run_command("record job passes").stdout
      == "SN1: clean, 4 of 4 tests done, 0 shorts found\n"
    write_file("b", "{header}SN1,4,D1,D0 D2,fail\n")
    expect run_command("record job b passes") == CommandResult {
      stdout: "SN1: unfinished, 4 of 6 tests done, 0 shorts found\n",
      stderr: "shorts: b: line 2: {pass_replaced}\nshorts: passes: line 5: {pass_skipped}\n",
    }

    expect run_command("repair job --now D2").stdout
      == "SN1: repair 1, planned 1 test for 2 pairs of nets\n"
    write_file("c", "{header}SN1,5,D1,D0,pass\nSN1,7,D2,GND D1,pass\nSN1,6,D1,D2,fail\n")
    expect run_command("record job c")
      == CommandResult { stdout: "SN1: faulty, 7 of 7 tests done, 1 short found, 1 repair\n" }

    write_file("d", "{header}SN1,7,D2,GND D1,fail\n")
    write_file("e", "{header}SN1,8,D2,GND,pass\nSN1,9,D2,D1,fail\n")
    summary = "SN1: faulty, 9 of 9 tests done, 1 short found, 1 repair\n"
    expect run_command("record job d e")
      == CommandResult { stdout: summary, stderr: "shorts: d: line 2: {pass_replaced}\n" }
    expect run_command("report job") == CommandResult {
      exit_code: 1,
      stdout: "repair 1: D2 (1 test)\nshort: D1 to D2 (test 6)\n{summary}",
    }
  })
}

test "a board with odd names goes through every command" with scenarios {
  with_tool(() => {
    write_file("nets", "GND\n-5V\nA,B\nD\"0\nFAR\nUNDER\n")
    expect run_command(
      "plan job --board SN7 --nets nets --geometry testdata/odd_names.geo --clearance 200 --max-group 2"
    ) == CommandResult { stdout: "SN7: planned 3 tests for 4 pairs of nets\n" }
    expect run_command("tests job") == CommandResult {
      stdout: header + "SN7,1,GND,\"-5V A,B\",\nSN7,2,GND,\"D\"\"0\",\nSN7,3,\"D\"\"0\",UNDER,\n",
    }

    write_file(
      "reordered",
      "result,ohms,group,net,test,board\r\n"
        + ",,UNDER,\"D\"\"0\",3,SN7\r\n"
        + "fail,3,\"-5V A,B\",GND,1,SN7\r\n"
        + "pass,1e9,\"D\"\"0\",GND,2,SN7\r\n",
    )
    write_file("stray", "{header}SN8,3,\"D\"\"0\",UNDER,pass\n")
    expect run_command("record job reordered stray")
      == refused("stray: line 2: this result is for another board")
    expect run_command("report job") == CommandResult {
      exit_code: 3,
      stdout: "SN7: unfinished, 0 of 3 tests done, 0 shorts found\n",
    }

    expect run_command("record job reordered")
      == CommandResult { stdout: "SN7: unfinished, 2 of 5 tests done, 0 shorts found\n" }
    expect run_command("repair job --now -- -5V")
      == CommandResult { stdout: "SN7: repair 1, planned 1 test for 1 pair of nets\n" }

    // The repair named only one net of the group that failed, so that finding stays open.
    write_file(
      "rest",
      "{header}SN7,3,\"D\"\"0\",UNDER,pass\n"
        + "SN7,4,GND,-5V,pass\nSN7,5,GND,\"A,B\",pass\nSN7,6,-5V,GND,pass\n",
    )
    summary = "SN7: faulty, 6 of 6 tests done, 0 shorts found, 1 repair\n"
    expect run_command("record job rest") == CommandResult { stdout: summary }
    expect run_command("report job") == CommandResult {
      exit_code: 1,
      stdout: "repair 1: -5V (1 test)\n"
        + "unexplained: GND to -5V A,B (test 1 failed, but both halves passed)\n"
        + summary,
    }
  })
}
