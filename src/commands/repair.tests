// `repair`, with and without `--now`.
import server/scenarios {
  CommandResult, check_all_or_nothing, check_concurrent, read_file_bytes, run_command,
}
import ../main {
  in_fours, in_twos, numbered, pass_skipped, refused, sheet, with_groups_of_four,
  with_groups_of_two, with_short, with_tool, write_results,
}

const tests_waiting = "job: tests are still waiting, so record their results first, or use --now"

const nothing_to_repair =
  "job: no net was named and no finding is open, so there's nothing to repair"

test "a board is repaired twice in its own job" with scenarios {
  with_groups_of_two(() => {
    write_results("a", in_twos, failing: [1, 4])
    write_results("b", ["5,GND,+5V", "6,GND,CLK", "7,D1,D0", "8,D1,D2"], failing: [7, 8])
    expect run_command("record job a b")
      == CommandResult { stdout: "SN1: faulty, 8 of 8 tests done, 2 shorts found\n" }

    expect run_command("repair job D2 RESET +5V D2")
      == CommandResult { stdout: "SN1: repair 1, planned 2 tests for 3 pairs of nets\n" }
    expect run_command("repair job CLK") == refused(tests_waiting)
    expect run_command("tests job").stdout == sheet(["9,+5V,GND", "10,D2,GND D1"])
    write_results("c", ["9,+5V,GND", "10,D2,GND D1", "11,D2,GND", "12,D2,D1"], failing: [10, 12])
    expect run_command("record job a b c")
      == CommandResult { stdout: "SN1: faulty, 12 of 12 tests done, 2 shorts found, 1 repair\n" }

    expect run_command("repair job")
      == CommandResult { stdout: "SN1: repair 2, planned 5 tests for 7 pairs of nets\n" }
    write_results("d", ["13,GND,+5V CLK", "14,GND,D0 D1", "15,GND,D2", "16,D0,D1", "17,D1,D2"])
    summary = "SN1: repaired, 17 of 17 tests done, 0 shorts found, 2 repairs\n"
    expect run_command("record job d") == CommandResult { stdout: summary }
    expect run_command("report job") == CommandResult {
      exit_code: 4,
      stdout: "repair 1: +5V D2 RESET (2 tests)\n"
        + "was short: D1 to D2 (test 8)\n"
        + "repair 2: GND +5V CLK D0 D1 D2 (5 tests)\n"
        + "was short: D1 to D0 (test 7)\n"
        + "was short: D2 to D1 (test 12)\n"
        + "was unexplained: GND to +5V CLK (test 1 failed, but both halves passed)\n"
        + summary,
    }
  })
}

test "a repair that's refused leaves the job as it is" with scenarios {
  with_groups_of_four(() => {
    expect run_command("record job first_two_pass third_passes").exit_code == 0
    saved = read_file_bytes("job")
    expect run_command("repair job D2 -- -5V") == refused("job: this job has no net named -5V")
    expect run_command("repair job") == refused(nothing_to_repair)
    expect run_command("repair lost D2") == refused("lost: no such file or folder")
    expect read_file_bytes("job") == saved
  })
}

test "a repair that needs no tests still keeps a board from being clean" with scenarios {
  with_groups_of_four(() => {
    expect run_command("record job first_two_pass third_passes").exit_code == 0
    expect run_command("repair job RESET").stdout
      == "SN1: repair 1, planned 0 tests for 0 pairs of nets\n"
    expect run_command("report job") == CommandResult {
      exit_code: 4,
      stdout: "repair 1: RESET (0 tests)\nSN1: repaired, 3 of 3 tests done, 0 shorts found, 1 repair\n",
    }
  })
}

test "a result from before a repair can't undo a failure, or pass a retest" with scenarios {
  with_short(() => {
    expect run_command("repair job D1").exit_code == 0
    saved = read_file_bytes("job")
    expect run_command("record job third_passes") == CommandResult {
      stdout: "SN1: unfinished, 5 of 6 tests done, 0 shorts found, 1 repair\n",
      stderr: "shorts: third_passes: line 2: {pass_skipped}\n",
    }

    expect read_file_bytes("job") == saved
    expect run_command("record job first_two_pass third_fails half_fails").stdout
      == "SN1: unfinished, 5 of 6 tests done, 0 shorts found, 1 repair\n"
  })
}

test "whatever fails, a repair is saved with all of its tests or not at all" with scenarios {
  with_short(() => check_all_or_nothing("repair job D2", reads: ["tests job", "report job"]))
}

test "a repair and another command at once act as if one ran after the other" with scenarios {
  first = each("repair job D2", "repair job RESET")
  second = each("repair job", "repair job RESET", "record job retested", "report job")
  with_short(() => {
    write_results("retested", ["6,D2,GND D1"])
    check_concurrent(first, second, reads: ["tests job", "report job"])
  })
}

test "a board is repaired before its tests are finished" with scenarios {
  with_groups_of_two(() => {
    expect run_command("repair job --now") == refused(nothing_to_repair)
    write_results("a", numbered(in_twos, [2, 3, 4]), failing: [4])
    write_results("b", ["5,D1,D0", "6,D1,D2"], failing: [6])
    expect run_command("record job a b")
      == CommandResult { stdout: "SN1: unfinished, 5 of 6 tests done, 1 short found\n" }

    expect run_command("repair job D2") == refused(tests_waiting)
    expect run_command("repair job --now")
      == CommandResult { stdout: "SN1: repair 1, planned 3 tests for 4 pairs of nets\n" }
    waiting = numbered(in_twos, [1]) + ["7,D1,GND D0", "8,D1,D2", "9,D2,GND"]
    expect run_command("tests job") == CommandResult { stdout: sheet(waiting) }

    write_results("c", waiting, failing: [1])
    write_results("d", ["10,GND,+5V", "11,GND,CLK"], failing: [11])
    summary = "SN1: faulty, 11 of 11 tests done, 1 short found, 1 repair\n"
    expect run_command("record job c d") == CommandResult { stdout: summary }
    expect run_command("report job") == CommandResult {
      exit_code: 1,
      stdout: "repair 1: D1 D2 (3 tests)\n"
        + "was short: D1 to D2 (test 6)\n"
        + "short: GND to CLK (test 11)\n"
        + summary,
    }
  })
}

test "--now may come before, among or after the names" with scenarios {
  arguments = each("--now job CLK D2", "job --now CLK D2", "job CLK --now D2", "job CLK D2 --now")
  with_groups_of_four(() => {
    expect run_command("repair {arguments}")
      == CommandResult { stdout: "SN1: repair 1, planned 2 tests for 3 pairs of nets\n" }
    expect run_command("tests job").stdout == sheet(in_fours + ["4,CLK,GND", "5,D2,GND D1"])
  })
}

test "after --, --now is a net's name" with scenarios {
  with_groups_of_four(() => {
    saved = read_file_bytes("job")
    expect run_command("repair job -- --now") == refused(tests_waiting)
    expect run_command("repair job --now -- --now")
      == refused("job: this job has no net named --now")
    expect read_file_bytes("job") == saved
  })
}

test "the help describes --now" with scenarios {
  with_tool(() => {
    expect run_command("repair --help").stdout.contains("--now")
    expect run_command("--help").stdout.contains("--now")
  })
}

test "whatever fails, a repair with --now is saved whole or not at all" with scenarios {
  with_groups_of_four(() => {
    check_all_or_nothing("repair job --now D2", reads: ["tests job", "report job"])
  })
}

test "a repair with --now and another command at once act as if they took turns" with scenarios {
  second = each(
    "record job first_two_pass",
    "record job third_fails",
    "repair job --now CLK",
    "repair job CLK",
  )
  with_groups_of_four(() => {
    check_concurrent("repair job --now D2", second, reads: ["tests job", "report job"])
  })
}
