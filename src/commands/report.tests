// `report`: the findings, the verdict and the exit code that results lead to.
import server/scenarios { CommandResult, run_command }
import ../main {
  header, in_twos, numbered, pass_replaced, pass_skipped, sheet, third_halves, with_groups_of_four,
  with_groups_of_two, write_results,
}

test "a board is clean once every test has passed" with scenarios {
  with_groups_of_four(() => {
    unfinished = "SN1: unfinished, 2 of 3 tests done, 0 shorts found\n"
    expect run_command("record job first_two_pass") == CommandResult { stdout: unfinished }
    expect run_command("report job") == CommandResult { exit_code: 3, stdout: unfinished }
    expect run_command("record job first_two_pass third_passes").exit_code == 0
    expect run_command("tests job") == CommandResult { stdout: header }
    expect run_command("report job")
      == CommandResult { stdout: "SN1: clean, 3 of 3 tests done, 0 shorts found\n" }
  })
}

test "a short is pinned to its pair" with scenarios {
  with_groups_of_four(() => {
    expect run_command("record job first_two_pass third_fails").exit_code == 0
    expect run_command("tests job").stdout == sheet(third_halves)
    expect run_command("record job half_fails").exit_code == 0
    expect run_command("report job") == CommandResult {
      exit_code: 1,
      stdout: "short: D1 to D2 (test 5)\nSN1: faulty, 5 of 5 tests done, 1 short found\n",
    }
  })
}

test "a failure that neither half repeats still makes the board faulty" with scenarios {
  with_groups_of_four(() => {
    write_results("halves_pass", third_halves)
    expect run_command("record job first_two_pass third_fails halves_pass").exit_code == 0
    expect run_command("report job") == CommandResult {
      exit_code: 1,
      stdout: "unexplained: D1 to D0 D2 (test 3 failed, but both halves passed)\n"
        + "SN1: faulty, 5 of 5 tests done, 0 shorts found\n",
    }
  })
}

test "a short that's recorded after a repair is open" with scenarios {
  with_groups_of_two(() => {
    expect run_command("repair job --now D2").exit_code == 0
    write_results("a", numbered(in_twos, [1, 2, 4]) + ["5,D2,GND D1"])
    write_results("b", numbered(in_twos, [3]), failing: [3])
    expect run_command("record job a b").exit_code == 0
    expect run_command("report job") == CommandResult {
      exit_code: 1,
      stdout: "repair 1: D2 (1 test)\nshort: GND to D2 (test 3)\n"
        + "SN1: faulty, 5 of 5 tests done, 1 short found, 1 repair\n",
    }
  })
}

test "a short that fails a waiting test and a repair's test is counted once" with scenarios {
  with_groups_of_two(() => {
    expect run_command("repair job --now D2").exit_code == 0
    write_results("a", numbered(in_twos, [1, 2, 3]))
    write_results("b", numbered(in_twos, [4]) + ["5,D2,GND D1"], failing: [4, 5])
    write_results("c", ["6,D1,D0", "8,D2,GND", "7,D1,D2", "9,D2,D1"], failing: [7, 9])
    summary = "SN1: faulty, 9 of 9 tests done, 1 short found, 1 repair\n"
    expect run_command("record job a b c") == CommandResult { stdout: summary }
    expect run_command("report job") == CommandResult {
      exit_code: 1,
      stdout: "repair 1: D2 (1 test)\nshort: D1 to D2 (test 7)\n{summary}",
    }
  })
}

test "reruns and a late result around a repair leave one open short" with scenarios {
  with_groups_of_two(() => {
    expect run_command("record job all_pass").stdout
      == "SN1: clean, 4 of 4 tests done, 0 shorts found\n"
    write_results("b", numbered(in_twos, [4]), failing: [4])
    expect run_command("record job b all_pass") == CommandResult {
      stdout: "SN1: unfinished, 4 of 6 tests done, 0 shorts found\n",
      stderr: "shorts: b: line 2: {pass_replaced}\nshorts: all_pass: line 5: {pass_skipped}\n",
    }

    expect run_command("repair job --now D2").stdout
      == "SN1: repair 1, planned 1 test for 2 pairs of nets\n"
    write_results("c", ["5,D1,D0", "7,D2,GND D1", "6,D1,D2"], failing: [6])
    expect run_command("record job c")
      == CommandResult { stdout: "SN1: faulty, 7 of 7 tests done, 1 short found, 1 repair\n" }

    write_results("d", ["7,D2,GND D1"], failing: [7])
    write_results("e", ["8,D2,GND", "9,D2,D1"], failing: [9])
    summary = "SN1: faulty, 9 of 9 tests done, 1 short found, 1 repair\n"
    expect run_command("record job d e")
      == CommandResult { stdout: summary, stderr: "shorts: d: line 2: {pass_replaced}\n" }
    expect run_command("report job") == CommandResult {
      exit_code: 1,
      stdout: "repair 1: D2 (1 test)\nshort: D1 to D2 (test 6)\n{summary}",
    }
  })
}
