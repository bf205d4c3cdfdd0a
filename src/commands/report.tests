// `report`: the findings, the verdict and the exit code that results lead to.
import server/scenarios { CommandResult, run_command, write_file }
import ../main { header, pass_replaced, pass_skipped, with_groups_of_two, with_job }

test "a board is clean once every test has passed" with scenarios {
  with_job(() => {
    unfinished = "SN1: unfinished, 2 of 3 tests done, 0 shorts found\n"
    expect run_command("record job first") == CommandResult { stdout: unfinished }
    expect run_command("report job") == CommandResult { exit_code: 3, stdout: unfinished }
    expect run_command("record job first passes").exit_code == 0
    expect run_command("tests job") == CommandResult { stdout: header }
    expect run_command("report job")
      == CommandResult { stdout: "SN1: clean, 3 of 3 tests done, 0 shorts found\n" }
  })
}

test "a short is pinned to its pair" with scenarios {
  with_job(() => {
    write_file("retests", "{header}SN1,4,D1,D0,pass\nSN1,5,D1,D2,fail\n")
    expect run_command("record job first fails").exit_code == 0
    expect run_command("tests job").stdout == "{header}SN1,4,D1,D0,\nSN1,5,D1,D2,\n"
    expect run_command("record job retests").exit_code == 0
    expect run_command("report job") == CommandResult {
      exit_code: 1,
      stdout: "short: D1 to D2 (test 5)\nSN1: faulty, 5 of 5 tests done, 1 short found\n",
    }
  })
}

test "a failure that neither half repeats still makes the board faulty" with scenarios {
  with_job(() => {
    write_file("retests", "{header}SN1,4,D1,D0,pass\nSN1,5,D1,D2,pass\n")
    expect run_command("record job first fails retests").exit_code == 0
    expect run_command("report job") == CommandResult {
      exit_code: 1,
      stdout: "unexplained: D1 to D0 D2 (test 3 failed, but both halves passed)\n"
        + "SN1: faulty, 5 of 5 tests done, 0 shorts found\n",
    }
  })
}

test "a short that's recorded after a repair is open" with scenarios {
  with_groups_of_two(() => {
    expect run_command("repair job --now D2").exit_code == 0
    write_file(
      "a",
      "{header}SN1,1,GND,+5V CLK,pass\nSN1,2,GND,D0 D1,pass\nSN1,4,D1,D0 D2,pass\nSN1,5,D2,GND D1,pass\n",
    )
    write_file("b", "{header}SN1,3,GND,D2,fail\n")
    expect run_command("record job a b").exit_code == 0
    expect run_command("report job") == CommandResult {
      exit_code: 1,
      stdout: "repair 1: D2 (1 test)\nshort: GND to D2 (test 3)\n"
        + "SN1: faulty, 5 of 5 tests done, 1 short found, 1 repair\n",
    }
  })
}

test "a short that fails a waiting test and a repair's test is counted once" with scenarios {
  with_groups_of_two(() => {
    expect run_command("repair job --now D2").exit_code == 0
    write_file("a", "{header}SN1,1,GND,+5V CLK,pass\nSN1,2,GND,D0 D1,pass\nSN1,3,GND,D2,pass\n")
    write_file("b", "{header}SN1,4,D1,D0 D2,fail\nSN1,5,D2,GND D1,fail\n")
    write_file(
      "c",
      "{header}SN1,6,D1,D0,pass\nSN1,8,D2,GND,pass\nSN1,7,D1,D2,fail\nSN1,9,D2,D1,fail\n",
    )
    summary = "SN1: faulty, 9 of 9 tests done, 1 short found, 1 repair\n"
    expect run_command("record job a b c") == CommandResult { stdout: summary }
    expect run_command("report job") == CommandResult {
      exit_code: 1,
      stdout: "repair 1: D2 (1 test)\nshort: D1 to D2 (test 7)\n{summary}",
    }
  })
}

test "reruns and a late result around a repair leave one open short" with scenarios {
  with_groups_of_two(() => {
    expect run_command("record job passes").stdout
      == "SN1: clean, 4 of 4 tests done, 0 shorts found\n"
    write_file("b", "{header}SN1,4,D1,D0 D2,fail\n")
    expect run_command("record job b passes") == CommandResult {
      stdout: "SN1: unfinished, 4 of 6 tests done, 0 shorts found\n",
      stderr: "shorts: b: line 2: {pass_replaced}\nshorts: passes: line 5: {pass_skipped}\n",
    }

    expect run_command("repair job --now D2").stdout
      == "SN1: repair 1, planned 1 test for 2 pairs of nets\n"
    write_file("c", "{header}SN1,5,D1,D0,pass\nSN1,7,D2,GND D1,pass\nSN1,6,D1,D2,fail\n")
    expect run_command("record job c")
      == CommandResult { stdout: "SN1: faulty, 7 of 7 tests done, 1 short found, 1 repair\n" }

    write_file("d", "{header}SN1,7,D2,GND D1,fail\n")
    write_file("e", "{header}SN1,8,D2,GND,pass\nSN1,9,D2,D1,fail\n")
    summary = "SN1: faulty, 9 of 9 tests done, 1 short found, 1 repair\n"
    expect run_command("record job d e")
      == CommandResult { stdout: summary, stderr: "shorts: d: line 2: {pass_replaced}\n" }
    expect run_command("report job") == CommandResult {
      exit_code: 1,
      stdout: "repair 1: D2 (1 test)\nshort: D1 to D2 (test 6)\n{summary}",
    }
  })
}
