// `record`, and the retests that it plans.
import server/scenarios {
  CommandResult, check_all_or_nothing, check_concurrent, run_command, write_file,
}
import ../main {
  header, in_twos, numbered, pass_replaced, pass_skipped, refused, sheet, with_groups_of_four,
  with_groups_of_two, write_results,
}

test "if any result is refused, none is recorded" with scenarios {
  with_groups_of_four(() => {
    before = run_command("tests job")
    write_file("odd", "{header}SN1,3,D1,D0 D2,maybe\n")
    write_file("stray", "{header}SN2,3,D1,D0 D2,pass\n")
    expect run_command("record job first_two_pass third_passes third_fails stray")
      == refused("stray: line 2: this result is for another board")
    expect run_command("record job first_two_pass odd")
      == refused("odd: result: must be one of the allowed values (pass, fail), on line 2")
    write_file("cut", "{header}SN1,3,D1,D0 D2,pass\nSN1,2,GND")
    expect run_command("record job first_two_pass cut").exit_code == 2
    expect run_command("record job first_two_pass lost") == refused("lost: no such file or folder")
    expect run_command("record lost first_two_pass") == refused("lost: no such file or folder")
    expect run_command("record first_two_pass job").exit_code == 2
    expect run_command("tests job") == before
  })
}

test "a board isn't clean once a rerun has found a short" with scenarios {
  with_groups_of_two(() => {
    write_results("rerun", numbered(in_twos, [3]), failing: [3])
    expect run_command("record job all_pass").exit_code == 0
    expect run_command("record job rerun") == CommandResult {
      stdout: "SN1: faulty, 4 of 4 tests done, 1 short found\n",
      stderr: "shorts: rerun: line 2: {pass_replaced}\n",
    }

    expect run_command("report job") == CommandResult {
      exit_code: 1,
      stdout: "short: GND to D2 (test 3)\nSN1: faulty, 4 of 4 tests done, 1 short found\n",
    }
  })
}

test "each row with an opposite result is named, and a repeated failure isn't" with scenarios {
  with_groups_of_two(() => {
    write_results("rerun", numbered(in_twos, [1, 4]), failing: [4])
    expect run_command("record job all_pass rerun rerun all_pass") == CommandResult {
      stdout: "SN1: unfinished, 4 of 6 tests done, 0 shorts found\n",
      stderr: "shorts: rerun: line 3: {pass_replaced}\nshorts: all_pass: line 5: {pass_skipped}\n",
    }

    expect run_command("tests job").stdout == sheet(["5,D1,D0", "6,D1,D2"])
  })
}

test "whatever fails, all of the results are recorded or none" with scenarios {
  with_groups_of_four(() => {
    check_all_or_nothing("record job first_two_pass third_fails", reads: ["tests job"])
  })
}

test "two commands at once act as if one ran after the other" with scenarios {
  first = each("record job first_two_pass", "record job third_fails")
  second = each("record job third_passes", "record job third_fails", "report job")
  with_groups_of_four(() => check_concurrent(first, second, reads: ["tests job"]))
}
