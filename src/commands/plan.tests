// `plan`, and the first sheet that `tests` prints.
import server/scenarios {
  CommandResult, check_all_or_nothing, check_concurrent, read_file_bytes, run_command, write_file,
}
import ../main { in_fours, plan_command, refused, sheet, with_tool }

test "a board is planned, and its tests are listed" with scenarios {
  with_tool(() => {
    expect run_command(plan_command())
      == CommandResult { stdout: "SN1: planned 3 tests for 7 pairs of nets\n" }
    expect run_command("tests job") == CommandResult { stdout: sheet(in_fours) }
  })
}

test "a job is never overwritten" with scenarios {
  with_tool(() => {
    expect run_command(plan_command()).exit_code == 0
    expect run_command(plan_command("SN2")) == refused("job: this job already exists")
  })
}

test "bad input is refused, and leaves no job" with scenarios {
  with_tool(() => {
    expect run_command(plan_command(max_group: 0)).exit_code == 2
    write_file("nets", "GND\nGND\n")
    expect run_command(plan_command()) == refused("nets: line 2: this net is already in the list")
    write_file("nets", "\n")
    expect run_command(plan_command()) == refused("nets: there are no nets")
    write_file("nets", "GND\n")
    expect run_command(plan_command())
      == refused("testdata/board.geo: line 3: this net isn't in the net list")
    expect run_command("tests job") == refused("job: no such file or folder")
    expect run_command("tests nets") == refused("nets: this isn't a job file, or it's damaged")
  })
}

test "a clearance that finds no pair is refused, and leaves no job" with scenarios {
  with_tool(() => {
    expect run_command(plan_command(clearance: 8)) == refused(
      "no two nets are within the clearance of 8 micrometres, so there's nothing to test"
    )
    expect read_file_bytes("job") is none
  })
}

test "whatever fails, there's a whole job or none" with scenarios {
  with_tool(() => check_all_or_nothing(plan_command(), reads: ["tests job"]))
}

test "of two plans for one job file, only one is kept" with scenarios {
  with_tool(() => check_concurrent(plan_command("SN1"), plan_command("SN2"), reads: ["tests job"]))
}
