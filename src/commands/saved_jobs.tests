// What every command does with a job that is damaged, or that an earlier build saved.
import server/scenarios { CommandResult, read_file_bytes, run_command, write_file }
import ../main {
  in_twos, numbered, plan_command, refused, with_groups_of_four, with_tool, write_results,
}

const before_checksums: [u8] = embed "../../testdata/before_checksums.job"

const before_failure_dates_with_failures: [u8] =
  embed "../../testdata/before_failure_dates_with_failures.job"

const job_with_no_tests: [u8] = embed "../../testdata/no_tests.job"

fn expect_refused_as_damaged(saved: [u8]) {
  command = each("tests job", "record job third_passes", "repair job D2", "report job")
  write_file("job", saved)
  expect run_command(command) == refused("job: this isn't a job file, or it's damaged")
  expect read_file_bytes("job") == saved
}

// Flips the lowest bit of the second of `bytes`, where they first appear.
fn with_bit_flipped(saved: [u8], bytes: [u8]) -> List<u8> {
  at = saved.find_bytes(bytes) else panic("the job doesn't have those bytes")
  var damaged = copy saved
  damaged[at + 1] ^= 1
  damaged
}

test "a damaged job is refused by every command, and left as it is" with scenarios {
  with_groups_of_four(() => {
    // One flipped bit turns test 1's group from +5V CLK D0 D1 into +5V D0 D0 D1.
    saved = read_file_bytes("job") else panic("there's no job")
    expect_refused_as_damaged(with_bit_flipped(saved, [1, 2, 3, 4]))
  })
}

test "a job with no checksum is refused by every command, and left as it is" with scenarios {
  with_groups_of_four(() => {
    // With its one flipped bit, test 2 is of GND against D1, and GND to D2 is never tested.
    damaged = with_bit_flipped(before_checksums, [0x41, 5])
    expect_refused_as_damaged(each(damaged[..], before_checksums))
  })
}

test "an earlier build's failures close as they did, and its waiting tests' don't" with scenarios {
  with_tool(() => {
    // Tests 1 and 3 failed after `repair --now GND`, and test 2 is still waiting.
    write_file("job", before_failure_dates_with_failures)
    history = "repair 1: GND (3 tests)\nwas short: GND to D2 (test 3)\n"
      + "was unexplained: GND to +5V CLK (test 1 failed, but both halves passed)\n"
    expect run_command("report job").stdout
      == "{history}SN1: unfinished, 8 of 9 tests done, 0 shorts found, 1 repair\n"

    write_results("a", numbered(in_twos, [3, 2]) + ["10,GND,D0", "11,GND,D1"], failing: [3, 2])
    expect run_command("record job a").exit_code == 0
    expect run_command("report job") == CommandResult {
      exit_code: 1,
      stdout: "{history}unexplained: GND to D0 D1 (test 2 failed, but both halves passed)\n"
        + "SN1: faulty, 11 of 11 tests done, 0 shorts found, 1 repair\n",
    }
  })
}

test "an earlier build's job with no tests is still read" with scenarios {
  with_tool(() => {
    write_file("job", job_with_no_tests)
    expect run_command("report job")
      == CommandResult { stdout: "SN1: clean, 0 of 0 tests done, 0 shorts found\n" }
    expect run_command(plan_command(clearance: 8)) == refused("job: this job already exists")
  })
}
