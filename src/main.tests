// Runs the real main on a simulated machine. This file has what the tests in commands/ share, and
// one test that goes through every command.
import server/scenarios { CommandResult, run_command, write_file }

const nets: [u8] = embed "../testdata/board.nets"
pub const header = "board,test,net,group,result\n"
pub const pass_replaced = "this test had the opposite result, which this fail replaces"
pub const pass_skipped = "this test already has the opposite result, so this pass is skipped"

// The C library can't see the simulated disk, and reads the geometry from the real testdata/.
pub fn with_tool(scene: fn()) {
  scenarios.run(main, autostart: false, files: [("nets", nets)], scene)
}

pub fn plan_command(board: Str = "SN1", max_group: Int = 4, clearance: Int = 200) -> Text {
  "plan job --board {board} --nets nets --geometry testdata/board.geo --clearance {clearance} --max-group {max_group}"
}

pub fn refused(message: Str) -> CommandResult {
  CommandResult { exit_code: 2, stderr: "shorts: {message}\n" }
}

// The sample board's first tests in groups of up to four, and of up to two. Each is written as its
// number, net and group.
pub const in_fours: List<Text> = ["1,GND,+5V CLK D0 D1", "2,GND,D2", "3,D1,D0 D2"]
pub const in_twos: List<Text> = ["1,GND,+5V CLK", "2,GND,D0 D1", "3,GND,D2", "4,D1,D0 D2"]

// The halves of test 3 of `in_fours`.
pub const third_halves: List<Text> = ["4,D1,D0", "5,D1,D2"]

pub fn numbered(tests: [Text], numbers: [Int]) -> List<Text> {
  numbers.map(number => tests[number - 1])
}

// What `tests` prints while just these are waiting.
pub fn sheet(tests: [Text]) -> Text { header + tests.map(planned => "SN1,{planned},\n").join("") }

// Writes a row for each test, in this order. It passes unless its number is in `failing`.
pub fn write_results(file: Str, tests: [Text], failing: [Int] = []) {
  var results: Text = header
  for planned in tests {
    has_failed = failing.any(number => planned.starts_with("{number},"))
    results.add("SN1,{planned},{if has_failed { "fail" } else { "pass" }}\n")
  }

  write_file(file, results)
}

// Runs `scene` once the board has been planned as `in_fours`, with some results ready to record.
pub fn with_groups_of_four(scene: fn()) {
  with_tool(() => {
    expect run_command(plan_command())
      == CommandResult { stdout: "SN1: planned 3 tests for 7 pairs of nets\n" }
    write_results("first_two_pass", numbered(in_fours, [1, 2]))
    write_results("third_passes", numbered(in_fours, [3]))
    write_results("third_fails", numbered(in_fours, [3]), failing: [3])
    write_results("half_fails", third_halves, failing: [5])
    scene()
  })
}

// The same, once D1 has been found shorted to D2.
pub fn with_short(scene: fn()) {
  with_groups_of_four(() => {
    expect run_command("record job first_two_pass third_fails half_fails").exit_code == 0
    scene()
  })
}

// Runs `scene` once the board has been planned as `in_twos`, with a clean board's results ready.
pub fn with_groups_of_two(scene: fn()) {
  with_tool(() => {
    expect run_command(plan_command(max_group: 2))
      == CommandResult { stdout: "SN1: planned 4 tests for 7 pairs of nets\n" }
    write_results("all_pass", in_twos)
    scene()
  })
}

test "a board with odd names goes through every command" with scenarios {
  with_tool(() => {
    write_file("nets", "GND\n-5V\nA,B\nD\"0\nFAR\nUNDER\n")
    expect run_command(
      "plan job --board SN7 --nets nets --geometry testdata/odd_names.geo --clearance 200 --max-group 2"
    ) == CommandResult { stdout: "SN7: planned 3 tests for 4 pairs of nets\n" }
    expect run_command("tests job") == CommandResult {
      stdout: header + "SN7,1,GND,\"-5V A,B\",\nSN7,2,GND,\"D\"\"0\",\nSN7,3,\"D\"\"0\",UNDER,\n",
    }

    write_file(
      "reordered",
      "result,ohms,group,net,test,board\r\n"
        + ",,UNDER,\"D\"\"0\",3,SN7\r\n"
        + "fail,3,\"-5V A,B\",GND,1,SN7\r\n"
        + "pass,1e9,\"D\"\"0\",GND,2,SN7\r\n",
    )
    write_file("stray", "{header}SN8,3,\"D\"\"0\",UNDER,pass\n")
    expect run_command("record job reordered stray")
      == refused("stray: line 2: this result is for another board")
    expect run_command("report job") == CommandResult {
      exit_code: 3,
      stdout: "SN7: unfinished, 0 of 3 tests done, 0 shorts found\n",
    }

    expect run_command("record job reordered")
      == CommandResult { stdout: "SN7: unfinished, 2 of 5 tests done, 0 shorts found\n" }
    expect run_command("repair job --now -- -5V")
      == CommandResult { stdout: "SN7: repair 1, planned 1 test for 1 pair of nets\n" }

    // The repair named only one net of the group that failed, so that finding stays open.
    write_file(
      "rest",
      "{header}SN7,3,\"D\"\"0\",UNDER,pass\n"
        + "SN7,4,GND,-5V,pass\nSN7,5,GND,\"A,B\",pass\nSN7,6,-5V,GND,pass\n",
    )
    summary = "SN7: faulty, 6 of 6 tests done, 0 shorts found, 1 repair\n"
    expect run_command("record job rest") == CommandResult { stdout: summary }
    expect run_command("report job") == CommandResult {
      exit_code: 1,
      stdout: "repair 1: -5V (1 test)\n"
        + "unexplained: GND to -5V A,B (test 1 failed, but both halves passed)\n"
        + summary,
    }
  })
}
