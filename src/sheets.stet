// The CSV files that go to the tester, and come back with their `result` column filled in.
import csv
import ./groups { Net, Test }
import ./jobs { Job, Outcome }

// A row repeats the whole test, so that a result for another board or another plan is noticed.
data Row { board: Text, test: Int, net: Text, group: Text, result: Outcome? }

Row is csv.Csv

const header = "board,test,net,group,result\n"

// A row that can't be recorded. `line` is where it starts in the file.
pub data BadRow { line: Size, problem: Problem }

pub table Problem | message: Str {
  no_header       | "expected the columns board, test, net, group and result"
  other_board     | "this result is for another board"
  unknown_test    | "no test has this number"
  other_nets      | "the test with this number has a different net or group"
  contradiction   | "this test already has the opposite result"
}

// People number tests from 1.
pub fn test_number(at: Size) -> Int { at + 1 }

// A net's name has no spaces, so they can separate names.
pub fn group_names(job: Job, planned: Test) -> Text {
  claim result == names_of(job, planned.group)

  planned.group.map(member => job.net_names[member]).join(" ")
}

pub spec fn name_of(job: Job, net: Net) -> [u8] {
  if net < job.net_names.size { job.net_names[net] } else { "" }
}

pub spec fn names_of(job: Job, group: [Net]) -> [u8] {
  group.map(member => name_of(job, member)).join(" ")
}

// The header, and then a row for each of the first `count` tests that's waiting.
pub spec fn sheet_of(job: Job, count: Int) -> [u8] {
  if not (1 <= count <= job.entries.size) { return "board,test,net,group,result\n" }

  entry = job.entries[count - 1]
  earlier = sheet_of(job, count - 1)
  if entry.status is not :waiting { return earlier }

  earlier
    + cell(job.board)
    + cell(signed_decimal(count))
    + cell(name_of(job, entry.test.net))
    + cell(names_of(job, entry.test.group))
    + "\n"
}

spec fn cell(text: [u8]) -> [u8] { csv.format_cell(text, false, ',') + "," }

// The tests that have no result yet.
pub fn waiting_tests(job: Job) -> Text {
  claim result == sheet_of(job, job.entries.size)

  var sheet: Text = header
  for at, entry in job.entries {
    invariant sheet == sheet_of(job, at)

    if entry.status is not :waiting { continue }
    net = job.net_names[entry.test.net]
    cells: List<Text> = [job.board, "{test_number(at)}", net, group_names(job, entry.test), ""]
    prove csv.format_row(cells, 5, ',')
        == cell(cells[0]) + cell(cells[1]) + cell(cells[2]) + cell(cells[3]) by {
      unfold csv.format_row(cells, 5, ',') 6
    }

    // A writer for people would mark names such as +5V, and then they wouldn't match the net list.
    csv.add_exact_row(edit sheet, cells, ',', line_ending: :lf)
  }

  sheet
}

// Records each row that has a result. After a failure the job has some of the rows, so don't save
// it.
pub fn record_results(edit job: Job, sheet: Str) {
  var reader = csv.named_reader(sheet, ',')
  if not csv.column_names<Row>().all(column => reader.names.has(column)) {
    fail BadRow { line: 1, problem: :no_header }
  }

  while reader.next() {
    record_row(edit job, reader.decode<Row>()) catch Problem(problem) {
      fail BadRow { line: reader.line, problem }
    }
  }
}

fn record_row(edit job: Job, row: Row) {
  if row.board != job.board { fail Problem.other_board }
  if not (1 <= row.test <= job.entries.size) { fail Problem.unknown_test }

  at = row.test - 1
  planned = job.entries[at].test
  if row.net != job.net_names[planned.net] or row.group != group_names(job, planned) {
    fail Problem.other_nets
  }

  if row.result is some(outcome) {
    job.record(at, outcome) catch _ { fail Problem.contradiction }
  }
}
