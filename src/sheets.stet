// The CSV files that go to the tester, and come back with their `result` column filled in.
import csv
import ./groups { Test }
import ./jobs { Job, Outcome }

// A row repeats the whole test, so that a result for another board or another plan is noticed.
data Row { board: Text, test: Int, net: Text, group: Text, result: Outcome? }

Row is csv.Csv

// A row that can't be recorded. `line` is where it starts in the file.
pub data BadRow { line: Size, problem: Problem }

pub table Problem | message: Str {
  no_header       | "expected the columns board, test, net, group and result"
  other_board     | "this result is for another board"
  unknown_test    | "no test has this number"
  other_nets      | "the test with this number has a different net or group"
  contradiction   | "this test already has the opposite result"
}

// People number tests from 1.
pub fn test_number(at: Size) -> Int { at + 1 }

// A net's name has no spaces, so they can separate names.
pub fn group_names(job: Job, planned: Test) -> Text {
  planned.group.map(member => job.net_names[member]).join(" ")
}

// The tests that have no result yet.
pub fn waiting_tests(job: Job) -> Text {
  // A writer for people would mark names such as +5V, and then they wouldn't match the net list.
  var sheet = csv.Writer.for_programs(',', line_ending: :lf)
  sheet.write_header<Row>()
  for at, entry in job.entries {
    if entry.status is not :waiting { continue }
    net = job.net_names[entry.test.net]
    sheet.write_row([job.board, "{test_number(at)}", net, group_names(job, entry.test), ""])
  }

  sheet.take_text()
}

// Records each row that has a result. After a failure the job has some of the rows, so don't save
// it.
pub fn record_results(edit job: Job, sheet: Str) {
  var reader = csv.named_reader(sheet, ',')
  if not csv.column_names<Row>().all(column => reader.names.has(column)) {
    fail BadRow { line: 1, problem: :no_header }
  }

  while reader.next() {
    record_row(edit job, reader.decode<Row>()) catch Problem(problem) {
      fail BadRow { line: reader.line, problem }
    }
  }
}

fn record_row(edit job: Job, row: Row) {
  if row.board != job.board { fail Problem.other_board }
  if not (1 <= row.test <= job.entries.size) { fail Problem.unknown_test }

  at = row.test - 1
  planned = job.entries[at].test
  if row.net != job.net_names[planned.net] or row.group != group_names(job, planned) {
    fail Problem.other_nets
  }

  if row.result is some(outcome) {
    job.record(at, outcome) catch _ { fail Problem.contradiction }
  }
}
