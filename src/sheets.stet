// The CSV files that go to the tester, and come back with their `result` column filled in.
import csv
import ./jobs { Job, Outcome }
import ./labels { group_names, name_of, names_of, test_number }

// A row repeats the whole test, so that a result for another board or a different test is noticed.
pub data Row { board: Text, test: Int, net: Text, group: Text, result: Outcome? }

Row is csv.Csv

const header = "board,test,net,group,result\n"

// A row that can't be recorded. `line` is where it starts in the file.
pub data BadRow { line: Size, problem: Problem }

pub table Problem | message: Str {
  no_header       | "expected the columns board, test, net, group and result"
  other_board     | "this result is for another board"
  unknown_test    | "no test has this number"
  other_nets      | "the test with this number has a different net or group"
}

// A row whose test already had the opposite result. `outcome` is the row's.
pub data Opposite { line: Size, outcome: Outcome }

pub fn Opposite.message(self) -> Str {
  match @outcome {
    :fail => "this test had the opposite result, which this fail replaces"
    :pass => "this test already has the opposite result, so this pass is skipped"
  }
}

// The header, and then a row for each of the first `count` tests that's waiting.
pub spec fn sheet_of(job: Job, count: Int) -> [u8] {
  if not (1 <= count <= job.entries.size) { return "board,test,net,group,result\n" }

  entry = job.entries[count - 1]
  earlier = sheet_of(job, count - 1)
  if entry.status is not :waiting { return earlier }

  earlier
    + cell(job.board)
    + cell(signed_decimal(count))
    + cell(name_of(job, entry.test.net))
    + cell(names_of(job, entry.test.group))
    + "\n"
}

spec fn cell(text: [u8]) -> [u8] { csv.format_cell(text, false, ',') + "," }

// The tests that have no result yet.
pub fn waiting_tests(job: Job) -> Text {
  claim result == sheet_of(job, job.entries.size)

  var sheet: Text = header
  for at, entry in job.entries {
    invariant sheet == sheet_of(job, at)

    if entry.status is not :waiting { continue }
    net = job.net_names[entry.test.net]
    cells: List<Text> = [
      job.board,
      "{test_number(at)}",
      net,
      group_names(job, entry.test.group),
      "",
    ]
    prove csv.format_row(cells, 5, ',')
      == cell(cells[0]) + cell(cells[1]) + cell(cells[2]) + cell(cells[3])

    // A writer for people would mark names such as +5V, and then they wouldn't match the net list.
    csv.add_exact_row(edit sheet, cells, ',', line_ending: :lf)
  }

  sheet
}

// Records each row that has a result, and returns those that the user should be told of. After a
// failure the job has some of the rows, so don't save it.
pub fn record_results(edit job: Job, sheet: Str) -> List<Opposite> {
  claim before csv.named_reader(text, _, _) { text == sheet }
  claim if succeeds {
    record_rows returned _ and has_just_the_rows_read(old job, job)
  }

  claim if fails {
    csv.named_reader failed or record_rows failed or fails BadRow { problem: :no_header, .. }
  }

  var reader = csv.named_reader(sheet, ',')
  if not csv.column_names<Row>().all(column => reader.names.has(column)) {
    fail BadRow { line: 1, problem: :no_header }
  }

  record_rows(edit job, edit reader)
}

fn record_rows(edit job: Job, edit reader: csv.Reader) -> List<Opposite> {
  // The sheet is read to its end, and no row is passed over.
  claim before csv.Reader.next {
    csv.Reader.next.calls.size == csv.Reader.decode<Row>.calls.size
  }

  claim if succeeds {
    last csv.Reader.next returned false and csv.Reader.decode<Row> never failed
  }

  claim if succeeds { has_just_the_rows_read(old job, job) }

  // A sheet is only refused for a row that can't be read, or that `record_row` refuses.
  claim if fails {
    csv.Reader.next failed or csv.Reader.decode<Row> failed or record_row failed
  }

  var opposites = List<Opposite>()
  while reader.next() {
    row = reader.decode<Row>()
    is_opposite = record_row(edit job, row) catch Problem(problem) {
      fail BadRow { line: reader.line, problem }
    }

    if is_opposite and row.result is some(outcome) {
      opposites.push(Opposite { line: reader.line, outcome })
    }
  }

  opposites
}

// Each row that has been read is recorded against the test that it names, unless that has failed.
// Every result that's new came from such a row, and no failure is lost.
pub spec fn has_just_the_rows_read(was: Job, job: Job) -> Bool {
  job.keeps(was)
    and every csv.Reader.decode<Row> returned row { is_recorded(row, job) }
    and every at in 0..job.entries.size {
      job.outcome_at(at) == was.outcome_at(at) or any csv.Reader.decode<Row> returned row {
        row.test == at + 1 and row.result == job.outcome_at(at)
      }
    }
}

spec fn is_recorded(row: Row, job: Job) -> Bool {
  known = job.outcome_at(row.test - 1)
  names_its_test(row, job) and (row.result is none or known == row.result or known == :fail)
}

// Whether the job has a test with this row's number, and the row has its board, net and group.
spec fn names_its_test(row: Row, job: Job) -> Bool {
  1 <= row.test <= job.entries.size
    and row.board == job.board
    and row.net == name_of(job, job.entries[row.test - 1].test.net)
    and row.group == names_of(job, job.entries[row.test - 1].test.group)
}

spec fn contradicts(row: Row, job: Job) -> Bool {
  row.result is some(outcome) and job.outcome_at(row.test - 1) is some(known) and known != outcome
}

// Returns whether the row's test had the opposite result.
fn record_row(edit job: Job, row: Row) -> Bool {
  claim succeeds == names_its_test(row, old job)
  claim if succeeds {
    is_recorded(row, job) and result == contradicts(row, old job)
  }

  claim job.keeps(old job)

  // A failure that the tester reports is never lost, and no row turns one into a pass.
  claim if names_its_test(row, old job) and row.result == :fail {
    succeeds and job.outcome_at(row.test - 1) == :fail
  }

  claim every other in 0..job.entries.size {
    if (old job).outcome_at(other) == :fail { job.outcome_at(other) == :fail }
  }

  claim every other in 0..job.entries.size {
    job.outcome_at(other) == (old job).outcome_at(other)
      or (other == row.test - 1 and job.outcome_at(other) == row.result)
  }

  if row.board != job.board { fail Problem.other_board }
  if not (1 <= row.test <= job.entries.size) { fail Problem.unknown_test }

  at = row.test - 1
  planned = job.entries[at].test
  if row.net != job.net_names[planned.net] or row.group != group_names(job, planned.group) {
    fail Problem.other_nets
  }

  outcome = row.result else return false
  is_opposite = job.entries[at].status.outcome() is some(known) and known != outcome
  job.record(at, outcome)
  is_opposite
}

// A repair only adds to a job, so a sheet that's at the tester is still good afterwards.
// `record_row` accepts just such rows.
pub proof fn waiting_row_outlasts_repair(row: Row, was: Job, job: Job) {
  require job.only_adds_to(was)
  require names_its_test(row, was) and was.entries[row.test - 1].status is :waiting
  claim names_its_test(row, job) and not contradicts(row, job)
}
