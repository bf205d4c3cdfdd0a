// Plays a tester that answers in any order, and compares each sheet and report with a plain model.
// This covers the reading of CSV, which the proofs take as given.
import csv
import ./helpers { run_tests, star_job }

// Some need quotes, and some look like a number, a result or another name.
const names: List<Text> = ["+5V", `D"0`, "A,B", "pass", "1", "01", "gnd", "GND", "Ω"]
const columns: List<Text> = ["board", "test", "net", "group", "result"]

type Answer = passed | failed | blank
type Pick = Int where 0 <= it < 24
type Limit = Int where 1 <= it <= 8
type Turn = Int where 0 <= it < 5

// Each row answers one of the tests that are planned so far. `turn` rotates the columns.
data ResultsFile { rows: List<(Pick, Answer)>, turn: Turn }

data ModelTest { net: Text, group: List<Text>, result: Text = "", halves: List<Int> = [] }

type Model { tests: List<ModelTest> }

fn Model.cells(self, at: Int, result: Str) -> List<Text> {
  ["S,1", "{at + 1}", @tests[at].net, @tests[at].group.join(" "), result]
}

// Returns false if this contradicts an earlier result.
fn Model.record(edit self, at: Int, result: Str) -> Bool {
  ModelTest { net, group, result: known, .. } = copy @tests[at]
  if result == "" or known == result { return true }
  if known != "" { return false }

  @tests[at].result = result
  if result == "fail" and group.size > 1 {
    @tests[at].halves = [@tests.size, @tests.size + 1]
    @tests.push(ModelTest { net, group: group[..group.size / 2] })
    @tests.push(ModelTest { net, group: group[group.size / 2..] })
  }

  true
}

fn Model.sheet(self) -> List<List<Text>> {
  var rows: List<List<Text>> = [columns]
  for at, planned in @tests {
    if planned.result == "" { rows.push(@cells(at, "")) }
  }

  rows
}

fn Model.findings(self) -> Text {
  var shorts = "", unexplained = ""
  for at, planned in @tests {
    if planned.result != "fail" { continue }
    nets = "{planned.net} to {planned.group.join(" ")}"
    if planned.group.size == 1 {
      shorts.add("short: {nets} (test {at + 1})\n")
    } else if planned.halves.all(half => @tests[half].result == "pass") {
      unexplained.add("unexplained: {nets} (test {at + 1} failed, but both halves passed)\n")
    }
  }

  shorts + unexplained
}

// The first and last nets are each near all of the others.
fn job_and_model(max_group: Limit) -> (Job, Model) {
  var neighbours = List.filled(9, Set<Size>.of([0, 8]))
  neighbours[0] = Set<Size>.of([1, 2, 3, 4, 5, 6, 7, 8])
  neighbours[8] = Set<Size>.of([0, 1, 2, 3, 4, 5, 6, 7])

  var tests = List<ModelTest>()
  for group in names[1..].chunks(max_group) { tests.push(ModelTest { net: names[0], group }) }
  for group in names[1..8].chunks(max_group) { tests.push(ModelTest { net: names[8], group }) }
  (Job.new("S,1", names, neighbours, max_group), Model { tests })
}

test "sheets and reports agree with a plain model" (files: List<ResultsFile>, max_group: Limit) {
  var (job, model) = job_and_model(max_group)
  for file in files {
    var next_job = copy job, next_model = copy model, is_consistent = true
    var sheet = csv.Writer.for_programs(',')
    sheet.write_row(columns[file.turn..] + columns[..file.turn])
    for (pick, answer) in file.rows {
      at = pick % next_model.tests.size
      result = match answer {
        :passed => "pass"
        :failed => "fail"
        :blank => ""
      }

      cells = next_model.cells(at, result)
      sheet.write_row(cells[file.turn..] + cells[..file.turn])
      is_consistent = next_model.record(at, result) and is_consistent
    }

    text = sheet.take_text()
    if is_consistent {
      sheets.record_results(edit next_job, text)
      (job, model) = (next_job, next_model)
    } else {
      expect sheets.record_results(edit next_job, text) fails sheets.BadRow {
        problem: :contradiction,
        ..,
      }
    }

    expect csv.rows(sheets.waiting_tests(job), ',') == model.sheet()
    expect full(job) == "{model.findings()}{summary(job)}\n"
  }
}

// Each of `count` nets is near GND alone, and gets a test of its own.
fn job_of_size(count: Size) -> Job {
  var neighbours = List.filled(count + 1, Set<Size>.of([0]))
  neighbours[0] = Set.of(List.filled_by(count, at => Size(at + 1)))
  Job.new(
    "B",
    List.filled_by(count + 1, net => if net == 0 { "GND" } else { "N{net}" }),
    neighbours,
    1,
  )
}

test "the summary's counts have commas, and a test's number doesn't" {
  var job = job_of_size(1035)
  for at in 0..1000 { job.record(at, :pass) }
  expect summary(job) == "B: unfinished, 1,000 of 1,035 tests done, 0 shorts found"
  expect sheets.waiting_tests(job).lines()[1] == "B,1001,GND,N1001,"

  for at in 1000..1034 { job.record(at, :pass) }
  job.record(1034, :fail)
  expect full(job)
    == "short: GND to N1035 (test 1035)\nB: faulty, 1,035 of 1,035 tests done, 1 short found\n"
}

test "the summary counts every test and repair, but only the open shorts" {
  var job = star_job(1)
  run_tests(edit job, [2, 4])
  job.repair(Set.of([2]))
  expect summary(job) == "SN1: unfinished, 5 of 6 tests done, 1 short found, 1 repair"
  run_tests(edit job, [4])
  expect summary(job) == "SN1: faulty, 6 of 6 tests done, 1 short found, 1 repair"
  job.repair(Set.of([4]))
  run_tests(edit job)
  expect summary(job) == "SN1: repaired, 7 of 7 tests done, 0 shorts found, 2 repairs"
}

test "each repair lists what it closed, shorts first, and the open findings follow" {
  var job = star_job(2)
  job.record(0, :fail)
  run_tests(edit job, [3, 5])
  job.repair(Set.of([1]))
  run_tests(edit job)
  job.repair(Set.of([3, 2]))
  run_tests(edit job)
  expect full(job) == """
    repair 1: A (1 test)
    repair 2: B C (2 tests)
    was short: GND to C (test 6)
    was unexplained: GND to A B (test 1 failed, but both halves passed)
    short: GND to E (test 3)
    SN1: faulty, 10 of 10 tests done, 1 short found, 2 repairs

    """
}

test "a repair's counts have commas, and its number has none" {
  var job = job_of_size(1035)
  for _ in 0..1000 {
    run_tests(edit job)
    job.repair(Set.of([1]))
  }

  run_tests(edit job)
  job.repair(Set.of([0]))
  expect full(job).lines()[999..] == [
    "repair 1000: N1 (1 test)",
    "repair 1001: GND (1,035 tests)",
    "B: unfinished, 2,035 of 3,070 tests done, 0 shorts found, 1,001 repairs",
  ]
}
