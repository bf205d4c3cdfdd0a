// Plays a tester that answers in any order, and compares each sheet and report with a plain model.
// This covers the reading of CSV, which the proofs take as given.
import csv
import ./helpers { run_tests }
import ./jobs { Job, Outcome }
import ./repairs
import ./report
import ./sheets

// Some need quotes, and some look like a number, a result or another name.
const names: List<Text> = ["+5V", `D"0`, "A,B", "pass", "1", "01", "gnd", "GND", "Ω"]
const columns: List<Text> = ["board", "test", "net", "group", "result"]

type Answer = passed | failed | blank
type Pick = Int where 0 <= it < 24
type Limit = Int where 1 <= it <= 8
type Turn = Int where 0 <= it < 5

// Each row answers one of the tests that are planned so far. `turn` rotates the columns.
data ResultsFile { rows: List<(Pick, Answer)>, turn: Turn }

data ModelTest {
  net: Text,
  group: List<Text>,
  result: Text = "",
  halves: List<Int> = [],
  named_since: List<Text> = [],  // The nets that were repaired after its failure was recorded.
  closed_by: Int? = none,  // The repair that closes its finding, whenever it turns out to have one.
}

// `repairs` has the report's line for each repair.
type Model { tests: List<ModelTest>, repairs: List<Text> = [] }

fn Model.cells(self, at: Int, result: Str) -> List<Text> {
  ["S,1", "{at + 1}", @tests[at].net, @tests[at].group.join(" "), result]
}

// Returns false if the test had the opposite result.
fn Model.record(edit self, at: Int, result: Str) -> Bool {
  ModelTest { net, group, result: known, .. } = copy @tests[at]
  if result == "" or known == result { return true }
  if known == "fail" { return false }

  @tests[at].result = result
  if result == "fail" and group.size > 1 {
    @tests[at].halves = [@tests.size, @tests.size + 1]
    @tests.push(ModelTest { net, group: group[..group.size / 2] })
    @tests.push(ModelTest { net, group: group[group.size / 2..] })
  }

  known == ""
}

fn Model.waiting(self) -> List<Int> {
  List.filled_by(@tests.size, at => Int(at)).filter(at => @tests[at].result == "")
}

fn Model.sheet(self) -> List<List<Text>> {
  var rows: List<List<Text>> = [columns]
  for at, planned in @tests {
    if planned.result == "" { rows.push(@cells(at, "")) }
  }

  rows
}

fn Model.is_finding(self, planned: ModelTest) -> Bool {
  planned.result == "fail" and planned.halves.all(half => @tests[half].result == "pass")
}

// The lines for the findings that this repair closed, or with none, for the open ones.
fn Model.findings(self, closed_by: Int?) -> List<Text> {
  var shorts = List<Text>(), unexplained = List<Text>(), listed = List<ModelTest>()
  for at, planned in @tests {
    if not @is_finding(planned) or planned.closed_by != closed_by { continue }
    nets = "{planned.net} to {planned.group.join(" ")}"
    if planned.group.size == 1 {
      if listed.any(earlier => earlier.has_pair(planned.net, planned.group[0])) { continue }
      listed.push(planned)
      shorts.push("short: {nets} (test {at + 1})\n")
    } else {
      unexplained.push("unexplained: {nets} (test {at + 1} failed, but both halves passed)\n")
    }
  }

  shorts + unexplained
}

fn ModelTest.has_pair(self, a: Text, b: Text) -> Bool {
  (@net == a and @group.has(b)) or (@net == b and @group.has(a))
}

// Returns false if there's nothing to repair.
fn Model.repair(edit self, given: [Text], max_group: Limit) -> Bool {
  open = @tests.filter(planned => @is_finding(planned) and planned.closed_by is none)
  in_findings = open.flat_map(planned => planned.group + [planned.net])
  nets = names.filter(net => if given.is_empty() { in_findings.has(net) } else { given.has(net) })
  if nets.is_empty() { return false }

  earlier = copy @tests
  for edit planned in @tests {
    if planned.result != "fail" { continue }
    planned.named_since.extend(nets)
    is_closed = planned.named_since.has(planned.net)
      or planned.group.all(member => planned.named_since.has(member))
    if is_closed and planned.closed_by is none { planned.closed_by = @repairs.size }
  }

  for at, net in nets {
    partners = names.filter(other => earlier.any(planned => planned.has_pair(net, other)))
    for group in partners.filter(other => not nets[..at].has(other)).chunks(max_group) {
      @tests.push(ModelTest { net, group })
    }
  }

  tests = (@tests.size - earlier.size).with_noun("test", "tests")
  @repairs.push("repair {@repairs.size + 1}: {nets.join(" ")} ({tests})\n")
  true
}

fn Model.report(self) -> Text {
  var history = ""
  for at, repair in @repairs {
    history.add(repair)
    for line in @findings(at) { history.add("was {line}") }
  }

  open = @findings(none)
  done = @tests.count(planned => planned.result != "")
  verdict = if done < @tests.size {
    "unfinished"
  } else if not open.is_empty() {
    "faulty"
  } else if @repairs.size > 0 {
    "repaired"
  } else {
    "clean"
  }

  shorts = open.count(line => line.starts_with("short")).with_noun("short", "shorts")
  var last =
    "S,1: {verdict}, {done} of {@tests.size.with_noun("test", "tests")} done, {shorts} found"
  if @repairs.size > 0 { last.add(", {@repairs.size.with_noun("repair", "repairs")}") }
  "{history}{open.join("")}{last}\n"
}

// The first and last nets are each near all of the others.
fn job_and_model(max_group: Limit) -> (Job, Model) {
  var neighbours = List.filled(9, Set<Size>.of([0, 8]))
  neighbours[0] = Set<Size>.of([1, 2, 3, 4, 5, 6, 7, 8])
  neighbours[8] = Set<Size>.of([0, 1, 2, 3, 4, 5, 6, 7])

  var tests = List<ModelTest>()
  for group in names[1..].chunks(max_group) { tests.push(ModelTest { net: names[0], group }) }
  for group in names[1..8].chunks(max_group) { tests.push(ModelTest { net: names[8], group }) }
  (Job.new("S,1", names, neighbours, max_group), Model { tests })
}

test "sheets and reports agree with a plain model" (files: List<ResultsFile>, max_group: Limit) {
  var (job, model) = job_and_model(max_group)
  for file in files {
    var opposites = List<sheets.Opposite>()
    var sheet = csv.Writer.for_programs(',')
    sheet.write_row(columns[file.turn..] + columns[..file.turn])
    for row, (pick, answer) in file.rows {
      at = pick % model.tests.size
      result = match answer {
        :passed => "pass"
        :failed => "fail"
        :blank => ""
      }

      cells = model.cells(at, result)
      sheet.write_row(cells[file.turn..] + cells[..file.turn])
      if not model.record(at, result) {
        outcome: Outcome = if answer is :failed { :fail } else { :pass }
        opposites.push(sheets.Opposite { line: row + 2, outcome })
      }
    }

    expect sheets.record_results(edit job, sheet.take_text()) == opposites
    expect csv.rows(sheets.waiting_tests(job), ',') == model.sheet()
    expect report.full(job) == model.report()
  }
}

type NetPick = Int where 0 <= it < 9
type Few<T> = List<T> where it.size <= 4

// The tester runs every waiting test, and fails those at the places in `failing`. Then `nets` are
// repaired.
data Round { failing: List<Pick>, nets: Few<NetPick> }

test "repairs agree with a plain model" (rounds: Few<Round>, max_group: Limit) {
  var (job, model) = job_and_model(max_group)

  // Two last rounds repair whatever is open, and pass its retests.
  for round in rounds + [Round { failing: [], nets: [] }, Round { failing: [], nets: [] }] {
    var place = 0
    while model.tests.find_where(planned => planned.result == "") is some(at) {
      has_failed = round.failing.any(pick => pick == place)
      job.record(at, if has_failed { :fail } else { :pass })
      expect model.record(at, if has_failed { "fail" } else { "pass" })
      place += 1
    }

    expect report.full(job) == model.report()
    given = round.nets.map(net => names[net])
    if model.repair(given, max_group) {
      repairs.record(edit job, given)
    } else {
      expect repairs.record(edit job, given) fails :nothing_to_repair
    }

    expect csv.rows(sheets.waiting_tests(job), ',') == model.sheet()
    expect report.full(job) == model.report()
  }
}

// The tester answers just some of the waiting tests, and reruns some others. Then `nets` are
// repaired.
data EarlyRound {
  answers: List<(Pick, Bool)>,
  reruns: Few<(Pick, Bool)>,
  nets: Few<NetPick>,
  now: Bool,
}

test "repairs while tests are waiting agree with a plain model" (
  rounds: Few<EarlyRound>,
  max_group: Limit,
) {
  var (job, model) = job_and_model(max_group)
  for round in rounds {
    for (pick, has_failed) in round.answers {
      waiting = model.waiting()
      if waiting.is_empty() { break }
      at = waiting[pick % waiting.size]
      job.record(at, if has_failed { :fail } else { :pass })
      expect model.record(at, if has_failed { "fail" } else { "pass" })
    }

    for (pick, has_failed) in round.reruns {
      at = pick % model.tests.size
      job.record(at, if has_failed { :fail } else { :pass })
      _ = model.record(at, if has_failed { "fail" } else { "pass" })
    }

    given = round.nets.map(net => names[net])
    if not round.now and not model.waiting().is_empty() {
      expect repairs.record(edit job, given) fails :tests_waiting
    } else if model.repair(given, max_group) {
      repairs.record(edit job, given, round.now)
    } else {
      expect repairs.record(edit job, given, round.now) fails :nothing_to_repair
    }

    expect csv.rows(sheets.waiting_tests(job), ',') == model.sheet()
    expect report.full(job) == model.report()
  }

  run_tests(edit job)
  for at in model.waiting() { expect model.record(at, "pass") }
  expect report.full(job) == model.report()
}
