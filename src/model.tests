// Plays a tester that answers in any order, and compares each sheet and report with a plain model.
// This covers the reading of CSV, which the proofs take as given.
import csv
import ./jobs { Job, Outcome }
import ./repairs
import ./report
import ./sheets

// Some need quotes, and some look like a number, a result or another name.
const names: List<Text> = ["+5V", `D"0`, "A,B", "pass", "1", "01", "gnd", "GND", "Ω"]
const columns: List<Text> = ["board", "test", "net", "group", "result"]

type Pick = Int where 0 <= it < 24
type Limit = Int where 1 <= it <= 8
type Turn = Int where 0 <= it < 5
type NetPick = Int where 0 <= it < 9
type Few<T> = List<T> where it.size <= 4

data ModelTest {
  net: Text,
  group: List<Text>,
  result: Outcome? = none,
  halves: List<Int> = [],
  named_since: List<Text> = [],  // The nets that were repaired after its failure was recorded.
  closed_by: Int? = none,  // The repair that closes its finding, whenever it turns out to have one.
}

// `repairs` has the report's line for each repair.
type Model { tests: List<ModelTest>, repairs: List<Text> = [] }

table word_for(result: Outcome?) -> Str {
  none        => ""
  some(:pass) => "pass"
  some(:fail) => "fail"
}

fn Model.cells(self, at: Int, result: Outcome?) -> List<Text> {
  ["S,1", "{at + 1}", @tests[at].net, @tests[at].group.join(" "), word_for(result)]
}

// Returns whether the test had the opposite result.
fn Model.record(edit self, at: Int, result: Outcome) -> Bool {
  ModelTest { net, group, result: known, .. } = copy @tests[at]
  if known == result { return false }
  if known == :fail { return true }

  @tests[at].result = result
  if result is :fail and group.size > 1 {
    @tests[at].halves = [@tests.size, @tests.size + 1]
    @tests.push(ModelTest { net, group: group[..group.size / 2] })
    @tests.push(ModelTest { net, group: group[group.size / 2..] })
  }

  known is not none
}

fn Model.waiting(self) -> List<Int> {
  List.filled_by(@tests.size, at => Int(at)).filter(at => @tests[at].result is none)
}

fn Model.sheet(self) -> List<List<Text>> {
  var rows: List<List<Text>> = [columns]
  for at, planned in @tests {
    if planned.result is none { rows.push(@cells(at, none)) }
  }

  rows
}

fn Model.is_finding(self, planned: ModelTest) -> Bool {
  planned.result == :fail and planned.halves.all(half => @tests[half].result == :pass)
}

// The lines for the findings that this repair closed, or with none, for the open ones.
fn Model.findings(self, closed_by: Int?) -> List<Text> {
  var shorts = List<Text>(), unexplained = List<Text>(), listed = List<ModelTest>()
  for at, planned in @tests {
    if not @is_finding(planned) or planned.closed_by != closed_by { continue }
    nets = "{planned.net} to {planned.group.join(" ")}"
    if planned.group.size == 1 {
      if listed.any(earlier => earlier.has_pair(planned.net, planned.group[0])) { continue }
      listed.push(planned)
      shorts.push("short: {nets} (test {at + 1})\n")
    } else {
      unexplained.push("unexplained: {nets} (test {at + 1} failed, but both halves passed)\n")
    }
  }

  shorts + unexplained
}

fn ModelTest.has_pair(self, a: Text, b: Text) -> Bool {
  (@net == a and @group.has(b)) or (@net == b and @group.has(a))
}

// Returns false if there's nothing to repair.
fn Model.repair(edit self, given: [Text], max_group: Limit) -> Bool {
  open = @tests.filter(planned => @is_finding(planned) and planned.closed_by is none)
  in_findings = open.flat_map(planned => planned.group + [planned.net])
  nets = names.filter(net => if given.is_empty() { in_findings.has(net) } else { given.has(net) })
  if nets.is_empty() { return false }

  earlier = copy @tests
  for edit planned in @tests {
    if planned.result != :fail { continue }
    planned.named_since.extend(nets)
    is_closed = planned.named_since.has(planned.net)
      or planned.group.all(member => planned.named_since.has(member))
    if is_closed and planned.closed_by is none { planned.closed_by = @repairs.size }
  }

  for at, net in nets {
    partners = names.filter(other => earlier.any(planned => planned.has_pair(net, other)))
    for group in partners.filter(other => not nets[..at].has(other)).chunks(max_group) {
      @tests.push(ModelTest { net, group })
    }
  }

  tests = (@tests.size - earlier.size).with_noun("test", "tests")
  @repairs.push("repair {@repairs.size + 1}: {nets.join(" ")} ({tests})\n")
  true
}

fn Model.report(self) -> Text {
  var history = ""
  for at, repair in @repairs {
    history.add(repair)
    for line in @findings(at) { history.add("was {line}") }
  }

  open = @findings(none)
  done = @tests.count(planned => planned.result is not none)
  verdict = if done < @tests.size {
    "unfinished"
  } else if not open.is_empty() {
    "faulty"
  } else if @repairs.size > 0 {
    "repaired"
  } else {
    "clean"
  }

  shorts = open.count(line => line.starts_with("short")).with_noun("short", "shorts")
  var last =
    "S,1: {verdict}, {done} of {@tests.size.with_noun("test", "tests")} done, {shorts} found"
  if @repairs.size > 0 { last.add(", {@repairs.size.with_noun("repair", "repairs")}") }
  "{history}{open.join("")}{last}\n"
}

// The real job and the model, which are given the same steps.
type Both { job: Job, model: Model, max_group: Limit }

// The first and last nets are each near all of the others.
fn Both.new(max_group: Limit) -> Both {
  var neighbours = List.filled(9, Set<Size>.of([0, 8]))
  neighbours[0] = Set<Size>.of([1, 2, 3, 4, 5, 6, 7, 8])
  neighbours[8] = Set<Size>.of([0, 1, 2, 3, 4, 5, 6, 7])

  var tests = List<ModelTest>()
  for group in names[1..].chunks(max_group) { tests.push(ModelTest { net: names[0], group }) }
  for group in names[1..8].chunks(max_group) { tests.push(ModelTest { net: names[8], group }) }
  Both { job: Job.new("S,1", names, neighbours, max_group), model: Model { tests }, max_group }
}

fn Both.expect_agreement(self) {
  expect csv.rows(sheets.waiting_tests(@job), ',') == @model.sheet()
  expect report.full(@job) == @model.report()
}

fn Both.record(edit self, at: Int, outcome: Outcome) {
  is_opposite = @job.entries[at].status.outcome() is some(known) and known != outcome
  @job.record(at, outcome)
  expect @model.record(at, outcome) == is_opposite
}

// Runs every waiting test and its halves, and fails those at the places in `failing`.
fn Both.finish_tests(edit self, failing: [Pick] = []) {
  var place = 0
  while @model.waiting().first() is some(at) {
    @record(at, if failing.any(pick => pick == place) { :fail } else { :pass })
    place += 1
  }

  @expect_agreement()
}

fn Both.repair(edit self, nets: [NetPick], now: Bool = false) {
  given = nets.map(net => names[net])
  if not now and not @model.waiting().is_empty() {
    expect repairs.make(edit @job, given, now) fails :tests_waiting
  } else if @model.repair(given, @max_group) {
    repairs.make(edit @job, given, now)
  } else {
    expect repairs.make(edit @job, given, now) fails :nothing_to_repair
  }

  @expect_agreement()
}

// Each row answers one of the tests that are planned so far. `turn` rotates the columns.
data ResultsFile { rows: List<(Pick, Outcome?)>, turn: Turn }

test "sheets and reports agree with a plain model" (files: List<ResultsFile>, max_group: Limit) {
  var both = Both(max_group)
  for file in files {
    var opposites = List<sheets.Opposite>()
    var sheet = csv.Writer.for_programs(',')
    sheet.write_row(columns[file.turn..] + columns[..file.turn])
    for row, (pick, result) in file.rows {
      at = pick % both.model.tests.size
      cells = both.model.cells(at, result)
      sheet.write_row(cells[file.turn..] + cells[..file.turn])
      outcome = result else continue
      if both.model.record(at, outcome) {
        opposites.push(sheets.Opposite { line: row + 2, outcome })
      }
    }

    expect sheets.record_results(edit both.job, sheet.take_text()) == opposites
    both.expect_agreement()
  }
}

// The tester finishes its tests, and then `nets` are repaired.
data Round { failing: List<Pick>, nets: Few<NetPick> }

test "repairs agree with a plain model" (rounds: Few<Round>, max_group: Limit) {
  var both = Both(max_group)

  // Two last rounds repair whatever is open, and pass its retests.
  for round in rounds + [Round { failing: [], nets: [] }, Round { failing: [], nets: [] }] {
    both.finish_tests(round.failing)
    both.repair(round.nets)
  }
}

// The tester answers just some of the waiting tests, and reruns some others. Then `nets` are
// repaired.
data EarlyRound {
  answers: List<(Pick, Outcome)>,
  reruns: Few<(Pick, Outcome)>,
  nets: Few<NetPick>,
  now: Bool,
}

test "repairs while tests are waiting agree with a plain model" (
  rounds: Few<EarlyRound>,
  max_group: Limit,
) {
  var both = Both(max_group)
  for round in rounds {
    for (pick, outcome) in round.answers {
      waiting = both.model.waiting()
      if waiting.is_empty() { break }
      both.record(waiting[pick % waiting.size], outcome)
    }

    for (pick, outcome) in round.reruns { both.record(pick % both.model.tests.size, outcome) }
    both.repair(round.nets, round.now)
  }

  both.finish_tests()
}
