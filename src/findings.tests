import ./helpers { run_tests, star_job }
import ./jobs { Outcome }

test "a board is clean only once every test has passed" {
  var job = star_job(3)
  job.record(0, :pass)
  expect verdict(job) == :unfinished
  job.record(1, :pass)
  expect verdict(job) == :clean
}

test "a short isn't inferred from the other half passing" {
  var job = star_job(3)
  job.record(0, :pass)
  job.record(1, :fail)
  job.record(2, :pass)
  expect shorts(job).is_empty() and unexplained(job).is_empty() and verdict(job) == :unfinished
  job.record(3, :fail)
  expect shorts(job) == [Short { at: 3, net: 0, other: 5 }]
  expect unexplained(job).is_empty() and verdict(job) == :faulty
}

test "a group that fails while both halves pass is unexplained" {
  var job = star_job(5)
  job.record(0, :fail)
  job.record(1, :pass)
  job.record(2, :pass)
  expect shorts(job).is_empty() and unexplained(job) == [0] and verdict(job) == :faulty
}

test "every combination of shorts is pinned down exactly" {
  var shorted = List<Net>()
  for net in 1..=5 {
    if each(false, true) { shorted.push(net) }
  }

  var job = star_job(each(1..=5))
  while job.entries.find_last_where(entry => entry.status is :waiting) is some(at) {
    has_short = job.entries[at].test.group.any(member => shorted.has(member))
    job.record(at, if has_short { :fail } else { :pass })
  }

  expect shorts(job).map(short => short.other).sorted() == shorted
  expect unexplained(job).is_empty()
  expect verdict(job) == if shorted.is_empty() { :clean } else { :faulty }
}

test "a board that has had a repair is never clean" {
  var job = star_job(5)
  run_tests(edit job)
  job.repair(Set.of([1]))
  expect verdict(job) == :unfinished
  run_tests(edit job)
  expect verdict(job) == :repaired
}

test "a short is closed by a repair of either of its nets, and of no other" {
  var job = star_job(1)
  run_tests(edit job, [2])
  job.repair(Set.of([1, 3]))
  run_tests(edit job)
  expect open_findings(job) == [1] and verdict(job) == :faulty

  for _ in 0..2 {
    job.repair(Set.of([each(0, 2)]))
    run_tests(edit job)
    expect closing_repair(job, 1) == 1 and verdict(job) == :repaired
  }
}

test "a short that survives a repair is a new finding" {
  var job = star_job(1)
  run_tests(edit job, [2])
  job.repair(Set.of([2]))
  run_tests(edit job, [2])
  expect closing_repair(job, 1) == 0 and open_findings(job) == [5] and verdict(job) == :faulty
}

test "an unexplained failure is closed by its driven net, or by the last net of its group" {
  var job = star_job(3)
  run_tests(edit job)

  // This repair names the whole group, but isn't made after the test that fails was planned.
  job.repair(Set.of([0, 1, 2, 3]))
  job.record(2, :fail)
  run_tests(edit job)
  for net in [1, 3, 1] {
    job.repair(Set.of([Net(net)]))
    run_tests(edit job)
    expect open_findings(job) == [2] and verdict(job) == :faulty
  }

  job.repair(Set.of([each(0, 2)]))
  run_tests(edit job)
  expect closing_repair(job, 2) == 4 and verdict(job) == :repaired
}

test "an unexplained failure dates from when its group's failure was recorded" {
  var job = star_job(5)
  job.repair(Set.of([0]))
  job.record(0, :fail)
  is_repaired_again = each(false, true)
  if is_repaired_again { job.repair(Set.of([0])) }
  run_tests(edit job)
  expect unexplained(job) == [0]
  expect closing_repair(job, 0) == if is_repaired_again { 1 } else { none }
}

type StarNet = Int where 0 <= it < 6
type Limit = Int where 1 <= it <= 5
type Step = result(pick: u8, Outcome) | repair(StarNet)

test "a new failure keeps a board faulty until a later repair, however its other tests go" (
  steps: List<Step>,
  max_group: Limit,
) {
  var job = star_job(max_group), needs_repair = false
  for step in steps {
    match step {
      :result(pick, outcome) => {
        at = Int(pick) % job.entries.size
        if outcome is :fail and job.entries[at].status.outcome() != :fail { needs_repair = true }
        job.record(at, outcome)
      }
      :repair(net) => {
        job.repair(Set.of([Net(net)]))
        needs_repair = false
      }
    }

    var finished = copy job
    run_tests(edit finished)
    if needs_repair { expect verdict(finished) == :faulty }
  }
}
