import ./findings { open_findings, unexplained }
import ./helpers { run_tests, star_job }
import ./verdicts { verdict }

test "a short is closed by a repair of either of its nets, and of no other" {
  var job = star_job(1)
  run_tests(edit job, [2])
  job.repair(Set.of([1, 3]))
  run_tests(edit job)
  expect open_findings(job) == [1] and verdict(job) == :faulty

  for _ in 0..2 {
    job.repair(Set.of([each(0, 2)]))
    run_tests(edit job)
    expect closing_repair(job, 1) == 1 and verdict(job) == :repaired
  }
}

test "a short that survives a repair is a new finding" {
  var job = star_job(1)
  run_tests(edit job, [2])
  job.repair(Set.of([2]))
  run_tests(edit job, [2])
  expect closing_repair(job, 1) == 0 and open_findings(job) == [5] and verdict(job) == :faulty
}

test "an unexplained failure is closed by its driven net, or by the last net of its group" {
  var job = star_job(3)
  run_tests(edit job)

  // This repair names the whole group, but it comes before the failure is recorded.
  job.repair(Set.of([0, 1, 2, 3]))
  job.record(2, :fail)
  run_tests(edit job)
  for net in [1, 3, 1] {
    job.repair(Set.of([Net(net)]))
    run_tests(edit job)
    expect open_findings(job) == [2] and verdict(job) == :faulty
  }

  job.repair(Set.of([each(0, 2)]))
  run_tests(edit job)
  expect closing_repair(job, 2) == 4 and verdict(job) == :repaired
}

test "an unexplained failure dates from when its group's failure was recorded" {
  var job = star_job(5)
  job.repair(Set.of([0]))
  job.record(0, :fail)
  is_repaired_again = each(false, true)
  if is_repaired_again { job.repair(Set.of([0])) }
  run_tests(edit job)
  expect unexplained(job) == [0]
  expect closing_repair(job, 0) == if is_repaired_again { 1 } else { none }
}
