// Examples of the report's wording. model.tests compares whole reports with a plain model.
import ./helpers { run_tests, star_job }
import ./sheets

test "a short that waits through a repair of its net is open, and is listed once" {
  var job = star_job(1)
  job.repair(Set.of([2]))
  run_tests(edit job, [2])
  expect full(job) == """
    repair 1: B (1 test)
    short: GND to B (test 2)
    SN1: faulty, 6 of 6 tests done, 1 short found, 1 repair

    """
}

test "a short in a waiting group is listed by the repair's test, which is before its halves" {
  var job = star_job(2)
  job.repair(Set.of([2]))
  run_tests(edit job, [2])
  expect full(job) == """
    repair 1: B (1 test)
    short: B to GND (test 4)
    SN1: faulty, 6 of 6 tests done, 1 short found, 1 repair

    """
}

test "a pair is listed once under each repair that closed it, and once if it's open again" {
  var job = star_job(1)
  job.repair(Set.of([2]))
  run_tests(edit job, [2])
  job.repair(Set.of([2]))
  run_tests(edit job, [2])
  job.repair(Set.of([2]))
  run_tests(edit job, [2])
  expect full(job) == """
    repair 1: B (1 test)
    repair 2: B (1 test)
    was short: GND to B (test 2)
    repair 3: B (1 test)
    was short: B to GND (test 7)
    short: B to GND (test 8)
    SN1: faulty, 8 of 8 tests done, 1 short found, 3 repairs

    """
}

// GND is near each of N1 to N1035, and each of those gets a test of its own.
fn large_job() -> Job { star_job(1, List.filled_by(1035, at => "N{at + 1}")) }

test "the summary's counts have commas, and a test's number doesn't" {
  var job = large_job()
  for at in 0..1000 { job.record(at, :pass) }
  expect summary(job) == "SN1: unfinished, 1,000 of 1,035 tests done, 0 shorts found"
  expect sheets.waiting_tests(job).lines()[1] == "SN1,1001,GND,N1001,"

  for at in 1000..1034 { job.record(at, :pass) }
  job.record(1034, :fail)
  expect full(job)
    == "short: GND to N1035 (test 1035)\nSN1: faulty, 1,035 of 1,035 tests done, 1 short found\n"
}

test "the summary counts every test and repair, but only the open shorts" {
  var job = star_job(1)
  run_tests(edit job, [2, 4])
  job.repair(Set.of([2]))
  expect summary(job) == "SN1: unfinished, 5 of 6 tests done, 1 short found, 1 repair"
  run_tests(edit job, [4])
  expect summary(job) == "SN1: faulty, 6 of 6 tests done, 1 short found, 1 repair"
  job.repair(Set.of([4]))
  run_tests(edit job)
  expect summary(job) == "SN1: repaired, 7 of 7 tests done, 0 shorts found, 2 repairs"
}

test "each repair lists what it closed, shorts first, and the open findings follow" {
  var job = star_job(2)
  job.record(0, :fail)
  run_tests(edit job, [3, 5])
  job.repair(Set.of([1]))
  run_tests(edit job)
  job.repair(Set.of([3, 2]))
  run_tests(edit job)
  expect full(job) == """
    repair 1: A (1 test)
    repair 2: B C (2 tests)
    was short: GND to C (test 6)
    was unexplained: GND to A B (test 1 failed, but both halves passed)
    short: GND to E (test 3)
    SN1: faulty, 10 of 10 tests done, 1 short found, 2 repairs

    """
}

test "a repair's counts have commas, and its number has none" {
  var job = large_job()
  for _ in 0..1000 {
    run_tests(edit job)
    job.repair(Set.of([1]))
  }

  run_tests(edit job)
  job.repair(Set.of([0]))
  expect full(job).lines()[999..] == [
    "repair 1000: N1 (1 test)",
    "repair 1001: GND (1,035 tests)",
    "SN1: unfinished, 2,035 of 3,070 tests done, 0 shorts found, 1,001 repairs",
  ]
}
