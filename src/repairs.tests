import ./helpers { run_tests, star_job }
import ./verdicts

test "any nets may be named, in any order, and a repeat counts once" {
  var job = star_job(1)
  run_tests(edit job, [1])
  make(edit job, ["E", "B", "E"])
  expect job.repairs[0].nets == Set.of([2, 5]) and job.repairs[0].test_count == 2
}

test "with no names, it takes every net in an open finding, and none of a closed one" {
  var job = star_job(2)
  job.record(0, :fail)
  run_tests(edit job, [3, 5])
  make(edit job, ["C"])
  run_tests(edit job)
  make(edit job, [])
  expect job.repairs[1].nets == Set.of([0, 1, 2, 5])
}

test "the refusals come in order, and change nothing" {
  var job = star_job(5)
  for names in [List<Text>(), ["A"], ["Z"]] { expect make(edit job, names) fails :tests_waiting }
  expect job == star_job(5)

  run_tests(edit job)
  finished = copy job
  expect make(edit job, ["A", "gnd", "Z"]) fails :unknown_net("gnd")
  expect make(edit job, []) fails :nothing_to_repair
  expect job == finished
}

test "with `now`, the other refusals still come in order, and change nothing" {
  var job = star_job(5)
  expect make(edit job, ["A", "Z"], now: true) fails :unknown_net("Z")
  expect make(edit job, [], now: true) fails :nothing_to_repair
  expect job == star_job(5)
}

test "waiting tests stay as they are, and are halved after the repair's tests" {
  var job = star_job(3)
  make(edit job, ["E"], now: true)
  expect job.entries[..2] == star_job(3).entries
  expect job.repairs[0].first_test == 2 and job.repairs[0].test_count == 1

  job.record(0, :fail)
  expect job.entries.map(entry => entry.test.group) == [[1, 2, 3], [4, 5], [0], [1], [2, 3]]
}

test "a failed group isn't a finding while either half is waiting" {
  var job = star_job(5)
  job.record(0, :fail)
  expect make(edit job, [], now: true) fails :nothing_to_repair

  (first, last) = each((1, 2), (2, 1))
  job.record(first, :pass)
  expect make(edit job, [], now: true) fails :nothing_to_repair

  job.record(last, :pass)
  make(edit job, [], now: true)
  expect job.repairs[0].nets == Set.of([0, 1, 2, 3, 4, 5])
}

test "a pass from before a repair can't hide a short that the repair made" {
  // The tester has passed both tests, but its results come in after B is shorted to GND.
  var job = star_job(3)
  make(edit job, ["B"], now: true)
  for at in 0..2 { job.record(at, :pass) }
  expect verdicts.verdict(job) == :unfinished

  run_tests(edit job, [2])
  expect verdicts.verdict(job) == :faulty
}

test "one repair's waiting test doesn't stand in for the next one's" {
  var job = star_job(5)
  run_tests(edit job)
  for _ in 0..2 { make(edit job, ["B"], now: true) }
  expect job.repairs.map(repair => repair.test_count) == [1, 1]
}
