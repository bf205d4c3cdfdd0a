import ./helpers { star_job }

fn Job.groups(self) -> List<List<Net>> { @entries.map(entry => entry.test.group) }

test "a group that passes needs no retests" {
  var job = star_job(3)
  job.record(0, :pass)
  expect job.groups() == [[1, 2, 3], [4, 5]]
  expect job.entries.map(entry => entry.status) == [:passed, :waiting]
}

test "a failing group is halved until one pair is left" {
  var job = star_job(5)
  job.record(0, :fail)
  job.record(2, :fail)
  job.record(3, :fail)
  expect job.groups() == [[1, 2, 3, 4, 5], [1, 2], [3, 4, 5], [3], [4, 5]]
  expect job.entries.map(entry => entry.status)
    == [:failed_group(1), :waiting, :failed_group(3), :failed_pair, :waiting]
}

test "a repeated result changes nothing, even after a repair, and nor does a pass after a failure" {
  (first, second) =
    each((Outcome.pass, Outcome.pass), (Outcome.fail, Outcome.fail), (Outcome.fail, Outcome.pass))
  var job = star_job(each(1, 5))
  job.record(0, first)
  if each(false, true) { job.repair(Set.of([0])) }
  once = copy job
  job.record(0, second)
  expect job == once
}

test "a failure replaces a pass as of now, and its halves take the next numbers" {
  var job = star_job(3)
  job.record(0, :pass)
  job.repair(Set.of([5]))
  job.record(0, :fail)
  expect job.groups() == [[1, 2, 3], [4, 5], [0], [1], [2, 3]]
  expect job.entries[0].status == :failed_group(3) and job.entries[0].repairs_before_failure == 1
}

test "a repair's tests come after the others, and are halved like them" {
  var job = star_job(3)
  for at in 0..2 { job.record(at, :pass) }
  job.repair(Set.of([4, 0]))
  job.record(3, :fail)
  expect job.groups() == [[1, 2, 3], [4, 5], [1, 2, 3], [4, 5], [4], [5]]
  expect job.entries.map(entry => entry.status)
    == [:passed, :passed, :waiting, :failed_group(4), :waiting, :waiting]
  expect job.repairs == [Repair { nets: Set.of([0, 4]), first_test: 2, test_count: 2 }]
}

test "a repair that needs no tests still counts" {
  var job = Job.new("SN1", ["A"], [Set<Net>()], 1)
  for _ in 0..2 { job.repair(Set.of([0])) }
  expect job.entries.is_empty() and job.repairs.size == 2
}
