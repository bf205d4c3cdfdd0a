import ./helpers { star_job }

// The sample board's newly planned job, in each format that it has had, oldest first. All but the
// first have to go on being read.
const before_checksums: [u8] = embed "../testdata/before_checksums.job"
const before_repairs: [u8] = embed "../testdata/before_repairs.job"
const before_failure_dates: [u8] = embed "../testdata/before_failure_dates.job"
const current_format: [u8] = embed "../testdata/current_format.job"

fn job_with_results() -> Job {
  var job = star_job(3)
  job.record(0, :fail)
  job.record(1, :pass)
  job.record(2, :fail)
  job
}

test "a file with any bit flipped is refused" {
  saved = encode(job_with_results())
  expect decode(saved) == job_with_results()
  for at in 0..saved.size {
    for bit in 0..8 {
      var damaged = copy saved
      damaged[at] ^= u8(1 << bit)
      expect decode(damaged) is none
    }
  }
}

test "a file that has lost either end, or has grown, is refused" {
  saved = encode(job_with_results())
  for size in 0..saved.size { expect decode(saved[..size]) is none }
  expect decode(saved[1..]) is none
  expect decode(saved + [0]) is none
}

test "an earlier build's file with a checksum is still read" {
  job = decode(before_repairs) else panic("the job was refused")
  expect job.board == "SN1" and job.net_names[2] == "CLK"
  expect job.entries.map(entry => entry.test.group) == [[1, 2, 3, 4], [5], [3, 5]]
  expect encode(job) == current_format
}

test "an earlier build's job can be repaired, and the repair is saved" {
  var job = decode(before_repairs) else panic("the job was refused")
  expect job.repairs.is_empty()
  for at in 0..3 { job.record(at, :pass) }
  job.repair(Set.of([5]))
  expect job.entries[3..].map(entry => entry.test.group) == [[0, 4]]
  expect decode(encode(job)) == job
}

test "a job from before `--now` can be repaired while its tests are waiting" {
  saved = each(before_repairs, before_failure_dates, current_format)
  var job = decode(saved) else panic("the job was refused")
  job.repair(Set.of([5]))
  expect job.entries.map(entry => entry.test.group) == [[1, 2, 3, 4], [5], [3, 5], [0, 4]]
  expect decode(encode(job)) == job
}

test "a file with no checksum is refused, whole or with any bit flipped" {
  expect decode(before_checksums) is none
  for at in 0..before_checksums.size {
    for bit in 0..8 {
      var damaged = copy before_checksums
      damaged[at] ^= u8(1 << bit)
      expect decode(damaged) is none
    }
  }
}
