// The one word that sums up a board, and the proofs that it never lets a failure through.
import ./findings
import ./groups { Net }
import ./jobs { Job }

pub type Verdict = unfinished | clean | faulty | repaired

pub fn verdict(job: Job) -> Verdict {
  claim (result is :clean)
      == (job.repairs.is_empty() and every entry in job.entries { entry.status is :passed }) by {
    failure_leaves_a_finding(job)
  }

  claim (result is :unfinished) == any entry in job.entries { entry.status is :waiting }
  claim (result is :repaired) == is_repaired(job)

  // No pair of a repaired board goes out on a result from before its nets were worked on.
  claim if result is :repaired and job.has_all_retests() { has_passed_every_pair(job) } by {
    repaired_board_has_passed(job)
  }

  if job.entries.any(entry => entry.status is :waiting) { return :unfinished }
  if findings.is_any_open(job) { return :faulty }
  if job.repairs.is_empty() { :clean } else { :repaired }
}

// Whether the board has had a repair, no test is waiting and no finding is open.
pub spec fn is_repaired(job: Job) -> Bool {
  not job.repairs.is_empty() and every at, entry in job.entries {
    entry.status is not :waiting and not findings.is_open_finding(job, at)
  }
}

// Once every test is done, the last one that failed is a finding. Any halves that it has come after
// it, so they passed.
proof fn failure_leaves_a_finding(job: Job) {
  claim if every entry in job.entries { entry.status is not :waiting }
      and job.entries.find_last_where(entry => entry.status is not :passed) is some(last) {
    findings.is_failed_pair(job, last) or findings.is_unexplained(job, last)
  }
}

// Once a new failure is recorded, the board is neither clean nor repaired until a later repair.
// `job` is whatever `was` becomes without one, since each of a job's methods keeps what it had.
pub proof fn new_failure_stands(was: Job, job: Job, at: Size) {
  require job.keeps(was) and job.repairs.size == was.repairs.size
  require was.outcome_at(at) != :fail and job.outcome_at(at) == :fail
  claim verdict(job) is :unfinished | :faulty
  decreases job.entries.size - at

  if job.entries[at].status is :failed_group(first) {
    if job.outcome_at(first) == :fail { new_failure_stands(was, job, first) }
    if job.outcome_at(first + 1) == :fail { new_failure_stands(was, job, first + 1) }
  }
}

spec fn has_passed_every_pair(job: Job) -> Bool {
  every entry in job.entries {
    every member in entry.test.group { has_passed_since_repair(job, entry.test.net, member) }
  }
}

// Whether the pair has passed a test that was planned since either net was last repaired.
spec fn has_passed_since_repair(job: Job, a: Net, b: Net) -> Bool {
  any at, entry in job.entries {
    entry.test.covers(a, b) and entry.status is :passed and every repair in job.repairs {
      if repair.nets.has(a) or repair.nets.has(b) { repair.first_test <= at }
    }
  }
}

proof fn repaired_board_has_passed(job: Job) {
  require is_repaired(job) and job.has_all_retests()
  claim has_passed_every_pair(job)

  prove every at, entry in job.entries {
    every member in entry.test.group { has_passed_since_repair(job, entry.test.net, member) }
  } by {
    pair_has_passed(job, at, entry.test.net, member)
  }
}

// The pair's last test is the one. If it had failed it would have halves or an open finding, and if
// it came before a repair of either net, that would have planned another.
proof fn pair_has_passed(job: Job, at: Size, a: Net, b: Net) {
  require is_repaired(job) and job.has_all_retests()
  require at < job.entries.size and job.entries[at].test.covers(a, b)
  claim has_passed_since_repair(job, a, b)

  if job.entries.find_last_where(entry => entry.test.covers(a, b)) is some(last) {
    prove every repair in job.repairs {
      if repair.nets.has(a) or repair.nets.has(b) { repair.first_test <= last }
    }
  }
}
