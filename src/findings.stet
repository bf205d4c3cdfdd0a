// A finding is a failed test of a single pair, or a failed group whose halves both passed. It's
// known by its test's position.
import ./closing
import ./jobs { Job }

// The positions of the failed tests of single pairs, including those that a repair has closed.
fn failed_pairs(job: Job) -> List<Size> {
  claim result.map(at => Int(at))
    == range_list(0, job.entries.size).filter(at => is_failed_pair(job, at))

  var found = List<Size>()
  for at, entry in job.entries {
    if entry.status is :failed_pair { found.push(at) }
  }

  found
}

pub spec fn is_failed_pair(job: Job, at: Int) -> Bool {
  job.outcome_at(at) == :fail and job.entries[at].test.group.size == 1
}

// The positions of the groups that failed though both of their halves passed.
pub fn unexplained(job: Job) -> List<Size> {
  claim result.map(at => Int(at))
    == range_list(0, job.entries.size).filter(at => is_unexplained(job, at))

  var found = List<Size>()
  for at in 0..job.entries.size {
    if did_both_halves_pass(job, at) { found.push(at) }
  }

  found
}

fn did_both_halves_pass(job: Job, at: Size) -> Bool {
  job.entries[at].status is :failed_group(first)
    and job.entries[first].status is :passed
    and job.entries[first + 1].status is :passed
}

pub spec fn is_unexplained(job: Job, at: Int) -> Bool {
  0 <= at < job.entries.size
    and job.entries[at].status is :failed_group(first)
    and job.outcome_at(first) == :pass
    and job.outcome_at(first + 1) == :pass
}

pub spec fn is_open_finding(job: Job, at: Int) -> Bool {
  (is_failed_pair(job, at) or is_unexplained(job, at))
    and not closing.is_closed(job, at, job.repairs.size)
}

// The positions of the tests whose findings are open. A repair with no names takes their nets.
pub fn open_findings(job: Job) -> List<Size> {
  claim every at in result { at < job.entries.size }
  claim every at in 0..job.entries.size { result.has(at) == is_open_finding(job, at) }

  (failed_pairs(job) + unexplained(job)).filter(at => closing.closing_repair(job, at) is none)
}

// Stops at the first, since a board may have millions.
pub fn is_any_open(job: Job) -> Bool {
  claim result == any at in 0..job.entries.size { is_open_finding(job, at) }

  for at, entry in job.entries {
    is_finding = entry.status is :failed_pair or did_both_halves_pass(job, at)
    if is_finding and closing.closing_repair(job, at) is none { return true }
  }

  false
}
