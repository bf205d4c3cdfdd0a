// Works out which repair, if any, closed a finding.
import ./groups { Net }
import ./jobs { Job }

// The position of the repair that closed the finding of the test at `at`, or none if it's open.
pub fn closing_repair(job: Job, at: Size) -> Size? {
  require at < job.entries.size
  claim if result is some(closer) { closer < job.repairs.size }
  claim every count in 0..=job.repairs.size {
    is_closed(job, at, count) == (result is some(closer) and closer < count)
  }

  failed = job.entries[at].test
  var whole_group: Size = 0
  for done, member in failed.group {
    invariant every count in 0..=job.repairs.size {
      if done > 0 {
        (whole_group < count)
          == every named in failed.group[..done] { is_named_since(job, named, at, count) }
      }
    }

    invariant done > 0 or whole_group == 0

    whole_group = max(whole_group, next_repair(job, member, at))
  }

  closer = min(next_repair(job, failed.net, at), whole_group)
  if closer < job.repairs.size { closer } else { none }
}

// The position of the first repair that named `net` after the failure of the test at `at`. If
// there's none, it's the position that the next repair will get.
fn next_repair(job: Job, net: Net, at: Size) -> Size {
  require at < job.entries.size
  claim result <= job.repairs.size
  claim every count in 0..=job.repairs.size {
    is_named_since(job, net, at, count) == (result < count)
  }

  for position in job.entries[at].repairs_before_failure..job.repairs.size {
    repair = job.repairs[position]
    if at < repair.first_test and repair.nets.has(net) { return position }
  }

  job.repairs.size
}

// Whether the first `count` repairs have closed the finding of the test at `at`.
pub spec fn is_closed(job: Job, at: Int, count: Int) -> Bool {
  entry = job.entries.get(at) else return false
  is_named_since(job, entry.test.net, at, count)
    or every member in entry.test.group { is_named_since(job, member, at, count) }
}

// Whether one of the first `count` repairs named `net` after the failure of the test at `at` was
// recorded. Of a failure in an older job, all that's known is that it came after its test's
// planning.
spec fn is_named_since(job: Job, net: Net, at: Int, count: Int) -> Bool {
  entry = job.entries.get(at) else return false
  any position, repair in job.repairs {
    entry.repairs_before_failure <= position < count
      and at < repair.first_test
      and repair.nets.has(net)
  }
}
