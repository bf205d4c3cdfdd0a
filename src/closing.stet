// Works out which repair, if any, closed a finding.
import ./groups { Net }
import ./jobs { Job }

// The position of the repair that closed the finding of the test at `at`, or none if it's open.
pub fn closing_repair(job: Job, at: Size) -> Size? {
  require at < job.entries.size
  claim if result is some(closer) { closer < job.repairs.size }
  claim every count in 0..=job.repairs.size {
    is_closed(job, at, count) == (result is some(closer) and closer < count)
  }

  by_group = whole_group_repair(job, at)
  by_net = next_repair(job, job.entries[at].test.net, at) else return by_group
  min(by_net, by_group else by_net)
}

// The position of the repair by which every net in the failed test's group had been named, or none
// if one of them is still to be.
fn whole_group_repair(job: Job, at: Size) -> Size? {
  require at < job.entries.size
  claim if result is some(position) { position < job.repairs.size }
  claim every count in 0..=job.repairs.size {
    (result is some(position) and position < count)
      == every member in job.entries[at].test.group { is_named_since(job, member, at, count) }
  }

  group = job.entries[at].test.group
  var latest: Size = 0
  for done, member in group {
    invariant if done == 0 { latest == 0 } else { latest < job.repairs.size }

    // `latest` is the repair by which all of the members so far had been named.
    invariant every count in 0..=job.repairs.size {
      if done > 0 {
        (latest < count) == every named in group[..done] { is_named_since(job, named, at, count) }
      }
    }

    latest = max(latest, try next_repair(job, member, at))
  }

  latest
}

// The position of the first repair that named `net` after the failure of the test at `at`, or none
// if there hasn't been one.
fn next_repair(job: Job, net: Net, at: Size) -> Size? {
  require at < job.entries.size
  claim if result is some(position) { position < job.repairs.size }
  claim every count in 0..=job.repairs.size {
    is_named_since(job, net, at, count) == (result is some(position) and position < count)
  }

  for position in job.entries[at].repairs_before_failure..job.repairs.size {
    repair = job.repairs[position]

    // This only happens in older jobs. Their failures have no date, so `repairs_before_failure` is
    // 0, and the best that can be done is to skip the repairs from before the test was planned.
    if repair.first_test <= at { continue }

    if repair.nets.has(net) { return position }
  }

  none
}

// Whether the first `count` repairs have closed the finding of the test at `at`.
pub spec fn is_closed(job: Job, at: Int, count: Int) -> Bool {
  entry = job.entries.get(at) else return false
  is_named_since(job, entry.test.net, at, count)
    or every member in entry.test.group { is_named_since(job, member, at, count) }
}

// Whether one of the first `count` repairs named `net` after the failure of the test at `at` was
// recorded. Of a failure in an older job, all that's known is that it came after its test's
// planning.
spec fn is_named_since(job: Job, net: Net, at: Int, count: Int) -> Bool {
  entry = job.entries.get(at) else return false
  any position, repair in job.repairs {
    entry.repairs_before_failure <= position < count
      and at < repair.first_test
      and repair.nets.has(net)
  }
}
