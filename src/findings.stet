// What a job's results say about the board.
import ./groups { Net }
import ./jobs { Job }

pub type Verdict = unfinished | clean | faulty | repaired

pub fn verdict(job: Job) -> Verdict {
  claim (result is :clean)
    == (job.repairs.is_empty() and every entry in job.entries { entry.status is :passed })
  claim (result is :unfinished) == any entry in job.entries { entry.status is :waiting }
  claim (result is :repaired) == is_repaired(job)

  // No pair of a repaired board goes out on a result from before its nets were worked on.
  claim if result is :repaired and job.has_all_retests() { has_passed_every_pair(job) } by {
    repaired_board_has_passed(job)
  }

  if job.entries.any(entry => entry.status is :waiting) { return :unfinished }
  if job.repairs.is_empty() {
    return if job.entries.all(entry => entry.status is :passed) { :clean } else { :faulty }
  }

  if open_findings(job).is_empty() { :repaired } else { :faulty }
}

// Whether the board has had a repair, no test is waiting and no finding is open.
pub spec fn is_repaired(job: Job) -> Bool {
  not job.repairs.is_empty() and every at, entry in job.entries {
    entry.status is not :waiting and not is_open_finding(job, at)
  }
}

// A pair of nets that are shorted, and the position of the test that showed it.
pub data Short { at: Size, net: Net, other: Net }

// One for each failed test of a single pair, including those that a repair has closed.
pub fn shorts(job: Job) -> List<Short> {
  // A pair is only reported when a test of exactly that pair failed.
  claim every short in result { is_shown_by_its_test(job, short) }
  claim every at, entry in job.entries {
    if entry.status is :failed_pair {
      any short in result { short.at == at }
    }
  }

  // Each is listed once, in the order of the tests.
  claim result.map(short => Int(short.at))
    == range_list(0, job.entries.size).filter(at => is_failed_pair(job, at))

  var found = List<Short>()
  for at, entry in job.entries {
    if entry.status is :failed_pair {
      found.push(Short { at, net: entry.test.net, other: entry.test.group[0] })
    }
  }

  found
}

// Has a pair once among the open shorts, and once among those that each repair closed.
pub fn distinct_shorts(job: Job) -> List<Short> {
  claim every short in result { is_shown_by_its_test(job, short) }
  claim result.map(short => Int(short.at))
    == range_list(0, job.entries.size).filter(at => is_first_of_pair(job, at))

  claim every place, short in result {
    every earlier in result[..place] { key_of(job, earlier.at) != key_of(job, short.at) }
  }

  // A failed pair is only left out for another test of that pair, which is listed in its place.
  claim every at in 0..job.entries.size {
    if is_failed_pair(job, at) {
      any short in result { key_of(job, short.at) == key_of(job, at) }
    }
  }

  var found = List<Short>(), seen = Set<(Int, Int, Int)>()
  for at, entry in job.entries {
    invariant every short in found {
      short.at < at and is_shown_by_its_test(job, short) and seen.has(key_of(job, short.at))
    }

    invariant found.map(short => Int(short.at))
      == range_list(0, at).filter(each => is_first_of_pair(job, each))
    invariant every key in seen {
      any short in found { key_of(job, short.at) == key }
    }

    invariant every done in 0..at {
      if is_failed_pair(job, done) { seen.has(key_of(job, done)) }
    }

    if entry.status is not :failed_pair { continue }
    (net, other) = (entry.test.net, entry.test.group[0])
    key: (Int, Int, Int) =
      (min(net, other), max(net, other), closing_repair(job, at) else job.repairs.size)
    prove key == key_of(job, at)
    prove seen.has(key) == not is_first_of_pair(job, at)
    if not seen.has(key) {
      seen.add(key)
      found.push(Short { at, net, other })
    }
  }

  found
}

// Whether the test at `at` found a short, and no earlier test found the same one.
pub spec fn is_first_of_pair(job: Job, at: Int) -> Bool {
  is_failed_pair(job, at) and every earlier in 0..at {
    if is_failed_pair(job, earlier) { key_of(job, earlier) != key_of(job, at) }
  }
}

// What makes two failed tests of single pairs the same short: their nets, whichever was driven, and
// how many repairs they stayed open through.
spec fn key_of(job: Job, at: Int) -> (Int, Int, Int) {
  entry = job.entries.get(at) else return (0, 0, 0)
  other = entry.test.group[0]
  (min(entry.test.net, other), max(entry.test.net, other), repairs_left_open(job, at))
}

spec fn repairs_left_open(job: Job, at: Int) -> Int {
  claim 0 <= result <= job.repairs.size and (result == 0 or not is_closed(job, at, result))
  claim result == job.repairs.size or is_closed(job, at, result + 1)

  range_list(0, job.repairs.size).find_where(position => is_closed(job, at, position + 1))
    else job.repairs.size
}

// The shorts that no repair has closed.
pub fn open_shorts(job: Job) -> List<Short> {
  // No pair is counted twice, whichever of its nets was driven.
  claim every place, short in result {
    every earlier in result[..place] { not short.is_between(earlier.net, earlier.other) }
  }

  claim result.size == open_pair_count(job)

  // Just the pairs with an open finding are counted.
  claim every short in result {
    is_shown_by_its_test(job, short) and is_open_finding(job, short.at)
  }

  claim every at, entry in job.entries {
    if entry.status is :failed_pair and is_open_finding(job, at) {
      any short in result { entry.test.covers(short.net, short.other) }
    }
  }

  distinct = distinct_shorts(job)
  spec positions = distinct.map(short => Int(short.at))
  var open = List<Short>()
  for done, short in distinct {
    invariant open.size == positions[..done].count(at => not is_closed(job, at, job.repairs.size))
    invariant every kept in open { distinct[..done].has(kept) and is_open_finding(job, kept.at) }
    invariant every seen in distinct[..done] {
      if is_open_finding(job, seen.at) { open.has(seen) }
    }

    if closing_repair(job, short.at) is none { open.push(short) }
  }

  open
}

pub spec fn open_pair_count(job: Job) -> Int {
  range_list(0, job.entries.size)
    .filter(at => is_first_of_pair(job, at))
    .count(at => not is_closed(job, at, job.repairs.size))
}

spec fn Short.is_between(self, a: Net, b: Net) -> Bool {
  (@net == a and @other == b) or (@net == b and @other == a)
}

spec fn is_shown_by_its_test(job: Job, short: Short) -> Bool {
  short.at < job.entries.size
    and job.entries[short.at].status.outcome() == :fail
    and job.entries[short.at].test.net == short.net
    and job.entries[short.at].test.group == [short.other]
}

pub spec fn is_failed_pair(job: Job, at: Int) -> Bool {
  job.outcome_at(at) == :fail and job.entries[at].test.group.size == 1
}

// The positions of the groups that failed though both of their halves passed.
pub fn unexplained(job: Job) -> List<Size> {
  claim result.map(at => Int(at))
    == range_list(0, job.entries.size).filter(at => is_unexplained(job, at))

  var found = List<Size>()
  for at, entry in job.entries {
    :failed_group(first) = entry.status else continue
    if job.entries[first].status is :passed and job.entries[first + 1].status is :passed {
      found.push(at)
    }
  }

  found
}

pub spec fn is_unexplained(job: Job, at: Int) -> Bool {
  0 <= at < job.entries.size
    and job.entries[at].status is :failed_group(first)
    and job.outcome_at(first) == :pass
    and job.outcome_at(first + 1) == :pass
}

// The position of the repair that closed the finding of the test at `at`, or none if it's open.
pub fn closing_repair(job: Job, at: Size) -> Size? {
  require at < job.entries.size
  claim if result is some(closer) { closer < job.repairs.size }
  claim every count in 0..=job.repairs.size {
    is_closed(job, at, count) == (result is some(closer) and closer < count)
  }

  failed = job.entries[at].test
  var whole_group: Size = 0
  for done, member in failed.group {
    invariant every count in 0..=job.repairs.size {
      if done > 0 {
        (whole_group < count)
          == every named in failed.group[..done] { is_named_since(job, named, at, count) }
      }
    }

    invariant done > 0 or whole_group == 0

    whole_group = max(whole_group, next_repair(job, member, at))
  }

  closer = min(next_repair(job, failed.net, at), whole_group)
  if closer < job.repairs.size { closer } else { none }
}

// The position of the first repair that named `net` after the failure of the test at `at`. If
// there's none, it's the position that the next repair will get.
fn next_repair(job: Job, net: Net, at: Size) -> Size {
  require at < job.entries.size
  claim result <= job.repairs.size
  claim every count in 0..=job.repairs.size {
    is_named_since(job, net, at, count) == (result < count)
  }

  for position in job.entries[at].repairs_before_failure..job.repairs.size {
    repair = job.repairs[position]
    if at < repair.first_test and repair.nets.has(net) { return position }
  }

  job.repairs.size
}

// Whether the first `count` repairs have closed the finding of the test at `at`.
pub spec fn is_closed(job: Job, at: Int, count: Int) -> Bool {
  entry = job.entries.get(at) else return false
  is_named_since(job, entry.test.net, at, count)
    or every member in entry.test.group { is_named_since(job, member, at, count) }
}

// Whether one of the first `count` repairs named `net` after the failure of the test at `at` was
// recorded. Of a failure in an older job, all that's known is that it came after its test's
// planning.
spec fn is_named_since(job: Job, net: Net, at: Int, count: Int) -> Bool {
  entry = job.entries.get(at) else return false
  any position, repair in job.repairs {
    entry.repairs_before_failure <= position < count
      and at < repair.first_test
      and repair.nets.has(net)
  }
}

pub spec fn is_open_finding(job: Job, at: Int) -> Bool {
  (is_failed_pair(job, at) or is_unexplained(job, at)) and not is_closed(job, at, job.repairs.size)
}

// The positions of the tests whose findings are open.
pub fn open_findings(job: Job) -> List<Size> {
  claim every at in result { at < job.entries.size }
  claim every at in 0..job.entries.size { result.has(at) == is_open_finding(job, at) }

  found = shorts(job).map(short => short.at) + unexplained(job)
  found.filter(at => closing_repair(job, at) is none)
}

// No short is missed. If some test covers `a` and `b`, and the tester never passed a test that
// covers them, then a finished job reports that pair.
pub proof fn short_is_found(job: Job, at: Size, a: Net, b: Net) {
  require at < job.entries.size and job.entries[at].test.covers(a, b)
  require every entry in job.entries { entry.status is not :waiting }
  require every entry in job.entries {
    if entry.test.covers(a, b) { entry.status is not :passed }
  }

  claim any short in distinct_shorts(job) {
    (short.net == a and short.other == b) or (short.net == b and short.other == a)
  }

  decreases job.entries.size - at

  if job.entries[at].status is :failed_group(first) {
    short_is_found(job, if job.entries[first].test.covers(a, b) { first } else { first + 1 }, a, b)
  }
}

// Once a new failure is recorded, the board is neither clean nor repaired until a later repair.
// `job` is whatever `was` becomes without one, since each of a job's methods keeps what it had.
pub proof fn new_failure_stands(was: Job, job: Job, at: Size) {
  require job.keeps(was) and job.repairs.size == was.repairs.size
  require was.outcome_at(at) != :fail and job.outcome_at(at) == :fail
  claim verdict(job) is :unfinished | :faulty
  decreases job.entries.size - at

  if job.entries[at].status is :failed_group(first) {
    if job.outcome_at(first) == :fail { new_failure_stands(was, job, first) }
    if job.outcome_at(first + 1) == :fail { new_failure_stands(was, job, first + 1) }
  }
}

spec fn has_passed_every_pair(job: Job) -> Bool {
  every entry in job.entries {
    every member in entry.test.group { has_passed_since_repair(job, entry.test.net, member) }
  }
}

// Whether the pair has passed a test that was planned since either net was last repaired.
spec fn has_passed_since_repair(job: Job, a: Net, b: Net) -> Bool {
  any at, entry in job.entries {
    entry.test.covers(a, b) and entry.status is :passed and every repair in job.repairs {
      if repair.nets.has(a) or repair.nets.has(b) { repair.first_test <= at }
    }
  }
}

proof fn repaired_board_has_passed(job: Job) {
  require is_repaired(job) and job.has_all_retests()
  claim has_passed_every_pair(job)

  prove every at, entry in job.entries {
    every member in entry.test.group { has_passed_since_repair(job, entry.test.net, member) }
  } by {
    pair_has_passed(job, at, entry.test.net, member)
  }
}

// The pair's last test is the one. If it had failed it would have halves or an open finding, and if
// it came before a repair of either net, that would have planned another.
proof fn pair_has_passed(job: Job, at: Size, a: Net, b: Net) {
  require is_repaired(job) and job.has_all_retests()
  require at < job.entries.size and job.entries[at].test.covers(a, b)
  claim has_passed_since_repair(job, a, b)

  if job.entries.find_last_where(entry => entry.test.covers(a, b)) is some(last) {
    prove every repair in job.repairs {
      if repair.nets.has(a) or repair.nets.has(b) { repair.first_test <= last }
    }
  }
}
