// The shorts that the user is told of. One short can fail several tests, and it's only told once.
import ./closing
import ./findings
import ./groups { Net }
import ./jobs { Job }

// A pair of nets that are shorted, and the position of the test that showed it.
pub data Short { at: Size, net: Net, other: Net }

// Two failed tests of single pairs show the same short if they have the same nets, whichever was
// driven, and either one repair closed both or both are open.
data ShortKey { low: Net, high: Net, closed_by: Size? }

// The shorts that get a line in the report. A pair is there once among the open shorts, and once
// among those that each repair closed.
pub fn listed_in_report(job: Job) -> List<Short> {
  // A pair is only reported when a test of exactly that pair failed.
  claim every short in result { is_shown_by_its_test(job, short) }
  claim result.map(short => Int(short.at))
    == range_list(0, job.entries.size).filter(at => is_first_of_pair(job, at))

  claim every place, short in result {
    every earlier in result[..place] { key_of(job, earlier.at) != key_of(job, short.at) }
  }

  // A failed pair is only left out for another test of that pair, which is listed in its place.
  claim every at in 0..job.entries.size {
    if findings.is_failed_pair(job, at) {
      any short in result { key_of(job, short.at) == key_of(job, at) }
    }
  }

  var found = List<Short>(), seen = Set<ShortKey>()
  for at, entry in job.entries {
    invariant every short in found {
      short.at < at and is_shown_by_its_test(job, short) and seen.has(key_of(job, short.at))
    }

    invariant found.map(short => Int(short.at))
      == range_list(0, at).filter(each => is_first_of_pair(job, each))
    invariant every key in seen {
      any short in found { key_of(job, short.at) == key }
    }

    invariant every done in 0..at {
      if findings.is_failed_pair(job, done) { seen.has(key_of(job, done)) }
    }

    if entry.status is not :failed_pair { continue }
    (net, other) = (entry.test.net, entry.test.group[0])
    closed_by = closing.closing_repair(job, at)
    key = ShortKey { low: min(net, other), high: max(net, other), closed_by }
    prove key == key_of(job, at)
    prove seen.has(key) == not is_first_of_pair(job, at)
    if not seen.has(key) {
      seen.add(key)
      found.push(Short { at, net, other })
    }
  }

  found
}

// Whether the test at `at` found a short, and no earlier test found the same one.
pub spec fn is_first_of_pair(job: Job, at: Int) -> Bool {
  findings.is_failed_pair(job, at) and every earlier in 0..at {
    if findings.is_failed_pair(job, earlier) { key_of(job, earlier) != key_of(job, at) }
  }
}

spec fn key_of(job: Job, at: Int) -> ShortKey {
  entry = job.entries.get(at) else return ShortKey { low: 0, high: 0, closed_by: none }
  (net, other) = (entry.test.net, entry.test.group[0])
  ShortKey { low: min(net, other), high: max(net, other), closed_by: closer_of(job, at) }
}

spec fn closer_of(job: Job, at: Int) -> Size? {
  claim if result is some(closer) {
    closer < job.repairs.size
      and closing.is_closed(job, at, closer + 1)
      and (closer == 0 or not closing.is_closed(job, at, closer))
  } else {
    job.repairs.is_empty() or not closing.is_closed(job, at, job.repairs.size)
  }

  range_list(0, job.repairs.size).find_where(position => closing.is_closed(job, at, position + 1))
}

// The listed shorts that no repair has closed, which are the ones that a summary counts.
pub fn counted_in_summary(job: Job) -> List<Short> {
  // No pair is counted twice, whichever of its nets was driven.
  claim every place, short in result {
    every earlier in result[..place] { not short.is_between(earlier.net, earlier.other) }
  }

  claim result.size == open_pair_count(job)

  // Just the pairs with an open finding are counted.
  claim every short in result {
    is_shown_by_its_test(job, short) and findings.is_open_finding(job, short.at)
  }

  claim every at, entry in job.entries {
    if entry.status is :failed_pair and findings.is_open_finding(job, at) {
      any short in result { entry.test.covers(short.net, short.other) }
    }
  }

  listed = listed_in_report(job)
  spec positions = listed.map(short => Int(short.at))
  var open = List<Short>()
  for done, short in listed {
    invariant open.size
      == positions[..done].count(at => not closing.is_closed(job, at, job.repairs.size))
    invariant every kept in open {
      listed[..done].has(kept) and findings.is_open_finding(job, kept.at)
    }

    invariant every seen in listed[..done] {
      if findings.is_open_finding(job, seen.at) { open.has(seen) }
    }

    if closing.closing_repair(job, short.at) is none { open.push(short) }
  }

  open
}

pub spec fn open_pair_count(job: Job) -> Int {
  range_list(0, job.entries.size)
    .filter(at => is_first_of_pair(job, at))
    .count(at => not closing.is_closed(job, at, job.repairs.size))
}

spec fn Short.is_between(self, a: Net, b: Net) -> Bool {
  (@net == a and @other == b) or (@net == b and @other == a)
}

spec fn is_shown_by_its_test(job: Job, short: Short) -> Bool {
  short.at < job.entries.size
    and job.entries[short.at].status.outcome() == :fail
    and job.entries[short.at].test.net == short.net
    and job.entries[short.at].test.group == [short.other]
}

// No short is missed. If some test covers `a` and `b`, and the tester never passed a test that
// covers them, then a finished job reports that pair.
pub proof fn short_is_found(job: Job, at: Size, a: Net, b: Net) {
  require at < job.entries.size and job.entries[at].test.covers(a, b)
  require every entry in job.entries { entry.status is not :waiting }
  require every entry in job.entries {
    if entry.test.covers(a, b) { entry.status is not :passed }
  }

  claim any short in listed_in_report(job) {
    (short.net == a and short.other == b) or (short.net == b and short.other == a)
  }

  decreases job.entries.size - at

  if job.entries[at].status is :failed_group(first) {
    short_is_found(job, if job.entries[first].test.covers(a, b) { first } else { first + 1 }, a, b)
  }
}
