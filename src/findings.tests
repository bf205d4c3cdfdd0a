import ./groups { Net }
import ./helpers { star_job }
import ./shorts { Short, listed_in_report }
import ./verdicts { verdict }

test "a short isn't inferred from the other half passing" {
  var job = star_job(3)
  job.record(0, :pass)
  job.record(1, :fail)
  job.record(2, :pass)
  expect failed_pairs(job).is_empty() and listed_in_report(job).is_empty()
  expect unexplained(job).is_empty() and verdict(job) == :unfinished
  job.record(3, :fail)
  expect failed_pairs(job) == [3] and listed_in_report(job) == [Short { at: 3, net: 0, other: 5 }]
  expect unexplained(job).is_empty() and verdict(job) == :faulty
}

test "a group that fails while both halves pass is unexplained" {
  var job = star_job(5)
  job.record(0, :fail)
  job.record(1, :pass)
  job.record(2, :pass)
  expect failed_pairs(job).is_empty() and listed_in_report(job).is_empty()
  expect unexplained(job) == [0] and verdict(job) == :faulty
}

test "every combination of shorts is pinned down exactly" {
  var shorted = List<Net>()
  for net in 1..=5 {
    if each(false, true) { shorted.push(net) }
  }

  var job = star_job(each(1..=5))
  while job.entries.find_last_where(entry => entry.status is :waiting) is some(at) {
    has_short = job.entries[at].test.group.any(member => shorted.has(member))
    job.record(at, if has_short { :fail } else { :pass })
  }

  expect failed_pairs(job).size == shorted.size
  expect listed_in_report(job).map(short => short.other).sorted() == shorted
  expect unexplained(job).is_empty()
  expect verdict(job) == if shorted.is_empty() { :clean } else { :faulty }
}
