// Puts a job's findings into words.
import ./findings { Verdict }
import ./jobs { Job }
import ./sheets { name_of, names_of }

// 2 is for input that's refused.
pub table exit_code(verdict: Verdict) -> u8 {
  :clean      => 0
  :faulty     => 1
  :unfinished => 3
  :repaired   => 4
}

pub fn summary(job: Job) -> Text {
  claim result == summary_of(job)

  done = job.entries.count(entry => entry.status is not :waiting)
  progress = "{done.with_commas()} of {job.entries.size.with_noun("test", "tests")} done"
  open = findings.shorts(job).count(short => findings.closing_repair(job, short.at) is none)
  found = "{open.with_noun("short", "shorts")} found"
  line = "{job.board}: {findings.verdict(job).name}, {progress}, {found}"
  if job.repairs.is_empty() { return line }
  "{line}, {job.repairs.size.with_noun("repair", "repairs")}"
}

// A line for each short and each unexplained failure, and then the summary.
pub fn full(job: Job) -> Text {
  claim result == report_of(job)

  var text = ""
  shorts = findings.shorts(job)
  for done, short in shorts {
    invariant text == shorts[..done].map(each => Int(each.at)).flat_map(at => short_line(job, at))

    pair = "{job.net_names[short.net]} to {job.net_names[short.other]}"
    text.add("short: {pair} (test {sheets.test_number(short.at)})\n")
  }

  unexplained = findings.unexplained(job)
  for done, at in unexplained {
    invariant text
      == short_lines(job)
        + unexplained[..done].map(each => Int(each)).flat_map(each => unexplained_line(job, each))

    failed = job.entries[at].test
    nets = "{job.net_names[failed.net]} to {sheets.group_names(job, failed)}"
    text.add("unexplained: {nets} (test {sheets.test_number(at)} failed, but both halves passed)\n")
  }

  text + summary(job) + "\n"
}

// What the report has to say, in terms of the job's tests and their results.
pub spec fn report_of(job: Job) -> [u8] {
  short_lines(job) + unexplained_lines(job) + summary_of(job) + "\n"
}

spec fn short_lines(job: Job) -> [u8] {
  range_list(0, job.entries.size)
    .filter(at => findings.is_failed_pair(job, at))
    .flat_map(at => short_line(job, at))
}

spec fn unexplained_lines(job: Job) -> [u8] {
  range_list(0, job.entries.size)
    .filter(at => findings.is_unexplained(job, at))
    .flat_map(at => unexplained_line(job, at))
}

spec fn short_line(job: Job, at: Int) -> [u8] {
  "short: " + nets_of(job, at) + " (test " + signed_decimal(at + 1) + ")\n"
}

spec fn unexplained_line(job: Job, at: Int) -> [u8] {
  reason = " (test " + signed_decimal(at + 1) + " failed, but both halves passed)\n"
  "unexplained: " + nets_of(job, at) + reason
}

spec fn nets_of(job: Job, at: Int) -> [u8] {
  entry = job.entries.get(at) else return ""
  name_of(job, entry.test.net) + " to " + names_of(job, entry.test.group)
}

spec fn summary_of(job: Job) -> [u8] {
  done = job.entries.count(entry => entry.status is not :waiting)
  shorts = range_list(0, job.entries.size)
    .filter(at => findings.is_failed_pair(job, at))
    .count(at => not findings.is_closed(job, at, job.repairs.size))
  progress = decimal_with_commas(done) + " of " + counted(job.entries.size, "test") + " done"
  found = counted(shorts, "short") + " found"
  repairs = if job.repairs.is_empty() { "" } else { ", " + counted(job.repairs.size, "repair") }
  job.board.bytes + ": " + verdict_word(job) + ", " + progress + ", " + found + repairs
}

spec fn verdict_word(job: Job) -> [u8] {
  if job.entries.any(entry => entry.status is :waiting) { return "unfinished" }
  if not job.repairs.is_empty() {
    return if findings.is_repaired(job) { "repaired" } else { "faulty" }
  }

  if job.entries.all(entry => entry.status is :passed) { "clean" } else { "faulty" }
}

spec fn counted(count: Int, noun: [u8]) -> [u8] {
  decimal_with_commas(count) + " " + noun + if count == 1 { "" } else { "s" }
}
