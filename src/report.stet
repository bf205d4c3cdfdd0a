// Puts a job's findings into words.
import ./findings { Verdict }
import ./jobs { Job }
import ./sheets

// 2 is for input that's refused.
pub table exit_code(verdict: Verdict) -> u8 {
  :clean      => 0
  :faulty     => 1
  :unfinished => 3
}

pub fn summary(job: Job) -> Text {
  done = job.entries.count(entry => entry.status is not :waiting)
  progress = "{done} of {job.entries.size.with_noun("test", "tests")} done"
  shorts = findings.shorts(job).size.with_noun("short", "shorts")
  "{job.board}: {findings.verdict(job).name}, {progress}, {shorts} found"
}

// A line for each short and each unexplained failure, and then the summary.
pub fn full(job: Job) -> Text {
  var text = ""
  for short in findings.shorts(job) {
    pair = "{job.net_names[short.net]} to {job.net_names[short.other]}"
    text.add("short: {pair} (test {sheets.test_number(short.at)})\n")
  }

  for at in findings.unexplained(job) {
    failed = job.entries[at].test
    nets = "{job.net_names[failed.net]} to {sheets.group_names(job, failed)}"
    text.add("unexplained: {nets} (test {sheets.test_number(at)} failed, but both halves passed)\n")
  }

  text + summary(job) + "\n"
}
