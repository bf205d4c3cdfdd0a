// Puts a job's findings into words.
import ./closing
import ./findings
import ./jobs { Job }
import ./labels { group_names, name_of, names_of, test_number }
import ./shorts
import ./verdicts { Verdict }

// 2 is for input that's refused.
pub table exit_code(verdict: Verdict) -> u8 {
  :clean      => 0
  :faulty     => 1
  :unfinished => 3
  :repaired   => 4
}

pub fn summary(job: Job) -> Text {
  claim result == summary_of(job)

  done = job.entries.count(entry => entry.status is not :waiting)
  progress = "{done.with_commas()} of {job.entries.size.with_noun("test", "tests")} done"
  found = "{shorts.counted_in_summary(job).size.with_noun("short", "shorts")} found"
  line = "{job.board}: {verdicts.verdict(job).name}, {progress}, {found}"
  if job.repairs.is_empty() { return line }
  "{line}, {job.repairs.size.with_noun("repair", "repairs")}"
}

// A section for each repair with the findings that it closed, one for the open findings, and then
// the summary.
pub fn full(job: Job) -> Text {
  claim result == report_of(job)

  var sections = List.filled_by(job.repairs.size + 1, section => heading(job, section))
  add_shorts(edit sections, job)
  add_unexplained(edit sections, job)

  var text = ""
  for done, section in sections {
    prove section == section_of(job, done)
    text.add(section)
  }

  text + summary(job) + "\n"
}

fn add_shorts(edit sections: List<Text>, job: Job) {
  require sections.size == job.repairs.size + 1
  claim sections.size == (old sections).size and every section, text in sections {
    text == (old sections)[section] + short_lines(job, section)
  }

  found = shorts.listed_in_report(job)
  spec positions = found.map(short => Int(short.at))
  for done, short in found {
    invariant sections.size == (old sections).size and every section, text in sections {
      text
        == (old sections)[section]
          + positions[..done].flat_map(at => listed(job, section, at, short_line(job, at)))
    }

    pair = "{job.net_names[short.net]} to {job.net_names[short.other]}"
    line = "short: {pair} (test {test_number(short.at)})\n"
    prove line == short_line(job, positions[done])
    add_finding(edit sections, job, short.at, line)
  }
}

fn add_unexplained(edit sections: List<Text>, job: Job) {
  require sections.size == job.repairs.size + 1
  claim sections.size == (old sections).size and every section, text in sections {
    text == (old sections)[section] + unexplained_lines(job, section)
  }

  unexplained = findings.unexplained(job)
  spec positions = unexplained.map(at => Int(at))
  for done, at in unexplained {
    invariant sections.size == (old sections).size and every section, text in sections {
      text
        == (old sections)[section] + positions[..done].flat_map(
          each => listed(job, section, each, unexplained_line(job, each))
        )
    }

    failed = job.entries[at].test
    nets = "{job.net_names[failed.net]} to {group_names(job, failed.group)}"
    line = "unexplained: {nets} (test {test_number(at)} failed, but both halves passed)\n"
    add_finding(edit sections, job, at, line)
  }
}

// The last section has the open findings, and no heading.
fn heading(job: Job, section: Size) -> Text {
  claim result == heading_of(job, section)

  repair = job.repairs.get(section) else return ""
  nets = group_names(job, repair.nets.keys().sorted())
  "repair {section + 1}: {nets} ({repair.test_count.with_noun("test", "tests")})\n"
}

fn add_finding(edit sections: List<Text>, job: Job, at: Size, line: Str) {
  require sections.size == job.repairs.size + 1 and at < job.entries.size
  claim sections.size == (old sections).size and every section, text in sections {
    text == (old sections)[section] + listed(job, section, at, line)
  }

  if closing.closing_repair(job, at) is some(closer) {
    sections[closer].add("was {line}")
  } else {
    sections[job.repairs.size].add(line)
  }
}

// What the report has to say, in terms of the job's tests, their results and its repairs.
pub spec fn report_of(job: Job) -> [u8] {
  sections = range_list(0, job.repairs.size + 1).flat_map(section => section_of(job, section))
  sections + summary_of(job) + "\n"
}

spec fn section_of(job: Job, section: Int) -> [u8] {
  heading_of(job, section) + short_lines(job, section) + unexplained_lines(job, section)
}

spec fn heading_of(job: Job, section: Int) -> [u8] {
  repair = job.repairs.get(section) else return ""
  nets = names_of(job, repair.nets.keys().sorted())
  tests = counted(repair.test_count, "test")
  "repair " + signed_decimal(section + 1) + ": " + nets + " (" + tests + ")\n"
}

spec fn short_lines(job: Job, section: Int) -> [u8] {
  range_list(0, job.entries.size)
    .filter(at => shorts.is_first_of_pair(job, at))
    .flat_map(at => listed(job, section, at, short_line(job, at)))
}

spec fn unexplained_lines(job: Job, section: Int) -> [u8] {
  range_list(0, job.entries.size)
    .filter(at => findings.is_unexplained(job, at))
    .flat_map(at => listed(job, section, at, unexplained_line(job, at)))
}

// What this section shows of `line`, which is about the finding of the test at `at`.
spec fn listed(job: Job, section: Int, at: Int, line: [u8]) -> [u8] {
  if closing.is_closed(job, at, section) { return "" }
  if section == job.repairs.size { return line }
  if closing.is_closed(job, at, section + 1) { "was " + line } else { "" }
}

spec fn short_line(job: Job, at: Int) -> [u8] {
  "short: " + nets_of(job, at) + " (test " + signed_decimal(at + 1) + ")\n"
}

spec fn unexplained_line(job: Job, at: Int) -> [u8] {
  reason = " (test " + signed_decimal(at + 1) + " failed, but both halves passed)\n"
  "unexplained: " + nets_of(job, at) + reason
}

spec fn nets_of(job: Job, at: Int) -> [u8] {
  entry = job.entries.get(at) else return ""
  name_of(job, entry.test.net) + " to " + names_of(job, entry.test.group)
}

spec fn summary_of(job: Job) -> [u8] {
  done = job.entries.count(entry => entry.status is not :waiting)
  progress = decimal_with_commas(done) + " of " + counted(job.entries.size, "test") + " done"
  found = counted(shorts.open_pair_count(job), "short") + " found"
  repairs = if job.repairs.is_empty() { "" } else { ", " + counted(job.repairs.size, "repair") }
  job.board.bytes + ": " + verdict_word(job) + ", " + progress + ", " + found + repairs
}

spec fn verdict_word(job: Job) -> [u8] {
  if job.entries.any(entry => entry.status is :waiting) { return "unfinished" }
  if not job.repairs.is_empty() {
    return if verdicts.is_repaired(job) { "repaired" } else { "faulty" }
  }

  if job.entries.all(entry => entry.status is :passed) { "clean" } else { "faulty" }
}

spec fn counted(count: Int, noun: [u8]) -> [u8] {
  decimal_with_commas(count) + " " + noun + if count == 1 { "" } else { "s" }
}
