import ./groups { MaxGroup, Net }
import ./jobs { Job }

const a_to_e: List<Text> = ["A", "B", "C", "D", "E"]

// A new job for a board on which GND lies near each of the `others`.
pub fn star_job(max_group: MaxGroup, others: [Text] = a_to_e) -> Job {
  var names: List<Text> = ["GND"]
  names.extend(others)
  var neighbours = List.filled(names.size, Set<Net>.of([0]))
  neighbours[0] = Set.of(List.filled_by(others.size, at => Net(at + 1)))
  Job.new("SN1", names, neighbours, max_group)
}

// Runs each waiting test and its halves, on a board where GND is shorted to each of `shorted`.
pub fn run_tests(edit job: Job, shorted: [Net] = []) {
  while job.entries.find_where(entry => entry.status is :waiting) is some(at) {
    planned = job.entries[at].test
    has_short = shorted.has(planned.net) or planned.group.any(member => shorted.has(member))
    job.record(at, if has_short { :fail } else { :pass })
  }
}
