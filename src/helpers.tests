import ./groups { MaxGroup, Net }
import ./jobs { Job }

// A new job for a board on which GND lies near each of A to E.
pub fn star_job(max_group: MaxGroup) -> Job {
  var neighbours = List.filled(6, Set<Net>.of([0]))
  neighbours[0] = Set<Net>.of([1, 2, 3, 4, 5])
  Job.new("SN1", ["GND", "A", "B", "C", "D", "E"], neighbours, max_group)
}

// Runs each waiting test and its halves, on a board where GND is shorted to each of `shorted`.
pub fn run_tests(edit job: Job, shorted: [Net] = []) {
  while job.entries.find_where(entry => entry.status is :waiting) is some(at) {
    planned = job.entries[at].test
    has_short = shorted.has(planned.net) or planned.group.any(member => shorted.has(member))
    job.record(at, if has_short { :fail } else { :pass })
  }
}
