// How tests and nets are written for people, in sheets and reports alike.
import ./groups { Net }
import ./jobs { Job }

// People number tests from 1.
pub fn test_number(at: Size) -> Int { at + 1 }

// A net's name has no spaces, so they can separate names.
pub fn group_names(job: Job, group: [Net]) -> Text {
  claim result == names_of(job, group)

  group.map(member => job.net_names[member]).join(" ")
}

pub spec fn name_of(job: Job, net: Net) -> [u8] {
  if net < job.net_names.size { job.net_names[net] } else { "" }
}

pub spec fn names_of(job: Job, group: [Net]) -> [u8] {
  group.map(member => name_of(job, member)).join(" ")
}
