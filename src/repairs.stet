// Works out which nets a repair is of, and whether the job can take it.
import ./findings
import ./groups { Net }
import ./jobs { Job }

pub type Refused = tests_waiting | unknown_net(name: Text) | nothing_to_repair

pub fn Refused.message(self) -> Text {
  match self {
    :tests_waiting => "tests are still waiting, so record their results first, or use --now"
    :unknown_net(name) => "this job has no net named {name}"
    :nothing_to_repair => "no net was named and no finding is open, so there's nothing to repair"
  }
}

// Makes a repair of the nets that `names` stands for, and plans its retests. With `now`, it goes
// ahead even if tests are waiting.
pub fn make(edit job: Job, names: [Text], now: Bool = false) {
  claim if not now and (old job).entries.any(entry => entry.status is :waiting) {
    fails Refused.tests_waiting
  } else if not names.all(name => (old job).net_names.has(name)) {
    fails Refused.unknown_net(name) and names.has(name) and not (old job).net_names.has(name)
  } else if names.is_empty() and not has_open_finding(old job) {
    fails Refused.nothing_to_repair
  } else {
    succeeds
  }

  claim if fails { identical(job, old job) }
  claim if succeeds { has_one_more_repair(old job, job, names) }

  if not now and job.entries.any(entry => entry.status is :waiting) { fail Refused.tests_waiting }
  nets = if names.is_empty() { open_nets(job) } else { named_nets(job, names) }
  if nets.is_empty() { fail Refused.nothing_to_repair }
  job.repair(nets)
}

// Whether `job` is `was` with one more repair, of just the nets that `names` stands for.
pub spec fn has_one_more_repair(was: Job, job: Job, names: [Text]) -> Bool {
  job.only_adds_to(was)
    and job.repairs.size == was.repairs.size + 1
    and job.repairs.last() is some(made)
    and if names.is_empty() {
      are_open_nets(was, made.nets)
    } else {
      are_named(was, made.nets, names)
    }
}

// When no test is waiting, a repair gives the same job or the same refusal with or without `now`.
pub proof fn now_only_matters_while_waiting(job: Job, names: [Text]) {
  require every entry in job.entries { entry.status is not :waiting }
  claim attempted(job, names, true) == attempted(job, names, false)
}

// What `make` would leave, and its refusal if there is one.
fn attempted(job: Job, names: [Text], now: Bool) -> (Job, Refused?) {
  var changed = copy job
  make(edit changed, names, now) catch e { return (changed, e) }
  (changed, none)
}

spec fn has_open_finding(job: Job) -> Bool {
  any at in 0..job.entries.size { findings.is_open_finding(job, at) }
}

spec fn are_named(job: Job, nets: Set<Net>, names: [Text]) -> Bool {
  every net in nets { net < job.net_names.size and names.has(job.net_names[net]) }
    and every name in names {
      any net in nets { net < job.net_names.size and job.net_names[net] == name }
    }
}

spec fn are_open_nets(job: Job, nets: Set<Net>) -> Bool {
  every net: Net {
    nets.has(net) == any at, entry in job.entries {
      findings.is_open_finding(job, at) and (entry.test.net == net or entry.test.group.has(net))
    }
  }
}

fn named_nets(job: Job, names: [Text]) -> Set<Net> {
  claim if succeeds { are_named(job, result, names) }
  claim if fails {
    fails Refused.unknown_net(name) and names.has(name) and not job.net_names.has(name)
  }

  var by_name = Map<Text, Net>()
  for net, name in job.net_names {
    invariant every known, found in by_name { found < net and job.net_names[found] == known }
    invariant every known in job.net_names[..net] { by_name.has(known) }

    by_name[name] = net
  }

  var nets = Set<Net>()
  for done, name in names {
    invariant are_named(job, nets, names[..done])

    nets.add(by_name.get(name) else fail Refused.unknown_net(name))
  }

  nets
}

fn open_nets(job: Job) -> Set<Net> {
  claim are_open_nets(job, result)
  claim result.is_empty() == not has_open_finding(job)

  var nets = Set<Net>()
  open = findings.open_findings(job)
  for done, at in open {
    invariant every net: Net {
      nets.has(net) == any seen in open[..done] {
        job.entries[seen].test.net == net or job.entries[seen].test.group.has(net)
      }
    }

    nets.add(job.entries[at].test.net)
    nets.extend(job.entries[at].test.group)
  }

  nets
}
