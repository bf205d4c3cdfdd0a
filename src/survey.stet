// Asks the index for every net's neighbours, and carries on when it crashes.
import glue
import grants
import reopen
import tasks
import ./groups { Net }
import ./neighbour_index { Clearance, Index, NeighbourIndex }
import ./planning

// A freshly built index that crashes twice on the same call isn't going to answer it.
const max_tries = 3

// Nothing can be planned without an index, so a load gets more tries than a search.
const max_loads = 10

pub data Survey {
  neighbours: List<Set<Net>>,  // By net.
  unanswered: List<Net>,       // The nets that the index never gave a list for.
}

// `kept_crashing` is for the first load as well as for a rebuild.
pub table IndexLost | message: Str {
  kept_crashing     | "the neighbour index crashed, and couldn't be rebuilt from this file"
  now_refused       | "the neighbour index crashed, and couldn't be rebuilt from this file, which has changed or can't be read"
  geometry_changed  | "the file changed while the board was being planned"
}

pub fn survey(geometry: grants.Readable, net_names: [Text], clearance: Clearance) -> Survey {
  claim if succeeds {
    result.neighbours.size == net_names.size and planning.are_valid(result.neighbours)
  }

  // The index is built for this board, and is asked about every net at this clearance.
  claim before NeighbourIndex.new(_, names) { names == net_names }
  claim before NeighbourIndex.neighbours(clearance: used) { used == clearance }
  claim if succeeds {
    every net in 0..net_names.size { ask(net: net) called }
  }

  // Nothing that's in an answer is dropped.
  claim if succeeds {
    every ask(net: asked) returned answer {
      if answer is some(list) {
        every other in list { result.neighbours[asked].has(other) }
      }
    }
  }

  // Any two nets that got no answer count as neighbours.
  claim if succeeds {
    every ask(net: a) returned first {
      every ask(net: b) returned second {
        if first is none and second is none and a != b { result.neighbours[a].has(b) }
      }
    }
  }

  // A crash loses no pair. Two nets count as neighbours unless one's own list leaves the other out.
  claim if succeeds {
    every ask(net: a) returned first {
      every ask(net: b) returned second {
        if a != b and may_list(first, b) and may_list(second, a) {
          result.neighbours[a].has(b) or result.neighbours[b].has(a)
        }
      }
    }
  }

  claim never uses NeighbourIndex.load except [load_once]

  // Every load read the same geometry. Only a load reads it, so all answers are about one board.
  claim if succeeds {
    every load_once returned a {
      every load_once returned b { a == b }
    }
  }

  // After a crash, the next call finds a new index in its place, which has yet to be loaded.
  index = reopen.after_crash(() => Index.new(geometry, net_names))
  checksum = load(index)

  var answers = List<List<Net>?>()
  for net in 0..net_names.size {
    invariant every ask(net: asked) returned answer { asked < net and answers[asked] == answer }
    invariant answers.size == net and every asked, answer in answers {
      if answer is some(list) {
        every other in list { other < net_names.size and other != asked }
      }
    }

    answers.push(ask(index, checksum, net, net_names.size, clearance))
  }

  combine(answers)
}

spec fn may_list(answer: List<Net>?, net: Net) -> Bool {
  if answer is some(list) { list.has(net) } else { true }
}

// Returns none if the index never gives a list for this net.
fn ask(index: Index, checksum: u64, net: Net, net_count: Size, clearance: Clearance) -> List<Net>? {
  require net < net_count
  claim if succeeds and result is some(list) {
    every other in list { other < net_count and other != net }
  }

  // Each search follows a load of its own, which found the same geometry as the first.
  claim before ask_once { last load_once returned loaded and loaded == checksum }
  claim before ask_once { load.calls.size == ask_once.calls.size + 1 }
  claim if succeeds {
    every load_once returned loaded { loaded == checksum }
  }

  // The result is the index's own list for this net, whole.
  claim before NeighbourIndex.neighbours(net: asked, clearance: used) {
    asked == net and used == clearance
  }

  claim if succeeds and result is some(list) {
    any NeighbourIndex.neighbours returned given { given == list }
  }

  claim if succeeds and result is none { ask_once never returned _ and ask_once.calls.size == 3 }

  for _ in 0..max_tries {
    _ = load(index, first: checksum)
    return ask_once(index, net, net_count, clearance) catch _ { continue }
  }

  none
}

// A crash is a panic of the call that it interrupts, and so is a list that breaks the port's
// guarded claim. Either makes this fail, and `ask` takes every failure as a try that gave no list.
// The signature allows no other failure, so that a later check can't throw a good list away.
fn ask_once(index: Index, net: Net, net_count: Size, clearance: Clearance) -> List<Net>
    fails tasks.StopReport {
  require net < net_count

  tasks.isolated(() => index.neighbours(net, net_count, clearance))
}

// Loads the index if it's new or has crashed, and returns its geometry's checksum. `first` is what
// the first load returned, or none if this is that load.
fn load(index: Index, first: u64? = none) -> u64 {
  claim if succeeds {
    every load_once returned loaded { loaded == result }
  }

  claim if succeeds and first is some(checksum) { result == checksum }

  var reason = IndexLost.kept_crashing
  for _ in 0..max_loads {
    found = load_once(index) catch e {
      if e is glue.LibraryError(refusal) {
        // A file that was accepted once may only be refused while it's being written again.
        if first is none { fail refusal }
        reason = :now_refused
      }

      continue
    }

    if first is some(checksum) and found != checksum { fail IndexLost.geometry_changed }
    return found
  }

  fail reason
}

fn load_once(index: Index) -> u64 {
  claim if succeeds {
    any NeighbourIndex.load returned given { given == result }
  }

  tasks.isolated(() => index.load())
}

// Nearness is mutual, so a net with no answer still appears in its neighbours' lists. Only a pair
// in which neither net has an answer is unknown, and every such pair counts as near.
fn combine(answers: [List<Net>?]) -> Survey {
  proved require every net, answer in answers {
    if answer is some(list) {
      every other in list { other < answers.size and other != net }
    }
  }

  claim result.neighbours.size == answers.size and planning.are_valid(result.neighbours)
  claim every net, answer in answers {
    if answer is some(list) {
      every other in list { result.neighbours[net].has(other) }
    } else {
      every other in 0..answers.size {
        if other != net and answers[other] is none { result.neighbours[net].has(other) }
      }
    }
  }

  unanswered = unanswered_nets(answers)
  var neighbours = List<Set<Net>>()
  for net, answer in answers {
    invariant neighbours.size == net
    invariant every done in 0..net {
      every other: Net {
        neighbours[done].has(other)
          == if answers[done] is some(list) {
            list.has(other)
          } else {
            other != done and unanswered.has(other)
          }
      }
    }

    near = answer else unanswered.filter(other => other != net)
    neighbours.push(Set.of(near))
  }

  Survey { neighbours, unanswered }
}

fn unanswered_nets(answers: [List<Net>?]) -> List<Net> {
  claim every net in result { net < answers.size and answers[net] is none }
  claim every net, answer in answers { answer is not none or result.has(net) }

  var nets = List<Net>()
  for net, answer in answers {
    if answer is none { nets.push(net) }
  }

  nets
}
