// A real crash fails a test, so here a wrapper around the real index panics as a crash would.
// test/crashes.sh has the real ones.
import sim
import ./neighbour_index { NeighbourIndex }

fn survey_grid() -> Survey {
  survey(grants.readable("testdata/grid.geo"), List.filled_by(36, net => "N{net}"), 600)
}

fn Survey.near(self, net: Net) -> List<Net> { @neighbours[net].keys().sorted() }

test "every net's neighbours are collected" {
  found = survey_grid()
  expect found.near(0) == [1, 6] and found.near(7) == [1, 6, 8, 13] and found.near(35) == [29, 34]
  expect found.unanswered.is_empty()
}

type Fault = crash | lists_itself | lists_unknown_net

// Goes wrong the first `times` that it's asked about each of `nets`.
type Faulty { fault: Fault, nets: List<Net>, times: Int }

Faulty is NeighbourIndex {
  forward new, load

  fn neighbours(self, index: Index, net: Net, net_count: Size, clearance: Clearance) -> List<Net> {
    answer = index.neighbours(net, net_count, clearance)
    tries = NeighbourIndex.neighbours.calls.count(call => call.args.net == net)
    if not @nets.has(net) or tries > @times { return answer }
    match @fault {
      :crash => panic("the index crashed")
      :lists_itself => [net]
      :lists_unknown_net => [net_count]
    }
  }
}

test "a net is asked about again after a crash or an invalid list" {
  sim.allow_panics(2)
  expected = survey_grid()
  with NeighbourIndex = Faulty { fault: each(Fault.all), nets: [7], times: each(1, 2) } {
    expect survey_grid() == expected
  }
}

test "nets that never get an answer count as near each other" {
  sim.allow_panics(9)
  with NeighbourIndex = Faulty { fault: each(Fault.all), nets: [0, 1, 35], times: max_tries } {
    found = survey_grid()
    expect found.unanswered == [0, 1, 35]
    expect found.near(0) == [1, 35] and found.near(1) == [0, 35] and found.near(35) == [0, 1]
    expect found.near(6) == [0, 7, 12]
  }
}

test "an index that was rebuilt from a different file isn't trusted" {
  NeighbourIndex.load.answer_next(1)
  expect survey_grid() fails IndexLost.geometry_changed
}
