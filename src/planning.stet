// Plans a board's first tests, from the nets that lie near each net, and its tests after a repair.
import ./groups { MaxGroup, Net, Test }

// Whether each net's neighbours are other nets of the same board.
pub spec fn are_valid(neighbours: [Set<Net>]) -> Bool {
  every net in 0..neighbours.size {
    every other in neighbours[net] { other < neighbours.size and other != net }
  }
}

// Whether `net` is the one to drive when it's tested against its neighbour `other`. If two nets
// list each other, one test is enough. The one with more neighbours drives, as its groups are
// fuller.
fn drives(neighbours: [Set<Net>], net: Net, other: Net) -> Bool {
  ours = neighbours[net]
  theirs = neighbours[other]
  not theirs.has(net) or ours.size > theirs.size or (ours.size == theirs.size and net < other)
}

// Tests `net` against all of `others`, in as few groups as the fixture allows.
fn tests_against(net: Net, others: [Net], max_group: MaxGroup) -> List<Test> {
  claim every other in others {
    any planned in result { planned.group.has(other) }
  }

  claim every planned in result { planned.net == net and 1 <= planned.group.size <= max_group }
  claim every planned in result {
    every member in planned.group { others.has(member) }
  }

  var tests = List<Test>(), start = 0
  while start < others.size {
    end = start + min(max_group, others.size - start)
    tests.push(Test { net, group: others[start..end] })
    start = end
  }

  tests
}

// `neighbours[net]` holds the nets that lie near `net`.
pub fn first_tests(neighbours: [Set<Net>], max_group: MaxGroup) -> List<Test> {
  proved require are_valid(neighbours)

  // Every pair of neighbours is tested, even if only one of them lists the other.
  claim every net in 0..neighbours.size {
    every other in neighbours[net] {
      any planned in result { planned.covers(net, other) }
    }
  }

  claim every planned in result { planned.fits(neighbours.size, max_group) }

  // The fixture's time isn't spent on nets that are far apart.
  claim every planned in result {
    every member in planned.group { neighbours[planned.net].has(member) }
  }

  var tests = List<Test>()
  for net, near in neighbours {
    invariant every done in 0..net {
      every other in neighbours[done] {
        if drives(neighbours, done, other) {
          any planned in tests { planned.net == done and planned.group.has(other) }
        }
      }
    }

    driven = near.keys().filter(other => drives(neighbours, net, other)).sorted()
    tests.append(tests_against(net, driven, max_group))
  }

  tests
}

// Tests each pair in `earlier` again if either of its nets was repaired.
pub fn retests(
  earlier: [Test],
  repaired: Set<Net>,
  net_count: Size,
  max_group: MaxGroup,
) -> List<Test> {
  proved require every planned in earlier { planned.fits(net_count, max_group) }
  claim every planned in earlier {
    every member in planned.group {
      if repaired.has(planned.net) or repaired.has(member) {
        any retest in result { retest.covers(planned.net, member) }
      }
    }
  }

  // No other pair is tested, and a repaired net drives.
  claim every retest in result {
    repaired.has(retest.net) and every member in retest.group {
      any planned in earlier { planned.covers(retest.net, member) }
    }
  }

  claim every retest in result { retest.fits(net_count, max_group) }

  first_tests(partners_to_retest(earlier, repaired, net_count), max_group)
}

// By net, the partners that it's to drive against. Only one net of a pair lists the other.
fn partners_to_retest(earlier: [Test], repaired: Set<Net>, net_count: Size) -> List<Set<Net>> {
  proved require every planned in earlier {
    planned.net < net_count
      and every member in planned.group { member < net_count and member != planned.net }
  }

  claim result.size == net_count and are_valid(result) and are_from(result, earlier, repaired)
  claim every planned in earlier {
    every member in planned.group { has_pair_if_repaired(result, repaired, planned.net, member) }
  }

  var partners = List.filled(net_count, Set<Net>())
  for at, planned in earlier {
    invariant partners.size == net_count
      and are_valid(partners)
      and are_from(partners, earlier, repaired)
    invariant every done in earlier[..at] {
      every member in done.group { has_pair_if_repaired(partners, repaired, done.net, member) }
    }

    for place, member in planned.group {
      invariant partners.size == net_count
        and are_valid(partners)
        and are_from(partners, earlier, repaired)
      invariant every done in earlier[..at] {
        every other in done.group { has_pair_if_repaired(partners, repaired, done.net, other) }
      }

      invariant every other in planned.group[..place] {
        has_pair_if_repaired(partners, repaired, planned.net, other)
      }

      (first, second) = (min(planned.net, member), max(planned.net, member))
      if repaired.has(first) {
        partners[first].add(second)
      } else if repaired.has(second) {
        partners[second].add(first)
      }
    }
  }

  partners
}

// Whether only repaired nets have partners, and each such pair is in one of the tests.
spec fn are_from(partners: [Set<Net>], earlier: [Test], repaired: Set<Net>) -> Bool {
  every net in 0..partners.size {
    every other in partners[net] {
      repaired.has(net) and any planned in earlier { planned.covers(net, other) }
    }
  }
}

spec fn has_pair_if_repaired(partners: [Set<Net>], repaired: Set<Net>, a: Net, b: Net) -> Bool {
  a < partners.size
    and b < partners.size
    and if repaired.has(a) or repaired.has(b) { partners[a].has(b) or partners[b].has(a) }
}
