fn near(lists: [List<Net>]) -> List<Set<Net>> { lists.map(list => Set.of(list)) }

test "a board with no neighbours needs no tests" {
  expect first_tests(near([]), 4).is_empty()
  expect first_tests(near([[], []]), 4).is_empty()
}

test "the net with the most neighbours drives, in full groups" {
  expect first_tests(near([[3], [3], [3], [2, 0, 1]]), 2)
    == [Test { net: 3, group: [0, 1] }, Test { net: 3, group: [2] }]
}

test "a pair that only one net lists is tested" {
  expect first_tests(near([[2, 3], [0], [0], [0]]), Int.max_value())
    == [Test { net: 0, group: [2, 3] }, Test { net: 1, group: [0] }]
}

type SmallNet = Int where 0 <= it < 8
type SmallLimit = Int where 1 <= it <= 8

test "each pair of neighbours is tested exactly once" (
  pairs: List<(SmallNet, SmallNet)>,
  max_group: SmallLimit,
) {
  var neighbours = List.filled(8, Set<Net>())
  for (a, b) in pairs {
    if a != b { neighbours[a].add(b) }
  }

  tests = first_tests(neighbours, max_group)
  for a in 0..8 {
    for b in 0..a {
      times = tests.count(t => (t.net == a and t.group.has(b)) or (t.net == b and t.group.has(a)))
      expect times == if neighbours[a].has(b) or neighbours[b].has(a) { 1 } else { 0 }
    }
  }
}

test "the repaired nets drive, and take their partners in net-list order" {
  earlier = first_tests(near([[4, 3, 2, 1], [], [], [], [3, 2, 1]]), 2)
  expect retests(earlier, Set.of([4, 2]), 5, 2)
    == [Test { net: 2, group: [0, 4] }, Test { net: 4, group: [0, 1] }, Test { net: 4, group: [3] }]
}

test "a pair is retested exactly once if it has a repaired net, however often it was tested" (
  pairs: List<(SmallNet, SmallNet)>,
  named: List<SmallNet>,
  max_group: SmallLimit,
) {
  earlier = pairs.filter(((a, b)) => a != b).map(((a, b)) => Test { net: a, group: [b] })
  repaired = Set.of(named.map(net => Net(net)))

  var expected = List<Test>()
  for net in 0..8 {
    if not repaired.has(net) { continue }
    var partners = List<Net>()
    for other in 0..8 {
      is_planned = other != net and (pairs.has((net, other)) or pairs.has((other, net)))
      if is_planned and not (other < net and repaired.has(other)) { partners.push(other) }
    }

    for group in partners.chunks(max_group) { expected.push(Test { net, group }) }
  }

  expect retests(earlier, repaired, 8, max_group) == expected
}
