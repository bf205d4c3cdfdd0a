fn near(lists: [List<Net>]) -> List<Set<Net>> { lists.map(list => Set.of(list)) }

test "a board with no neighbours needs no tests" {
  expect first_tests(near([]), 4).is_empty()
  expect first_tests(near([[], []]), 4).is_empty()
}

test "the net with the most neighbours drives, in full groups" {
  expect first_tests(near([[3], [3], [3], [2, 0, 1]]), 2)
    == [Test { net: 3, group: [0, 1] }, Test { net: 3, group: [2] }]
}

test "a pair that only one net lists is tested" {
  expect first_tests(near([[2, 3], [0], [0], [0]]), Int.max_value())
    == [Test { net: 0, group: [2, 3] }, Test { net: 1, group: [0] }]
}

type SmallNet = Int where 0 <= it < 8
type SmallLimit = Int where 1 <= it <= 8

test "each pair of neighbours is tested exactly once" (
  pairs: List<(SmallNet, SmallNet)>,
  max_group: SmallLimit,
) {
  var neighbours = List.filled(8, Set<Net>())
  for (a, b) in pairs {
    if a != b { neighbours[a].add(b) }
  }

  tests = first_tests(neighbours, max_group)
  for a in 0..8 {
    for b in 0..a {
      times = tests.count(t => (t.net == a and t.group.has(b)) or (t.net == b and t.group.has(a)))
      expect times == if neighbours[a].has(b) or neighbours[b].has(a) { 1 } else { 0 }
    }
  }
}
