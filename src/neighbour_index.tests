// These tests call the real C library.

const pair_names: List<Text> = "A a B b C c D d E e F f G g H h".words().map(word => copy word)

fn loaded(geometry: grants.Readable, net_names: [Text]) -> Index {
  index = Index.new(geometry, net_names)
  _ = index.load()
  index
}

test "two nets are neighbours from exactly the clearance that spans their gap" {
  index = loaded(grants.readable("testdata/gaps.geo"), pair_names)
  for pair, gap in [100, 400, 50, 0, 0, 170, 25] {
    (upper, lower) = (2 * pair, 2 * pair + 1)
    expect index.neighbours(upper, 16, gap) == [lower]
    expect index.neighbours(lower, 16, gap) == [upper]
    if gap > 0 {
      expect index.neighbours(upper, 16, gap - 1).is_empty()
      expect index.neighbours(lower, 16, gap - 1).is_empty()
    }
  }
}

test "only a through-hole pad is near copper on another layer" {
  index = loaded(grants.readable("testdata/gaps.geo"), pair_names)
  expect index.neighbours(15, 16, 100_000_000) == [12]
}

test "distances are exact at the largest coordinates" {
  index = loaded(grants.readable("testdata/extremes.geo"), ["A", "B"])
  expect index.neighbours(0, 2, 91_421_356).is_empty()
  expect index.neighbours(0, 2, 91_421_357) == [1]
}

fn refusal(geometry: grants.Readable) -> Text {
  _ = loaded(geometry, ["A"]) catch e { return e.message }
  "accepted"
}

test "a bad geometry file is refused, with the place and the reason" {
  expect refusal(grants.readable("testdata/refused/kind.geo")).starts_with("line 2: expected track")
  expect refusal(grants.readable("testdata/refused/words.geo"))
    .starts_with("line 1: expected track")
  expect refusal(grants.readable("testdata/refused/net.geo")).starts_with("line 1: this net isn't")
  expect refusal(grants.readable("testdata/refused/layer.geo")).starts_with("line 1: a layer")
  expect refusal(grants.readable("testdata/refused/fraction.geo"))
    .starts_with("line 1: a coordinate")
  expect refusal(grants.readable("testdata/refused/far.geo")).starts_with("line 1: a coordinate")
  expect refusal(grants.readable("testdata/refused/width.geo")).starts_with("line 1: a width")
  expect refusal(grants.readable("testdata/refused/empty.geo")) == "net A: it has no copper"
  expect refusal(grants.readable("testdata/refused")) == "this isn't a regular file"
}

test "each pad of a grid is near just the pads that are close enough" {
  index = loaded(grants.readable("testdata/grid.geo"), List.filled_by(36, net => "N{net}"))
  clearance = each(599, 600, 1014, 1015, 1600, 3000, 9000)
  for net in 0..36 {
    var expected = List<Net>()
    for other in 0..36 {
      (dx, dy) = (1000 * (net % 6 - other % 6), 1000 * (net / 6 - other / 6))
      if other != net and dx * dx + dy * dy <= (clearance + 400).pow(2) { expected.push(other) }
    }

    expect index.neighbours(net, 36, clearance).sorted() == expected
  }
}
