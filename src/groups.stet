// A test of one net against a merged group, and how a group is halved when it fails.

// A net's position in the net list.
pub type Net = Size

// The most nets that the fixture can merge into one group.
pub type MaxGroup = Int where it >= 1

// The fixture drives `net`, and the test fails if current reaches any net in `group`.
pub data Test { net: Net, group: List<Net> }

// Whether the test would notice a short between these two nets.
pub spec fn Test.covers(self, a: Net, b: Net) -> Bool {
  (@net == a and @group.has(b)) or (@net == b and @group.has(a))
}

// Whether the fixture can run this test on a board with `net_count` nets.
pub fn Test.fits(self, net_count: Size, max_group: MaxGroup) -> Bool {
  1 <= @group.size <= max_group
    and @net < net_count
    and @group.all(member => member < net_count and member != @net)
}

// Splits the group in two. If its size is odd, the second half gets the extra net.
pub fn Test.halves(self) -> (Test, Test) {
  proved require @group.size >= 2
  claim result.0.net == @net and result.1.net == @net
  claim result.0.group + result.1.group == @group
  claim result.0.group.size >= 1 and result.1.group.size >= 1
  claim -1 <= result.0.group.size - result.1.group.size <= 1

  // A short can't slip between the halves.
  claim every a: Net {
    every b: Net {
      @covers(a, b) == (result.0.covers(a, b) or result.1.covers(a, b))
    }
  }

  middle = @group.size / 2
  (Test { net: @net, group: @group[..middle] }, Test { net: @net, group: @group[middle..] })
}
