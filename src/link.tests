const start = MonotonicTime.distant_past()

// The sender sends one datagram each millisecond.
fn mark(sequence: Sequence) -> Mark { Mark { sequence, stamp: u64(sequence * 1000) } }

test "a gap in the sequence is a loss, unless it's rare or the datagram was only overtaken" {
  var link = Link(mark(0), start)
  for sequence in [1, 3, 2] { _ = link.hear(mark(sequence), start) }
  expect not link.tick().is_losing()

  _ = link.hear(mark(5), start)
  expect link.tick() == Tally { sent: 2, arrived: 1 }
  expect Tally { sent: 2, arrived: 1 }.is_losing()
  expect not Tally { sent: 100, arrived: 98 }.is_losing()
}

test "an old datagram that's played again isn't queueing" {
  var link = Link(mark(0), start)
  _ = link.tick()
  expect link.hear(mark(1), start + 31ms)
  _ = link.tick()
  expect not link.hear(mark(1), start + 900ms)
  _ = link.tick()
  expect link.queueing(start + 900ms) == 30ms
}
