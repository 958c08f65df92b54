const start = MonotonicTime.distant_past()
const target = 25ms

test "a gap in the sequence is a loss, unless it's rare or the datagram was only overtaken" {
  var link = Link(0, 0s, start)
  for sequence in [1, 3, 2] { _ = link.hear(sequence, 0s, start) }
  expect not link.tick(target).is_losing()

  _ = link.hear(5, 0s, start)
  expect link.tick(target) == Tally { sent: 3, arrived: 3 }
  expect link.tick(target) == Tally { sent: 2, arrived: 1 }
  expect Tally { sent: 2, arrived: 1 }.is_losing()
  expect not Tally { sent: 100, arrived: 98 }.is_losing()
}

// Returns the sum of the tallies, once the last is in. Each list is what arrives in one tick.
fn tally_of(ticks: [List<Sequence>]) -> Tally {
  var link = Link(0, 0s, start), all = Tally {}
  for arrivals in ticks + [[]] {
    for sequence in arrivals { _ = link.hear(sequence, 0s, start) }
    tally = link.tick(target)
    all = Tally { sent: all.sent + tally.sent, arrived: all.arrived + tally.arrived }
  }

  all
}

test "a datagram that's overtaken has until the next tick, and a copy makes up for no loss" {
  expect tally_of([[1, 3], [2, 4]]) == Tally { sent: 4, arrived: 4 }
  expect tally_of([[1, 3], [4], [2]]) == Tally { sent: 4, arrived: 3 }
  expect tally_of([[0, 1, 1, 3], [3, 4], [4]]) == Tally { sent: 4, arrived: 3 }
  expect tally_of([[1 << 62]]) == Tally { sent: 1 << 62, arrived: 1 }
}

type Early = Int where 0 <= it <= 12

test "a datagram has arrived if it's here by the tick after any later one" (ticks: [List<Early>]) {
  arrivals: List<List<Sequence>> = ticks.map(tick => tick.map(sequence => sequence))
  sent = arrivals.flat_map(tick => tick).max() else 0
  in_time = List.filled_by(sent, i => i + 1).count(sequence => {
    passed = arrivals.find_where(tick => tick.any(other => other >= sequence)) else panic("sent")
    arrivals.first_items(passed + 2).any(tick => tick.has(sequence))
  })

  expect tally_of(arrivals) == Tally { sent, arrived: in_time }
}

test "an old datagram that's played again isn't queueing" {
  var link = Link(0, 0s, start)
  _ = link.tick(target)
  expect link.hear(1, 30ms, start + 31ms)
  _ = link.tick(target)
  expect not link.hear(1, 899ms, start + 900ms)
  _ = link.tick(target)
  expect link.queueing(start + 900ms, 1s) == 30ms
}

test "a steady rise in the delay is a full queue if datagrams are lost, and otherwise a new route" {
  (stride, queueing) = each((2, 200ms), (1, 0s))
  var link = Link(0, 0s, start)
  _ = link.tick(target)
  for tenths in 1..=600 {
    _ = link.hear(tenths * stride, 200ms, start + 100ms * tenths)
    _ = link.tick(target)
  }

  expect link.queueing(start + 1m, 1s) == queueing
}
