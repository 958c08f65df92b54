type Bench { pacer: Pacer, now: MonotonicTime }

// The pacer has sent its offer, and a probe with sequence 0.
fn Bench.new() -> Bench {
  now = MonotonicTime.distant_past()
  var bench = Bench { pacer: Pacer(now, head_start: 0), now }
  expect bench.run(1ms) == [:offer, :probe(0)]
  bench
}

// Returns what's sent in that time.
fn Bench.run(edit self, length: Duration) -> List<Action> {
  end = @now + length
  var sent = List<Action>()
  while @now < end {
    action = @pacer.next(@now)
    if action is :wait(time) { @now = min(@now + time, end) } else { sent.push(action) }
  }

  sent
}

fn Bench.grant(
  edit self,
  seen: Sequence,
  pieces_a_second: Int,
  gaps: List<Gap> = [Gap { start: 0, end: 9999 }],
) {
  @pacer.follow(
    Grant { seen, share: pieces_a_second * piece_cost, probe_interval: 100ms, gaps },
    @now,
  )
}

fn indexes(actions: [Action]) -> List<PieceIndex> {
  actions.filter_map(action => if action is :piece(_, index) { index } else { none })
}

test "without a grant there are only offers and probes, which slow to one of each in two seconds" {
  var bench = Bench()
  sent = bench.run(1s)
  expect sent.count(action => action is :offer) == 2
  expect sent.count(action => action is :probe(_)) == 4 and sent.size == 6

  _ = bench.run(3s)
  later = bench.run(20s)
  expect later.count(action => action is :offer) == 10
  expect later.count(action => action is :probe(_)) == 10 and later.size == 20
}

test "pieces are spread out at the share, and stop when the grant lapses" {
  var bench = Bench()
  bench.grant(0, 100)
  expect indexes(bench.run(35ms)) == [0, 1, 2]
  expect indexes(bench.run(1m)).size == 96
}

test "a share of nothing stops the pieces, but not the probes" {
  var bench = Bench()
  bench.grant(0, 100)
  _ = bench.run(15ms)
  bench.grant(1, 0)
  expect bench.run(250ms) == [:probe(2), :probe(3)]
}

test "a piece is sent again only once the receiver has seen past it" {
  var bench = Bench()
  bench.grant(0, 100)
  expect indexes(bench.run(45ms)) == [0, 1, 2, 3]

  // The first was lost, the second has arrived, and the others are on their way.
  bench.grant(2, 100, [Gap { start: 0, end: 1 }, Gap { start: 2, end: 6 }])
  expect indexes(bench.run(100ms)) == [0, 4, 5]
}

test "a grant that's overtaken, too late or made up can't raise the rate" {
  var bench = Bench()
  _ = bench.run(200ms)
  bench.grant(2, 0)
  bench.grant(each(1, 2, 999), 100)
  expect indexes(bench.run(2s)).is_empty()
  bench.grant(3, 100)
  expect indexes(bench.run(2s)).is_empty()
}

test "a sender that was held up doesn't make up for it in a burst" {
  var bench = Bench()
  bench.grant(0, 1000)
  bench.now += 500ms
  expect indexes(bench.run(1us)).size == 5
}

test "after a refusal at any point, nothing is sent for two seconds" (share: u8, ms: u8) {
  var bench = Bench()
  bench.grant(0, share)
  _ = bench.run(10ms * ms)
  bench.pacer.offer_again(bench.now + 2s)
  expect bench.run(2s).is_empty()
  expect bench.run(1ms)[..] is [:offer, :probe(_)]
}

test "in a crowd, a sender probes as it's told, doesn't offer, and keeps to its share" (
  share: u16,
) {
  var bench = Bench(), sent = List<Action>()
  for _ in 0..300 {
    gaps: List<Gap> = [Gap { start: indexes(sent).size, end: 9999 }]
    seen = bench.pacer.next_sequence - 1
    bench.pacer.follow(Grant { seen, share: share / 8, probe_interval: 500ms, gaps }, bench.now)
    sent.append(bench.run(200ms))
  }

  expect not sent.has(:offer) and sent.count(action => action is :probe(_)) <= 120
  expect (indexes(sent).size - 60 * Int(share / 8) / piece_cost).abs() <= 1
}
