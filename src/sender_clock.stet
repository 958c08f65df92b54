// The one place where a sender's time is read. It's only ever compared with that sender's first
// time, so a constant difference between the two machines' clocks cancels out here.
must not panic

import /share/wire { TransferId }

// A stamp is a count of microseconds from any starting point, and may wrap around.
data First { stamp: u64, arrival: MonotonicTime }

pub type SenderClocks { firsts: Map<TransferId, First> = Map() }

pub fn SenderClocks.new() -> SenderClocks { SenderClocks {} }

// How much longer this datagram took to arrive than its sender's first one did. It can be negative.
pub fn SenderClocks.delay(
  edit self,
  id: TransferId,
  stamp: u64,
  arrival: MonotonicTime,
) -> Duration {
  first = @firsts.get_or_insert(id, First { stamp, arrival })
  (arrival - first.arrival) - Int.wrap(stamp -% first.stamp) * 1us
}

pub fn SenderClocks.forget(edit self, id: TransferId) { _ = @firsts.swap_remove(id) }

// How far ahead each sender's clock is set. Since stamps wrap, that covers one that's behind.
pub type Offsets = Map<TransferId, u64>

pub fn set_ahead(stamp: u64, id: TransferId, offsets: Offsets) -> u64 {
  stamp +% (offsets.get(id) else 0)
}

// These are the same clocks as `plain`, but for the offsets.
pub spec fn SenderClocks.is_ahead_of(self, plain: SenderClocks, offsets: Offsets) -> Bool {
  every id: TransferId {
    match plain.firsts.get(id) {
      some(first) => @firsts.get(id)
        == First { ..first, stamp: set_ahead(first.stamp, id, offsets) }
      none => not @firsts.has(id)
    }
  }
}

test "a delay is measured against the first piece's, even if the stamps wrap around" (first: u64) {
  start = Clock.monotonic()
  var clocks = SenderClocks()
  for i, stamp in [first, u64.max_value() - 5] {
    id = TransferId(u64(i))
    expect clocks.delay(id, stamp, start) == 0s
    expect clocks.delay(id, stamp +% 1_000_000, start + 1030ms) == 30ms
    expect clocks.delay(id, stamp +% 1_000_000, start + 990ms) == -10ms
    expect clocks.delay(id, stamp -% 1000, start + 1ms) == 2ms
    clocks.forget(id)
    expect clocks.delay(id, stamp, start + 1h) == 0s
  }
}
