// The one place where a sender's time is read. It's only ever compared with that sender's first
// time, so a constant difference between the two machines' clocks cancels out here.
must not panic

// A stamp is a count of microseconds from any starting point, and may wrap around.
pub type SenderClock { first_stamp: u64, first_arrival: MonotonicTime }

pub fn SenderClock.new(first_stamp: u64, first_arrival: MonotonicTime) -> SenderClock {
  SenderClock { first_stamp, first_arrival }
}

// How much longer this piece took to arrive than the first one did. It can be negative.
pub fn SenderClock.delay(self, stamp: u64, arrival: MonotonicTime) -> Duration {
  (arrival - @first_arrival) - Int.wrap(stamp -% @first_stamp) * 1us
}

// The same clock, had it been set ahead.
pub spec fn SenderClock.shifted(self, offset: u64) -> SenderClock {
  SenderClock { first_stamp: @first_stamp +% offset, first_arrival: @first_arrival }
}

// Setting a sender's clock ahead or behind, by any amount, changes no delay.
pub proof fn offset_cancels(
  offset: u64,
  first_stamp: u64,
  first_arrival: MonotonicTime,
  stamp: u64,
  arrival: MonotonicTime,
) {
  claim SenderClock(first_stamp +% offset, first_arrival).delay(stamp +% offset, arrival)
    == SenderClock(first_stamp, first_arrival).delay(stamp, arrival)
}

test "a delay is measured against the first piece's, even if the stamps wrap around" (first: u64) {
  start = Clock.monotonic()
  for stamp in [first, u64.max_value() - 5] {
    clock = SenderClock(stamp, start)
    expect clock.delay(stamp +% 1_000_000, start + 1030ms) == 30ms
    expect clock.delay(stamp +% 1_000_000, start + 990ms) == -10ms
    expect clock.delay(stamp -% 1000, start + 1ms) == 2ms
  }
}
