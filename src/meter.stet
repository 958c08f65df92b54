// Measures a rate, giving the most weight to what happened lately.
must only panic explicitly

import ./allowance { Rate }

// What happened `memory` ago counts for about a third as much as what's happening now.
pub type Meter { memory: Duration, bytes: F64 = 0.0, seconds: F64 = 0.0 }

pub fn Meter.new(memory: Duration) -> Meter { Meter { memory } }

pub fn Meter.add(edit self, bytes: Int) { @bytes += F64(bytes) }

pub fn Meter.tick(edit self, elapsed: Duration) {
  fade = (-elapsed.float_seconds() / @memory.float_seconds()).exp()
  @bytes *= fade
  @seconds = (@seconds + elapsed.float_seconds()) * fade
}

pub fn Meter.rate(self) -> Rate {
  if @seconds > 0.0 {
    (@bytes / @seconds).round().to_int_clamped(0, allowance.max_rate)
  } else {
    0
  }
}

test "a steady rate is right from the first tick, and an old one fades" {
  var meter = Meter(1s)
  expect meter.rate() == 0
  for _ in 0..100 {
    meter.add(500)
    meter.tick(50ms)
    expect meter.rate() == 10_000
  }

  for _ in 0..100 { meter.tick(50ms) }
  expect meter.rate() < 100
}
