import random

const target = 25ms

type Bench { gauge: Gauge = Gauge(), elapsed: Duration = 0s }

fn Bench.now(self) -> MonotonicTime { MonotonicTime.distant_past() + @elapsed }

fn Bench.queueing(self) -> Duration { @gauge.queueing(@now(), 1s) else panic("there's no reading") }

// Gives the gauge a delay every 100 ms, and returns its highest reading. `delay_at` is given the
// time since the bench was made.
fn Bench.run(edit self, length: Duration, delay_at: fn(Duration) -> Duration) -> Duration {
  var highest = 0s
  for _ in 0..length / 100ms {
    @elapsed += 100ms
    @gauge.add(delay_at(@elapsed), @now())
    @gauge.tick(target)
    highest = max(highest, @queueing())
  }

  highest
}

test "queueing is the rise above the lowest delay" {
  var bench = Bench {}
  expect bench.run(1s, _ => 7ms) == 0s
  expect bench.run(1s, _ => 47ms) == 40ms
  expect bench.run(1s, _ => -3ms) == 0s
  expect bench.run(1s, _ => 7ms) == 10ms
}

test "one slow piece among quick ones isn't queueing" {
  var bench = Bench {}
  _ = bench.run(1s, _ => 0s)
  for delay in [90ms, 2ms, 80ms] { bench.gauge.add(delay, bench.now()) }
  bench.gauge.tick(target)
  expect bench.queueing() == 2ms
}

test "a silent sender has no reading" {
  var bench = Bench {}
  expect bench.gauge.queueing(bench.now(), 1s) is none
  _ = bench.run(1s, _ => 0s)
  expect bench.gauge.queueing(bench.now() + 1s, 1s) == 0s
  expect bench.gauge.queueing(bench.now() + 1001ms, 1s) is none
}

// A queue that never empties, and swings between 40 and 70 ms.
fn restless_queue(time: Duration) -> Duration { 40ms + 10ms * (time.seconds() % 4) }

test "the minimum is remembered for ten minutes" {
  var bench = Bench {}
  _ = bench.run(20s, _ => 0s)
  _ = bench.run(9m, restless_queue)
  expect bench.run(4s, restless_queue) == 70ms
  _ = bench.run(1m, restless_queue)
  expect bench.run(4s, restless_queue) == 30ms
}

fn drifted(time: Duration, millionths: Int) -> Duration { time * millionths / 1_000_000 }

// Up to half a millisecond, with no pattern that lines up with the spans.
fn jitter(time: Duration) -> Duration { (time.ms() / 100 * 7919 % 499) * 1us }

test "drift isn't taken for queueing, and doesn't hide any" {
  drift = each(-200, -50, 0, 50, 200)
  var bench = Bench {}
  expect bench.run(1m, time => drifted(time, drift) + jitter(time)) < 12ms
  expect bench.run(30m, time => drifted(time, drift) + jitter(time)) < 2ms

  // Over these five minutes, the clocks may move as far as the queue is long.
  _ = bench.run(5m, time => drifted(time, drift) + restless_queue(time))
  seen = bench.run(4s, time => drifted(time, drift) + restless_queue(time))
  expect (seen - 70ms).abs() < 3ms
}

// Up to `most`, and usually near half of that, so the lowest of each span differs from the next.
fn noise(edit rng: random.Rng, most: Duration) -> Duration {
  most * List.filled_by(4, _ => rng.below(1001)).sum() / 4000
}

test "drift on a noisy line isn't taken for a queue" {
  var bench = Bench {}, rng = random.new(u64(each(0..8)))
  _ = bench.run(10m, time => drifted(time, 200) + noise(edit rng, 20ms))
  expect bench.run(10m, time => drifted(time, 200) + noise(edit rng, 20ms)) <= 25ms
}

type CrystalDrift = Int where -200 <= it <= 200
type AnyDrift = Int where -100_000 <= it <= 100_000  // A time daemon can slew a clock by a tenth.
type NoiseMs = Int where 0 <= it <= 20

// Once it has had time to learn, the gauge is right about an empty line, and then about a queue.
// Past a crystal's drift, a span's lowest is just its first or last, so all its noise counts twice.
fn expect_true_readings(drift: Int, most_noise: Duration, seed: u64, learning: Duration) {
  var bench = Bench {}, rng = random.new(seed)
  error = if CrystalDrift.of(drift) is none { most_noise * 2 } else { most_noise * 5 / 4 }
  _ = bench.run(learning, time => drifted(time, drift) + noise(edit rng, most_noise))
  for (length, queue) in [(12m, 0s), (20s, 60ms)] {
    seen = bench.run(length, time => drifted(time, drift) + noise(edit rng, most_noise) + queue)
    expect queue - 1ms <= seen <= queue + error + 1ms
  }
}

test "any two crystals are soon allowed for" (drift: CrystalDrift, noise_ms: NoiseMs, seed: u64) {
  expect_true_readings(drift, 1ms * noise_ms, seed, learning: 3m)
}

test "any steady drift is allowed for in the end" (drift: AnyDrift, noise_ms: NoiseMs, seed: u64) {
  expect_true_readings(drift, 1ms * noise_ms, seed, learning: 11m)
}

test "a queue that builds by a millisecond a second isn't taken for drift" {
  var bench = Bench {}
  _ = bench.run(20s, _ => 0s)
  expect bench.run(100s, time => drifted(time - 20s, 1000)) == 100ms
}

test "a longer route counts as queueing at first, and is learned within 40 seconds" {
  (drift, step) = (each(-200, 0, 200), each(10ms, 80ms, 2s))
  var bench = Bench {}
  _ = bench.run(each(120s, 125s), time => drifted(time, drift) + jitter(time))

  _ = bench.run(25s, time => drifted(time, drift) + jitter(time) + step)
  expect (bench.queueing() - step).abs() < 2ms
  _ = bench.run(15s, time => drifted(time, drift) + jitter(time) + step)
  expect bench.run(5m, time => drifted(time, drift) + jitter(time) + step) < 2ms
}

// In each second, this many of the ten readings meet a burst.
fn bursts(time: Duration, tenths: Int) -> Duration {
  if time.ms() / 100 % 10 < tenths { 30ms } else { 0s }
}

test "a longer route is learned through bursts, which are still seen in full" {
  tenths = each(1, 4)
  var bench = Bench {}
  _ = bench.run(2m, time => bursts(time, tenths))
  expect bench.run(29s, time => 40ms + bursts(time, tenths)) == 70ms
  _ = bench.run(11s, time => 40ms + bursts(time, tenths))
  expect bench.run(1m, time => 40ms + bursts(time, tenths)) == 30ms
}

test "a queue that keeps touching one floor, but is mostly above it, isn't a longer route" {
  tenths = each(5, 9)
  var bench = Bench {}
  _ = bench.run(2m, _ => 0s)
  _ = bench.run(8m, time => 40ms + bursts(time, tenths))
  expect bench.run(1s, time => 40ms + bursts(time, tenths)) == 70ms
}

test "a shorter route is learned at once, and a queue on it is seen in full" {
  var bench = Bench {}
  _ = bench.run(2m, _ => 80ms)
  expect bench.run(1s, _ => 0s) == 0s
  expect bench.run(1s, _ => 30ms) == 30ms
}

test "a full queue that loses pieces isn't taken for a longer route" {
  var bench = Bench {}
  _ = bench.run(1m, _ => 0s)
  for _ in 0..60 {
    expect bench.run(5s, _ => 200ms) == 200ms
    bench.gauge.note_loss()
  }
}
