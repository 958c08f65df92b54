// Estimates queueing from one sender's delays, as how far they are above their recent minimum.
must only panic explicitly

// The minimum is kept for each span of time, so that old ones can be forgotten.
const span_length = 10s
const max_spans = 60

const reading_lifetime = 1s

// How fast the clocks move apart, in millionths. Two ordinary crystals stay within 200.
const max_drift = 250
const min_slopes = 3

type Drift = Int where -max_drift <= it <= max_drift

// A longer route keeps most delays this close to one level, for this many spans. A queue comes and
// goes. The other delays can be anything, since payments come in bursts on any route.
const steady_band = 5ms
const steady_spans = 3

data Sample { delay: Duration, at: MonotonicTime }

// `delays` has the quickest of each tick.
data Span { began: MonotonicTime, lowest: Sample, delays: List<Duration>, had_loss: Bool = false }

data Reading { queueing: Duration, at: MonotonicTime }

pub type Gauge {
  spans: List<Span> = [],  // The oldest is first.
  lowest_of_tick: Sample? = none,
  reading: Reading? = none,
  drift: Drift = 0,
}

pub fn Gauge.new() -> Gauge { Gauge {} }

// Only the quickest piece of each tick counts. A queue holds up every piece, so one that's slow by
// itself is just noise.
pub fn Gauge.add(edit self, delay: Duration, at: MonotonicTime) {
  if @lowest_of_tick is some(lowest) and lowest.delay <= delay { return }
  @lowest_of_tick = Sample { delay, at }
}

// Turns the delays since the last tick into a reading.
pub fn Gauge.tick(edit self) {
  sample = @lowest_of_tick.take() else return
  @remember(sample)
  @reading = Reading { queueing: sample.delay - @base(sample), at: sample.at }
}

// A queue that's full is as steady as a longer route, but it also loses pieces.
pub fn Gauge.note_loss(edit self) {
  if edit @spans.last() is some(span) { span.had_loss = true }
}

// Returns none if the sender hasn't been heard lately.
pub fn Gauge.queueing(self, now: MonotonicTime) -> Duration? {
  reading = try @reading
  if now - reading.at <= reading_lifetime { reading.queueing } else { none }
}

fn Gauge.remember(edit self, sample: Sample) {
  if edit @spans.last() is some(span) and sample.at - span.began < span_length {
    if sample.delay < span.lowest.delay { span.lowest = sample }
    span.delays.push(sample.delay)
    return
  }

  if measure_drift(@spans) is some(drift) { @drift = drift }
  if @has_longer_route() { @spans = copy @spans.last_items(steady_spans) }
  if @spans.size >= max_spans { _ = @spans.remove(0) }
  @spans.push(Span { began: sample.at, lowest: sample, delays: [sample.delay] })
}

// A shorter route needs no such test, since it sets a new minimum at once.
fn Gauge.has_longer_route(self) -> Bool {
  if @spans.size <= steady_spans { return false }
  level = @spans[@spans.size - 1].lowest
  is_steady = @spans.last_items(steady_spans).all(span => {
    not span.had_loss
      and span.is_mostly_level()
      and (span.lowest.delay_at(level.at, @drift) - level.delay).abs() <= steady_band
  })

  is_steady and level.delay - @base(level) > steady_band
}

fn Span.is_mostly_level(self) -> Bool {
  @delays.count(delay => delay - @lowest.delay <= steady_band) > @delays.size / 2
}

// The delay that this sample would have had on an empty line.
fn Gauge.base(self, sample: Sample) -> Duration {
  claim result <= sample.delay

  var base = sample.delay
  for span in @spans { base = min(base, span.lowest.delay_at(sample.at, @drift)) }
  base
}

// What this delay would measure at another time, if nothing changed but the clocks.
fn Sample.delay_at(self, time: MonotonicTime, drift: Drift) -> Duration {
  @delay + (time - @at) * drift / 1_000_000
}

// The median slope from each span's minimum to the next. A queue or a new route makes a slope that
// no clock could, and if half of them are like that, the spans say nothing about the drift.
fn measure_drift(spans: [Span]) -> Drift? {
  var slopes = List<Drift>(), pairs = 0
  for i in 1..spans.size {
    (earlier, later) = (spans[i - 1].lowest, spans[i].lowest)
    gap = later.at - earlier.at
    if gap < span_length / 2 { continue }  // Noise would swamp so short a slope.
    pairs += 1
    slope = (later.delay - earlier.delay) * 1_000_000 / gap
    if Drift.of(slope) is some(drift) { slopes.push(drift) }
  }

  if slopes.size < min_slopes or slopes.size <= pairs / 2 { return none }
  slopes.sort()
  slopes[slopes.size / 2]
}
