// Estimates queueing from one sender's delays, as how far they are above their recent minimum.
must only panic explicitly

import ./allowance { Target }

// The minimum is kept for each span of time, so that old ones can be forgotten.
const span_length = 10s
const max_spans = 60

// How fast the clocks move apart, in millionths.
type Drift = Int

const max_crystal_drift = 250  // Two ordinary crystals stay within 200.
const min_steps = 3
const outlier_ratio = 8  // Noise alone is hardly ever this many times its median.

// A longer route keeps the minimum this close to one level, for this many spans. A queue comes and
// goes.
const steady_band = 5ms
const steady_spans = 3

data Sample { delay: Duration, at: MonotonicTime }

// `delays` has the quickest of each tick. An old route's span only serves to measure the drift.
data Span {
  began: MonotonicTime,
  lowest: Sample,
  delays: List<Duration>,
  had_loss: Bool = false,
  is_old_route: Bool = false,
}

data Reading { queueing: Duration, at: MonotonicTime }

pub type Gauge {
  spans: List<Span> = [],  // The oldest is first.
  lowest_of_tick: Sample? = none,
  reading: Reading? = none,
  drift: Drift = 0,
}

pub fn Gauge.new() -> Gauge { Gauge {} }

// Only the quickest piece of each tick counts. A queue holds up every piece, so one that's slow by
// itself is just noise.
pub fn Gauge.add(edit self, delay: Duration, at: MonotonicTime) {
  if @lowest_of_tick is some(lowest) and lowest.delay <= delay { return }
  @lowest_of_tick = Sample { delay, at }
}

// Turns the delays since the last tick into a reading.
pub fn Gauge.tick(edit self, target: Target) {
  sample = @lowest_of_tick.take() else return
  @remember(sample, target)
  @reading = Reading { queueing: sample.delay - @base(sample), at: sample.at }
}

// A queue that's full is as steady as a longer route, but it also loses pieces.
pub fn Gauge.note_loss(edit self) {
  if edit @spans.last() is some(span) { span.had_loss = true }
}

// Returns none if the sender hasn't been heard within `max_age`.
pub fn Gauge.queueing(self, now: MonotonicTime, max_age: Duration) -> Duration? {
  reading = try @reading
  if now - reading.at <= max_age { reading.queueing } else { none }
}

fn Gauge.remember(edit self, sample: Sample, target: Target) {
  if edit @spans.last() is some(span) and sample.at - span.began < span_length {
    if sample.delay < span.lowest.delay { span.lowest = sample }
    span.delays.push(sample.delay)
    return
  }

  if measure_drift(@spans) is some(drift) and @believes(drift) { @drift = drift }
  if @has_longer_route(target) {
    for edit span in @spans[..@spans.size - steady_spans] { span.is_old_route = true }
  }

  if @spans.size >= max_spans { _ = @spans.remove(0) }
  @spans.push(Span { began: sample.at, lowest: sample, delays: [sample.delay] })
}

// A slope that's too steep for a crystal is taken for a queue at first. Once the spans go back as
// far as they can, it's taken for a clock, or one bad clock would stop the archives for good.
fn Gauge.believes(self, drift: Drift) -> Bool {
  -max_crystal_drift <= drift <= max_crystal_drift or @spans.size >= max_spans
}

// A shorter route needs no such test, since it sets a new minimum at once.
fn Gauge.has_longer_route(self, target: Target) -> Bool {
  if @spans.size <= steady_spans { return false }
  level = @spans[@spans.size - 1].lowest
  is_steady = @spans.last_items(steady_spans).all(span => {
    not span.had_loss
      and span.is_mostly_level(target)
      and (span.lowest.delay_at(level.at, @drift) - level.delay).abs() <= steady_band
  })

  is_steady and level.delay - @base(level) > target / 5  // Less doesn't slow the archives.
}

// This allows for as much jitter as the target does. The other delays can be anything, since
// payments come in bursts on any route.
fn Span.is_mostly_level(self, target: Target) -> Bool {
  @delays.count(delay => delay - @lowest.delay <= target / 2) > @delays.size / 2
}

// The delay that this sample would have had on an empty line.
fn Gauge.base(self, sample: Sample) -> Duration {
  claim result <= sample.delay

  var base = sample.delay
  for span in @spans {
    if not span.is_old_route { base = min(base, span.lowest.delay_at(sample.at, @drift)) }
  }

  base
}

// What this delay would measure at another time, if nothing changed but the clocks.
fn Sample.delay_at(self, time: MonotonicTime, drift: Drift) -> Duration {
  @delay + (time - @at) * drift / 1_000_000
}

// From one span's minimum to the next.
data Step { rise: Duration, length: Duration }

fn Step.slope(self) -> Drift {
  if @length <= 0s { panic("each span is later than the last") }
  @rise * 1_000_000 / @length
}

fn Step.distance_from(self, drift: Drift) -> Duration {
  (@rise - @length * drift / 1_000_000).abs()
}

// The slope of all the steps together, so that the noise in each minimum cancels out. A step that's
// unusually far from the median slope is a queue or a new route, and is left out.
fn measure_drift(spans: [Span]) -> Drift? {
  var steps = List<Step>()
  for i in 1..spans.size {
    (earlier, later) = (spans[i - 1].lowest, spans[i].lowest)
    steps.push(Step { rise: later.delay - earlier.delay, length: later.at - earlier.at })
  }

  rough = try median(steps.map(step => step.slope()))
  noise = try median(steps.map(step => step.distance_from(rough)))
  if noise > steady_band { return none }  // Most are queues, which say nothing about the drift.
  usual = steps.filter(step => step.distance_from(rough) <= noise * outlier_ratio)
  if usual.size < min_steps { return none }
  Step { rise: usual.sum(step => step.rise), length: usual.sum(step => step.length) }.slope()
}

fn median<T: Ordered + Copy>(values: [T]) -> T? { values.sorted().get(values.size / 2) }
