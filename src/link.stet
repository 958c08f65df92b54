// What one sender's pieces and probes show about the line: its queueing, and its losses.
must only panic explicitly

import /share/wire { Sequence }
import ./allowance { Target }
import ./gauge { Gauge }

// How many datagrams were sent, judging by their sequence, and how many arrived.
pub data Tally { sent: i128 = 0, arrived: i128 = 0 }

// A line with a short buffer drops pieces before its delay rises. A rare loss is just noise.
pub fn Tally.is_losing(self) -> Bool { @arrived < @sent - @sent / 50 }

pub type Link {
  gauge: Gauge,
  pub readonly latest: Sequence,
  latest_at_tick: Sequence,
  tallied: Sequence,                 // Everything up to this has been counted, as arrived or lost.
  untallied: Set<Sequence> = Set(),  // What has arrived since that one.
}

pub fn Link.new(first: Sequence, delay: Duration, now: MonotonicTime) -> Link {
  var gauge = Gauge()
  gauge.add(delay, now)
  Link { gauge, latest: first, latest_at_tick: first, tallied: first }
}

// Returns whether this is the newest datagram yet. Any other may be a copy, so its delay means
// nothing.
pub fn Link.hear(edit self, sequence: Sequence, delay: Duration, now: MonotonicTime) -> Bool {
  if sequence > @tallied { @untallied.add(sequence) }
  if sequence <= @latest { return false }
  @latest = sequence
  @gauge.add(delay, now)
  true
}

// Takes a reading, and returns a tally that's one tick behind. So a datagram that was overtaken has
// at least a whole tick in which to arrive, before it counts as lost.
pub fn Link.tick(edit self, target: Target) -> Tally {
  (last, heard) = (@latest_at_tick, @untallied.size)
  @untallied.retain(sequence => sequence > last)
  tally = Tally { sent: last - @tallied, arrived: heard - @untallied.size }
  @tallied = last
  @latest_at_tick = @latest

  @gauge.tick(target)
  if tally.is_losing() { @gauge.note_loss() }
  tally
}

pub fn Link.queueing(self, now: MonotonicTime, max_age: Duration) -> Duration? {
  @gauge.queueing(now, max_age)
}
