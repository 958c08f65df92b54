// What one sender's pieces and probes show about the line: its queueing, and its losses.
must only panic explicitly

import /share/wire { Mark, Sequence }
import ./gauge { Gauge }
import ./sender_clock { SenderClock }

// How many datagrams were sent, judging by their sequence, and how many arrived.
pub data Tally { sent: i128 = 0, arrived: i128 = 0 }

// A line with a short buffer drops pieces before its delay rises. A rare loss is just noise.
pub fn Tally.is_losing(self) -> Bool { @arrived < @sent - @sent / 50 }

pub type Link {
  clock: SenderClock,
  gauge: Gauge,
  pub readonly latest: Sequence,
  latest_at_tick: Sequence,
  tallied: Sequence,                 // Everything up to this has been counted, as arrived or lost.
  untallied: Set<Sequence> = Set(),  // What has arrived since that one.
}

pub fn Link.new(first: Mark, now: MonotonicTime) -> Link {
  var gauge = Gauge()
  gauge.add(0s, now)
  Link {
    clock: SenderClock(first.stamp, now),
    gauge,
    latest: first.sequence,
    latest_at_tick: first.sequence,
    tallied: first.sequence,
  }
}

// Returns whether this is the newest datagram yet. Any other may be a copy, so its delay means
// nothing.
pub fn Link.hear(edit self, mark: Mark, now: MonotonicTime) -> Bool {
  if mark.sequence > @tallied { @untallied.add(mark.sequence) }
  if mark.sequence <= @latest { return false }
  @latest = mark.sequence
  @gauge.add(@clock.delay(mark.stamp, now), now)
  true
}

// Takes a reading, and returns a tally that's one tick behind. So a datagram that was overtaken has
// at least a whole tick in which to arrive, before it counts as lost.
pub fn Link.tick(edit self) -> Tally {
  (last, heard) = (@latest_at_tick, @untallied.size)
  @untallied.retain(sequence => sequence > last)
  tally = Tally { sent: last - @tallied, arrived: heard - @untallied.size }
  @tallied = last
  @latest_at_tick = @latest

  @gauge.tick()
  if tally.is_losing() { @gauge.note_loss() }
  tally
}

pub fn Link.queueing(self, now: MonotonicTime) -> Duration? { @gauge.queueing(now) }

// ## The difference between the clocks

pub type Event = heard(Mark, MonotonicTime) | ticked(MonotonicTime)

// **Clocks.** Two links hear the same datagrams at the same times, but one sender's clock is ahead
// by `offset`. Whatever happens, everything that the links report is the same.
pub fn offset_changes_nothing(
  offset: u64,
  first: Mark,
  start: MonotonicTime,
  events: [Event],
) -> Bool {
  claim result

  var plain = Link(first, start)
  var ahead = Link(Mark { ..first, stamp: first.stamp +% offset }, start)
  for event in events {
    invariant identical(ahead, Link { ..plain, clock: plain.clock.shifted(offset) })

    is_same = match event {
      :heard(mark, now) =>
        plain.hear(mark, now) == ahead.hear(Mark { ..mark, stamp: mark.stamp +% offset }, now)
      :ticked(now) => plain.tick() == ahead.tick() and plain.queueing(now) == ahead.queueing(now)
    }

    if not is_same or plain.latest != ahead.latest { return false }
  }

  true
}
