// One archive on its way in. Its pieces wait here until they're taken to be written.
must only panic explicitly

import /share/archive { Archive, ByteCount }
import /share/pieces { Missing }
import /share/wire { Grant, Piece, Sequence }
import ./allowance { Policy, Rate, Target }
import ./cadence { Cadence, Told }
import ./carryover { Stage }
import ./forecast { Pace }
import ./link { Link, Tally }
import ./meter { Meter }
import ./shares { Request }
import ./standing { Standing }
import ./terms { Terms }

// An archive aims to be done this long before its target, which leaves time to check it.
const target_margin = 10s

// Once `pieces` and all that were taken earlier are written, the first `unbroken` bytes of the
// archive are complete. `yielded` is the time spent yielding since the transfer began.
pub data Arrivals {
  pieces: List<Piece>,
  unbroken: ByteCount,
  yielded: Duration,
  is_abandoned: Bool,
}

pub type Transfer {
  pub readonly archive: Archive,
  began: MonotonicTime,               // Or was last resumed.
  pub readonly terms: Terms? = none,  // None until the catalog has the archive.
  due: MonotonicTime,
  pub readonly heard_at: MonotonicTime,
  link: Link? = none,                    // None until the first piece or probe.
  missing: Missing = Missing.nothing(),  // Nothing is asked for until `open`.
  pub readonly stage: Stage = :offered,
  waiting: List<Piece> = [],
  being_written: Size = 0,
  arriving: Meter = Meter(400ms),
  progress: Meter = Meter(20s),
  yielded: Duration = 0s,
  told: Told? = none,
}

pub fn Transfer.new(take archive: Archive, now: MonotonicTime) -> Transfer {
  Transfer { archive, began: now, due: now, heard_at: now }
}

// `date` and `now` are the same instant. A target is timed by the steady clock from when it's first
// seen here, so setting the server's date doesn't change what a running transfer needs.
pub fn Transfer.follow(edit self, terms: Terms, date: Moment, now: MonotonicTime) {
  if @terms?.due != terms.due { @due = now + (terms.due - date) }
  if @is_paused() and not terms.is_paused { @began = now }
  @terms = terms
}

pub fn Transfer.is_paused(self) -> Bool { @terms is some(terms) and terms.is_paused }

// Starts asking for pieces, once the disk is ready for them.
pub fn Transfer.open(edit self, take missing: Missing, policy: Policy) {
  @stage.open(missing.bytes(@archive.size), policy.line_rate)
  @missing = missing
}

fn Transfer.wants_share(self) -> Bool { not @is_paused() and not @missing.is_empty() }

pub fn Transfer.hear(edit self, sequence: Sequence, delay: Duration, now: MonotonicTime) {
  if edit @link is some(link) {
    if not link.hear(sequence, delay, now) { return }
  } else {
    @link = Link(sequence, delay, now)
  }

  @heard_at = now
}

pub fn Transfer.is_abandoned(self, now: MonotonicTime) -> Bool {
  now - @heard_at > wire.silence_limit
}

// Keeps a piece only if it's missing and has the right size. Returns whether it was the last one.
pub fn Transfer.accept(edit self, take piece: Piece) -> Bool {
  @arriving.add(wire.piece_cost)
  if pieces.size_of(piece.index, @archive.size) != piece.bytes.size { return false }
  if not @missing.fill(piece.index) { return false }
  @progress.add(piece.bytes.size)
  @waiting.push(piece)
  @missing.is_empty()
}

// The pieces that were taken last time have to have been written.
pub fn Transfer.take_arrivals(edit self, now: MonotonicTime) -> Arrivals {
  @being_written = @waiting.size
  Arrivals {
    pieces: replace(edit @waiting, []),
    unbroken: @missing.unbroken_bytes(@archive.size),
    yielded: @yielded,
    is_abandoned: @is_abandoned(now),
  }
}

// How many pieces are only in memory.
pub fn Transfer.backlog(self) -> Int { @waiting.size + @being_written }

// `was_yielding` is about the time that has elapsed since the last tick.
pub fn Transfer.tick(edit self, elapsed: Duration, was_yielding: Bool, target: Target) -> Tally {
  // All the senders' tallies can be added up without overflow.
  claim -(1 << 62) <= result.sent <= 1 << 62 and -(1 << 62) <= result.arrived <= 1 << 62

  @arriving.tick(elapsed)
  if not @is_paused() {
    @progress.tick(elapsed)
    if was_yielding and not @missing.is_empty() { @yielded += elapsed }
  }

  if edit @link is some(link) { link.tick(target) } else { Tally {} }
}

pub fn Transfer.queueing(self, now: MonotonicTime, max_age: Duration) -> Duration? {
  (try @link).queueing(now, max_age)
}

pub fn Transfer.is_heard(self, cadence: Cadence, now: MonotonicTime) -> Bool {
  @queueing(now, cadence.heard_for()) is not none
}

pub fn Transfer.pace(self, now: MonotonicTime) -> Pace {
  if @is_paused() { :starting } else { Pace.after(now - @began, @progress.rate()) }
}

// Call this at each tick at which the sender is being heard. It returns true once at most.
pub fn Transfer.take_up(edit self, remembered: Rate?, now: MonotonicTime) -> Bool {
  // **Batches.** With nothing remembered, a new transfer starts afresh, and stays so.
  claim if old @stage is :offered | :opened and remembered is none {
    @stage is :offered_afresh | :afresh
  }

  claim if old @stage is not :offered | :opened { @stage == old @stage }
  claim result == (old @stage is :offered | :opened and @stage is :took_up(_, _))
  claim if result {
    remembered is not none
      and not @is_paused()
      and not @missing.is_empty()
      and old @stage is not :small
  }

  @stage.decide(remembered, @wants_share(), now)
}

// A sender may have twice what it has lately used, and a little more to get started on.
pub fn Transfer.usable(self, policy: Policy, now: MonotonicTime) -> Rate {
  claim if @stage is not :took_up(_, _) { result <= 2 * @arriving.rate() + policy.line_rate / 64 }

  if not @wants_share() { return 0 }
  shown = min(2 * @arriving.rate() + 4 * policy.step(), policy.line_rate)
  max(shown, @stage.trusted_rate(now))
}

// It needs a quarter more than would just meet its target, since the line will sometimes be busy.
pub fn Transfer.request(self, policy: Policy, now: MonotonicTime) -> Request {
  standing = @standing(now)
  if @missing.is_empty() { return Request { needed: 0, usable: 0, standing } }
  seconds_left = max((@due - now - target_margin).seconds(), 1)
  needed = (@missing.count() * wire.piece_cost * 5 / 4).ceil_div(seconds_left)
  Request { needed: min(needed, policy.line_rate), usable: @usable(policy, now), standing }
}

fn Transfer.standing(self, now: MonotonicTime) -> Standing {
  bytes_left = ByteCount.of(@missing.bytes(@archive.size)) else panic("the gaps are in the archive")
  Standing {
    rank: @terms?.rank else :normal,
    bytes_left,
    time_left: @due - now,
    name: @archive.name,
  }
}

// Only a sender that has been heard can be granted anything.
pub fn Transfer.grant(self, share: Rate, cadence: Cadence) -> Grant {
  claim result.share == share

  link = @link else panic("the sender has been heard")
  Grant {
    seen: link.latest,
    share,
    probe_interval: cadence.probe_interval,
    gaps: @missing.gaps.first_items(wire.max_grant_gaps),
  }
}

// Returns whether this grant is to be sent.
pub fn Transfer.tell(edit self, grant: Grant, cadence: Cadence, now: MonotonicTime) -> Bool {
  if @told is some(last) and not cadence.is_worth_sending(grant, last, now) { return false }
  @told = Told { grant, at: now }
  true
}
