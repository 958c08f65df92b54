// Decides what a sender sends next, and when. It does no sending itself.
must only panic explicitly

import random
import /share/pieces { Gap, PieceIndex }
import /share/wire {
  Grant, ProbeInterval, Sequence, grant_lifetime, min_probe_interval, piece_cost,
}

const offer_interval = 500ms
const max_retry_interval = 2s

// After a late wake, this much of the share may be sent at once.
const max_burst = 4ms

pub type HeadStart = Int where 0 <= it < piece_cost
pub type Action = offer | piece(Sequence, PieceIndex) | probe(Sequence) | wait(Duration)

// A probe has no piece.
data Sent { sequence: Sequence, at: MonotonicTime, piece: PieceIndex? }
data Lease { seen: Sequence, share: Size, ends: MonotonicTime }

pub type Pacer {
  next_sequence: Sequence = 0,
  recent: Deque<Sent> = Deque(),       // What no grant has seen yet, oldest first.
  in_flight: Set<PieceIndex> = Set(),  // The pieces among those.
  wanted: List<Gap> = [],              // The next piece to try is at the start of the last gap.
  lease: Lease? = none,
  credit: F64 = 0.0,  // In bytes.
  credited_at: MonotonicTime,
  head_start: HeadStart,
  rng: random.Rng,
  probe_interval: Duration = min_probe_interval,
  offer_at: MonotonicTime,
  probe_at: MonotonicTime,
  sent_at: MonotonicTime,     // Of the latest piece or probe.
  overdue_at: MonotonicTime,  // From then on, the receiver isn't answering.
}
  claim every i, sent in @recent { sent.sequence == @next_sequence - @recent.size + i }

// `head_start` is in bytes, and should be random. Otherwise senders that start together, with equal
// shares, would each send a piece at the same moment, and make a queue on an empty line.
pub fn Pacer.new(now: MonotonicTime, head_start: HeadStart) -> Pacer {
  Pacer {
    credit: F64(head_start),
    credited_at: now,
    head_start,
    rng: random.new(u64(head_start)),
    offer_at: now,
    probe_at: now,
    sent_at: now,
    overdue_at: now,
  }
}

pub fn Pacer.follow(edit self, grant: Grant, now: MonotonicTime) {
  // **Leases.** The receiver counts on this when it gives a share to another sender. A grant is
  // obeyed for no more than its share, and until a second after the datagram that it has seen.
  claim @lease == old @lease
    or (@lease is some(lease)
      and lease.seen == grant.seen
      and lease.share <= grant.share
      and ((old @lease is some(earlier)
          and earlier.seen == lease.seen
          and earlier.ends == lease.ends)
        or any sent in old @recent {
          sent.sequence == grant.seen and lease.ends == sent.at + grant_lifetime
        }))

  // Even a grant that's too late to obey shows that the receiver still has the transfer.
  @probe_interval = spread(grant.probe_interval, @head_start)
  @overdue_at = now + grant_lifetime + @crowd_delay()
  @offer_at = @overdue_at
  @probe_at = @sent_at + @probe_interval

  @earn_credit(now)
  @lease = @lease_from(grant) else return
  @wanted = grant.gaps.reversed()
  while @recent.first() is some(first) and first.sequence <= grant.seen { @forget_oldest() }
}

// Returns none for a grant that was overtaken by a later one, or that has lapsed already.
fn Pacer.lease_from(self, grant: Grant) -> Lease? {
  // Two grants that have seen the same datagram may have come in either order.
  if @lease is some(lease) and lease.seen == grant.seen {
    return Lease { ..lease, share: min(lease.share, grant.share) }
  }

  oldest = try @recent.first()
  sent = try @recent.get(grant.seen - oldest.sequence)
  Lease { seen: grant.seen, share: grant.share, ends: sent.at + grant_lifetime }
}

// The receiver has ended the transfer, but may take it again.
pub fn Pacer.offer_again(edit self, at: MonotonicTime) {
  @lease = none
  @offer_at = at
  @probe_at = at
  @overdue_at = at
}

// The caller has to do what this returns, and then ask again.
pub fn Pacer.next(edit self, now: MonotonicTime) -> Action {
  // No piece goes without a share that's still in force.
  claim if result is :piece(_, _) {
    @lease is some(lease) and lease.share > 0 and now < lease.ends
  }

  claim @lease is none or @lease == old @lease

  // A lease is timed from what's recorded here, so that has to be when the datagram was sent.
  claim if result is :piece(sequence, _) | :probe(sequence) {
    @recent.last() is some(sent) and sent.sequence == sequence and sent.at == now
  }

  if @lease is some(lease) and now >= lease.ends { @lease = none }
  while @recent.first() is some(first) and now - first.at >= grant_lifetime { @forget_oldest() }
  @earn_credit(now)

  if now >= @offer_at {
    @offer_at = now + max(@quiet_time(now), offer_interval)
    return :offer
  }

  if @share() > 0 and @credit >= F64(piece_cost) and @take_wanted() is some(index) {
    @credit -= F64(piece_cost)
    if @is_crawling_in_crowd() { @redraw_head_start() }
    @in_flight.add(index)
    return :piece(@record(index, now), index)
  }

  if now >= @probe_at { return :probe(@record(none, now)) }
  :wait(min(min(@probe_at, @offer_at) - now, @time_until_piece()))
}

// The share that it's obeying, as of the last call of `next` or `follow`.
pub fn Pacer.share(self) -> Size { @lease?.share else 0 }

// How much longer than usual it's been told to wait between probes, and so for its grants.
pub fn Pacer.crowd_delay(self) -> Duration { @probe_interval - min_probe_interval }

// This doubles while there's no answer, since any number of other senders may be trying too.
fn Pacer.quiet_time(self, now: MonotonicTime) -> Duration {
  min(max(@probe_interval, now - @overdue_at), max_retry_interval)
}

// Each sender in a crowd waits up to a tenth longer, so that their probes don't stay in step.
fn spread(interval: ProbeInterval, head_start: HeadStart) -> Duration {
  interval + (interval - min_probe_interval) * head_start / piece_cost / 10
}

// Its pieces are so far apart that it probes between them.
fn Pacer.is_crawling_in_crowd(self) -> Bool {
  @crowd_delay() > 0s and @probe_interval * @share() < 1s * piece_cost
}

// A crawling crowd's grants sometimes lapse, and senders that stop and start together fall into
// step. So the next piece goes at a new random point of the time in which it's paid for.
fn Pacer.redraw_head_start(edit self) {
  head_start = @rng.below(piece_cost)
  @credit += F64(head_start - @head_start)
  @head_start = head_start
}

fn Pacer.earn_credit(edit self, now: MonotonicTime) {
  share = F64(@share())
  most = F64(piece_cost) + share * max_burst.float_seconds()
  @credit = min(@credit + share * (now - @credited_at).float_seconds(), most)
  @credited_at = now
}

fn Pacer.time_until_piece(self) -> Duration {
  if @share() == 0 or @wanted.is_empty() { return forever }
  seconds = (F64(piece_cost) - @credit) / F64(@share())
  (Duration.from_float_seconds(seconds) else panic("the share is at least 1")) + 1us
}

fn Pacer.take_wanted(edit self) -> PieceIndex? {
  loop {
    Gap { start, end } = try @wanted.pop()
    if start + 1 < end { @wanted.push(Gap { start: start + 1, end }) }
    if not @in_flight.has(start) { return start }
  }
}

fn Pacer.record(edit self, piece: PieceIndex?, now: MonotonicTime) -> Sequence {
  sequence = @next_sequence
  @next_sequence = Sequence.of(sequence + 1) else panic("no run sends 2^62 datagrams")
  @recent.push_back(Sent { sequence, at: now, piece })
  @sent_at = now
  @probe_at = now + @quiet_time(now)
  sequence
}

fn Pacer.forget_oldest(edit self) {
  if @recent.pop_front()?.piece is some(index) { @in_flight.swap_remove(index) }
}
