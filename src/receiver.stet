// All the transfers on the line, and the allowance that they share. Nothing here waits or uses a
// port, so a test can run it against a simulated line.
must only panic explicitly

import /share/archive { Archive, Name }
import /share/pieces { Missing }
import /share/wire { Grant, Mark, Piece, TransferId }
import ./allowance { Allowance, Conditions, Policy, Rate, Target }
import ./cadence { Cadence }
import ./carryover { Carryover, PastTotal }
import ./forecast { Pace }
import ./link { Tally }
import ./outstanding { Outstanding }
import ./sender_clock { Offsets, SenderClocks, set_ahead }
import ./shares { max_senders }
import ./terms { Terms }
import ./transfer { Arrivals, Transfer }

// About 128 MiB of pieces may wait for the disk.
const default_max_backlog = 116_000

pub data Granted { transfer: TransferId, grant: Grant }

spec fn Granted.respects_pause(self, transfers: Map<TransferId, Transfer>) -> Bool {
  @grant.share == 0 or transfers.get(@transfer)?.terms?.is_paused != true
}

pub type Receiver {
  pub readonly allowance: Allowance,
  pub readonly grants: List<Granted> = [],  // From the latest tick.
  pub readonly seen: Conditions = Conditions { queueing: none },
  pub readonly yielded: Duration = 0s,
  recipients: Set<TransferId> = Set(),  // Whose `grants` are to be sent.
  transfers: Map<TransferId, Transfer> = Map(),
  drops: Map<Name, MonotonicTime> = Map(),  // When each that's under way began.
  clocks: SenderClocks = SenderClocks(),    // No other field holds a sender's time.
  outstanding: Outstanding = Outstanding(),
  carryover: Carryover = Carryover(),
  ticked_at: MonotonicTime,
  max_backlog: Size,
}
  // **Shares.** What's granted never adds up to more than the total.
  claim @grants.sum(granted => granted.grant.share) <= @allowance.total
  claim @transfers.size + @drops.size <= max_senders

  // Nor does what senders may still be obeying, as Period says. Every grant is counted there, and
  // none is forgotten early, even when its transfer is removed.
  claim every granted in @grants { @outstanding.counts(granted.transfer, granted.grant.share) }
  claim every method {
    identical(@outstanding, old @outstanding)
      or @outstanding.follows(old @outstanding, @allowance.total, @ticked_at)
  }

  // **Yielding.** Nothing makes the total grow, unless queueing is measured and within the target.
  claim every method {
    if @allowance.total > old @allowance.total {
      @seen.queueing is some(queueing) and queueing <= @allowance.policy.target
    }
  }

  // **Batches.** A total is only ever remembered from a time when it was the total.
  claim every past: PastTotal {
    if @carryover.holds(past) { past.total <= @allowance.policy.line_rate }
  }

  claim every method {
    every past: PastTotal {
      if @carryover.holds(past) and not (old @carryover).holds(past) {
        past.total == @allowance.total
      }
    }
  }

pub fn Receiver.new(
  policy: Policy,
  now: MonotonicTime,
  max_backlog: Size = default_max_backlog,
) -> Receiver {
  Receiver { allowance: Allowance(policy), ticked_at: now, max_backlog }
}

// The server's tasks share one Receiver through this.
pub shared port SharedReceiver = Receiver {
  admit,
  is_live,
  heard_at,
  follow,
  open,
  hear,
  take_arrivals,
  note_stored,
  remove,
  begin_drop,
  end_drop,
  tick,
  latest_grants,
  overview,
}

pub fn Receiver.latest_grants(self) -> List<Granted> {
  @grants.filter(granted => @recipients.has(granted.transfer))
}

fn Receiver.cadence(self) -> Cadence {
  Cadence(@places_taken(), @allowance.policy.line_rate, @allowance.total)
}

// Each transfer and each drop takes a place.
fn Receiver.places_taken(self) -> Int { @transfers.size + @drops.size }

// Only one transfer or drop at a time may have a name, since it has the use of that name's files.
fn Receiver.has_place_for(self, name: Name) -> Bool {
  @places_taken() < max_senders
    and not @drops.has(name)
    and not @transfers.any((_, transfer) => transfer.archive.name == name)
}

// ## A transfer's life

pub type Admission = started | repeated | busy

pub fn Receiver.admit(
  edit self,
  id: TransferId,
  archive: Archive,
  now: MonotonicTime,
) -> Admission {
  if @transfers.has(id) { return :repeated }
  if not @has_place_for(archive.name) { return :busy }
  @transfers[id] = Transfer(archive, now)
  :started
}

// Silence ends a transfer at once, though it keeps its name until the disk has finished with it.
pub fn Receiver.is_live(self, id: TransferId, now: MonotonicTime) -> Bool {
  @transfers.get(id) is some(transfer) and not transfer.is_abandoned(now)
}

pub fn Receiver.heard_at(self, id: TransferId) -> MonotonicTime {
  @transfers.get(id)?.heard_at else panic("a transfer is asked about before it's removed")
}

// An archive may have no transfer. Its next one is then given the terms before it's opened.
pub fn Receiver.follow(edit self, name: Name, terms: Terms, date: Moment, now: MonotonicTime) {
  claim every _, transfer in @transfers {
    if transfer.archive.name == name { transfer.terms == terms }
  }

  id = follow_named(edit @transfers, name, terms, date, now) else return
  if terms.is_paused { @grants = @grants.filter(granted => granted.transfer != id) }
}

// Returns the transfer that has that name.
fn follow_named(
  edit transfers: Map<TransferId, Transfer>,
  name: Name,
  terms: Terms,
  date: Moment,
  now: MonotonicTime,
) -> TransferId? {
  claim transfers.size == old transfers.size
  claim every _, transfer in transfers {
    if transfer.archive.name == name { transfer.terms == terms }
  }

  var named: TransferId? = none
  for id, edit transfer in transfers {
    if transfer.archive.name != name { continue }
    transfer.follow(terms, date, now)
    named = id
  }

  named
}

pub fn Receiver.open(edit self, id: TransferId, take missing: Missing) {
  edit transfer = @transfers.get(id) else panic("a transfer is opened before it's removed")
  transfer.open(missing, @allowance.policy)
}

// A probe has no piece. While the disk is behind, pieces are dropped, and asked for again later.
pub fn Receiver.hear(
  edit self,
  id: TransferId,
  mark: Mark,
  take piece: Piece?,
  now: MonotonicTime,
) {
  // **Stamps.** No sender's stamp, sequence or piece can crash the server as it's heard.
  claim never panics

  // A total that may be remembered is dated by the piece's arrival.
  claim every past: PastTotal {
    if @carryover.holds(past) and not (old @carryover).holds(past) { past.at == now }
  }

  // A small transfer has no total to leave.
  claim if (old @transfers).get(id)?.stage == :small { identical(@carryover, old @carryover) }

  edit transfer = @transfers.get(id) else return
  if transfer.is_abandoned(now) { return }
  transfer.hear(mark.sequence, @clocks.delay(id, mark.stamp, now), now)
  if @seen.is_disk_behind { return }
  if take piece is some(arrived) and transfer.accept(arrived) {
    @carryover.note_last_piece(id, transfer.stage, PastTotal { total: @allowance.total, at: now })
  }
}

pub fn Receiver.take_arrivals(edit self, id: TransferId, now: MonotonicTime) -> Arrivals {
  edit transfer = @transfers.get(id) else panic("a transfer is written before it's removed")
  transfer.take_arrivals(now)
}

// Call this before the transfer is removed.
pub fn Receiver.note_stored(edit self, id: TransferId) { @carryover.note_stored(id) }

pub fn Receiver.remove(edit self, id: TransferId) {
  _ = @transfers.swap_remove(id)
  @clocks.forget(id)
  @carryover.forget(id)
}

// ## For operators

// Returns false if there's no place for it, or its name is in use.
pub fn Receiver.begin_drop(edit self, name: Name, now: MonotonicTime) -> Bool {
  if not @has_place_for(name) { return false }
  @drops[name] = now
  true
}

pub fn Receiver.end_drop(edit self, name: Name) { _ = @drops.swap_remove(name) }

pub data Sending { share: Size, pace: Pace }

pub data Overview {
  allowance: Allowance,
  queueing: Duration?,
  yielded: Duration,
  sending: Map<Name, Sending>,
}

pub fn Receiver.overview(self, now: MonotonicTime) -> Overview {
  var sending = Map<Name, Sending>()
  for id, transfer in @transfers {
    share = @grants.first_where(granted => granted.transfer == id)?.grant.share else 0
    sending[transfer.archive.name] = Sending { share, pace: transfer.pace(now) }
  }

  for name, began in @drops {
    sending[name] = Sending { share: 0, pace: Pace.after(now - began, 0) }
  }

  Overview { allowance: @allowance, queueing: @seen.queueing, yielded: @yielded, sending }
}

// ## Each tick

// Measures the line, adjusts the total, and divides it into new `grants`.
pub fn Receiver.tick(edit self, now: MonotonicTime) {
  // Queueing on any one sender's link is enough, whatever the archives' targets are.
  claim every _, transfer in @transfers {
    if transfer.queueing(now, @cadence().heard_for()) is some(queueing)
        and queueing > @allowance.policy.target {
      @allowance.total <= old @allowance.total
    }
  }

  claim every _, transfer in @transfers {
    if transfer.queueing(now, @cadence().fresh_for()) is some(queueing)
        and queueing > @allowance.policy.target {
      8 * @allowance.total <= 7 * old @allowance.total
    }
  }

  // Short of a crowd, a reading goes on cutting for a second. The limit is PROTOCOL.md's, and owes
  // nothing to Cadence: ten probes a second from each sender fit in a sixtieth of the line.
  claim if 60 * 10 * 105 * (@transfers.size + @drops.size) <= @allowance.policy.line_rate {
    every _, transfer in @transfers {
      if transfer.queueing(now, 1s) is some(queueing) and queueing > @allowance.policy.target {
        8 * @allowance.total <= 7 * old @allowance.total
      }
    }
  }

  // **Batches.** The total grows by more than a step only to one that's remembered from the last
  // ten seconds.
  claim @allowance.total <= old @allowance.total + @allowance.policy.line_rate / 256
    or (@carryover.remembered is some(past)
      and @allowance.total == past.total
      and now - past.at < 10s)

  claim @outstanding.follows(old @outstanding, @allowance.total, now)

  // **Pauses.** A paused archive is granted nothing.
  claim every granted in @grants { granted.respects_pause(@transfers) }

  elapsed = now - @ticked_at
  @ticked_at = now
  was_yielding = @allowance.mode.is_yielding
  if was_yielding { @yielded += elapsed }

  tally = tick_each(edit @transfers, elapsed, was_yielding, @allowance.policy.target)
  backlog = @transfers.map((_, transfer) => i128(transfer.backlog())).sum()
  cadence = @cadence()
  worst = worst_queueing(@transfers, now, cadence.heard_for())
  @seen = Conditions {
    queueing: worst_queueing(@transfers, now, cadence.fresh_for()) else worst,
    may_be_queueing: worst is some(queueing) and queueing > @allowance.policy.target,
    is_losing: tally.is_losing(),
    is_disk_behind: backlog >= @max_backlog,
  }

  // This comes first, so that no step is added to a total that has just been taken up.
  @allowance.adjust(@seen, usable_by_all(@transfers, @allowance.policy, cadence, now))

  remembered = @carryover.total(now)
  if take_up_each(edit @transfers, remembered, cadence, now) and remembered is some(total) {
    @allowance.take_up(total, @seen)
  }

  @grants = allot(@allowance, edit @outstanding, @transfers, cadence, now)
  @recipients = tell_each(edit @transfers, @grants, cadence, now)
}

fn usable_by_all(
  transfers: Map<TransferId, Transfer>,
  policy: Policy,
  cadence: Cadence,
  now: MonotonicTime,
) -> Int {
  require transfers.size <= max_senders

  var usable = 0
  for _, transfer in transfers {
    if transfer.is_heard(cadence, now) { usable += transfer.usable(policy, now) }
  }

  usable
}

// Returns whether any transfer takes up the remembered total at this tick.
fn take_up_each(
  edit transfers: Map<TransferId, Transfer>,
  remembered: Rate?,
  cadence: Cadence,
  now: MonotonicTime,
) -> Bool {
  claim transfers.size == old transfers.size

  var is_taken_up = false
  for _, edit transfer in transfers {
    if transfer.is_heard(cadence, now) and transfer.take_up(remembered, now) { is_taken_up = true }
  }

  is_taken_up
}

fn tell_each(
  edit transfers: Map<TransferId, Transfer>,
  grants: [Granted],
  cadence: Cadence,
  now: MonotonicTime,
) -> Set<TransferId> {
  claim transfers.size == old transfers.size
  claim every id: TransferId { transfers.get(id)?.terms == (old transfers).get(id)?.terms }

  var recipients = Set<TransferId>()
  for granted in grants {
    edit transfer = transfers.get(granted.transfer) else panic("the grant is from this tick")
    if transfer.tell(granted.grant, cadence, now) { recipients.add(granted.transfer) }
  }

  recipients
}

fn tick_each(
  edit transfers: Map<TransferId, Transfer>,
  elapsed: Duration,
  was_yielding: Bool,
  target: Target,
) -> Tally {
  claim transfers.size == old transfers.size

  var all = Tally {}
  for _, edit transfer in transfers {
    invariant max(all.sent, -all.sent) <= (transfers.size - _rest.size()) * (1 << 62)
    invariant max(all.arrived, -all.arrived) <= (transfers.size - _rest.size()) * (1 << 62)

    tally = transfer.tick(elapsed, was_yielding, target)
    all.sent += tally.sent
    all.arrived += tally.arrived
  }

  all
}

// The senders share one line, and one that began during a queue can't see it. So the highest
// reading is the one to believe.
fn worst_queueing(
  transfers: Map<TransferId, Transfer>,
  now: MonotonicTime,
  max_age: Duration,
) -> Duration? {
  claim every _, transfer in transfers {
    if transfer.queueing(now, max_age) is some(queueing) {
      result is some(worst) and queueing <= worst
    }
  }

  var worst: Duration? = none
  for _, transfer in transfers {
    queueing = transfer.queueing(now, max_age) else continue
    worst = max(worst else queueing, queueing)
  }

  worst
}

// A sender that isn't being heard gets no grant, and stops when its last one lapses. A paused
// archive's sender gets a share of nothing, which keeps it waiting and probing.
fn allot(
  allowance: Allowance,
  edit outstanding: Outstanding,
  transfers: Map<TransferId, Transfer>,
  cadence: Cadence,
  now: MonotonicTime,
) -> List<Granted> {
  require transfers.size <= max_senders
  claim result.sum(granted => granted.grant.share) <= allowance.total
  claim every granted in result { outstanding.counts(granted.transfer, granted.grant.share) }
  claim outstanding.follows(old outstanding, allowance.total, now)
  claim every granted in result { granted.respects_pause(transfers) }

  var grants = List<Granted>(), ids = List<TransferId>(), requests = List<shares.Request>()
  for id, transfer in transfers {
    invariant every unpaused in ids { transfers.get(unpaused)?.terms?.is_paused != true }
    invariant every granted in grants { granted.grant.share == 0 }

    if not transfer.is_heard(cadence, now) { continue }
    if transfer.is_paused() {
      grants.push(Granted { transfer: id, grant: transfer.grant(0, cadence) })
      continue
    }

    ids.push(id)
    requests.push(transfer.request(allowance.policy, now))
  }

  outstanding.begin_tick(allowance.total, now)

  portions = shares.divide(allowance.total, requests)
  for at, portion in portions {
    invariant grants.sum(granted => granted.grant.share) <= portions[..at].sum()

    transfer = transfers.get(ids[at]) else panic("the id came from this map")
    share = outstanding.grant(ids[at], portion)
    grants.push(Granted { transfer: ids[at], grant: transfer.grant(share, cadence) })
  }

  grants
}

// ## The difference between the clocks

// There's a case for each operation of `SharedReceiver`.
pub type Call =
  | admit(TransferId, Archive, MonotonicTime)
  | is_live(TransferId, MonotonicTime)
  | heard_at(TransferId)
  | follow(Name, Terms, Moment, MonotonicTime)
  | open(TransferId, Missing)
  | hear(TransferId, Mark, Piece?, MonotonicTime)
  | take_arrivals(TransferId, MonotonicTime)
  | note_stored(TransferId)
  | remove(TransferId)
  | begin_drop(Name, MonotonicTime)
  | end_drop(Name)
  | tick(MonotonicTime)
  | latest_grants
  | overview(MonotonicTime)

// **Clocks.** Two receivers get the same calls at the same times, but for one of them each sender's
// clock is off by any amount. However long that goes on, their every answer is the same.
pub fn offsets_change_nothing(
  offsets: Offsets,
  policy: Policy,
  start: MonotonicTime,
  calls: [Call],
) -> Bool {
  claim result

  var plain = Receiver(policy, start), ahead = Receiver(policy, start)
  for call in calls {
    // The two only ever differ in the first stamp that they keep for each sender.
    invariant ahead.is_ahead_of(plain, offsets)

    if not answer_alike(edit plain, edit ahead, offsets, call) { return false }
  }

  true
}

spec fn Receiver.is_ahead_of(self, plain: Receiver, offsets: Offsets) -> Bool {
  @clocks.is_ahead_of(plain.clocks, offsets)
    and identical(self, Receiver { ..plain, clocks: @clocks })
}

fn answer_alike(edit plain: Receiver, edit ahead: Receiver, offsets: Offsets, call: Call) -> Bool {
  proved require ahead.is_ahead_of(plain, offsets)
  claim result and ahead.is_ahead_of(plain, offsets)

  match call {
    :admit(id, archive, now) =>
      return plain.admit(id, archive, now) == ahead.admit(id, archive, now)
    :is_live(id, now) => return plain.is_live(id, now) == ahead.is_live(id, now)
    :heard_at(id) => return plain.heard_at(id) == ahead.heard_at(id)
    :take_arrivals(id, now) => return plain.take_arrivals(id, now) == ahead.take_arrivals(id, now)
    :begin_drop(name, now) => return plain.begin_drop(name, now) == ahead.begin_drop(name, now)
    :latest_grants => return plain.latest_grants() == ahead.latest_grants()
    :overview(now) => return plain.overview(now) == ahead.overview(now)
    :follow(name, terms, date, now) => {
      plain.follow(name, terms, date, now)
      ahead.follow(name, terms, date, now)
    }
    :open(id, missing) => {
      plain.open(id, missing)
      ahead.open(id, missing)
    }
    :hear(id, mark, piece, now) => {
      plain.hear(id, mark, piece, now)
      ahead.hear(id, Mark { ..mark, stamp: set_ahead(mark.stamp, id, offsets) }, piece, now)
    }
    :note_stored(id) => {
      plain.note_stored(id)
      ahead.note_stored(id)
    }
    :remove(id) => {
      plain.remove(id)
      ahead.remove(id)
    }
    :end_drop(name) => {
      plain.end_drop(name)
      ahead.end_drop(name)
    }
    :tick(now) => {
      plain.tick(now)
      ahead.tick(now)
    }
  }

  true
}
