// The real receiver and the senders' real pacers, on a model of a 10 Mbit/s line that also carries
// payments. These tests look at what the payments go through, and not at what the receiver reckons.
import random
import /share/archive { Archive, ByteCount }
import /share/pieces { Missing }
import /share/wire { Mark, Piece, TransferId }
import ./allowance { Policy }
import ./receiver { Granted, Overview, Receiver }
import ./send/pacer { Pacer }
import ./terms { Rank, Terms }

const capacity = 1250   // Bytes in each millisecond.
const grant_cost = 107  // Without its gaps.
const largest_offer_cost = 353
const burst_length = 30ms
const start = MonotonicTime.distant_past()
const endless: ByteCount = 1 << 40

// `drift` is in millionths.
data SenderTime { offset: u64 = 0, drift: Int = 0 }

fn SenderTime.stamp(self, elapsed: Duration) -> u64 { @offset +% u64(@counted(elapsed).micros()) }

// The time that its pacer goes by, which can't wrap around as a stamp can.
fn SenderTime.now(self, elapsed: Duration) -> MonotonicTime {
  start + 1us * Int(@offset >> 16) + @counted(elapsed)
}

fn SenderTime.counted(self, elapsed: Duration) -> Duration {
  elapsed + elapsed * @drift / 1_000_000
}

data Sender {
  archive: Archive,
  terms: Terms,
  pacer: Pacer,
  time: SenderTime,
  delivered: Int = 0,
  done_at: Duration? = none,
  newest_grant: Size = 0,  // The tick that it came from, as a place in `totals`.

  // A test may change these as it goes.
  is_deaf: Bool = false,     // Its grants are lost.
  is_mute: Bool = false,     // Its datagrams take up the line, and are then lost.
  has_exited: Bool = false,  // Its probes no longer take up the line.
}

data Datagram { from: Int, mark: Mark, piece: Piece? }

// What's on its way in one direction, with the time at which each is due.
type Pipe<T> { items: List<(MonotonicTime, T)> = [] }

fn Pipe.put(edit self, take item: T, due: MonotonicTime, may_overtake: Bool) {
  place = if may_overtake { @items.partition_point(other => other.0 <= due) } else { @items.size }
  @items.insert(place, (due, item))
}

fn Pipe.next(edit self, now: MonotonicTime) -> T? {
  if @items.first() is some(first) and first.0 <= now { @items.remove(0).1 } else { none }
}

type Line {
  receiver: Receiver = Receiver(Policy { line_rate: 1000 * capacity, target: 25ms }, start),
  senders: List<Sender> = [],
  outbound: Pipe<Datagram> = Pipe {},
  inbound: Pipe<(Size, Granted)> = Pipe {},
  elapsed: Duration = 0s,
  queued: Int = 0,  // In bytes.
  rng: random.Rng = random.new(1),
  totals: List<Int> = [],  // The allowance after each tick.
  reply_bytes: Int = 0,

  // A test may change these as it goes.
  payments_percent: Int = 0,
  trickle: Int = 0,               // This many more bytes of payments come once a second.
  burst_every: Duration? = none,  // The payments also come in bursts, at twice the line's rate.
  route: Duration = 10ms,
  jitter: Duration = 0s,  // Each datagram takes up to this much longer. Without it, order is kept.
  buffer: Duration = 500ms,
  losses_per_thousand: Int = 0,
  offer_cost: Int = 0,
  remembers_totals: Bool = true,
}

// How a stretch of time went. The waits are those of a payment in the line's queue.
data Outcome {
  mean_wait: Duration,
  median_wait: Duration,
  worst_wait: Duration,
  archives_percent: Int,
  reply_rate: Int,  // In bytes a second.
}

fn Line.now(self) -> MonotonicTime { start + @elapsed }
fn Line.date(self) -> Moment { Moment.epoch() + @elapsed }

fn Line.add_sender(
  edit self,
  size: ByteCount = endless,
  within: Duration = 1h,
  time: SenderTime = SenderTime {},
) {
  id = TransferId(u64(@senders.size))
  archive = Archive { name: "archive-{@senders.size}", size, digest: [0; 32] }
  expect @receiver.admit(id, archive, @now()) == :started
  terms = Terms { due: @date() + within }
  @receiver.follow(archive.name, terms, @date(), @now())
  @receiver.open(id, Missing.everything(size))

  // Only the differences between the head starts matter.
  head_start = if @senders.is_empty() { 0 } else { @rng.below(wire.piece_cost) }
  @senders.push(Sender { archive, terms, pacer: Pacer(time.now(@elapsed), head_start), time })
}

fn Line.change_terms(edit self, who: Int, change: fn(edit Terms)) {
  change(edit @senders[who].terms)
  @receiver.follow(@senders[who].archive.name, @senders[who].terms, @date(), @now())
}

fn Line.run(edit self, length: Duration) -> Outcome {
  before = @senders.sum(sender => sender.delivered)
  @reply_bytes = 0
  var waits = List<Duration>()
  for _ in 0..length.ms() {
    @elapsed += 1ms
    @queued = max(@queued - capacity, 0)
    _ = @enqueue(@payments())
    for from in 0..@senders.size { @send(from) }
    @deliver()
    if @elapsed.ms() % allowance.tick_length.ms() == 0 { @tick() }
    if @senders.size > 1 { @expect_shares_within_total() }
    waits.push(@wait())
  }

  waits.sort_by_int(wait => wait.micros())
  carried = (@senders.sum(sender => sender.delivered) - before) * wire.piece_cost
  Outcome {
    mean_wait: waits.sum(wait => wait) / waits.size,
    median_wait: waits[waits.size / 2],
    worst_wait: waits[waits.size - 1],
    archives_percent: 100 * carried / (capacity * length.ms()),
    reply_rate: 1000 * @reply_bytes / length.ms(),
  }
}

// Adds up what the senders themselves are obeying. A cut can't bind a sender that hasn't heard of
// it, so the limit is the highest total since the oldest of their grants, a second ago at most.
fn Line.expect_shares_within_total(self) {
  var obeyed = 0, oldest = @totals.size
  for sender in @senders {
    obeyed += sender.pacer.share()
    if sender.pacer.share() > 0 { oldest = min(oldest, sender.newest_grant) }
  }

  expect obeyed <= (@totals[oldest..].last_items(21).max() else 0)
}

// In bytes, for this millisecond.
fn Line.payments(self) -> Int {
  is_burst = @burst_every is some(period) and @elapsed.ms() % period.ms() < burst_length.ms()
  if is_burst { return 2 * capacity }
  capacity * @payments_percent / 100 + if @elapsed.ms() % 1000 == 0 { @trickle } else { 0 }
}

fn Line.wait(self) -> Duration { 1ms * @queued / capacity }

// Returns false if the buffer is full.
fn Line.enqueue(edit self, bytes: Int) -> Bool {
  if @wait() >= @buffer { return false }
  @queued += bytes
  true
}

fn Line.send(edit self, from: Int) {
  (now, stamp) = (@senders[from].time.now(@elapsed), @senders[from].time.stamp(@elapsed))
  loop {
    match @senders[from].pacer.next(now) {
      :wait(_) => return
      :offer => _ = @enqueue(@offer_cost)
      :probe(sequence) => @carry(from, Mark { sequence, stamp }, none)
      :piece(sequence, index) => {
        size = pieces.size_of(index, @senders[from].archive.size) else panic("no such piece")
        @carry(from, Mark { sequence, stamp }, Piece { index, bytes: List.filled(size, u8(0)) })
      }
    }
  }
}

fn Line.carry(edit self, from: Int, mark: Mark, take piece: Piece?) {
  if @senders[from].has_exited { return }
  if not @enqueue(if piece is none { wire.probe_cost } else { wire.piece_cost }) { return }
  if @rng.below(1000) < @losses_per_thousand or @senders[from].is_mute { return }
  due = @now() + @wait() + @travel_time()
  @outbound.put(Datagram { from, mark, piece }, due, may_overtake: @jitter > 0s)
}

fn Line.carry_back(edit self, take granted: Granted) {
  @reply_bytes += grant_cost + 16 * granted.grant.gaps.size
  if @rng.below(1000) < @losses_per_thousand { return }
  due = @now() + @travel_time()
  @inbound.put((@totals.size - 1, granted), due, may_overtake: @jitter > 0s)
}

fn Line.travel_time(edit self) -> Duration {
  if @jitter == 0s { @route } else { @route + 1us * @rng.below(@jitter.micros()) }
}

fn Line.deliver(edit self) {
  now = @now()
  while take @outbound.next(now) is some(Datagram { from, mark, piece }) {
    @receiver.hear(TransferId(u64(from)), mark, piece, now)
  }

  while @inbound.next(now) is some((tick, granted)) {
    edit sender = @senders[Int(u64(granted.transfer))]
    if sender.is_deaf { continue }
    sender.pacer.follow(granted.grant, sender.time.now(@elapsed))
    sender.newest_grant = max(sender.newest_grant, tick)
  }
}

fn Line.tick(edit self) {
  now = @now()
  @receiver.tick(now)
  @totals.push(@receiver.allowance.total)
  for granted in @receiver.latest_grants() { @carry_back(granted) }

  for i, edit sender in @senders {
    if sender.done_at is not none { continue }
    arrivals = @receiver.take_arrivals(TransferId(u64(i)), now)
    sender.delivered += arrivals.pieces.size

    // The verdict is lost, so the sender goes on until its grant lapses.
    if arrivals.unbroken == sender.archive.size {
      sender.done_at = @elapsed
      if @remembers_totals { @receiver.note_stored(TransferId(u64(i))) }
      @receiver.remove(TransferId(u64(i)))
    }
  }
}

// The archives fill most of what the payments leave, and the payments hardly notice.
fn Line.expect_harmony(edit self, length: Duration) {
  outcome = @run(length)
  expect outcome.mean_wait < 10ms and outcome.worst_wait < 50ms
  expect outcome.archives_percent >= (100 - @payments_percent) / 2
}

// It's a tenth full of payments, and has no sender yet.
fn ordinary_line() -> Line {
  Line { payments_percent: 10, buffer: 250ms, offer_cost: largest_offer_cost }
}

fn crowd_of(senders: Int, within: Duration = 6h) -> Line {
  var line = ordinary_line()
  for _ in 0..senders { line.add_sender(size: 2_000_000, within: within) }
  line
}

test "archives give the line up when payments surge, and take it back afterward" {
  var line = Line { payments_percent: 10, route: each(2ms, 50ms) }
  (senders, late) = each((1, 0), (1, 1), (8, 0), (8, 3), (8, 8))
  for i in 0..senders {
    line.add_sender(within: if i < late { 0s } else { 1000h })
  }

  expect line.run(20s).worst_wait < 50ms
  line.expect_harmony(30s)

  // The surge may come at any point in the climb. The queue has to pass the target, be measured
  // for a whole tick and be cut twice, and the news takes a round trip.
  _ = line.run(1ms + 730ms * each(0..6))
  line.payments_percent = 90
  expect line.run(3s).worst_wait < 25ms + 3 * allowance.tick_length + 2 * line.route
  during = line.run(30s)
  expect during.mean_wait < 15ms and during.worst_wait < 50ms

  line.payments_percent = 10
  _ = line.run(15s)
  line.expect_harmony(30s)
}

test "while payments overfill the line, a late archive sends nothing" {
  var line = Line { buffer: 2s }
  line.add_sender(within: 0s)
  _ = line.run(20s)
  line.payments_percent = 101
  _ = line.run(5s)

  before = line.receiver.yielded
  _ = line.run(1m)
  expect line.totals.last_items(1200).all(total => total == 0)
  expect line.receiver.yielded - before == 1m
}

// Without the wait for a queue to drain, this reached 500 ms.
test "on a line with almost nothing to spare, the queue doesn't creep up in an hour" {
  var line = Line { payments_percent: 98 }
  line.add_sender(time: SenderTime { drift: each(-200, 0, 200) })
  expect line.run(1h).worst_wait < 50ms
}

// It sends a little too much, and its stamps gain just as fast as the queue does.
test "a sender whose clock runs fast doesn't build a queue on a quiet line" {
  var line = Line {}
  line.add_sender(time: SenderTime { drift: 200 })
  expect line.run(6m).worst_wait < 50ms
}

type CrystalDrift = Int where -200 <= it <= 200
type PaymentsPercent = Int where 0 <= it <= 90
type Trickle = Int where 0 <= it <= 1000

// The operator's rate is just what the payments leave, so a queue can only grow very slowly.
test "no queue creeps up on a line that's all but exactly full" (
  payments_percent: PaymentsPercent,
  trickle: Trickle,
  drift: CrystalDrift,
) {
  policy = Policy { line_rate: 10 * capacity * (100 - payments_percent), target: 25ms }
  var line = Line { receiver: Receiver(policy, start), payments_percent, trickle }
  line.add_sender(time: SenderTime { drift })
  _ = line.run(2m)
  line.expect_harmony(30s)
}

test "drifting clocks neither starve the archives nor hurt the payments" {
  var line = Line { payments_percent: 50 }
  for drift in [-200, 200] { line.add_sender(time: SenderTime { drift }) }
  for _ in 0..5 { line.expect_harmony(3m) }
}

test "one sender's bad clock doesn't stop the archives for good" {
  var line = Line { payments_percent: 50 }
  for drift in [-300, 0] { line.add_sender(time: SenderTime { drift }) }
  expect line.run(11m).worst_wait < 50ms
  line.expect_harmony(2m)
}

test "the archives get the line back within a minute of a change of route" {
  var line = Line { payments_percent: 10, route: 30ms }
  line.add_sender()
  _ = line.run(1m)
  line.route = each(2ms, 45ms, 70ms)
  expect line.run(1m).worst_wait < 50ms
  line.expect_harmony(1m)
}

// A probe goes every 100 ms, so it would either meet or miss every burst of a rounder period.
test "a longer route is learned though the payments come in bursts, and datagrams jitter" {
  var line = Line { payments_percent: 10, burst_every: each(5017ms, 730ms), jitter: each(0s, 5ms) }
  line.add_sender(time: SenderTime { drift: each(-200, 200) })
  _ = line.run(30s)
  before = line.run(30s)

  line.route += 40ms
  _ = line.run(41s)
  expect line.totals.last_items(20).any(total => total > 0)
  _ = line.run(15s)
  after = line.run(30s)
  expect after.archives_percent >= max(before.archives_percent - 10, 40)
  expect after.mean_wait < 10ms and after.worst_wait < 50ms + 2 * burst_length
}

test "a longer route is learned on a jittery line, and under a small target" {
  (target, jitter, longer_by) = each((25ms, 20ms, 40ms), (3ms, 0s, 4ms))
  expect_route_learned(target, jitter, longer_by)
}

type TargetMs = Int where 3 <= it <= 100
type JitterPercent = Int where 0 <= it <= 80  // Of the target. Much more would pass for a queue.
type RouteMs = Int where 1 <= it <= 150

test "any longer route is learned, on a line that's fit for the target" (
  target_ms: TargetMs,
  jitter_percent: JitterPercent,
  route_ms: RouteMs,
) {
  // The model delivers once a millisecond, which is that much jitter already.
  jitter = 1ms * (target_ms - 1) * jitter_percent / 100
  expect_route_learned(1ms * target_ms, jitter, longer_by: 1ms * route_ms)
}

// The archives come to do about as well as if the route had been that long from the start.
fn expect_route_learned(target: Duration, jitter: Duration, longer_by: Duration) {
  policy = Policy { line_rate: 1000 * capacity, target }

  // Jitter of a tick or more counts as loss, and with losses the old minimum has to expire.
  learning = if jitter + 1ms < allowance.tick_length { 90s } else { 11m }
  [changed, unchanged] = [10ms, 10ms + longer_by].map(route => {
    var line = Line { receiver: Receiver(policy, start), payments_percent: 10, route, jitter }
    line.add_sender()
    _ = line.run(1m)
    line.route = 10ms + longer_by
    _ = line.run(learning)
    line.run(1m)
  }) else panic("there are two runs")

  expect 4 * changed.archives_percent >= 3 * unchanged.archives_percent
  expect changed.archives_percent > 0 and changed.mean_wait < unchanged.mean_wait + target / 2
}

// The route's fall hides as much of the queue, and nothing in the delays tells the two apart.
test "a queue that a shorter route hides is built on just once" {
  var line = Line { payments_percent: 10, route: 40ms, jitter: 1ms }
  line.add_sender()
  _ = line.run(30s)
  hidden = each(10ms, 20ms, 28ms)
  while line.wait() > 5ms { _ = line.run(1ms) }
  while line.wait() < hidden { _ = line.run(1ms) }
  line.route -= hidden
  expect line.run(3s).worst_wait < hidden + 40ms
  line.expect_harmony(1m)
}

test "datagrams that are only overtaken cost the archives little, and aren't yielded to" {
  (jitter, least_percent) = each((5ms, 95), (20ms, 85))
  [orderly, jittery] = [0s, jitter].map(extra => {
    var line = Line { payments_percent: 10, jitter: extra }
    line.add_sender()
    _ = line.run(10s)
    expect line.receiver.yielded == 0s  // The archive hasn't filled the line yet.
    _ = line.run(10s)
    (line.run(1m), line.receiver.yielded)
  }) else panic("there are two runs")

  expect 100 * jittery.0.archives_percent >= least_percent * orderly.0.archives_percent
  expect jittery.0.worst_wait < 50ms and jittery.1 <= orderly.1 + 250ms
}

test "however many senders there are, and however they start, they share the line well" {
  set_time_limit(120s)
  (senders, jitter) = each((2, 0s), (16, 20ms), (32, 0s), (100, 5ms), (256, 0s))
  stagger = each(0s, 1ms, 50ms)
  var line = Line { payments_percent: 10, jitter }
  for _ in 0..senders {
    line.add_sender()
    if stagger > 0s { _ = line.run(stagger) }
  }

  expect line.run(40s).worst_wait < 50ms
  line.expect_harmony(20s)
}

test "a crowd gives the line up when payments surge, and takes it back afterward" {
  set_time_limit(120s)
  senders = each(128, 256)
  var line = crowd_of(senders)
  _ = line.run(30s)
  line.payments_percent = 90
  _ = line.run(15s)
  during = line.run(30s)
  expect during.median_wait < 25ms and during.reply_rate <= 125_000
  expect line.receiver.overview(line.now()).sending.size == senders

  line.payments_percent = 10
  _ = line.run(30s)
  expect 100 * line.run(30s).archives_percent >= 70 * 90
}

test "a crowd of any size leaves a busy line to the payments, from its start and through an outage" {
  set_time_limit(120s)
  (senders, route) = each((1, 10ms), (17, 2ms), (18, 50ms), (40, 10ms), (90, 100ms), (256, 30ms))
  var line = crowd_of(senders)
  (line.payments_percent, line.route) = (each(90, 95), route)
  for mishap in [Mishap.mended, :cut_off] {
    for who in 0..senders { line.suffer(mishap, who) }
    _ = line.run(15s)
    outcome = line.run(15s)
    expect outcome.median_wait < 25ms and outcome.reply_rate <= 125_000
  }
}

test "an urgent archive that joins a crowd meets its target" {
  set_time_limit(120s)
  var line = crowd_of(255)
  _ = line.run(30s)
  line.add_sender(size: 5_000_000, within: 2m)
  _ = line.run(115s)
  expect line.senders[255].done_at is not none
}

test "a sender that joins while there's a queue doesn't build on it" {
  var line = Line { payments_percent: 10 }
  line.add_sender(size: 20_000_000, within: 0s)
  while line.wait() < 25ms { _ = line.run(1ms) }
  line.add_sender()
  line.expect_harmony(2m)
  expect line.senders[0].done_at is not none
}

test "where the buffer is too short to reach the target, losses hold the archives back" {
  var line = Line { payments_percent: 50, buffer: 10ms, jitter: each(0s, 5ms) }
  line.add_sender()
  _ = line.run(1m)
  expect line.totals.all(total => total < 600 * capacity)
  line.expect_harmony(1m)
}

test "the allowance is the same at every tick, however the clocks differ" (a: u64, b: u64) {
  runs = [(u64(0), u64(0)), (a, b -% 2_000_000)].map(((first, second)) => {
    var line = Line { payments_percent: 90 }
    line.add_sender(time: SenderTime { offset: first, drift: 100 })
    line.add_sender(within: 0s, time: SenderTime { offset: second })
    _ = line.run(5s)
    expect line.receiver.yielded > 0s
    (line.totals, line.senders.map(sender => sender.delivered))
  })

  expect runs[0] == runs[1]
}

// Returns the total at every tick, and each second's grants and report. It lasts long enough to
// learn the drift and two new routes, and to forget the first minimum.
fn eventful_run(first: u64, second: u64) -> (List<Int>, List<(List<Granted>, Overview)>) {
  var line = Line { payments_percent: 90, burst_every: 5017ms, jitter: 2ms }
  line.add_sender(time: SenderTime { offset: first, drift: 200 })
  var seen = List<(List<Granted>, Overview)>()
  for seconds in 0..900 {
    match seconds {
      30 => line.add_sender(within: 0s, time: SenderTime { offset: second, drift: -200 })
      90 => line.route += 40ms
      180 => line.route -= 45ms
      else => {}
    }

    _ = line.run(1s)
    seen.push((line.receiver.latest_grants(), line.receiver.overview(line.now())))
  }

  // The longer route stopped the archives until it was learned, and the drift never did.
  expect seen[115].1.allowance.total == 0 and seen[170].1.allowance.total > 0
  expect seen.last_items(60).any(((_, overview)) => overview.queueing is some(it) and it < 5ms)
  (line.totals, seen)
}

test "clock offsets change no decision, through drift and changes of route" {
  // The stamps wrap around, or pass the highest signed number, as the longer route is learned.
  (first, second) =
    each((u64(0) -% 100_000_000, u64(1)), (u64(1) << 40, (u64(1) << 63) - 100_000_000))
  expect eventful_run(first, second) == eventful_run(0, 0)
}

test "an urgent archive meets a target that an equal share would miss" {
  var line = Line { payments_percent: 10 }
  for _ in 0..3 { line.add_sender(size: 100_000_000, within: 10h) }
  line.add_sender(size: 60_000_000, within: 2m)
  _ = line.run(2m)
  expect line.senders[3].done_at is not none
}

test "every piece gets through a line that loses one datagram in ten" {
  var line = Line { losses_per_thousand: 100 }
  line.add_sender(size: 1000 * pieces.piece_size)
  _ = line.run(2m)
  expect line.senders[0].delivered == 1000 and line.senders[0].done_at is not none
}

// ## When the line is too short for them all

fn Line.is_done_by(self, sender: Int, time: Duration) -> Bool {
  @senders[sender].done_at is some(at) and at < time
}

test "an archive that has already missed doesn't sink one that fits, and isn't starved" {
  var line = ordinary_line()
  line.add_sender(size: 100_000_000, within: 1s)
  line.add_sender(size: 36_000_000, within: 65s)
  for _ in 0..13 {
    before = line.senders[0].delivered
    _ = line.run(5s)
    expect line.senders[0].delivered > before
  }

  expect line.is_done_by(1, 64s)
}

test "of two archives that can't both fit, the smaller is saved, unless it's outranked" {
  var line = ordinary_line()
  for size in [38_000_000, 34_000_000] { line.add_sender(size: size, within: 65s) }
  _ = line.run(2s)
  (ranked, rank, saved) = each((0, Rank.normal, 1), (0, Rank.high, 0), (1, Rank.low, 0))
  line.change_terms(ranked, terms => terms.rank = rank)
  _ = line.run(2m)
  expect line.is_done_by(saved, 64s)
  expect line.is_done_by(1 - saved, 2m) and not line.is_done_by(1 - saved, 65s)
}

test "an archive is saved from a crowd of late ones, which still gives way to the payments" {
  set_time_limit(120s)
  var line = crowd_of(255, within: 1s)
  line.route = each(1ms, 10ms, 50ms)
  _ = line.run(30s)
  line.add_sender(size: 15_000_000, within: 60s)
  while not line.is_done_by(255, 89s) {
    expect line.elapsed < 89s
    _ = line.run(1s)
  }

  line.payments_percent = 90
  _ = line.run(15s)
  expect line.run(30s).median_wait < 25ms
}

// The total stays high during the pause, since nothing is queueing.
test "archives that are resumed onto a line that has filled up meanwhile give way to it" {
  senders = each(1, 8, 64)
  var line = Line { payments_percent: 10, buffer: 250ms }
  for _ in 0..senders { line.add_sender() }
  _ = line.run(20s)
  for who in 0..senders { line.suffer(:paused, who) }
  _ = line.run(1s)
  line.payments_percent = 90
  before = line.senders.map(sender => sender.delivered)
  _ = line.run(20s)
  expect line.senders.map(sender => sender.delivered) == before

  for who in 0..senders { line.suffer(:resumed, who) }
  expect line.run(5s).worst_wait < 25ms + 3 * allowance.tick_length + 2 * line.route
  after = line.run(20s)
  expect after.mean_wait < 15ms and after.archives_percent > 0
}

// ## What several senders are obeying at once
// `Line.run` adds that up at every millisecond, in these tests and in all the others.

type Mishap =
  | urgent_joins
  | small_joins
  | deaf
  | mute
  | cut_off
  | mended
  | surge
  | lull
  | lossy
  | paused
  | resumed
  | promoted
  | retargeted

type Seat = Int where 0 <= it <= 3
type Pause = Int where 0 <= it <= 30  // In ticks.
type Mishaps = List<(Mishap, Seat, Pause)> where it.size <= 12

fn Line.suffer(edit self, mishap: Mishap, seat: Int) {
  who = seat % @senders.size
  match mishap {
    :urgent_joins => @add_sender(within: 0s)
    :small_joins => @add_sender(size: 20_000, within: 0s)
    :deaf => @senders[who].is_deaf = true
    :mute => @senders[who].is_mute = true
    :cut_off => (@senders[who].is_deaf, @senders[who].is_mute) = (true, true)
    :mended => (@senders[who].is_deaf, @senders[who].is_mute) = (false, false)
    :surge => @payments_percent = 95
    :lull => (@payments_percent, @losses_per_thousand) = (0, 0)
    :lossy => @losses_per_thousand = 200
    :paused => @change_terms(who, terms => terms.is_paused = true)
    :resumed => @change_terms(who, terms => terms.is_paused = false)
    :promoted => @change_terms(who, terms => terms.rank = :high)
    :retargeted => @change_terms(who, terms => terms.due = Moment.epoch() + 1m)
  }
}

fn line_with_two_senders() -> Line {
  var line = Line { jitter: 5ms }
  for within in [0s, 1000h] {
    line.add_sender(within: within, time: SenderTime { drift: -200 })
  }

  _ = line.run(4s)
  line
}

test "a share goes to another sender only once its holder can't be obeying it" {
  var line = line_with_two_senders()
  line.suffer(each(Mishap.all), each(0, 1))
  _ = line.run(3s)
}

test "senders keep within the total, whatever befalls them" (mishaps: Mishaps) {
  var line = line_with_two_senders()
  for (mishap, seat, pause) in mishaps {
    line.suffer(mishap, seat)
    _ = line.run(1ms + allowance.tick_length * pause)
  }

  _ = line.run(1500ms)
}

test "the share of a sender that's cut off is soon put to use by another" {
  var line = Line {}
  for _ in 0..2 { line.add_sender() }
  _ = line.run(10s)
  line.suffer(:cut_off, 0)
  _ = line.run(2200ms)
  expect 100 * line.senders[1].pacer.share() >= 95 * line.receiver.allowance.total
  expect line.receiver.allowance.total > 700 * capacity
}

// ## Batches

fn Line.total(self) -> Int { @receiver.allowance.total }

fn Line.newest_share(self) -> Int {
  name = @senders[@senders.size - 1].archive.name
  @receiver.overview(@now()).sending.get(name)?.share else panic("{name} isn't being sent")
}

// Returns how each tick went.
fn Line.run_until_stored(edit self, who: Int) -> List<Outcome> {
  var outcomes = List<Outcome>()
  while @senders[who].done_at is none { outcomes.push(@run(allowance.tick_length)) }
  outcomes
}

// The wait at the end stands for the verdict's way back, and the next sender's first offer.
fn Line.send_file(edit self, size: ByteCount) -> List<Outcome> {
  @add_sender(size: size)
  @run_until_stored(@senders.size - 1) + List.filled_by(3, _ => @run(allowance.tick_length))
}

fn line_after_first() -> Line {
  var line = ordinary_line()
  line.add_sender(size: 3_000_000)
  _ = line.run_until_stored(0)
  line
}

test "ten files of 1 MB, one after another, take under 35 seconds" {
  var line = ordinary_line()
  for _ in 0..10 {
    expect line.send_file(1_000_000).all(outcome => outcome.worst_wait < 50ms)
  }

  expect line.elapsed < 35s
}

test "an archive that starts three seconds after another is stored goes on from its total" {
  var line = line_after_first()
  _ = line.run(3s)
  line.add_sender(size: 100_000_000)
  for length in [500ms, 2s] {
    _ = line.run(length)
    expect line.total() >= 700_000 and line.newest_share() >= 700_000
  }
}

test "an archive that starts twelve seconds after another is stored climbs as on a fresh server" {
  var later = line_after_first(), fresh = ordinary_line()
  _ = later.run(12s)
  later.add_sender(size: 100_000_000)
  fresh.add_sender(size: 100_000_000)
  _ = (later.run(500ms), fresh.run(500ms))
  expect later.total() < 100_000

  // The two pacers have different head starts, which show only once the line is full.
  _ = (later.run(5s), fresh.run(5s))
  expect later.totals.last_items(fresh.totals.size) == fresh.totals
}

test "an archive whose sender is killed leaves no total" {
  var line = ordinary_line()
  line.add_sender(size: 100_000_000)
  _ = line.run(8s)
  line.suffer(:cut_off, 0)
  _ = line.run(3s)
  line.add_sender(size: 100_000_000)
  _ = line.run(500ms)
  expect line.total() < 100_000
}

test "a total that has climbed past the remembered one doesn't fall when a sender joins" {
  var line = ordinary_line()
  for size in [1_000_000, 100_000_000] { line.add_sender(size: size) }
  _ = line.run_until_stored(0)
  _ = line.run(3s)
  expect line.receiver.carryover.total(line.now()) is some(remembered) and line.total() > remembered

  line.add_sender(size: 100_000_000)
  _ = line.run(250ms)
  expect line.newest_share() > 0 and line.totals.last_items(6).is_sorted()
}

test "a batch gives way to payments that surged between two files, with files of any size" {
  var line = line_after_first()
  line.payments_percent = each(90, 95)
  size = each(10_000, 50_000, 80_000, 150_000, 250_000, 1_000_000)
  var outcomes = List<Outcome>()
  while line.elapsed < 1m { outcomes.append(line.send_file(size)) }

  expect outcomes.all(
    outcome => outcome.worst_wait < 25ms + 3 * allowance.tick_length + 2 * line.route
  )
  expect outcomes.sum(outcome => outcome.mean_wait) / outcomes.size < 25ms
}

test "where the buffer is too short to reach the target, losses cut a total that was taken up" {
  var line = line_after_first()
  (line.payments_percent, line.buffer) = (90, 10ms)
  _ = line.run(3s)
  line.add_sender()
  _ = line.run(2s)
  expect line.totals.last_items(40).max() is some(peak) and peak >= 700_000
  expect line.total() < 200_000
}

test "whatever befalls a batch, the total leaps only to a recent one, and never into a queue" (
  mishaps: Mishaps,
) {
  var line = line_with_two_senders()
  line.add_sender(size: 250_000, within: 0s)
  _ = line.run_until_stored(2)
  for (mishap, seat, pause) in mishaps {
    line.suffer(mishap, seat)
    line.add_sender(size: 250_000, within: 0s)
    for _ in 0..=pause {
      (before, recent) = (line.total(), copy line.totals.last_items(200))
      _ = line.run(allowance.tick_length)
      if line.total() > before + line.receiver.allowance.policy.step() {
        expect recent.has(line.total())
      }

      if line.receiver.seen.queueing is some(queueing) and queueing > 25ms {
        expect line.total() <= before
      }
    }
  }
}

// Returns a payment's median wait in the last 30 seconds.
fn Line.send_batch(edit self, size: ByteCount, length: Duration) -> Duration {
  end = @elapsed + length
  var outcomes = List<Outcome>()
  while @elapsed < end {
    outcomes.append(@send_file(size))
    @senders[@senders.size - 1].has_exited = true
  }

  waits = outcomes.last_items(600).map(outcome => outcome.median_wait).sorted()
  waits[waits.size / 2]
}

test "a batch of 70 kB files doesn't keep payments at 97% waiting" {
  var line = Line { payments_percent: 97, buffer: 250ms }
  expect line.send_batch(70_000, 150s) < 25ms
}

type SmallSize = Int where 1 <= it < 250_000
type SmallSizes = List<SmallSize> where 1 <= it.size <= 5
type BusyPercent = Int where 0 <= it <= 97

test "small files cost the payments just what they would if no total were ever remembered" (
  sizes: SmallSizes,
  payments_percent: BusyPercent,
) {
  [remembering, forgetting] = [true, false].map(remembers_totals => {
    var line = Line { remembers_totals }
    _ = line.send_file(250_000)
    line.payments_percent = payments_percent
    sizes.flat_map(size => line.send_file(size))
  }) else panic("there are two lines")

  expect remembering == forgetting
}
