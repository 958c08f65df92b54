import /share/pieces { piece_size }

const start = MonotonicTime.distant_past()
const date = Moment.epoch()
const policy = Policy { line_rate: 256_000, target: 25ms }

fn archive_named(name: Name) -> Archive { Archive { name, size: 1 << 30, digest: [0; 32] } }

// Two senders, 0 and 1. The first one's archive is already late.
type Bench { receiver: Receiver, ticks: wire.Sequence = 0, heard: Map<u64, Int> = Map() }

fn Bench.new(max_backlog: Size = 1000, line_rate: allowance.LineRate = 256_000) -> Bench {
  var receiver = Receiver(Policy { ..policy, line_rate }, start, max_backlog)
  for i, time_left in [-1h, 1000h] {
    id = TransferId(u64(i))
    expect receiver.admit(id, archive_named("archive-{i}"), start) == :started
    receiver.follow("archive-{i}", Terms { due: date + time_left }, date, start)
    receiver.open(id, Missing.everything(1 << 30))
  }

  Bench { receiver }
}

fn Bench.now(self) -> MonotonicTime { start + allowance.tick_length * @ticks }

// In each tick, each sender that has a delay gets one piece through.
fn Bench.run(edit self, ticks: Int, delays: [Duration]) {
  for _ in 0..ticks {
    @ticks += 1
    for i, delay in delays {
      mark = Mark { sequence: @ticks, stamp: u64.wrap((@now() - delay - start).micros()) }
      piece = Piece { index: @ticks, bytes: List.filled(piece_size, u8(0)) }
      @receiver.hear(TransferId(u64(i)), mark, piece, @now())
    }

    @receiver.tick(@now())
  }
}

fn Bench.shares(self) -> List<Int> { @receiver.grants.map(granted => granted.grant.share) }

test "a name has one sender at a time, and there's a limit on senders" {
  var receiver = Receiver(policy, start)
  expect receiver.admit(TransferId(0), archive_named("a"), start) == :started
  expect receiver.admit(TransferId(0), archive_named("a"), start) == :repeated
  expect receiver.admit(TransferId(1), archive_named("a"), start) == :busy
  receiver.remove(TransferId(0))

  for i in 1..=max_senders {
    expect receiver.admit(TransferId(u64(i)), archive_named("{i}"), start) == :started
  }

  expect receiver.admit(TransferId(0), archive_named("a"), start) == :busy
}

test "a name has one drop or one sender at a time" {
  var receiver = Receiver(policy, start)
  expect receiver.begin_drop("a", start) and not receiver.begin_drop("a", start)
  expect receiver.admit(TransferId(0), archive_named("a"), start) == :busy
  receiver.end_drop("a")
  expect receiver.admit(TransferId(0), archive_named("a"), start) == :started
  expect not receiver.begin_drop("a", start)
}

test "a late archive gets the larger share, and yields to a queue that only the other one sees" {
  var bench = Bench()
  bench.run(40, [0s, 0s])
  expect bench.receiver.allowance.total == 40_000
  expect bench.shares() == [35_000, 5_000]

  bench.run(1, [0s, 50ms])
  expect bench.receiver.allowance.total == 20_000
  bench.run(20, [0s, 50ms])
  expect bench.shares() == [0, 0]
  expect bench.receiver.yielded == 1s
  expect bench.receiver.take_arrivals(TransferId(0), bench.now()).yielded == 1s
}

test "a silent sender's share goes to the other, and the total fades when both are silent" {
  var bench = Bench()
  bench.run(10, [0s, 0s])
  bench.run(21, [0s])
  expect bench.shares().size == 1
  bench.run(20, [0s])  // Its last grant is held for a second.
  expect bench.shares() == [bench.receiver.allowance.total]
  bench.run(40, [])
  expect bench.shares().is_empty() and bench.receiver.allowance.total == 0
}

test "while the disk is behind, pieces are dropped and the total shrinks" {
  var bench = Bench(max_backlog: 10)
  bench.run(100, [0s])
  expect bench.receiver.allowance.mode == :disk_behind and bench.receiver.allowance.total == 0
  expect bench.receiver.take_arrivals(TransferId(0), bench.now()).pieces.size == 10

  _ = bench.receiver.take_arrivals(TransferId(0), bench.now())
  bench.run(1, [0s])
  expect bench.receiver.allowance.mode == :clear
}

test "losses cut the total, whichever sender they befall" {
  var bench = Bench()
  bench.run(10, [0s, 0s])
  skipping = Mark { sequence: 20, stamp: u64((bench.now() - start).micros()) }
  bench.receiver.hear(TransferId(each(0, 1)), skipping, none, bench.now())
  bench.run(2, [0s, 0s])
  expect bench.receiver.allowance.mode == :losing and bench.receiver.allowance.total == 9625
}

test "nothing is left of a transfer a second after it's removed" {
  var bench = Bench()
  bench.run(10, [0s, 0s])
  for id in [0, 1] { bench.receiver.remove(TransferId(u64(id))) }
  bench.run(21, [0s, 0s])
  expect bench.receiver.clocks == SenderClocks()
  expect bench.receiver.outstanding.periods.all(period => period.highest.is_empty())
}

// Each stamp lasts for a span of the gauge, so the drift and the route are worked out from them.
test "a sender goes on being answered, whatever its stamps are" (stamps: List<u64>) {
  extremes: List<u64> = [0, (1 << 63) - 1, 1 << 63, u64(0) -% 123_456_789]
  choices = if each(false, true) { stamps + extremes } else { extremes + stamps }
  var bench = Bench()
  for i in 0..280 {
    bench.ticks += 50
    mark = Mark { sequence: i, stamp: choices[i / 4 % choices.size] }
    bench.receiver.hear(TransferId(0), mark, none, bench.now())
    bench.run(1, [])
    expect bench.shares().size == 1
  }
}

test "a transfer that has fallen silent is over, even before it's removed" {
  var bench = Bench()
  bench.run(10, [0s, 0s])
  bench.run(101, [0s])
  bench.run(10, [0s, 5s])
  expect not bench.receiver.is_live(TransferId(1), bench.now())
  expect bench.shares().size == 1 and bench.receiver.yielded == 0s
  expect bench.receiver.take_arrivals(TransferId(1), bench.now()).pieces.size == 10
}

test "in a crowd, one sender's high reading cuts the total once, and others' readings then hold it" {
  var bench = Bench(max_backlog: 100_000)
  for i in 2..60 {
    _ = bench.receiver.admit(TransferId(u64(i)), archive_named("{i}"), start)
  }

  others = List.filled(59, 0s)
  bench.run(40, others + [0s])
  bench.run(1, others + [50ms])
  expect bench.receiver.allowance.total == 20_000
  bench.run(25, others)
  expect bench.receiver.allowance.total == 20_000 and bench.shares().size == 60
}

test "on 10 Mbit/s, a high reading cuts at every tick for a second, until there are 20 senders" {
  (senders, cuts) = each((2, 21), (19, 21), (20, 1))
  var bench = Bench(max_backlog: 100_000, line_rate: 1_250_000)
  for i in 2..senders {
    _ = bench.receiver.admit(TransferId(u64(i)), archive_named("{i}"), start)
  }

  others = List.filled(senders - 1, 0s)
  bench.run(40, others + [0s])
  for tick in 0..25 {
    before = bench.receiver.allowance.total
    bench.run(1, if tick == 0 { others + [26ms] } else { others })
    expect (bench.receiver.allowance.total < before) == (tick < cuts)
  }
}

// It's a crowd by itself, but no other sender's reading comes to take the place of its own.
test "on a slow line, a lone sender's high reading cuts the total at every tick" {
  var receiver = Receiver(Policy { ..policy, line_rate: 32_000 }, start)
  _ = receiver.admit(TransferId(0), archive_named("a"), start)
  receiver.open(TransferId(0), Missing.everything(1 << 30))

  var totals = List<Int>(), now = start + allowance.tick_length
  for sequence in 0..=26 {
    sent = 197ms * sequence
    arrival = start + sent + if sequence == 26 { 28ms } else { 0s }
    while now < arrival {
      receiver.tick(now)
      now += allowance.tick_length
    }

    receiver.hear(TransferId(0), Mark { sequence, stamp: u64(sent.micros()) }, none, arrival)
  }

  expect receiver.allowance.total == 500
  for tick in 0..8 {
    receiver.tick(now + allowance.tick_length * tick)
    totals.push(receiver.allowance.total)
  }

  expect totals == [437, 382, 334, 292, 255, 223, 195, 170]
}

fn Bench.pause(edit self, name: Name) {
  @receiver.follow(name, Terms { due: date, is_paused: true }, date, @now())
}

fn Bench.share_of(self, name: Name) -> Int? { @receiver.overview(@now()).sending.get(name)?.share }

test "a paused archive has no part of the total, but its pieces are kept and its readings count" {
  var bench = Bench()
  _ = bench.receiver.admit(TransferId(2), archive_named("paused"), start)
  bench.receiver.open(TransferId(2), Missing.everything(1 << 30))
  bench.run(10, [0s, 0s, 0s])
  bench.pause("paused")
  expect bench.share_of("paused") == 0

  bench.run(30, [0s, 0s, 0s])
  expect bench.shares() == [0, 35_000, 5_000] and bench.share_of("paused") == 0

  bench.run(2, [0s, 0s, 50ms])
  expect bench.receiver.allowance.total == 10_000
  arrivals = bench.receiver.take_arrivals(TransferId(2), bench.now())
  expect arrivals.pieces.size == 42 and arrivals.yielded == 0s
}

test "the total doesn't grow for paused archives" {
  var bench = Bench()
  for i in 0..2 { bench.pause("archive-{i}") }
  bench.run(10, [0s, 0s])
  expect bench.receiver.allowance.total == 0 and bench.shares() == [0, 0]
}

// ## Going on from the last archive's total

// Senders 0 and 1 keep the total climbing, by 1,000 at each tick in which they're heard.

// These are for other senders, whose archives have just enough pieces not to be small.
const file_pieces = 45

fn Bench.admit(edit self, id: u64) {
  archive = Archive { name: "file-{id}", size: file_pieces * piece_size, digest: [0; 32] }
  expect @receiver.admit(TransferId(id), archive, @now()) == :started
  @receiver.follow(archive.name, Terms { due: date + 1h }, date, @now())
}

fn Bench.open(edit self, id: u64) {
  @receiver.open(TransferId(id), Missing.everything(file_pieces * piece_size))
}

fn Bench.hear(edit self, id: u64, index: pieces.PieceIndex? = none, size: Size = piece_size) {
  @heard.increment(id)
  sequence = @heard.get(id) else panic("it has just been counted")
  mark = Mark { sequence, stamp: u64((@now() - start).micros()) }
  piece = index.map(it => Piece { index: it, bytes: List.filled(size, u8(0)) })
  @receiver.hear(TransferId(id), mark, piece, @now())
}

fn Bench.deliver(edit self, id: u64) {
  @admit(id)
  @open(id)
  for index in 0..file_pieces { @hear(id, index) }
}

fn Bench.store(edit self, id: u64) {
  @receiver.note_stored(TransferId(id))
  @receiver.remove(TransferId(id))
}

fn Bench.remembered(self) -> Int? { @receiver.carryover.total(@now()) }

test "the total at a stored archive's last piece is remembered until ten seconds after that piece" {
  var bench = Bench()
  bench.admit(9)
  bench.open(9)
  for index in 1..file_pieces { bench.hear(9, index) }
  bench.run(10, [0s, 0s])
  bench.hear(9, 0, size: 1)  // This isn't a piece of it.
  bench.run(10, [0s, 0s])
  bench.hear(9, 0)
  bench.run(10, [0s, 0s])
  bench.hear(9, 1)  // This is a copy.
  expect bench.remembered() is none

  bench.store(9)
  bench.run(189, [0s, 0s])
  expect bench.remembered() == 20_000
  bench.run(1, [0s, 0s])
  expect bench.remembered() is none
}

test "the next archive to be stored replaces the total, even with one that's lower or too old" {
  var bench = Bench()
  bench.run(10, [0s, 0s])
  bench.deliver(8)
  bench.run(10, [0s, 0s])
  bench.deliver(9)
  bench.store(9)
  (ticks, left) = each((0, some(10_000)), (190, none))
  bench.run(ticks, [0s, 0s])
  expect bench.remembered() == 20_000
  bench.store(8)
  expect bench.remembered() == left
}

test "a transfer that isn't stored, or brought no piece, neither leaves a total nor clears one" {
  var bench = Bench()
  bench.run(10, [0s, 0s])
  bench.deliver(9)
  bench.store(9)
  bench.run(10, [0s, 0s])

  bench.deliver(8)
  bench.receiver.remove(TransferId(8))
  expect bench.remembered() == 10_000

  bench.admit(8)
  bench.hear(8, 0)  // Nothing was asked for.
  bench.store(8)
  expect bench.remembered() == 10_000
}

fn Bench.total(self) -> Int { @receiver.allowance.total }

// It remembers a total of 100,000 from four seconds ago, and has been idle since.
fn bench_after_archive() -> Bench {
  var bench = Bench()
  bench.run(100, [0s, 0s])
  bench.deliver(9)
  bench.store(9)
  bench.run(80, [])
  expect bench.remembered() == 100_000 and bench.total() == 0
  bench
}

// This sender probes in each tick, and so shows no use for its share.
fn Bench.probe(edit self, id: u64, ticks: Int, delays: [Duration] = []) {
  for _ in 0..ticks {
    @hear(id)
    @run(1, delays)
  }
}

test "a sender takes up the total when it's first heard, and may use it for two seconds" {
  var bench = bench_after_archive()
  bench.admit(8)
  bench.open(8)
  bench.run(10, [])
  expect bench.total() == 0

  for _ in 0..40 {
    bench.probe(8, 1)
    expect bench.total() == 100_000 and bench.shares() == [100_000]
  }

  bench.probe(8, 1)
  expect bench.total() == 100_000 and bench.shares() == [4000]
}

test "every new sender takes it up, together or in turn, and none is granted it twice" {
  var bench = bench_after_archive()
  for id in 6..9 {
    bench.admit(u64(id))
    bench.open(u64(id))
  }

  bench.hear(6)
  bench.probe(7, 1)
  expect bench.total() == 100_000 and bench.shares() == [50_000, 50_000]
  bench.run(60, [])
  expect bench.total() == 0

  bench.probe(7, 1)  // It isn't new.
  expect bench.total() == 1000
  bench.probe(8, 1)
  expect bench.total() == 100_000
}

test "a sender that's heard before the disk is ready takes up the total then, if it's still kept" {
  var bench = bench_after_archive()
  bench.admit(8)
  (ticks, total) = each((1, 100_000), (118, 100_000), (119, 1000))
  bench.probe(8, ticks)
  expect bench.total() == 0
  bench.open(8)
  bench.probe(8, 1)
  expect bench.total() == total
}

test "a sender that was heard before the archive was stored takes up nothing" {
  var bench = Bench()
  bench.run(100, [0s, 0s])
  bench.deliver(9)
  bench.run(100, [])
  bench.admit(8)
  bench.probe(8, 1)
  bench.store(9)
  bench.open(8)
  bench.probe(8, 1)
  expect bench.remembered() == 100_000 and bench.total() == 1000
}

test "an archive that's paused or lacks nothing takes up nothing, even once it's resumed" {
  var bench = bench_after_archive()
  for id in [7, 8] { bench.admit(u64(id)) }
  bench.hear(7)
  bench.probe(8, 1)
  bench.receiver.open(TransferId(7), Missing.nothing())
  bench.pause("file-8")
  bench.open(8)
  bench.probe(8, 1)
  expect bench.total() == 0 and bench.shares() == [0, 0]

  bench.receiver.follow("file-8", Terms { due: date }, date, bench.now())
  bench.probe(8, 10)
  expect bench.total() == 4000 and bench.remembered() == 100_000
}

test "taking up doesn't lower a total that has climbed higher" {
  var bench = Bench()
  bench.run(10, [0s, 0s])
  bench.deliver(9)
  bench.store(9)
  bench.run(10, [0s, 0s])
  bench.admit(8)
  bench.open(8)
  bench.probe(8, 1, [0s, 0s])
  expect bench.total() == 21_000
}

// A new sender can't see a queue that was there before it.
test "the total isn't raised while another sender's reading is above the target, or afterward" {
  var bench = bench_after_archive()
  if each(false, true) {
    for id in 10..60 { bench.admit(u64(id)) }  // In a crowd, the reading only holds the total.
  }

  bench.run(10, [0s, 0s])
  bench.run(1, [0s, 26ms])
  bench.run(each(0, 5), [0s])
  before = bench.total()
  bench.admit(8)
  bench.open(8)
  bench.probe(8, 1, [0s])
  expect bench.total() <= before

  bench.probe(8, 30, [0s, 0s])
  expect before < bench.total() <= before + 30_000
}

test "losses or a queue that's draining within the target don't stop the raise" {
  var bench = bench_after_archive()
  bench.run(10, [0s, 0s])
  mode: allowance.Mode = each(:losing, :draining)
  bench.run(1, if mode is :losing { [0s] } else { [0s, 26ms] })  // One datagram is lost or late.
  bench.run(1, [0s, 0s])
  bench.admit(8)
  bench.open(8)
  bench.probe(8, 1, [0s, 0s])
  expect bench.receiver.allowance.mode == mode and bench.total() == 100_000
}

// The line's rate is 256,000, and only the bytes that are left count.
test "a transfer with under a fifth of the line's rate left neither takes up, leaves nor clears" {
  (left, is_small) = each((1, true), (51_199, true), (51_200, false), (200_000, false))
  saved = piece_size * each(0, 1000)
  var bench = bench_after_archive()
  archive = Archive { name: "file", size: saved + left, digest: [0; 32] }
  expect bench.receiver.admit(TransferId(8), archive, bench.now()) == :started
  bench.probe(8, each(0, 3))
  bench.receiver.open(TransferId(8), Missing.after(saved, archive.size))
  bench.hear(8, pieces.count(saved))  // Its first piece comes too late to make it small.
  bench.probe(8, 1)
  expect bench.total() == if is_small { 1000 } else { 100_000 }

  for index in pieces.count(saved)..pieces.count(archive.size) {
    bench.hear(8, index, pieces.size_of(index, archive.size) else panic("it's in the archive"))
  }

  bench.store(8)
  expect bench.remembered() == 100_000
  bench.run(120, [])
  expect bench.remembered() == if is_small { none } else { some(100_000) }
}
