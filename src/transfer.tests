import /share/pieces { Gap, piece_size }

const start = MonotonicTime.distant_past()
const date = Moment.epoch()
const policy = Policy { line_rate: 256_000, target: 25ms }

// The archive has 100 pieces, and the last is one byte.
fn opened(time_left: Duration = 1h) -> Transfer {
  archive = Archive { name: "ledger", size: 99 * piece_size + 1, digest: [0; 32] }
  var transfer = Transfer(archive, start)
  transfer.follow(Terms { due: date + time_left }, date, start)
  transfer.open(Missing.everything(archive.size), policy)
  transfer.hear(0, 0s, start)
  transfer
}

fn piece(index: pieces.PieceIndex, size: Size = piece_size) -> Piece {
  Piece { index, bytes: List.filled(size, u8(1)) }
}

test "a piece is kept once, and only if it belongs to the archive" {
  var transfer = opened()
  for wrong in [piece(0, size: 1), piece(99), piece(100), piece(100, size: 0)] {
    _ = transfer.accept(wrong)
  }

  for right in [piece(1), piece(1), piece(99, size: 1)] { _ = transfer.accept(right) }

  expect transfer.grant(0, Cadence(1, policy.line_rate, 0)).gaps
    == [Gap { start: 0, end: 1 }, Gap { start: 2, end: 99 }]
  expect transfer.take_arrivals(start).pieces.map(kept => kept.index) == [1, 99]
  expect transfer.backlog() == 2
  expect transfer.take_arrivals(start).pieces.is_empty()
  expect transfer.backlog() == 0
}

test "only the piece that completes an archive is its last" {
  var transfer = opened()
  for index in 0..99 { expect not transfer.accept(piece(index)) }
  expect transfer.accept(piece(99, size: 1))
  expect not transfer.accept(piece(99, size: 1))
}

test "an archive needs more as its target nears, and the whole of itself once it's late" {
  expect opened(time_left: 110s).request(policy, start).needed == 1582
  expect opened(time_left: each(5s, 0s, -1h)).request(policy, start).needed == 158_125
}

test "a new target changes the need, and a step in the server's date doesn't" {
  var transfer = opened(time_left: -1h)
  for today in [date, date + 24h] {
    transfer.follow(Terms { due: date + 110s }, today, start + 1m)
    expect transfer.request(policy, start + 1m).needed == 1582
  }
}

test "an archive's turn goes by the bytes that it still lacks, and the time to its target" {
  var transfer = opened(time_left: 5s)
  _ = transfer.accept(piece(7))
  expect transfer.request(policy, start + 1s).standing
    == Standing { rank: :normal, bytes_left: 98 * piece_size + 1, time_left: 4s, name: "ledger" }
}

test "a sender is given up on after five silent seconds, and copies don't keep it going" {
  var transfer = opened()
  transfer.hear(0, 4s, start + 4s)
  expect not transfer.take_arrivals(start + 5s).is_abandoned
  expect transfer.take_arrivals(start + 5001ms).is_abandoned
}

test "the pace counts each piece once, and isn't given until the transfer has warmed up" {
  var transfer = opened()
  for index in 0..15 {
    expect transfer.pace(start + 1s * index) == :starting
    for _ in 0..2 { _ = transfer.accept(piece(index)) }
    _ = transfer.tick(1s, false, policy.target)
  }

  expect transfer.pace(start + 15s) == :bytes_a_second(piece_size)
}

test "an archive that has all arrived isn't yielding while it waits to be checked" {
  var transfer = opened()
  _ = transfer.tick(1s, true, policy.target)
  transfer.open(Missing.nothing(), policy)
  _ = transfer.tick(1s, true, policy.target)
  expect transfer.take_arrivals(start).yielded == 1s
}

test "a pause isn't yielding, is left out of the pace, and is followed by a new warm-up" {
  var transfer = opened()
  for second in 0..135 {
    (now, is_paused) = (start + 1s * second, 20 <= second < 120)
    transfer.follow(Terms { due: date + 1h, is_paused }, date, now)
    expect (transfer.pace(now) == :starting) == (second is not 15..=19)
    if not is_paused { _ = transfer.accept(piece(second % 100)) }
    _ = transfer.tick(1s, true, policy.target)
  }

  expect transfer.pace(start + 135s) == :bytes_a_second(piece_size)
  expect transfer.take_arrivals(start).yielded == 35s
}

test "an archive that took up a total can use no less than before, and nothing once it has arrived" {
  (total, usable) = each((100_000, 100_000), (10, 4000))
  var transfer = opened()
  expect transfer.take_up(total, start) and transfer.request(policy, start).usable == usable
  transfer.open(Missing.nothing(), policy)
  expect transfer.request(policy, start).usable == 0
}
