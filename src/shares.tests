import ./terms { Rank }

// These all have the same target, so the one that needs least goes first.
fn needing(needed: Rate, usable: Rate = 1_000_000, rank: Rank = :normal) -> Request {
  Request {
    needed,
    usable,
    standing: Standing { rank, bytes_left: 60 * needed, time_left: 1m, name: "a" },
  }
}

test "needs come first, and what's spare is split equally" {
  expect divide(1000, [needing(600), needing(200)]) == [700, 300]
  expect divide(1000, [needing(0), needing(0), needing(0)]) == [333, 333, 333]
}

test "when the total is short, needs are met in turn, and the last keeps its quarter" {
  expect divide(1000, [needing(900_000), needing(100), needing(50_000)]) == [83, 100, 817]
}

test "what a slow sender can't use goes to the others" {
  expect divide(1000, [needing(900_000, usable: 50), needing(10)]) == [50, 950]
}

test "there may be nothing to divide, or nobody to give it to" {
  expect divide(0, [needing(5), needing(0)]) == [0, 0]
  expect divide(1000, []).is_empty()
}

test "only rounding goes to waste" (total: u16, wishes: List<(u16, u16)>) {
  requests = wishes.first_items(max_senders).map(((needed, usable)) => needing(needed, usable))
  given = divide(total, requests).sum()
  expect given >= min(Int(total), requests.sum(request => request.usable)) - requests.size
}

test "an archive with time in hand doesn't crawl beside a late one" {
  expect divide(1000, [needing(900_000), needing(1)]) == [875, 125]
}

fn late(rank: Rank) -> Request {
  request = needing(1_250_000, rank: rank)
  Request { ..request, standing: Standing { ..request.standing, time_left: -1s } }
}

test "ranks go in turn, and a late archive goes last only in its own" {
  (a, b) = (needing(100_000, rank: :high), needing(300_000))
  (c, d) = (needing(600_000), needing(200_000, rank: :low))
  expect divide(960_000, [a, b, c, d]) == [100_000, 300_000, 500_000, 60_000]
  expect divide(960_000, [d, c, b, a]) == [60_000, 500_000, 300_000, 100_000]
  expect divide(960_000, [a, b, d]) == [220_000, 420_000, 320_000]
  expect divide(960_000, [a, b, Request { ..c, usable: 240_000 }, d])
    == [140_000, 340_000, 240_000, 240_000]
  expect divide(960_000, [a, late(:normal), c, d]) == [100_000, 200_000, 600_000, 60_000]
  expect divide(960_000, [late(:high), b, c, d]) == [780_000, 60_000, 60_000, 60_000]
}
