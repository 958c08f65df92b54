const policy = Policy { line_rate: 2_560_000, target: 25ms }

// Starts from a full line, or from nothing, and returns the total after some ticks.
fn total_after(ticks: Int, seen: Conditions, is_full: Bool = true, usable: Int = max_rate) -> Rate {
  var allowance = Allowance(policy)
  while is_full and allowance.total < policy.line_rate {
    allowance.adjust(Conditions { queueing: 0s }, max_rate)
  }

  for _ in 0..ticks { allowance.adjust(seen, usable) }
  allowance.total
}

test "the total climbs to the line's rate, more slowly near the target" {
  expect total_after(1, Conditions { queueing: 0s }, is_full: false) == 10_000
  expect total_after(1, Conditions { queueing: 25ms }, is_full: false) == 2_500
  expect total_after(999, Conditions { queueing: 0s }, is_full: false) == 2_560_000
}

test "the total doesn't climb past what the senders can use" {
  expect total_after(999, Conditions { queueing: 0s }, is_full: false, usable: 50_000) == 50_000
}

test "a longer queue brings a deeper cut, down to nothing" {
  expect total_after(1, Conditions { queueing: 25001us }) == 2_240_000
  expect total_after(1, Conditions { queueing: 100ms }) == 640_000
  expect total_after(1, Conditions { queueing: forever }) == 0
  expect total_after(120, Conditions { queueing: 26ms }) == 0
}

test "loss, a slow disk and silence each cut the total" {
  expect total_after(1, Conditions { queueing: 0s, is_losing: true }) == 2_240_000
  expect total_after(1, Conditions { queueing: 0s, is_disk_behind: true }) == 2_240_000
  expect total_after(1, Conditions { queueing: none }) == 1_280_000
}

test "after a cut, the total waits until the queue has stopped getting shorter" {
  var allowance = Allowance(policy)
  allowance.adjust(Conditions { queueing: 26ms }, max_rate)
  for queueing in reverse 5..25 {
    allowance.adjust(Conditions { queueing: 1ms * queueing }, max_rate)
  }

  for _ in 1..settling_ticks { allowance.adjust(Conditions { queueing: 5ms }, max_rate) }
  expect allowance.total == 0 and allowance.mode == :draining

  allowance.adjust(Conditions { queueing: 5ms }, max_rate)
  expect allowance.total == 10_000
}
