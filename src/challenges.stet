// Tells an offer that was just made from one that was recorded.
//
// A transfer starts only with an offer that repeats a recent challenge of this run. Nothing is kept
// for a challenge until it's used, so recordings can't crowd a real sender out.
must only panic explicitly

import /share/wire { Challenge, TransferId }

const sweep_interval = 1s

pub type Challenges {
  run: u64,
  began: MonotonicTime,
  swept_at: MonotonicTime,
  used: Set<(TransferId, Challenge)> = Set(),  // Each is kept until it has expired.
}

// `run` has to be random, so that no other run of the server has had it.
pub fn Challenges.new(run: u64, now: MonotonicTime) -> Challenges {
  Challenges { run, began: now, swept_at: now }
}

pub fn Challenges.issue(self, now: MonotonicTime) -> Challenge {
  claim result.run == @run and @issued_at(result) <= now

  issued_ms = Size.of((now - @began).ms()) else panic("the clock doesn't go back")
  Challenge { run: @run, issued_ms }
}

// Returns whether an offer with this id and challenge may start a transfer.
pub fn Challenges.redeem(
  edit self,
  id: TransferId,
  challenge: Challenge,
  now: MonotonicTime,
) -> Bool {
  claim result == (old self).accepts(id, challenge, now)

  // **Recordings.** An offer is no good after a restart, after five seconds, or a second time.
  claim if result { challenge.run == @run and now - @issued_at(challenge) < 5s }
  claim not @accepts(id, challenge, now)

  // And one that's no good never becomes good again.
  claim every other_id: TransferId, other: Challenge, later: MonotonicTime {
    if later >= now and @accepts(other_id, other, later) {
      (old self).accepts(other_id, other, now)
    }
  }

  if not @accepts(id, challenge, now) { return false }
  if now - @swept_at >= sweep_interval {
    began = @began
    @used.retain(((_, earlier)) => is_recent(earlier, began, now))
    @swept_at = now
  }

  @used.add((id, challenge))
  true
}

fn Challenges.accepts(self, id: TransferId, challenge: Challenge, now: MonotonicTime) -> Bool {
  challenge.run == @run and is_recent(challenge, @began, now) and not @used.has((id, challenge))
}

// An offer that's held back for longer than this belongs to a transfer that has ended by silence.
fn is_recent(challenge: Challenge, began: MonotonicTime, now: MonotonicTime) -> Bool {
  now - (began + Duration.from_ms(challenge.issued_ms)) < wire.silence_limit
}

spec fn Challenges.issued_at(self, challenge: Challenge) -> MonotonicTime {
  @began + Duration.from_ms(challenge.issued_ms)
}

test "a challenge is good for one offer of a transfer, within five seconds, in its own run" {
  start = Clock.monotonic()
  var challenges = Challenges(7, start), restarted = Challenges(8, start)
  challenge = challenges.issue(start + 1m)
  expect not restarted.redeem(TransferId(1), challenge, start + 1m)
  for id, delay in [0s, 2s, 4999ms] {
    expect challenges.redeem(TransferId(u64(id)), challenge, start + 1m + delay)
    expect not challenges.redeem(TransferId(0), challenge, start + 1m + delay)
  }

  expect not challenges.redeem(TransferId(9), challenge, start + 65s)
  expect challenges.redeem(TransferId(9), challenges.issue(start + 66s), start + 66s)
  expect challenges.used.size == 1
}
