// How fast the senders may go, all together.
//
// The total climbs slowly and falls quickly. After a fall it waits for the queue to drain, or the
// archives' own queue would stand, pass for the line's minimum delay, and be built on.
must not panic

pub const tick_length = 50ms

// A queue has drained once it has gone this many ticks without getting shorter.
const settling_ticks = 10

// Senders that exactly fill the line never let a queue drain, and one that grows slowly enough
// passes for drift. So after this many ticks at the line's rate, the total falls anyway.
const max_full_ticks = 200

// Rates are in bytes a second, counting each datagram's headers.
pub const max_rate = 100_000_000_000

pub type Rate = Int where 0 <= it <= max_rate
pub type LineRate = Int where 32_000 <= it <= max_rate
pub type Target = Duration where 1ms <= it <= 10s

// `target` is the most queueing that the archives may ride on.
pub data Policy { line_rate: LineRate, target: Target }

// On an empty line, the total climbs by this much each tick, so it takes 13 s to fill the line.
pub fn Policy.step(self) -> Rate { @line_rate / 256 }

// What was seen since the last tick. `queueing` is none if nothing could be measured.
// `may_be_queueing` says that some sender's latest reading, however old, is above the target.
pub data Conditions {
  queueing: Duration?,
  may_be_queueing: Bool = false,
  is_losing: Bool = false,
  is_disk_behind: Bool = false,
}

// Why the total did what it did at the last tick.
pub table Mode | is_yielding: Bool | description: Str {
  unmeasured   | false             | "no sender is being heard"
  clear        | false             | "the line is clear"
  draining     | false             | "letting a queue drain"
  queueing     | true              | "yielding to a queue"
  losing       | true              | "yielding to lost pieces"
  disk_behind  | false             | "waiting for the disk"
}

data Drain { shortest: Duration, ticks_left: Size = settling_ticks }

pub type Allowance {
  pub readonly policy: Policy,
  pub readonly mode: Mode = :unmeasured,
  pub readonly total: Rate = 0,
  drain: Drain? = none,
  full_ticks: Size = 0,  // How long it has been at the line's rate.
}
  claim @total <= @policy.line_rate

pub fn Allowance.new(policy: Policy) -> Allowance { Allowance { policy } }

// Call this once a tick. `usable` is the most that the senders could make use of.
pub fn Allowance.adjust(edit self, seen: Conditions, usable: Int) {
  // **Yielding.** Above the target the total never grows, and it loses at least an eighth.
  claim if seen.queueing is some(queueing) and queueing > @policy.target {
    8 * @total <= 7 * old @total and @mode.is_yielding
  }

  // Nor does it grow on no evidence, or on bad news of another kind. It never grows in a leap.
  claim if seen.queueing is none or seen.may_be_queueing or seen.is_losing or seen.is_disk_behind {
    @total <= old @total
  }

  claim @total <= old @total + @policy.line_rate / 256

  // The archives do get a line that's clear, once any queue has drained.
  claim if seen.queueing is some(queueing)
      and queueing <= @policy.target
      and not seen.may_be_queueing
      and not seen.is_losing
      and not seen.is_disk_behind
      and old @drain is none
      and old @total < min(usable, @policy.line_rate) {
    @total > old @total
  }

  claim @policy == old @policy

  @ease_off_if_full()
  if seen.queueing is some(queueing) { @drain = follow_drain(@drain, queueing, @policy.target) }
  (mode, total) = decide(@policy, @total, seen, usable, is_draining: @drain is not none)
  @mode = mode
  @total = total
}

// Goes back up to a remembered total, unless any sender's queueing is above the target.
pub fn Allowance.take_up(edit self, remembered: Rate, seen: Conditions) {
  require remembered <= @policy.line_rate

  // **Batches.** It never lowers the total, and raises it to nothing but the remembered one.
  claim @total >= old @total and (@total == old @total or @total == remembered)

  // Only a queue, or having no reading, stands in its way.
  claim if seen.queueing is some(queueing)
      and queueing <= @policy.target
      and not seen.may_be_queueing {
    @total >= remembered
  } else {
    @total == old @total
  }

  claim @policy == old @policy

  if seen.queueing is some(queueing) and queueing <= @policy.target and not seen.may_be_queueing {
    @total = max(@total, remembered)
  }
}

fn Allowance.ease_off_if_full(edit self) {
  if @total < @policy.line_rate {
    @full_ticks = 0
  } else if @full_ticks < max_full_ticks {
    @full_ticks += 1
  } else {
    @total = @total * 7 / 8
    @drain = Drain { shortest: forever }
  }
}

// Returns none if there's no queue to wait for.
fn follow_drain(drain: Drain?, queueing: Duration, target: Target) -> Drain? {
  if queueing > target { return Drain { shortest: queueing } }
  Drain { shortest, ticks_left } = try drain
  if queueing < shortest { return Drain { shortest: queueing } }
  if ticks_left > 1 { Drain { shortest, ticks_left: ticks_left - 1 } } else { none }
}

fn decide(
  policy: Policy,
  total: Rate,
  seen: Conditions,
  usable: Int,
  is_draining: Bool,
) -> (Mode, Rate) {
  queueing = seen.queueing else return (:unmeasured, total / 2)
  if queueing > policy.target { return (:queueing, shrunk(policy, total, queueing)) }
  if seen.is_losing { return (:losing, total * 7 / 8) }
  if seen.is_disk_behind { return (:disk_behind, total * 7 / 8) }
  if is_draining or seen.may_be_queueing { return (:draining, total) }

  // A line hasn't been shown to bear an allowance that nobody is using.
  (:clear, if total < usable { grown(policy, total, queueing) } else { total })
}

// The longer the queue, the deeper the cut.
fn shrunk(policy: Policy, total: Rate, queueing: Duration) -> Rate {
  require queueing > policy.target

  min(total * 7 / 8, total * policy.target.micros() / queueing.micros())
}

// The climb slows to a quarter as the queue nears the target. If it stopped, the queue could stand.
fn grown(policy: Policy, total: Rate, queueing: Duration) -> Rate {
  quarters = if queueing < policy.target / 4 {
    4
  } else if queueing < policy.target / 2 {
    2
  } else {
    1
  }

  min(total + policy.step() * quarters / 4, policy.line_rate)
}
