// Remembered totals. A stored archive leaves its total behind, for the next file of its batch to go
// on from. Carryover keeps that total, and each transfer's Stage says what it may do with it.
must not panic

import /share/wire { TransferId }
import ./allowance { LineRate, Rate }

const lifetime = 10s

// An archive that takes up a remembered total counts as able to use it for this long.
const trust_time = 2s

// ## The total that's left

// The total as it was when an archive's last piece arrived.
pub data PastTotal { total: Rate, at: MonotonicTime }

pub type Carryover {
  pub readonly remembered: PastTotal? = none,     // It may be too old to use.
  unchecked: Map<TransferId, PastTotal> = Map(),  // Of archives that may yet be stored.
}

pub fn Carryover.new() -> Carryover { Carryover {} }

pub spec fn Carryover.holds(self, past: PastTotal) -> Bool {
  @remembered == past or any id: TransferId { @unchecked.get(id) == past }
}

pub fn Carryover.note_last_piece(edit self, id: TransferId, stage: Stage, past: PastTotal) {
  if stage is not :small { @unchecked[id] = past }
}

// A transfer with no last piece noted neither leaves a total nor clears one.
pub fn Carryover.note_stored(edit self, id: TransferId) {
  if @unchecked.get(id) is some(past) { @remembered = past }
}

pub fn Carryover.forget(edit self, id: TransferId) { _ = @unchecked.swap_remove(id) }

// Returns none if nothing is remembered.
pub fn Carryover.total(self, now: MonotonicTime) -> Rate? {
  past = try @remembered
  if now - past.at < lifetime { past.total } else { none }
}

// ## The transfers that take it up

// Whether a transfer takes up the total is decided once, at the first tick at which its sender is
// heard. That often comes before the transfer is opened, which is when the disk has said what the
// archive lacks and if it's paused. So if a total is remembered, the decision waits for that.
pub type Stage =
  | offered         // It hasn't been opened, and nothing is decided.
  | offered_afresh  // It hasn't been opened, and was heard while no total was remembered.
  | opened          // It has been opened, and nothing is decided.
  | small           // It takes up no total, and neither leaves one nor clears one.
  | afresh          // It took up no total, but may leave one.
  | took_up(total: Rate, at: MonotonicTime)

// A queue takes about a fifth of a second to be measured and cut, and a small transfer can be over
// by then. It would hand the total on uncut, however busy the line was. A batch of such files would
// keep adding to a queue that never drained, and that each new sender took for an empty line.
fn is_small(bytes_left: Int, line_rate: LineRate) -> Bool { bytes_left < line_rate.ceil_div(5) }

pub fn Stage.open(edit self, bytes_left: Int, line_rate: LineRate) {
  if is_small(bytes_left, line_rate) { self = :small }
  if self is :offered { self = :opened }
  if self is :offered_afresh { self = :afresh }
}

// Returns whether it takes up the remembered total now.
pub fn Stage.decide(edit self, remembered: Rate?, wants_share: Bool, now: MonotonicTime) -> Bool {
  match self {
    :offered => if remembered is none { self = :offered_afresh }
    :opened => {
      self = if wants_share and remembered is some(total) { :took_up(total, now) } else { :afresh }
      return self is not :afresh
    }
    :offered_afresh | :small | :afresh | :took_up(_, _) => {}
  }

  false
}

// The rate that it counts as able to use, whatever its pieces have shown.
pub fn Stage.trusted_rate(self, now: MonotonicTime) -> Rate {
  if self is :took_up(total, at) and now - at < trust_time { total } else { 0 }
}
