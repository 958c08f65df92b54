// The total that a stored archive leaves behind, for the next file of its batch to go on from.
must not panic

import /share/wire { TransferId }
import ./allowance { Rate }

const lifetime = 10s

// The total as it was when an archive's last piece arrived.
pub data PastTotal { total: Rate, at: MonotonicTime }

pub type Carryover {
  pub readonly remembered: PastTotal? = none,     // It may be too old to use.
  unchecked: Map<TransferId, PastTotal> = Map(),  // Of archives that may yet be stored.
}

pub fn Carryover.new() -> Carryover { Carryover {} }

pub spec fn Carryover.holds(self, past: PastTotal) -> Bool {
  @remembered == past or any id: TransferId { @unchecked.get(id) == past }
}

pub fn Carryover.note_last_piece(edit self, id: TransferId, past: PastTotal) {
  @unchecked[id] = past
}

// A transfer with no last piece noted neither leaves a total nor clears one.
pub fn Carryover.note_stored(edit self, id: TransferId) {
  if @unchecked.get(id) is some(past) { @remembered = past }
}

pub fn Carryover.forget(edit self, id: TransferId) { _ = @unchecked.swap_remove(id) }

// Returns none if nothing is remembered.
pub fn Carryover.total(self, now: MonotonicTime) -> Rate? {
  past = try @remembered
  if now - past.at < lifetime { past.total } else { none }
}
