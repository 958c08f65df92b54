// The grants that senders may still be obeying.
//
// A grant can be lost or late, so until a sender's earlier ones have lapsed, it may be obeying any
// of them. Its share can't go to another sender before then, even if it has finished or gone.
must only panic explicitly

import /share/wire { TransferId }
import ./allowance { Rate }

// This allows for a sender's clock that runs slow.
pub const hold_time = wire.grant_lifetime + 10ms

// The ticks from one that `began` it until now. `ceiling` is the highest total in that time, and
// `highest` has each sender's highest share.
pub type Period {
  pub readonly began: MonotonicTime,
  pub readonly ceiling: Rate,
  pub readonly highest: Map<TransferId, Rate> = Map(),
  used: Rate = 0,
}
  // **Shares.** Whichever of this period's grants each sender obeys, they fit within its ceiling.
  claim @highest.values().sum() == @used and @used <= @ceiling

pub fn Period.highest_of(self, id: TransferId) -> Rate { @highest.get(id) else 0 }

// The most that this sender could have, if all the others are obeying their highest shares.
fn Period.room_for(self, id: TransferId) -> Int { @ceiling - @used + @highest_of(id) }

fn Period.record(edit self, id: TransferId, share: Rate) {
  require share <= @room_for(id)

  before = @highest_of(id)
  if share <= before { return }
  @highest[id] = share
  @used += share - before
}

// There's a period for each tick whose grants may not have lapsed. The oldest is first.
pub type Outstanding { pub readonly periods: List<Period> = [] }

pub fn Outstanding.new() -> Outstanding { Outstanding {} }

// Call this before a tick's grants.
pub fn Outstanding.begin_tick(edit self, total: Rate, now: MonotonicTime) {
  @periods.retain(period => now - period.began < hold_time)
  for edit period in @periods { period.ceiling = max(period.ceiling, total) }
  @periods.push(Period { began: now, ceiling: total })
}

// Returns as much of `portion` as is free, and records that it was granted.
pub fn Outstanding.grant(edit self, id: TransferId, portion: Rate) -> Rate {
  var share = portion
  for period in @periods { share = min(share, period.room_for(id)) }
  for edit period in @periods { period.record(id, share) }
  share
}
