// The grants that senders may still be obeying.
//
// A grant can be lost or late, so until a sender's earlier ones have lapsed, it may be obeying any
// of them. Its share can't go to another sender before then, even if it has finished or gone.
must only panic explicitly

import /share/wire { TransferId }
import ./allowance { Rate }

// This allows for a sender's clock that runs slow.
pub const hold_time = wire.grant_lifetime + 10ms

// The claims about shares are in terms of these two, so they'd hold whatever these were.
claim wire.grant_lifetime == 1s and hold_time > 1s

// The ticks from one that `began` it until now. `ceiling` is the highest total in that time, and
// `highest` has each sender's highest share.
pub type Period {
  pub readonly began: MonotonicTime,
  pub readonly ceiling: Rate,
  pub readonly highest: Map<TransferId, Rate> = Map(),
  used: Rate = 0,
}
  // **Shares.** Whichever of this period's grants each sender obeys, they fit within its ceiling.
  claim @highest.values().sum() == @used and @used <= @ceiling

pub fn Period.highest_of(self, id: TransferId) -> Rate { @highest.get(id) else 0 }

// The most that this sender could have, if all the others are obeying their highest shares.
fn Period.room_for(self, id: TransferId) -> Int { @ceiling - @used + @highest_of(id) }

fn Period.record(edit self, id: TransferId, share: Rate) {
  require share <= @room_for(id)
  claim @highest_of(id) >= share and @keeps(old self)

  before = @highest_of(id)
  if share <= before { return }
  @highest[id] = share
  @used += share - before
}

// It's the same period, and has forgotten no grant.
spec fn Period.keeps(self, earlier: Period) -> Bool {
  @began == earlier.began and @ceiling == earlier.ceiling and @covers(earlier)
}

spec fn Period.covers(self, earlier: Period) -> Bool {
  every id: TransferId { @highest_of(id) >= earlier.highest_of(id) }
}

// There's a period for each tick whose grants may not have lapsed. The oldest is first.
pub type Outstanding { pub readonly periods: List<Period> = [] }

pub fn Outstanding.new() -> Outstanding { Outstanding {} }

// Every period allows for this grant.
pub spec fn Outstanding.counts(self, id: TransferId, share: Int) -> Bool {
  every period in @periods { share <= period.highest_of(id) }
}

// What a tick has to leave. It begins a period, and each that's still live goes on, with no grant
// forgotten and no ceiling raised past the total.
pub spec fn Outstanding.follows(
  self,
  earlier: Outstanding,
  total: Int,
  now: MonotonicTime,
) -> Bool {
  live = earlier.periods.filter(period => now - period.began < hold_time)
  @periods.size == live.size + 1
    and @periods[live.size].began == now
    and @periods[live.size].ceiling == total
    and every i, period in live {
      @periods[i].began == period.began
        and @periods[i].ceiling == max(period.ceiling, total)
        and @periods[i].covers(period)
    }
}

// Call this before a tick's grants.
pub fn Outstanding.begin_tick(edit self, total: Rate, now: MonotonicTime) {
  claim @follows(old self, total, now)

  @periods.retain(period => now - period.began < hold_time)
  for edit period in @periods { period.ceiling = max(period.ceiling, total) }
  @periods.push(Period { began: now, ceiling: total })
}

pub spec fn Outstanding.keeps(self, earlier: Outstanding) -> Bool {
  @periods.size == earlier.periods.size
    and every i, period in earlier.periods { @periods[i].keeps(period) }
}

// Returns as much of `portion` as is free, and records that it was granted.
pub fn Outstanding.grant(edit self, id: TransferId, portion: Rate) -> Rate {
  claim result <= portion and @counts(id, result) and @keeps(old self)

  // Nothing is held back without need.
  claim result == portion or any period in old @periods { result == period.room_for(id) }

  share = min(portion, @periods.map(period => period.room_for(id)).min() else portion)
  for edit period in @periods { period.record(id, share) }
  share
}
