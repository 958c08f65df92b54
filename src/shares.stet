// Divides the total allowance among the senders. A target decides who gets more of the total, and
// has no way to change the total itself.
must only panic explicitly

import ./allowance { Rate }
import ./standing { Standing }

pub const max_senders = 256

// `needed` is the rate that would meet the archive's target, and `usable` the most that its sender
// could make use of.
pub data Request { needed: Rate, usable: Rate, standing: Standing }

// Each gets a quarter of an equal part, and then each in turn is raised to its need. What's spare
// is split equally. The shares are in the order of the requests.
pub fn divide(total: Rate, requests: [Request]) -> List<Rate> {
  require requests.size <= max_senders

  // **Shares.** They add up to no more than the total.
  claim result.size == requests.size and result.sum() <= total

  // However far back an archive is, it isn't starved.
  claim every i, request in requests {
    min(total / requests.size / 4, request.usable) <= result[i] <= request.usable
  }

  // **Turns.** None gets more than that while one ahead of it has less than it needs and can use.
  claim every i, first in requests {
    every j, second in requests {
      if first.standing.is_ahead_of(second.standing)
          and result[i] < min(first.needed, first.usable) {
        result[j] <= total / requests.size / 4
      }
    }
  }

  // One goes short only if the whole total has gone on quarters and needs.
  claim every i, request in requests {
    if result[i] < min(request.needed, request.usable) {
      result.sum() == total
        and every j, other in requests { result[j] <= max(other.needed, total / requests.size / 4) }
    }
  }

  if requests.is_empty() { return [] }
  needs = meet_needs(total, requests, least: total / requests.size / 4)
  room: List<Rate> = List.filled_by(requests.size, i => requests[i].usable - needs[i])
  extras = split_fairly(total - needs.sum(), room)

  var shares = List<Rate>()
  for i in 0..requests.size {
    invariant shares.size == i and shares.sum() == needs[..i].sum() + extras[..i].sum()
    invariant every j in 0..i { shares[j] == needs[j] + extras[j] }

    shares.push(needs[i] + extras[i])
  }

  shares
}

fn meet_needs(total: Rate, requests: [Request], least: Rate) -> List<Rate> {
  var shares = capped(requests.map(request => request.usable), least)
  var left: Rate = total - shares.sum()
  for i in standing.turns(requests.map(request => request.standing)) {
    wanted = min(requests[i].needed, requests[i].usable)
    if shares[i] >= wanted { continue }
    raise = min(wanted - shares[i], left)
    shares[i] += raise
    left -= raise
  }

  shares
}

// Gives everyone the same, as much as the budget allows, except that nobody gets over their limit.
fn split_fairly(budget: Rate, limits: [Rate]) -> List<Rate> {
  require limits.size <= max_senders
  claim result.size == limits.size and result.sum() <= budget
  claim every i, limit in limits { min(limit, budget / limits.size) <= result[i] <= limit }

  if limits.is_empty() { return [] }

  var level: Rate = budget / limits.size, too_high: Int = budget + 1
  while too_high - level > 1 {
    invariant budget / limits.size <= level < too_high <= budget + 1
    invariant capped(limits, level).sum() <= budget

    middle: Rate = (level + too_high) / 2
    if capped(limits, middle).sum() <= budget { level = middle } else { too_high = middle }
  }

  capped(limits, level)
}

fn capped(limits: [Rate], level: Rate) -> List<Rate> {
  claim result.sum() <= limits.size * level

  limits.map(limit => min(limit, level))
}
