// Divides the total allowance among the senders. A target decides who gets more of the total, and
// has no way to change the total itself.
must only panic explicitly

import ./allowance { Rate }
import ./standing { Standing }

pub const max_senders = 256

// `needed` is the rate that would meet the archive's target, and `usable` the most that its sender
// could make use of.
pub data Request { needed: Rate, usable: Rate, standing: Standing }

fn Request.wanted(self) -> Rate { min(@needed, @usable) }

// Each gets a quarter of an equal part, and then each in turn is raised to its need. What's spare
// is split equally. The shares are in the order of the requests.
pub fn divide(total: Rate, requests: [Request]) -> List<Rate> {
  require requests.size <= max_senders

  // **Shares.** They add up to no more than the total.
  claim result.size == requests.size and result.sum() <= total

  // However far back an archive is, it isn't starved.
  claim every i, request in requests {
    min(total / requests.size / 4, request.usable) <= result[i] <= request.usable
  }

  // **Turns.** None gets more than that while one ahead of it has less than it needs and can use.
  claim requests.is_empty() or are_in_turn(result, requests, total / requests.size / 4)

  // One goes short only if the whole total has gone on quarters and needs.
  claim every i, request in requests {
    if result[i] < min(request.needed, request.usable) {
      result.sum() == total
        and every j, other in requests { result[j] <= max(other.needed, total / requests.size / 4) }
    }
  }

  if requests.is_empty() { return [] }
  needs = meet_needs(total, requests, least: total / requests.size / 4)
  room: List<Rate> = List.filled_by(requests.size, i => requests[i].usable - needs[i])
  extras = split_fairly(total - needs.sum(), room)

  var shares = List<Rate>()
  for i in 0..requests.size {
    invariant shares.size == i and shares.sum() == needs[..i].sum() + extras[..i].sum()
    invariant every j in 0..i { shares[j] == needs[j] + extras[j] }

    shares.push(needs[i] + extras[i])
  }

  shares
}

fn meet_needs(total: Rate, requests: [Request], least: Rate) -> List<Rate> {
  require requests.size <= max_senders and requests.size * least <= total
  claim result.size == requests.size and result.sum() <= total
  claim are_in_range(result, requests, least) and are_in_turn(result, requests, least)
  claim every i, request in requests { result[i] >= request.wanted() or result.sum() == total }

  var shares = capped(requests.map(request => request.usable), least)
  var left: Rate = total - shares.sum()
  turns = standing.turns(requests.map(request => request.standing))
  for at, i in turns {
    invariant shares.size == requests.size and shares.sum() + left == total
    invariant are_in_range(shares, requests, least) and are_in_turn(shares, requests, least)
    invariant every k in 0..at { shares[turns[k]] >= requests[turns[k]].wanted() or left == 0 }

    raise = min(requests[i].wanted() - shares[i], left)
    if raise <= 0 { continue }
    shares[i] += raise
    left -= raise
  }

  shares
}

spec fn are_in_range(shares: [Rate], requests: [Request], least: Int) -> Bool {
  shares.size == requests.size and every i, request in requests {
    min(least, request.usable) <= shares[i] <= min(max(least, request.needed), request.usable)
  }
}

spec fn are_in_turn(shares: [Rate], requests: [Request], least: Int) -> Bool {
  shares.size == requests.size and every i, first in requests {
    every j, second in requests {
      if first.standing.is_ahead_of(second.standing) and shares[j] > least {
        shares[i] >= min(first.needed, first.usable)
      }
    }
  }
}

// Gives everyone the same, as much as the budget allows, except that nobody gets over their limit.
fn split_fairly(budget: Rate, limits: [Rate]) -> List<Rate> {
  require limits.size <= max_senders
  claim result.size == limits.size and result.sum() <= budget
  claim every i, limit in limits { min(limit, budget / limits.size) <= result[i] <= limit }

  if limits.is_empty() { return [] }

  var level: Rate = budget / limits.size, too_high: Int = budget + 1
  while too_high - level > 1 {
    invariant budget / limits.size <= level < too_high <= budget + 1
    invariant capped(limits, level).sum() <= budget

    middle: Rate = (level + too_high) / 2
    if capped(limits, middle).sum() <= budget { level = middle } else { too_high = middle }
  }

  capped(limits, level)
}

fn capped(limits: [Rate], level: Rate) -> List<Rate> {
  claim result.sum() <= limits.size * level

  limits.map(limit => min(limit, level))
}
