// Divides the total allowance among the senders. A target decides who gets more of the total, and
// has no way to change the total itself.
must only panic explicitly

import ./allowance { Rate }

pub const max_senders = 256

// `needed` is the rate that would meet the archive's target, and `usable` the most that its sender
// could make use of.
pub data Request { needed: Rate, usable: Rate }

// Needs are met first, counting each as at least a quarter of an equal part. What's spare is then
// split equally. The shares are in the order of the requests.
pub fn divide(total: Rate, requests: [Request]) -> List<Rate> {
  require requests.size <= max_senders

  // **Shares.** They add up to no more than the total.
  claim result.size == requests.size and result.sum() <= total

  // However late the others are, a sender gets what it needs, or else at least an equal part.
  claim every i, request in requests {
    min(min(request.needed, request.usable), total / requests.size) <= result[i] <= request.usable
  }

  // An archive with time in hand gets ahead while it can, since the line may be busier later.
  least: Rate = if requests.is_empty() { 0 } else { total / requests.size / 4 }
  needs =
    split_fairly(total, requests.map(request => min(max(request.needed, least), request.usable)))
  room: List<Rate> = List.filled_by(requests.size, i => requests[i].usable - needs[i])
  extras = split_fairly(total - needs.sum(), room)

  var shares = List<Rate>()
  for i in 0..requests.size {
    invariant shares.size == i and shares.sum() == needs[..i].sum() + extras[..i].sum()
    invariant every j in 0..i { shares[j] == needs[j] + extras[j] }

    shares.push(needs[i] + extras[i])
  }

  shares
}

// Gives everyone the same, as much as the budget allows, except that nobody gets over their limit.
fn split_fairly(budget: Rate, limits: [Rate]) -> List<Rate> {
  require limits.size <= max_senders
  claim result.size == limits.size and result.sum() <= budget
  claim every i, limit in limits { min(limit, budget / limits.size) <= result[i] <= limit }

  if limits.is_empty() { return [] }

  var level: Rate = budget / limits.size, too_high: Int = budget + 1
  while too_high - level > 1 {
    invariant budget / limits.size <= level < too_high <= budget + 1
    invariant capped(limits, level).sum() <= budget

    middle: Rate = (level + too_high) / 2
    if capped(limits, middle).sum() <= budget { level = middle } else { too_high = middle }
  }

  capped(limits, level)
}

fn capped(limits: [Rate], level: Rate) -> List<Rate> {
  claim result.sum() <= limits.size * level

  limits.map(limit => min(limit, level))
}
