// How often senders probe, and are answered. Those datagrams are outside the total, so in a crowd
// they have to be fewer, or they alone would keep the payments waiting.
must only panic explicitly

import /share/wire { Grant, ProbeInterval, max_probe_interval, min_probe_interval }
import ./allowance { LineRate, Rate, tick_length }
import ./shares { max_senders }

// A sender that's heard this often gets each grant before the last has lapsed. Senders that stop
// and start fall into step, and then make a queue on an empty line.
const renewal_interval = 500ms

// A smaller cut saves the line little more than its grant would cost.
const urgent_cut = 2 * wire.probe_cost

// When the total is nothing, all the probes together may take one part in this many of the line.
const probe_part = 60

// The most senders whose probes fit in that part at the shortest interval. Any more are a crowd.
pub fn max_uncrowded(line_rate: LineRate) -> Size {
  line_rate * min_probe_interval.ms() / (probe_part * wire.probe_cost * 1000)
}

expect max_uncrowded(1_250_000) == 19

// `slowest` is the probe interval when the total is nothing.
pub type Cadence {
  pub readonly probe_interval: ProbeInterval,
  slowest: ProbeInterval,
  is_crowded: Bool,
}
  claim min(@slowest, renewal_interval) <= @probe_interval <= @slowest
  claim @is_crowded == (@slowest > min_probe_interval)

pub fn Cadence.new(senders: Size, line_rate: LineRate, total: Rate) -> Cadence {
  require senders <= max_senders

  // **Crowds.** Probes yield with the total, down to a sixtieth of a line that can bear the
  // senders.
  claim if line_rate >= 4200 * senders {
    60 * senders * 105 * 1000 <= max(line_rate, 60 * total) * result.probe_interval.ms()
  }

  // Fewer senders are never taken for a crowd. On 10 Mbit/s, that's up to 19.
  claim if 63_000 * senders <= line_rate { result.fresh_for() == 1s }

  slowest = time_for(probe_part * senders, line_rate)
  affordable = if total == 0 { slowest } else { time_for(senders, total) }
  Cadence {
    probe_interval: min(slowest, max(affordable, renewal_interval)),
    slowest,
    is_crowded: senders > max_uncrowded(line_rate),
  }
}

// How long this many probes take at that rate, or the nearest interval that the protocol allows.
fn time_for(probes: Size, rate: Rate) -> ProbeInterval {
  require probes <= probe_part * max_senders and rate > 0

  time = 1ms * (probes * wire.probe_cost * 1000).ceil_div(rate)
  min(max(time, min_probe_interval), max_probe_interval)
}

// A sender is being heard for this long after its latest reading.
pub fn Cadence.heard_for(self) -> Duration {
  // The claims about yielding are in terms of this and `fresh_for`, so they'd hold if those were
  // 0s.
  claim result >= 1s and result > @probe_interval

  1s + @slowest - min_probe_interval
}

// A reading goes on cutting the total for this long. In a crowd that's for just one tick, since its
// sender's next reading may come long after the queue has gone. But a tick with no fresh reading
// from anyone goes by the older ones, and so cuts again.
pub fn Cadence.fresh_for(self) -> Duration {
  claim result + 1us >= 50ms
  claim if @probe_interval == 100ms { result >= 1s }

  if @is_crowded { tick_length - 1us } else { @heard_for() }
}

// The latest grant that a sender was sent.
pub data Told { grant: Grant, at: MonotonicTime }

pub fn Cadence.is_worth_sending(self, grant: Grant, last: Told, now: MonotonicTime) -> Bool {
  not @is_crowded
    or last.grant.share - grant.share >= urgent_cut
    or (grant.seen > last.grant.seen and now - last.at >= @slowest / 4)
}
