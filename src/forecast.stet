// Whether an unfinished archive will meet its target, if it keeps its recent pace.
must only panic explicitly

import /share/archive { ByteCount }
import ./allowance { LineRate, Rate }

// The allowance takes about this long to climb, so a pace means little before then.
const warm_up = 15s

// `bytes_a_second` counts only the archive's own bytes, and each just once.
pub type Pace = no_sender | starting | bytes_a_second(Rate)

pub fn Pace.after(elapsed: Duration, rate: Rate) -> Pace {
  if elapsed < warm_up { :starting } else { :bytes_a_second(rate) }
}

pub table Outlook  | is_miss: Bool | label: Str {
  missed           | true          | "MISSED"
  will_miss        | true          | "WILL MISS"
  no_sender        | true          | "WILL MISS (no sender)"
  missed_paused    | true          | "MISSED (paused)"
  will_miss_paused | true          | "WILL MISS (paused)"
  missed_disk      | true          | "MISSED (disk)"
  will_miss_disk   | true          | "WILL MISS (disk)"
  paused           | false         | "paused"
  starting         | false         | "starting"
  on_time          | false         | "on time"
}

// `time_to_go` is none if there's no pace to go by.
pub data Forecast { outlook: Outlook, time_to_go: Duration? }

// `time_left` is until the target, and is negative once that has passed.
pub fn of(remaining: ByteCount, time_left: Duration, pace: Pace, line_rate: LineRate) -> Forecast {
  // **Forecasts.** An archive is called on time exactly when its pace would bring the rest in time.
  claim (result.outlook is :on_time)
    == (pace is :bytes_a_second(rate)
      and time_left >= 0s
      and remaining <= rate * time_left.seconds())

  // One that's late, that nobody is sending, or that the whole line couldn't bring, is called out.
  claim if time_left < 0s or pace is :no_sender { result.outlook.is_miss }
  claim if pace is :starting and remaining > line_rate * time_left.seconds() {
    result.outlook.is_miss
  }

  seconds_to_go = if pace is :bytes_a_second(rate) { seconds_for(remaining, rate) } else { none }
  outlook: Outlook = if time_left < 0s {
    :missed
  } else {
    match pace {
      :no_sender => :no_sender
      :starting => if fits(seconds_for(remaining, line_rate), time_left) {
        :starting
      } else {
        :will_miss
      }
      :bytes_a_second(_) => if fits(seconds_to_go, time_left) { :on_time } else { :will_miss }
    }
  }

  Forecast { outlook, time_to_go: seconds_to_go.map(seconds => Duration.from_seconds(seconds)) }
}

// A paused archive has no pace, so it's only in trouble if resuming it couldn't save it. Like one
// that's starting, it's judged by the line's rate with no headers, which is a tenth too hopeful.
pub fn while_paused(
  remaining: ByteCount,
  time_left: Duration,
  has_sender: Bool,
  line_rate: LineRate,
) -> Forecast {
  claim result.outlook.is_miss
    == (time_left < 0s or not has_sender or remaining > line_rate * time_left.seconds())

  outlook: Outlook = if time_left < 0s {
    :missed_paused
  } else if has_sender and fits(seconds_for(remaining, line_rate), time_left) {
    :paused
  } else {
    :will_miss_paused
  }

  Forecast { outlook, time_to_go: none }
}

// Nothing can be saved, whatever the archive's pace, sender or pause.
pub fn while_disk_fails(time_left: Duration) -> Forecast {
  Forecast {
    outlook: if time_left < 0s { :missed_disk } else { :will_miss_disk },
    time_to_go: none,
  }
}

// Returns none for never.
fn seconds_for(remaining: ByteCount, rate: Rate) -> Int? {
  if remaining == 0 { 0 } else if rate == 0 { none } else { remaining.ceil_div(rate) }
}

fn fits(seconds: Int?, time_left: Duration) -> Bool {
  seconds is some(n) and n <= time_left.seconds()
}

test "an archive that would finish just at its target is on time" {
  expect of(1000, 10s, :bytes_a_second(100), 32_000)
    == Forecast { outlook: :on_time, time_to_go: 10s }
  expect of(1001, 10s, :bytes_a_second(100), 32_000)
    == Forecast { outlook: :will_miss, time_to_go: 11s }
}

test "an archive that's standing still will miss even a distant target, unless it's all there" {
  expect of(1, 24h * 3650, :bytes_a_second(0), 32_000)
    == Forecast { outlook: :will_miss, time_to_go: none }
  expect of(0, 1s, :bytes_a_second(0), 32_000).outlook == :on_time
  expect of(archive.max_size, 24h * 3650, :bytes_a_second(1), 32_000).outlook == :will_miss
}

test "before it has a pace, an archive will miss only if the whole line is too slow" {
  expect of(32_000, 1s, :starting, 32_000).outlook == :starting
  expect of(32_001, 1s, :starting, 32_000).outlook == :will_miss
}
