// Keeps an unfinished archive's name for it between one transfer and the next, until the server has
// listened for five seconds without hearing its sender. names.stet says how it's used.
must not panic

import /share/archive { Archive }
import /share/wire { silence_limit }

// After a longer pause in the server itself, it may have missed a sender that never stopped.
const max_pause = 1s

pub shared port SharedHolds = Holds { note_listening, note_heard, is_free }

pub type Holds {
  listening_since: MonotonicTime,
  listened_at: MonotonicTime,
  heard_at: Map<Archive, MonotonicTime> = Map(),
}
  // **Names.** Nothing cuts a hold short.
  claim every method {
    every archive: Archive, later: MonotonicTime {
      if later >= @listened_at and (old self).holds(archive, later) { @holds(archive, later) }
    }
  }

// `now` is when the server began to listen.
pub fn Holds.new(now: MonotonicTime) -> Holds {
  claim every archive: Archive, later: MonotonicTime {
    if later - now <= 5s { result.holds(archive, later) }
  }

  Holds { listening_since: now, listened_at: now }
}

// Call this several times a second.
pub fn Holds.note_listening(edit self, now: MonotonicTime) {
  if now - @listened_at > max_pause { @listening_since = max(@listening_since, now) }
  @listened_at = now
  @heard_at.retain((_, at) => now - at <= silence_limit)
}

pub fn Holds.note_heard(edit self, archive: Archive, at: MonotonicTime) {
  claim every later: MonotonicTime {
    if later - at <= 5s { @holds(archive, later) }
  }

  @heard_at[archive] = max(@heard_at.get(archive) else at, at)
}

// Whether other contents may have this archive's name.
pub fn Holds.is_free(self, archive: Archive, now: MonotonicTime) -> Bool {
  claim if result { not @holds(archive, now) }

  now - @listened_at <= max_pause and not @holds(archive, now)
}

fn Holds.holds(self, archive: Archive, now: MonotonicTime) -> Bool {
  now - @listening_since <= silence_limit
    or (@heard_at.get(archive) is some(at) and now - at <= silence_limit)
}

test "a name is free once the server has listened for five seconds, and not heard its archive" {
  start = Clock.monotonic()
  ledger = Archive { name: "ledger", size: 1, digest: [0; 32] }
  var holds = Holds(start)
  for second in 1..40 {
    now = start + 1s * second
    if second is 8 { holds.note_heard(Archive { ..ledger, size: 2 }, now) }
    if second is 10 { holds.note_heard(ledger, now) }
    if second is 12 { holds.note_heard(ledger, now - 4s) }  // This is older news.
    expect holds.is_free(ledger, now) == (second is 6..=9 | 16..=20 | 36..=39)
    if second is not 20..=29 { holds.note_listening(now) }
  }

  expect holds.heard_at.is_empty()
}
