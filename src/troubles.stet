// Whose senders have lately been told that the disk is failing or full. That ends a transfer, so
// the Receiver has nothing to show for it.
must not panic

import /share/archive { Archive }

const lifetime = 10s

pub shared port Troubles = TroubleLog { note, recent }

pub type TroubleLog { told_at: Map<Archive, MonotonicTime> = Map() }

pub fn TroubleLog.new() -> TroubleLog { TroubleLog {} }

pub fn TroubleLog.note(edit self, archive: Archive, now: MonotonicTime) {
  @told_at.retain((_, at) => now - at < lifetime)
  @told_at[archive] = now
}

pub fn TroubleLog.recent(self, now: MonotonicTime) -> Set<Archive> {
  var recent = Set<Archive>()
  for archive, at in @told_at {
    if now - at < lifetime { recent.add(archive) }
  }

  recent
}

test "each archive is in trouble for ten seconds after its own sender was last told" {
  start = Clock.monotonic()
  cards = Archive { name: "cards", size: 1, digest: [0; 32] }
  loans = Archive { ..cards, name: "loans" }
  var log = TroubleLog()
  for i, told in [cards, loans, cards] { log.note(told, start + 1s * i) }
  expect log.recent(start + 10_999ms) == Set.of([cards, loans])
  expect log.recent(start + 11s) == Set.of([cards]) and log.recent(start + 12s).is_empty()

  log.note(loans, start + 1m)
  expect log.told_at.size == 1
}
