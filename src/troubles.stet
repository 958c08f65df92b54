// Whose senders have lately been told that the disk is failing or full. That ends a transfer, so
// the Receiver has nothing to show for it.
must not panic

import /share/archive { Archive }

const lifetime = 10s

pub shared port SharedTroubles = Troubles { note, recent }

pub type Troubles { told_at: Map<Archive, MonotonicTime> = Map() }

pub fn Troubles.new() -> Troubles { Troubles {} }

pub fn Troubles.note(edit self, archive: Archive, now: MonotonicTime) {
  @told_at.retain((_, at) => now - at < lifetime)
  @told_at[archive] = now
}

pub fn Troubles.recent(self, now: MonotonicTime) -> Set<Archive> {
  var recent = Set<Archive>()
  for archive, at in @told_at {
    if now - at < lifetime { recent.add(archive) }
  }

  recent
}

test "each archive is in trouble for ten seconds after its own sender was last told" {
  start = Clock.monotonic()
  cards = Archive { name: "cards", size: 1, digest: [0; 32] }
  loans = Archive { ..cards, name: "loans" }
  var troubles = Troubles()
  for i, told in [cards, loans, cards] { troubles.note(told, start + 1s * i) }
  expect troubles.recent(start + 10_999ms) == Set.of([cards, loans])
  expect troubles.recent(start + 11s) == Set.of([cards]) and troubles.recent(start + 12s).is_empty()

  troubles.note(loans, start + 1m)
  expect troubles.told_at.size == 1
}
