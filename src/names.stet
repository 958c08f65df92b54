// Who may have a name. A name is protected in three ways, and each outlasts the one before.
//
// 1. A transfer or a drop has the sole use of its name's files while it's under way, whatever the
//    contents. The Receiver keeps track of that, since each also takes one of its places. A
//    transfer has it from `admit` to `release`, and a drop for as long as it keeps its `DropLock`.
// 2. An unfinished archive keeps its name in the catalog from one transfer to the next. Other
//    contents can be admitted meanwhile, but `assign` gives them the name only once its sender has
//    been silent for five seconds. holds.stet times that, from what `admit`, `release` and
//    `keep_clock` tell it. An operator's drop doesn't wait for it.
// 3. A stored archive keeps its name for good. The keeper refuses other contents before it calls
//    `assign`, and the catalog's own rule refuses any change that would replace it.
import tasks
import server/rules
import /share/archive { Archive, Name }
import /share/wire { Offer, TransferId }
import ./catalog { Catalog, database, Unfinished }
import ./holds { SharedHolds }
import ./receiver { Admission, SharedReceiver }

const clock_interval = 50ms

// Starts a transfer for a fresh offer, if there's a place and nothing else is using its name.
pub fn admit(id: TransferId, archive: Archive, now: MonotonicTime) -> Admission {
  SharedHolds.note_heard(archive, now)  // Its sender is alive, even if it has to wait.
  SharedReceiver.admit(id, archive, now)
}

// Ends a transfer. The five seconds count from when its sender was last heard.
pub fn release(id: TransferId, archive: Archive) {
  SharedHolds.note_heard(archive, SharedReceiver.heard_at(id))
  SharedReceiver.remove(id)
}

// No sender can start on this name's files while this is kept.
pub unique type DropLock { name: Name } cleanup SharedReceiver.end_drop(name)

// Returns none if there's no place, or something else is using the name.
pub fn lock_for_drop(name: Name) -> DropLock? {
  if SharedReceiver.begin_drop(name, Clock.monotonic()) { DropLock { name } } else { none }
}

// Lists an admitted archive under its name, and returns its row. Returns none if the catalog is
// full, or the name is being held for other contents.
pub fn assign(offer: Offer) -> Unfinished? {
  // **Names.** Other contents are replaced only if their name has just been found free.
  claim before Catalog.begin(_, _, _, replaced) {
    if replaced is some(other) { SharedHolds.is_free(other, _) returned true }
  }

  var replacing: Archive? = none
  earlier = database.state().unfinished.get(offer.archive.name)?.archive
  if earlier is some(other) and other != offer.archive {
    if not SharedHolds.is_free(other, Clock.monotonic()) { return none }
    replacing = other
  }

  database.change(
    rules.no_caller(),
    (catalog, tx) => catalog.begin(offer.archive, tx.now + offer.time_left, replacing),
  )
}

// Silence only counts while the server is running, so this keeps saying that it is, until it's
// canceled.
pub fn keep_clock() {
  while tasks.sleep(clock_interval) is :woke { SharedHolds.note_listening(Clock.monotonic()) }
}
