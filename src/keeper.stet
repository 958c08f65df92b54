// Sees each transfer onto the disk, from its offer to its verdict.
import io
import tasks
import server/rules
import /share/archive { Archive }
import /share/pieces { Missing }
import /share/wire { Offer, TransferId, Verdict }
import ./catalog { Catalog, database, Unfinished }
import ./choices { pass_on_terms }
import ./names
import ./receiver { SharedReceiver }
import ./rechecks { find_in_turn }
import ./vault { Finding, Vault, write_pieces }

const write_interval = 100ms
const checkpoint_interval = 2s

// Returns none if the sender fell silent, or the server is stopping.
pub fn receive(vault: Vault, id: TransferId, offer: Offer) -> Verdict? {
  // **Batches.** Only a transfer that ends as stored can leave a total.
  claim before SharedReceiver.note_stored(noted) { noted == id and settle returned some(:stored) }

  verdict = settle(vault, id, offer) catch e {
    if tasks.is_canceled() { return none }
    Log.line("{offer.archive.name} can't be written: {e}")
    return :trouble
  }

  if verdict is some(:stored) { SharedReceiver.note_stored(id) }
  verdict
}

fn settle(vault: Vault, id: TransferId, offer: Offer) -> Verdict? {
  // **Storing.** An archive is recorded as stored only once it has been matched, in archives/.
  claim before record_as_stored(recorded) {
    recorded == offer.archive
      and (Vault.publish(_, recorded, _) returned true or Vault.find(_, recorded) returned :same)
  }

  // Its sender is told so only once that's recorded, now or earlier.
  claim if succeeds and result is some(:stored) {
    record_as_stored returned _ or Catalog.stored_as returned some(offer.archive)
  }

  // And only if the file has been read back and matched since this offer, whatever the catalog
  // says.
  claim if succeeds and result is some(:stored) {
    Vault.publish(_, offer.archive, _) returned true or Vault.find(_, offer.archive) returned :same
  }

  // **Pauses.** No piece is asked for before the saved terms have been passed on.
  claim before fill(_, _, _) { pass_on_terms(offer.archive.name) returned _ }

  match database.state().stored_as(offer.archive.name) {
    some(stored) => if stored == offer.archive {
      check_again(vault, offer.archive)
    } else {
      :conflict
    }
    none => bring_in(vault, id, offer)
  }
}

// ## An archive that's stored already

// Reads a stored archive's file back, and records what was found.
fn check_again(vault: Vault, archive: Archive) -> Verdict {
  found = find_in_turn(vault, archive) else return :busy
  is_damaged = found is not :same
  if is_damaged != database.state().is_damaged(archive.name) {
    database.change(
      rules.no_caller(),
      (catalog, _) => catalog.set_damaged(archive.name, is_damaged),
    )
  }

  if not is_damaged { return :stored }
  Log.line("the stored copy of {archive.name} is missing or damaged")
  :damaged
}

// ## An archive that isn't stored yet

fn bring_in(vault: Vault, id: TransferId, offer: Offer) -> Verdict? {
  archive = offer.archive
  found = find_unlisted_copy(vault, archive) else return :busy
  if found is :different { return :conflict }

  listed = names.assign(offer) else return :busy
  pass_on_terms(archive.name)
  if found is :same { return record_as_stored(archive) }

  (file, row) = reopen_partial(vault, listed)
  if fill(file, id, row) { store_or_discard(vault, archive, file) } else { none }
}

// Returns none if too many copies are waiting to be checked. Most archives have no copy, and so
// don't wait for a turn.
fn find_unlisted_copy(vault: Vault, archive: Archive) -> Finding? {
  if vault.has_copy(archive.name) { find_in_turn(vault, archive) } else { :nothing }
}

// Returns the partial file and its row, once they agree on how much is saved.
fn reopen_partial(vault: Vault, take row: Unfinished) -> (io.File, Unfinished) {
  // A file that's too short isn't the one that the catalog's progress was made in.
  file = vault.open_partial(row.archive.name)
  if file.size() < row.saved { row = discard_pieces(row.archive) }

  // What came after the last checkpoint may have met a failed sync. It would still read back, and
  // writing over it wouldn't save it, so it has to be cut off.
  file.resize(row.saved)
  (file, row)
}

// Writes pieces as they arrive, and returns whether they all did.
fn fill(file: io.File, id: TransferId, row: Unfinished) -> Bool {
  missing = Missing.after(row.saved, row.archive.size)
  SharedReceiver.open(id, missing)

  var checkpoint_at = Clock.monotonic() + checkpoint_interval
  while tasks.sleep(write_interval) is :woke {
    arrivals = SharedReceiver.take_arrivals(id, Clock.monotonic())
    write_pieces(file, arrivals.pieces)

    is_whole = arrivals.unbroken == row.archive.size
    is_over = is_whole or arrivals.is_abandoned
    if is_over or Clock.monotonic() >= checkpoint_at {
      file.sync()
      database.change(
        rules.no_caller(),
        (catalog, _) => catalog.record_progress(
          row.archive.name,
          arrivals.unbroken,
          row.yielded + arrivals.yielded,
        ),
      )
      checkpoint_at = Clock.monotonic() + checkpoint_interval

      // An operator's change that failed may have been saved all the same.
      pass_on_terms(row.archive.name)
    }

    if is_over { return is_whole }
  }

  false
}

fn store_or_discard(vault: Vault, archive: Archive, take file: io.File) -> Verdict {
  if vault.publish(archive, file) { return record_as_stored(archive) }

  _ = discard_pieces(archive)
  Log.line("{archive.name} didn't match its SHA-256 or changed during its check, and was discarded")
  :corrupt
}

fn discard_pieces(archive: Archive) -> Unfinished {
  database.change(rules.no_caller(), (catalog, _) => catalog.discard_pieces(archive.name))
}

fn record_as_stored(archive: Archive) -> Verdict {
  claim if succeeds { Catalog.finish(_, archive.name, _) returned _ }

  database.change(rules.no_caller(), (catalog, tx) => catalog.finish(archive.name, tx.now))
  Log.line("{archive.name} is stored")
  :stored
}
