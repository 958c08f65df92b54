// The archives' files. One grows in partial/, and moves to archives/ once it's whole and checked.
import io
import tasks
import /share/archive { Archive, Name }
import /share/digest
import /share/pieces { piece_size }
import /share/wire { Piece }

// A write holds up the other tasks, so it's kept short.
const max_write_size = 1 << 18

pub type Vault { folder: Path }

pub fn Vault.open(folder: Path) -> Vault {
  io.make_folders("{folder}/partial")
  io.make_folders("{folder}/archives")
  Vault { folder }
}

fn Vault.partial_path(self, name: Name) -> Path { "{@folder}/partial/{name}" }
fn Vault.final_path(self, name: Name) -> Path { "{@folder}/archives/{name}" }

// The file is created empty if it's missing.
pub fn Vault.open_partial(self, name: Name) -> io.File { io.open_to_write(@partial_path(name)) }

pub fn Vault.remove_partial(self, name: Name) { io.remove(@partial_path(name)) }

// Pieces that follow one another are written together. They aren't synced.
pub fn write_pieces(file: io.File, arrived: [Piece]) {
  var run = List<u8>(), run_start = 0
  for piece in arrived {
    at = piece.index * piece_size
    if at != run_start + run.size or run.size >= max_write_size {
      write_run(file, run_start, run)
      run.clear()
      run_start = at
    }

    run.extend(piece.bytes)
  }

  write_run(file, run_start, run)
}

fn write_run(file: io.File, at: Int, run: [u8]) {
  if run.is_empty() { return }
  file.write_at(at, run)
  if not tasks.yield_now() { fail file.error(:canceled) }
}

// Returns false, and leaves the file in partial/, if it isn't the archive, or if it was replaced or
// written to during its check.
pub fn Vault.publish(self, archive: Archive, take partial: io.File) -> Bool {
  // Nothing reaches archives/ unless it has been read back and matched.
  claim before io.rename_new(_, _, _) { holds_archive(_, archive) returned true }
  claim if succeeds and result { io.rename_new returned _ }

  // **Storing.** What's there once it has been moved is the very file that was read, unchanged.
  claim before digest.of_file(_) { io.File.stat returned _ }
  claim if succeeds and result {
    any io.File.stat(_) returned checked {
      after io.rename_new(_, moved_to, _) returned _ { io.stat(moved_to) returned some(checked) }
    }
  }

  checked = partial.stat()
  if not holds_archive(partial, archive) { return false }
  partial.close()

  (from, to) = (@partial_path(archive.name), @final_path(archive.name))
  if io.stat(from) != checked { return false }
  io.rename_new(from, to)

  // A move goes by name, so another file can still take this one's place at the last moment.
  if io.stat(to) == checked { return true }
  io.rename(to, from)
  false
}

pub fn Vault.has_copy(self, name: Name) -> Bool { io.exists(@final_path(name)) }

pub type Finding = nothing | same | different

// Reads back the file under this archive's name in archives/. If it's the same archive, it's
// durable when this returns. That has two uses:
// - When a stored archive is sent again, it shows whether the copy is still whole.
// - A file that the catalog doesn't list as stored is adopted if it's the same. One is there if a
//   run ended just after `publish`, or if someone copied it in by hand.
pub fn Vault.find(self, archive: Archive) -> Finding {
  claim if succeeds and result is :same {
    holds_archive(_, archive) returned true
      and io.sync(@final_path(archive.name)) returned _
      and io.sync_parent(@final_path(archive.name)) returned _
  }

  // **Storing.** The name still leads to the very file that was read, unchanged.
  claim if succeeds and result is :same {
    last io.File.stat(_) returned checked
      and last io.stat(@final_path(archive.name)) returned some(checked)
  }

  path = @final_path(archive.name)
  loop {
    file = io.open(path) catch io.Error { reason: :missing, .. } { return :nothing }
    checked = file.stat()
    if not holds_archive(file, archive) { return :different }
    io.sync(path)
    io.sync_parent(path)

    // If it was replaced or written to meanwhile, what's there now has yet to be read.
    if io.stat(path) == checked { return :same }
  }
}

fn holds_archive(file: io.File, archive: Archive) -> Bool {
  claim if succeeds and result {
    io.File.size returned archive.size and digest.of_file returned archive.digest
  }

  file.size() == archive.size and digest.of_file(file) == archive.digest
}
