// The SHA-256 of a file that may be far larger than memory.
import io
import sha256
import tasks

// Lets other tasks run, since a pause in them would look like queueing.
pub fn of_file(file: io.File) -> [u8; 32] {
  var hash = sha256.Sha256.new(), chunk = List.filled(1 << 18, u8(0)), at = 0
  loop {
    size = file.read_at(at, edit chunk)
    hash.add(chunk[..size])
    if size < chunk.size { return hash.digest() }
    at += size
    if not tasks.yield_now() { fail file.error(:canceled) }
  }
}
