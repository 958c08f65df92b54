// The SHA-256 of a file that may be far larger than memory.
import cores
import io
import sha256

// Another thread does the hashing, since a pause in this one's tasks would look like queueing.
pub fn of_file(file: io.File) -> [u8; 32] {
  var hash = sha256.Sha256.new(), chunk = List.filled(1 << 18, u8(0)), at = 0
  loop {
    size = file.read_at(at, edit chunk)
    hash = cores.compute(() => extended(hash, chunk[..size])) else fail file.error(:canceled)
    if size < chunk.size { return hash.digest() }
    at += size
  }
}

fn extended(take hash: sha256.Sha256, bytes: [u8]) -> sha256.Sha256 {
  hash.add(bytes)
  hash
}
