import random
import sha256
import system { FakeDisk }
import tasks

with Fs, Disk, FileInfo, FileControl = FakeDisk.new()

// It's long enough to take several writes, and several reads.
fn contents() -> List<u8> { List.filled_by(600 * piece_size + 5, i => u8(i % 251)) }

fn ledger() -> Archive {
  Archive { name: "ledger", size: contents().size, digest: sha256.sha256(contents()) }
}

fn all_pieces() -> List<Piece> {
  whole = contents()
  List.filled_by(601, index => Piece {
    index,
    bytes: whole[index * piece_size..].first_items(piece_size),
  })
}

fn publish_from(vault: Vault, arrived: [Piece]) -> Bool {
  file = vault.open_partial("ledger")
  write_pieces(file, arrived)
  vault.publish(ledger(), file)
}

test "pieces in any order make the archive" {
  vault = Vault.open("data")
  var arrived = all_pieces(), rng = random.new(1)
  if each(false, true) { rng.shuffle(edit arrived) }

  expect vault.find(ledger()) == :nothing
  expect publish_from(vault, arrived)
  expect io.read("data/archives/ledger") == contents() and io.list_names("data/partial").is_empty()
  expect vault.find(ledger()) == :same
  expect vault.find(Archive { ..ledger(), digest: [0; 32] }) == :different
}

test "a file with one wrong byte isn't published" {
  vault = Vault.open("data")
  var arrived = all_pieces()
  arrived[each(0, 300, 600)].bytes[4] ^= 1
  expect not publish_from(vault, arrived)
  expect io.list_names("data/archives").is_empty()
}

test "a file that's already in archives/ isn't replaced" {
  vault = Vault.open("data")
  io.save("data/archives/ledger", "last year's")
  expect publish_from(vault, all_pieces()) fails io.Error { reason: :exists, .. }
  expect io.read_text("data/archives/ledger") == "last year's"
}

// ## When something else writes in the data folder

type Meddling = replaced | replaced_by_shorter | rewritten | extended | removed

fn meddle(path: Path, meddling: Meddling) {
  Fs.time += 1_000_000_000  // A write shows only once the disk's clock has moved on.
  match meddling {
    :replaced => io.save(path, contents().reversed(), durable: false)
    :replaced_by_shorter => io.save(path, "four", durable: false)
    :rewritten => io.open_to_write(path, durable: false).write_at(0, "four")
    :extended => io.open_to_write(path, durable: false).write_at(contents().size, "four")
    :removed => io.remove(path, durable: false)
  }
}

// Runs `work`, with `other` at any point of it, or just afterward. Each of its waits takes 2 ms.
fn interleave(work: fn(), other: concurrent fn()) {
  delay = 1ms * each(0..24)
  _ = tasks.all(work, () => {
    _ = tasks.sleep(delay)
    other()
  })
}

fn stored_bytes() -> List<u8>? { Fs.files.get("data/archives/ledger") }

test "whatever befalls a partial file, the archive is published whole or its name is left free" {
  vault = Vault.open("data")
  meddling = each(Meddling.all)
  write_pieces(vault.open_partial("ledger"), all_pieces())
  interleave(
    () => {
      is_published = vault.publish(ledger(), vault.open_partial("ledger")) catch _ { false }
      expect stored_bytes() == if is_published { some(contents()) } else { none }
    },
    () => meddle("data/partial/ledger", meddling),
  )

  if stored_bytes() is none {
    vault.open_partial("ledger").resize(0)
    expect publish_from(vault, all_pieces()) and stored_bytes() == contents()
  }
}

test "whatever befalls a stored copy, it's found the same only if it still is" {
  vault = Vault.open("data")
  meddling = each(Meddling.all)
  expect publish_from(vault, all_pieces())
  interleave(
    () => {
      expect (vault.find(ledger()) == :same) == (stored_bytes() == contents())
    },
    () => meddle("data/archives/ledger", meddling),
  )
}

test "a stored copy that's replaced by a good one during its check isn't taken for damage" {
  vault = Vault.open("data")
  expect publish_from(vault, all_pieces())
  interleave(
    () => { expect vault.find(ledger()) == :same },
    () => io.save("data/archives/ledger", contents(), durable: false),
  )
}
