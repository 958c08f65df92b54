import random
import sha256
import system { FakeDisk }

with Fs, Disk, FileInfo, FileControl = FakeDisk.new()

// It's long enough to take several writes, and several reads.
fn contents() -> List<u8> { List.filled_by(600 * piece_size + 5, i => u8(i % 251)) }

fn ledger() -> Archive {
  Archive { name: "ledger", size: contents().size, digest: sha256.sha256(contents()) }
}

fn all_pieces() -> List<Piece> {
  whole = contents()
  List.filled_by(601, index => Piece {
    index,
    bytes: whole[index * piece_size..].first_items(piece_size),
  })
}

fn publish_from(vault: Vault, batch: [Piece]) -> Bool {
  file = vault.open_partial("ledger")
  write_pieces(file, batch)
  vault.publish(ledger(), file)
}

test "pieces in any order make the archive" {
  vault = Vault.open("data")
  var batch = all_pieces(), rng = random.new(1)
  if each(false, true) { rng.shuffle(edit batch) }

  expect vault.find(ledger()) == :nothing
  expect publish_from(vault, batch)
  expect io.read("data/archives/ledger") == contents() and io.list_names("data/partial").is_empty()
  expect vault.find(ledger()) == :same
  expect vault.find(Archive { ..ledger(), digest: [0; 32] }) == :different
}

test "a file with one wrong byte isn't published" {
  vault = Vault.open("data")
  var batch = all_pieces()
  batch[each(0, 300, 600)].bytes[4] ^= 1
  expect not publish_from(vault, batch)
  expect io.list_names("data/archives").is_empty()
}

test "a file that's already in archives/ isn't replaced" {
  vault = Vault.open("data")
  io.save("data/archives/ledger", "last year's")
  expect publish_from(vault, all_pieces()) fails io.Error { reason: :exists, .. }
  expect io.read_text("data/archives/ledger") == "last year's"
}
