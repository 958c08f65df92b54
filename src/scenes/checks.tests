// Reading files back: copies that are damaged, many checks at once, and files that change
// meanwhile.
import io
import server/scenarios {
  power_loss, read_file, read_file_bytes, remove_file, set_disk_fault, start, wait, write_file,
}
import /share/archive { Name }
import ./support/datagrams { datagram, fresh_challenge, offer, play, verdict_on }
import ./support/operator { cell, row_of, status }
import ./support/senders { contents, exit_code_of_sending, is_stored, pieces_sent, start_sending }
import ./support/server { Reads, now, with_server }

with scenarios

fn expect_told_of_damage(name: Str, bytes: [u8]) {
  sending = start_sending("branch", name, bytes)
  expect sending.wait_for_exit(1m) == 1
  expect sending.stderr() == "send: {name}: the stored copy is missing or damaged\n"
}

test "a damaged copy is left alone, and is in trouble until it's found whole" {
  with_server(() => {
    expect exit_code_of_sending("fx", "exchange rates") == 0
    write_file("data/archives/fx", "??????ge rates")
    expect_told_of_damage("fx", "exchange rates")
    expect is_stored("fx", "??????ge rates")
    expect cell("fx", :outlook) == "DAMAGED" and status().contains("0 unfinished, 1 in trouble")

    power_loss()
    start([])
    for i in 0..25 { expect exit_code_of_sending("later-{i}", "balances") == 0 }
    expect cell("fx", :outlook) == "DAMAGED" and status().contains("0 unfinished, 1 in trouble")

    write_file("data/archives/fx", "exchange rates")
    expect exit_code_of_sending("fx", "exchange rates") == 0
    expect status().contains("0 in trouble") and not status().contains("fx")
  })
}

test "a missing copy keeps its name, and is reported as it was once it's back" {
  with_server(() => {
    bytes = contents(5000)
    expect exit_code_of_sending("cards", bytes) == 0
    (first_row, first_pieces) = (row_of("cards"), pieces_sent())

    remove_file("data/archives/cards")
    expect_told_of_damage("cards", bytes)
    expect cell("cards", :outlook) == "DAMAGED" and read_file_bytes("data/archives/cards") is none
    expect verdict_on(1, offer("cards", "forgeries")) == :conflict

    write_file("data/archives/cards", bytes)
    expect exit_code_of_sending("cards", bytes, "--within 0s") == 0
    expect pieces_sent() == first_pieces
    expect row_of("cards") == first_row and first_row.contains("stored on time")
  })
}

test "any change to a stored file is damage, and is listed once" {
  with_server(() => {
    expect exit_code_of_sending("fx", "rates") == 0
    write_file("data/archives/fx", each("", "rate", "rates ", "ratez"))
    for _ in 0..2 { expect_told_of_damage("fx", "rates") }
    expect status().count("fx ") == 1 and status().contains("1 in trouble")
  })
}

test "a file in archives/ that the catalog doesn't know is adopted if it matches, and is kept" {
  with_server(() => {
    write_file("data/archives/ledger", "balances")
    expect verdict_on(1, offer("ledger", "BALANCES")) == :conflict
    expect verdict_on(2, offer("ledger", "balances")) == :stored
    expect read_file("data/archives/ledger") == "balances"
      and cell("ledger", :outlook) == "stored on time"
  })
}

// ## Beside other transfers

test "a check that's stuck on the disk holds up no other transfer" {
  with_server(() => {
    expect exit_code_of_sending("fx", "rates") == 0
    set_disk_fault(:stalled("data/archives/fx"))
    checking = start_sending("other", "fx", "rates", "--within 1h --patience 2s")
    wait(10s)
    expect exit_code_of_sending("ledger", contents(300_000)) == 0
    expect status().contains("yielded: 0s") and checking.exit_code() is none

    set_disk_fault(:ok)
    expect checking.wait_for_exit(1s) == 0
  })
}

fn time_to_store(name: Str) -> Duration {
  began = now()
  expect exit_code_of_sending(name, contents(200_000)) == 0
  took = now() - began
  expect cell(name, :yielded) == "0s" and cell(name, :rank) == "-"
  took
}

// The disk takes 200 ms over each copy, and an archive that arrives has to be read back too.
// `scene` is given the time that one may take, which is a second more than it takes alone.
fn with_slow_reads(scene: fn(Duration)) {
  with_server(reads: Reads { time: 200ms }, scene: () => {
    alone = time_to_store("alone")
    wait(10s)  // Its total is forgotten.
    scene(alone + 1s)
  })
}

test "copies that are checked together hold up no new archive, and each sender gets its verdict" {
  set_time_limit(120s)
  with_slow_reads(allowed => {
    names = List.filled_by(40, i => "old-{i}")
    is_known = each(false, true)
    for name in names {
      write_file("data/archives/{name}", name)
      if is_known { expect exit_code_of_sending(name, name) == 0 }
    }

    write_file("data/archives/old-39", "damage")
    senders = names.map(name => start_sending("other", name, name, "--within 1h --patience 2s"))
    expect time_to_store("new") <= allowed
    expect senders.map(sending => sending.wait_for_exit(1m)) == List.filled(39, some(0)) + [some(1)]
  })
}

test "however many copies are being checked, a new archive finds room, and keeps its pace" {
  with_slow_reads(allowed => {
    copies = each(1, 100, 256, 600)
    challenge = fresh_challenge()
    play(List.filled_by(copies, i => {
      name = Name.of("old-{i}") else panic("that's a name")
      write_file("data/archives/{name}", name)
      datagram(u64(100 + i), offer(name, name, challenge))
    }))

    expect time_to_store("new") <= allowed
  })
}

// ## Files that are replaced while they're checked

// As a restore might.
fn rename_onto(path: Path, bytes: [u8]) {
  write_file("data/restored", bytes)
  scenarios.main_host().run_function(() => io.rename("data/restored", path))
}

test "a file that replaces a partial one during its check isn't stored, and sending again works" {
  with_server(reads: Reads { time: 1s }, scene: () => {
    bytes = contents(300_000)
    sending = start_sending("branch", "big", bytes)
    wait(3s)
    scenarios.wait_for(1m, () => cell("big", :saved) == "100%")
    rename_onto("data/partial/big", contents(each(4, bytes.size), seed: 2))

    expect sending.wait_for_exit(1m) == 1 and read_file_bytes("data/archives/big") is none
    expect status().contains("1 unfinished")
    expect exit_code_of_sending("big", bytes) == 0 and is_stored("big", bytes)
  })
}
