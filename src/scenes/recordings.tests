// Datagrams that were recorded, and are played again later.
import io
import server/scenarios { host, read_file_bytes, remove_file, start, wait, write_file }
import /share/pieces
import /share/wire
import ./support/datagrams { offer, only_piece, play, say, verdict_on }
import ./support/operator { cell, command, row_of, status, traces_of }
import ./support/senders { contents, exit_code_of_sending, is_stored, pieces_sent, start_sending }
import ./support/server { Writes, with_server }

with scenarios

// Every datagram that the real senders have sent, whether or not it arrived.
fn recording() -> List<List<u8>> {
  Udp.write.calls.map(call => copy (call.args.bytes.strip_prefix([u8(0)]) else call.args.bytes))
}

test "a recording doesn't store old contents in place of new" {
  last_size = wire.piece_cost - 48 - pieces.piece_size + 200_000 % pieces.piece_size
  with_server(writes: Writes { lost_size: last_size }, scene: () => {
    older = start_sending("old", "ledger", contents(200_000))
    wait(10s)
    older.signal(:kill)
    recorded = recording()
    expect recorded.any(datagram => datagram.size == last_size)
    wait(6s)

    bytes = contents(10_000_000, seed: 2)
    newer = start_sending("branch", "ledger", bytes, "--within 2h")
    wait(5s)
    newer.signal(:kill)
    wait(6s)
    if each(false, true) { start([]) }

    row = row_of("ledger")
    play(recorded)
    expect read_file_bytes("data/archives/ledger") is none and row_of("ledger") == row

    before = pieces_sent()
    expect exit_code_of_sending("ledger", bytes) == 0 and is_stored("ledger", bytes)
    expect pieces_sent() - before < pieces.count(bytes.size)
  })
}

test "a recording doesn't make a live archive yield, or bring a dropped one back" {
  with_server(() => {
    abandoned = start_sending("old", "audit", contents(1_000_000))
    wait(3s)
    abandoned.signal(:kill)
    recorded = recording()
    _ = start_sending("branch", "ledger", contents(10_000_000))
    wait(15s)

    play(recorded, spacing: 6s / recorded.size)
    expect status().contains("yielded: 0s") and not cell("ledger", :outlook).contains("stored")

    expect command("drop audit") == "dropped\n"
    play(recorded)
    expect not status().contains("audit")
  })
}

fn expect_playing_changes_nothing(name: Str) {
  (before, recorded) = (traces_of(name), recording())
  for datagrams in [recorded, recorded.reversed()] {
    play(datagrams)
    wait(200ms)
    expect traces_of(name) == before
  }
}

test "wherever a transfer is cut off, its recording changes nothing after silence or a restart" {
  with_server(() => {
    sending = start_sending("branch", "ledger", contents(20_000))
    wait(each(0ms, 1ms, 2ms, 3ms, 5ms, 100ms, 700ms, 1200ms))
    host("branch").block_traffic_to(scenarios.main_host())
    wait(600ms)
    sending.signal(:kill)
    if each(false, true) { start([]) } else { wait(5s) }
    expect_playing_changes_nothing("ledger")
  })
}

// What led to the verdict is undone first, so that the same offer would now get a different one.
test "whatever a transfer's verdict, its recording changes nothing straight afterward" {
  with_server(() => {
    verdict: wire.Verdict = each(:stored, :conflict, :corrupt, :busy, :trouble, :damaged)
    path = "data/archives/ledger"
    if verdict is :busy | :damaged { _ = say(1, offer("ledger", "balances")) }
    if verdict is :damaged { expect verdict_on(1, only_piece("balances")) == :stored }
    if verdict is :conflict | :damaged { write_file(path, "forgeries") }
    if verdict is :trouble { write_file("data/partial/ledger/in-the-way", "") }

    sending = start_sending("branch", "ledger", "balances")
    wait(10ms)
    if verdict is :corrupt {
      host("branch").run_function(() => io.open_to_write("ledger").write_at(0, "B"))
    }

    wait(1s)
    sending.signal(:kill)
    expect (sending.stdout() + sending.stderr()).contains(verdict.description)

    if verdict is :busy { expect verdict_on(1, only_piece("BALANCES")) == :corrupt }
    if verdict is :trouble { io.remove_tree("data/partial/ledger") }
    if verdict is :damaged { write_file(path, "balances") } else { remove_file(path) }
    _ = command("drop ledger")
    expect_playing_changes_nothing("ledger")
  })
}
