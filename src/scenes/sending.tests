// The real sender: what it gets through, what it believes, and when it gives up.
import io
import server/scenarios {
  host, kill, send_sigterm, set_disk_fault, udp_listen_at, wait, write_bytes,
}
import /share/wire { Challenge }
import ./support/datagrams { datagram, decoded, offer, say, start_witness }
import ./support/senders { contents, exit_code_of_sending, is_stored, start_sending }
import ./support/server { secret, with_server }

with scenarios

test "an archive of any length arrives byte for byte" {
  with_server(() => {
    for size in [0, 1, 1151, 1152, 1153, 300_000] {
      sending = start_sending("branch", "ledger-{size}", contents(size))
      expect sending.wait_for_exit(1m) == 0 and sending.stdout() == "ledger-{size} is stored\n"
      expect is_stored("ledger-{size}", contents(size))
    }
  })
}

test "several senders at once each get their own archive through" {
  with_server(() => {
    senders =
      List.filled_by(4, i => start_sending("branch-{i}", "ledger-{i}", contents(50_000, u64(i))))
    for i, sending in senders {
      expect sending.wait_for_exit(1m) == 0 and is_stored("ledger-{i}", contents(50_000, u64(i)))
    }
  })
}

test "an archive is stored under its file's own name, or under the one that's given" {
  with_server(line_rate: 1_250_000, scene: () => {
    for (options, name) in [("--within 1h", "x.tar"), ("--within 1h --name ledger", "ledger")] {
      sending = start_sending("branch", "night/x.tar", "balances", options)
      expect sending.wait_for_exit(1m) == 0 and sending.stdout() == "{name} is stored\n"
    }

    expect io.list_names("data/archives") == ["ledger", "x.tar"]
  })
}

test "a file that grows after its sender starts is stored as it was" {
  with_server(line_rate: 1_250_000, scene: () => {
    (bytes, more) = (contents(1_000_000), contents(1_000_000, seed: 2))
    sending = start_sending("branch", "ledger", bytes)
    wait(500ms)
    host("branch").run_function(() => io.open_to_write("ledger").write_at(bytes.size, more))
    expect sending.wait_for_exit(1m) == 0 and is_stored("ledger", bytes)
  })
}

test "a file that's cut short after its sender starts isn't stored" {
  with_server(line_rate: 1_250_000, scene: () => {
    sending = start_sending("branch", "ledger", contents(1_000_000))
    wait(500ms)
    host("branch").run_function(() => io.open_to_write("ledger").resize(500_000))
    expect sending.wait_for_exit(1m) == 1
    expect sending.stderr().contains("the file got shorter while it was being sent")
    expect io.list_names("data/archives").is_empty()
  })
}

test "a sender believes no verdict that's forged, or that was meant for another transfer" {
  with_server(() => {
    udp_listen_at("impostor", 8092)
    host("branch").write_file("ledger", "balances")
    sending = host("branch")
      .start_command("ARCHIVE_KEY={secret} ledger --to server:8092 --within 1h", program: "send")
    id = u64(decoded(write_bytes("impostor", [], 1s).bytes())?.transfer else panic("no offer came"))

    tries: List<(u64, Str, Int?)> = [
      (id, "a-guess-at-the-key", none),
      (id +% 1, secret, none),
      (id, secret, 0),
    ]
    for (transfer, signed_with, exit_code) in tries {
      verdict = datagram(transfer, :verdict(:stored, Challenge {}), signed_with)
      _ = write_bytes("impostor", verdict, 1s)
      expect sending.wait_for_exit(1s) == exit_code
    }
  })
}

test "a sender gives up on a silent receiver, and refuses a name that can't be stored" {
  with_server(() => {
    send_sigterm()
    sending = start_sending("branch", "ledger", "balances", "--within 1h --patience 5s")
    expect sending.wait_for_exit(6s) == 1 and sending.stderr().contains("doesn't answer")
    expect start_sending("branch", ".ledger", "balances").wait_for_exit(1s) == 2
  })
}

test "a sender with little patience waits for a receiver that keeps answering" {
  with_server(() => {
    _ = say(1, offer("ledger", "balances"))
    expect exit_code_of_sending("ledger", "balances", "--within 1h --patience 1s") == 0
  })
}

test "a sender gives up only when the receiver has left it unanswered for its whole patience" {
  patience = each(300ms, 2s, 5s)
  with_server(() => {
    if each(false, true) { set_disk_fault(:full) }
    sending =
      start_sending("branch", "ledger", contents(2_000_000), "--within 1h --patience {patience}")
    expect sending.wait_for_exit(7s) is none
    kill()
    expect sending.wait_for_exit(patience - 100ms) is none
    expect sending.wait_for_exit(2300ms) == 1 and sending.stderr().contains("doesn't answer")
  })
}

test "a sender with little patience doesn't give up because it's in a crowd" {
  with_server(() => {
    var witness = start_witness()
    senders = List.filled_by(
      52,
      i => start_sending("branch", "{i}", contents(20_000), "--within 1h --patience 300ms"),
    )
    _ = witness.share_after(1s, queue: 0s)
    _ = witness.share_after(6s, queue: 5s)
    for sending in senders { expect sending.wait_for_exit(1m) == 0 }
  })
}
