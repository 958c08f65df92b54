// Clearing away an unfinished archive.
import tasks
import server/scenarios { host, read_file_bytes, send_sigterm, set_disk_fault, start, wait }
import /share/wire { Mark }
import ./support/datagrams { datagram, fresh_challenge, offer, say, verdict_on }
import ./support/operator { ask, cell, command, status }
import ./support/senders { contents, exit_code_of_sending, is_stored, start_sending }
import ./support/server { now, with_server }

with scenarios

test "an operator can drop an abandoned archive, but not one that's being sent or is stored" {
  with_server(() => {
    sending = start_sending("branch", "ledger", contents(500_000))
    wait(3s)
    expect command("drop ledger").starts_with("it's being sent")
    sending.signal(:kill)
    wait(6s)
    expect ask("drop ledger a-guess-at-the-token") == "wrong token\n"
    expect command("drop ledger") == "dropped\n"
    expect status().contains("0 unfinished") and read_file_bytes("data/partial/ledger") is none

    expect exit_code_of_sending("ledger", "balances") == 0
    expect command("drop ledger").starts_with("no unfinished archive")
    expect is_stored("ledger", "balances")
  })
}

test "a drop that races a sender doesn't spoil the archive" {
  with_server(() => {
    _ = say(1, offer("ledger", "balances"))
    wait(6s)
    set_disk_fault(:slow(200ms))
    simulate(only: [], () => {
      _ = tasks.all(
        () => command("drop ledger"),
        () => { expect exit_code_of_sending("ledger", "balances") == 0 },
      )
    })

    expect is_stored("ledger", "balances") and cell("ledger", :outlook) == "stored on time"
  })
}

test "a drop frees a name at once, even just after a restart" {
  with_server(line_rate: 1_250_000, scene: () => {
    first = start_sending("branch", "a", List.filled(30_000_000, u8(1)))
    wait(5s)
    first.signal(:kill)
    send_sigterm()
    started_at = now()
    start([])
    expect command("drop a") == "dropped\n"
    expect exit_code_of_sending("a", contents(1000)) == 0 and is_stored("a", contents(1000))
    expect now() - started_at < 4s
  })
}

const in_use = "it's being sent, or the server is full\n"

// These senders only offer, so they keep their places for five seconds. `play` would take longer.
fn take_places(count: Size) {
  challenge = fresh_challenge()
  host("idlers").run_function(() => {
    :ok(socket) = Udp.connect("server", 8091) else panic("the server is out of reach")
    for i in 0..count {
      _ = Udp.write(socket, datagram(u64(100 + i), offer("idle-{i}", "rates", challenge)))
      _ = tasks.sleep(1ms)
    }
  })
}

test "a drop is refused while every sender's place is taken" {
  (senders, answer) = each((255, "dropped\n"), (256, in_use))
  with_server(() => {
    _ = say(1, offer("a", "balances"))
    wait(6s)
    take_places(senders)
    expect command("drop a") == answer
  })
}

// `scene` runs while a slow disk holds up the drop of `a`.
fn during_drop(scene: fn()) {
  with_server(() => {
    _ = say(1, offer("a", "balances"))
    wait(6s)
    set_disk_fault(:slow(3s))
    _ = tasks.all(
      () => {
        wait(100ms)
        scene()
        set_disk_fault(:ok)
      },
      () => command("drop a", connection: "dropper"),
    )

    wait(20s)
    expect not status().contains("\na ") and command("drop a").starts_with("no unfinished")
    expect exit_code_of_sending("a", "balances") == 0
  })
}

test "a drop has the sole use of its name until it's over, and is shown as a sender with no share" {
  during_drop(() => {
    expect verdict_on(2, offer("a", "balances")) == :busy and command("drop a") == in_use
    expect cell("a", :outlook) == "starting" and cell("a", :share) == "0 B/s"
  })
}

test "a drop takes one of the senders' places until it's over" {
  during_drop(() => {
    take_places(254)
    expect say(2, offer("b", "balances")) is none
    expect verdict_on(3, offer("c", "balances")) == :busy
  })
}

// On this line, five senders are a crowd.
test "a drop counts toward a crowd" {
  (others, is_crowded) = each((2, false), (3, true))
  during_drop(() => {
    take_places(others)
    _ = say(2, offer("b", "balances"))
    expect say(2, :probe(Mark { sequence: 0, stamp: 0 })) is some(:grant(grant))
      and (grant.probe_interval > 100ms) == is_crowded
  })
}
