// Transfers that meet crashes, power cuts, a cut line or a bad disk.
import server/scenarios {
  heal_network, host, kill, partition, power_loss, read_file_bytes, remove_file, set_disk_fault,
  start, wait,
}
import ./support/senders { contents, exit_code_of_sending, is_stored, start_sending }
import ./support/server { with_server }

with scenarios

test "after a power failure, an archive goes on from its last checkpoint" {
  with_server(() => {
    bytes = contents(4_000_000)
    sending = start_sending("branch", "ledger", bytes)
    wait(20s)
    expect sending.exit_code() is none
    power_loss()
    start([])

    // To start from nothing would take over 20 seconds again.
    expect sending.wait_for_exit(15s) == 0 and is_stored("ledger", bytes)
  })
}

test "a sender that's killed and run again goes on from where it was" {
  with_server(() => {
    bytes = contents(4_000_000)
    first = start_sending("branch", "ledger", bytes)
    wait(20s)
    expect first.exit_code() is none
    first.signal(:kill)
    expect start_sending("branch", "ledger", bytes).wait_for_exit(18s) == 0
    expect is_stored("ledger", bytes)
  })
}

test "a partial file that was removed is sent again in full" {
  with_server(() => {
    sending = start_sending("branch", "ledger", contents(500_000))
    wait(5s)
    kill()
    expect read_file_bytes("data/partial/ledger") is not none
    remove_file("data/partial/ledger")
    start([])
    expect sending.wait_for_exit(1m) == 0 and is_stored("ledger", contents(500_000))
  })
}

test "a transfer outlasts a cut in the line, and a disk that's full or failing" {
  with_server(() => {
    sending = start_sending("branch", "ledger", contents(500_000))
    wait(3s)
    partition([host("branch")])
    wait(20s)
    heal_network()
    wait(2s)

    set_disk_fault(each(:full, :error))
    wait(20s)
    expect sending.exit_code() is none
    expect sending.stderr()
      .contains("send: waiting, since the receiver's disk is failing or full\n")
    set_disk_fault(:ok)
    expect sending.wait_for_exit(1m) == 0 and is_stored("ledger", contents(500_000))
  })
}

// `faults` lets the first few seconds of a transfer pass.
fn expect_stored_despite(faults: fn()) {
  with_server(() => {
    bytes = contents(30_000)
    var sending = start_sending("branch", "ledger", bytes)
    faults()
    expect read_file_bytes("data/archives/ledger") is none or is_stored("ledger", bytes)

    // A sender has to be run again only if it was killed, or couldn't read its own file.
    was_killed = sending.exit_code() is some(137 | 143)  // By SIGKILL or SIGTERM.
    errors = sending.stderr()
    was_unreadable = sending.exit_code() == 1
      and errors.lines().last() is some(reason)
      and reason.starts_with(`error: "ledger": `)
    if was_killed or was_unreadable { sending = start_sending("branch", "ledger", bytes) }
    expect sending.wait_for_exit(2m) == 0

    power_loss()
    start([])
    expect is_stored("ledger", bytes)
    expect exit_code_of_sending("ledger", "forgeries") == 1
  })
}

// This runs many times, with a crash, a power loss or a bad disk at each step in turn.
test "whatever fails, an archive is stored whole, and stays once its sender has been told" {
  expect_stored_despite(() => simulate(() => wait(4s)))
}

test "pieces that met a failed sync are cut off, and not just written again" {
  expect_stored_despite(
    () => simulate(
      replay: "error(Disk.sync_yielding, 3, failed(other)), restart(after_failed_sync, 1)",
      () => wait(3s),  // The restart has to come before the sender tries again.
    )
  )
}

test "a sender looks the receiver up again if the first try is lost" {
  expect_stored_despite(() => simulate(replay: "lost_request(Udp.connect, 1)", () => wait(15s)))
}
