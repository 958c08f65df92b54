// What operators see.
import server/scenarios { host, power_loss, set_disk_fault, start, wait, write_file }
import /share/wire { Mark }
import ./support/datagrams { offer, only_piece, say, verdict_on }
import ./support/operator { cell, expect_done, status }
import ./support/senders { contents, is_stored, start_sending }
import ./support/server { now, wait_until, with_server }

with scenarios

test "operators see which archives will miss their targets, before they do" {
  with_server(() => {
    _ = start_sending("a", "easy", contents(2_000_000), "--within 5m")
    hard = start_sending("b", "hard", contents(8_000_000), "--within 40s")
    wait(20s)
    expect cell("easy", :outlook) == "on time" and cell("hard", :outlook) == "WILL MISS"
    expect status().contains("2 unfinished, 1 in trouble")

    wait(21s)
    expect cell("hard", :outlook) == "MISSED"
    expect hard.wait_for_exit(1m) == 0
    wait(1m)
    expect cell("hard", :outlook) == "stored late" and cell("easy", :outlook) == "stored on time"
  })
}

test "a sender's date has no bearing on its target" {
  with_server(() => {
    host("branch").move_clock(each(24h * -400, 24h * 400))
    _ = start_sending("branch", "ledger", contents(2_000_000))
    wait(1s)
    expect cell("ledger", :outlook) == "starting"
      and cell("ledger", :target).contains("2027-03-01T10:00:0")
  })
}

test "the server yields to pieces that are held up, and remembers for how long" {
  with_server(() => {
    _ = say(1, offer("ledger", "balances"))

    // Every stamp is the same, so each probe seems to have waited longer than the last.
    began = now()
    var sequence: wire.Sequence = 0
    while now() - began < 10_500ms {
      _ = say(1, :probe(Mark { sequence, stamp: 0 }))
      sequence += 1
    }

    expect status().starts_with("line: yielding to a queue\n")
    expect status().contains("allowance: 0 B/s") and status().contains("yielded: 10s")

    wait(10s)
    power_loss()
    start([])
    expect cell("ledger", :outlook) == "WILL MISS (no sender)"
    expect cell("ledger", :yielded) == "11s" and cell("ledger", :rank) == "normal"

    // The next sender's time is added to that.
    _ = say(2, offer("ledger", "balances"))
    expect verdict_on(2, only_piece("balances")) == :stored
    expect cell("ledger", :yielded) == "11s" and cell("ledger", :rank) == "-"
  })
}

// ## A failing disk

const disk_line = "line: the disk is failing or full\n"

test "while the disk is failing or full, every look at the report says so" {
  with_server(() => {
    bytes = contents(3_000_000)
    sending = start_sending("branch", "a", bytes)
    wait(12s)
    set_disk_fault(each(:error, :full))
    wait(6s)
    for _ in 0..100 {
      report = status()
      expect report.starts_with(disk_line) and report.contains("1 unfinished, 1 in trouble")
      expect cell("a", :outlook) == "WILL MISS (disk)"
      wait(100ms)
    }

    set_disk_fault(:ok)
    wait(15s)
    expect not status().contains("disk")
    expect sending.wait_for_exit(1m) == 0 and is_stored("a", bytes)
  })
}

// Each of these has the server tell sender 2 of trouble, at a different step of its transfer.
type Obstacle = in_catalog | in_opening | in_writing | in_syncing | in_storing | in_checking

// Returns the time just before it was told.
fn meet_trouble(obstacle: Obstacle) -> Moment {
  (opening, piece) = (offer("a", "balances"), only_piece("balances"))
  if obstacle is :in_writing | :in_syncing | :in_storing | :in_checking { _ = say(2, opening) }
  if obstacle is :in_checking { expect verdict_on(2, piece) == :stored }
  match obstacle {
    :in_catalog | :in_writing => set_disk_fault(:full)
    :in_opening | :in_syncing | :in_checking => set_disk_fault(:error)
    :in_storing => write_file("data/archives/a", "in the way")
  }

  told_at = now()
  expect verdict_on(
    2,
    if obstacle is :in_catalog | :in_opening | :in_checking { opening } else { piece },
  ) == :trouble
  set_disk_fault(:ok)
  told_at
}

test "wherever the disk fails a sender, the report says so for ten seconds" {
  with_server(() => {
    obstacle = each(Obstacle.all)
    is_unfinished = obstacle is not :in_catalog | :in_checking
    _ = say(1, offer("bystander", "balances"))
    if obstacle is :in_opening { _ = say(3, offer("a", "balances")) }
    wait(6s)
    told_at = meet_trouble(obstacle)

    for after in [500ms, 9500ms] {
      wait_until(told_at + after)
      expect status().starts_with(disk_line)
      expect status().count("(disk)") == if is_unfinished { 1 } else { 0 }
      if is_unfinished { expect cell("a", :outlook) == "WILL MISS (disk)" }
    }

    wait_until(told_at + 10_400ms)
    expect not status().contains("disk")
  })
}

test "the disk comes before every other outlook, and a restart forgets it" {
  with_server(() => {
    _ = meet_trouble(:in_storing)
    if each(false, true) { _ = say(3, offer("a", "balances")) }
    if each(false, true) { expect_done("pause a") }
    expect cell("a", :outlook) == "WILL MISS (disk)" and status().contains("1 in trouble")
    expect_done("retarget a 0s")
    expect cell("a", :outlook) == "MISSED (disk)" and status().contains("1 in trouble")

    start([])
    expect not status().contains("disk")
  })
}

test "a failing disk isn't blamed for an archive that only has the name of the one it failed" {
  with_server(() => {
    _ = say(1, offer("a", "older balances"))
    wait(6s)
    _ = meet_trouble(:in_catalog)
    expect status().starts_with(disk_line) and cell("a", :outlook) == "WILL MISS (no sender)"
  })
}
