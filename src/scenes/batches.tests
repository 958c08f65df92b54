// Files that are sent one after another, and the total that each leaves for the next.
import io
import tasks
import server/scenarios { HostProcess, host, set_disk_fault, start, wait }
import ./support/datagrams { offer, only_piece, say, verdict_on }
import ./support/operator { cell, expect_done, rate_in, total }
import ./support/senders {
  contents, exit_code_of_sending, is_stored, shares_granted, start_sending,
}
import ./support/server { now, wait_until, with_server }

with scenarios

// The line is 10 Mbit/s, so `first` leaves a total of about 800 kB/s.
fn after_first(scene: fn()) {
  with_server(line_rate: 1_250_000, scene: () => {
    expect exit_code_of_sending("first", contents(3_000_000)) == 0
    scene()
  })
}

// It's long enough not to finish, which is all that its size matters for.
fn start_second() -> HostProcess { start_sending("other", "second", contents(4_000_000)) }

test "ten files of 1 MB, one after another, are stored in under 35 seconds" {
  set_time_limit(120s)
  with_server(line_rate: 1_250_000, scene: () => {
    began = now()
    for i in 0..10 {
      bytes = contents(1_000_000, u64(i))
      expect exit_code_of_sending("file-{i}", bytes) == 0 and is_stored("file-{i}", bytes)
    }

    expect now() - began < 35s
  })
}

// On the slow disk, several ticks pass between the sender's first probe and the catalog's answer.
test "the next archive goes on from the last one's total, even if the disk is slow to take it" {
  after_first(() => {
    wait(3s)
    if each(false, true) { set_disk_fault(:slow(60ms)) }
    _ = start_second()
    for length in [500ms, 2s] {
      wait(length)
      expect total() >= 700_000 and rate_in(cell("second", :share)) >= 700_000
    }
  })
}

test "a remembered total is forgotten after ten seconds, or a restart" {
  after_first(() => {
    if each(false, true) { start([]) } else { wait(12s) }
    since = Udp.reply.calls.size
    _ = start_second()
    scenarios.wait_for(2s, () => not shares_granted(since).is_empty())
    wait(500ms)
    expect 0 < total() < 100_000
  })
}

test "an archive leaves no total if its sender is killed, or if it doesn't match its digest" {
  with_server(line_rate: 1_250_000, scene: () => {
    is_killed = each(false, true)
    first =
      start_sending("branch", "first", contents(if is_killed { 5_000_000 } else { 3_000_000 }))
    wait(1s)
    if is_killed {
      wait(7s)
      expect first.exit_code() is none
      first.signal(:kill)
    } else {
      host("branch").run_function(() => io.open_to_write("first").write_at(2_000_000, "changed"))
      expect first.wait_for_exit(1m) == 1
    }

    wait(3s)
    _ = start_second()
    wait(500ms)
    expect 0 < total() < 100_000
  })
}

test "an empty archive, one that's stored already, and one that's refused leave the total alone" {
  after_first(() => {
    stored_at = now()
    expect exit_code_of_sending("empty", "") == 0
    expect exit_code_of_sending("first", contents(3_000_000)) == 0
    expect exit_code_of_sending("first", "forgeries") == 1
    _ = say(1, offer("ledger", "balances"))
    wait_until(stored_at + 4s)
    expect verdict_on(1, only_piece("BALANCES")) == :corrupt

    wait_until(stored_at + 5s)
    _ = start_second()
    wait(500ms)
    expect total() >= 700_000
  })
}

test "an archive takes up the total only if it has a fifth of the line's rate to send" {
  after_first(() => {
    wait(3s)
    size = each(249_999, 250_000)
    _ = start_sending("other", "second", contents(size))
    if size < 250_000 {
      wait(500ms)
      expect 0 < total() < 100_000
    } else {
      expect scenarios.becomes_true(500ms, () => total() >= 700_000)
    }
  })
}

test "a small archive leaves the remembered total alone" {
  after_first(() => {
    stored_at = now()
    expect exit_code_of_sending("small", contents(1000)) == 0
    wait_until(stored_at + 5s)
    _ = start_second()
    wait(500ms)
    expect total() >= 700_000
  })
}

test "a paused archive's sender takes up nothing, even if it's heard before the catalog answers" {
  with_server(line_rate: 1_250_000, scene: () => {
    earlier = start_second()
    wait(1s)
    earlier.signal(:kill)
    wait(6s)
    expect_done("pause second")
    expect exit_code_of_sending("first", contents(3_000_000)) == 0

    wait(3s)
    if each(false, true) { set_disk_fault(:slow(60ms)) }
    _ = start_second()
    wait(500ms)
    expect cell("second", :share) == "0 B/s" and total() < 100_000
  })
}

test "batches that run at the same time each get their files through" {
  with_server(() => {
    simulate(only: [], () => {
      _ = tasks.map_index(3, batch => {
        for i in 0..3 {
          size = if i == 1 { 10_000 } else { 51_200 }  // Only the first of these is small.
          (name, bytes) = ("file-{batch}-{i}", contents(size, u64(3 * batch + i)))
          expect exit_code_of_sending(name, bytes, machine: "branch-{batch}") == 0
          expect is_stored(name, bytes)
        }
      })
    })
  })
}
