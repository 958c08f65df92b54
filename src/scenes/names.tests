// Who may have a name, when other contents want it too.
import server/scenarios { power_loss, send_sigterm, set_disk_fault, start, wait }
import /share/wire
import ./support/datagrams { offer, only_piece, say, verdict_on }
import ./support/operator { cell }
import ./support/senders { contents, is_stored, start_sending }
import ./support/server { now, wait_until, with_server }

with scenarios

test "of two different archives that race for a name, one is stored and the other is told" {
  with_server(() => {
    codes = simulate(only: [], () => {
      senders =
        List.filled_by(2, i => start_sending("branch-{i}", "ledger", contents(2000, u64(i))))
      senders.map(sending => sending.wait_for_exit(1m))
    })

    expect codes == [0, 1] or codes == [1, 0]
    expect is_stored("ledger", contents(2000, if codes[0] == 0 { 0 } else { 1 }))
  })
}

test "a sender that falls silent gives up its name" {
  with_server(() => {
    _ = say(1, offer("ledger", "balances"))
    wait(5s)
    expect say(2, offer("ledger", "newer balances")) is none
    expect verdict_on(2, only_piece("newer balances")) == :stored
  })
}

test "a restart doesn't give a live archive's name to other contents that are waiting for it" {
  with_server(() => {
    bytes = contents(2_000_000)
    first = start_sending("branch", "a", bytes)
    wait(3s)
    other = start_sending("other", "a", contents(30_000, seed: 2))
    wait(6s + 500ms * each(0..4))
    send_sigterm()
    start([])

    expect first.wait_for_exit(1m) == 0 and is_stored("a", bytes)
    expect other.wait_for_exit(1m) == 1
  })
}

test "if its sender died while the server was down, a name is free five seconds after the start" {
  with_server(() => {
    first = start_sending("branch", "a", contents(2_000_000))
    wait(3s)
    bytes = contents(30_000, seed: 2)
    other = start_sending("other", "a", bytes)
    wait(6s)
    send_sigterm()
    first.signal(:kill)
    wait(each(0s, 1m))
    start([])

    wait(4700ms)
    expect cell("a", :size) == "2.0 MB"
    expect other.wait_for_exit(5s) == 0 and is_stored("a", bytes)
  })
}

type Interruption = restart | power_cut | outage | freeze | full_disk | failing_disk | slow_disk

fn interrupt(interruption: Interruption) {
  match interruption {
    :restart => start([])
    :power_cut | :outage => {
      power_loss()
      if interruption is :outage { wait(20s) }
      start([])
    }
    :freeze => scenarios.main_host().pause(8s)
    :full_disk | :failing_disk | :slow_disk => {
      set_disk_fault(match interruption {
        :full_disk => :full
        :failing_disk => :error
        else => :slow(7s)
      })

      wait(8s)
      set_disk_fault(:ok)
    }
  }
}

test "whatever befalls the server, an archive keeps its name while its sender keeps trying" {
  set_time_limit(120s)
  with_server(() => {
    bytes = contents(600_000)
    first = start_sending("branch", "a", bytes)
    rivals = List.filled_by(4, i => {
      wait(500ms)
      start_sending("rival-{i}", "a", "other contents")
    })

    wait(700ms * each(0..3))
    interrupt(each(Interruption.all))
    expect first.wait_for_exit(2m) == 0 and is_stored("a", bytes)
    for rival in rivals { expect rival.wait_for_exit(1m) == 1 }
  })
}

test "however its transfer ended, an unfinished archive's name is free only after five seconds" {
  with_server(() => {
    _ = say(1, offer("ledger", "balances"))
    wait(3s)
    ending: wire.Verdict = each(:corrupt, :trouble)
    if ending is :trouble { set_disk_fault(:full) }
    heard_at = now()
    expect verdict_on(1, only_piece("BALANCES")) == ending
    set_disk_fault(:ok)

    wait_until(heard_at + 4600ms)
    expect verdict_on(2, offer("ledger", "newer balances")) == :busy
    wait_until(heard_at + 5100ms)
    expect say(3, offer("ledger", "newer balances")) is none
    expect verdict_on(3, only_piece("newer balances")) == :stored
  })
}

test "a sender that's heard and told to wait keeps its archive's name" {
  with_server(() => {
    _ = say(1, offer("ledger", "balances"))
    wait(4s)
    expect verdict_on(2, offer("ledger", "balances")) == :busy
    wait(2s)
    expect verdict_on(3, offer("ledger", "newer balances")) == :busy
  })
}
