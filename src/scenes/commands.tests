// Operators' commands, and the ranks, targets and pauses that they choose.
import tasks
import server/scenarios { checkpoint, kill, power_loss, set_disk_fault, start, wait }
import /share/pieces
import /src/allowance
import ./support/datagrams { offer, say, start_witness }
import ./support/operator { ask, cell, command, expect_done, row_of, status, traces_of }
import ./support/senders {
  contents, exit_code_of_sending, is_stored, pieces_sent, shares_granted, start_sending,
}
import ./support/server { with_server }

with scenarios

const usage = """
  usage: status TOKEN
         rank ARCHIVE high|normal|low TOKEN
         retarget ARCHIVE TIME TOKEN
         pause ARCHIVE TOKEN
         resume ARCHIVE TOKEN
         drop ARCHIVE TOKEN

  """

test "only an operator sees the report" {
  with_server(() => {
    expect status().contains("0 unfinished")
    expect ask("status a-guess-at-the-token") == "wrong token\n"
    expect ask("status") == usage
  })
}

// The line has time for either, but not for both.
test "a rank decides which archive is saved, and lasts through a restart" {
  (words, saved, lost) = each(
    ("rank loans normal", "cards", "loans"),
    ("rank loans high", "loans", "cards"),
    ("rank cards low", "loans", "cards"),
  )
  with_server(() => {
    cards = start_sending("a", "cards", contents(3_000_000), "--within 28s")
    loans = start_sending("b", "loans", contents(3_300_000), "--within 28s")
    wait(1s)
    expect_done(words)
    if each(false, true) {
      power_loss()
      start([])
    }

    expect cards.wait_for_exit(1m) == 0 and loans.wait_for_exit(1m) == 0
    expect cell(saved, :outlook) == "stored on time" and cell(lost, :outlook) == "stored late"
  })
}

test "a new target counts for the archive's need, its forecast and its outcome" {
  with_server(() => {
    _ = start_sending("a", "late", contents(8_000_000), "--within 0s")
    ledger = start_sending("b", "ledger", contents(3_000_000), each("--within 10h", "--within 0s"))
    wait(1s)
    expect_done("retarget ledger 25s")
    expect cell("ledger", :outlook) == "starting" and cell("ledger", :target).contains("T09:00:27Z")
    expect ledger.wait_for_exit(25s) == 0 and cell("ledger", :outlook) == "stored on time"
  })
}

test "a paused archive waits through a queue, a new sender and a restart, and then goes on" {
  with_server(() => {
    (bytes, options) = (contents(8_000_000), "--within 1h --patience 10s")
    var sending = start_sending("branch", "audit", bytes, options)
    wait(15s)
    expect_done("pause audit")
    wait(1s)
    sent = pieces_sent()
    expect sending.wait_for_exit(30s) is none
    expect cell("audit", :outlook) == "paused" and status().contains("0 in trouble")

    row = row_of("audit").words().list().join(" ")
    var witness = start_witness()
    _ = witness.share_after(1s, queue: 0s)
    _ = witness.share_after(5s, queue: 250ms)
    expect status().starts_with("line: yielding")
    expect row_of("audit").words().list().join(" ") == row

    sending.signal(:kill)
    wait(10s)
    expect cell("audit", :outlook) == "WILL MISS (paused)"
    kill()
    start([])
    sending = start_sending("branch", "audit", bytes, options)
    wait(15s)
    expect cell("audit", :outlook) == "paused" and pieces_sent() == sent

    expect_done("resume audit")
    expect cell("audit", :outlook) == "starting"
    wait(15s)
    expect_done("resume audit")
    expect cell("audit", :outlook) == "on time"
    expect sending.wait_for_exit(1m) == 0 and is_stored("audit", bytes)
    expect cell("audit", :outlook) == "stored on time"
    expect pieces_sent() == bytes.size / pieces.piece_size  // None was sent twice.
  })
}

test "a paused archive's outlook goes by the operator's target, which outlasts its sender's" {
  with_server(() => {
    bytes = contents(9_000_000)
    first = start_sending("branch", "fx", bytes, "--within 1s")
    wait(5s)
    for (words, outlook, in_trouble) in [
      ("pause fx", "MISSED (paused)", 1),
      ("retarget fx 30s", "WILL MISS (paused)", 1),
      ("retarget fx 1h", "paused", 0),
    ] {
      expect_done(words)
      expect cell("fx", :outlook) == outlook and status().contains(", {in_trouble} in trouble")
    }

    target = cell("fx", :target)
    expect_done("resume fx")
    first.signal(:kill)
    start([])
    expect exit_code_of_sending("fx", bytes, "--within 1s") == 0
    expect cell("fx", :outlook) == "stored on time"
    expect cell("fx", :target) == target and cell("fx", :rank) == "-"
  })
}

// An hour of the line's rate is 4.5 GB. With its headers, even the smaller would take 64 minutes.
test "a paused archive is in trouble if its own bytes wouldn't arrive in time at the line's rate" {
  (size, outlook, in_trouble) =
    each((4_400_000_000, "paused", 0), (4_600_000_000, "WILL MISS (paused)", 1))
  with_server(line_rate: 1_250_000, scene: () => {
    var witness = start_witness(size: size)
    for words in ["pause witness", "retarget witness 1h"] { expect_done(words) }
    expect witness.share_after(1s, queue: 0s) == 0
    expect cell("witness", :outlook) == outlook and status().contains(", {in_trouble} in trouble")
  })
}

test "an empty archive is stored, even if it takes the name of one that's paused" {
  with_server(line_rate: 1_250_000, scene: () => {
    first = start_sending("branch", "a", List.filled(30_000_000, u8(1)))
    wait(2s)
    expect_done("pause a")
    first.signal(:kill)
    wait(6s)
    expect exit_code_of_sending("a", "") == 0
    expect cell("a", :outlook) == "stored on time" and cell("a", :size) == "0 B"
  })
}

test "a rank and a pause need no sender, and last through other contents until a drop" {
  with_server(() => {
    first = start_sending("branch", "loans", contents(500_000))
    wait(3s)
    first.signal(:kill)
    wait(10s)
    since = checkpoint()
    for words in ["rank loans low", "retarget loans 6h", "pause loans", "pause loans"] {
      expect_done(words)
    }

    expect since.log_lines() == [
      `"loans" was ranked low by olga`,
      `"loans" was retargeted to 6h0m0s from now by olga`,
      `"loans" was paused by olga`,
      `"loans" was paused by olga`,
    ]
    expect cell("loans", :saved) != "0%" and cell("loans", :target).contains("T15:00:")

    second = start_sending("branch", "loans", "other contents")
    wait(3s)
    expect cell("loans", :saved) == "0%" and cell("loans", :target).contains("T10:00:")
    expect cell("loans", :outlook) == "paused" and cell("loans", :rank) == "low"

    second.signal(:kill)
    wait(10s)
    expect command("drop loans") == "dropped\n"
    third = start_sending("branch", "loans", contents(500_000))
    wait(1s)
    expect cell("loans", :rank) == "normal" and third.wait_for_exit(1m) == 0
  })
}

const choices: List<Text> = ["rank a low", "retarget a 6h", "pause a", "resume a"]

test "a command that's malformed, has a wrong token or names no unfinished archive does nothing" {
  with_server(() => {
    _ = say(1, offer("a", "balances"))
    expect exit_code_of_sending("b", "balances") == 0
    wait(6s)
    before = traces_of("a")
    for words in [
      "rank a urgent", "rank a", "retarget a 5", "retarget a -1s", "retarget a 3651d",
      "retarget a 1ns", "retarget a --help", "pause", "pause a b", "resume ../a",
    ] {
      expect command(words) == usage
    }

    for words in choices {
      expect ask("{words} a-guess-at-the-token") == "wrong token\n"
      for other in [" b", " c"] {
        expect command(words.replace(" a", other)) == "no unfinished archive has that name\n"
      }
    }

    expect traces_of("a") == before
    expect_done("retarget a 0s")
    expect cell("a", :outlook) == "MISSED"
    expect_done("retarget a 3650d")
    expect cell("a", :target).starts_with("2037-02-26")
  })
}

test "a command isn't done while the disk fails, and can be given again" {
  with_server(() => {
    _ = say(1, offer("a", "balances"))
    wait(6s)
    set_disk_fault(each(:full, :error))
    for _ in 0..2 {
      expect command("pause a") == "the disk failed, so try again\n"
    }

    expect command("pause c") == command("drop c")
    set_disk_fault(:ok)
    wait(10s)
    expect_done("pause a")
    power_loss()
    start([])
    expect cell("a", :outlook) == "WILL MISS (paused)"
  })
}

test "a pause holds from its answer, even if it comes while a transfer is starting" {
  with_server(() => {
    _ = say(1, offer("a", "balances"))
    wait(6s)
    set_disk_fault(:slow(100ms))
    _ = start_sending("branch", "a", contents(200_000))
    wait(50ms * each(0..10))
    expect_done("pause a")
    since = Udp.reply.calls.size
    wait(3s)
    expect shares_granted(since).max() == 0
  })
}

test "whatever fails, a pause that was done holds, and the line does what the report says" {
  with_server(() => {
    bytes = contents(1_000_000)
    first = start_sending("branch", "a", bytes)
    wait(1s)
    (answer, answered) = simulate(() => {
      outcome = (command("pause a"), Udp.reply.calls.size)
      wait(1500ms)
      outcome
    })

    if first.exit_code() is not none { _ = start_sending("branch", "a", bytes) }
    wait(6s)
    since = Udp.reply.calls.size
    wait(1s)
    is_paused = cell("a", :outlook).contains("paused")
    if cell("a", :rank) != "-" {
      expect is_paused == shares_granted(since).all(share => share == 0)
    }

    if answer == "done\n" { expect is_paused and shares_granted(answered).max() == 0 }
  })
}

test "when operators race, no choice is lost, and the transfer follows what was saved last" {
  with_server(() => {
    _ = start_sending("branch", "a", contents(500_000))
    wait(1s)
    answers =
      simulate(only: [], () => tasks.map(choices, words => command(words, connection: words)))
    expect answers.all(answer => answer == "done\n")
    expect cell("a", :rank) == "low" and cell("a", :target).contains("T15:00:")
    wait(allowance.tick_length)  // A resumed archive has no share before the next tick.
    expect (cell("a", :outlook) == "paused") == (cell("a", :share) == "0 B/s")
  })
}
