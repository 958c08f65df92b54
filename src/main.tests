// These tests run the real programs on a simulated network, disk and clock.
import io
import net
import tasks
import server/scenarios {
  HostProcess, heal_network, host, kill, partition, power_loss, read_file_bytes, checkpoint, close,
  read_file, remove_file, send_sigterm, set_disk_fault, start, udp_connect_to, wait, write_bytes,
  udp_listen_at, write_file,
}
import /share/archive { Archive, Name }
import /share/pieces { Gap }
import /share/wire { Body, Challenge, Mark, Message, Offer, Piece, TransferId }
import ./scenes/support/datagrams {
  decoded, offer, only_piece, datagram, play, say, say_once, stamp_at, start_witness, verdict_on,
}
import ./scenes/support/operator {
  ask, cell, command, expect_done, rate_in, row_of, status, total, traces_of,
}
import ./scenes/support/senders {
  contents, exit_code_of_sending, is_stored, pieces_sent, shares_granted, start_sending,
}
import ./scenes/support/server { Reads, Writes, now, secret, wait_until, with_server }

with scenarios

const usage = """
  usage: status TOKEN
         rank ARCHIVE high|normal|low TOKEN
         retarget ARCHIVE TIME TOKEN
         pause ARCHIVE TOKEN
         resume ARCHIVE TOKEN
         drop ARCHIVE TOKEN

  """

test "only an operator sees the report" {
  with_server(() => {
    expect status().contains("0 unfinished")
    expect ask("status a-guess-at-the-token") == "wrong token\n"
    expect ask("status") == usage
  })
}

test "a shutdown is prompt and clean" {
  with_server(() => {
    (since, began) = (checkpoint(), now())
    send_sigterm()
    expect since.exit_codes() == [0] and now() - began < 1s
  })
}

// ## One datagram at a time

test "an archive is offered, asked for, sent and stored, and then can't be replaced" {
  with_server(() => {
    expect say(1, offer("ledger", "balances")) is none
    expect say(1, :probe(Mark { sequence: 0, stamp: 0 })) is some(:grant(grant))
      and grant.share == 1000
      and grant.gaps == [Gap { start: 0, end: 1 }]
    expect verdict_on(2, offer("ledger", "balances")) == :busy
    expect verdict_on(1, only_piece("balances")) == :stored

    expect verdict_on(2, offer("ledger", "balances")) == :stored
    expect verdict_on(3, offer("ledger", "forgeries")) == :conflict
    expect read_file("data/archives/ledger") == "balances"
  })
}

test "without the key, an offer or a piece gets no reply and changes nothing" {
  with_server(() => {
    expect say(1, offer("ledger", "balances"), signed_with: "a-guess-at-the-key") is none
    expect status().contains("0 unfinished")

    _ = say(1, offer("ledger", "balances"))
    expect say(1, only_piece("BALANCES"), signed_with: "a-guess-at-the-key") is none
    expect verdict_on(1, only_piece("balances")) == :stored
  })
}

test "an archive that doesn't match its digest is discarded, and can be sent again" {
  with_server(() => {
    _ = say(1, offer("ledger", "balances"))
    expect verdict_on(1, only_piece("BALANCES")) == :corrupt
    expect read_file("data/archives/ledger") is none

    _ = say(2, offer("ledger", "balances"))
    expect verdict_on(2, only_piece("balances")) == :stored
  })
}

test "a stored archive keeps its name once its file is moved away" {
  with_server(() => {
    _ = say(1, offer("ledger", "balances"))
    expect verdict_on(1, only_piece("balances")) == :stored
    remove_file("data/archives/ledger")
    expect verdict_on(2, offer("ledger", "balances")) == :damaged
    expect verdict_on(3, offer("ledger", "BALANCES")) == :conflict
  })
}

test "a file in archives/ that the catalog doesn't know is adopted if it matches, and is kept" {
  with_server(() => {
    write_file("data/archives/ledger", "balances")
    expect verdict_on(1, offer("ledger", "BALANCES")) == :conflict
    expect verdict_on(2, offer("ledger", "balances")) == :stored
    expect read_file("data/archives/ledger") == "balances"
      and cell("ledger", :outlook) == "stored on time"
  })
}

test "a sender whose address changes gets its replies there, once it repeats its offer" {
  with_server(() => {
    _ = say(1, offer("ledger", "balances"))
    close("sender-1")
    _ = say(1, offer("ledger", "balances"))
    expect verdict_on(1, only_piece("balances")) == :stored
  })
}

test "a sender that falls silent gives up its name" {
  with_server(() => {
    _ = say(1, offer("ledger", "balances"))
    wait(5s)
    expect say(2, offer("ledger", "newer balances")) is none
    expect verdict_on(2, only_piece("newer balances")) == :stored
  })
}

test "the server yields above the operator's target and not below it, whatever a sender's clock" {
  cases: List<(List<Str>, Duration)> = [
    ([], 25ms),
    (["--target=5ms"], 5ms),
    (["--target=200ms"], 200ms),
  ]
  (options, target) = each(cases)
  offset = each(u64(0), 1 << 63)
  with_server(options: options, scene: () => {
    var witness = start_witness(offset)
    expect witness.share_after(1s, queue: 0s) > 0
    expect status().contains("with a target of {target.ms()}.0 ms")

    expect witness.share_after(2s, queue: target - 2ms) > 0
    expect status().starts_with("line: the line is clear\n") and status().contains("yielded: 0s")

    expect witness.share_after(4s, queue: target + 2ms) == 0
    expect status().starts_with("line: yielding to a queue\n")
  })
}

test "the server goes on answering a sender whose stamps go backward" {
  with_server(() => {
    _ = say(1, offer("ledger", "balances"))
    for sequence, stamp in [u64(200_000_000), 200_000_000 - 123_456_789] {
      expect say(1, :probe(Mark { sequence, stamp })) is some(:grant(_))
    }

    expect verdict_on(
      1,
      :piece(Mark { sequence: 2, stamp: 0 }, Piece { index: 0, bytes: "balances".bytes }),
    ) == :stored
  })
}

test "a restarted server grants nothing while its last run's grants may be obeyed" {
  with_server(() => {
    kill()
    killed_at = now()
    start([])
    _ = say(1, offer("ledger", "balances"))
    var sequence: wire.Sequence = 0
    while say(1, :probe(Mark { sequence, stamp: stamp_at(now()) })) is none { sequence += 1 }

    expect 1s <= now() - killed_at < 1500ms
  })
}

// ## With the real sender

test "an archive of any length arrives byte for byte" {
  with_server(() => {
    for size in [0, 1, 1151, 1152, 1153, 300_000] {
      sending = start_sending("branch", "ledger-{size}", contents(size))
      expect sending.wait_for_exit(1m) == 0 and sending.stdout() == "ledger-{size} is stored\n"
      expect is_stored("ledger-{size}", contents(size))
    }
  })
}

test "several senders at once each get their own archive through" {
  with_server(() => {
    senders =
      List.filled_by(4, i => start_sending("branch-{i}", "ledger-{i}", contents(50_000, u64(i))))
    for i, sending in senders {
      expect sending.wait_for_exit(1m) == 0 and is_stored("ledger-{i}", contents(50_000, u64(i)))
    }
  })
}

test "of two different archives that race for a name, one is stored and the other is told" {
  with_server(() => {
    codes = simulate(only: [], () => {
      senders =
        List.filled_by(2, i => start_sending("branch-{i}", "ledger", contents(2000, u64(i))))
      senders.map(sending => sending.wait_for_exit(1m))
    })

    expect codes == [0, 1] or codes == [1, 0]
    expect is_stored("ledger", contents(2000, if codes[0] == 0 { 0 } else { 1 }))
  })
}

// With half of the line, it would take 58 seconds.
test "an urgent archive gets the share that its target needs, even after it's interrupted" {
  with_server(() => {
    _ = start_sending("a", "relaxed", contents(6_000_000), "--within 10h")
    var urgent = start_sending("b", "urgent", contents(6_000_000), "--within 52s")
    if each(false, true) {
      // The target that counts is the catalog's, and not the later offer's.
      wait(1s)
      urgent.signal(:kill)
      kill()
      start([])
      urgent = start_sending("b", "urgent", contents(6_000_000), "--within 10h")
    }

    expect urgent.wait_for_exit(48s) == 0 and cell("urgent", :outlook) == "stored on time"
    expect cell("relaxed", :outlook) == "on time"
  })
}

test "what real senders put on the line stays within the total, when one of them is cut off" {
  with_server(() => {
    for name in ["a", "b", "c"] { _ = start_sending(name, name, contents(2_000_000)) }
    wait(14s)
    expect status().contains("allowance: 256.0 kB/s")
    partition([host("a")])

    // Each sender may have saved up for one piece beforehand.
    counts = List.filled_by(8, _ => {
      before = pieces_sent()
      wait(400ms)
      pieces_sent() - before
    })

    allowed = 256_000 * 4 / 10 / wire.piece_cost
    expect counts.all(count => count <= allowed + 3)
    expect counts[0] >= allowed - 3 and counts[7] >= allowed - 3
  })
}

// At the line's rate, five pieces take 25 ms.
test "real senders that start together don't all send at the same moment" {
  with_server(() => {
    for i in 0..32 {
      _ = start_sending("branch-{i}", "ledger-{i}", contents(100_000))
    }

    wait(6s)
    counts = List.filled_by(80, _ => {
      before = pieces_sent()
      wait(25ms)
      pieces_sent() - before
    })

    expect counts.sum() > 200 and counts.all(count => count <= 10)
  })
}

// Another sender reports a long queue after this time, which cuts the total to almost nothing.
fn expect_prompt_stop(time_per_datagram: Duration, cut_after: Duration) {
  with_server(writes: Writes { time: time_per_datagram }, scene: () => {
    _ = start_sending("branch", "ledger", contents(4_000_000))
    var witness = start_witness()
    _ = witness.share_after(cut_after, queue: 0s)
    _ = witness.share_after(1ms, queue: 5s)

    // The cut has arrived, and one piece may have been under way.
    before = pieces_sent()
    wait(800ms)
    expect before > 20 and pieces_sent() - before <= 1
  })
}

test "a sender that's too slow for its share still stops as soon as it's cut" {
  expect_prompt_stop(time_per_datagram: 10ms, cut_after: 12s)
}

test "a sender of any speed stops as soon as it's cut, whenever that comes" {
  expect_prompt_stop(each(0s, 1ms, 6ms, 30ms, 120ms), cut_after: 12s + 300ms * each(0..4))
}

test "a sender that's waiting its turn hardly uses the line" {
  with_server(() => {
    set_disk_fault(:full)
    _ = start_sending("branch", "ledger", "balances")
    wait(5s)
    before = Udp.write.calls.size
    wait(10s)
    expect Udp.write.calls.size - before <= 10  // An offer and a probe, every two seconds.
  })
}

// What has been put on the line in each direction, apart from pieces, which the total limits.
fn bytes_sent() -> [Int; 2] {
  [
    Udp.write.calls.sum(call => call.args.bytes.size + 48) - pieces_sent() * wire.piece_cost,
    Udp.reply.calls.sum(call => call.args.bytes.size + 48),
  ]
}

// On this line, 52 senders are what 256 are on 10 Mbit/s.
test "a crowd that can't send takes under a tenth of the line each way, whatever stops it" {
  set_time_limit(120s)
  with_server(() => {
    for i in 0..52 {
      _ = start_sending("branch", i.zero_pad(200), contents(20_000))
    }

    var witness = start_witness()
    _ = witness.share_after(1s, queue: 0s)

    obstacle = each("queue", "full disk", "outage")
    if obstacle == "full disk" { set_disk_fault(:full) }
    if obstacle == "outage" { kill() }
    [before, after] = [6s, 10s].map(length => {
      if obstacle == "queue" { _ = witness.share_after(length, queue: 5s) } else { wait(length) }
      bytes_sent()
    }) else panic("there are two counts")

    for way in 0..2 { expect after[way] - before[way] <= 256_000 }
  })
}

test "a sender believes no verdict that's forged, or that was meant for another transfer" {
  with_server(() => {
    udp_listen_at("impostor", 8092)
    host("branch").write_file("ledger", "balances")
    sending = host("branch")
      .start_command("ARCHIVE_KEY={secret} ledger --to server:8092 --within 1h", program: "send")
    id = u64(decoded(write_bytes("impostor", [], 1s).bytes())?.transfer else panic("no offer came"))

    tries: List<(u64, Str, Int?)> = [
      (id, "a-guess-at-the-key", none),
      (id +% 1, secret, none),
      (id, secret, 0),
    ]
    for (transfer, signed_with, exit_code) in tries {
      verdict = datagram(transfer, :verdict(:stored, Challenge {}), signed_with)
      _ = write_bytes("impostor", verdict, 1s)
      expect sending.wait_for_exit(1s) == exit_code
    }
  })
}

test "a sender gives up on a silent receiver, and refuses a name that can't be stored" {
  with_server(() => {
    send_sigterm()
    sending = start_sending("branch", "ledger", "balances", "--within 1h --patience 5s")
    expect sending.wait_for_exit(6s) == 1 and sending.stderr().contains("doesn't answer")
    expect start_sending("branch", ".ledger", "balances").wait_for_exit(1s) == 2
  })
}

test "a sender with little patience waits for a receiver that keeps answering" {
  with_server(() => {
    _ = say(1, offer("ledger", "balances"))
    expect exit_code_of_sending("ledger", "balances", "--within 1h --patience 1s") == 0
  })
}

test "a sender gives up only when the receiver has left it unanswered for its whole patience" {
  patience = each(300ms, 2s, 5s)
  with_server(() => {
    if each(false, true) { set_disk_fault(:full) }
    sending =
      start_sending("branch", "ledger", contents(2_000_000), "--within 1h --patience {patience}")
    expect sending.wait_for_exit(7s) is none
    kill()
    expect sending.wait_for_exit(patience - 100ms) is none
    expect sending.wait_for_exit(2300ms) == 1 and sending.stderr().contains("doesn't answer")
  })
}

test "a sender with little patience doesn't give up because it's in a crowd" {
  with_server(() => {
    var witness = start_witness()
    senders = List.filled_by(
      52,
      i => start_sending("branch", "{i}", contents(20_000), "--within 1h --patience 300ms"),
    )
    _ = witness.share_after(1s, queue: 0s)
    _ = witness.share_after(6s, queue: 5s)
    for sending in senders { expect sending.wait_for_exit(1m) == 0 }
  })
}

// ## What operators see

test "operators see which archives will miss their targets, before they do" {
  with_server(() => {
    _ = start_sending("a", "easy", contents(2_000_000), "--within 5m")
    hard = start_sending("b", "hard", contents(8_000_000), "--within 40s")
    wait(20s)
    expect cell("easy", :outlook) == "on time" and cell("hard", :outlook) == "WILL MISS"
    expect status().contains("2 unfinished, 1 in trouble")

    wait(21s)
    expect cell("hard", :outlook) == "MISSED"
    expect hard.wait_for_exit(1m) == 0
    wait(1m)
    expect cell("hard", :outlook) == "stored late" and cell("easy", :outlook) == "stored on time"
  })
}

test "a sender's date has no bearing on its target" {
  with_server(() => {
    host("branch").move_clock(each(24h * -400, 24h * 400))
    _ = start_sending("branch", "ledger", contents(2_000_000))
    wait(1s)
    expect cell("ledger", :outlook) == "starting"
      and cell("ledger", :target).contains("2027-03-01T10:00:0")
  })
}

test "the server yields to pieces that are held up, and remembers for how long" {
  with_server(() => {
    _ = say(1, offer("ledger", "balances"))

    // Every stamp is the same, so each probe seems to have waited longer than the last.
    began = now()
    var sequence: wire.Sequence = 0
    while now() - began < 10_500ms {
      _ = say(1, :probe(Mark { sequence, stamp: 0 }))
      sequence += 1
    }

    expect status().starts_with("line: yielding to a queue\n")
    expect status().contains("allowance: 0 B/s") and status().contains("yielded: 10s")

    wait(10s)
    power_loss()
    start([])
    expect cell("ledger", :outlook) == "WILL MISS (no sender)"
    expect cell("ledger", :yielded) == "11s" and cell("ledger", :rank) == "normal"

    // The next sender's time is added to that.
    _ = say(2, offer("ledger", "balances"))
    expect verdict_on(2, only_piece("balances")) == :stored
    expect cell("ledger", :yielded) == "11s" and cell("ledger", :rank) == "-"
  })
}

test "an operator can drop an abandoned archive, but not one that's being sent or is stored" {
  with_server(() => {
    sending = start_sending("branch", "ledger", contents(500_000))
    wait(3s)
    expect command("drop ledger").starts_with("it's being sent")
    sending.signal(:kill)
    wait(6s)
    expect ask("drop ledger a-guess-at-the-token") == "wrong token\n"
    expect command("drop ledger") == "dropped\n"
    expect status().contains("0 unfinished") and read_file_bytes("data/partial/ledger") is none

    expect exit_code_of_sending("ledger", "balances") == 0
    expect command("drop ledger").starts_with("no unfinished archive")
    expect is_stored("ledger", "balances")
  })
}

test "a drop that races a sender doesn't spoil the archive" {
  with_server(() => {
    _ = say(1, offer("ledger", "balances"))
    wait(6s)
    set_disk_fault(:slow(200ms))
    simulate(only: [], () => {
      _ = tasks.all(
        () => command("drop ledger"),
        () => { expect exit_code_of_sending("ledger", "balances") == 0 },
      )
    })

    expect is_stored("ledger", "balances") and cell("ledger", :outlook) == "stored on time"
  })
}

// ## What operators choose

// The line has time for either, but not for both.
test "a rank decides which archive is saved, and lasts through a restart" {
  (words, saved, lost) = each(
    ("rank loans normal", "cards", "loans"),
    ("rank loans high", "loans", "cards"),
    ("rank cards low", "loans", "cards"),
  )
  with_server(() => {
    cards = start_sending("a", "cards", contents(3_000_000), "--within 28s")
    loans = start_sending("b", "loans", contents(3_300_000), "--within 28s")
    wait(1s)
    expect_done(words)
    if each(false, true) {
      power_loss()
      start([])
    }

    expect cards.wait_for_exit(1m) == 0 and loans.wait_for_exit(1m) == 0
    expect cell(saved, :outlook) == "stored on time" and cell(lost, :outlook) == "stored late"
  })
}

test "a new target counts for the archive's need, its forecast and its outcome" {
  with_server(() => {
    _ = start_sending("a", "late", contents(8_000_000), "--within 0s")
    ledger = start_sending("b", "ledger", contents(3_000_000), each("--within 10h", "--within 0s"))
    wait(1s)
    expect_done("retarget ledger 25s")
    expect cell("ledger", :outlook) == "starting" and cell("ledger", :target).contains("T09:00:27Z")
    expect ledger.wait_for_exit(25s) == 0 and cell("ledger", :outlook) == "stored on time"
  })
}

test "a paused archive waits through a queue, a new sender and a restart, and then goes on" {
  with_server(() => {
    (bytes, options) = (contents(8_000_000), "--within 1h --patience 10s")
    var sending = start_sending("branch", "audit", bytes, options)
    wait(15s)
    expect_done("pause audit")
    wait(1s)
    sent = pieces_sent()
    expect sending.wait_for_exit(30s) is none
    expect cell("audit", :outlook) == "paused" and status().contains("0 in trouble")

    row = row_of("audit").words().list().join(" ")
    var witness = start_witness()
    _ = witness.share_after(1s, queue: 0s)
    _ = witness.share_after(5s, queue: 250ms)
    expect status().starts_with("line: yielding")
    expect row_of("audit").words().list().join(" ") == row

    sending.signal(:kill)
    wait(10s)
    expect cell("audit", :outlook) == "WILL MISS (paused)"
    kill()
    start([])
    sending = start_sending("branch", "audit", bytes, options)
    wait(15s)
    expect cell("audit", :outlook) == "paused" and pieces_sent() == sent

    expect_done("resume audit")
    expect cell("audit", :outlook) == "starting"
    wait(15s)
    expect_done("resume audit")
    expect cell("audit", :outlook) == "on time"
    expect sending.wait_for_exit(1m) == 0 and is_stored("audit", bytes)
    expect cell("audit", :outlook) == "stored on time"
    expect pieces_sent() == bytes.size / pieces.piece_size  // None was sent twice.
  })
}

test "a paused archive's outlook goes by the operator's target, which outlasts its sender's" {
  with_server(() => {
    bytes = contents(9_000_000)
    first = start_sending("branch", "fx", bytes, "--within 1s")
    wait(5s)
    for (words, outlook, in_trouble) in [
      ("pause fx", "MISSED (paused)", 1),
      ("retarget fx 30s", "WILL MISS (paused)", 1),
      ("retarget fx 1h", "paused", 0),
    ] {
      expect_done(words)
      expect cell("fx", :outlook) == outlook and status().contains(", {in_trouble} in trouble")
    }

    target = cell("fx", :target)
    expect_done("resume fx")
    first.signal(:kill)
    start([])
    expect exit_code_of_sending("fx", bytes, "--within 1s") == 0
    expect cell("fx", :outlook) == "stored on time"
    expect cell("fx", :target) == target and cell("fx", :rank) == "-"
  })
}

test "a rank and a pause need no sender, and last through other contents until a drop" {
  with_server(() => {
    first = start_sending("branch", "loans", contents(500_000))
    wait(3s)
    first.signal(:kill)
    wait(10s)
    since = checkpoint()
    for words in ["rank loans low", "retarget loans 6h", "pause loans", "pause loans"] {
      expect_done(words)
    }

    expect since.log_lines() == [
      `"loans" was ranked low by olga`,
      `"loans" was retargeted to 6h0m0s from now by olga`,
      `"loans" was paused by olga`,
      `"loans" was paused by olga`,
    ]
    expect cell("loans", :saved) != "0%" and cell("loans", :target).contains("T15:00:")

    second = start_sending("branch", "loans", "other contents")
    wait(3s)
    expect cell("loans", :saved) == "0%" and cell("loans", :target).contains("T10:00:")
    expect cell("loans", :outlook) == "paused" and cell("loans", :rank) == "low"

    second.signal(:kill)
    wait(10s)
    expect command("drop loans") == "dropped\n"
    third = start_sending("branch", "loans", contents(500_000))
    wait(1s)
    expect cell("loans", :rank) == "normal" and third.wait_for_exit(1m) == 0
  })
}

const choices: List<Text> = ["rank a low", "retarget a 6h", "pause a", "resume a"]

test "a command that's malformed, has a wrong token or names no unfinished archive does nothing" {
  with_server(() => {
    _ = say(1, offer("a", "balances"))
    expect exit_code_of_sending("b", "balances") == 0
    wait(6s)
    before = traces_of("a")
    for words in [
      "rank a urgent", "rank a", "retarget a 5", "retarget a -1s", "retarget a 3651d",
      "retarget a 1ns", "retarget a --help", "pause", "pause a b", "resume ../a",
    ] {
      expect command(words) == usage
    }

    for words in choices {
      expect ask("{words} a-guess-at-the-token") == "wrong token\n"
      for other in [" b", " c"] {
        expect command(words.replace(" a", other)) == "no unfinished archive has that name\n"
      }
    }

    expect traces_of("a") == before
    expect_done("retarget a 0s")
    expect cell("a", :outlook) == "MISSED"
    expect_done("retarget a 3650d")
    expect cell("a", :target).starts_with("2037-02-26")
  })
}

test "a command isn't done while the disk fails, and can be given again" {
  with_server(() => {
    _ = say(1, offer("a", "balances"))
    wait(6s)
    set_disk_fault(each(:full, :error))
    for _ in 0..2 {
      expect command("pause a") == "the disk failed, so try again\n"
    }

    expect command("pause c") == command("drop c")
    set_disk_fault(:ok)
    wait(10s)
    expect_done("pause a")
    power_loss()
    start([])
    expect cell("a", :outlook) == "WILL MISS (paused)"
  })
}

test "a pause holds from its answer, even if it comes while a transfer is starting" {
  with_server(() => {
    _ = say(1, offer("a", "balances"))
    wait(6s)
    set_disk_fault(:slow(100ms))
    _ = start_sending("branch", "a", contents(200_000))
    wait(50ms * each(0..10))
    expect_done("pause a")
    since = Udp.reply.calls.size
    wait(3s)
    expect shares_granted(since).max() == 0
  })
}

test "whatever fails, a pause that was done holds, and the line does what the report says" {
  with_server(() => {
    bytes = contents(1_000_000)
    first = start_sending("branch", "a", bytes)
    wait(1s)
    (answer, answered) = simulate(() => {
      outcome = (command("pause a"), Udp.reply.calls.size)
      wait(1500ms)
      outcome
    })

    if first.exit_code() is not none { _ = start_sending("branch", "a", bytes) }
    wait(6s)
    since = Udp.reply.calls.size
    wait(1s)
    is_paused = cell("a", :outlook).contains("paused")
    if cell("a", :rank) != "-" {
      expect is_paused == shares_granted(since).all(share => share == 0)
    }

    if answer == "done\n" { expect is_paused and shares_granted(answered).max() == 0 }
  })
}

test "when operators race, no choice is lost, and the transfer follows what was saved last" {
  with_server(() => {
    _ = start_sending("branch", "a", contents(500_000))
    wait(1s)
    answers =
      simulate(only: [], () => tasks.map(choices, words => command(words, connection: words)))
    expect answers.all(answer => answer == "done\n")
    expect cell("a", :rank) == "low" and cell("a", :target).contains("T15:00:")
    wait(allowance.tick_length)  // A resumed archive has no share before the next tick.
    expect (cell("a", :outlook) == "paused") == (cell("a", :share) == "0 B/s")
  })
}

// ## Batches

// The line is 10 Mbit/s, so `first` leaves a total of about 800 kB/s.
fn after_first(scene: fn()) {
  with_server(line_rate: 1_250_000, scene: () => {
    expect exit_code_of_sending("first", contents(3_000_000)) == 0
    scene()
  })
}

// It's long enough not to finish, which is all that its size matters for.
fn start_second() -> HostProcess { start_sending("other", "second", contents(4_000_000)) }

test "ten files of 1 MB, one after another, are stored in under 35 seconds" {
  set_time_limit(120s)
  with_server(line_rate: 1_250_000, scene: () => {
    began = now()
    for i in 0..10 {
      bytes = contents(1_000_000, u64(i))
      expect exit_code_of_sending("file-{i}", bytes) == 0 and is_stored("file-{i}", bytes)
    }

    expect now() - began < 35s
  })
}

// On the slow disk, several ticks pass between the sender's first probe and the catalog's answer.
test "the next archive goes on from the last one's total, even if the disk is slow to take it" {
  after_first(() => {
    wait(3s)
    if each(false, true) { set_disk_fault(:slow(60ms)) }
    _ = start_second()
    for length in [500ms, 2s] {
      wait(length)
      expect total() >= 700_000 and rate_in(cell("second", :share)) >= 700_000
    }
  })
}

test "a remembered total is forgotten after ten seconds, or a restart" {
  after_first(() => {
    if each(false, true) { start([]) } else { wait(12s) }
    since = Udp.reply.calls.size
    _ = start_second()
    scenarios.wait_for(2s, () => not shares_granted(since).is_empty())
    wait(500ms)
    expect 0 < total() < 100_000
  })
}

test "an archive leaves no total if its sender is killed, or if it doesn't match its digest" {
  with_server(line_rate: 1_250_000, scene: () => {
    is_killed = each(false, true)
    first =
      start_sending("branch", "first", contents(if is_killed { 5_000_000 } else { 3_000_000 }))
    wait(1s)
    if is_killed {
      wait(7s)
      expect first.exit_code() is none
      first.signal(:kill)
    } else {
      host("branch").run_function(() => io.open_to_write("first").write_at(2_000_000, "changed"))
      expect first.wait_for_exit(1m) == 1
    }

    wait(3s)
    _ = start_second()
    wait(500ms)
    expect 0 < total() < 100_000
  })
}

test "an empty archive, one that's stored already, and one that's refused leave the total alone" {
  after_first(() => {
    stored_at = now()
    expect exit_code_of_sending("empty", "") == 0
    expect exit_code_of_sending("first", contents(3_000_000)) == 0
    expect exit_code_of_sending("first", "forgeries") == 1
    _ = say(1, offer("ledger", "balances"))
    wait_until(stored_at + 4s)
    expect verdict_on(1, only_piece("BALANCES")) == :corrupt

    wait_until(stored_at + 5s)
    _ = start_second()
    wait(500ms)
    expect total() >= 700_000
  })
}

test "an archive takes up the total only if it has a fifth of the line's rate to send" {
  after_first(() => {
    wait(3s)
    size = each(249_999, 250_000)
    _ = start_sending("other", "second", contents(size))
    if size < 250_000 {
      wait(500ms)
      expect 0 < total() < 100_000
    } else {
      expect scenarios.becomes_true(500ms, () => total() >= 700_000)
    }
  })
}

test "a small archive leaves the remembered total alone" {
  after_first(() => {
    stored_at = now()
    expect exit_code_of_sending("small", contents(1000)) == 0
    wait_until(stored_at + 5s)
    _ = start_second()
    wait(500ms)
    expect total() >= 700_000
  })
}

test "a paused archive's sender takes up nothing, even if it's heard before the catalog answers" {
  with_server(line_rate: 1_250_000, scene: () => {
    earlier = start_second()
    wait(1s)
    earlier.signal(:kill)
    wait(6s)
    expect_done("pause second")
    expect exit_code_of_sending("first", contents(3_000_000)) == 0

    wait(3s)
    if each(false, true) { set_disk_fault(:slow(60ms)) }
    _ = start_second()
    wait(500ms)
    expect cell("second", :share) == "0 B/s" and total() < 100_000
  })
}

test "batches that run at the same time each get their files through" {
  with_server(() => {
    simulate(only: [], () => {
      _ = tasks.map_index(3, batch => {
        for i in 0..3 {
          size = if i == 1 { 10_000 } else { 51_200 }  // Only the first of these is small.
          (name, bytes) = ("file-{batch}-{i}", contents(size, u64(3 * batch + i)))
          expect exit_code_of_sending(name, bytes, machine: "branch-{batch}") == 0
          expect is_stored(name, bytes)
        }
      })
    })
  })
}

// ## Damaged copies

fn expect_told_of_damage(name: Str, bytes: [u8]) {
  sending = start_sending("branch", name, bytes)
  expect sending.wait_for_exit(1m) == 1
  expect sending.stderr() == "send: {name}: the stored copy is missing or damaged\n"
}

test "a damaged copy is left alone, and is in trouble until it's found whole" {
  with_server(() => {
    expect exit_code_of_sending("fx", "exchange rates") == 0
    write_file("data/archives/fx", "??????ge rates")
    expect_told_of_damage("fx", "exchange rates")
    expect is_stored("fx", "??????ge rates")
    expect cell("fx", :outlook) == "DAMAGED" and status().contains("0 unfinished, 1 in trouble")

    power_loss()
    start([])
    for i in 0..25 { expect exit_code_of_sending("later-{i}", "balances") == 0 }
    expect cell("fx", :outlook) == "DAMAGED" and status().contains("0 unfinished, 1 in trouble")

    write_file("data/archives/fx", "exchange rates")
    expect exit_code_of_sending("fx", "exchange rates") == 0
    expect status().contains("0 in trouble") and not status().contains("fx")
  })
}

test "a missing copy keeps its name, and is reported as it was once it's back" {
  with_server(() => {
    bytes = contents(5000)
    expect exit_code_of_sending("cards", bytes) == 0
    (first_row, first_pieces) = (row_of("cards"), pieces_sent())

    remove_file("data/archives/cards")
    expect_told_of_damage("cards", bytes)
    expect cell("cards", :outlook) == "DAMAGED" and read_file_bytes("data/archives/cards") is none
    expect verdict_on(1, offer("cards", "forgeries")) == :conflict

    write_file("data/archives/cards", bytes)
    expect exit_code_of_sending("cards", bytes, "--within 0s") == 0
    expect pieces_sent() == first_pieces
    expect row_of("cards") == first_row and first_row.contains("stored on time")
  })
}

test "any change to a stored file is damage, and is listed once" {
  with_server(() => {
    expect exit_code_of_sending("fx", "rates") == 0
    write_file("data/archives/fx", each("", "rate", "rates ", "ratez"))
    for _ in 0..2 { expect_told_of_damage("fx", "rates") }
    expect status().count("fx ") == 1 and status().contains("1 in trouble")
  })
}

test "a check that's stuck on the disk holds up no other transfer" {
  with_server(() => {
    expect exit_code_of_sending("fx", "rates") == 0
    set_disk_fault(:stalled("data/archives/fx"))
    checking = start_sending("other", "fx", "rates", "--within 1h --patience 2s")
    wait(10s)
    expect exit_code_of_sending("ledger", contents(300_000)) == 0
    expect status().contains("yielded: 0s") and checking.exit_code() is none

    set_disk_fault(:ok)
    expect checking.wait_for_exit(1s) == 0
  })
}

fn time_to_store(name: Str) -> Duration {
  began = now()
  expect exit_code_of_sending(name, contents(200_000)) == 0
  took = now() - began
  expect cell(name, :yielded) == "0s" and cell(name, :rank) == "-"
  took
}

// The disk takes 200 ms over each copy, and an archive that arrives has to be read back too.
// `scene` is given the time that one may take, which is a second more than it takes alone.
fn with_slow_reads(scene: fn(Duration)) {
  with_server(reads: Reads { time: 200ms }, scene: () => {
    alone = time_to_store("alone")
    wait(10s)  // Its total is forgotten.
    scene(alone + 1s)
  })
}

test "copies that are checked together hold up no new archive, and each sender gets its verdict" {
  set_time_limit(120s)
  with_slow_reads(allowed => {
    names = List.filled_by(40, i => "old-{i}")
    is_known = each(false, true)
    for name in names {
      write_file("data/archives/{name}", name)
      if is_known { expect exit_code_of_sending(name, name) == 0 }
    }

    write_file("data/archives/old-39", "damage")
    senders = names.map(name => start_sending("other", name, name, "--within 1h --patience 2s"))
    expect time_to_store("new") <= allowed
    expect senders.map(sending => sending.wait_for_exit(1m)) == List.filled(39, some(0)) + [some(1)]
  })
}

test "however many copies are being checked, a new archive finds room, and keeps its pace" {
  with_slow_reads(allowed => {
    copies = each(1, 100, 256, 600)
    some(:verdict(:stale, challenge)) = say_once(1, offer("any", "")) else panic("no challenge")
    play(List.filled_by(copies, i => {
      name = Name.of("old-{i}") else panic("that's a name")
      write_file("data/archives/{name}", name)
      datagram(u64(100 + i), offer(name, name, challenge))
    }))

    expect time_to_store("new") <= allowed
  })
}

// ## A failing disk, in the report

const disk_line = "line: the disk is failing or full\n"

test "while the disk is failing or full, every look at the report says so" {
  with_server(() => {
    bytes = contents(3_000_000)
    sending = start_sending("branch", "a", bytes)
    wait(12s)
    set_disk_fault(each(:error, :full))
    wait(6s)
    for _ in 0..100 {
      report = status()
      expect report.starts_with(disk_line) and report.contains("1 unfinished, 1 in trouble")
      expect cell("a", :outlook) == "WILL MISS (disk)"
      wait(100ms)
    }

    set_disk_fault(:ok)
    wait(15s)
    expect not status().contains("disk")
    expect sending.wait_for_exit(1m) == 0 and is_stored("a", bytes)
  })
}

// Each of these has the server tell sender 2 of trouble, at a different step of its transfer.
type Obstacle = in_catalog | in_opening | in_writing | in_syncing | in_storing | in_checking

// Returns the time just before it was told.
fn meet_trouble(obstacle: Obstacle) -> Moment {
  (opening, piece) = (offer("a", "balances"), only_piece("balances"))
  if obstacle is :in_writing | :in_syncing | :in_storing | :in_checking { _ = say(2, opening) }
  if obstacle is :in_checking { expect verdict_on(2, piece) == :stored }
  match obstacle {
    :in_catalog | :in_writing => set_disk_fault(:full)
    :in_opening | :in_syncing | :in_checking => set_disk_fault(:error)
    :in_storing => write_file("data/archives/a", "in the way")
  }

  told_at = now()
  expect verdict_on(
    2,
    if obstacle is :in_catalog | :in_opening | :in_checking { opening } else { piece },
  ) == :trouble
  set_disk_fault(:ok)
  told_at
}

test "wherever the disk fails a sender, the report says so for ten seconds" {
  with_server(() => {
    obstacle = each(Obstacle.all)
    is_unfinished = obstacle is not :in_catalog | :in_checking
    _ = say(1, offer("bystander", "balances"))
    if obstacle is :in_opening { _ = say(3, offer("a", "balances")) }
    wait(6s)
    told_at = meet_trouble(obstacle)

    for after in [500ms, 9500ms] {
      wait_until(told_at + after)
      expect status().starts_with(disk_line)
      expect status().count("(disk)") == if is_unfinished { 1 } else { 0 }
      if is_unfinished { expect cell("a", :outlook) == "WILL MISS (disk)" }
    }

    wait_until(told_at + 10_400ms)
    expect not status().contains("disk")
  })
}

test "the disk comes before every other outlook, and a restart forgets it" {
  with_server(() => {
    _ = meet_trouble(:in_storing)
    if each(false, true) { _ = say(3, offer("a", "balances")) }
    if each(false, true) { expect_done("pause a") }
    expect cell("a", :outlook) == "WILL MISS (disk)" and status().contains("1 in trouble")
    expect_done("retarget a 0s")
    expect cell("a", :outlook) == "MISSED (disk)" and status().contains("1 in trouble")

    start([])
    expect not status().contains("disk")
  })
}

test "a failing disk isn't blamed for an archive that only has the name of the one it failed" {
  with_server(() => {
    _ = say(1, offer("a", "older balances"))
    wait(6s)
    _ = meet_trouble(:in_catalog)
    expect status().starts_with(disk_line) and cell("a", :outlook) == "WILL MISS (no sender)"
  })
}

// ## Who has a name

test "a restart doesn't give a live archive's name to other contents that are waiting for it" {
  with_server(() => {
    bytes = contents(2_000_000)
    first = start_sending("branch", "a", bytes)
    wait(3s)
    other = start_sending("other", "a", contents(30_000, seed: 2))
    wait(6s + 500ms * each(0..4))
    send_sigterm()
    start([])

    expect first.wait_for_exit(1m) == 0 and is_stored("a", bytes)
    expect other.wait_for_exit(1m) == 1
  })
}

test "if its sender died while the server was down, a name is free five seconds after the start" {
  with_server(() => {
    first = start_sending("branch", "a", contents(2_000_000))
    wait(3s)
    bytes = contents(30_000, seed: 2)
    other = start_sending("other", "a", bytes)
    wait(6s)
    send_sigterm()
    first.signal(:kill)
    wait(each(0s, 1m))
    start([])

    wait(4700ms)
    expect cell("a", :size) == "2.0 MB"
    expect other.wait_for_exit(5s) == 0 and is_stored("a", bytes)
  })
}

type Interruption = restart | power_cut | outage | freeze | full_disk | failing_disk | slow_disk

fn interrupt(interruption: Interruption) {
  match interruption {
    :restart => start([])
    :power_cut | :outage => {
      power_loss()
      if interruption is :outage { wait(20s) }
      start([])
    }
    :freeze => scenarios.main_host().pause(8s)
    :full_disk | :failing_disk | :slow_disk => {
      set_disk_fault(match interruption {
        :full_disk => :full
        :failing_disk => :error
        else => :slow(7s)
      })

      wait(8s)
      set_disk_fault(:ok)
    }
  }
}

test "whatever befalls the server, an archive keeps its name while its sender keeps trying" {
  set_time_limit(120s)
  with_server(() => {
    bytes = contents(600_000)
    first = start_sending("branch", "a", bytes)
    rivals = List.filled_by(4, i => {
      wait(500ms)
      start_sending("rival-{i}", "a", "other contents")
    })

    wait(700ms * each(0..3))
    interrupt(each(Interruption.all))
    expect first.wait_for_exit(2m) == 0 and is_stored("a", bytes)
    for rival in rivals { expect rival.wait_for_exit(1m) == 1 }
  })
}

test "however its transfer ended, an unfinished archive's name is free only after five seconds" {
  with_server(() => {
    _ = say(1, offer("ledger", "balances"))
    wait(3s)
    ending: wire.Verdict = each(:corrupt, :trouble)
    if ending is :trouble { set_disk_fault(:full) }
    heard_at = now()
    expect verdict_on(1, only_piece("BALANCES")) == ending
    set_disk_fault(:ok)

    wait_until(heard_at + 4600ms)
    expect verdict_on(2, offer("ledger", "newer balances")) == :busy
    wait_until(heard_at + 5100ms)
    expect say(3, offer("ledger", "newer balances")) is none
    expect verdict_on(3, only_piece("newer balances")) == :stored
  })
}

test "a sender that's heard and told to wait keeps its archive's name" {
  with_server(() => {
    _ = say(1, offer("ledger", "balances"))
    wait(4s)
    expect verdict_on(2, offer("ledger", "balances")) == :busy
    wait(2s)
    expect verdict_on(3, offer("ledger", "newer balances")) == :busy
  })
}

// ## Files that are replaced while they're checked

// As a restore might.
fn rename_onto(path: Path, bytes: [u8]) {
  write_file("data/restored", bytes)
  scenarios.main_host().run_function(() => io.rename("data/restored", path))
}

test "a file that replaces a partial one during its check isn't stored, and sending again works" {
  with_server(reads: Reads { time: 1s }, scene: () => {
    bytes = contents(300_000)
    sending = start_sending("branch", "big", bytes)
    wait(3s)
    scenarios.wait_for(1m, () => cell("big", :saved) == "100%")
    rename_onto("data/partial/big", contents(each(4, bytes.size), seed: 2))

    expect sending.wait_for_exit(1m) == 1 and read_file_bytes("data/archives/big") is none
    expect status().contains("1 unfinished")
    expect exit_code_of_sending("big", bytes) == 0 and is_stored("big", bytes)
  })
}

// ## Recordings

// Every datagram that the real senders have sent, whether or not it arrived.
fn recording() -> List<List<u8>> {
  Udp.write.calls.map(call => copy (call.args.bytes.strip_prefix([u8(0)]) else call.args.bytes))
}

test "a recording doesn't store old contents in place of new" {
  last_size = wire.piece_cost - 48 - pieces.piece_size + 200_000 % pieces.piece_size
  with_server(writes: Writes { lost_size: last_size }, scene: () => {
    older = start_sending("old", "ledger", contents(200_000))
    wait(10s)
    older.signal(:kill)
    recorded = recording()
    expect recorded.any(datagram => datagram.size == last_size)
    wait(6s)

    bytes = contents(10_000_000, seed: 2)
    newer = start_sending("branch", "ledger", bytes, "--within 2h")
    wait(5s)
    newer.signal(:kill)
    wait(6s)
    if each(false, true) { start([]) }

    row = row_of("ledger")
    play(recorded)
    expect read_file_bytes("data/archives/ledger") is none and row_of("ledger") == row

    before = pieces_sent()
    expect exit_code_of_sending("ledger", bytes) == 0 and is_stored("ledger", bytes)
    expect pieces_sent() - before < pieces.count(bytes.size)
  })
}

test "a recording doesn't make a live archive yield, or bring a dropped one back" {
  with_server(() => {
    abandoned = start_sending("old", "audit", contents(1_000_000))
    wait(3s)
    abandoned.signal(:kill)
    recorded = recording()
    _ = start_sending("branch", "ledger", contents(10_000_000))
    wait(15s)

    play(recorded, spacing: 6s / recorded.size)
    expect status().contains("yielded: 0s") and not cell("ledger", :outlook).contains("stored")

    expect command("drop audit") == "dropped\n"
    play(recorded)
    expect not status().contains("audit")
  })
}

fn expect_playing_changes_nothing(name: Str) {
  (before, recorded) = (traces_of(name), recording())
  for datagrams in [recorded, recorded.reversed()] {
    play(datagrams)
    wait(200ms)
    expect traces_of(name) == before
  }
}

test "wherever a transfer is cut off, its recording changes nothing after silence or a restart" {
  with_server(() => {
    sending = start_sending("branch", "ledger", contents(20_000))
    wait(each(0ms, 1ms, 2ms, 3ms, 5ms, 100ms, 700ms, 1200ms))
    host("branch").block_traffic_to(scenarios.main_host())
    wait(600ms)
    sending.signal(:kill)
    if each(false, true) { start([]) } else { wait(5s) }
    expect_playing_changes_nothing("ledger")
  })
}

// What led to the verdict is undone first, so that the same offer would now get a different one.
test "whatever a transfer's verdict, its recording changes nothing straight afterward" {
  with_server(() => {
    verdict: wire.Verdict = each(:stored, :conflict, :corrupt, :busy, :trouble, :damaged)
    path = "data/archives/ledger"
    if verdict is :busy | :damaged { _ = say(1, offer("ledger", "balances")) }
    if verdict is :damaged { expect verdict_on(1, only_piece("balances")) == :stored }
    if verdict is :conflict | :damaged { write_file(path, "forgeries") }
    if verdict is :trouble { write_file("data/partial/ledger/in-the-way", "") }

    sending = start_sending("branch", "ledger", "balances")
    wait(10ms)
    if verdict is :corrupt {
      host("branch").run_function(() => io.open_to_write("ledger").write_at(0, "B"))
    }

    wait(1s)
    sending.signal(:kill)
    expect (sending.stdout() + sending.stderr()).contains(verdict.description)

    if verdict is :busy { expect verdict_on(1, only_piece("BALANCES")) == :corrupt }
    if verdict is :trouble { io.remove_tree("data/partial/ledger") }
    if verdict is :damaged { write_file(path, "balances") } else { remove_file(path) }
    _ = command("drop ledger")
    expect_playing_changes_nothing("ledger")
  })
}

// ## Failures

test "after a power failure, an archive goes on from its last checkpoint" {
  with_server(() => {
    bytes = contents(4_000_000)
    sending = start_sending("branch", "ledger", bytes)
    wait(20s)
    expect sending.exit_code() is none
    power_loss()
    start([])

    // To start from nothing would take over 20 seconds again.
    expect sending.wait_for_exit(15s) == 0 and is_stored("ledger", bytes)
  })
}

test "a sender that's killed and run again goes on from where it was" {
  with_server(() => {
    bytes = contents(4_000_000)
    first = start_sending("branch", "ledger", bytes)
    wait(20s)
    expect first.exit_code() is none
    first.signal(:kill)
    expect start_sending("branch", "ledger", bytes).wait_for_exit(18s) == 0
    expect is_stored("ledger", bytes)
  })
}

test "a partial file that was removed is sent again in full" {
  with_server(() => {
    sending = start_sending("branch", "ledger", contents(500_000))
    wait(5s)
    kill()
    expect read_file_bytes("data/partial/ledger") is not none
    remove_file("data/partial/ledger")
    start([])
    expect sending.wait_for_exit(1m) == 0 and is_stored("ledger", contents(500_000))
  })
}

test "a transfer outlasts a cut in the line, and a disk that's full or failing" {
  with_server(() => {
    sending = start_sending("branch", "ledger", contents(500_000))
    wait(3s)
    partition([host("branch")])
    wait(20s)
    heal_network()
    wait(2s)

    set_disk_fault(each(:full, :error))
    wait(20s)
    expect sending.exit_code() is none
    expect sending.stderr()
      .contains("send: waiting, since the receiver's disk is failing or full\n")
    set_disk_fault(:ok)
    expect sending.wait_for_exit(1m) == 0 and is_stored("ledger", contents(500_000))
  })
}

// `faults` lets the first few seconds of a transfer pass.
fn expect_stored_despite(faults: fn()) {
  with_server(() => {
    bytes = contents(30_000)
    var sending = start_sending("branch", "ledger", bytes)
    faults()
    expect read_file_bytes("data/archives/ledger") is none or is_stored("ledger", bytes)

    // A sender has to be run again only if it was killed, or couldn't read its own file.
    was_killed = sending.exit_code() is some(137 | 143)  // By SIGKILL or SIGTERM.
    errors = sending.stderr()
    was_unreadable = sending.exit_code() == 1
      and errors.lines().last() is some(reason)
      and reason.starts_with(`error: "ledger": `)
    if was_killed or was_unreadable { sending = start_sending("branch", "ledger", bytes) }
    expect sending.wait_for_exit(2m) == 0

    power_loss()
    start([])
    expect is_stored("ledger", bytes)
    expect exit_code_of_sending("ledger", "forgeries") == 1
  })
}

// This runs many times, with a crash, a power loss or a bad disk at each step in turn.
test "whatever fails, an archive is stored whole, and stays once its sender has been told" {
  expect_stored_despite(() => simulate(() => wait(4s)))
}

test "pieces that met a failed sync are cut off, and not just written again" {
  expect_stored_despite(
    () => simulate(
      replay: "error(Disk.sync_yielding, 3, failed(other)), restart(after_failed_sync, 1)",
      () => wait(3s),  // The restart has to come before the sender tries again.
    )
  )
}

test "a sender looks the receiver up again if the first try is lost" {
  expect_stored_despite(() => simulate(replay: "lost_request(Udp.connect, 1)", () => wait(15s)))
}
