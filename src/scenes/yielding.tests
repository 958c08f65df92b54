// What the running server grants, and what real senders then put on the line.
import server/scenarios { host, kill, partition, set_disk_fault, start, wait }
import /share/wire { Mark }
import ./support/datagrams { offer, say, stamp_at, start_witness }
import ./support/operator { cell, status }
import ./support/senders { contents, pieces_sent, start_sending }
import ./support/server { Writes, now, with_server }

with scenarios

test "the server yields above the operator's target and not below it, whatever a sender's clock" {
  cases: List<(List<Str>, Duration)> = [
    ([], 25ms),
    (["--target=5ms"], 5ms),
    (["--target=200ms"], 200ms),
  ]
  (options, target) = each(cases)
  offset = each(u64(0), 1 << 63)
  with_server(options: options, scene: () => {
    var witness = start_witness(offset)
    expect witness.share_after(1s, queue: 0s) > 0
    expect status().contains("with a target of {target.ms()}.0 ms")

    expect witness.share_after(2s, queue: target - 2ms) > 0
    expect status().starts_with("line: the line is clear\n") and status().contains("yielded: 0s")

    expect witness.share_after(4s, queue: target + 2ms) == 0
    expect status().starts_with("line: yielding to a queue\n")
  })
}

test "a restarted server grants nothing while its last run's grants may be obeyed" {
  with_server(() => {
    kill()
    killed_at = now()
    start([])
    _ = say(1, offer("ledger", "balances"))
    var sequence: wire.Sequence = 0
    while say(1, :probe(Mark { sequence, stamp: stamp_at(now()) })) is none { sequence += 1 }

    expect 1s <= now() - killed_at < 1500ms
  })
}

// With half of the line, it would take 58 seconds.
test "an urgent archive gets the share that its target needs, even after it's interrupted" {
  with_server(() => {
    _ = start_sending("a", "relaxed", contents(6_000_000), "--within 10h")
    var urgent = start_sending("b", "urgent", contents(6_000_000), "--within 52s")
    if each(false, true) {
      // The target that counts is the catalog's, and not the later offer's.
      wait(1s)
      urgent.signal(:kill)
      kill()
      start([])
      urgent = start_sending("b", "urgent", contents(6_000_000), "--within 10h")
    }

    expect urgent.wait_for_exit(48s) == 0 and cell("urgent", :outlook) == "stored on time"
    expect cell("relaxed", :outlook) == "on time"
  })
}

test "what real senders put on the line stays within the total, when one of them is cut off" {
  with_server(() => {
    for name in ["a", "b", "c"] { _ = start_sending(name, name, contents(2_000_000)) }
    wait(14s)
    expect status().contains("allowance: 256.0 kB/s")
    partition([host("a")])

    // Each sender may have saved up for one piece beforehand.
    counts = List.filled_by(8, _ => {
      before = pieces_sent()
      wait(400ms)
      pieces_sent() - before
    })

    allowed = 256_000 * 4 / 10 / wire.piece_cost
    expect counts.all(count => count <= allowed + 3)
    expect counts[0] >= allowed - 3 and counts[7] >= allowed - 3
  })
}

// At the line's rate, five pieces take 25 ms.
test "real senders that start together don't all send at the same moment" {
  with_server(() => {
    for i in 0..32 {
      _ = start_sending("branch-{i}", "ledger-{i}", contents(100_000))
    }

    wait(6s)
    counts = List.filled_by(80, _ => {
      before = pieces_sent()
      wait(25ms)
      pieces_sent() - before
    })

    expect counts.sum() > 200 and counts.all(count => count <= 10)
  })
}

// Another sender reports a long queue after this time, which cuts the total to almost nothing.
fn expect_prompt_stop(time_per_datagram: Duration, cut_after: Duration) {
  with_server(writes: Writes { time: time_per_datagram }, scene: () => {
    _ = start_sending("branch", "ledger", contents(4_000_000))
    var witness = start_witness()
    _ = witness.share_after(cut_after, queue: 0s)
    _ = witness.share_after(1ms, queue: 5s)

    // The cut has arrived, and one piece may have been under way.
    before = pieces_sent()
    wait(800ms)
    expect before > 20 and pieces_sent() - before <= 1
  })
}

test "a sender that's too slow for its share still stops as soon as it's cut" {
  expect_prompt_stop(time_per_datagram: 10ms, cut_after: 12s)
}

test "a sender of any speed stops as soon as it's cut, whenever that comes" {
  expect_prompt_stop(each(0s, 1ms, 6ms, 30ms, 120ms), cut_after: 12s + 300ms * each(0..4))
}

test "a sender that's waiting its turn hardly uses the line" {
  with_server(() => {
    set_disk_fault(:full)
    _ = start_sending("branch", "ledger", "balances")
    wait(5s)
    before = Udp.write.calls.size
    wait(10s)
    expect Udp.write.calls.size - before <= 10  // An offer and a probe, every two seconds.
  })
}

// What has been put on the line in each direction, apart from pieces, which the total limits.
fn bytes_sent() -> [Int; 2] {
  [
    Udp.write.calls.sum(call => call.args.bytes.size + 48) - pieces_sent() * wire.piece_cost,
    Udp.reply.calls.sum(call => call.args.bytes.size + 48),
  ]
}

// On this line, 52 senders are what 256 are on 10 Mbit/s.
test "a crowd that can't send takes under a tenth of the line each way, whatever stops it" {
  set_time_limit(120s)
  with_server(() => {
    for i in 0..52 {
      _ = start_sending("branch", i.zero_pad(200), contents(20_000))
    }

    var witness = start_witness()
    _ = witness.share_after(1s, queue: 0s)

    obstacle = each("queue", "full disk", "outage")
    if obstacle == "full disk" { set_disk_fault(:full) }
    if obstacle == "outage" { kill() }
    [before, after] = [6s, 10s].map(length => {
      if obstacle == "queue" { _ = witness.share_after(length, queue: 5s) } else { wait(length) }
      bytes_sent()
    }) else panic("there are two counts")

    for way in 0..2 { expect after[way] - before[way] <= 256_000 }
  })
}
