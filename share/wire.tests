fn key(secret: Str = "a-key-for-the-tests") -> Key { Key.of(secret) else panic("a short key") }

fn signed(bytes: [u8]) -> List<u8> { concat([bytes, key().tag(bytes).to_send()]) }

// The largest message of each kind.
fn examples() -> List<Message> {
  mark = Mark { sequence: 1 << 62, stamp: u64.max_value() }
  challenge = Challenge { run: u64.max_value(), issued_ms: 1 << 56 }
  bodies: List<Body> = [
    :offer(Offer {
      archive: Archive { name: "n".repeat(200), size: archive.max_size, digest: [7; 32] },
      time_left: 24h * 3650,
      challenge,
    }),
    :piece(mark, Piece { index: 5, bytes: List.filled(pieces.piece_size, u8(9)) }),
    :probe(mark),
    :grant(Grant {
      seen: 3,
      share: 1000,
      probe_interval: max_probe_interval,
      gaps: List.filled_by(max_grant_gaps, i => Gap { start: 2 * i, end: 2 * i + 1 }),
    }),
    :verdict(:trouble, challenge),
  ]

  bodies.map(body => Message { transfer: TransferId(77), body })
}

test "every kind of message fits a datagram, and reads back" {
  for message in examples() {
    datagram = encode(key(), message)
    expect datagram.size <= max_datagram_size
    expect decode(key(), datagram) == message
    if message.body is :piece(_, _) { expect datagram.size + 48 == piece_cost }
    if message.body is :probe(_) { expect datagram.size + 48 == probe_cost }
  }
}

test "a datagram that's damaged, cut short or signed with another key is refused" {
  for message in examples() {
    datagram = encode(key(), message)
    expect decode(key("somebody-elses-key"), datagram) is none
    for at in 0..datagram.size {
      var damaged = copy datagram
      damaged[at] ^= 1 << (at % 8)
      expect decode(key(), damaged) is none
      expect decode(key(), datagram[..at]) is none
    }
  }
}

test "an offer can't name a path" {
  start = concat([[u8(1)], List.filled(72, u8(0))])
  expect decode(key(), signed(concat([start, "ledger"]))) is not none
  expect decode(key(), signed(concat([start, each("", "../ledger", "/etc/passwd")]))) is none
}

test "signed nonsense is refused, or is exactly some message" (numbers: List<u64>, rest: List<u8>) {
  var bytes: List<u8> = [u8(each(0..=6))]
  for number in numbers { bytes.put_be64(number) }
  for datagram in [signed(bytes), signed(bytes + rest)] {
    if decode(key(), datagram) is some(message) { expect encode(key(), message) == datagram }
  }
}

expect Key.of("too short") is none
