// Senders that a test plays by hand, one datagram at a time.
import sha256
import server/scenarios { udp_connect_to, write_bytes }
import /share/archive { Archive, ByteCount, Name }
import /share/wire { Body, Challenge, Key, Mark, Message, Offer, Piece, TransferId }
import ./server { now, secret }

fn key_of(text: Str) -> Key { Key.of(text) else panic("a short key") }

pub fn datagram(transfer: u64, body: Body, signed_with: Str = secret) -> List<u8> {
  wire.encode(key_of(signed_with), Message { transfer: TransferId(transfer), body })
}

pub fn decoded(bytes: [u8], signed_with: Str = secret) -> Message? {
  wire.decode(key_of(signed_with), bytes)
}

pub fn stamp_at(time: Moment) -> u64 { u64(1000 * time.ms()) }

pub fn offer(name: Name, contents: Str, challenge: Challenge = Challenge {}) -> Body {
  archive = Archive { name, size: contents.size, digest: sha256.sha256(contents) }
  :offer(Offer { archive, time_left: 1h, challenge })
}

pub fn only_piece(contents: Str) -> Body {
  :piece(Mark { sequence: 1, stamp: 0 }, Piece { index: 0, bytes: contents.bytes })
}

// Sends a message as sender number `from`, which also names its transfer.
// An offer is made again if the server has a challenge for it.
pub fn say(from: u64, body: Body, signed_with: Str = secret) -> Body? {
  reply = say_once(from, body, signed_with)
  if body is :offer(first) and reply is some(:verdict(:stale, challenge)) {
    return say_once(from, :offer(Offer { ..first, challenge }), signed_with)
  }

  reply
}

fn say_once(from: u64, body: Body, signed_with: Str = secret) -> Body? {
  udp_connect_to("sender-{from}", 8091)
  reply = write_bytes("sender-{from}", datagram(from, body, signed_with), 300ms)
  decoded(reply.bytes(), signed_with)?.body
}

pub fn fresh_challenge() -> Challenge {
  some(:verdict(:stale, challenge)) = say_once(0, offer("any", "")) else panic("no challenge")
  challenge
}

// Skips any grants, and returns the verdict if one comes.
pub fn verdict_on(from: u64, body: Body) -> wire.Verdict? {
  var reply = say(from, body)
  while reply is some(:grant(_)) {
    reply = decoded(write_bytes("sender-{from}", [], 300ms).bytes())?.body
  }

  if reply is some(:verdict(verdict, _)) { verdict } else { none }
}

pub fn play(datagrams: [List<u8>], spacing: Duration = 1ms) {
  udp_connect_to("player", 8091)
  for bytes in datagrams { _ = write_bytes("player", bytes, spacing) }
}

// A sender that sends no piece, and tells the server of whatever queue a test likes. It's sender 1,
// and its clock is ahead by `offset` microseconds.
pub type Witness { offset: u64, sequence: wire.Sequence = 0 }

pub fn start_witness(offset: u64 = 1 << 40, size: ByteCount = 8) -> Witness {
  archive = Archive { name: "witness", size, digest: [0; 32] }
  _ = say(1, :offer(Offer { archive, time_left: 1h, challenge: Challenge {} }))
  Witness { offset }
}

// Sends probes whose stamps say that they met this queue, and returns the latest share granted.
pub fn Witness.share_after(edit self, length: Duration, queue: Duration) -> Size {
  end = now() + length
  var share: Size? = none
  while now() < end {
    stamp = stamp_at(now() - queue) +% @offset
    if say(1, :probe(Mark { sequence: @sequence, stamp })) is some(:grant(grant)) {
      share = grant.share
    }

    @sequence += 1
  }

  share else panic("no grant came")
}
