// Senders that a test plays by hand, one datagram at a time.
import sha256
import server/scenarios { checkpoint, udp_connect_to, write_bytes }
import /share/archive { Archive, Name }
import /share/wire { Body, Challenge, Key, Mark, Message, Offer, Piece, TransferId }
import ./server { secret }

pub fn key_of(text: Str) -> Key { Key.of(text) else panic("a short key") }

pub fn offer(name: Name, contents: Str) -> Body {
  archive = Archive { name, size: contents.size, digest: sha256.sha256(contents) }
  :offer(Offer { archive, time_left: 1h, challenge: Challenge {} })
}

pub fn only_piece(contents: Str) -> Body {
  :piece(Mark { sequence: 1, stamp: 0 }, Piece { index: 0, bytes: contents.bytes })
}

// Sends a message as sender number `from`, which also names its transfer.
// An offer is made again if the server has a challenge for it.
pub fn say(from: u64, body: Body, signed_with: Str = secret) -> Body? {
  reply = say_once(from, body, signed_with)
  if body is :offer(first) and reply is some(:verdict(:stale, challenge)) {
    return say_once(from, :offer(Offer { ..first, challenge }), signed_with)
  }

  reply
}

pub fn say_once(from: u64, body: Body, signed_with: Str) -> Body? {
  key = key_of(signed_with)
  udp_connect_to("sender-{from}", 8091)
  datagram = wire.encode(key, Message { transfer: TransferId(from), body })
  wire.decode(key, write_bytes("sender-{from}", datagram, 300ms).bytes())?.body
}

// Skips any grants, and returns the verdict if one comes.
pub fn verdict_on(from: u64, body: Body) -> wire.Verdict? {
  var reply = say(from, body)
  while reply is some(:grant(_)) {
    reply = wire.decode(key_of(secret), write_bytes("sender-{from}", [], 300ms).bytes())?.body
  }

  if reply is some(:verdict(verdict, _)) { verdict } else { none }
}

pub fn play(datagrams: [List<u8>], spacing: Duration = 1ms) {
  udp_connect_to("player", 8091)
  for datagram in datagrams { _ = write_bytes("player", datagram, spacing) }
}

// Sender 1, whose clock is ahead by `offset` microseconds.
pub data Prober { offset: u64, sequence: wire.Sequence = 0 }

// Sends probes whose stamps say that they met this queue, and returns the latest share granted.
pub fn Prober.share_after(edit self, length: Duration, queue: Duration) -> Size {
  end = checkpoint().at + length.ms()
  var share: Size? = none
  while checkpoint().at < end {
    stamp = u64(1000 * (checkpoint().at - queue.ms())) +% @offset
    if say(1, :probe(Mark { sequence: @sequence, stamp })) is some(:grant(grant)) {
      share = grant.share
    }

    @sequence += 1
  }

  share else panic("no grant came")
}
