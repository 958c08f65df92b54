// Messages, and their bytes on the line. PROTOCOL.md describes them.
must only panic explicitly

import cursor { Cursor }
import settings
import sha256
import ./archive { Archive, ByteCount, Name }
import ./pieces { Gap, PieceIndex }

const tag_size = 32
const min_key_size = 16

pub const max_datagram_size = 1232
pub const max_grant_gaps = 64

// A grant is timed from when the datagram that it has seen was sent, so one that was held up on the
// way isn't obeyed for any longer.
pub const grant_lifetime = 1s

// A transfer ends once its sender has been silent for longer than this.
pub const silence_limit = 5s

// What a piece takes from a share: its datagram, and the headers of UDP and IPv6.
pub const piece_cost = 33 + pieces.piece_size + tag_size + 48
pub const probe_cost = 25 + tag_size + 48

// How long a sender may go without a piece before it probes. Even at the longest, two probes in a
// row can be lost without ending its transfer.
pub const min_probe_interval = 100ms
pub const max_probe_interval = 1500ms

pub type ProbeInterval = Duration where min_probe_interval <= it <= max_probe_interval

pub type TransferId = distinct u64

pub fn TransferId.random() -> TransferId { TransferId(random_u64()) }

pub fn random_u64() -> u64 { Random.bytes(8).be64(0) else panic("there are eight bytes") }

pub type Sequence = Int where 0 <= it <= 1 << 62

// A target is sent as the time that's left, so the two machines needn't agree on the date.
pub type TimeLeft = Duration where 0s <= it <= 24h * 3650

// The receiver gives these out, and an offer repeats one to show that it's fresh. A sender that has
// none yet sends zeros.
pub data Challenge { run: u64 = 0, issued_ms: Size = 0 }

pub data Offer { archive: Archive, time_left: TimeLeft, challenge: Challenge }
pub data Mark { sequence: Sequence, stamp: u64 }
pub data Piece { index: PieceIndex, bytes: List<u8> }
pub data Grant { seen: Sequence, share: Size, probe_interval: ProbeInterval, gaps: List<Gap> }

pub table Verdict | code: u8 | is_final: Bool | description: Str {
  stored          | 0        | true           | "stored"
  conflict        | 1        | true           | "a different archive is stored under that name"
  corrupt         | 2        | true           | "what arrived didn't match the archive's SHA-256"
  busy            | 3        | false          | "the receiver is full, or someone else is sending that name"
  trouble         | 4        | false          | "the receiver's disk is failing or full"
  damaged         | 5        | true           | "the stored copy is missing or damaged"
  stale           | 6        | false          | "the offer needs a fresh challenge"
}

pub type Body =
  | offer(Offer)
  | piece(Mark, Piece)
  | probe(Mark)
  | grant(Grant)
  | verdict(Verdict, Challenge)

pub data Message { transfer: TransferId, body: Body }

// The secret that the receiver and its senders share.
pub type Key { hmac: sha256.Hmac }

pub fn Key.of(secret: [u8]) -> Key? {
  if secret.size >= min_key_size { Key { hmac: sha256.Hmac.new(secret) } } else { none }
}

pub fn Key.from_env() -> Key {
  secret = settings.secret("ARCHIVE_KEY") else fail settings.invalid("ARCHIVE_KEY", "isn't set")
  Key.of(secret.expose().bytes)
    else fail settings.invalid("ARCHIVE_KEY", "needs at least {min_key_size} bytes")
}

fn Key.tag(self, bytes: [u8]) -> sha256.Mac {
  var hmac = copy @hmac
  hmac.add(bytes)
  hmac.digest()
}

pub fn encode(key: Key, message: Message) -> List<u8> {
  var out = List<u8>()
  out.reserve(max_datagram_size)
  out.push(kind_of(message.body))
  out.put_be64(u64(message.transfer))
  match message.body {
    :offer(offer) => {
      put_challenge(edit out, offer.challenge)
      out.put_be64(u64(offer.archive.size))
      out.put_be64(u64(offer.time_left.ms()))
      out.extend(offer.archive.digest)
      out.extend(offer.archive.name)
    }
    :piece(mark, piece) => {
      put_mark(edit out, mark)
      out.put_be64(u64(piece.index))
      out.extend(piece.bytes)
    }
    :probe(mark) => put_mark(edit out, mark)
    :grant(grant) => {
      out.put_be64(u64(grant.seen))
      out.put_be64(u64(grant.share))
      out.put_be16(u16(grant.probe_interval.ms()))
      for gap in grant.gaps {
        out.put_be64(u64(gap.start))
        out.put_be64(u64(gap.end))
      }
    }
    :verdict(verdict, challenge) => {
      out.push(verdict.code)
      put_challenge(edit out, challenge)
    }
  }

  out.extend(key.tag(out).to_send())
  out
}

table kind_of(body: Body) -> u8 {
  :offer(_)      => 1
  :piece(_, _)   => 2
  :probe(_)      => 3
  :grant(_)      => 4
  :verdict(_, _) => 5
}

fn put_challenge(edit out: List<u8>, challenge: Challenge) {
  out.put_be64(challenge.run)
  out.put_be64(u64(challenge.issued_ms))
}

fn put_mark(edit out: List<u8>, mark: Mark) {
  out.put_be64(u64(mark.sequence))
  out.put_be64(mark.stamp)
}

// Returns none for a datagram that's damaged, forged or malformed.
pub fn decode(key: Key, datagram: [u8]) -> Message? {
  if datagram.size < tag_size { return none }
  (signed, tag) = (datagram[..datagram.size - tag_size], datagram[datagram.size - tag_size..])
  if not key.tag(signed).matches(tag) { return none }

  var input = cursor.new(signed)
  message = read_message(edit input) catch _ { return none }
  if input.is_at_end() { message } else { none }
}

data Malformed {}

fn read_message(edit input: Cursor) -> Message {
  kind = input.u8()
  transfer = TransferId(input.be64())
  body: Body = match kind {
    1 => :offer(read_offer(edit input))
    2 => {
      mark = read_mark(edit input)
      index = read_index(edit input)
      :piece(mark, Piece { index, bytes: input.bytes(input.remaining()) })
    }
    3 => :probe(read_mark(edit input))
    4 => :grant(read_grant(edit input))
    5 => {
      code = input.u8()
      verdict = Verdict.all.first_where(known => known.code == code) else fail Malformed {}
      :verdict(verdict, read_challenge(edit input))
    }
    else => fail Malformed {}
  }

  Message { transfer, body }
}

fn read_offer(edit input: Cursor) -> Offer {
  challenge = read_challenge(edit input)
  size = ByteCount.of(read_int(edit input)) else fail Malformed {}
  time_left = TimeLeft.of(Duration.from_ms(read_int(edit input))) else fail Malformed {}
  var digest = [u8(0); 32]
  for edit byte in digest { byte = input.u8() }
  text = input.bytes(input.remaining()).utf8() else fail Malformed {}
  name = Name.of(text) else fail Malformed {}
  Offer { archive: Archive { name, size, digest }, time_left, challenge }
}

fn read_challenge(edit input: Cursor) -> Challenge {
  Challenge { run: input.be64(), issued_ms: Size.of(read_int(edit input)) else fail Malformed {} }
}

fn read_grant(edit input: Cursor) -> Grant {
  seen = read_sequence(edit input)
  share = Size.of(read_int(edit input)) else fail Malformed {}
  probe_interval = ProbeInterval.of(1ms * input.be16()) else fail Malformed {}
  var gaps = List<Gap>()
  while not input.is_at_end() {
    (start, end) = (read_index(edit input), read_index(edit input))
    if start >= end { fail Malformed {} }
    gaps.push(Gap { start, end })
  }

  Grant { seen, share, probe_interval, gaps }
}

fn read_mark(edit input: Cursor) -> Mark {
  Mark { sequence: read_sequence(edit input), stamp: input.be64() }
}

fn read_sequence(edit input: Cursor) -> Sequence {
  Sequence.of(read_int(edit input)) else fail Malformed {}
}

fn read_index(edit input: Cursor) -> PieceIndex {
  PieceIndex.of(read_int(edit input)) else fail Malformed {}
}

fn read_int(edit input: Cursor) -> Int { Int.of(input.be64()) else fail Malformed {} }
