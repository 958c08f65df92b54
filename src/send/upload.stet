// Does what the pacer says, and passes it the receiver's replies.
import io
import net
import system { unquoted_line }
import tasks
import /share/archive { Archive }
import /share/pieces { PieceIndex, piece_size }
import /share/wire {
  Body, Challenge, Key, Mark, Message, Offer, Piece, Sequence, TransferId, Verdict,
}
import ./pacer { Pacer }

// Even a sender that can't keep up with its share has to stop and listen for a cut.
const listen_interval = 1ms

const refusal_pause = 2s

pub type Failure = silence | file_shrank | no_such_piece | socket_failed

Failure is Shown {
  fn text(self) -> LogLine {
    match self {
      :silence => "the receiver doesn't answer: it's down, out of reach, or has another key"
      :file_shrank => "the file got shorter while it was being sent"
      :no_such_piece => "the receiver asked for a piece that the archive doesn't have"
      :socket_failed => "the socket failed"
    }
  }
}

pub type Upload {
  socket: net.Socket,
  key: Key,
  id: TransferId,
  challenge: Challenge = Challenge {},
  file: io.File,
  archive: Archive,
  due: MonotonicTime,
  pacer: Pacer,
  silence_began: MonotonicTime,  // Its own pauses, after a refusal or in a crowd, don't count.
  last_refusal: Verdict? = none,
}

pub fn Upload.new(
  take socket: net.Socket,
  key: Key,
  take file: io.File,
  archive: Archive,
  due: MonotonicTime,
) -> Upload {
  now = Clock.monotonic()
  Upload {
    socket,
    key,
    id: TransferId.random(),
    file,
    archive,
    due,
    pacer: Pacer(now, head_start: Random.below(wire.piece_cost)),
    silence_began: now,
  }
}

// Returns the final verdict, and keeps trying after any other.
pub fn Upload.run(edit self, patience: Duration) -> Verdict {
  loop {
    // Every waiting reply is read, or a slow sender would fall further and further behind them.
    var pause = min(@send_what_is_due(), patience - @silence())
    while @next_reply(pause) is some(reply) {
      pause = 0s
      match reply {
        :grant(grant) => {
          @pacer.follow(grant, Clock.monotonic())
          @silence_began = Clock.monotonic() + @pacer.crowd_delay()
        }
        :verdict(verdict, challenge) => {
          if verdict.is_final { return verdict }
          @try_again(verdict, challenge)
        }
        :offer(_) | :piece(_, _) | :probe(_) => break
      }
    }

    if @silence() >= patience { fail Failure.silence }
  }
}

fn Upload.silence(self) -> Duration { Clock.monotonic() - @silence_began }

// The next transfer has an id of its own, so no recording of the last one can pass for part of it.
fn Upload.try_again(edit self, refusal: Verdict, challenge: Challenge) {
  @id = TransferId.random()
  @challenge = challenge
  @silence_began = Clock.monotonic()
  if refusal is not :stale {
    if @last_refusal != refusal {
      Log.line("send: waiting, since {unquoted_line(refusal.description)}")
    }

    @last_refusal = refusal
    @silence_began += refusal_pause
  }

  @pacer.offer_again(@silence_began)
}

// Returns how long it is until more is due.
fn Upload.send_what_is_due(edit self) -> Duration {
  listen_at = Clock.monotonic() + listen_interval
  loop {
    now = Clock.monotonic()
    if now >= listen_at { return 0s }
    match @pacer.next(now) {
      :wait(pause) => return pause
      :offer => {
        time_left = max(@due - now, 0s)
        @send(:offer(Offer { archive: @archive, time_left, challenge: @challenge }))
      }
      :probe(sequence) => @send(:probe(mark(sequence)))
      :piece(sequence, index) => {
        // This comes first, so that a slow read isn't taken for a queue.
        piece = @read_piece(index)
        @send(:piece(mark(sequence), piece))
      }
    }
  }
}

fn mark(sequence: Sequence) -> Mark { Mark { sequence, stamp: u64(Clock.monotonic_micros()) } }

fn Upload.read_piece(self, index: PieceIndex) -> Piece {
  size = pieces.size_of(index, @archive.size) else fail Failure.no_such_piece
  bytes = @file.read_exact(index * piece_size, size) else fail Failure.file_shrank
  Piece { index, bytes }
}

// A datagram that can't be sent is as good as lost on the way.
fn Upload.send(self, take body: Body) {
  _ = Udp.write(@socket, wire.encode(@key, Message { transfer: @id, body }))
}

// Returns none if nothing came for this transfer in that time.
fn Upload.next_reply(self, pause: Duration) -> Body? {
  var datagram = List<u8>()
  match Udp.receive_now(@socket, edit datagram, wire.max_datagram_size) {
    :ok(_, _) => {}
    :closed => fail Failure.socket_failed
    :empty | :refused => {
      if pause <= 0s { return none }
      arrival =
        tasks.limit_waits(pause, () => Udp.receive(@socket, edit datagram, wire.max_datagram_size))
      if arrival is not :ok(_, _) { return none }
    }
  }

  message = try wire.decode(@key, datagram)
  if message.transfer == @id { message.body } else { none }
}
