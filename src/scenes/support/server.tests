// Runs the real programs on a simulated network, disk and clock.
import net
import semaphore
import system
import tasks
import server/scenarios { checkpoint, wait }
import /src/main as receive
import /src/send/main as send

pub const operator_token = "an-operators-own-token"
pub const secret = "the-key-of-both-sites"

// Work takes no time in a simulation, so `time` stands for a sender's slow disk or busy processor.
// A datagram of `lost_size` gets a zero in front, so the server ignores it, but it's still
// recorded.
pub data Writes { time: Duration = 0s, lost_size: Size? = none }

Writes is Udp {
  forward listen, connect, connect_public, write_all, send, send_public, receive, receive_now
  forward reply, reply_all, close

  fn write(self, socket: net.Socket, bytes: [u8]) -> Udp.write {
    if bytes.size == @lost_size { return Udp.write(socket, concat([[u8(0)], bytes])) }
    outcome = Udp.write(socket, bytes)
    _ = tasks.sleep(@time)
    outcome
  }
}

fn run_sender(writes: Writes) -> u8 {
  if writes == (Writes {}) { return send.main() }
  with Udp = writes { send.main() }
}

locked port Spindle = semaphore.Semaphore

// The server's disk does one read of an archive at a time, and each takes `time`.
pub data Reads { time: Duration = 0s }

Reads is Disk {
  forward open, open_like, open_to_change, open_above, save_target, draft, draft_in_turn, draft_like
  forward create_to_replace, publish, copy_range, read_at, write_at, sync, sync_yielding, resize
  forward reserve, truncate_and_reopen, size, stat_file, lock, is_locked, sync_parent, unlink
  forward keep_open, free_space, close, real_path

  fn read_at_yielding(self, f: system.OpenFile, at: Int, edit into: [u8]) -> Disk.read_at_yielding {
    _ = semaphore.with_permit(Spindle, () => tasks.sleep(@time)) catch _ { return :canceled }
    Disk.read_at_yielding(f, at, edit into)
  }
}

fn run_server(reads: Reads) -> u8 {
  if reads == (Reads {}) { return receive.main() }
  with Spindle = semaphore.Semaphore.new(1), Disk = reads { receive.main() }
}

pub fn with_server(
  scene: fn(),
  options: [Str] = [],
  writes: Writes = Writes {},
  line_rate: Int = 256_000,
  reads: Reads = Reads {},
) {
  rate = "--line-rate={line_rate}"
  var settings: List<Str> = [
    "--listen=0.0.0.0:8091",
    "--status=127.0.0.1:8090",
    "--data=data",
    rate,
  ]
  (operators, key) = ("OPERATORS=olga:{operator_token}", "ARCHIVE_KEY={secret}")
  settings.extend([operators, key])
  settings.extend(options)
  scenarios.run(
    () => run_server(reads),
    settings: settings,
    other_programs: _ => run_sender(writes),
    () => {
      wait(1s)  // The server grants nothing before then.
      scene()
    },
  )
}

pub fn now() -> Moment { Moment.from_ms(checkpoint().at) }

// Returns at once if that time has passed.
pub fn wait_until(time: Moment) { wait(max(time - now(), 0s)) }
