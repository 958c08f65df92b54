// Real senders, each on a simulated machine, and what has passed between them and the server.
import random
import server/scenarios { HostProcess, host, read_file_bytes }
import /share/pieces
import ./datagrams { decoded }
import ./server { secret }

// No two pieces are alike, so one that's written in the wrong place shows.
pub fn contents(size: Size, seed: u64 = 1) -> List<u8> {
  var rng = random.new(seed)
  List.filled_by(size, _ => u8(rng.below(256)))
}

pub fn start_sending(
  machine: Str,
  name: Str,
  bytes: [u8],
  options: Str = "--within 1h",
) -> HostProcess {
  host(machine).write_file(name, bytes)
  host(machine)
    .start_command("ARCHIVE_KEY={secret} {name} --to server:8091 {options}", program: "send")
}

pub fn exit_code_of_sending(
  name: Str,
  bytes: [u8],
  options: Str = "--within 1h",
  machine: Str = "branch",
) -> Int? {
  start_sending(machine, name, bytes, options).wait_for_exit(1m)
}

pub fn is_stored(name: Str, bytes: [u8]) -> Bool {
  read_file_bytes("data/archives/{name}") == some(copy bytes)
}

// How many whole pieces have left the senders, whether or not they arrived.
pub fn pieces_sent() -> Int {
  Udp.write.calls.count(call => call.args.bytes.size > pieces.piece_size)
}

// Every share that the server has sent since its reply of that number.
pub fn shares_granted(since: Size) -> List<Size> {
  Udp.reply.calls[since..].filter_map(call => {
    if decoded(call.args.bytes)?.body is some(:grant(grant)) { grant.share } else { none }
  })
}
