// The sender. README.md says how to run it.
import cli
import io
import net
import settings
import system { unquoted_line }
import tasks
import /share/archive { Archive, ByteCount, Name }
import /share/digest
import /share/wire { Key, TimeLeft }
import ./upload { Upload }

// Sends an archive as fast as the receiver allows, and waits until it's stored. If this is
// interrupted, run it again to go on from there. ARCHIVE_KEY holds the receiver's key.
data Options {
  file: cli.File,
  to: settings.Peer,         // the receiver
  within: TimeLeft,          // the archive's target, counted from now
  name: Name?,               // what to store it as, if not the file's own name
  patience: Duration = 10m,  // how long the receiver may be silent
}

Options is cli.Cli { file as "FILE" }

// The exit code is 0 once the archive is stored, 2 for a bad setting, and 1 for any other failure.
fn main() -> u8 {
  claim if succeeds and result == 0 { Upload.run returned :stored }

  options = cli.read<Options>("send")
  key = Key.from_env()
  due = Clock.monotonic() + options.within
  name = options.name
    else Name.of(last_part(options.file.text()))
    else fail cli.invalid(
      "send",
      "give a --name of up to 200 letters, digits, dots, dashes and underscores, with no dot first",
    )

  file = io.open(options.file.path())
  size = ByteCount.of(file.size()) else return io.report(1, "send: {name} is over 16 TiB")
  archive = Archive { name, size, digest: digest.of_file(file) }

  socket = connect(options.to, options.patience)
    else return io.report(1, "send: there's no way to reach {options.to.host}")
  verdict = Upload(socket, key, file, archive, due).run(options.patience)
  if verdict is not :stored {
    return io.report(1, "send: {name}: {unquoted_line(verdict.description)}")
  }

  Console.print("{name} is stored")
  0
}

// Looking up the receiver's name can fail for a while, as anything else on the line can.
fn connect(to: settings.Peer, patience: Duration) -> net.Socket? {
  deadline = Clock.monotonic() + patience
  loop {
    if take Udp.connect(to.host, to.port) is :ok(socket) { return socket }
    if Clock.monotonic() >= deadline or tasks.sleep(1s) is not :woke { return none }
  }
}

fn last_part(path: Str) -> Str { path.split('/').last() else path }
