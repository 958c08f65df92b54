// The receiving server. README.md says how to run it.
import cli
import net
import system
import tasks
import server/config
import server/listener
import server/saved_state
import /share/wire { Key }
import ./allowance { LineRate, Policy, Target }
import ./catalog { database }
import ./console
import ./intake
import ./receiver { SharedReceiver, Receiver }
import ./rechecks
import ./troubles { Troubles, SharedTroubles }
import ./vault { Vault }

// **Checks.** No stored copy is read back except in its turn.
claim never uses Vault.find except [rechecks.find_in_turn]

// Receives archives over a shared line, and gives way when the line begins to queue. ARCHIVE_KEY
// holds the senders' key, and OPERATORS has a name:token pair for each operator.
data Options is cli.Cli {
  listen: net.Address,    // where senders send, over UDP
  status: net.Address,    // where operators connect, over TCP
  data: cli.File,         // the folder for the archives and their catalog
  line_rate: LineRate,    // the line's speed in bytes a second, which the allowance never passes
  target: Target = 25ms,  // the queueing above which the archives yield
}

// The exit code is 2 for a bad setting, 3 if the data is in use, 4 if it's damaged, and 1 for any
// other failure.
fn main() {
  system.private_file_modes()
  options = cli.read<Options>("receive")
  key = Key.from_env()
  operators = config.tokens_from_env("OPERATORS")
  policy = Policy { line_rate: options.line_rate, target: options.target }
  folder = options.data.path()

  with saved_state.Store = database.open_in("{folder}/catalog"),
      SharedReceiver = Receiver(policy, Clock.monotonic()),
      rechecks.Places = rechecks.places(policy.line_rate),
      rechecks.Turns = rechecks.turns(),
      SharedTroubles = Troubles() {
    vault = Vault.open(folder)
    socket = net.listen_udp(options.listen.host, options.listen.port)
    database.upkeep().run(() => {
      has_listened = listener.serve(
        options.status.host,
        options.status.port,
        console.options,
        port => Console.line(
          "receiving on {options.listen}, status on {options.status.line_with_port(port)}"
        ),
        connection => console.handle_connection(edit connection, operators, vault),
        console.send_goodbye,
        background: () => intake.serve(socket, key, vault),
      )
      if not has_listened { tasks.quit(1) }
    })
  }
}
