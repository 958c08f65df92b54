// The receiving server. README.md says how to run it.
import cli
import net
import system
import tasks
import server/config
import server/listener
import server/saved_state
import ./catalog { database }
import ./console

// Receives archives over a shared line, and gives way when the line begins to queue.
data Options is cli.Cli {
  status: net.Address,  // where operators connect, over TCP
  data: cli.File,       // the folder for the archives and their catalog
}

// The exit code is 2 for a bad setting, 3 if the data is in use, 4 if it's damaged, and 1 for any
// other failure.
fn main() {
  system.private_file_modes()
  options = cli.read<Options>("receive")
  operators = config.tokens_from_env("OPERATORS")
  folder = options.data.path()

  with saved_state.Store = database.open_in("{folder}/catalog") {
    database.upkeep().run(() => {
      has_listened = listener.serve(
        options.status.host,
        options.status.port,
        console.options,
        port => Console.line("status on {options.status.line_with_port(port)}"),
        connection => console.handle_connection(edit connection, operators),
        console.send_goodbye,
      )
      if not has_listened { tasks.quit(1) }
    })
  }
}
