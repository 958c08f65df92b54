// The operators' port. A client sends one line, which ends with its token, and gets one reply.
import cli
import net
import time { format_duration }
import server/auth_throttle
import server/config
import server/listener
import /share/archive { Name }
import /share/wire { TimeLeft }
import ./catalog { database }
import ./choices
import ./drops
import ./receiver { SharedReceiver }
import ./report
import ./terms { Choice, Rank }
import ./troubles { SharedTroubles }
import ./vault { Vault }

const max_line_size = 512

const usage = """
  usage: status TOKEN
         rank ARCHIVE high|normal|low TOKEN
         retarget ARCHIVE TIME TOKEN
         pause ARCHIVE TOKEN
         resume ARCHIVE TOKEN
         drop ARCHIVE TOKEN
  """

const not_unfinished = "no unfinished archive has that name"
const disk_failed = "the disk failed, so try again"

pub const options: listener.Options = listener.Options {
  idle_timeout: 10s,
  request_read_timeout: 10s,
  shutdown_timeout: 4s,
}

type Command = status | drop(Name) | choose(Name, Choice)

// Returns the command, and its token.
fn parse(line: Str) -> (Command, Text)? {
  match line.words().list()[..] {
    ["status", token] => (:status, token)
    ["drop", name, token] => (:drop(try Name.of(name)), token)
    ["rank", name, rank, token] =>
      (:choose(try Name.of(name), :rank(try Rank.from_name(rank))), token)
    ["retarget", name, within, token] =>
      (:choose(try Name.of(name), :retarget(try parse_time(within))), token)
    ["pause", name, token] => (:choose(try Name.of(name), :pause), token)
    ["resume", name, token] => (:choose(try Name.of(name), :resume), token)
    else => none
  }
}

data TimeOption is cli.Cli { within: TimeLeft }

// This reads it as an option, so that it takes exactly what the sender's --within does.
fn parse_time(text: Str) -> TimeLeft? {
  cli.parse<TimeOption>("retarget", ["--within={text}"]).within catch _ { none }
}

pub fn handle_connection(
  edit connection: listener.Connection,
  operators: config.Tokens,
  vault: Vault,
) {
  connection.mark_idle()
  (command, token) =
    parse(connection.read_line(max_line_size).utf8_lossy()) else return connection.send("{usage}\n")

  operator = match auth_throttle.verify_token_text(connection.socket, token, operators) {
    :valid(operator) => operator
    :invalid => return connection.send("wrong token\n")
    :try_later => return connection.send("try later\n")
  }

  match command {
    :status => connection.send(status())
    :drop(name) => connection.send("{drop_archive(vault, name, operator)}\n")
    :choose(name, choice) => connection.send("{choose(name, choice, operator)}\n")
  }
}

fn choose(name: Name, choice: Choice, operator: Str) -> Text {
  is_unfinished = choices.choose(name, choice) catch e {
    Log.line("{name} can't be {described(choice)}: {e}")
    return disk_failed
  }

  if not is_unfinished { return not_unfinished }
  Log.line("{name} was {described(choice)} by {operator}")
  "done"
}

fn described(choice: Choice) -> LogLine {
  match choice {
    :rank(rank) => "ranked {rank.name}"
    :retarget(time_left) => "retargeted to {format_duration(time_left)} from now"
    :pause => "paused"
    :resume => "resumed"
  }
}

fn drop_archive(vault: Vault, name: Name, operator: Str) -> Text {
  outcome = drops.drop_unfinished(vault, name) catch e {
    Log.line("{name} can't be dropped: {e}")
    return disk_failed
  }

  match outcome {
    :not_unfinished => not_unfinished
    :in_use => "it's being sent, or the server is full"
    :dropped => {
      Log.line("{name} was dropped by {operator}")
      "dropped"
    }
  }
}

fn status() -> Text {
  now = Clock.monotonic()
  report.of(database.state(), SharedReceiver.overview(now), SharedTroubles.recent(now), Clock.now())
}

pub fn send_goodbye(socket: net.Conn, reason: listener.EndReason) {
  match reason {
    :full => _ = Net.write(socket, "try later\n")
    :draining | :idle | :too_long | :stopped(_) | :closed | :aborted => {}
  }
}
