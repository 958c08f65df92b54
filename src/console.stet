// The operators' port. A client sends the line `status TOKEN`, and gets a report.
import net
import server/auth_throttle
import server/config
import server/listener
import ./catalog { database }
import ./receiver { Line }
import ./report

const max_line_size = 512

pub const options: listener.Options = listener.Options {
  idle_timeout: 10s,
  request_read_timeout: 10s,
  shutdown_timeout: 4s,
}

pub fn handle_connection(edit connection: listener.Connection, operators: config.Tokens) {
  connection.mark_idle()
  line = connection.read_line(max_line_size).utf8_lossy()
  ["status", token] = line.words().list()[..] else return connection.send("usage: status TOKEN\n")

  match auth_throttle.verify_token_text(connection.socket, token, operators) {
    :valid(_) => connection.send(status())
    :invalid => connection.send("wrong token\n")
    :try_later => connection.send("try later\n")
  }
}

fn status() -> Text {
  report.of(database.state(), Line.overview(Clock.monotonic()), Clock.now())
}

pub fn send_goodbye(socket: net.Conn, reason: listener.EndReason) {
  match reason {
    :full => _ = Net.write(socket, "try later\n")
    :draining | :idle | :too_long | :stopped(_) | :closed | :aborted => {}
  }
}
