// These tests run the real programs on a simulated network, disk and clock.
import server/scenarios { checkpoint, close, send_sigterm, write_bytes }

with scenarios

const operator_token = "an-operators-own-token"

fn with_server(scene: fn()) {
  scenarios.run(
    main,
    settings: ["--status", "127.0.0.1:8090", "--data", "data", "OPERATORS=olga:{operator_token}"],
    scene,
  )
}

fn ask(line: Str) -> Text {
  reply = write_bytes("operator", "{line}\n", 1s)
  close("operator")
  reply.bytes().utf8_lossy()
}

fn status() -> Text { ask("status {operator_token}") }

test "only an operator sees the report" {
  with_server(() => {
    expect status() == "0 unfinished\n"
    expect ask("status a-guess-at-the-token") == "wrong token\n"
    expect ask("status") == "usage: status TOKEN\n"
  })
}

test "a shutdown is prompt and clean" {
  with_server(() => {
    since = checkpoint()
    send_sigterm()
    expect since.exit_codes() == [0] and checkpoint().at - since.at < 1000
  })
}
