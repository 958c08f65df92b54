// Starting and stopping the programs. The other tests of the running programs are in scenes/, with
// a file for each subject, and their shared helpers are in scenes/support/.
import server/scenarios { checkpoint, run_command, send_sigterm }
import ./scenes/support/operator { status }
import ./scenes/support/server { now, operator_token, secret, with_server }
import ./send/main as send

with scenarios

// `with_server` has the same data, and other ports.
const server_arguments = "--listen=0.0.0.0:9091 --status=127.0.0.1:9090 --data=data"

// Nothing is running, and ARCHIVE_KEY isn't set.
fn with_idle_machine(scene: fn()) {
  scenarios.run(
    main,
    autostart: false,
    settings: ["OPERATORS=olga:{operator_token}"],
    files: [("ledger", "balances")],
    other_programs: _ => send.main(),
    scene,
  )
}

test "neither program starts without a key of at least 16 bytes" {
  key = each("", "ARCHIVE_KEY=fifteen-bytes-k ")
  with_idle_machine(() => {
    server = run_command("{key}{server_arguments} --line-rate=1250000")
    sender = run_command("{key}ledger --to server:9091 --within 1h", program: "send")
    for outcome in [server, sender] {
      expect outcome.exit_code == 2 and outcome.stderr.contains("ARCHIVE_KEY")
    }
  })
}

test "the server doesn't start on a line of under 32,000 bytes a second" {
  with_idle_machine(() => {
    outcome = run_command("ARCHIVE_KEY={secret} {server_arguments} --line-rate 31999")
    expect outcome.exit_code == 2 and outcome.stderr.contains("--line-rate")
  })
}

test "a second server doesn't start on the same data, and the first goes on" {
  with_server(line_rate: 1_250_000, scene: () => {
    expect run_command("{server_arguments} --line-rate=1250000").exit_code == 3
    expect status().contains("0 unfinished")
  })
}

test "a shutdown is prompt and clean" {
  with_server(() => {
    (since, began) = (checkpoint(), now())
    send_sigterm()
    expect since.exit_codes() == [0] and now() - began < 1s
  })
}
