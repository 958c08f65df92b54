// Starting and stopping the programs. The other tests of the running programs are in scenes/, with
// a file for each subject, and their shared helpers in scenes/support/.
import server/scenarios { checkpoint, send_sigterm }
import ./scenes/support/server { now, with_server }

with scenarios

test "a shutdown is prompt and clean" {
  with_server(() => {
    (since, began) = (checkpoint(), now())
    send_sigterm()
    expect since.exit_codes() == [0] and now() - began < 1s
  })
}
