// Which starts are refused, and what they leave behind.
import server/scenarios { listen_at, send_sigterm, start_command, write_bytes }
import ./scenes { announcer_port, send_as, with_server }

with scenarios

test "a mistyped data folder stops the start, and withdraws nothing" {
  with_server(() => {
    expect send_as("acme", "ids", "REQUEST 192.0.2.7") == "OK 1"
    send_sigterm()
    listen_at("announcer", announcer_port)
    server = start_command(scenes.flags.replace("--data=data", "--data=dat"))
    expect write_bytes("announcer", "", 1s).bytes() == ""
    expect server.exit_code() == 2
  })
}
