// Helpers for the tests that run the real main on a simulated network, disk and clock.
import server/listener
import server/scenarios { Checkpoint, close, write_bytes }
import ./main
import ./talk

const blocks = `{"acme": ["192.0.2.0/24", "2001:db8:a::/48"], "bolt": ["198.51.100.0/24"]}`
const tokens = "acme 0 acme-token-0123456789\nbolt 0 bolt-token-0123456789\n"

pub const announcer_port = 9000
pub const flags = "--listen=127.0.0.1:8090 --announcer=127.0.0.1:9000 --blocks=blocks.json --tokens=tokens --data=data"

// The scene begins after a restart, so that its own starts don't have --new.
fn play(program: concurrent fn() -> u8, scene: fn()) {
  scenarios.run(
    program,
    settings: "{flags} --new".words().list(),
    files: [("blocks.json", blocks), ("tokens", tokens)],
    () => {
      scenarios.start(flags.words().map(word => "{word}"))
      scene()
    },
  )
}

pub fn with_server(scene: fn()) { play(main.main, scene) }

// The server holds just `capacity` connections.
pub fn with_small_server(capacity: Int, scene: fn()) {
  options = listener.Options { ..talk.options, max_connections: capacity }
  play(() => {
    main.run(options) catch _ { return 1 }
    0
  }, scene)
}

// Sends a line on the named connection, which stays open, and returns the reply without its last
// line break.
pub fn send(connection: Str, line: Str) -> Text {
  write_bytes(connection, "{line}\n", 5s).bytes().utf8_lossy().trim_suffix("\n")
}

pub fn account_line(customer: Str, system: Str) -> Text {
  "ACCOUNT {customer} {system} {customer}-token-0123456789"
}

// Opens a connection that's named after the system, and signs in on it.
pub fn sign_in(customer: Str, system: Str) {
  expect send(system, account_line(customer, system)) == "OK"
}

// Signs in on a connection that's used just this once, and returns the reply to the lines.
pub fn send_as(customer: Str, system: Str, lines: Str) -> Text {
  reply = send("visitor", "{account_line(customer, system)}\n{lines}")
  close("visitor")
  expect reply.starts_with("OK\n")
  reply.trim_prefix("OK\n")
}

// Returns the lines of a whole list, without their times.
pub fn listing(connection: Str) -> List<Text> {
  reply = send(connection, "LIST")
  expect reply.ends_with("END")
  reply.trim_suffix("END").lines().map(line => {
    [address, _, systems] = line.words().list() else panic("not a line of a list")
    "{address} {systems}"
  })
}

pub fn route_lines(since: Checkpoint) -> List<Text> {
  since.log_lines().filter(line => line.contains(" address="))
}
