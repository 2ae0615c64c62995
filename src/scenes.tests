// Helpers for the tests that run the real main on a simulated network, disk and clock.
import time
import server/listener
import server/scenarios {
  Checkpoint, close, kill, listen_at, power_loss, send_sigterm, start, write_bytes, write_file,
}
import ./main
import ./talk

const blocks = `{"acme": ["192.0.2.0/24", "2001:db8:a::/48"], "bolt": ["198.51.100.0/24"]}`
pub const wide_blocks = `{"acme": ["10.0.0.0/12"], "bolt": ["198.51.100.0/24"]}`
const tokens = "acme 0 acme-token-0123456789\nbolt 0 bolt-token-0123456789\n"

pub const announcer_port = 9000
pub const flags = "--listen=127.0.0.1:8090 --announcer=127.0.0.1:9000 --blocks=blocks.json --tokens=tokens --data=data"

// The scene begins after a restart, so that its own starts don't have --new.
fn play(program: concurrent fn() -> u8, scene: fn()) {
  scenarios.run(
    program,
    settings: "{flags} --new".words().list(),
    files: [("blocks.json", blocks), ("tokens", tokens)],
    () => {
      start_with(flags)
      scene()
    },
  )
}

pub fn with_server(scene: fn()) { play(main.main, scene) }

// The server holds just `capacity` connections.
pub fn with_small_server(capacity: Int, scene: fn()) {
  options = listener.Options { ..talk.options, max_connections: capacity }
  play(() => {
    main.serve_with(options) catch _ { return 1 }
    0
  }, scene)
}

// Sends a line on the named connection, which stays open, and returns the reply without its last
// line break.
pub fn send(connection: Str, line: Str) -> Text {
  write_bytes(connection, "{line}\n", 5s).bytes().utf8_lossy().trim_suffix("\n")
}

pub fn account_line(customer: Str, system: Str) -> Text {
  "ACCOUNT {customer} {system} {customer}-token-0123456789"
}

// Opens a connection that's named after the system, and signs in on it.
pub fn sign_in(customer: Str, system: Str) {
  expect send(system, account_line(customer, system)) == "OK"
}

// Signs in on a connection that's used just this once, and returns the reply to the lines.
pub fn send_as(customer: Str, system: Str, lines: Str) -> Text {
  reply = send("visitor", "{account_line(customer, system)}\n{lines}")
  close("visitor")
  expect reply.starts_with("OK\n")
  reply.trim_prefix("OK\n")
}

// Returns the lines of a whole list, without their times.
pub fn listing(connection: Str) -> List<Text> {
  reply = send(connection, "LIST")
  expect reply.ends_with("END")
  reply.trim_suffix("END").lines().map(line => {
    [address, _, systems] = line.words().list() else panic("not a line of a list")
    "{address} {systems}"
  })
}

pub fn route_lines(since: Checkpoint) -> List<Text> {
  since.log_lines().filter(line => line.contains(" address="))
}

// acme has a larger block here than in other scenes, and two systems that have signed in.
pub fn with_wide_block(scene: fn()) {
  with_server(() => {
    send_sigterm()
    write_file("blocks.json", wide_blocks)
    listen_at("announcer", announcer_port)
    start([])
    expect announced() == "FULL\n"
    sign_in("acme", "ids")
    sign_in("acme", "noc")
    scene()
  })
}

// Plays the announcer, and returns the lines that it has confirmed, without ENDs. It waits up to
// `patience` for each batch, and `is_done` is given the lines so far and what has come next.
fn play_announcer(patience: Duration, is_done: fn(Str, Str) -> Bool) -> Text {
  var lines = "", reply = ""
  loop {
    batch = write_bytes("announcer", reply, patience).bytes().utf8_lossy()
    if is_done(lines, batch) { return lines.replace("END\n", "") }
    lines.add(batch)
    reply = if batch.ends_with("END\n") { "OK\n" } else { "" }
  }
}

// The lines that the announcer has been sent since it was last played.
pub fn announced() -> Text { play_announcer(100ms, (_, batch) => batch.is_empty()) }

// The routes that a new announcer has by its first heartbeat.
pub fn settled_routes() -> List<Text> {
  sent = play_announcer(6s, (lines, batch) => lines.contains("FULL\n") and batch == "END\n")
  var routes = Set<Text>()
  apply_lines(edit routes, sent)
  routes.keys().sorted()
}

// An announcer mustn't be told to announce a route twice, or to withdraw one that it doesn't have.
pub fn apply_lines(edit routes: Set<Text>, lines: Str) {
  for line in lines.lines() {
    match line.words().list() {
      ["FULL"] => routes.clear()
      ["ANNOUNCE", address] => expect routes.add(address)
      ["WITHDRAW", address] => expect routes.swap_remove(address)
      else => panic("not a line for the announcer")
    }
  }
}

pub fn list_ends() -> Text { send_as("acme", "auditor", "LIST ENDS") }

// The first-asked time in the first line of a list.
pub fn first_asked(list: Str) -> Moment {
  time.parse(list.words().get(1) else panic("an empty list")) else panic("not a time")
}

pub type Stop = shutdown | kill | power_loss

pub fn stop_by(stop: Stop) {
  match stop {
    :shutdown => send_sigterm()
    :kill => kill()
    :power_loss => power_loss()
  }
}

// This shuts the server down first if it's running. A later `start([])` has the same flags.
pub fn start_with(all_flags: Str) { start(all_flags.words().map(word => "{word}")) }

pub fn start_with_grace(seconds: Int) { start_with("{flags} --grace {seconds}") }
