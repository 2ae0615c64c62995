// What scripts use to keep the built server busy as acme, and to see how other customers fare.
import exec
import io
import net
import tasks
import ./harness { account_line, address, start_server }

// The routes that the announcer has.
type Routes { addresses: Set<Text> = Set() }

fn Routes.apply(edit self, batch: Str) {
  for line in batch.lines() {
    match line.cut(' ') {
      ("FULL", none) => @addresses.clear()
      ("ANNOUNCE", some(route)) => @addresses.add(route)
      ("WITHDRAW", some(route)) => @addresses.swap_remove(route)
      else => {}
    }
  }
}

fn Routes.has(self, route: Str) -> Bool { @addresses.has(route) }

fn Routes.forget(edit self) { @addresses.clear() }

shared port Announcer = Routes { apply, has, forget }
default Announcer = Routes {}

const restarted: tasks.Notify = tasks.Notify.new()

fn confirm_batches(server: net.Conn) {
  loop {
    var batch = List<u8>()
    while not batch.ends_with("END\n") { batch.extend(server.next() else return) }
    Announcer.apply(batch.utf8_lossy())
    _ = Net.write(server, "OK\n")
  }
}

// Runs until it's canceled.
fn play_announcer(socket: net.Conn) {
  while socket.next_client() is :ok(server) {
    tasks.cancel_on_wake(restarted, () => confirm_batches(server)) catch _ {}
  }
}

// The announcer forgets its routes and drops its connection, but goes on listening.
pub fn restart_announcer() {
  Announcer.forget()
  restarted.wake_all()
}

// Runs `scene` against an empty server that has an announcer.
pub fn with_server<E>(
  port: net.Port,
  open_files: Int = 1024,
  memory: Literal = "8G",
  scene: fn() fails E,
) {
  io.remove_tree("data")
  io.save(
    "blocks.json",
    `{"acme": ["10.0.0.0/12", "2001:db8:a::/48"], "core": ["10.16.0.0/12"], "bolt": ["198.51.100.0/24"]}`,
  )
  io.save(
    "tokens",
    ["acme", "core", "bolt"].map(name => "{name} 0 {name}-token-0123456789\n").join(""),
  )
  Announcer.forget()
  announcer = net.listen("127.0.0.1", port + 1)
  limit = exec.ResourceLimit { resource: :files, soft: open_files, hard: open_files }
  server = start_server(port, memory: memory, limits: [limit])
  tasks.cancel_when(scene, () => play_announcer(announcer))
  if exec.stop(server, :term, 10s) is not :exited(0) { panic("the server didn't stop cleanly") }
}

// Sends the lines, and returns a line of reply for each.
pub fn send(socket: net.Conn, lines: Str) -> Text {
  socket.add(lines)
  var replies = List<u8>(), owed = lines.count("\n")
  while owed > 0 {
    more = socket.next() else panic("a connection was closed")
    owed -= more.count(byte => byte == '\n')
    replies.extend(more)
  }

  if replies.contains("ERR try-later") { panic("\"{lines.cut('\n').0}\" was put off") }
  replies.utf8_lossy()
}

pub fn sign_in(port: net.Port, customer: Str, system: Int = 0) -> net.Conn {
  socket = net.connect("127.0.0.1", port)
  if send(socket, account_line(customer, system)) != "OK\n" { panic("{customer} was denied") }
  socket
}

pub fn read_list(socket: net.Conn) {
  socket.add("LIST\n")
  var tail = List<u8>()
  while not tail.ends_with("END\n") {
    tail = concat([tail.last_items(20), socket.next() else panic("a list was cut off")])
    if tail.ends_with("ERR try-later\n") { panic("a list was put off") }
  }
}

pub fn acmes(count: Size, first: Int = 0) -> List<Text> {
  List.filled_by(count, i => address(first + i))
}

pub fn cores_quota() -> List<Text> { List.filled_by(100_000, i => address((16 << 16) + i)) }

pub fn request_lines(addresses: [Text], ending: Str = "") -> Text {
  addresses.map(text => "REQUEST {text}{ending}\n").join("")
}

// Requests addresses that nobody else holds.
pub fn request(port: net.Port, customer: Str, addresses: [Text], ending: Str = "") {
  replies = send(sign_in(port, customer), request_lines(addresses, ending))
  if replies != "OK 1\n".repeat(addresses.size) { panic("{customer}'s request was refused") }
}

// Runs `scene` while each of so many clients does `work` again and again.
pub fn while_busy<E>(clients: Int, work: concurrent fn(Int) fails E, scene: fn() fails E) {
  tasks.cancel_when(scene, () => tasks.each_index(clients, i => {
    while not tasks.is_canceled() {
      work(i) catch _ {
        if not tasks.is_canceled() { panic("a busy client's connection failed") }
      }
    }
  }))
}

pub fn keep_sending(port: net.Port, lines: Str, system: Int = 0) {
  socket = sign_in(port, "acme", system)
  loop { _ = send(socket, lines) }
}

type Counter { last: Int = 0 }

fn Counter.next_address(edit self) -> Text {
  @last += 1
  "2001:db8:a::{(@last >> 16).hex(1)}:{(@last & 0xffff).hex(1)}"
}

shared port Scan = Counter { next_address }
default Scan = Counter {}

// Plays a detector that follows a scan of its block, so its addresses are new and ascending.
pub fn keep_scanning(port: net.Port) {
  socket = sign_in(port, "acme")
  loop {
    _ = send(socket, request_lines(List.filled_by(256, _ => Scan.next_address()), " FOR 1"))
  }
}

pub fn pause(duration: Duration) {
  if tasks.sleep(duration) is not :woke { fail NoAnswer {} }
}

pub fn check_announced(addresses: [Text], allowed: Duration) {
  deadline = Clock.monotonic() + allowed
  for route in addresses {
    while not Announcer.has(route) {
      if Clock.monotonic() > deadline { panic("{route} wasn't announced within {allowed}") }
      pause(20ms)
    }
  }
}

// Requests whose ends are all between the two times.
pub type Timed { addresses: List<Text>, earliest: MonotonicTime, latest: MonotonicTime }

pub fn request_for(port: net.Port, customer: Str, addresses: [Text], duration: Duration) -> Timed {
  earliest = Clock.monotonic() + duration
  request(port, customer, addresses, " FOR {duration.seconds()}")
  latest = Clock.monotonic() + duration
  check_announced(addresses, duration)
  Timed { addresses, earliest, latest }
}

pub fn Timed.check_withdrawn(self, allowed: Duration) {
  for route in @addresses {
    while Announcer.has(route) {
      if Clock.monotonic() > @latest + allowed { panic("{route} ended over {allowed} late") }
      pause(20ms)
    }

    if Clock.monotonic() < @earliest { panic("{route} ended early") }
  }
}

// bolt signs in afresh up to ten times a second, for that long.
pub fn check_sign_ins(port: net.Port, duration: Duration) {
  end = Clock.monotonic() + duration
  while Clock.monotonic() < end {
    began = Clock.monotonic()
    _ = sign_in(port, "bolt")
    if Clock.monotonic() - began > 5s { panic("bolt waited over 5 s to sign in") }
    pause(100ms)
  }
}
