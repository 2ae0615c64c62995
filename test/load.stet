// What scripts use to keep the built server busy as acme, and to see how other customers fare.
import net
import tasks
import ./harness { account_line }
import ./rig/announcer
import ./rig/server

// Runs `scene` against an empty server that has an announcer.
pub fn with_server<E>(open_files: Int = 1024, memory: Literal = "8G", scene: fn() fails E) {
  server.reset()
  announcer.play_during(() => {
    process = server.start(memory: memory, open_files: open_files)
    scene()
    server.stop(process)
  })
}

// Sends the lines, and returns a line of reply for each.
pub fn send(socket: net.Conn, lines: Str) -> Text {
  socket.add(lines)
  var replies = List<u8>(), owed = lines.count("\n")
  while owed > 0 {
    more = socket.next() else panic("a connection was closed")
    owed -= more.count(byte => byte == '\n')
    replies.extend(more)
  }

  if replies.contains("ERR try-later") { panic("\"{lines.cut('\n').0}\" was put off") }
  replies.utf8_lossy()
}

pub fn sign_in(customer: Str, system: Int = 0) -> net.Conn {
  socket = net.connect("127.0.0.1", server.customer_port())
  if send(socket, account_line(customer, system)) != "OK\n" { panic("{customer} was denied") }
  socket
}

pub fn read_list(socket: net.Conn) {
  socket.add("LIST\n")
  var tail = List<u8>()
  while not tail.ends_with("END\n") {
    tail = concat([tail.last_items(20), socket.next() else panic("a list was cut off")])
    if tail.ends_with("ERR try-later\n") { panic("a list was put off") }
  }
}

pub fn request_lines(addresses: [Text], ending: Str = "") -> Text {
  addresses.map(text => "REQUEST {text}{ending}\n").join("")
}

// Requests addresses that nobody else holds.
pub fn request(customer: Str, addresses: [Text], ending: Str = "") {
  replies = send(sign_in(customer), request_lines(addresses, ending))
  if replies != "OK 1\n".repeat(addresses.size) { panic("{customer}'s request was refused") }
}

// Runs `scene` while each of so many clients does `work` again and again.
pub fn while_busy<E>(clients: Int, work: concurrent fn(Int) fails E, scene: fn() fails E) {
  tasks.cancel_when(scene, () => tasks.each_index(clients, i => {
    while not tasks.is_canceled() {
      work(i) catch _ {
        if not tasks.is_canceled() { panic("a busy client's connection failed") }
      }
    }
  }))
}

pub fn keep_sending(lines: Str, system: Int = 0) {
  socket = sign_in("acme", system)
  loop { _ = send(socket, lines) }
}

type Counter { last: Int = 0 }

fn Counter.next_address(edit self) -> Text {
  @last += 1
  "2001:db8:a::{(@last >> 16).hex(1)}:{(@last & 0xffff).hex(1)}"
}

shared port Scan = Counter { next_address }
default Scan = Counter {}

// Plays a detector that follows a scan of its block, so its addresses are new and ascending.
pub fn keep_scanning() {
  socket = sign_in("acme")
  loop {
    _ = send(socket, request_lines(List.filled_by(256, _ => Scan.next_address()), " FOR 1"))
  }
}

pub fn pause(duration: Duration) {
  if tasks.sleep(duration) is not :woke { fail NoAnswer {} }
}

// Requests whose ends are all between the two times.
pub data Timed { addresses: List<Text>, earliest: MonotonicTime, latest: MonotonicTime }

pub fn request_for(customer: Str, addresses: [Text], duration: Duration) -> Timed {
  earliest = Clock.monotonic() + duration
  request(customer, addresses, " FOR {duration.seconds()}")
  latest = Clock.monotonic() + duration
  announcer.check_announced(addresses, duration)
  Timed { addresses, earliest, latest }
}

pub fn Timed.check_withdrawn(self, allowed: Duration) {
  announcer.check_withdrawn(@addresses, @earliest, @latest + allowed)
}

// bolt signs in afresh up to ten times a second, for that long.
pub fn check_sign_ins(duration: Duration) {
  end = Clock.monotonic() + duration
  while Clock.monotonic() < end {
    began = Clock.monotonic()
    _ = sign_in("bolt")
    if Clock.monotonic() - began > 5s { panic("bolt waited over 5 s to sign in") }
    pause(100ms)
  }
}
