// Keeps the built server busy as acme, and sees how other customers fare.
import tasks
import ./announcer
import ./client { request, request_lines, send, send_as, sign_in }
import ./server

// Runs `scene` against an empty server that has an announcer.
pub fn with_server<E>(open_files: Int = 1024, memory: Literal = "8G", scene: fn() fails E) {
  server.reset()
  announcer.play_during(() => {
    process = server.start(memory: memory, open_files: open_files)
    scene()
    server.stop(process)
  })
}

// Runs `scene` while each of so many clients does `work` again and again.
pub fn while_busy<E>(clients: Int, work: concurrent fn(Int) fails E, scene: fn() fails E) {
  tasks.cancel_when(scene, () => tasks.each_index(clients, i => {
    while not tasks.is_canceled() {
      work(i) catch _ {
        if not tasks.is_canceled() { panic("a busy client's connection failed") }
      }
    }
  }))
}

pub fn keep_sending(lines: Str, system: Int = 0) {
  socket = sign_in("acme", system)
  loop { _ = send(socket, lines) }
}

type Counter { last: Int = 0 }

fn Counter.next_address(edit self) -> Text {
  @last += 1
  "2001:db8:a::{(@last >> 16).hex(1)}:{(@last & 0xffff).hex(1)}"
}

shared port Scan = Counter { next_address }
default Scan = Counter {}

// Plays a detector that follows a scan of its block, so its addresses are new and ascending.
pub fn keep_scanning() {
  socket = sign_in("acme")
  loop {
    _ = send(socket, request_lines(List.filled_by(256, _ => Scan.next_address()), " FOR 1"))
  }
}

pub fn pause(duration: Duration) {
  if tasks.sleep(duration) is not :woke { fail NoAnswer {} }
}

// Requests whose ends are all between the two times.
pub data Timed { addresses: List<Text>, earliest: MonotonicTime, latest: MonotonicTime }

pub fn request_for(customer: Str, addresses: [Text], duration: Duration) -> Timed {
  earliest = Clock.monotonic() + duration
  request(customer, addresses, " FOR {duration.seconds()}")
  latest = Clock.monotonic() + duration
  announcer.check_announced(addresses, duration)
  Timed { addresses, earliest, latest }
}

pub fn Timed.check_withdrawn(self, allowed: Duration) {
  announcer.check_withdrawn(@addresses, @earliest, @latest + allowed)
}

// bolt signs in afresh up to ten times a second, for that long.
pub fn check_sign_ins(duration: Duration) {
  end = Clock.monotonic() + duration
  while Clock.monotonic() < end {
    began = Clock.monotonic()
    _ = sign_in("bolt")
    if Clock.monotonic() - began > 5s { panic("bolt waited over 5 s to sign in") }
    pause(100ms)
  }
}

// Runs until it's canceled.
pub fn keep_serving_bolt() {
  while tasks.sleep(50ms) is :woke {
    began = Clock.monotonic()
    reply = tasks.uncanceled(
      10s,
      () => send_as("bolt", "TAKEOVER nobody\nREQUEST 198.51.100.7 FOR 60\nLIST"),
    ) catch _ {
      panic("another customer couldn't connect")
    }

    if not reply.starts_with("OK 0\nOK 1\n198.51.100.7 ") or Clock.monotonic() - began > 2s {
      panic("another customer wasn't served")
    }
  }
}
