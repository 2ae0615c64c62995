// A stand-in for the route announcer, which confirms each batch that the built server sends.
import net
import tasks
import ./server

type Received { routes: Set<Text> = Set(), first_batch: Text? = none, connections: Int = 0 }

fn Received.apply(edit self, batch: Str) {
  if @first_batch is none { @first_batch = batch }
  for line in batch.lines() {
    match line.cut(' ') {
      ("FULL", none) => @routes.clear()
      ("ANNOUNCE", some(route)) => @routes.add(route)
      ("WITHDRAW", some(route)) => @routes.swap_remove(route)
      else => {}
    }
  }
}

fn Received.has(self, route: Str) -> Bool { @routes.has(route) }

fn Received.first(self) -> Text? { @first_batch }

fn Received.add_connection(edit self) { @connections += 1 }

fn Received.connection_count(self) -> Int { @connections }

fn Received.forget(edit self) { self = Received {} }

shared port Announcer = Received { apply, has, first, add_connection, connection_count, forget }
default Announcer = Received {}

const restarted: tasks.Notify = tasks.Notify.new()
const got_batch: tasks.Notify = tasks.Notify.new()

// Plays an announcer, which begins with no routes, for as long as `scene` runs.
pub fn play_during<E>(scene: fn() fails E) {
  Announcer.forget()
  socket = net.listen("127.0.0.1", server.announcer_port())
  tasks.cancel_when(
    scene,
    () => while socket.next_client() is :ok(peer) {
      tasks.cancel_on_wake(restarted, () => confirm_batches(peer)) catch _ {}
    },
  )
}

fn confirm_batches(peer: net.Conn) {
  Announcer.add_connection()
  loop {
    var batch = List<u8>()
    while not batch.ends_with("END\n") { batch.extend(peer.next() else return) }
    Announcer.apply(batch.utf8_lossy())
    got_batch.wake_all()
    _ = Net.write(peer, "OK\n")
  }
}

// The announcer forgets its routes and drops its connection, but goes on listening.
pub fn restart() {
  Announcer.forget()
  restarted.wake_all()
}

// Waits for the first batch, and returns it.
pub fn first_batch() -> Text {
  _ = got_batch.wait_until(30s, () => Announcer.first() is not none)
  Announcer.first() else panic("the announcer wasn't sent its routes")
}

pub fn connection_count() -> Int { Announcer.connection_count() }

pub fn check_announced(routes: [Text], allowed: Duration) {
  deadline = Clock.monotonic() + allowed
  for route in routes {
    if not got_batch.wait_until(deadline - Clock.monotonic(), () => Announcer.has(route)) {
      panic("{route} wasn't announced within {allowed}")
    }
  }
}

pub fn check_withdrawn(routes: [Text], earliest: MonotonicTime, deadline: MonotonicTime) {
  for route in routes {
    if not got_batch.wait_until(deadline - Clock.monotonic(), () => not Announcer.has(route)) {
      panic("{route} wasn't withdrawn in time")
    }

    if Clock.monotonic() < earliest { panic("{route} was withdrawn early") }
  }
}
