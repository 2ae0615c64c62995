// Keeps the route announcer up to date. Each connection begins with all the routes, so the two
// agree again after either has crashed. README.md describes the lines.
import backoff
import logging
import net
import settings
import tasks
import server/listener
import server/state_machine
import ./journal { Change }
import ./state { RouteUpdate }

const heartbeat_interval = 5s
const reply_timeout = 30s
const max_retry_delay = 5s
const failures_per_warning = 12
const lines_per_write = 1000
const max_reply_size = 256

data NotConfirmed {}

NotConfirmed is Shown {
  fn text(self) -> LogLine { "its reply wasn't OK" }
}

// Runs until it's canceled.
pub fn keep_updated(announcer: settings.Peer) {
  var failures = 0
  loop {
    connect_and_update(announcer, edit failures) catch e {
      if tasks.is_canceled() { return }
      if failures % failures_per_warning == 0 {
        logging.warn("the announcer may be out of date", [("reason", "{e}")])
      }
    }

    failures += 1
    _ = tasks.sleep(backoff.delay_after(failures, 100ms, max_retry_delay))
  }
}

// Only ends by failing. Once the announcer has confirmed a batch, this resets `failures`.
fn connect_and_update(announcer: settings.Peer, edit failures: Int) {
  socket = net.connect(announcer.host, announcer.port)
  var connection = listener.wrap_outgoing(socket.id(), reply_timeout), next: Int? = none
  loop {
    update = wait_for_update(next)
    send_batch(edit connection, update)
    if connection.read_line(max_reply_size) != "OK" { fail NotConfirmed {} }

    if update is :full(addresses, _) {
      logging.log(:info, "the announcer has every route", numbers: [("routes", addresses.size)])
    }

    failures = 0
    next = update.end()
  }
}

// If nothing changes, this returns an empty update in time for a heartbeat.
fn wait_for_update(next: Int?) -> RouteUpdate {
  heartbeat_due = Clock.monotonic() + heartbeat_interval
  loop {
    found = state_machine.on_change().watch(watch => {
      update = state.route_update(next)

      // After any command, a watch says that it woke, even if it had no time left to wait.
      time_left = heartbeat_due - Clock.monotonic()
      if update.is_empty() and time_left > 0s and watch.wait(time_left) is :woke { return none }
      some(update)
    })

    if found is some(update) { return update }
  }
}

fn send_batch(edit connection: listener.Connection, update: RouteUpdate) {
  match update {
    :full(addresses, _) => {
      connection.send("FULL\n")
      for chunk in addresses.chunks(lines_per_write) {
        connection.send(chunk.map(address => "ANNOUNCE {address}\n").join(""))
      }
    }
    :changes(batch) => for chunk in batch.changes.chunks(lines_per_write) {
      connection.send(chunk.map(change => change_line(change)).join(""))
    }
  }

  connection.send("END\n")
}

fn change_line(change: Change) -> Text {
  match change.action {
    :announce => "ANNOUNCE {change.address}\n"
    :withdraw => "WITHDRAW {change.address}\n"
  }
}
