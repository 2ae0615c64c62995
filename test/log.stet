// Sends the built server's log down a real pipe, whose reader is slower than the server. Every
// route change has to arrive, whatever caused it and however the server is stopped meanwhile.
import exec
import io
import net
import settings
import tasks
import unix
import ./harness { account_line, address, exchange, start_server }

// Their lines are far more than the pipe and the server's buffer can hold.
const requests = 40_000

type Withdrawal = released | block_lost

// What happens to the server when half of the changes have been read.
type Interruption = nothing | shutdown | kill

// Reads until the log has that change, or has ended, or has been quiet for a long time.
fn read_up_to(server: exec.Child, change: Int, pause: Duration = 0s) -> Text {
  pipe = Exec.stream(server, :error) else panic("the log isn't piped")
  ending = "change={change}\n"
  var log = List<u8>()
  loop {
    more = (tasks.limit_waits(20s, () => pipe.next()) catch _ { none }) else break
    log.extend(more)
    if log.last_items(more.size + ending.size).contains(ending) { break }
    _ = tasks.sleep(pause)
  }

  log.utf8_lossy()
}

// Returns the rest of the log, which it reads so slowly that a shutdown leaves some for later.
fn stop(server: exec.Child, signal: unix.SignalKind) -> Text {
  if Exec.signal(server, signal, false) is not :done { panic("couldn't signal the server") }
  rest = read_up_to(server, -1, pause: 50ms)
  _ = Exec.wait(server)
  rest
}

// Nobody reads the log until all of the orders have been answered.
fn order_each(port: net.Port, verb: Str, reply: Str) {
  orders = List.filled_by(requests, i => "{verb} {address(i)}\n").join("")
  if exchange(port, [account_line("acme", 0) + orders])[0] != "OK\n{reply.repeat(requests)}" {
    panic("a customer wasn't served while the log was unread")
  }
}

// Reads a run of changes that begins with `first`, and then shuts the server down.
fn read_run(port: net.Port, server: exec.Child, first: Int, interruption: Interruption) -> Text {
  last = first + requests - 1
  if interruption is :nothing { return read_up_to(server, last) + stop(server, :term) }

  var log = read_up_to(server, first + requests / 2)
  _ = tasks.sleep(100ms)
  log.add(stop(server, if interruption is :kill { :kill } else { :term }))
  log.truncate((log.find_last('\n') else -1) + 1)  // A kill may cut a line short.

  restarted = start_server(port, log: :pipe)
  if not log.contains("change={last}\n") { log.add(read_up_to(restarted, last)) }
  log + stop(restarted, :term)
}

fn expected_lines(action: Str, first: Int) -> List<Text> {
  requester = "acme/{0.zero_pad(63)}"
  List.filled_by(requests, i => {
    "info: {action} address=\"{address(i)}\" requester=\"{requester}\" change={first + i}"
  })
}

fn check(port: net.Port, withdrawal: Withdrawal, interruption: Interruption) {
  io.remove_tree("data")
  io.save("blocks.json", `{"acme": ["10.0.0.0/8"]}`)
  announcing = start_server(port, log: :pipe)
  order_each(port, "REQUEST", "OK 1\n")
  var log = read_run(port, announcing, 0, interruption)

  if withdrawal is :block_lost { io.save("blocks.json", `{"acme": []}`) }
  withdrawing = start_server(port, log: :pipe)
  if withdrawal is :released { order_each(port, "RELEASE", "OK 0\n") }
  log.add(read_run(port, withdrawing, requests, interruption))

  // Only a crash may repeat a line.
  var lines: List<Text> =
    log.lines().filter(line => line.contains(" address=")).map(line => "{line}")
  if interruption is :kill { lines = Set.of(lines).keys() }
  if lines != expected_lines("announce", 0) + expected_lines("withdraw", requests) {
    panic("the log has {lines.size} of {2 * requests} changes ({withdrawal}, {interruption})")
  }
}

// A log that nobody reads holds up no customer, and doesn't use up the server's memory.
fn check_unread(port: net.Port) {
  io.remove_tree("data")
  io.save("blocks.json", `{"acme": ["10.0.0.0/8"]}`)
  server = start_server(port, log: :pipe, memory: "48M")
  rounds = 4
  for _ in 0..rounds {
    order_each(port, "REQUEST", "OK 1\n")
    order_each(port, "RELEASE", "OK 0\n")
  }

  changes = 2 * rounds * requests
  last = "change={changes - 1}\n"
  log = read_up_to(server, changes - 1)
  if not log.contains("lines weren't written") or not log.contains(last) {
    panic("the log didn't skip ahead, and say so")
  }
}

fn main() {
  port = settings.port("PORT") else panic("PORT isn't set")
  io.save("tokens", "acme 0 acme-token-0123456789\n")
  for withdrawal in Withdrawal.all {
    for interruption in Interruption.all { check(port, withdrawal, interruption) }
  }

  check_unread(port)
}
