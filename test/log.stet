// Sends the built server's log down a real pipe, whose reader is slower than the server. Every
// route change has to arrive, whatever caused it and however the server is stopped meanwhile.
import exec
import tasks
import unix
import ./rig/client { account_line, exchange, system_name }
import ./rig/server { addresses_of }

// Their lines are far more than the pipe and the server's buffer can hold.
const requests = 40_000

type Withdrawal = released | block_lost

// What happens to the server when half of the changes have been read.
type Interruption = nothing | shutdown | kill

// Reads until the log has that change, or has ended, or has been quiet for a long time.
fn read_up_to(process: exec.Child, change: Int, pause: Duration = 0s) -> Text {
  pipe = Exec.stream(process, :error) else panic("the log isn't piped")
  ending = "change={change}\n"
  var log = List<u8>()
  loop {
    more = (tasks.limit_waits(20s, () => pipe.next()) catch _ { none }) else break
    log.extend(more)
    if log.last_items(more.size + ending.size).contains(ending) { break }
    _ = tasks.sleep(pause)
  }

  log.utf8_lossy()
}

// Returns the rest of the log, which it reads so slowly that a shutdown leaves some for later.
fn stop(process: exec.Child, signal: unix.SignalKind) -> Text {
  if Exec.signal(process, signal, false) is not :done { panic("couldn't signal the server") }
  rest = read_up_to(process, -1, pause: 50ms)
  _ = Exec.wait(process)
  rest
}

// Nobody reads the log until all of the orders have been answered.
fn order_each(verb: Str, reply: Str) {
  orders = addresses_of("acme", requests).map(address => "{verb} {address}\n").join("")
  if exchange([account_line("acme", 0) + orders])[0] != "OK\n{reply.repeat(requests)}" {
    panic("a customer wasn't served while the log was unread")
  }
}

// Reads a change for each request, from the one numbered `first`, and then shuts the server down.
fn read_changes(process: exec.Child, first: Int, interruption: Interruption) -> Text {
  last = first + requests - 1
  if interruption is :nothing { return read_up_to(process, last) + stop(process, :term) }

  var log = read_up_to(process, first + requests / 2)
  _ = tasks.sleep(100ms)
  log.add(stop(process, if interruption is :kill { :kill } else { :term }))
  log.truncate((log.find_last('\n') else -1) + 1)  // A kill may cut a line short.

  restarted = server.start(log: :pipe)
  if not log.contains("change={last}\n") { log.add(read_up_to(restarted, last)) }
  log + stop(restarted, :term)
}

fn expected_lines(action: Str, first: Int) -> List<Text> {
  requester = "acme/{system_name(0)}"
  addresses = addresses_of("acme", requests)
  List.filled_by(requests, i => {
    "info: {action} address=\"{addresses[i]}\" requester=\"{requester}\" change={first + i}"
  })
}

fn check(withdrawal: Withdrawal, interruption: Interruption) {
  server.reset()
  announcing = server.start(log: :pipe)
  order_each("REQUEST", "OK 1\n")
  var log = read_changes(announcing, 0, interruption)

  if withdrawal is :block_lost { server.set_blocks(`{"acme": []}`) }
  withdrawing = server.start(log: :pipe)
  if withdrawal is :released { order_each("RELEASE", "OK 0\n") }
  log.add(read_changes(withdrawing, requests, interruption))

  // Only a crash may repeat a line.
  var lines: List<Text> =
    log.lines().filter(line => line.contains(" address=")).map(line => "{line}")
  if interruption is :kill { lines = Set.of(lines).keys() }
  if lines != expected_lines("announce", 0) + expected_lines("withdraw", requests) {
    panic("the log has {lines.size} of {2 * requests} changes ({withdrawal}, {interruption})")
  }
}

// A log that nobody reads holds up no customer, and doesn't use up the server's memory.
fn check_unread() {
  server.reset()
  process = server.start(log: :pipe, memory: "48M")
  rounds = 4
  for _ in 0..rounds {
    order_each("REQUEST", "OK 1\n")
    order_each("RELEASE", "OK 0\n")
  }

  changes = 2 * rounds * requests
  last = "change={changes - 1}\n"
  log = read_up_to(process, changes - 1)
  if not log.contains("lines weren't written") or not log.contains(last) {
    panic("the log didn't skip ahead, and say so")
  }
}

fn main() {
  for withdrawal in Withdrawal.all {
    for interruption in Interruption.all { check(withdrawal, interruption) }
  }

  check_unread()
}
