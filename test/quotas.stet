// Runs the built server at its limits, on real sockets and a real disk: a thousand systems share
// one address, a customer fills its quota, and both are still there after a kill.
import ./rig/announcer
import ./rig/client { account_line, connect, exchange, quota, request_lines, send_last }
import ./rig/server { addresses_of }

const max_requesters = 1000
const clients_at_once = 200

fn share_one_address() {
  texts =
    List.filled_by(max_requesters + 1, i => account_line("bolt", i) + "REQUEST 198.51.100.7\n")
  var replies = Set<Text>()
  for chunk in texts.chunks(clients_at_once) { replies.extend(exchange(chunk)) }

  expected = List.filled_by(max_requesters, i => "OK\nOK {i + 1}\n") + ["OK\nERR too-many\n"]
  if replies != Set.of(expected) { panic("the requesters didn't each get their own count") }
}

fn fill_quota() {
  requests = request_lines(addresses_of("acme", quota + 1))
  replies = exchange([account_line("acme", 0) + requests])
  if replies[0] != "OK\n{"OK 1\n".repeat(quota)}ERR too-many\n" {
    panic("the quota wasn't granted exactly")
  }
}

fn lists() -> List<Text> {
  exchange(["acme", "bolt"].map(customer => account_line(customer, 0) + "LIST\n"))
}

// Sends a list, and then an order for each address in the quota, before it reads anything. Each
// line is as long as one with the longest IPv6 address, and CR LF.
fn order_without_reading(list: Str, verb: Str, ending: Str, reply: Str) {
  orders =
    addresses_of("acme", quota).map(address => "{verb} {address.pad_end(45)}{ending}\r\n").join("")
  replies = send_last(connect(), "{account_line("acme", 0)}LIST\n{orders}")
  if replies != list + reply.repeat(quota) { panic("a reply is missing") }
}

fn main() {
  server.reset()
  first = server.start()
  share_one_address()
  fill_quota()
  before = lists()
  if before[0].lines().size != quota + 2 or before[1].count(",") != max_requesters - 1 {
    panic("a list is incomplete")
  }

  server.kill(first)

  announcer.play_during(() => {
    second = server.start()
    if lists() != before { panic("the lists changed in a restart") }

    routes = addresses_of("acme", quota).map(address => "ANNOUNCE {address}\n").join("")
    if announcer.first_batch() != "FULL\n{routes}ANNOUNCE 198.51.100.7\nEND\n" {
      panic("the announcer wasn't sent every route")
    }

    order_without_reading(before[0], "REQUEST", " FOR 2592000", "OK 1\n")
    order_without_reading(before[0], "RELEASE", "", "OK 0\n")
    server.stop(second)
  })
}
