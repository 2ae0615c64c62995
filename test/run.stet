// Runs the built server at its limits, on real sockets and a real disk: a thousand systems share
// one address, a customer fills its quota, and both are still there after a kill.
import exec
import io
import net
import settings
import ./harness { account_line, address, exchange, first_batch, start_server }

const max_requests = 100_000
const max_requesters = 1000
const clients_at_once = 200

fn share_one_address(port: net.Port) {
  texts = List.filled_by(max_requesters + 1, i => account_line("bolt", i) + "REQUEST 192.0.2.7\n")
  var replies = Set<Text>()
  for chunk in texts.chunks(clients_at_once) { replies.extend(exchange(port, chunk)) }

  expected = List.filled_by(max_requesters, i => "OK\nOK {i + 1}\n") + ["OK\nERR too-many\n"]
  if replies != Set.of(expected) { panic("the requesters didn't each get their own count") }
}

fn fill_quota(port: net.Port) {
  requests = List.filled_by(max_requests + 1, i => "REQUEST {address(i)}\n").join("")
  replies = exchange(port, [account_line("acme", 0) + requests])
  if replies[0] != "OK\n{"OK 1\n".repeat(max_requests)}ERR too-many\n" {
    panic("the quota wasn't granted exactly")
  }
}

fn lists(port: net.Port) -> List<Text> {
  exchange(port, ["acme", "bolt"].map(customer => account_line(customer, 0) + "LIST\n"))
}

// Sends a list, and then an order for each address in the quota, before it reads anything. Each
// line is as long as one with the longest IPv6 address, and CR LF.
fn order_without_reading(port: net.Port, list: Str, verb: Str, ending: Str, reply: Str) {
  orders = List.filled_by(max_requests, i => "{verb} {address(i).pad_end(45)}{ending}\r\n").join("")
  socket = net.connect("127.0.0.1", port)
  if Net.write(socket, "{account_line("acme", 0)}LIST\n{orders}") is not :sent {
    panic("the server stopped reading")
  }

  Net.shutdown(socket)
  var replies = List<u8>()
  while socket.next() is some(more) { replies.extend(more) }
  if replies.utf8_lossy() != list + reply.repeat(max_requests) { panic("a reply is missing") }
}

fn main() {
  port = settings.port("PORT") else panic("PORT isn't set")
  io.save("blocks.json", `{"acme": ["10.0.0.0/8"], "bolt": ["192.0.2.0/24"]}`)
  io.save("tokens", "acme 0 acme-token-0123456789\nbolt 0 bolt-token-0123456789\n")

  first = start_server(port)
  share_one_address(port)
  fill_quota(port)
  before = lists(port)
  if before[0].lines().size != max_requests + 2 or before[1].count(",") != max_requesters - 1 {
    panic("a list is incomplete")
  }

  if exec.stop(first, :kill, 10s) is not :killed(_) { panic("the server wasn't killed") }

  announcer = net.listen("127.0.0.1", port + 1)
  second = start_server(port)
  if lists(port) != before { panic("the lists changed in a restart") }

  routes = List.filled_by(max_requests, i => "ANNOUNCE {address(i)}\n").join("")
  if first_batch(announcer) != "FULL\n{routes}ANNOUNCE 192.0.2.7\nEND\n" {
    panic("the announcer wasn't sent every route")
  }

  order_without_reading(port, before[0], "REQUEST", " FOR 2592000", "OK 1\n")
  order_without_reading(port, before[0], "RELEASE", "", "OK 0\n")
  if exec.stop(second, :term, 10s) is not :exited(0) { panic("the server didn't stop cleanly") }
}
