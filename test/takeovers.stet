// Runs the built server while a whole quota changes hands, once and then over and over, and while
// there's too little memory for that.
import exec
import io
import net
import settings
import tasks
import ./harness {
  account_line, address, ask, exchange, first_batch, keep_serving_bolt, start_server,
}

const max_requests = 100_000

// `ask` signs in as this system, whose name is as long as a name may be.
const heir: Text = 0.zero_pad(63)

// Has the system "a" request a quota of addresses, from the one numbered `first`, and returns how
// many are granted.
fn request_quota(port: net.Port, customer: Str, first: Int) -> Int {
  lines = List.filled_by(max_requests, i => "REQUEST {address(first + i)} FOR 600\n").join("")
  exchange(port, ["ACCOUNT {customer} a {customer}-token-0123456789\n{lines}"])[0].count("OK 1\n")
}

fn take_over_and_kill(port: net.Port) {
  server = start_server(port)
  if request_quota(port, "acme", 0) != max_requests { panic("the quota wasn't granted") }
  before = ask(port, "acme", "LIST ENDS")
  reply = tasks.cancel_when(() => ask(port, "acme", "TAKEOVER a"), () => keep_serving_bolt(port))
  if reply != "OK {max_requests}\n" { panic("the quota wasn't taken over") }
  if exec.stop(server, :kill, 10s) is not :killed(_) { panic("the server wasn't killed") }

  announcer = net.listen("127.0.0.1", port + 1)
  restarted = start_server(port)
  if first_batch(announcer).count("ANNOUNCE 10.") != max_requests { panic("a route is missing") }
  if ask(port, "acme", "LIST ENDS") != before.replace(" a=", " {heir}=") {
    panic("more changed than the name")
  }

  if ask(port, "acme", "REQUEST 10.0.0.7 FOR 600\nREQUEST 10.9.0.1") != "OK 1\nERR too-many\n" {
    panic("the quota isn't exactly full")
  }

  if exec.stop(restarted, :term, 10s) is not :exited(0) { panic("the server didn't stop cleanly") }
}

fn send_last(socket: net.Conn, lines: Str) -> Text {
  if Net.write(socket, lines) is not :sent { panic("couldn't send") }
  Net.shutdown(socket)
  var replies = List<u8>()
  while socket.next() is some(more) { replies.extend(more) }
  replies.utf8_lossy()
}

// Two of acme's systems take its quota from each other, on many connections at once.
fn flood_with_takeovers(port: net.Port) {
  server = start_server(port)

  // They sign in first, since a busy listener would keep bolt in line behind so many newcomers.
  sockets = List.filled_by(150, i => {
    socket = net.connect("127.0.0.1", port)
    if Net.write(socket, account_line("acme", i % 2)) is not :sent or socket.next() is none {
      panic("couldn't sign in")
    }

    socket
  })

  all_replies = tasks.cancel_when(
    () => tasks.map_index(sockets.size, i => {
      send_last(sockets[i], "TAKEOVER {(1 - i % 2).zero_pad(63)}\n".repeat(2))
    }),
    () => keep_serving_bolt(port),
  )
  for replies in all_replies {
    if replies.count("OK 0\n") + replies.count("OK {max_requests}\n") != 2 {
      panic("a takeover wasn't whole")
    }
  }

  if exec.stop(server, :term, 10s) is not :exited(0) { panic("the server didn't stop cleanly") }
}

const customers: List<Text> = ["a", "b", "c", "d"]

// Each customer fills its quota under a short name, for as long as the memory lasts. The longest
// name for all of those would take more than is left.
fn take_over_in_full_memory(port: net.Port) {
  io.remove_tree("data")
  io.save(
    "blocks.json",
    `{"a": ["10.0.0.0/10"], "b": ["10.64.0.0/10"], "c": ["10.128.0.0/10"], "d": ["10.192.0.0/10"]}`,
  )
  io.save("tokens", customers.map(name => "{name} 0 {name}-token-0123456789\n").join(""))
  server = start_server(port, memory: "64M")
  held = List.filled_by(customers.size, i => request_quota(port, customers[i], i << 22))
  if held[0] < max_requests or held[3] == max_requests {
    panic("the memory didn't fill as planned")
  }

  replies = tasks.map(customers, customer => ask(port, customer, "TAKEOVER a"))
  for i, customer in customers {
    is_taken = replies[i] == "OK {held[i]}\n"
    if not is_taken and replies[i] != "ERR try-later\n" { panic("a takeover wasn't answered") }
    if ask(port, customer, "LIST").count(if is_taken { " {heir}\n" } else { " a\n" }) != held[i] {
      panic("a list doesn't match the takeover's reply")
    }
  }

  if exec.stop(server, :term, 10s) is not :exited(0) { panic("the server didn't stop cleanly") }
}

fn main() {
  port = settings.port("PORT") else panic("PORT isn't set")
  io.save("blocks.json", `{"acme": ["10.0.0.0/8"], "bolt": ["192.0.2.0/24"]}`)
  io.save("tokens", "acme 0 acme-token-0123456789\nbolt 0 bolt-token-0123456789\n")
  take_over_and_kill(port)
  flood_with_takeovers(port)
  take_over_in_full_memory(port)
}
