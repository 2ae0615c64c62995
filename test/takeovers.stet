// Runs the built server while a whole quota changes hands, once and then over and over, and while
// there's too little memory for that.
import net
import tasks
import ./harness { account_line, ask, exchange, keep_serving_bolt }
import ./rig/announcer
import ./rig/server { addresses_of }

const max_requests = 100_000

// `ask` signs in as this system, whose name is as long as a name may be.
const heir: Text = 0.zero_pad(63)

// Has the system "a" request a quota of addresses, and returns how many are granted.
fn request_quota(customer: Str) -> Int {
  lines =
    addresses_of(customer, max_requests).map(address => "REQUEST {address} FOR 600\n").join("")
  exchange(["ACCOUNT {customer} a {customer}-token-0123456789\n{lines}"])[0].count("OK 1\n")
}

fn take_over_and_kill() {
  process = server.start()
  if request_quota("acme") != max_requests { panic("the quota wasn't granted") }
  before = ask("acme", "LIST ENDS")
  reply = tasks.cancel_when(() => ask("acme", "TAKEOVER a"), () => keep_serving_bolt())
  if reply != "OK {max_requests}\n" { panic("the quota wasn't taken over") }
  server.kill(process)

  announcer.play_during(() => {
    restarted = server.start()
    if announcer.first_batch().count("ANNOUNCE 10.") != max_requests { panic("a route is missing") }
    if ask("acme", "LIST ENDS") != before.replace(" a=", " {heir}=") {
      panic("more changed than the name")
    }

    if ask("acme", "REQUEST 10.0.0.7 FOR 600\nREQUEST 10.9.0.1") != "OK 1\nERR too-many\n" {
      panic("the quota isn't exactly full")
    }

    server.stop(restarted)
  })
}

fn send_last(socket: net.Conn, lines: Str) -> Text {
  if Net.write(socket, lines) is not :sent { panic("couldn't send") }
  Net.shutdown(socket)
  var replies = List<u8>()
  while socket.next() is some(more) { replies.extend(more) }
  replies.utf8_lossy()
}

// Two of acme's systems take its quota from each other, on many connections at once.
fn flood_with_takeovers() {
  process = server.start()

  // They sign in first, since a busy listener would keep bolt in line behind so many newcomers.
  sockets = List.filled_by(150, i => {
    socket = net.connect("127.0.0.1", server.customer_port())
    if Net.write(socket, account_line("acme", i % 2)) is not :sent or socket.next() is none {
      panic("couldn't sign in")
    }

    socket
  })

  all_replies = tasks.cancel_when(
    () => tasks.map_index(sockets.size, i => {
      send_last(sockets[i], "TAKEOVER {(1 - i % 2).zero_pad(63)}\n".repeat(2))
    }),
    () => keep_serving_bolt(),
  )
  for replies in all_replies {
    if replies.count("OK 0\n") + replies.count("OK {max_requests}\n") != 2 {
      panic("a takeover wasn't whole")
    }
  }

  server.stop(process)
}

const customers: List<Text> = ["a", "b", "c", "d"]

// Each customer fills its quota under a short name, for as long as the memory lasts. The longest
// name for all of those would take more than is left.
fn take_over_in_full_memory() {
  server.reset()
  process = server.start(memory: "64M")
  held = List.filled_by(customers.size, i => request_quota(customers[i]))
  if held[0] < max_requests or held[3] == max_requests {
    panic("the memory didn't fill as planned")
  }

  replies = tasks.map(customers, customer => ask(customer, "TAKEOVER a"))
  for i, customer in customers {
    is_taken = replies[i] == "OK {held[i]}\n"
    if not is_taken and replies[i] != "ERR try-later\n" { panic("a takeover wasn't answered") }
    if ask(customer, "LIST").count(if is_taken { " {heir}\n" } else { " a\n" }) != held[i] {
      panic("a list doesn't match the takeover's reply")
    }
  }

  server.stop(process)
}

fn main() {
  server.reset()
  take_over_and_kill()
  flood_with_takeovers()
  take_over_in_full_memory()
}
