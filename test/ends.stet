// Runs the built server while a whole quota of requests ends, and while its memory is really full.
import exec
import io
import net
import settings
import tasks
import ./harness { account_line, address, ask, exchange, keep_serving_bolt, start_server }

const max_requests = 100_000

// Requests a quota of addresses, from the one numbered `first`, and returns those that are granted.
fn request_quota(port: net.Port, customer: Str, first: Int, ending: Str = "") -> List<Text> {
  wanted = List.filled_by(max_requests, i => address(first + i))
  replies = ask(port, customer, wanted.map(text => "REQUEST {text}{ending}").join("\n"))
  var granted = List<Text>()
  for i, reply in replies.lines() {
    if reply == "OK 1" { granted.push(wanted[i]) }
  }

  granted
}

// Plays the announcer until it has had some of acme's routes, and has then lost them all.
fn announce_until_withdrawn(announcer: net.Conn) {
  :ok(server) = announcer.next_client() else panic("the server didn't connect")
  var routes = Set<Text>(), has_had_routes = false
  while not has_had_routes or not routes.is_empty() {
    var batch = List<u8>()
    while not batch.ends_with("END\n") { batch.extend(server.next() else panic("no whole batch")) }
    for line in batch.utf8_lossy().lines() {
      match line.words().list() {
        ["FULL"] => routes.clear()
        ["ANNOUNCE", route] if route.starts_with("10.") => routes.add(route)
        ["WITHDRAW", route] => routes.swap_remove(route)
        else => {}
      }
    }

    if not routes.is_empty() { has_had_routes = true }
    if Net.write(server, "OK\n") is not :sent { panic("couldn't confirm a batch") }
  }
}

// Returns a time just after the last end.
fn fill_quota_and_shorten(port: net.Port) -> MonotonicTime {
  if request_quota(port, "acme", 0, " FOR 600").size != max_requests
      or ask(port, "acme", "REQUEST 10.9.0.1 FOR 600") != "ERR too-many\n" {
    panic("the quota wasn't granted exactly")
  }

  if request_quota(port, "acme", 0, " FOR 3").size != max_requests { panic("a renewal failed") }
  Clock.monotonic() + 3s
}

fn end_whole_quota(port: net.Port) {
  io.save("blocks.json", `{"acme": ["10.0.0.0/8"], "bolt": ["192.0.2.0/24"]}`)
  io.save("tokens", "acme 0 acme-token-0123456789\nbolt 0 bolt-token-0123456789\n")
  announcer = net.listen("127.0.0.1", port + 1)
  server = start_server(port)
  (last_end, _) = tasks.cancel_when(
    () => tasks.all(() => fill_quota_and_shorten(port), () => announce_until_withdrawn(announcer)),
    () => keep_serving_bolt(port),
  )

  if ask(port, "acme", "LIST\nREQUEST 10.9.0.1") != "END\nOK 1\n" { panic("a request is left") }
  if Clock.monotonic() > last_end + 10s { panic("the requests took too long to end") }
  if exec.stop(server, :term, 10s) is not :exited(0) { panic("the server didn't stop cleanly") }
}

const customers: List<Text> = ["a", "b", "c"]

// Each of those customers has 2^22 addresses.
fn start_empty(port: net.Port, memory: Literal) -> exec.Child {
  io.remove_tree("data")
  io.save("blocks.json", `{"a": ["10.0.0.0/10"], "b": ["10.64.0.0/10"], "c": ["10.128.0.0/10"]}`)
  io.save("tokens", customers.map(name => "{name} 0 {name}-token-0123456789\n").join(""))
  start_server(port, memory: memory)
}

// Requests that are on their way to the engine count too, or they'd take memory far past its limit.
fn fill_memory_at_once(port: net.Port) {
  server = start_empty(port, memory: "64M")
  (connections_each, lines_each) = (30, 3000)
  texts = List.filled_by(customers.size * connections_each, i => {
    first = ((i / connections_each) << 22) + i * lines_each
    lines = List.filled_by(lines_each, n => "REQUEST {address(first + n)}\n")
    account_line(customers[i / connections_each], 0) + lines.join("")
  })

  for replies in exchange(port, texts) {
    if replies.count("OK 1\n") + replies.count("ERR try-later\n") != lines_each {
      panic("a connection was stopped as the memory filled")
    }
  }

  if exec.stop(server, :term, 10s) is not :exited(0) { panic("the server didn't stop cleanly") }
}

// The requests have no ends until the memory is full, so there's no room for anything about those.
fn renew_in_full_memory(port: net.Port) {
  server = start_empty(port, memory: "80M")
  held = List.filled_by(customers.size, i => request_quota(port, customers[i], i << 22))
  if held[0].size < max_requests or held[2].size == max_requests {
    panic("the memory didn't fill as planned")
  }

  // The second renewal lets them end.
  for seconds in [600, 2] {
    for i, customer in customers {
      for chunk in held[i].chunks(5000) {
        renewals = chunk.map(text => "REQUEST {text} FOR {seconds}").join("\n")
        if ask(port, customer, renewals) != "OK 1\n".repeat(chunk.size) {
          panic("a renewal failed")
        }
      }
    }
  }

  deadline = Clock.monotonic() + 12s
  while customers.any(customer => ask(port, customer, "LIST") != "END\n") {
    if Clock.monotonic() > deadline { panic("the requests didn't end in a full memory") }
    _ = tasks.sleep(500ms)
  }

  if exec.stop(server, :term, 10s) is not :exited(0) { panic("the server didn't stop cleanly") }
}

fn main() {
  port = settings.port("PORT") else panic("PORT isn't set")
  end_whole_quota(port)
  fill_memory_at_once(port)
  renew_in_full_memory(port)
}
