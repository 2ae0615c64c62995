// Runs the built server while a whole quota of requests ends, and while its memory is really full.
import tasks
import ./rig/announcer
import ./rig/client {
  account_line, exchange, quota, request, request_lines, request_quota, send_as, system_name,
}
import ./rig/load
import ./rig/server { addresses_of }

// Returns a time just after the last end.
fn fill_quota_and_let_it_end() -> MonotonicTime {
  if request_quota("acme", system_name(0), " FOR 600").size != quota
      or send_as("acme", "REQUEST 10.9.0.1 FOR 600") != "ERR too-many\n" {
    panic("the quota wasn't granted exactly")
  }

  renewed = load.request_for("acme", addresses_of("acme", quota), 3s)
  renewed.check_withdrawn(10s)
  renewed.latest
}

fn end_whole_quota() {
  load.with_server(memory: "2G", () => {
    last_end = tasks.cancel_when(fill_quota_and_let_it_end, load.keep_serving_bolt)
    if send_as("acme", "LIST\nREQUEST 10.9.0.1") != "END\nOK 1\n" { panic("a request is left") }
    if Clock.monotonic() > last_end + 10s { panic("the requests took too long to end") }
    if announcer.connection_count() != 1 { panic("the announcer's connection was dropped") }
  })
}

const customers: List<Text> = ["a", "b", "c"]

// Requests that are on their way to the engine count too, or they'd take memory far past its limit.
fn fill_memory_at_once() {
  server.reset()
  process = server.start(memory: "64M")
  (connections_each, lines_each) = (30, 3000)
  texts = List.filled_by(customers.size * connections_each, i => {
    customer = customers[i / connections_each]
    wanted = addresses_of(customer, lines_each, skipped: i * lines_each)
    account_line(customer, 0) + request_lines(wanted)
  })

  for replies in exchange(texts) {
    if replies.count("OK 1\n") + replies.count("ERR try-later\n") != lines_each {
      panic("a connection was stopped as the memory filled")
    }
  }

  server.stop(process)
}

// The requests have no ends until the memory is full, so there's no room for anything about those.
fn renew_in_full_memory() {
  server.reset()
  process = server.start(memory: "80M")
  held = List.filled_by(customers.size, i => request_quota(customers[i], system_name(0)))
  if held[0].size < quota or held[2].size == quota { panic("the memory didn't fill as planned") }

  // The second renewal lets them end.
  for seconds in [600, 2] {
    for i, customer in customers {
      for chunk in held[i].chunks(5000) { request(customer, chunk, " FOR {seconds}") }
    }
  }

  deadline = Clock.monotonic() + 12s
  while customers.any(customer => send_as(customer, "LIST") != "END\n") {
    if Clock.monotonic() > deadline { panic("the requests didn't end in a full memory") }
    _ = tasks.sleep(500ms)
  }

  server.stop(process)
}

fn main() {
  end_whole_quota()
  fill_memory_at_once()
  renew_in_full_memory()
}
