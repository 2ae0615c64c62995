// Several clients at once, and failures at every step, checked against a model of the spec.
import concurrency_check { Call, Timing }
import tasks
import server/scenarios {
  checkpoint, listen_at, move_clock, power_loss, send_sigterm, set_disk_fault, start, wait,
  write_bytes_until, write_file,
}
import ./scenes {
  account_line, announcer_port, listing, route_lines, send_as, settled_routes, sign_in,
  start_with_grace, with_server,
}

with scenarios

// The last one is outside the customer's blocks.
table Target | address: Str {
  first      | "192.0.2.1"
  second     | "192.0.2.2"
  foreign    | "198.51.100.1"
}

type System = ids | noc | waf

type Action = request(Target) | release(Target) | takeover(System) | list
data Step { system: Text, action: Action }

// Which system holds which address, in the order in which they asked.
data Model { requests: List<(Target, Text)> = [] }

fn Model.holders(self, target: Target) -> List<Text> {
  @requests.filter(request => request.0 == target).map(request => request.1)
}

// Takes the step, and returns the reply that the spec calls for.
fn Model.apply(edit self, step: Step) -> Text {
  match step.action {
    :request(:foreign) | :release(:foreign) => "ERR outside-blocks"
    :request(target) => {
      _ = @requests.push_unique((target, step.system))
      "OK {@holders(target).size}"
    }
    :release(target) => {
      if not @requests.has((target, step.system)) { return "ERR not-held" }
      @requests.retain(request => request != (target, step.system))
      "OK {@holders(target).size}"
    }
    :takeover(named) if named.name == step.system => "ERR bad-system"
    :takeover(named) => {
      count = @requests.count(request => request.1 == named.name)
      var renamed = List<(Target, Text)>()
      for (target, system) in @requests {
        _ = renamed.push_unique((target, if system == named.name { step.system } else { system }))
      }

      @requests = renamed
      "OK {count}"
    }
    :list => {
      held = Target.all.filter(target => not @holders(target).is_empty())
      held.map(target => "{target.address} {@holders(target).join(",")}").join("; ")
    }
  }
}

// Returns the first line of the reply, or none if there wasn't one.
fn ask(connection: Str, line: Str) -> Text? {
  reply = write_bytes_until(connection, "{line}\n", 10s, reply => reply.bytes().ends_with("\n"))
  try reply.bytes().utf8_lossy().strip_suffix("\n")
}

fn perform(connection: Str, action: Action) -> Text? {
  match action {
    :request(target) => ask(connection, "REQUEST {target.address}")
    :release(target) => ask(connection, "RELEASE {target.address}")
    :takeover(named) => ask(connection, "TAKEOVER {named.name}")
    :list => listing(connection).join("; ")
  }
}

fn is_explained(calls: [Call<Step, Text>]) -> Bool {
  violation = concurrency_check.find_violation(Model {}, calls, (model, call) => {
    model.apply(call.request) == call.result
  })

  violation is none
}

// Lists on a new connection, as the last call of a history.
fn final_list() -> Call<Step, Text> {
  sign_in("acme", "auditor")
  step = Step { system: "auditor", action: :list }
  concurrency_check.call_or_unknown(step, Timing {}, _ => perform("auditor", :list))
}

fn listed_addresses() -> List<Text> { listing("auditor").map(line => line.cut(' ').0) }

// Two of the connections are the same requester.
const systems: List<Text> = ["ids", "noc", "waf", "ids"]

test "concurrent requests, releases and takeovers match one order, and so do the routes" (
  scripts: [[Action; 3]; 4],
) {
  set_time_limit(120s)
  with_server(() => {
    listen_at("announcer", announcer_port)
    for i, system in systems {
      expect ask("client-{i}", account_line("acme", system)) == "OK"
    }

    (histories, routes) = tasks.all(
      () => tasks.map_index(systems.size, i => scripts[i].map(action => {
        step = Step { system: systems[i], action }
        pace = Timing { gaps: [0s, 1ms, 5ms] }
        concurrency_check.call_or_unknown(step, pace, _ => perform("client-{i}", action))
      })),
      settled_routes,
    )

    calls = concurrency_check.merge(histories) + [final_list()]
    expect calls.all(call => call.result is not none)
    expect is_explained(calls)
    expect routes == listed_addresses()
  })
}

// The call has no result if the server didn't say whether the step was taken.
fn record(system: Str, action: Action) -> Call<Step, Text> {
  concurrency_check.call_or_unknown(Step { system, action }, Timing {}, _ => {
    reply = try perform(system, action)
    if reply == "ERR unconfirmed" { none } else { some(reply) }
  })
}

test "whatever fails, confirmed changes are kept, and the announcer ends up with the right routes" {
  set_time_limit(120s)
  with_server(() => {
    sign_in("acme", "ids")
    sign_in("acme", "noc")
    before = record("ids", :request(:first))
    (release, request) = simulate(
      () => tasks.all(() => record("ids", :release(:first)), () => record("noc", :request(:second)))
    )

    if each(true, false) {
      power_loss()
      start([])
    }

    // A step that was put off mustn't have been taken, so the model doesn't see it.
    calls = concurrency_check.merge([[before, release], [request, final_list()]])
    expect is_explained(calls.filter(call => call.result != "ERR try-later"))

    listen_at("announcer", announcer_port)
    expect settled_routes() == listed_addresses()
  })
}

test "whatever fails, a takeover happens whole or not at all, and changes no route" {
  set_time_limit(120s)
  with_server(() => {
    addresses = List.filled_by(600, i => "2001:db8:a::{(i + 1).hex(1)}")
    _ = send_as("acme", "ids", addresses.map(address => "REQUEST {address}").join("\n"))
    sign_in("acme", "noc")
    expect ask("noc", "REQUEST {addresses[0]}") == "OK 2"
    before = listing("noc")
    wait(1s)

    since = checkpoint()
    reply = simulate(() => ask("noc", "TAKEOVER ids"))
    if each(true, false) {
      power_loss()
      start([])
    }

    sign_in("acme", "auditor")
    (left, whole) = (listing("auditor"), addresses.map(address => "{address} noc"))
    match reply {
      some("OK 600") => expect left == whole
      some("ERR try-later") => expect left == before
      some("ERR unconfirmed") | none => expect left == whole or left == before
      else => panic("not a takeover's reply")
    }

    listen_at("announcer", announcer_port)
    expect settled_routes() == addresses.sorted() and route_lines(since) == []
  })
}

test "whatever fails during a change of blocks, just the lost address is withdrawn" {
  set_time_limit(120s)
  with_server(() => {
    expect send_as("acme", "ids", "REQUEST 192.0.2.1\nREQUEST 192.0.2.200") == "OK 1\nOK 1"
    send_sigterm()
    write_file("blocks.json", `{"acme": ["192.0.2.0/25"], "bolt": ["192.0.2.128/25"]}`)
    since = checkpoint()
    simulate(() => {
      start([])
      wait(1s)
    })

    wait(2s)
    sign_in("acme", "auditor")
    expect listing("auditor") == ["192.0.2.1 ids"]
    expect send_as("bolt", "edge", "LIST") == "END"
    listen_at("announcer", announcer_port)
    expect settled_routes() == ["192.0.2.1"]

    var lines = route_lines(since)
    lines.dedup()  // A crash just after a line is written repeats it.
    expect lines == [`info: withdraw address="192.0.2.200" requester="acme/ids" change=2`]
  })
}

// The slow disk keeps the server between finding the requests and ending them for a while.
test "renewals that race with their ends either come in time or ask afresh" (delays: [u8; 3]) {
  set_time_limit(120s)
  with_server(() => {
    for system in systems[..3] {
      sign_in("acme", system)
      expect ask(system, "REQUEST 192.0.2.1 FOR 2") is not none
    }

    set_disk_fault(:slow(300ms))
    wait(1s)
    replies = tasks.map_index(3, i => {
      _ = tasks.sleep(5ms * Int(delays[i]))
      ask(systems[i], "REQUEST 192.0.2.1 FOR 600")
    })

    expect replies.all(reply => reply is some(line) and line.starts_with("OK "))
    wait(5s)
    expect ask("ids", "RELEASE 192.0.2.1") == "OK 2"
    expect ask("noc", "RELEASE 192.0.2.1") == "OK 1"
    expect ask("waf", "RELEASE 192.0.2.1") == "OK 0"
  })
}

test "whatever fails as requests end, a confirmed renewal is kept, and the rest do end" {
  set_time_limit(120s)
  with_server(() => {
    start_with_grace(0)
    sign_in("acme", "ids")
    expect send_as("acme", "noc", "REQUEST 192.0.2.1") == "OK 1"
    lines = [1, 2, 3].map(host => "REQUEST 192.0.2.{host} FOR 60")
    expect send_as("acme", "ids", lines.join("\n")) == "OK 2\nOK 1\nOK 1"

    since = checkpoint()
    move_clock(60s)
    reply = simulate(() => {
      answer = ask("ids", "REQUEST 192.0.2.3 FOR 3600")
      wait(1s)
      answer
    })

    if each(true, false) {
      power_loss()
      start_with_grace(0)
    }

    wait(2s)
    sign_in("acme", "auditor")
    left = listing("auditor")
    is_renewed = reply == "OK 1" or (reply != "ERR try-later" and left.size == 2)
    expect left == if is_renewed { ["192.0.2.1 noc", "192.0.2.3 ids"] } else { ["192.0.2.1 noc"] }

    listen_at("announcer", announcer_port)
    expect settled_routes() == listed_addresses()
    expect route_lines(since)
      .has(`info: withdraw address="192.0.2.2" requester="acme/ids" change=3 reason="expired"`)
  })
}

// The slow disk puts a takeover between each search for the request and the command to end it.
test "a request ends in time while it keeps changing hands" {
  set_time_limit(120s)
  with_server(() => {
    heirs = 60
    for i in 0..=heirs { expect ask("s{i}", account_line("acme", "s{i}")) == "OK" }
    expect ask("s0", "REQUEST 192.0.2.1 FOR 1") == "OK 1"
    since = checkpoint()
    set_disk_fault(:slow(60ms))
    replies = tasks.map_index(heirs, i => {
      _ = tasks.sleep(50ms * i)
      ask("s{i + 1}", "TAKEOVER s{i}")
    })

    // The last takeover comes 2 s after the end.
    taken = replies.count(reply => reply == "OK 1")
    expect 0 < taken < heirs and replies[taken..].all(reply => reply == "OK 0")
    expect route_lines(since).last()
      == "info: withdraw address=\"192.0.2.1\" requester=\"acme/s{taken}\" change=1 reason=\"expired\""
  })
}
