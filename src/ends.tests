// What a customer sees of timed requests.
import runtime
import server/scenarios {
  checkpoint, close, kill, move_clock, send_sigterm, set_disk_fault, start, wait, write_bytes,
  write_file,
}
import ./scenes {
  Stop, account_line, announced, first_asked, list_ends, listing, route_lines, send, send_as,
  start_with_grace, stop_by, with_wide_block,
}

with scenarios

test "LIST ENDS has each system's end, and LIST doesn't" {
  with_wide_block(() => {
    expect list_ends() == "END"
    expect send("ids", "REQUEST 10.0.0.7 FOR 2") == "OK 1"
    expect send("noc", "REQUEST 10.0.0.7") == "OK 2"
    asked = first_asked(list_ends())
    expect send("ids", "LIST") == "10.0.0.7 {asked} ids,noc\nEND"
    expect send("ids", "LIST ENDS") == "10.0.0.7 {asked} ids={asked + 2s},noc=never\nEND"
    expect send_as("bolt", "ids", "LIST ENDS") == "END"
  })
}

test "a duration is from 1 to 2592000, and is checked between the address and the blocks" {
  with_wide_block(() => {
    expect send("ids", "REQUEST 10.0.0.7 FOR 2592000") == "OK 1"
    asked = first_asked(list_ends())
    for word in [
      "0", "2592001", "060", "+5", "-5", "1.5", "5m", "99999999999999999999", "1_0", "٥",
    ] {
      expect send("ids", "REQUEST 10.0.0.7 FOR {word}") == "ERR bad-duration"
    }

    expect send("ids", "REQUEST 10.0.0 FOR 0") == "ERR bad-address"
    expect send("ids", "REQUEST 198.51.100.1 FOR 0") == "ERR bad-duration"
    expect send("ids", "REQUEST 198.51.100.1 FOR 5") == "ERR outside-blocks"
    expect list_ends() == "10.0.0.7 {asked} ids={asked + 720h}\nEND"

    burst = [1, 0, 1].map(seconds => "REQUEST 10.0.0.8 FOR {seconds}").join("\n")
    expect send("ids", burst) == "OK 1\nERR bad-duration\nOK 1"
  })
}

test "a renewal's end counts from the renewal, and survives any kind of stop" {
  with_wide_block(() => {
    expect send("ids", "REQUEST 10.0.0.7 FOR 7200") == "OK 1"
    expect send("noc", "REQUEST 10.0.0.7 FOR 7200") == "OK 2"
    asked = first_asked(list_ends())

    // The new address shows when the server carried out the burst.
    move_clock(1h)
    expect send("ids", "REQUEST 10.0.0.7 FOR 600\nREQUEST 10.0.0.1") == "OK 2\nOK 1"
    expect send("noc", "REQUEST 10.0.0.7") == "OK 2"
    renewed = first_asked(list_ends())
    stop_by(each(Stop.all))

    start([])
    expect list_ends().lines()[1] == "10.0.0.7 {asked} ids={renewed + 600s},noc=never"
  })
}

test "a request ends by itself while nobody is connected, and the log says why" {
  with_wide_block(() => {
    since = checkpoint()
    expect send("ids", "REQUEST 10.0.0.7 FOR 2") == "OK 1"
    for system in ["ids", "noc"] { close(system) }
    wait(1s)
    expect announced() == "ANNOUNCE 10.0.0.7\n"

    wait(2s)
    expect announced() == "WITHDRAW 10.0.0.7\n"
    expect route_lines(since) == [
      `info: announce address="10.0.0.7" requester="acme/ids" change=0`,
      `info: withdraw address="10.0.0.7" requester="acme/ids" change=1 reason="expired"`,
    ]
    expect send_as("acme", "ids", "LIST\nRELEASE 10.0.0.7") == "END\nERR not-held"
  })
}

test "one request's ending leaves the others, and the address's time" {
  with_wide_block(() => {
    expect send("ids", "REQUEST 10.0.0.7 FOR 2") == "OK 1"
    expect send("noc", each("REQUEST 10.0.0.7", "REQUEST 10.0.0.7 FOR 6")) == "OK 2"
    asked = first_asked(list_ends())
    since = checkpoint()
    wait(5s)
    expect send("ids", "LIST") == "10.0.0.7 {asked} noc\nEND"
    expect announced() == "ANNOUNCE 10.0.0.7\n"

    expect send("noc", "RELEASE 10.0.0.7") == "OK 0"
    expect route_lines(since) == [`info: withdraw address="10.0.0.7" requester="acme/noc" change=1`]
  })
}

test "a request that keeps being renewed stays, and counts once" {
  with_wide_block(() => {
    var times = Set<Int>()
    for _ in 0..8 {
      expect send("ids", "REQUEST 10.0.0.7 FOR 3") == "OK 1"
      times.add(first_asked(list_ends()).micros())
      wait(1s)
    }

    expect times.size == 1 and announced() == "ANNOUNCE 10.0.0.7\n"
    expect send("ids", "RELEASE 10.0.0.7") == "OK 0"
  })
}

test "the last end that was given counts, whether it's later, sooner or none" {
  with_wide_block(() => {
    lines = [
      "REQUEST 10.0.0.1 FOR 2\nREQUEST 10.0.0.1",
      "REQUEST 10.0.0.2\nREQUEST 10.0.0.2 FOR 2",
      "REQUEST 10.0.0.3 FOR 600\nREQUEST 10.0.0.3 FOR 2",
      "REQUEST 10.0.0.4 FOR 2\nRELEASE 10.0.0.4\nREQUEST 10.0.0.4",
    ]
    expect send("ids", lines.join("\n")) == "{"OK 1\n".repeat(7)}OK 0\nOK 1"
    asked = first_asked(list_ends())
    wait(5s)
    expect list_ends() == "10.0.0.1 {asked} ids=never\n10.0.0.4 {asked} ids=never\nEND"
  })
}

test "ends follow the clock when it's set" {
  with_wide_block(() => {
    expect send("ids", "REQUEST 10.0.0.7 FOR 2\nREQUEST 10.0.0.8") == "OK 1\nOK 1"
    move_clock(-1h)
    wait(10s)
    expect listing("ids") == ["10.0.0.7 ids", "10.0.0.8 ids"]

    move_clock(1h)
    wait(1s)
    expect listing("ids") == ["10.0.0.8 ids"]
  })
}

test "on a full disk a request stays past its end, and it ends once there's been room for the grace" {
  set_time_limit(120s)
  with_wide_block(() => {
    expect send("ids", "REQUEST 10.0.0.7 FOR 2") == "OK 1"
    expect announced() == "ANNOUNCE 10.0.0.7\n"
    set_disk_fault(:full)
    since = checkpoint()
    wait(20s)
    expect listing("ids") == ["10.0.0.7 ids"] and announced() == "" and route_lines(since) == []

    set_disk_fault(:ok)
    grace_end = Clock.monotonic() + 60s
    for left in [40s, 20s, 500ms] {
      wait(grace_end - left - Clock.monotonic())
      expect listing("ids") == ["10.0.0.7 ids"] and announced() == ""
    }

    wait(2s)
    expect listing("ids") == [] and announced() == "WITHDRAW 10.0.0.7\n"
  })
}

test "no request ends while a shutdown waits for a client" {
  with_wide_block(() => {
    expect send("ids", "REQUEST 10.0.0.7 FOR 2") == "OK 1"

    // Its replies go unread, so the shutdown takes as long as it may.
    _ = write_bytes("noc", "LIST\n".repeat(2000), 0s)
    wait(100ms)
    since = checkpoint()
    send_sigterm()
    expect checkpoint().at - since.at > 3000 and route_lines(since) == []
  })
}

// The last number of each address that's held.
fn held() -> Text {
  lines = send_as("acme", "auditor", "LIST").trim_suffix("END")
  lines.lines().map(line => line.cut(' ').0.trim_prefix("10.0.0.")).join(" ")
}

test "after a restart, the requests from before it get the grace, and later ones don't" {
  with_wide_block(() => {
    expect send("ids", "REQUEST 10.0.0.1 FOR 2\nREQUEST 10.0.0.2 FOR 2\nREQUEST 10.0.0.3 FOR 600")
      == "OK 1\nOK 1\nOK 1"
    before = list_ends()
    if each(true, false) { kill() } else { send_sigterm() }
    close("announcer")
    wait(3s)
    start_with_grace(6)
    expect announced() == "FULL\nANNOUNCE 10.0.0.1\nANNOUNCE 10.0.0.2\nANNOUNCE 10.0.0.3\n"
    expect list_ends() == before
    expect send_as("acme", "ids", "REQUEST 10.0.0.2 FOR 600\nREQUEST 10.0.0.4 FOR 1")
      == "OK 1\nOK 1"

    wait(4s)
    expect held() == "1 2 3"
    wait(3s)
    expect held() == "2 3"
  })
}

test "each start gives 60 s afresh, whatever the clock does, and even on a full disk" {
  set_time_limit(120s)
  with_wide_block(() => {
    expect send("ids", "REQUEST 10.0.0.1 FOR 2") == "OK 1"
    kill()
    start([])
    wait(50s)
    kill()
    move_clock(-1h)
    set_disk_fault(:full)
    start([])
    wait(1s)
    set_disk_fault(:ok)

    move_clock(2h)
    wait(57s)
    expect held() == "1"
    wait(3s)
    expect held() == ""
  })
}

test "the grace doesn't delay a release, a renewal's end or the loss of a block" {
  with_wide_block(() => {
    for host in 1..=4 { expect send("ids", "REQUEST 10.0.0.{host} FOR 2") == "OK 1" }
    kill()
    write_file("blocks.json", `{"acme": ["10.0.0.0/30"]}`)
    start([])
    expect send_as("acme", "ids", "RELEASE 10.0.0.1\nREQUEST 10.0.0.2 FOR 1") == "OK 0\nOK 1"
    wait(3s)
    expect held() == "3"
  })
}

test "without its token a customer keeps its requests, and the timed ones end after the grace" {
  with_wide_block(() => {
    expect send("ids", "REQUEST 10.0.0.1\nREQUEST 10.0.0.2 FOR 2") == "OK 1\nOK 1"
    send_sigterm()
    close("announcer")
    write_file("tokens", "bolt 0 bolt-token-0123456789\n")
    since = checkpoint()
    start_with_grace(5)
    started = Clock.monotonic()
    expect send("late", account_line("acme", "ids")) == "ERR denied"
    expect announced() == "FULL\nANNOUNCE 10.0.0.1\nANNOUNCE 10.0.0.2\n"

    wait(started + 4s - Clock.monotonic())
    expect announced() == ""
    wait(started + 7s - Clock.monotonic())
    expect announced() == "WITHDRAW 10.0.0.2\n"
    expect route_lines(since)
      == [`info: withdraw address="10.0.0.2" requester="acme/ids" change=2 reason="expired"`]
  })
}

test "with no grace, a request ends at the start only if its end has passed" {
  with_wide_block(() => {
    expect send("ids", "REQUEST 10.0.0.1 FOR 2\nREQUEST 10.0.0.2 FOR 6") == "OK 1\nOK 1"
    kill()
    wait(3s)
    start_with_grace(0)
    wait(1s)
    expect held() == "2"
  })
}

test "when memory is short, renewals and endings go on, in order with what's put off" {
  with_wide_block(() => {
    expect send("ids", "REQUEST 10.0.0.1 FOR 2\nREQUEST 10.0.0.2 FOR 2") == "OK 1\nOK 1"
    expect send("ids", "REQUEST 10.0.0.3\nREQUEST 10.0.0.4") == "OK 1\nOK 1"

    runtime.simulate_memory_shortage(true)
    expect send("ids", "REQUEST 10.0.0.1 FOR 600\nREQUEST 10.0.0.2\nREQUEST 10.0.0.3 FOR 1")
      == "OK 1\nOK 1\nOK 1"
    expect send("ids", "REQUEST 10.0.0.4 FOR 9\nRELEASE 10.0.0.4\nREQUEST 10.0.0.4 FOR 9")
      == "OK 1\nOK 0\nERR try-later"
    expect send("noc", "REQUEST 10.0.0.1 FOR 600") == "ERR try-later"
    wait(3s)
    expect held() == "1 2"

    // The saved commands give the same result when they're replayed with memory to spare.
    before = list_ends()
    kill()
    runtime.simulate_memory_shortage(false)
    start([])
    expect list_ends() == before
  })
}

test "a request that a sweep has passed over still ends, in that run or a later one" {
  with_wide_block(() => {
    expect send("ids", "REQUEST 10.0.0.1 FOR 1\nREQUEST 10.0.0.2 FOR 6") == "OK 1\nOK 1"
    wait(3s)
    if each(true, false) {
      kill()
      start_with_grace(0)
    }

    expect held() == "2"
    wait(4s)
    expect held() == ""
  })
}
