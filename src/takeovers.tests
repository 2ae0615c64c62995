// What a customer sees of takeovers.
import runtime
import server/scenarios { checkpoint, close, kill, set_disk_fault, start, wait, write_bytes }
import ./scenes {
  Stop, account_line, announced, first_asked, list_ends, listing, route_lines, send, send_as,
  sign_in, start_with_grace, stop_by, with_wide_block,
}

with scenarios

// acme's ids, ids2 and noc have signed in.
fn with_three_systems(scene: fn()) {
  with_wide_block(() => {
    sign_in("acme", "ids2")
    scene()
  })
}

test "a takeover changes just the requester's name, which the log then uses" {
  with_three_systems(() => {
    since = checkpoint()
    expect send("ids", "REQUEST 10.0.0.1\nREQUEST 10.0.0.2 FOR 600") == "OK 1\nOK 1"
    before = list_ends()
    expect send("ids2", "TAKEOVER ids") == "OK 2"
    expect list_ends() == before.replace("ids=", "ids2=")
    expect announced() == "ANNOUNCE 10.0.0.1\nANNOUNCE 10.0.0.2\n"

    expect send("ids2", "TAKEOVER ids") == "OK 0"
    expect send("ids", "RELEASE 10.0.0.1") == "ERR not-held"
    expect send("ids2", "RELEASE 10.0.0.1") == "OK 0"
    expect route_lines(since) == [
      `info: announce address="10.0.0.1" requester="acme/ids" change=0`,
      `info: announce address="10.0.0.2" requester="acme/ids" change=1`,
      `info: withdraw address="10.0.0.1" requester="acme/ids2" change=2`,
    ]
  })
}

test "a request that's taken over keeps its place, and the named system may ask again" {
  with_three_systems(() => {
    expect send("ids", "REQUEST 10.0.0.7") == "OK 1"
    expect send("noc", "REQUEST 10.0.0.7") == "OK 2"
    expect send("ids2", "REQUEST 10.0.0.8") == "OK 1"
    times = send("ids", "LIST").lines()[..2].map(line => first_asked(line))

    expect send("ids2", "TAKEOVER ids") == "OK 1"
    expect send("ids", "LIST") == "10.0.0.7 {times[0]} ids2,noc\n10.0.0.8 {times[1]} ids2\nEND"
    expect send("ids", "REQUEST 10.0.0.7") == "OK 3"
    expect listing("ids") == ["10.0.0.7 ids2,noc,ids", "10.0.0.8 ids2"]
  })
}

test "a takeover takes its turn in a burst, and isn't a renewal" {
  with_three_systems(() => {
    expect send("ids", "REQUEST 10.0.0.1 FOR 3\nREQUEST 10.0.0.2 FOR 3") == "OK 1\nOK 1"
    close("ids")
    since = checkpoint()
    expect send("ids2", "RELEASE 10.0.0.1\nTAKEOVER ids\nREQUEST 10.0.0.2 FOR 600")
      == "ERR not-held\nOK 2\nOK 1"

    wait(6s)
    expect listing("ids2") == ["10.0.0.2 ids2"]
    expect route_lines(since)
      == [`info: withdraw address="10.0.0.1" requester="acme/ids2" change=2 reason="expired"`]
  })
}

test "a takeover leaves another customer's system of the same name alone" {
  with_three_systems(() => {
    expect send_as("bolt", "ids", "REQUEST 198.51.100.1") == "OK 1"
    expect send("ids", "REQUEST 10.0.0.1") == "OK 1"
    before = send_as("bolt", "ids", "LIST")
    expect send("ids2", "TAKEOVER ids") == "OK 1"
    expect send_as("bolt", "ids", "LIST") == before and before.ends_with(" ids\nEND")
  })
}

test "a takeover has to name one other system" {
  with_three_systems(() => {
    expect send("ids", "REQUEST 10.0.0.1") == "OK 1"
    for word in ["ids2", "acme/ids", "s".repeat(64), "ids,noc", "ïds"] {
      expect send("ids2", "TAKEOVER {word}") == "ERR bad-system"
    }

    for word in ["IDS", "nobody", "s".repeat(63)] {
      expect send("ids2", "TAKEOVER {word}") == "OK 0"
    }

    for i, line in ["TAKEOVER", "TAKEOVER ids noc", "takeover ids"] {
      reply = write_bytes("bad-{i}", "{account_line("acme", "ids2")}\n{line}\nTAKEOVER ids\n", 1s)
      expect reply.bytes() == "OK\nERR bad-line\n" and reply.is_closed()
    }

    expect send("stranger", "TAKEOVER ids") == "ERR sign-in-first"
    expect listing("ids") == ["10.0.0.1 ids"]
  })
}

test "a request that's taken over keeps its grace" {
  with_three_systems(() => {
    expect send("ids", "REQUEST 10.0.0.1 FOR 1") == "OK 1"
    before = list_ends()
    kill()
    wait(2s)
    start_with_grace(5)
    expect send_as("acme", "ids2", "TAKEOVER ids") == "OK 1"

    wait(4s)
    expect list_ends() == before.replace("ids=", "ids2=")
    wait(4s)
    expect list_ends() == "END"
  })
}

test "where both systems hold an address, the later end counts, and one release undoes it" {
  with_three_systems(() => {
    (longer, shorter) = each(("ids", "ids2"), ("ids2", "ids"))
    expect send(longer, "REQUEST 10.0.0.1\nREQUEST 10.0.0.2 FOR 8") == "OK 1\nOK 1"
    before = list_ends()
    expect send(shorter, "REQUEST 10.0.0.1 FOR 2\nREQUEST 10.0.0.2 FOR 2") == "OK 2\nOK 2"
    expect send("ids2", "TAKEOVER ids") == "OK 2"

    wait(5s)
    expect list_ends() == before.replace("ids=", "ids2=")
    wait(4s)
    expect listing("ids2") == ["10.0.0.1 ids2"]
    expect send("ids2", "RELEASE 10.0.0.1") == "OK 0"
  })
}

test "where both systems hold an address, either one's grace counts, even if its end is sooner" {
  with_three_systems(() => {
    (earlier, later) = each(("ids", "ids2"), ("ids2", "ids"))
    expect send(earlier, "REQUEST 10.0.0.1 FOR 1\nREQUEST 10.0.0.2 FOR 1") == "OK 1\nOK 1"
    kill()
    start_with_grace(6)
    expect send_as("acme", later, "REQUEST 10.0.0.1 FOR 2\nREQUEST 10.0.0.2 FOR 10") == "OK 2\nOK 2"
    expect send_as("acme", "ids2", "TAKEOVER ids") == "OK 2"

    sign_in("acme", "auditor")
    wait(4s)
    expect listing("auditor") == ["10.0.0.1 ids2", "10.0.0.2 ids2"]
    wait(3s)
    expect listing("auditor") == ["10.0.0.2 ids2"]
    wait(4s)
    expect listing("auditor") == []
  })
}

test "a confirmed takeover survives any kind of stop" {
  with_three_systems(() => {
    expect send("ids", "REQUEST 10.0.0.1\nREQUEST 10.0.0.2 FOR 600") == "OK 1\nOK 1"
    before = list_ends()
    expect send("ids2", "REQUEST 10.0.0.2 FOR 60\nTAKEOVER ids") == "OK 2\nOK 2"
    stop_by(each(Stop.all))

    start([])
    expect list_ends() == before.replace("ids=", "ids2=")
  })
}

test "on a full disk a takeover is put off, and changes nothing" {
  with_three_systems(() => {
    expect send("ids", "REQUEST 10.0.0.1\nREQUEST 10.0.0.2") == "OK 1\nOK 1"
    wait(1s)
    set_disk_fault(:full)
    for (system, reply) in [("ids", "try-later"), ("nobody", "try-later"), ("ids2", "bad-system")] {
      expect send("ids2", "TAKEOVER {system}") == "ERR {reply}"
    }

    expect listing("ids2") == ["10.0.0.1 ids", "10.0.0.2 ids"]
    set_disk_fault(:ok)
    wait(10s)
    expect send("ids2", "TAKEOVER ids") == "OK 2"
  })
}

test "a takeover that the disk hasn't confirmed isn't reported as done or as undone" {
  with_three_systems(() => {
    expect send("ids", "REQUEST 10.0.0.1") == "OK 1"
    wait(1s)
    set_disk_fault(:error)
    expect write_bytes("ids2", "TAKEOVER ids\n", 2m).bytes() == "ERR unconfirmed\n"
  })
}

test "when memory is short a takeover is put off, and changes nothing" {
  with_three_systems(() => {
    expect send("ids", "REQUEST 10.0.0.1") == "OK 1"
    runtime.simulate_memory_shortage(true)
    expect send("ids2", "TAKEOVER ids\nTAKEOVER ids2") == "ERR try-later\nERR bad-system"
    expect listing("ids2") == ["10.0.0.1 ids"]

    runtime.simulate_memory_shortage(false)
    expect send("ids2", "TAKEOVER ids") == "OK 1"
  })
}
