// The grace that timed requests get after a spell in which they couldn't be renewed.
import runtime
import tasks
import server/scenarios { checkpoint, close, set_disk_fault, wait, write_bytes }
import ./scenes {
  first_asked, listing, route_lines, send, send_as, sign_in, start_with_grace, with_server,
  with_wide_block,
}

with scenarios

// The start's own grace is over, and bolt's ids has signed in.
fn with_grace(seconds: Int, scene: fn()) {
  with_server(() => {
    start_with_grace(seconds)
    wait(Duration.from_seconds(seconds + 1))
    sign_in("bolt", "ids")
    scene()
  })
}

fn renew_each_second(times: Int, reply: Str) {
  for _ in 0..times {
    next = Clock.monotonic() + 1s
    expect send("ids", "REQUEST 198.51.100.1 FOR 3") == reply
    wait(next - Clock.monotonic())
  }
}

test "after a full disk, a request that's renewed stays, and one that isn't gets the grace" {
  with_grace(5, () => {
    expect send("ids", "REQUEST 198.51.100.1 FOR 3\nREQUEST 198.51.100.2 FOR 3") == "OK 1\nOK 1"
    before = send("ids", "LIST ENDS")
    since = checkpoint()
    set_disk_fault(:full)
    renew_each_second(6, "ERR try-later")
    set_disk_fault(:ok)
    wait(1s)
    renew_each_second(3, "OK 1")
    expect send("ids", "LIST ENDS").lines()[1] == before.lines()[1]

    renew_each_second(4, "OK 1")
    expect first_asked(send("ids", "LIST")) == first_asked(before)
    expect route_lines(since)
      == [`info: withdraw address="198.51.100.2" requester="bolt/ids" change=2 reason="expired"`]
  })
}

// Sends the line on a full disk, which then has room again.
fn put_off(line: Str) {
  set_disk_fault(:full)
  expect send("ids", line) == "ERR try-later"
  set_disk_fault(:ok)
}

test "with no grace, a request that's overdue ends once there's room" {
  with_grace(0, () => {
    renew_each_second(1, "OK 1")
    set_disk_fault(:full)
    renew_each_second(6, "ERR try-later")
    set_disk_fault(:ok)
    wait(2s)
    expect listing("ids") == []
  })
}

test "the grace goes with a takeover, but doesn't cover a later request, a renewal or a release" {
  set_time_limit(120s)
  with_grace(60, () => {
    for host in [1, 2, 4] {
      expect send("ids", "REQUEST 198.51.100.{host} FOR 3") == "OK 1"
    }

    put_off("REQUEST 198.51.100.1")
    wait(3s)
    expect send("ids", "REQUEST 198.51.100.3 FOR 1\nREQUEST 198.51.100.1 FOR 1") == "OK 1\nOK 1"
    expect send("ids", "RELEASE 198.51.100.4") == "OK 0"
    expect send_as("bolt", "ids2", "REQUEST 198.51.100.2 FOR 1\nTAKEOVER ids") == "OK 2\nOK 3"
    wait(2s)
    expect listing("ids") == ["198.51.100.2 ids2"]
  })
}

test "each spell gives the grace afresh, to every customer" {
  with_grace(5, () => {
    sign_in("acme", "noc")
    expect send("noc", "REQUEST 192.0.2.7 FOR 3") == "OK 1"
    expect send("ids", "REQUEST 198.51.100.1 FOR 600") == "OK 1"
    for _ in 0..3 {
      put_off("REQUEST 198.51.100.1 FOR 600")
      wait(4500ms)
      expect listing("noc") == ["192.0.2.7 noc"]
    }

    wait(2s)
    expect listing("noc") == [] and listing("ids") == ["198.51.100.1 ids"]
  })
}

test "a full disk gives no grace unless it puts off a renewal or an ending" {
  with_grace(10, () => {
    // The end that's replaced passes while the disk is full.
    expect send("ids", "REQUEST 198.51.100.1 FOR 2\nREQUEST 198.51.100.1 FOR 6") == "OK 1\nOK 1"
    set_disk_fault(:full)
    for line in [
      "REQUEST 198.51.100.2",
      "REQUEST 10.0.0.1",
      "RELEASE 198.51.100.1",
      "TAKEOVER noc",
    ] {
      expect send("ids", line) == "ERR try-later"
      wait(1s)
    }

    set_disk_fault(:ok)
    wait(3s)
    expect listing("ids") == []
  })
}

test "on a full disk, a faulty line or another system's first request isn't a renewal" {
  with_wide_block(() => {
    sent = Clock.monotonic()
    expect send("ids", "REQUEST 10.0.0.7 FOR 4") == "OK 1"
    wait(sent + 500ms - Clock.monotonic())
    set_disk_fault(:full)
    expect send("ids", "REQUEST x") == "ERR bad-address"
    expect send("ids", "REQUEST 10.0.0.7 FOR 0") == "ERR bad-duration"
    expect send("noc", "REQUEST 10.0.0.7") == "ERR try-later"
    wait(sent + 1500ms - Clock.monotonic())
    set_disk_fault(:ok)

    wait(sent + 6s - Clock.monotonic())
    expect listing("ids") == []
  })
}

test "short memory and other refusals give no grace" {
  with_grace(10, () => {
    expect send("ids", "REQUEST 198.51.100.1 FOR 2\nREQUEST 10.0.0.1\nRELEASE 198.51.100.2")
      == "OK 1\nERR outside-blocks\nERR not-held"
    runtime.simulate_memory_shortage(true)
    expect send("ids", "REQUEST 198.51.100.2 FOR 2\nTAKEOVER noc") == "ERR try-later\nERR try-later"
    runtime.simulate_memory_shortage(false)
    wait(3s)
    expect listing("ids") == []
  })
}

test "hanging up on a renewal gives no grace" {
  with_grace(10, () => {
    expect send("ids", "REQUEST 198.51.100.1 FOR 2\nREQUEST 198.51.100.2") == "OK 1\nOK 1"
    set_disk_fault(:slow(300ms))
    _ = write_bytes("ids", "REQUEST 198.51.100.2\n", 100ms)
    close("ids")
    wait(4s)
    expect send_as("bolt", "noc", "LIST").starts_with("198.51.100.2 ")
  })
}

test "a disk that fails to confirm a renewal gives the grace too" {
  with_grace(10, () => {
    expect send("ids", "REQUEST 198.51.100.1 FOR 3\nREQUEST 198.51.100.2 FOR 3") == "OK 1\nOK 1"
    set_disk_fault(:error)
    expect write_bytes("ids", "REQUEST 198.51.100.1 FOR 3\n", 2m).bytes() == "ERR unconfirmed\n"
    wait(5s)
    set_disk_fault(:ok)
    wait(9s)
    expect listing("ids").size == 2
    wait(3s)
    expect listing("ids") == []
  })
}

// The disk has room for so many steps of 30 ms, and is then full for so many.
type Spells = List<(u8, u8)> where it.size <= 3
type Seconds = Int where 1 <= it <= 3

test "however the disk fills, a detector that renews within its duration and the grace keeps its route" (
  spells: Spells,
  duration: Seconds,
  grace: Seconds,
) {
  set_time_limit(120s)
  with_grace(grace, () => {
    renewal = "REQUEST 198.51.100.1 FOR {duration}"
    interval = Duration.from_seconds(min(duration, grace)) - 300ms
    expect send("ids", renewal) == "OK 1"
    since = checkpoint()
    end = Clock.monotonic() + 30ms * spells.sum(((room, full)) => Int(room) + full) + 4s
    _ = tasks.all(
      () => while Clock.monotonic() < end {
        wait(interval)
        expect send("ids", renewal) is "OK 1" | "ERR try-later"
      },
      () => for (room, full) in spells {
        wait(30ms * Int(room))
        set_disk_fault(:full)
        wait(30ms * Int(full))
        set_disk_fault(:ok)
      },
    )
    expect route_lines(since) == []

    // Once it stops, its request does end.
    wait(Duration.from_seconds(duration + 2))
    expect listing("ids") == []
  })
}
