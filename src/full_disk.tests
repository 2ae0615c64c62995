// The grace that timed requests get after a spell in which they couldn't be renewed.
import tasks
import server/scenarios { checkpoint, set_disk_fault, wait }
import ./scenes { first_asked, listing, route_lines, send, sign_in, start_with_grace, with_server }

with scenarios

// The start's own grace is over, and bolt's ids has signed in.
fn with_grace(seconds: Int, scene: fn()) {
  with_server(() => {
    start_with_grace(seconds)
    wait(Duration.from_seconds(seconds + 1))
    sign_in("bolt", "ids")
    scene()
  })
}

fn renew_each_second(times: Int, reply: Str) {
  for _ in 0..times {
    next = Clock.monotonic() + 1s
    expect send("ids", "REQUEST 198.51.100.1 FOR 3") == reply
    wait(next - Clock.monotonic())
  }
}

test "after a full disk, a request that's renewed stays, and one that isn't gets the grace" {
  with_grace(5, () => {
    expect send("ids", "REQUEST 198.51.100.1 FOR 3\nREQUEST 198.51.100.2 FOR 3") == "OK 1\nOK 1"
    before = send("ids", "LIST ENDS")
    since = checkpoint()
    set_disk_fault(:full)
    renew_each_second(6, "ERR try-later")
    set_disk_fault(:ok)
    wait(1s)
    renew_each_second(3, "OK 1")
    expect send("ids", "LIST ENDS").lines()[1] == before.lines()[1]

    renew_each_second(4, "OK 1")
    expect first_asked(send("ids", "LIST")) == first_asked(before)
    expect route_lines(since)
      == [`info: withdraw address="198.51.100.2" requester="bolt/ids" change=2 reason="expired"`]
  })
}

// The disk has room for so many steps of 30 ms, and is then full for so many.
type Spells = List<(u8, u8)> where it.size <= 3
type Seconds = Int where 1 <= it <= 3

test "however the disk fills, a detector that renews within its duration and the grace keeps its route" (
  spells: Spells,
  duration: Seconds,
  grace: Seconds,
) {
  set_time_limit(120s)
  with_grace(grace, () => {
    renewal = "REQUEST 198.51.100.1 FOR {duration}"
    interval = Duration.from_seconds(min(duration, grace)) - 300ms
    expect send("ids", renewal) == "OK 1"
    since = checkpoint()
    end = Clock.monotonic() + 30ms * spells.sum(((room, full)) => Int(room) + full) + 4s
    _ = tasks.all(
      () => while Clock.monotonic() < end {
        wait(interval)
        expect send("ids", renewal) is "OK 1" | "ERR try-later"
      },
      () => for (room, full) in spells {
        wait(30ms * Int(room))
        set_disk_fault(:full)
        wait(30ms * Int(full))
        set_disk_fault(:ok)
      },
    )
    expect route_lines(since) == []

    // Once it stops, its request does end.
    wait(Duration.from_seconds(duration + 2))
    expect listing("ids") == []
  })
}
