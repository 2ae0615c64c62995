// The grace that timed requests get after a spell in which they couldn't be renewed.
import server/scenarios { checkpoint, set_disk_fault, wait }
import ./scenes { first_asked, listing, route_lines, send, sign_in, start_with_grace, with_server }

with scenarios

// The start's own grace is over, and bolt's ids has signed in.
fn with_grace(seconds: Int, scene: fn()) {
  with_server(() => {
    start_with_grace(seconds)
    wait(Duration.from_seconds(seconds + 1))
    sign_in("bolt", "ids")
    scene()
  })
}

fn renew_each_second(times: Int, reply: Str) {
  for _ in 0..times {
    next = Clock.monotonic() + 1s
    expect send("ids", "REQUEST 198.51.100.1 FOR 3") == reply
    wait(next - Clock.monotonic())
  }
}

test "after a full disk, a request that's renewed stays, and one that isn't gets the grace" {
  with_grace(5, () => {
    expect send("ids", "REQUEST 198.51.100.1 FOR 3\nREQUEST 198.51.100.2 FOR 3") == "OK 1\nOK 1"
    before = send("ids", "LIST ENDS")
    since = checkpoint()
    set_disk_fault(:full)
    renew_each_second(6, "ERR try-later")
    set_disk_fault(:ok)
    wait(1s)
    renew_each_second(3, "OK 1")
    expect send("ids", "LIST ENDS").lines()[1] == before.lines()[1]

    renew_each_second(4, "OK 1")
    expect first_asked(send("ids", "LIST")) == first_asked(before)
    expect route_lines(since)
      == [`info: withdraw address="198.51.100.2" requester="bolt/ids" change=2 reason="expired"`]
  })
}
