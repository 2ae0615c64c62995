import server/scenarios { checkpoint, close, kill, start, wait }
import ./scenes { listing, route_lines, send, sign_in, with_server }

with scenarios

test "the log has each announcement and withdrawal once, with its requester" {
  with_server(() => {
    since = checkpoint()
    sign_in("acme", "ids")
    sign_in("acme", "noc")
    expect send("ids", "REQUEST 192.0.2.7\nREQUEST 192.0.2.7") == "OK 1\nOK 1"
    expect send("noc", "REQUEST 192.0.2.7\nREQUEST 10.0.0.1") == "OK 2\nERR outside-blocks"
    expect send("ids", "RELEASE 192.0.2.7\nRELEASE 192.0.2.7") == "OK 1\nERR not-held"

    if each(true, false) { kill() }
    start([])
    close("noc")
    sign_in("acme", "noc")
    expect send("noc", "RELEASE 192.0.2.7") == "OK 0"
    expect route_lines(since) == [
      `info: announce address="192.0.2.7" requester="acme/ids" change=0`,
      `info: withdraw address="192.0.2.7" requester="acme/noc" change=1`,
    ]
  })
}

test "whatever fails, a request is logged if and only if it took effect" {
  with_server(() => {
    since = checkpoint()
    sign_in("acme", "ids")
    simulate(() => _ = send("ids", "REQUEST 192.0.2.7"))

    wait(2s)
    sign_in("acme", "noc")
    var lines = route_lines(since)
    lines.dedup()  // A crash just after a line is written repeats it.
    match listing("noc") {
      [] => expect lines == []
      else => expect lines == [`info: announce address="192.0.2.7" requester="acme/ids" change=0`]
    }
  })
}
