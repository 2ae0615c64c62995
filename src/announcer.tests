// The tests play the announcer, on the connection of that name.
import tasks
import server/scenarios {
  checkpoint, close, kill, listen_at, send_sigterm, set_disk_fault, start, wait, write_bytes,
}
import ./scenes { announcer_port, route_lines, send, send_as, sign_in, with_server }

with scenarios

// Sends the reply, and returns what the server sends next.
fn reply_and_receive(reply: Str, timeout: Duration = 1s) -> Text {
  write_bytes("announcer", reply, timeout).bytes().utf8_lossy()
}

fn receive(timeout: Duration = 1s) -> Text { reply_and_receive("", timeout) }

fn confirm() { expect reply_and_receive("OK\n", 100ms) == "" }

fn accept_and_confirm(expected: Str) {
  listen_at("announcer", announcer_port)
  wait(max_retry_delay)
  expect receive() == expected
  confirm()
}

test "a route is announced at its first request, and withdrawn at its last release" {
  with_server(() => {
    accept_and_confirm("FULL\nEND\n")
    sign_in("acme", "ids")
    sign_in("acme", "noc")
    expect send("ids", "REQUEST 192.0.2.7") == "OK 1"
    expect receive() == "ANNOUNCE 192.0.2.7\nEND\n"
    confirm()

    expect send("noc", "REQUEST 192.0.2.7\nREQUEST 10.0.0.1") == "OK 2\nERR outside-blocks"
    expect send("ids", "RELEASE 192.0.2.7\nRELEASE 192.0.2.7") == "OK 1\nERR not-held"
    expect receive() == ""

    expect send("noc", "RELEASE 192.0.2.7") == "OK 0"
    expect receive() == "WITHDRAW 192.0.2.7\nEND\n"
  })
}

test "customers don't wait for a slow announcer, which then gets their changes in order" {
  with_server(() => {
    accept_and_confirm("FULL\nEND\n")
    sign_in("acme", "ids")
    expect send("ids", "REQUEST 192.0.2.7") == "OK 1"
    expect receive() == "ANNOUNCE 192.0.2.7\nEND\n"

    expect send("ids", "RELEASE 192.0.2.7\nREQUEST 192.0.2.7") == "OK 0\nOK 1"
    expect reply_and_receive("OK\n") == "WITHDRAW 192.0.2.7\nANNOUNCE 192.0.2.7\nEND\n"
  })
}

test "an announcer that was away gets every route, and so does one whose server restarted" {
  with_server(() => {
    sign_in("acme", "ids")
    expect send("ids", "REQUEST 2001:db8:a::1\nREQUEST 192.0.2.7") == "OK 1\nOK 1"
    accept_and_confirm("FULL\nANNOUNCE 192.0.2.7\nANNOUNCE 2001:db8:a::1\nEND\n")

    close("announcer")
    expect send("ids", "RELEASE 2001:db8:a::1") == "OK 0"
    accept_and_confirm("FULL\nANNOUNCE 192.0.2.7\nEND\n")

    kill()
    close("announcer")
    start([])
    accept_and_confirm("FULL\nANNOUNCE 192.0.2.7\nEND\n")
  })
}

test "a heartbeat that isn't confirmed ends the connection, with a warning" {
  with_server(() => {
    accept_and_confirm("FULL\nEND\n")
    since = checkpoint()
    expect receive(heartbeat_interval) == "END\n"
    expect write_bytes("announcer", each("", "NO\n"), reply_timeout + 1s).is_closed()
    expect since.was_logged("the announcer may be out of date")
    expect receive() == "FULL\nEND\n"
  })
}

// None of these changes a route, once the address is held.
table Chatter | line: Str {
  renewal     | "REQUEST 192.0.2.7 FOR 600"
  refused     | "REQUEST 203.0.113.1"
  not_held    | "RELEASE 192.0.2.8"
  takeover    | "TAKEOVER nobody"
  list        | "LIST"
}

// On the slow disk, a command comes in whenever the server looks for changes.
test "a heartbeat follows 5 s of quiet, whatever customers send" (chatter: [Chatter; 3]) {
  set_time_limit(120s)
  with_server(() => {
    expect send_as("acme", "ids", "REQUEST 192.0.2.7") == "OK 1"
    for i in 0..chatter.size { sign_in("acme", "system-{i}") }
    accept_and_confirm("FULL\nANNOUNCE 192.0.2.7\nEND\n")
    set_disk_fault(:slow(300ms))
    end = Clock.monotonic() + 7s
    _ = tasks.all(
      () => expect receive(4500ms) == "" and receive(2s) == "END\n",
      () => tasks.each_index(chatter.size, i => {
        while Clock.monotonic() < end {
          wait(70ms * i)
          _ = send("system-{i}", chatter[i].line)
        }
      }),
    )
  })
}

test "the announcer isn't told of a request until it's saved" {
  with_server(() => {
    accept_and_confirm("FULL\nEND\n")
    sign_in("acme", "ids")
    set_disk_fault(:slow(2s))
    expect write_bytes("ids", "REQUEST 192.0.2.7\n", 100ms).bytes() == ""
    expect receive(1s) == ""
    expect receive(2s) == "ANNOUNCE 192.0.2.7\nEND\n"
  })
}

test "a shutdown answers a request that has begun, passes it on, and withdraws nothing" {
  with_server(() => {
    accept_and_confirm("FULL\nEND\n")
    sign_in("acme", "ids")
    set_disk_fault(:slow(200ms))
    since = checkpoint()
    (reply, _) = tasks.all(
      () => send("ids", "REQUEST 192.0.2.7"),
      () => {
        wait(100ms)
        send_sigterm()
      },
    )

    expect reply == "OK 1" and since.exit_codes() == [0]
    expect receive() == "ANNOUNCE 192.0.2.7\nEND\n"
    expect route_lines(since).size == 1
  })
}

// A stray copy's first batch would replace the real server's routes.
test "a copy that fails to start doesn't connect to the announcer" {
  with_server(() => {
    (flag, mistake, message) = each<(Str, Str, Str)>(
      ("--data=empty", "--data=empty", "already in use"),
      ("127.0.0.1:8090", "192.0.2.99:8091", "couldn't listen"),
      ("--data=empty --new", "--data=data", "another process"),
      ("blocks.json", "missing.json", "missing.json"),
      ("--tokens=tokens", "--tokens=missing", "missing"),
    )

    listen_at("announcer", announcer_port + 1)
    flags = scenes.flags
      .replace("--data=data", "--data=empty --new")
      .replace(":{announcer_port}", ":{announcer_port + 1}")
    result = scenarios.run_command(flags.replace(flag, mistake))
    expect result.exit_code != 0 and result.stderr.contains(message)

    sent = write_bytes("announcer", "", 1s)
    expect sent.bytes() == "" and not sent.is_closed()
  })
}
