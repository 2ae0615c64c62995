// What a customer sees.
import codec
import runtime
import sha256
import server/scenarios {
  checkpoint, close, kill, move_clock, power_loss, run_command, send_sigterm, set_disk_fault, start,
  wait, write_bytes, write_file,
}
import ./scenes {
  account_line, listing, route_lines, send, send_as, sign_in, with_server, with_wide_block,
}

with scenarios

test "each requester of an address counts once, however it asks" {
  with_server(() => {
    sign_in("acme", "ids")
    sign_in("acme", "noc")
    expect send("ids", "REQUEST 192.0.2.7") == "OK 1"
    expect send("ids", "REQUEST ::ffff:192.0.2.7") == "OK 1"
    expect send("noc", "REQUEST 192.0.2.7") == "OK 2"

    close("ids")
    sign_in("acme", "ids")
    expect send("ids", "REQUEST 192.0.2.7") == "OK 2"
  })
}

test "an address outside the customer's blocks is refused" {
  with_server(() => {
    sign_in("acme", "ids")
    sign_in("bolt", "edge")
    expect send("ids", "REQUEST 198.51.100.1") == "ERR outside-blocks"
    expect send("ids", "REQUEST 192.0.3.0") == "ERR outside-blocks"
    expect send("ids", "REQUEST 192.0.2.0/24") == "ERR bad-address"
    expect send("ids", "RELEASE 192.0.2.0/24") == "ERR bad-address"
    expect send("edge", "REQUEST 198.51.100.1") == "OK 1"
  })
}

test "a release takes away only the requester's own request" {
  with_server(() => {
    for system in ["ids", "noc", "waf"] { sign_in("acme", system) }
    expect send("ids", "REQUEST 192.0.2.7\nREQUEST 192.0.2.7") == "OK 1\nOK 1"
    expect send("noc", "REQUEST 192.0.2.7") == "OK 2"

    expect send("waf", "RELEASE 192.0.2.7") == "ERR not-held"
    expect send("ids", "RELEASE 192.0.2.8") == "ERR not-held"
    expect send("ids", "RELEASE 192.0.2.7") == "OK 1"
    expect send("ids", "RELEASE 192.0.2.7") == "ERR not-held"
    expect send("noc", "RELEASE ::ffff:192.0.2.7") == "OK 0"
  })
}

test "another customer can't release an address, or tell whether it's held" {
  with_server(() => {
    sign_in("acme", "ids")
    expect send("ids", "REQUEST 192.0.2.7") == "OK 1"

    expect send("bolt's", account_line("bolt", "ids")) == "OK"
    expect send("bolt's", "RELEASE 192.0.2.7") == "ERR outside-blocks"
    expect send("bolt's", "RELEASE 192.0.2.8") == "ERR outside-blocks"
    expect send("ids", "RELEASE 192.0.2.7") == "OK 0"
  })
}

test "a list has the customer's own addresses in order, and their requesters" {
  with_server(() => {
    sign_in("acme", "ids")
    sign_in("acme", "noc")
    sign_in("bolt", "edge")
    expect send("ids", "LIST") == "END"
    for address in ["2001:DB8:A::1", "192.0.2.10", "192.0.2.9"] {
      expect send("noc", "REQUEST {address}") == "OK 1"
    }

    expect send("ids", "REQUEST 192.0.2.10") == "OK 2"
    expect send("edge", "REQUEST 198.51.100.1") == "OK 1"
    expect listing("ids") == ["192.0.2.9 noc", "192.0.2.10 noc,ids", "2001:db8:a::1 noc"]
    expect listing("edge") == ["198.51.100.1 edge"]
  })
}

test "an address keeps the time of its first request until it's withdrawn" {
  with_server(() => {
    sign_in("acme", "ids")
    sign_in("acme", "noc")
    expect send("ids", "REQUEST 192.0.2.7") == "OK 1"
    first = send("ids", "LIST")
    expect first.starts_with("192.0.2.7 2027-03-01T09:00:") and first.ends_with("Z ids\nEND")

    move_clock(1h)
    expect send("ids", "REQUEST 192.0.2.7") == "OK 1"
    expect send("noc", "REQUEST 192.0.2.7") == "OK 2"
    expect send("ids", "RELEASE 192.0.2.7") == "OK 1"
    expect send("ids", "LIST") == first.replace("ids", "noc")

    expect send("noc", "RELEASE 192.0.2.7\nREQUEST 192.0.2.7") == "OK 0\nOK 1"
    expect send("ids", "LIST").starts_with("192.0.2.7 2027-03-01T10:00:")
  })
}

test "a client without the customer's own token is turned away" {
  with_server(() => {
    for (line, expected) in [
      ("ACCOUNT acme ids wrong", "ERR denied\n"),
      ("ACCOUNT acme ids bolt-token-0123456789", "ERR denied\n"),
      ("ACCOUNT acme a,b acme-token-0123456789", "ERR sign-in-first\n"),
      ("REQUEST 192.0.2.7", "ERR sign-in-first\n"),
      ("LIST", "ERR sign-in-first\n"),
      ("ACCOUNT acme ids", "ERR sign-in-first\n"),
      (account_line("acme", "s".repeat(64)), "ERR sign-in-first\n"),
      ("ACCOUNT ACME ids acme-token-0123456789", "ERR denied\n"),
      ("ACCOUNT nobody ids acme-token-0123456789", "ERR denied\n"),
      ("ACCOUNT acme ids acme-token-012345678", "ERR denied\n"),
    ] {
      reply = write_bytes(line, "{line}\nREQUEST 192.0.2.7\n", 1s)
      expect reply.bytes() == expected and reply.is_closed()
    }
  })
}

test "a line that isn't a command closes the connection" {
  with_server(() => {
    sign_in("acme", "ids")
    line = each<Text>(
      "DROP 192.0.2.7",
      "REQUEST",
      account_line("bolt", "ids"),
      "x".repeat(2000),
      "",
      "list",
      "RELEASE 192.0.2.7 192.0.2.8",
      "REQUEST 192.0.2.7 FOR",
      "REQUEST 192.0.2.7 for 5",
      "REQUEST 192.0.2.7 FOR 5 5",
      "RELEASE 192.0.2.7 FOR 5",
      "LIST ends",
      "LIST ENDS ENDS",
    )
    reply = write_bytes("ids", "{line}\nREQUEST 192.0.2.7\n", 1s)
    expect reply.bytes() == "ERR bad-line\n" and reply.is_closed()
  })
}

test "a line that isn't UTF-8 closes the connection, after the lines before it are answered" {
  with_wide_block(() => {
    beginning = each("REQUEST ", "REQUEST 10.0.0.7 FOR ", "TAKEOVER ")
    lines = concat(["REQUEST 10.0.0.1\n{beginning}", [0xff], "\nREQUEST 10.0.0.2\n"])
    reply = write_bytes("ids", lines, 1s)
    expect reply.bytes() == "OK 1\nERR bad-line\n" and reply.is_closed()
    expect listing("noc") == ["10.0.0.1 ids"]
  })
}

test "tabs and spaces may come before, between and after words" {
  with_wide_block(() => {
    expect send("spaced", " ACCOUNT\tacme  ids acme-token-0123456789 ") == "OK"
    expect send("spaced", "\tREQUEST  10.0.0.7\tFOR   600 ") == "OK 1"
    expect send("spaced", " RELEASE\t10.0.0.7") == "OK 0"
  })
}

test "a line may have 1,024 bytes and no more, even in a burst" {
  with_server(() => {
    sign_in("acme", "ids")
    ending = each("\n", "\r\n")
    lines = [17, 1024, 1025].map(size => "REQUEST 192.0.2.7".pad_end(size) + ending)
    reply = write_bytes("ids", lines.join(""), 1s)
    expect reply.bytes() == "OK 1\nOK 1\nERR bad-line\n" and reply.is_closed()
  })
}

test "a token that's replaced stops working, and the customer's requests stay" {
  with_server(() => {
    expect send_as("acme", "ids", "REQUEST 192.0.2.7") == "OK 1"
    send_sigterm()
    write_file("tokens", "bolt 0 bolt-token-0123456789\n")
    start([])
    expect send("old", account_line("acme", "ids")) == "ERR denied"

    send_sigterm()
    write_file("tokens", "acme 0 sha256:{codec.hex(sha256.sha256("new-token-0123456789"))}\n")
    start([])
    expect send("still old", account_line("acme", "ids")) == "ERR denied"
    expect send("new", "ACCOUNT acme ids new-token-0123456789") == "OK"
    expect listing("new") == ["192.0.2.7 ids"]
  })
}

test "a request and its time survive a power failure or a shutdown" {
  with_server(() => {
    sign_in("acme", "ids")
    expect send("ids", "REQUEST 192.0.2.7") == "OK 1"
    before = send("ids", "LIST")
    if each(true, false) { power_loss() } else { send_sigterm() }
    move_clock(1h)
    start([])
    sign_in("acme", "noc")
    expect send("noc", "LIST") == before
    expect send("noc", "REQUEST 192.0.2.7") == "OK 2"
  })
}

test "the server won't start with a mistake in the blocks" {
  with_server(() => {
    send_sigterm()
    for (blocks, message) in [
      (`{"acme": ["192.0.2.1/24"]}`, `"192.0.2.1/24" isn't a network`),
      (`{"a b": []}`, "isn't a valid name"),
      (`{"acme": ["192.0.2.0/24"], "bolt": ["192.0.2.9"]}`, `"192.0.2.9" is assigned to both`),
    ] {
      write_file("blocks.json", blocks)
      result = run_command(scenes.flags)
      expect result.exit_code == 2 and result.stderr.contains(message)
    }
  })
}

test "a customer's requests go with a block that's taken away, and the rest stay" {
  with_server(() => {
    sign_in("acme", "ids")
    sign_in("acme", "noc")
    expect send("ids", "REQUEST 192.0.2.7\nREQUEST 192.0.2.200") == "OK 1\nOK 1"
    expect send("noc", "REQUEST 192.0.2.7\nREQUEST 192.0.2.200") == "OK 2\nOK 2"
    kept = send("ids", "LIST").lines()[0]

    since = checkpoint()
    if each(true, false) { kill() } else { send_sigterm() }
    write_file("blocks.json", `{"acme": ["192.0.2.0/25"], "bolt": ["192.0.2.128/25"]}`)
    start([])
    sign_in("acme", "waf")
    sign_in("bolt", "edge")
    expect route_lines(since)
      == [`info: withdraw address="192.0.2.200" requester="acme/noc" change=2`]
    expect send("waf", "LIST") == "{kept}\nEND"
    expect send("waf", "REQUEST 192.0.2.200") == "ERR outside-blocks"
    expect send("edge", "LIST\nREQUEST 192.0.2.200") == "END\nOK 1"
  })
}

test "the server won't serve under old blocks if it can't save the new ones" {
  with_server(() => {
    expect send_as("acme", "ids", "REQUEST 192.0.2.7") == "OK 1"
    send_sigterm()
    write_file("blocks.json", `{"bolt": ["192.0.2.0/24"]}`)
    set_disk_fault(:full)
    result = run_command(scenes.flags)
    expect result.exit_code == 1 and not result.stdout.contains("listening")

    set_disk_fault(:ok)
    start([])
    expect send_as("bolt", "edge", "LIST\nREQUEST 192.0.2.7") == "END\nOK 1"
  })
}

test "a request that the disk hasn't confirmed isn't reported as done or as undone" {
  with_server(() => {
    sign_in("acme", "ids")
    set_disk_fault(:error)
    expect write_bytes("ids", "REQUEST 192.0.2.7\n", 2m).bytes() == "ERR unconfirmed\n"
  })
}

test "a long list has each address that's held throughout once, while others come and go" {
  with_server(() => {
    sign_in("acme", "ids")
    sign_in("acme", "noc")
    addresses = List.filled_by(4000, i => "2001:db8:a::{(i + 1).hex(1)}")
    _ = send("ids", addresses.map(address => "REQUEST {address}").join("\n"))

    // The list is too long for the socket's buffer, so the server stops partway through it.
    _ = write_bytes("ids", "LIST\n", 0s)
    wait(100ms)
    expect send_as("acme", "ids", "RELEASE {addresses[0]}\nRELEASE {addresses[3999]}")
      == "OK 0\nOK 0"
    expect send("noc", "REQUEST 192.0.2.7\nREQUEST 2001:db8:a:1::") == "OK 1\nOK 1"

    listed = write_bytes("ids", "", 5s).bytes().utf8_lossy().lines().map(line => line.cut(' ').0)
    expect listed.join(" ") == "{addresses[..3999].join(" ")} 2001:db8:a:1:: END"
  })
}

test "with a full disk, changes are put off, and the server can still restart and list" {
  with_server(() => {
    sign_in("acme", "ids")
    expect send("ids", "REQUEST 192.0.2.7") == "OK 1"
    set_disk_fault(:full)
    kill()
    start([])
    sign_in("acme", "noc")
    expect send("noc", "REQUEST 192.0.2.8") == "ERR try-later"
    expect listing("noc") == ["192.0.2.7 ids"]

    set_disk_fault(:ok)
    wait(10s)
    expect send("noc", "REQUEST 192.0.2.8") == "OK 1"
  })
}

test "lines that are sent together are answered in order, however they end or are split" {
  with_server(() => {
    sign_in("acme", "ids")
    lines = ["REQUEST 192.0.2.7", "REQUEST 10.0.0.1", "REQUEST x", "RELEASE 192.0.2.7", "LIST"]
    ending = each("\n", "\r\n")
    reply = write_bytes(
      "ids",
      "{lines.join(ending)}{ending}REQUEST 192.0.2.8{ending}REQUEST 192.0.2.8",
      1s,
    )
    expect reply.bytes() == "OK 1\nERR outside-blocks\nERR bad-address\nOK 0\nEND\nOK 1\n"

    expect send("ids", "9") == "OK 1"
    expect listing("ids") == ["192.0.2.8 ids", "192.0.2.89 ids"]
  })
}

test "a burst of requests doesn't wait for the disk once for each, and can be listed" {
  with_server(() => {
    sign_in("acme", "ids")
    set_disk_fault(:slow(10ms))
    burst = List.filled_by(1200, i => "2001:db8:a::{(i + 1).hex(1)}")
    since = checkpoint()
    expect send("ids", burst.map(address => "REQUEST {address}").join("\n")).lines()
      == List.filled(1200, "OK 1")
    expect checkpoint().at - since.at < 1000
    expect listing("ids") == burst.map(address => "{address} ids")
  })
}

test "a silent client is dropped, sooner if it hasn't signed in, and keeps its requests" {
  with_server(() => {
    expect write_bytes("stranger", "", 11s).is_closed()

    sign_in("acme", "ids")
    expect send("ids", "REQUEST 192.0.2.7") == "OK 1"
    expect not write_bytes("ids", "", 9m).is_closed()
    expect write_bytes("ids", "", 2m).is_closed()

    sign_in("acme", "noc")
    expect listing("noc") == ["192.0.2.7 ids"]
  })
}

// Sends all of the lines before it reads anything, as a simple script does.
fn send_and_then_read(lines: Str) -> Text {
  socket = net.connect("127.0.0.1", scenarios.port)
  expect Net.write(socket, "{account_line("acme", "ids")}\n{lines}") is :sent
  Net.shutdown(socket)

  var replies = List<u8>()
  while socket.next() is some(more) { replies.extend(more) }
  replies.utf8_lossy().trim_prefix("OK\n")
}

test "a script may send a long series of any lines before it reads any reply" {
  set_time_limit(120s)
  with_server(() => {
    (lines, replies) = each<(Text, Text)>(
      ("REQUEST 192.0.2.7\nRELEASE 192.0.2.7\n", "OK 1\nOK 0\n"),
      ("REQUEST 10.0.0.1\n", "ERR outside-blocks\n"),
      ("REQUEST x\n", "ERR bad-address\n"),
      ("LIST{" ".repeat(10)}\n", "END\n"),
    )

    // That's twice as much as a scene's socket holds.
    times = (128 << 10) / replies.size
    expect send_and_then_read(lines.repeat(times)) == replies.repeat(times)
  })
}

test "when memory is short, requests are put off, and releases and lists go on" {
  with_server(() => {
    sign_in("acme", "ids")
    expect send("ids", "REQUEST 192.0.2.7\nREQUEST 192.0.2.8") == "OK 1\nOK 1"

    runtime.simulate_memory_shortage(true)
    expect send("ids", "REQUEST 192.0.2.9\nRELEASE 192.0.2.7") == "ERR try-later\nOK 0"
    expect listing("ids") == ["192.0.2.8 ids"]

    runtime.simulate_memory_shortage(false)
    expect send("ids", "REQUEST 192.0.2.9") == "OK 1"
  })
}
