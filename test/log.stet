// Sends the built server's log down a real pipe, whose reader is slower than the server.
import exec
import io
import settings
import tasks
import ./harness { account_line, address, exchange, start_server }

// Their lines are far more than the pipe and the server's buffer can hold.
const requests = 40_000

// Reads until the log has the line, or has ended, or has been quiet for a long time.
fn read_up_to(server: exec.Child, line: Str) -> Text {
  pipe = Exec.stream(server, :error) else panic("the log isn't piped")
  var log = List<u8>()
  while not log.last_items(1 << 17).contains(line) {
    log.extend((tasks.limit_waits(20s, () => pipe.next()) catch _ { none }) else break)
  }

  log.utf8_lossy()
}

fn main() {
  port = settings.port("PORT") else panic("PORT isn't set")
  io.save("blocks.json", `{"acme": ["10.0.0.0/8"]}`)
  io.save("tokens", "acme 0 acme-token-0123456789\n")

  server = start_server(port, log: :pipe)
  burst = List.filled_by(requests, i => "REQUEST {address(i)}\n").join("")
  if exchange(port, [account_line("acme", 0) + burst])[0] != "OK\n{"OK 1\n".repeat(requests)}" {
    panic("a customer wasn't served while the log was unread")
  }

  logged = read_up_to(server, "change={requests - 1}\n").count("info: announce ")
  if logged != requests { panic("{logged} of {requests} announcements were logged") }
}
