// What the scripts in this folder use to play the built server's customers.
import conns { Conns }
import net
import tasks
import ./rig/server

// Sends each text on a connection of its own, all at once, and returns what each gets back.
pub fn exchange(texts: [Text]) -> List<Text> {
  var clients = Conns<Int>.new(conns.Limits {
    max_unsent_bytes: 16 << 20,
    max_connections: texts.size,
    idle_timeout: 60s,
    write_timeout: 60s,
  })

  for i, text in texts {
    if not clients.add(i, net.connect("127.0.0.1", server.customer_port()))
        or clients.send(i, text) is not :queued {
      panic("couldn't send")
    }

    clients.shutdown(i)
  }

  var replies = List.filled(texts.size, List<u8>())
  while not clients.is_empty() {
    clients.wait()
    while clients.next() is some(event) {
      if event is :data(i, bytes) { replies[i].extend(bytes) }
    }
  }

  replies.map(reply => reply.utf8_lossy())
}

// Signs in under a name that's as long as a name may be.
pub fn account_line(customer: Str, system: Int) -> Text {
  "ACCOUNT {customer} {system.zero_pad(63)} {customer}-token-0123456789\n"
}

pub fn ask(customer: Str, line: Str) -> Text {
  exchange(["{account_line(customer, 0)}{line}\n"])[0].trim_prefix("OK\n")
}

// Runs until it's canceled.
pub fn keep_serving_bolt() {
  while tasks.sleep(50ms) is :woke {
    began = Clock.monotonic()
    reply = tasks.uncanceled(
      10s,
      () => ask("bolt", "TAKEOVER nobody\nREQUEST 198.51.100.7 FOR 60\nLIST"),
    ) catch _ {
      panic("another customer couldn't connect")
    }

    if not reply.starts_with("OK 0\nOK 1\n198.51.100.7 ") or Clock.monotonic() - began > 2s {
      panic("another customer wasn't served")
    }
  }
}
