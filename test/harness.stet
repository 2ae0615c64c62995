// What the scripts in this folder use to run the built server and to play its customers.
import conns { Conns }
import exec
import io
import net
import tasks

pub fn start_server(
  port: net.Port,
  log: exec.Stdio = :discard,
  memory: Literal = "2G",
  limits: [exec.ResourceLimit] = [],
) -> exec.Child {
  program = Env.get("PROGRAM") else panic("PROGRAM isn't set")
  var arguments: List<Text> = [
    "--listen=127.0.0.1:{port}",
    "--announcer=127.0.0.1:{port + 1}",
    "--blocks=blocks.json",
    "--tokens=tokens",
    "--data=data",
  ]
  if not io.exists("data") { arguments.push("--new") }
  command = exec.any_program(program, arguments)
  settings: List<exec.EnvVar> = [exec.EnvVar { name: "STET_MEMORY", value: "{memory}" }]
  start = exec.Start { output: :pipe, error: log, settings, limits }
  :started(server) = exec.start(command, start) else panic("the server didn't start")
  if Exec.stream(server, :output)?.next() is none { panic("the server didn't listen") }
  server
}

// Sends each text on a connection of its own, all at once, and returns what each gets back.
pub fn exchange(port: net.Port, texts: [Text]) -> List<Text> {
  var clients = Conns<Int>.new(conns.Limits {
    max_unsent_bytes: 16 << 20,
    max_connections: texts.size,
    idle_timeout: 60s,
    write_timeout: 60s,
  })

  for i, text in texts {
    if not clients.add(i, net.connect("127.0.0.1", port)) or clients.send(i, text) is not :queued {
      panic("couldn't send")
    }

    clients.shutdown(i)
  }

  var replies = List.filled(texts.size, List<u8>())
  while not clients.is_empty() {
    clients.wait()
    while clients.next() is some(event) {
      if event is :data(i, bytes) { replies[i].extend(bytes) }
    }
  }

  replies.map(reply => reply.utf8_lossy())
}

// Signs in under a name that's as long as a name may be.
pub fn account_line(customer: Str, system: Int) -> Text {
  "ACCOUNT {customer} {system.zero_pad(63)} {customer}-token-0123456789\n"
}

pub fn address(number: Int) -> Text { "10.{number >> 16}.{(number >> 8) & 255}.{number & 255}" }

pub fn ask(port: net.Port, customer: Str, line: Str) -> Text {
  exchange(port, ["{account_line(customer, 0)}{line}\n"])[0].trim_prefix("OK\n")
}

// Runs until it's canceled.
pub fn keep_serving_bolt(port: net.Port) {
  while tasks.sleep(50ms) is :woke {
    began = Clock.monotonic()
    reply = tasks.uncanceled(
      10s,
      () => ask(port, "bolt", "TAKEOVER nobody\nREQUEST 192.0.2.7 FOR 60\nLIST"),
    ) catch _ {
      panic("another customer couldn't connect")
    }

    if not reply.starts_with("OK 0\nOK 1\n192.0.2.7 ") or Clock.monotonic() - began > 2s {
      panic("another customer wasn't served")
    }
  }
}

// Plays the announcer, and returns the first batch that it's sent.
pub fn first_batch(announcer: net.Conn) -> Text {
  :ok(server) = announcer.next_client() else panic("the server didn't connect")
  var batch = List<u8>()
  while not batch.ends_with("END\n") { batch.extend(server.next() else panic("no whole batch")) }
  batch.utf8_lossy()
}
