// Plays the built server's customers.
import conns { Conns }
import net
import ./server

pub const quota = 100_000

// A numbered system's name is as long as a name may be.
pub fn system_name(number: Int) -> Text { number.zero_pad(63) }

pub fn account_line(customer: Str, system: Int) -> Text {
  named_account_line(customer, system_name(system))
}

fn named_account_line(customer: Str, system: Str) -> Text {
  "ACCOUNT {customer} {system} {server.token(customer)}\n"
}

pub fn request_lines(addresses: [Text], ending: Str = "") -> Text {
  addresses.map(address => "REQUEST {address}{ending}\n").join("")
}

pub fn connect() -> net.Conn { net.connect("127.0.0.1", server.customer_port()) }

data Closed {}

// Sends a line, or as much of one as gets a reply, and returns the reply without its line break.
pub fn reply_to(socket: net.Conn, line: Str) -> Text {
  socket.add(line)
  read_lines(socket, 1).trim_suffix("\n")
}

// Sends lines that mustn't be put off, and returns a line of reply for each.
pub fn send(socket: net.Conn, lines: Str) -> Text {
  socket.add(lines)
  replies = read_lines(socket, lines.count("\n"))
  if replies.contains("ERR try-later") { panic("\"{lines.cut('\n').0}\" was put off") }
  replies
}

fn read_lines(socket: net.Conn, count: Int) -> Text {
  var replies = List<u8>(), owed = count
  while owed > 0 {
    more = socket.next() else fail Closed {}
    owed -= more.count(byte => byte == '\n')
    replies.extend(more)
  }

  replies.utf8_lossy()
}

// Sends a connection's last lines before it reads anything, and returns all that comes back.
pub fn send_last(socket: net.Conn, lines: Str) -> Text {
  if Net.write(socket, lines) is not :sent { panic("the server stopped reading") }
  Net.shutdown(socket)
  var replies = List<u8>()
  while socket.next() is some(more) { replies.extend(more) }
  replies.utf8_lossy()
}

pub fn sign_in(customer: Str, system: Int = 0) -> net.Conn {
  socket = connect()
  reply = reply_to(socket, account_line(customer, system))
  if reply != "OK" { panic("{customer}'s sign-in got {reply}") }
  socket
}

// Reads a whole list, but returns just the end of a long one, since hundreds may be read at once.
pub fn read_list(socket: net.Conn) -> Text {
  socket.add("LIST\n")
  var tail = List<u8>()
  while not tail.ends_with("END\n") {
    tail = concat([tail.last_items(1000), socket.next() else fail Closed {}])
    if tail.ends_with("ERR try-later\n") { panic("a list was put off") }
  }

  tail.utf8_lossy()
}

// Sends each text on a connection of its own, all at once, and returns what each gets back.
pub fn exchange(texts: [Text]) -> List<Text> {
  var clients = Conns<Int>.new(conns.Limits {
    max_unsent_bytes: 16 << 20,
    max_connections: texts.size,
    idle_timeout: 60s,
    write_timeout: 60s,
  })

  for i, text in texts {
    if not clients.add(i, connect()) or clients.send(i, text) is not :queued {
      panic("couldn't send")
    }

    clients.shutdown(i)
  }

  var replies = List.filled(texts.size, List<u8>())
  while not clients.is_empty() {
    clients.wait()
    while clients.next() is some(event) {
      if event is :data(i, bytes) { replies[i].extend(bytes) }
    }
  }

  replies.map(reply => reply.utf8_lossy())
}

// Signs in as system 0 on a connection that's used just this once, and returns the replies.
pub fn send_as(customer: Str, lines: Str) -> Text {
  exchange(["{account_line(customer, 0)}{lines}\n"])[0].trim_prefix("OK\n")
}

// Requests or renews addresses that nobody else holds.
pub fn request(customer: Str, addresses: [Text], ending: Str = "") {
  replies = send(sign_in(customer), request_lines(addresses, ending))
  if replies != "OK 1\n".repeat(addresses.size) { panic("{customer}'s request was refused") }
}

// Requests a whole quota of the customer's addresses, and returns those that are granted.
pub fn request_quota(customer: Str, system: Str, ending: Str = "") -> List<Text> {
  wanted = server.addresses_of(customer, quota)
  replies = exchange([named_account_line(customer, system) + request_lines(wanted, ending)])[0]
  var granted = List<Text>()
  for i, reply in replies.trim_prefix("OK\n").lines() {
    if reply == "OK 1" { granted.push(wanted[i]) }
  }

  granted
}
