// Runs the built server with a limit of 1,024 open files, under which it holds 704 connections, and
// has acme try to take them all.
import net
import tasks
import ./rig/client { account_line, connect, read_list, reply_to, sign_in, system_name }
import ./rig/server

const open_files = 1024
const capacity = 704
const share = 176

fn check_turned_away(line: Str, expected: Str) {
  socket = connect()
  reply = reply_to(socket, line)
  if reply != expected { panic("a sign-in got {reply}, and not {expected}") }
  if socket.next() is not none { panic("a client that was turned away wasn't closed") }
}

fn check_all_answer(sockets: [net.Conn]) {
  for socket in sockets { _ = read_list(socket) }
}

// acme signs in as often as it can, and keeps every connection busy.
fn take_all() -> List<net.Conn> {
  var sockets = List<net.Conn>()
  for i in 0..capacity {
    socket = connect()
    if reply_to(socket, account_line("acme", i % 5)) == "OK" { sockets.push(socket) }
  }

  check_all_answer(sockets)
  if reply_to(sign_in("bolt", 0), "REQUEST 198.51.100.1\n") != "OK 1" {
    panic("bolt wasn't served")
  }

  if sockets.size != share { panic("acme got {sockets.size} connections") }
  check_turned_away(account_line("acme", 0), "ERR try-later")
  check_all_answer(sockets)
  sockets
}

fn replace_closed(edit sockets: List<net.Conn>) {
  _ = sockets.pop()
  _ = tasks.sleep(500ms)
  sockets.push(sign_in("acme", 7))
  check_turned_away(account_line("acme", 0), "ERR try-later")
}

fn replace_silent(edit sockets: List<net.Conn>) {
  silent = sockets.pop() else panic("acme has no connection")
  if reply_to(silent, "REQUEST 10.0.0.7\n") != "OK 1" { panic("acme wasn't served") }
  for _ in 0..6 {
    _ = tasks.sleep(1s)
    check_all_answer(sockets)
  }

  sockets.push(sign_in("acme", 0))
  if tasks.limit_waits(5s, () => silent.next()) is not none { panic("the silent one is open") }
  check_all_answer(sockets)

  list = read_list(sockets[0])
  if not list.starts_with("10.0.0.7 ") or not list.ends_with(" {system_name(7)}\nEND\n") {
    panic("a request went with its connection")
  }
}

fn try_wrong_token(sockets: [net.Conn]) {
  _ = tasks.sleep(6s)
  check_turned_away("ACCOUNT acme ids bolt-token-0123456789\n", "ERR denied")
  check_all_answer(sockets)
}

// Each way to be turned away: whether the client has signed in, what it sends and what it's told.
const refusals: List<(Bool, Text, Text)> = [
  (false, "ACCOUNT acme ids wrong-token-0123456789\n", "ERR denied"),
  (false, "REQUEST 10.0.0.7\n", "ERR sign-in-first"),
  (false, "x".repeat(2000), "ERR bad-line"),
  (true, "DROP\n", "ERR bad-line"),
  (true, "x".repeat(2000), "ERR bad-line"),
]

// acme's script is turned away again and again, and goes on sending on each of those connections.
fn ignore_refusals(busy: [net.Conn], signs_in: Bool, line: Str, expected: Str) {
  var refused = List<net.Conn>()
  for i in 0..capacity {
    refused.push(if signs_in { sign_in("acme", 0) } else { connect() })
    reply = reply_to(refused[i], line)
    if reply != expected { panic("a client got {reply}, and not {expected}") }
    if i % 20 == 0 {
      for socket in refused { _ = Net.write(socket, "LIST\n") }
      check_all_answer(busy)
    }
  }

  for socket in refused { _ = Net.write(socket, "LIST\n") }
  _ = sign_in("bolt", 0)
}

fn crowd_the_server() {
  server.reset()
  process = server.start(open_files: open_files)

  var sockets = take_all()
  replace_closed(edit sockets)
  replace_silent(edit sockets)
  try_wrong_token(sockets)
  ignore_refusals(sockets, false, account_line("acme", 0), "ERR try-later")

  sockets.truncate(share / 2)
  for (signs_in, line, reply) in refusals { ignore_refusals(sockets, signs_in, line, reply) }
  server.stop(process)
}

// The first to sign in is replaced, though the others have been silent for longer.
fn replace_first_signed_in() {
  server.reset()
  process = server.start(open_files: open_files)
  sockets = List.filled_by(share, _ => sign_in("acme"))
  _ = tasks.sleep(2s)
  if read_list(sockets[0]) != "END\n" { panic("the list isn't empty") }
  _ = tasks.sleep(6s)

  _newcomer = sign_in("acme")
  if tasks.limit_waits(5s, () => sockets[0].next()) is not none { panic("the first one is open") }
  check_all_answer(sockets[1..])
  server.stop(process)
}

fn main() {
  crowd_the_server()
  replace_first_signed_in()
}
