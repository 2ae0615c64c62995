// Who gets a connection, and who keeps one, on a server that's small enough to fill.
import net
import tasks
import server/scenarios { checkpoint, close, send_sigterm, set_disk_fault, wait, write_bytes }
import ./scenes { account_line, listing, route_lines, send, sign_in, with_small_server }

with scenarios

// Once this has returned true, the name stands for a new connection.
fn is_closed(connection: Str) -> Bool { write_bytes(connection, "", 1ms).is_closed() }

type Customer = acme | bolt

// What a client does on a connection that's signed in.
type Deed = list | begin_line | hang_up | bad_line | long_line

type Step = sign_in(Customer) | wrong_token(Customer) | act(client: u8, Deed) | pause
type Steps = List<Step> where it.size <= 20

// Each step takes this long, so a client is silent from the third step after its last deed.
const step_time = 2s

data Client { name: Text, customer: Customer, last_step: Int }

// Signs in, and checks the reply and who's closed against the rule for shares.
fn check_sign_in(edit clients: List<Client>, newcomer: Client, share: Int) {
  own = clients.filter(client => client.customer == newcomer.customer)
  silent = own.filter(client => step_time * (newcomer.last_step - client.last_step) >= 5s)
  reply = write_bytes(newcomer.name, "{account_line(newcomer.customer.name, newcomer.name)}\n", 1s)
  if own.size == share and silent.is_empty() {
    expect reply.bytes() == "ERR try-later\n" and reply.is_closed()
    return
  }

  expect reply.bytes() == "OK\n"
  if own.size == share {
    [replaced] = silent.filter(client => is_closed(client.name)) else panic("one has to be closed")
    clients.retain(client => client != replaced)
  }

  clients.push(newcomer)
}

// Returns whether the connection is still open afterward.
fn perform(connection: Str, deed: Deed) -> Bool {
  match deed {
    :list => expect send(connection, "LIST") == "END"
    :begin_line => expect write_bytes(connection, " ", 1ms).bytes() == ""
    :hang_up => close(connection)
    :bad_line => expect send(connection, "DROP") == "ERR bad-line"
    :long_line => expect send(connection, "x".repeat(2000)) == "ERR bad-line"
  }

  deed is :list | :begin_line
}

test "each customer gets just its share, whatever anyone does with their connections" (
  steps: Steps,
) {
  set_time_limit(120s)
  (capacity, share) = each((3, 1), (11, 2))

  // Few generated steps would otherwise reach a share.
  opening = List.filled(share + 1, Step.sign_in(:acme))
  with_small_server(capacity, () => {
    var clients = List<Client>()
    for i, step in opening + steps {
      next_step = Clock.monotonic() + step_time
      name = "client-{i}"
      match step {
        :sign_in(customer) => {
          check_sign_in(edit clients, Client { name, customer, last_step: i }, share)
        }
        :wrong_token(customer) => {
          expect send(name, "ACCOUNT {customer.name} ids wrong-token-0123456789") == "ERR denied"
        }
        :act(number, deed) if not clients.is_empty() => {
          client = clients.remove(Int(number) % clients.size)
          if perform(client.name, deed) { clients.push(Client { ..client, last_step: i }) }
        }
        :act(_, _) | :pause => {}
      }

      expect clients.all(client => not is_closed(client.name))
      wait(next_step - Clock.monotonic())
    }
  })
}

fn try_sign_in(customer: Str, system: Str) -> Text { send(system, account_line(customer, system)) }

test "a connection is silent after 5 s, even partway through a line, and its requests stay" {
  with_small_server(4, () => {
    since = checkpoint()
    sign_in("acme", "ids")
    unfinished = each<Text>("", "RELEASE 192.0.2.7", "RELEASE 192.0.2.7".pad_end(1025))
    expect write_bytes("ids", "REQUEST 192.0.2.7\n{unfinished}", 1s).bytes() == "OK 1\n"
    wait(4700ms)
    expect try_sign_in("acme", "noc") == "ERR try-later"

    wait(300ms)
    sign_in("acme", "noc")
    expect is_closed("ids")
    expect listing("noc") == ["192.0.2.7 ids"]
    expect route_lines(since).size == 1
  })
}

test "a line that's too long is refused without waiting for its end" {
  with_small_server(4, () => {
    sign_in("acme", "ids")
    expect write_bytes("ids", "x".repeat(1026), 1s).bytes() == "ERR bad-line\n"
  })
}

test "a connection isn't silent while its reply waits for the disk, or for 5 s afterward" {
  with_small_server(4, () => {
    sign_in("acme", "ids")
    set_disk_fault(:slow(8s))
    expect write_bytes("ids", "REQUEST 192.0.2.7\n", 7s).bytes() == ""
    expect try_sign_in("acme", "noc") == "ERR try-later"
    expect write_bytes("ids", "", 5s).bytes() == "OK 1\n"
    wait(4s)
    expect try_sign_in("acme", "noc") == "ERR try-later"
  })
}

test "a connection isn't silent while the rest of its list is unsent" {
  with_small_server(4, () => {
    sign_in("acme", "ids")
    _ = send("ids", List.filled_by(4000, i => "REQUEST 2001:db8:a::{i.hex(1)}").join("\n"))
    _ = write_bytes("ids", "LIST\n", 0s)
    wait(30s)
    expect try_sign_in("acme", "noc") == "ERR try-later"
    expect write_bytes("ids", "", 5s).bytes().ends_with("END\n")
  })
}

test "sign-ins at the same time get each free or silent place once" {
  with_small_server(16, () => {
    for system in ["dead-1", "dead-2", "busy"] { sign_in("acme", system) }
    wait(6s)
    expect send("busy", "LIST") == "END"

    replies = tasks.map_index(8, i => try_sign_in("acme", "new-{i}"))
    expect replies.sorted() == List<Text>.filled(5, "ERR try-later") + ["OK", "OK", "OK"]
    expect is_closed("dead-1") and is_closed("dead-2") and not is_closed("busy")
  })
}

test "a connection that's dropped for not reading stops counting" {
  with_small_server(4, () => {
    sign_in("acme", "ids")
    _ = write_bytes("ids", "LIST\n".repeat(20_000), 0s)
    wait(2m)
    sign_in("acme", "noc")
  })
}

test "a full server still drops an idle customer to make room" {
  with_small_server(1, () => {
    sign_in("acme", "ids")
    expect try_sign_in("bolt", "edge") == "ERR try-later"
    wait(6s)
    sign_in("bolt", "edge")
    expect is_closed("ids")
  })
}

test "a shutdown doesn't wait for a silent customer" {
  with_small_server(4, () => {
    sign_in("acme", "ids")
    since = checkpoint()
    send_sigterm()
    expect checkpoint().at - since.at < 2000
  })
}

test "a reply that the client doesn't take is owed for a minute" {
  with_small_server(4, () => {
    sign_in("acme", "ids")
    _ = send("ids", List.filled_by(1000, i => "REQUEST 2001:db8:a::{i.hex(1)}").join("\n"))
    _ = write_bytes("ids", "LIST\n", 0s)
    wait(59s)
    expect try_sign_in("acme", "noc") == "ERR try-later"
    wait(2s)
    sign_in("acme", "noc")
  })
}

test "a client that's slowly taking a reply isn't silent until 5 s after it has all of it" {
  with_small_server(4, () => {
    socket = net.connect("127.0.0.1", scenarios.port)
    requests = List.filled_by(1000, i => "REQUEST 2001:db8:a::{i.hex(1)}\n").join("")
    expect Net.write(socket, "{account_line("acme", "ids")}\n{requests}LIST\n") is :sent

    var replies = List<u8>()
    for _ in 0..10 {
      wait(10s)
      expect try_sign_in("acme", "noc") == "ERR try-later"
      expect Net.read(socket, edit replies, 1000) is :ok(_)
    }

    while not replies.ends_with("END\n") { replies.extend(socket.next() else panic("closed")) }
    wait(4s)
    expect try_sign_in("acme", "noc") == "ERR try-later"
    wait(2s)
    sign_in("acme", "noc")
  })
}
