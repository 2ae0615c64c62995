// Who gets a connection, and who keeps one, on a server that's small enough to fill.
import server/scenarios { close, wait, write_bytes }
import ./scenes { account_line, send, with_small_server }

with scenarios

fn is_closed(connection: Str) -> Bool { write_bytes(connection, "", 1ms).is_closed() }

type Customer = acme | bolt

// What a client does on a connection that's signed in.
type Deed = list | begin_line | hang_up | bad_line | long_line

type Step = sign_in(Customer) | wrong_token(Customer) | act(client: u8, Deed) | pause
type Steps = List<Step> where it.size <= 20

// Each step takes this long, so a client is silent from the third step after its last deed.
const step_time = 2s

data Client { name: Text, customer: Customer, last_step: Int }

// Signs in, and checks the reply and who's closed against the rule for shares.
fn check_sign_in(edit clients: List<Client>, newcomer: Client, share: Int) {
  own = clients.filter(client => client.customer == newcomer.customer)
  silent = own.filter(client => step_time * (newcomer.last_step - client.last_step) >= 5s)
  reply = send(newcomer.name, account_line(newcomer.customer.name, newcomer.name))
  if own.size == share and silent.is_empty() {
    expect reply == "ERR try-later" and is_closed(newcomer.name)
    return close(newcomer.name)
  }

  expect reply == "OK"
  if own.size == share {
    [replaced] = silent.filter(client => is_closed(client.name)) else panic("one has to be closed")
    close(replaced.name)
    clients.retain(client => client != replaced)
  }

  clients.push(newcomer)
}

// Returns whether the connection is still open afterward.
fn perform(connection: Str, deed: Deed) -> Bool {
  match deed {
    :list => expect send(connection, "LIST") == "END"
    :begin_line => expect write_bytes(connection, " ", 1ms).bytes() == ""
    :hang_up => close(connection)
    :bad_line => expect send(connection, "DROP") == "ERR bad-line"
    :long_line => expect send(connection, "x".repeat(2000)) == "ERR bad-line"
  }

  deed is :list | :begin_line
}

test "each customer gets just its share, whatever anyone does with their connections" (
  steps: Steps,
) {
  set_time_limit(120s)
  (capacity, share) = each((3, 1), (11, 2))

  // Few generated steps would otherwise reach a share.
  opening = List.filled(share + 1, Step.sign_in(:acme))
  with_small_server(capacity, () => {
    var clients = List<Client>()
    for i, step in opening + steps {
      next_step = Clock.monotonic() + step_time
      name = "client-{i}"
      match step {
        :sign_in(customer) => {
          check_sign_in(edit clients, Client { name, customer, last_step: i }, share)
        }
        :wrong_token(customer) => {
          expect send(name, "ACCOUNT {customer.name} ids wrong-token-0123456789") == "ERR denied"
          close(name)
        }
        :act(number, deed) if not clients.is_empty() => {
          client = clients.remove(Int(number) % clients.size)
          if perform(client.name, deed) { clients.push(Client { ..client, last_step: i }) }
        }
        :act(_, _) | :pause => {}
      }

      expect clients.all(client => not is_closed(client.name))
      wait(next_step - Clock.monotonic())
    }
  })
}
