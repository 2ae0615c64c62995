// Handles one customer's connection: it signs the customer in, and then answers each line.
import net
import tasks
import server/auth_throttle
import server/config
import server/listener
import ./addresses { Address }
import ./customers { Name, Requester }
import ./orders
import ./protocol { Order, max_line_size }
import ./runs { CurrentRun }
import ./shares { Seat }
import ./state
import ./turns

const signed_in_idle_timeout = 10m
const max_orders_at_once = 256

// How much a client may send while it isn't reading. That fits a line for each request in a quota,
// with the longest address and duration.
const max_read_ahead = 7 << 20

pub const options: listener.Options = listener.Options {
  idle_timeout: 10s,
  shutdown_timeout: 4s,
  files_per_connection: 0,
  memory_per_connection: 256 << 10,
  limits: tasks.Limits { cpu: :per_slice(10s), memory: 3 * max_read_ahead + (4 << 20) },

  // Requests outlive their connection, so an idle client loses nothing by making room.
  evict_when_full: :any_idle,

  // The listener can't tell customers apart, so it would hold up or reject one's new clients for
  // another's. A sign-in is cheap, and all that follows it waits for a turn.
  queues_new_callers: false,
  accept_queue_timeout: forever,
}

// The longest that the listener keeps a connection after its last reply.
const max_linger = options.close_wait * 4

pub fn handle_connection(edit connection: listener.Connection, tokens: config.Tokens) {
  // A client acts, and lists, only as the requester that it has signed in as.
  claim before orders.carry_out(_, actor, _) {
    last sign_in returned some(signed_in) and signed_in == actor
  }

  claim before state.take_over(takeover) {
    last sign_in returned some(signed_in) and signed_in == takeover.heir
  }

  claim before state.page(customer, _) {
    last sign_in returned some(signed_in) and signed_in.customer == customer
  }

  // Only a customer's own token uses its share, and no client is served outside a share.
  claim before shares.take_seat(customer, _) {
    last sign_in returned some(signed_in) and signed_in.customer == customer
  }

  claim before orders.carry_out(_, _, _) { shares.take_seat returned some(_) }
  claim before state.take_over(_) { shares.take_seat returned some(_) }
  claim before state.page(_, _) { shares.take_seat returned some(_) }

  claim before sign_in(_, given) { identical(given, tokens) }
  claim never uses state.Engine except [
    orders.carry_out,
    state.request_count,
    state.take_over,
    state.page,
  ]

  // Any other way to reply stops reading, so it would be stuck if the client were still sending.
  claim never uses network except [
    send,
    listener.Connection.read_line,
    listener.Connection.fill_buffer,
    shares.take_seat,
    shares.limit_lingering,
    auth_throttle.verify_token_text,
  ]

  requester = sign_in(edit connection, tokens) else return
  seat = shares.take_seat(requester.customer, connection.socket)
    else return turn_away(edit connection, "ERR try-later\n")
  send(edit connection, "OK\n")
  connection.idle_timeout = signed_in_idle_timeout
  loop {
    connection.mark_idle()

    // An unknown line closes the connection, since the client may be speaking another protocol.
    line = protocol.parse_line(next_line(edit connection, seat))
      else return turn_away(edit connection, "ERR bad-line\n")
    match line {
      :order(first) => {
        burst = read_waiting_orders(edit connection, first)
        send(edit connection, answer_orders(burst, requester))
      }
      :takeover(system) if system != requester.system => {
        send(edit connection, answer_takeover(requester, system))
      }
      :list(with_ends) => send_list(edit connection, requester.customer, with_ends)
      :bad_address => refuse(edit connection, requester.customer, "ERR bad-address\n")
      :bad_duration => refuse(edit connection, requester.customer, "ERR bad-duration\n")
      :takeover(_) | :bad_system => refuse(edit connection, requester.customer, "ERR bad-system\n")
    }
  }
}

// Reads the account line and checks its token. Returns none if it has turned the client away.
fn sign_in(edit connection: listener.Connection, tokens: config.Tokens) -> Requester? {
  // A client is only let in as the customer that its token belongs to.
  claim if succeeds and result is some(requester) {
    any auth_throttle.verify_token_text(_, _, given) returned outcome {
      identical(given, tokens) and outcome is :valid(owner) and owner == requester.customer
    }
  }

  connection.mark_idle()
  line = connection.read_line(max_line_size)
  account = protocol.parse_account_line(line) else {
    turn_away(edit connection, "ERR sign-in-first\n")
    return none
  }

  match auth_throttle.verify_token_text(connection.socket, account.token, tokens) {
    :valid(owner) if owner == account.customer and Name.of(owner) is some(customer) => {
      return Requester { customer, system: account.system }
    }
    :valid(_) | :invalid => turn_away(edit connection, "ERR denied\n")
    :try_later => turn_away(edit connection, "ERR try-later\n")
  }

  none
}

// Waits for each piece of a line separately, since a client that's sending one isn't silent.
fn next_line(edit connection: listener.Connection, seat: Seat) -> List<u8> {
  while is_unfinished_line(connection.buffered()) {
    if not seat.keep_through(() => connection.fill_buffer()) { fail listener.EndReason.closed }
  }

  connection.read_line(max_line_size)
}

// Whether `read_line` would wait for more. It allows an extra byte, which may be a CR.
fn is_unfinished_line(input: [u8]) -> Bool {
  input.size <= max_line_size + 1 and not input.has('\n')
}

// Returns `first`, and the orders that have already arrived right behind it. They share one wait
// for the disk, which matters when a script sends thousands during an attack.
fn read_waiting_orders(edit connection: listener.Connection, first: Order) -> List<Order> {
  var burst: List<Order> = [first]
  while burst.size < max_orders_at_once {
    end = connection.buffered().first_items(max_line_size).find('\n') else break
    some(:order(order)) = protocol.parse_line(connection.buffered()[..end]) else break
    burst.push(order)
    connection.skip(end + 1)
  }

  burst
}

// Returns a line of reply for each order.
fn answer_orders(burst: [Order], requester: Requester) -> Text {
  lines = turns.for_lines(requester.customer, burst.size, () => {
    reply_lines(orders.carry_out(burst, requester, CurrentRun.id()))
  })

  lines else "ERR try-later\n".repeat(burst.size)
}

fn reply_lines(replies: [state.Reply]) -> Text {
  var lines = ""
  for reply in replies {
    match reply {
      :answered(:count(count)) => lines.add("OK {count}\n")
      :refused(refusal) => lines.add(protocol.refusal_reply(refusal))
      :failed(failure) => lines.add(protocol.failure_reply(failure))
      :answered(:done) | :looked_up(_) => panic("an order is answered with a count")
    }
  }

  lines
}

// Returns the line of reply.
fn answer_takeover(heir: Requester, system: Name) -> Text {
  require system != heir.system

  count = orders.take_over(heir, system) catch failure { return protocol.failure_reply(failure) }
  if count is some(taken) { "OK {taken}\n" } else { "ERR try-later\n" }
}

fn send_list(edit connection: listener.Connection, customer: Name, with_ends: Bool) {
  var after: Address? = none
  loop {
    found = turns.for_lines(
      customer,
      state.requests_per_page,
      () => state.page(customer, after),
    ) catch _ {
      none
    }

    page = found else return send(edit connection, "ERR try-later\n")
    lines =
      page.entries.map(((address, blackhole)) => protocol.list_line(address, blackhole, with_ends))
    send(edit connection, lines.join(""))
    after = page.resume_after else return send(edit connection, "END\n")
  }
}

fn refuse(edit connection: listener.Connection, customer: Name, reply: Str) {
  turns.pass(customer)
  send(edit connection, reply)
}

// A simple script sends all of its lines before it reads a reply, so this reads on while it waits.
fn send(edit connection: listener.Connection, reply: Str) {
  connection.send_while_reading(reply, max_read_ahead)
}

// Sends a connection's last reply.
fn turn_away(edit connection: listener.Connection, reply: Str) {
  send(edit connection, reply)
  shares.limit_lingering(connection.socket, max_linger)
}

// The listener calls this whenever a connection ends, unless handle_connection returned normally.
pub fn send_goodbye(socket: net.Conn, reason: listener.EndReason) {
  match reason {
    :full => _ = Net.write(socket, "ERR try-later\n")
    :too_long => {
      _ = Net.write(socket, "ERR bad-line\n")
      shares.limit_lingering(socket.id(), max_linger)
    }
    :draining | :idle | :stopped(_) | :closed | :aborted => {}
  }
}
