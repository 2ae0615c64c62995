// Handles one customer's connection: it signs the customer in, and then answers each line.
import error
import net
import tasks
import server/auth_throttle
import server/config
import server/listener
import server/state_machine
import ./addresses { Address }
import ./blackholes { Refusal }
import ./customers { Name, Requester }
import ./protocol { max_line_size }
import ./state { Command, Engine }

const signed_in_idle_timeout = 10m

pub const options: listener.Options = listener.Options {
  idle_timeout: 10s,
  shutdown_timeout: 4s,
  files_per_connection: 0,
  limits: tasks.Limits { cpu: :per_slice(10s), memory: 4 << 20 },

  // Requests outlive their connection, so an idle client loses nothing by making room.
  evict_when_full: :any_idle,
}

pub fn handle_connection(edit connection: listener.Connection, tokens: config.Tokens) {
  requester = sign_in(edit connection, tokens) else return
  connection.idle_timeout = signed_in_idle_timeout
  loop {
    connection.mark_idle()

    // An unknown line closes the connection, since the client may be speaking another protocol.
    line = protocol.parse_line(connection.read_line(max_line_size))
      else return connection.send("ERR bad-line\n")
    match line {
      :request(address) => connection.send(run_command(:request(requester, address, Clock.now())))
      :release(address) => connection.send(run_command(:release(requester, address)))
      :list => send_list(edit connection, requester.customer)
      :bad_address => connection.send("ERR bad-address\n")
    }
  }
}

// Reads the account line and answers it. Returns none if the client isn't let in.
fn sign_in(edit connection: listener.Connection, tokens: config.Tokens) -> Requester? {
  connection.mark_idle()
  line = connection.read_line(max_line_size)
  account = protocol.parse_account_line(line) else {
    connection.send("ERR sign-in-first\n")
    return none
  }

  match auth_throttle.verify_token_text(connection.socket, account.token, tokens) {
    :valid(owner) if owner == account.customer and Name.of(owner) is some(customer) => {
      connection.send("OK\n")
      return Requester { customer, system: account.system }
    }
    :valid(_) | :invalid => connection.send("ERR denied\n")
    :try_later => connection.send("ERR try-later\n")
  }

  none
}

fn run_command(command: Command) -> Text {
  answer = state_machine.execute(Engine, command) catch e {
    return match e {
      Refusal(refusal) => protocol.refusal_reply(refusal)
      error.Error(failure) => protocol.failure_reply(failure)
    }
  }

  :count(count) = answer else panic("a customer's command is answered with a count")
  "OK {count}\n"
}

fn send_list(edit connection: listener.Connection, customer: Name) {
  var after: Address? = none
  loop {
    page = state.page(customer, after) catch _ { return connection.send("ERR try-later\n") }
    lines = page.entries.map(((address, blackhole)) => protocol.list_line(address, blackhole))
    connection.send(lines.join(""))
    after = page.resume_after else return connection.send("END\n")
  }
}

// The listener calls this whenever a connection ends, unless handle_connection returned normally.
pub fn send_goodbye(socket: net.Conn, reason: listener.EndReason) {
  match reason {
    :full => _ = Net.write(socket, "ERR try-later\n")
    :too_long => _ = Net.write(socket, "ERR bad-line\n")
    :draining | :idle | :stopped(_) | :closed | :aborted => {}
  }
}
