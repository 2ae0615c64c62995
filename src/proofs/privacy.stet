// Proves that what a customer is told doesn't depend on other customers' requests. Nothing calls
// this code. It says nothing of timing, or of a `try-later` when the shared disk or memory is full.
part of state

type Outcome = answered(Answer) | refused(Refusal)

fn outcome_of(edit state: State, command: Command) -> Outcome {
  :answered(state.execute(command) catch refusal { return :refused(refusal) })
}

// Whether the command is the customer's own, or the operator's change of blocks.
fn concerns(command: Command, customer: Name) -> Bool {
  match command {
    :request(requester, _, _, _) | :release(requester, _) => requester.customer == customer
    :expire(owner, _, _) => owner == customer
    :take_over(takeover) => takeover.heir.customer == customer
    :assign(_) => true
    :forget_new_ends | :mark_logged(_) => false
  }
}

// Takes two servers that have the same blocks, and that agree on this customer's requests and
// perhaps on nobody else's. `busy` runs every command, and `quiet` leaves out the other customers'.
// The customer gets the same counts and refusals from both, and then the same page of its list.
pub fn others_make_no_difference(
  edit busy: State,
  edit quiet: State,
  customer: Name,
  commands: [Command],
  after: Address?,
) -> Bool fails nothing {
  proved require blackholes.agree_on(busy.table, quiet.table, customer)
  claim result

  for command in commands {
    // Whatever else differs, the two go on agreeing on this customer's requests.
    invariant blackholes.agree_on(busy.table, quiet.table, customer)

    spec (busy_before, quiet_before) = (busy.table, quiet.table)
    proof blackholes.same_view(busy.table, quiet.table, customer, none)
    if command is :take_over(takeover) and takeover.heir.customer == customer {
      proof blackholes.same_held(busy.table, quiet.table, takeover.giver())
    }

    outcome = outcome_of(edit busy, command)
    if concerns(command, customer) {
      if outcome_of(edit quiet, command) != outcome { return false }
      prove if outcome is :answered(_) {
        blackholes.agree_on(busy.table, quiet.table, customer)
      } by {
        same_step(busy_before, busy.table, quiet_before, quiet.table, command, customer)
      }
    } else {
      prove if outcome is :answered(_) {
        blackholes.agree_on(busy_before, busy.table, customer)
      } by {
        others_step(busy_before, busy.table, command, customer)
      }
    }
  }

  proof blackholes.same_view(busy.table, quiet.table, customer, after)
  :page(busy_page) = busy.look_up(:page(customer, after)) else return false
  :page(quiet_page) = quiet.look_up(:page(customer, after)) else return false
  busy_page == quiet_page
}

// Nobody else's command changes a customer's requests.
proof fn others_step(before: Table, after: Table, command: Command, customer: Name) {
  require not concerns(command, customer),
    refusal_of(before, command) is none,
    is_carried_out(before, after, command)
  claim blackholes.agree_on(before, after, customer)

  match command {
    :request(requester, address, _, _) | :release(requester, address) =>
      before.assignments.has_one_owner(customer, requester.customer, address)
    :expire(owner, address, _) => before.assignments.has_one_owner(customer, owner, address)
    :assign(_) | :take_over(_) | :forget_new_ends | :mark_logged(_) => {}
  }
}

// A command has the same effect on a customer's requests, whatever else the table has.
proof fn same_step(
  a: Table,
  a_after: Table,
  b: Table,
  b_after: Table,
  command: Command,
  customer: Name,
) {
  require blackholes.agree_on(a, b, customer),
    concerns(command, customer),
    refusal_of(a, command) is none
  require is_carried_out(a, a_after, command), is_carried_out(b, b_after, command)
  claim blackholes.agree_on(a_after, b_after, customer)

  if command is :assign(assignments) {
    prove every address: Address {
      if assignments.allows(customer, address) {
        a_after.held.get(address) == b_after.held.get(address)
      }
    } by {
      if not a.assignments.allows(customer, address) {
        blackholes.inherits_nothing(a, a_after, customer, address)
        blackholes.inherits_nothing(b, b_after, customer, address)
      }
    }
  }
}
