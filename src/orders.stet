// Has the engine carry out what a customer has sent: its *orders*, which are requests and releases,
// and its takeovers.
import server/state_machine
import ./addresses { Address }
import ./blackholes { Refusal, Takeover }
import ./commands { Command, IfNew, SavedCommand }
import ./customers { Name, Requester }
import ./ends { End, RunId }
import ./memory
import ./protocol { Order }
import ./runs { CurrentRun }
import ./state { Answer, Engine, Query, QueryResult, State }
import ./turns

// Whether the end is the one that was asked for at `now`, in this run.
spec fn is_end_for(end: End?, duration: Duration?, now: Moment, run: RunId) -> Bool {
  wanted = duration else return end is none
  end is some(given) and given.time == now + wanted and given.run == run
}

// Whether the command is the order, in this requester's name.
spec fn is_command_for(
  command: Command,
  order: Order,
  requester: Requester,
  now: Moment,
  run: RunId,
) -> Bool {
  match order {
    :request(address, duration) => {
      command is :request(by, at, end, _)
        and by == requester
        and at == address
        and is_end_for(end, duration, now, run)
    }
    :release(address) => command is :release(by, at) and by == requester and at == address
  }
}

// Returns the engine's reply to each order. If a renewal can't be saved, this interrupts the run,
// which leads to a grace for every customer. Call it within a turn, so that nothing ends first.
pub fn carry_out(orders: [Order], requester: Requester, run: RunId) -> List<state.Reply> {
  // The engine is given just these orders, in order, in this requester's name.
  claim before state_machine.call_all<State, SavedCommand, Query, Answer, Refusal, QueryResult>(
    _, sent,
  ) {
    last Clock.now returned time and sent.size == orders.size and every i in 0..sent.size {
      sent[i] is :execute(saved)
        and is_command_for(saved.command(), orders[i], requester, time, run)
    }
  }

  // Nothing is added while memory is short, and no request is held back unless it is.
  claim before state_machine.call_all<State, SavedCommand, Query, Answer, Refusal, QueryResult>(
    _, sent,
  ) {
    any memory.reserve_for_orders(_) returned reserved {
      every call in sent {
        call is :execute(saved)
          and if saved.command() is :request(_, _, _, marked) {
            (marked is :put_off) == (reserved is none)
          }
      }
    }
  }

  room = memory.reserve_for_orders(orders.size)  // It's kept until the engine answers.
  now = Clock.now()
  if_new: IfNew = if room is none { :put_off } else { :add(now) }
  calls: List<state.Call> = orders.map(order => match order {
    :request(address, duration) => {
      end = duration.map(length => End { time: now + length, run })
      :execute(commands.saved_request(requester, address, end, if_new))
    }
    :release(address) => :execute(:release(requester, address))
  })

  replies = state_machine.call_all(Engine, calls)
  if has_unsaved_renewal(orders, replies, requester) { CurrentRun.interrupt() }
  replies
}

fn has_unsaved_renewal(orders: [Order], replies: [state.Reply], requester: Requester) -> Bool {
  var unsaved = List<Address>()
  for i, reply in replies {
    if reply is :failed(failure)
        and orders[i] is :request(address, _)
        and runs.is_disk_failure(failure) {
      unsaved.push(address)
    }
  }

  if unsaved.is_empty() { return false }

  // If the disk is failing too badly to tell, they may be renewals.
  state.holds_any(requester, unsaved) catch failure { runs.is_disk_failure(failure) }
}

// Waits for its turn, and returns how many requests the system held, or none if it's put off.
pub fn take_over(heir: Requester, system: Name) -> Size? {
  require system != heir.system

  try turns.for_takeover(heir.customer, () => {
    take_over_if_room(Takeover { heir, system, run: CurrentRun.id() })
  })
}

// Returns none unless there's room for all of the customer's requests to change hands.
fn take_over_if_room(takeover: Takeover) -> Size? {
  request_count = state.request_count(takeover.heir.customer) catch _ { return none }
  _room = try memory.reserve_for_takeover(request_count)  // It's kept until the engine answers.
  state.take_over(takeover)
}
