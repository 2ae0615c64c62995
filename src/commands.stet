// The commands that change the saved state, and the shape in which the engine saves them.
import bytes { Bytes }
import ./addresses { Address }
import ./blackholes { Takeover }
import ./customers { Assignments, Name, Requester }
import ./ends { Cutoff, End }

// What becomes of a request that isn't a renewal. It's put off while memory is short.
pub type IfNew = add(now: Moment) | put_off

// This borrows from a `SavedCommand`, since copying the names would slow every request. `expire`
// names no system, because the request that's due may have changed hands.
pub type Command =
  | assign(read Assignments)
  | request(read Requester, Address, End?, IfNew)
  | release(read Requester, Address)
  | take_over(read Takeover)
  | expire(customer: read Name, Address, Cutoff)
  | forget_new_ends
  | mark_logged(end: Int)

// Saved data pins this shape, since a crash leaves commands in the data files for a later start to
// carry out. So a request has three cases here, of which `renew` is one that's put off if it's new,
// and `expire` has a whole requester, whose system means nothing.
pub type SavedCommand =
  | assign(Assignments)
  | request(Requester, Address, now: Moment)
  | timed_request(Requester, Address, now: Moment, End)
  | renew(Requester, Address, End?)
  | release(Requester, Address)
  | expire(Requester, Address, Cutoff)
  | forget_new_ends
  | mark_logged(end: Int)
  | take_over(Takeover)

pub SavedCommand is Bytes

pub fn SavedCommand.command(self) -> Command {
  match self {
    :assign(assignments) => :assign(assignments)
    :request(requester, address, now) => :request(requester, address, none, :add(now))
    :timed_request(requester, address, now, end) => :request(requester, address, end, :add(now))
    :renew(requester, address, end) => :request(requester, address, end, :put_off)
    :release(requester, address) => :release(requester, address)
    :take_over(takeover) => :take_over(takeover)
    :expire(requester, address, cutoff) => :expire(requester.customer, address, cutoff)
    :forget_new_ends => :forget_new_ends
    :mark_logged(end) => :mark_logged(end)
  }
}

pub fn saved_request(
  requester: Requester,
  address: Address,
  end: End?,
  if_new: IfNew,
) -> SavedCommand {
  claim result.command() == Command.request(requester, address, end, if_new)

  match (if_new, end) {
    (:add(now), none) => :request(requester, address, now)
    (:add(now), some(given)) => :timed_request(requester, address, now, given)
    (:put_off, _) => :renew(requester, address, end)
  }
}
