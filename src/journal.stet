// The latest announcements and withdrawals, numbered from 0 in the order in which they happened.
// They're saved with the requests that caused them, so a crash can't come between the two.
import bytes { Bytes }
import ./addresses { Address }
import ./customers { Requester }

pub type Action = announce | withdraw

// `requester` is the one that asked for the address first, or that held it last. `is_expiry`
// marks a withdrawal whose last request ended by itself.
pub data Change is Bytes {
  action: Action,
  address: Address,
  requester: Requester,
  is_expiry: Bool = false,
}

// Whether an address is dropped once an announcer has applied the changes. It's none if they
// announce the address while it's dropped, or withdraw it while it isn't.
pub spec fn replay(changes: [Change], address: Address, was_dropped: Bool) -> Bool? {
  last = changes.last() else return was_dropped
  is_dropped = try replay(changes[..changes.size - 1], address, was_dropped)
  if last.address != address { return is_dropped }
  match last.action {
    :announce => if is_dropped { none } else { some(true) }
    :withdraw => if is_dropped { some(false) } else { none }
  }
}

pub proof fn replay_joined(first: [Change], second: [Change], address: Address, was_dropped: Bool) {
  claim if replay(first, address, was_dropped) is some(is_dropped) {
    replay(first + second, address, was_dropped) == replay(second, address, is_dropped)
  }
}

pub proof fn replay_withdrawals(changes: [Change], address: Address, was_dropped: Bool) {
  require every change in changes { change.action is :withdraw }

  spec times = changes.count(change => change.address == address)
  claim if times == 0 { replay(changes, address, was_dropped) == was_dropped }
  claim if times == 1 and was_dropped { replay(changes, address, was_dropped) == false }
}

// Consecutive changes, of which the first has the number `first`.
pub data Batch { first: Int, changes: List<Change> }

pub fn Batch.end(self) -> Int { @first + @changes.size }

// The changes before `first` have been dropped, and those before `first_unlogged` are in the log.
pub type Journal {
  pub readonly first: Int = 0,
  pub readonly first_unlogged: Int = 0,
  pub readonly changes: List<Change> = [],
}

pub fn Journal.new() -> Journal { Journal {} }

// A snapshot has the position and then each change, since losing a block can add very many at once.
pub data Position is Bytes { first: Int, first_unlogged: Int }

pub fn Journal.position(self) -> Position {
  Position { first: @first, first_unlogged: @first_unlogged }
}

pub fn Journal.empty_at(position: Position) -> Journal {
  Journal { first: position.first, first_unlogged: position.first_unlogged }
}

// The number that the next change will have.
pub fn Journal.end(self) -> Int { @first + @changes.size }

pub fn Journal.add(edit self, change: Change) { @changes.push(change) }

// Returns the changes from `first` on, or none if the journal doesn't have them all.
pub fn Journal.since(self, first: Int) -> Batch? {
  if not (@first <= first <= @end()) { return none }
  Batch { first, changes: copy @changes[first - @first..] }
}

pub fn Journal.unlogged(self) -> Batch {
  @since(@first_unlogged) else panic("a change is kept until it's logged")
}

// Notes that the changes before `end` are in the log, and drops the older ones among them. At least
// the last `keep` stay, for a reader that's a little behind.
pub fn Journal.mark_logged(edit self, end: Int, keep: Size) {
  require end <= @end()
  claim @first_unlogged == max(old @first_unlogged, end)

  // The changes that stay keep their numbers, and none is dropped before it's in the log.
  claim @first >= old @first and @changes == (old @changes)[@first - old @first..]
  claim @first == old @first or @first <= @first_unlogged - keep

  @first_unlogged = max(@first_unlogged, end)

  // Dropping moves all the rest, so it waits until there are many to drop.
  surplus = @first_unlogged - @first - keep
  if surplus >= keep {
    @changes.remove_range(0, surplus)
    @changes.shrink_to_fit()
    @first += surplus
  }
}
