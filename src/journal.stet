// The latest announcements and withdrawals, numbered from 0 in the order in which they happened.
// They're saved with the requests that caused them, so a crash can't come between the two.
import bytes { Bytes }
import ./addresses { Address }
import ./customers { Requester }

pub type Action = announce | withdraw

// `requester` is the one that asked for the address first, or that held it last.
pub data Change is Bytes { action: Action, address: Address, requester: Requester }

// Consecutive changes, of which the first has the number `first`.
pub data Batch { first: Int, changes: List<Change> }

pub fn Batch.end(self) -> Int { @first + @changes.size }

// The changes before `first` have been dropped, and those before `first_unlogged` are in the log.
pub type Journal {
  first: Int = 0,
  first_unlogged: Int = 0,
  pub readonly changes: List<Change> = [],
}

pub fn Journal.new() -> Journal { Journal {} }

// A snapshot has the position and then each change, since losing a block can add very many at once.
pub data Position is Bytes { first: Int, first_unlogged: Int }

pub fn Journal.position(self) -> Position {
  Position { first: @first, first_unlogged: @first_unlogged }
}

pub fn Journal.empty_at(position: Position) -> Journal {
  Journal { first: position.first, first_unlogged: position.first_unlogged }
}

// The number that the next change will have.
pub fn Journal.end(self) -> Int { @first + @changes.size }

pub fn Journal.add(edit self, change: Change) { @changes.push(change) }

// Returns the changes from `first` on, or none if the journal doesn't have them all.
pub fn Journal.since(self, first: Int) -> Batch? {
  if not (@first <= first <= @end()) { return none }
  Batch { first, changes: copy @changes[first - @first..] }
}

pub fn Journal.unlogged(self) -> Batch {
  @since(@first_unlogged) else panic("a change is kept until it's logged")
}

// Notes that the changes before `end` are in the log, and drops the older ones among them. At least
// the last `keep` stay, for a reader that's a little behind.
pub fn Journal.mark_logged(edit self, end: Int, keep: Size) {
  require end <= @end()

  @first_unlogged = max(@first_unlogged, end)

  // Dropping moves all the rest, so it waits until there are many to drop.
  surplus = @first_unlogged - @first - keep
  if surplus >= keep {
    @changes.remove_range(0, surplus)
    @first += surplus
  }
}
