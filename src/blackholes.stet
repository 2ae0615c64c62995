// Who holds which address, and the rules for changing that. Nothing here waits or uses a port.
import bytes { Bytes }
import sorted { SortedMap }
import ./addresses { Address }
import ./customers { Assignments, Name, Requester }
import ./journal { Change }

// These keep one customer from using up the memory that all of them share.
const max_requests_per_customer = 100_000
const max_requesters_per_address = 1000

pub type Refusal = outside_blocks | not_held | too_many

// An address that's being dropped. Its requesters are in the order in which they asked.
pub data Blackhole is Bytes { since: Moment, requesters: List<Requester> }

pub type Table {
  pub readonly assignments: Assignments = Assignments.empty(),
  pub readonly held: SortedMap<Address, Blackhole> = SortedMap.new(),
  request_counts: Map<Name, Int> = Map(),
}

pub fn Table.new() -> Table { Table {} }

// Replaces the assignments, and releases the requests that are now outside their customer's blocks.
// Returns the withdrawals.
pub fn Table.assign(edit self, assignments: Assignments) -> List<Change> {
  var kept = Table { assignments }, withdrawals = List<Change>()
  for (address, blackhole) in @held.pairs() {
    for requester in blackhole.requesters {
      if kept.assignments.allows(requester.customer, address) {
        kept.add(requester, address, blackhole.since)
      }
    }

    if kept.count(address) == 0 {
      requester = blackhole.requesters.last() else panic("a blackhole has a requester")
      withdrawals.push(Change { action: :withdraw, address, requester })
    }
  }

  self = kept
  withdrawals
}

// Puts back a blackhole from a snapshot, which has the assignments first.
pub fn Table.restore(edit self, address: Address, blackhole: Blackhole) {
  for requester in blackhole.requesters {
    if not @assignments.allows(requester.customer, address) or @holds(requester, address) {
      panic("a snapshot has each request once, and inside its customer's blocks")
    }

    @add(requester, address, blackhole.since)
  }
}

// How many requesters hold the address.
pub fn Table.count(self, address: Address) -> Size {
  if @held.get(address) is some(blackhole) { blackhole.requesters.size } else { 0 }
}

pub fn Table.holds(self, requester: Requester, address: Address) -> Bool {
  @held.get(address) is some(blackhole) and blackhole.requesters.has(requester)
}

pub fn Table.request_count(self, customer: Name) -> Int { @request_counts.get(customer) else 0 }

fn Table.has_room(self, customer: Name, address: Address) -> Bool {
  @request_count(customer) < max_requests_per_customer
    and @count(address) < max_requesters_per_address
}

// Returns the announcement, if this is the address's first requester.
pub fn Table.request(edit self, requester: Requester, address: Address, now: Moment) -> Change? {
  if not @assignments.allows(requester.customer, address) { fail Refusal.outside_blocks }
  if @holds(requester, address) { return none }
  if not @has_room(requester.customer, address) { fail Refusal.too_many }

  @add(requester, address, now)
  if @count(address) == 1 { Change { action: :announce, address, requester } } else { none }
}

fn Table.add(edit self, requester: Requester, address: Address, since: Moment) {
  @held.get_or_insert(address, Blackhole { since, requesters: [] }).requesters.push(requester)
  @request_counts.get_or_insert(requester.customer, 0) += 1
}

// Returns the withdrawal, if this was the address's last requester.
pub fn Table.release(edit self, requester: Requester, address: Address) -> Change? {
  if not @assignments.allows(requester.customer, address) { fail Refusal.outside_blocks }
  edit blackhole = @held.get(address) else fail Refusal.not_held
  index = blackhole.requesters.find(requester) else fail Refusal.not_held
  _ = blackhole.requesters.remove(index)
  @request_counts.get_or_insert(requester.customer, 0) -= 1
  if not blackhole.requesters.is_empty() { return none }

  _ = @held.remove(address)
  Change { action: :withdraw, address, requester }
}

// Part of a customer's list. If there may be more, `resume_after` is the last address in it.
pub data Page { entries: List<(Address, Blackhole)> = [], resume_after: Address? = none }

// Returns the customer's blackholes that come after an address, in order. The page ends once it has
// `max_requests` requests, but never partway through an address.
pub fn Table.page(self, customer: Name, after: Address?, max_requests: Size) -> Page {
  blocks = @assignments.blocks.get(customer) else return Page {}
  var page = Page {}, requests = 0
  for block in blocks {
    var entries = @held.iter().at_least(block.first).at_most(block.last)
    if after is some(address) { entries = entries.greater_than(address) }
    while entries.next() is some(entry) {
      page.entries.push((entry.key, entry.value))
      requests += entry.value.requesters.size
      if requests >= max_requests { return Page { ..page, resume_after: entry.key } }
    }
  }

  page
}
