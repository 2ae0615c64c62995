// Who holds which address, and the rules for requests and releases. The parts in blackholes/ have
// the table's other rules. Nothing in this module waits or uses a port.
part blackholes/blocks, blackholes/endings, blackholes/pages
part blackholes/restoring, blackholes/takeovers
part proofs/entries, proofs/takeovers, proofs/views

import bytes { Bytes }
import sorted { Entry, SortedMap }
import ./addresses { Address, Block }
import ./customers { Assignments, Name, Requester }
import ./ends { Cutoff, End, RunId }
import ./journal { Change }

// These keep one customer from using up the memory that all of them share.
const max_requests_per_customer = 100_000
const max_requesters_per_address = 1000

pub type Refusal = outside_blocks | not_held | too_many | no_memory

// One requester's hold on an address. With no end, it lasts until it's released.
pub data Request is Bytes { requester: Requester, end: End? = none }

fn Request.is_due(self, cutoff: Cutoff) -> Bool { @end is some(end) and end.has_come(cutoff) }

// An address that's being dropped. Its requests are in the order in which they were first made.
pub data Blackhole { since: Moment, requests: List<Request> }

pub Blackhole is Bytes {
  version = 2
  fn upgrade(take old: BlackholeV1) -> Blackhole {
    Blackhole { since: old.since, requests: old.requesters.map(requester => Request { requester }) }
  }
}

// A blackhole as it was saved before requests had ends.
data BlackholeV1 { since: Moment, requesters: List<Requester> }
pub BlackholeV1 is Bytes

fn Blackhole.find(self, requester: Requester) -> Size? {
  @requests.find_where(request => request.requester == requester)
}

pub type Table {
  pub readonly assignments: Assignments = Assignments.empty(),
  pub readonly held: SortedMap<Address, Blackhole> = SortedMap.new(),
  request_counts: Map<Name, Int> = Map(),
}
  claim @held.is_valid()

  // No address is dropped without a requester.
  claim every entry in @held.entries() { entry.value.requests.size > 0 }

  // Nobody holds an address outside their own blocks.
  claim every entry in @held.entries() {
    every request in entry.value.requests {
      @assignments.allows(request.requester.customer, entry.key)
    }
  }

  // Nobody is counted twice.
  claim every entry in @held.entries() {
    every request in entry.value.requests {
      entry.value.requests.count(other => other.requester == request.requester) == 1
    }
  }

  // A customer's quota counts the requests that it holds, and nothing else.
  claim every customer: Name {
    (@request_counts.get(customer) else 0) == requests_of(@held, customer)
  }

spec fn requests_of(held: SortedMap<Address, Blackhole>, customer: Name) -> Int {
  held.entries()
    .sum(entry => entry.value.requests.count(request => request.requester.customer == customer))
}

pub fn Table.new() -> Table { Table {} }

// How many requesters hold the address.
pub fn Table.count(self, address: Address) -> Size {
  if @held.get(address) is some(blackhole) { blackhole.requests.size } else { 0 }
}

pub fn Table.holds(self, requester: Requester, address: Address) -> Bool {
  @held.get(address) is some(blackhole) and blackhole.find(requester) is not none
}

pub fn Table.request_count(self, customer: Name) -> Int { @request_counts.get(customer) else 0 }

fn Table.has_room(self, customer: Name, address: Address) -> Bool {
  @request_count(customer) < max_requests_per_customer
    and @count(address) < max_requesters_per_address
}

// Returns the announcement, if this is the address's first requester.
pub fn Table.request(edit self, request: Request, address: Address, now: Moment) -> Change? {
  spec asker = request.requester

  claim if (old self).request_refusal(asker, address) is some(expected) {
    fails refusal and refusal == expected
  } else {
    succeeds and is_after_request(old self, self, request, address, now)
  }

  claim if fails { identical(self, old self) }
  claim if succeeds {
    result
      == if (old self).held.has(address) {
        none
      } else {
        some(Change { action: :announce, address, requester: asker })
      }
  }

  requester = request.requester
  if not @assignments.allows(requester.customer, address) { fail Refusal.outside_blocks }
  if @renew(request, address) { return none }
  if not @has_room(requester.customer, address) { fail Refusal.too_many }

  @add(request, address, now)
  if @count(address) == 1 { Change { action: :announce, address, requester } } else { none }
}

// Gives the requester's earlier request this one's end. Returns false if it has none.
pub fn Table.renew(edit self, request: Request, address: Address) -> Bool {
  claim result == (old self).holds(request.requester, address)
  claim if result {
    is_after_renewal(old self, self, request, address)
  } else {
    identical(self, old self)
  }

  edit blackhole = @held.get(address) else return false
  index = blackhole.find(request.requester) else return false
  blackhole.requests[index].end = request.end
  true
}

fn Table.add(edit self, request: Request, address: Address, since: Moment) {
  proved require @assignments.allows(request.requester.customer, address)
    and not @holds(request.requester, address)
  claim is_after_request(old self, self, request, address, since)

  if edit @held.get(address) is some(blackhole) {
    blackhole.requests.push(request)
  } else {
    _ = @held.put(address, Blackhole { since, requests: [request] })
  }

  @request_counts.get_or_insert(request.requester.customer, 0) += 1
}

// Returns the withdrawal, if this was the address's last requester.
pub fn Table.release(edit self, requester: Requester, address: Address) -> Change? {
  claim if (old self).release_refusal(requester, address) is some(expected) {
    fails refusal and refusal == expected
  } else {
    succeeds and is_after_release(old self, self, requester, address)
  }

  // Whoever holds an address can always release it, which `release_all` and `expire` rely on.
  claim succeeds == (old self).holds(requester, address)
  claim if fails { identical(self, old self) }
  claim if succeeds {
    result
      == if @held.has(address) {
        none
      } else {
        some(Change { action: :withdraw, address, requester })
      }
  }

  if not @assignments.allows(requester.customer, address) { fail Refusal.outside_blocks }
  edit blackhole = @held.get(address) else fail Refusal.not_held
  index = blackhole.find(requester) else fail Refusal.not_held
  remove_request(edit blackhole.requests, index)
  @request_counts.get_or_insert(requester.customer, 0) -= 1
  prove every customer: Name {
    (@request_counts.get(customer) else 0) == requests_of(@held, customer)
  }

  if not blackhole.requests.is_empty() { return none }

  spec emptied = @held
  _ = @held.remove(address)
  prove every customer: Name {
    requests_of(@held, customer) == requests_of(emptied, customer)
  }

  Change { action: :withdraw, address, requester }
}

// A list keeps its room as it empties. It grows by doubling, so this frees the room as it halves.
fn remove_request(edit requests: List<Request>, index: Size) {
  require index < requests.size
  claim identical(requests, (old requests).without(index))

  _ = requests.remove(index)
  if requests.size.is_power_of_two() { requests.shrink_to_fit() }
}

// The address's requests, in the order in which they were first made.
pub spec fn Table.requests(self, address: Address) -> List<Request> {
  if @held.get(address) is some(blackhole) { blackhole.requests } else { [] }
}

// Where the requester's own request is among them.
pub spec fn Table.position(self, requester: Requester, address: Address) -> Int? {
  @requests(address).find_where(request => request.requester == requester)
}

// Why a request has to be refused, or none if it has to succeed.
pub spec fn Table.request_refusal(self, requester: Requester, address: Address) -> Refusal? {
  if not @assignments.allows(requester.customer, address) { return :outside_blocks }
  fits = @request_count(requester.customer) < 100_000 and @requests(address).size < 1000
  if fits or @position(requester, address) is not none { none } else { :too_many }
}

// Why a release has to be refused, or none if it has to succeed.
pub spec fn Table.release_refusal(self, requester: Requester, address: Address) -> Refusal? {
  if not @assignments.allows(requester.customer, address) { return :outside_blocks }
  if @position(requester, address) is not none { none } else { :not_held }
}

// Whether `after` is what a request that succeeds at `now` makes of `before`. A new requester goes
// last, and a new address gets the request's time.
pub spec fn is_after_request(
  before: Table,
  after: Table,
  request: Request,
  address: Address,
  now: Moment,
) -> Bool {
  if before.position(request.requester, address) is not none {
    return is_after_renewal(before, after, request, address)
  }

  only_changes(before, after, request.requester, address)
    and after.held.get(address) is some(blackhole)
    and blackhole.requests == before.requests(address) + [request]
    and (before.held.has(address) or blackhole.since == now)
}

// Whether the request has taken the place of its requester's earlier one, so just its end is new.
pub spec fn is_after_renewal(
  before: Table,
  after: Table,
  request: Request,
  address: Address,
) -> Bool {
  earlier = before.requests(address)
  only_changes(before, after, request.requester, address)
    and before.position(request.requester, address) is some(index)
    and after.requests(address) == earlier[..index] + [request] + earlier[index + 1..]
}

// Whether `after` is what a release that succeeds makes of `before`. The others keep their order.
pub spec fn is_after_release(
  before: Table,
  after: Table,
  requester: Requester,
  address: Address,
) -> Bool {
  only_changes(before, after, requester, address)
    and before.position(requester, address) is some(index)
    and after.requests(address) == before.requests(address).without(index)
}

// Whether the tables differ in nothing but this requester's hold on this address.
spec fn only_changes(before: Table, after: Table, requester: Requester, address: Address) -> Bool {
  identical(after.assignments, before.assignments)
    and (every other: Address {
      other == address or after.held.get(other) == before.held.get(other)
    })
    and (every other: Requester {
      other == requester or after.holds(other, address) == before.holds(other, address)
    })
    and keeps_time(before, after, address)
}

spec fn keeps_time(before: Table, after: Table, address: Address) -> Bool {
  if before.held.get(address) is some(earlier) and after.held.get(address) is some(later) {
    later.since == earlier.since
  }
}

// A route is announced exactly when at least one requester holds the address.
pub proof fn dropped_only_while_held(table: Table, address: Address) {
  claim table.held.has(address) == any requester: Requester { table.holds(requester, address) }

  prove if table.held.get(address) is some(blackhole) {
    table.holds(blackhole.requests[0].requester, address)
  }
}
