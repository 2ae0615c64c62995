// Who holds which address, and the rules for changing that. Nothing here waits or uses a port.
part proofs/entries, proofs/takeovers, proofs/views

import bytes { Bytes }
import sorted { Entry, SortedMap }
import ./addresses { Address, Block }
import ./customers { Assignments, Name, Requester }
import ./ends { Cutoff, End, RunId }
import ./journal { Change }

// These keep one customer from using up the memory that all of them share.
const max_requests_per_customer = 100_000
const max_requesters_per_address = 1000

pub type Refusal = outside_blocks | not_held | too_many | no_memory

// One requester's hold on an address. With no end, it lasts until it's released.
pub data Request is Bytes { requester: Requester, end: End? = none }

fn Request.is_due(self, cutoff: Cutoff) -> Bool { @end is some(end) and end.has_come(cutoff) }

// An address that's being dropped. Its requests are in the order in which they were first made.
pub data Blackhole { since: Moment, requests: List<Request> }

pub Blackhole is Bytes {
  version = 2
  fn upgrade(take old: BlackholeV1) -> Blackhole {
    Blackhole { since: old.since, requests: old.requesters.map(requester => Request { requester }) }
  }
}

// A blackhole as it was saved before requests had ends.
data BlackholeV1 { since: Moment, requesters: List<Requester> }
pub BlackholeV1 is Bytes

fn Blackhole.find(self, requester: Requester) -> Size? {
  @requests.find_where(request => request.requester == requester)
}

// A list keeps its room as it empties. It grows by doubling, so this frees the room as it halves.
fn remove_request(edit requests: List<Request>, index: Size) {
  require index < requests.size
  claim identical(requests, (old requests).without(index))

  _ = requests.remove(index)
  if requests.size.is_power_of_two() { requests.shrink_to_fit() }
}

pub type Table {
  pub readonly assignments: Assignments = Assignments.empty(),
  pub readonly held: SortedMap<Address, Blackhole> = SortedMap.new(),
  request_counts: Map<Name, Int> = Map(),
}
  claim @held.is_valid()

  // No address is dropped without a requester.
  claim every entry in @held.entries() { entry.value.requests.size > 0 }

  // Nobody holds an address outside their own blocks.
  claim every entry in @held.entries() {
    every request in entry.value.requests {
      @assignments.allows(request.requester.customer, entry.key)
    }
  }

  // Nobody is counted twice.
  claim every entry in @held.entries() {
    every request in entry.value.requests {
      entry.value.requests.count(other => other.requester == request.requester) == 1
    }
  }

  // A customer's quota counts the requests that it holds, and nothing else.
  claim every customer: Name {
    (@request_counts.get(customer) else 0) == requests_of(@held, customer)
  }

spec fn requests_of(held: SortedMap<Address, Blackhole>, customer: Name) -> Int {
  held.entries()
    .sum(entry => entry.value.requests.count(request => request.requester.customer == customer))
}

pub fn Table.new() -> Table { Table {} }

// The requests for an address that may stay under these assignments.
spec fn still_allowed(
  requests: [Request],
  address: Address,
  assignments: Assignments,
) -> List<Request> {
  requests.filter(request => assignments.allows(request.requester.customer, address))
}

// Whether `after` has just the requests of `before` that the assignments allow, with their times.
pub spec fn is_after_assign(before: Table, after: Table, assignments: Assignments) -> Bool {
  identical(after.assignments, assignments) and every address: Address {
    after.requests(address) == still_allowed(before.requests(address), address, assignments)
      and keeps_time(before, after, address)
  }
}

spec fn keeps_time(before: Table, after: Table, address: Address) -> Bool {
  if before.held.get(address) is some(earlier) and after.held.get(address) is some(later) {
    later.since == earlier.since
  }
}

// Whether the changes withdraw each address that has gone once, in the name of its last requester,
// and do nothing else.
pub spec fn withdraws_the_rest(before: Table, after: Table, changes: [Change]) -> Bool {
  (every change in changes {
    change.action is :withdraw
      and not change.is_expiry
      and before.requests(change.address).last()?.requester == change.requester
  })
    and every address: Address {
      changes.count(change => change.address == address)
        == if before.held.has(address) and not after.held.has(address) { 1 } else { 0 }
    }
}

// Replaces the assignments, and releases the requests that are now outside their customer's blocks.
// Returns the withdrawals.
pub fn Table.assign(edit self, assignments: Assignments) -> List<Change> {
  claim is_after_assign(old self, self, assignments)
  claim withdraws_the_rest(old self, self, result)
  claim reject_saved_request never called

  // This works in place, since the table may take up most of the memory.
  withdrawals = @withdrawals_under(assignments)
  for at, change in withdrawals {
    invariant identical(@assignments, old @assignments)
    invariant every address: Address {
      @held.get(address)
        == if withdrawals[..at].any(done => done.address == address) {
          none
        } else {
          (old self).held.get(address)
        }
    }

    @release_all(change.address)
  }

  prove every address: Address {
    @requests(address) == still_allowed((old self).requests(address), address, assignments)
  } by {
    all_or_none_allowed(old self, assignments, address)
  }

  @assignments = assignments
  withdrawals
}

// Whether the address is held by a customer that the assignments don't give it to.
spec fn Table.loses(self, address: Address, assignments: Assignments) -> Bool {
  @requests(address).last() is some(request)
    and not assignments.allows(request.requester.customer, address)
}

// Returns a withdrawal for each address that the assignments take from the customer who holds it.
fn Table.withdrawals_under(self, assignments: Assignments) -> List<Change> {
  claim every change in result {
    change.action is :withdraw
      and not change.is_expiry
      and @requests(change.address).last()?.requester == change.requester
  }

  claim every address: Address {
    result.count(change => change.address == address)
      == if @loses(address, assignments) { 1 } else { 0 }
  }

  var withdrawals = List<Change>()
  spec all = @held.entries()
  for at, (address, blackhole) in @held.pairs() {
    invariant 0 <= at <= all.size
      and identical(_rest.remaining(), all[at..].map(entry => (entry.key, entry.value)))
    invariant every change in withdrawals {
      change.action is :withdraw
        and not change.is_expiry
        and @requests(change.address).last()?.requester == change.requester
    }

    invariant every other: Address {
      withdrawals.count(change => change.address == other)
        == if 0 <= sorted.index_of(all, other) < at and @loses(other, assignments) { 1 } else { 0 }
    }

    prove all[at].key == address and all[at].value == blackhole
    requester = blackhole.requests.last()?.requester else panic("a blackhole has a requester")
    if not assignments.allows(requester.customer, address) {
      withdrawals.push(Change { action: :withdraw, address, requester })
    }
  }

  withdrawals
}

fn Table.release_all(edit self, address: Address) {
  claim identical(@assignments, old @assignments) and not @held.has(address)
  claim every other: Address {
    other == address or @held.get(other) == (old self).held.get(other)
  }

  while @held.get(address) is some(blackhole) {
    _ = @release(blackhole.requests[0].requester, address) catch _ {
      panic("a holder can always release")
    }
  }
}

// Whether `after` is `before` with this blackhole, at an address that it didn't have.
pub spec fn is_after_restore(
  before: Table,
  after: Table,
  address: Address,
  blackhole: Blackhole,
) -> Bool {
  identical(after.assignments, before.assignments)
    and (every other: Address {
      other == address or after.held.get(other) == before.held.get(other)
    })
    and after.requests(address) == blackhole.requests
    and (if after.held.get(address) is some(restored) { restored.since == blackhole.since })
}

pub spec fn Table.can_restore(self, address: Address, blackhole: Blackhole) -> Bool {
  not @held.has(address) and every request in blackhole.requests {
    @assignments.allows(request.requester.customer, address)
      and blackhole.requests.count(other => other.requester == request.requester) == 1
  }
}

// Puts back the requests of a snapshot, once the assignments are in place.
pub fn Table.restore(edit self, address: Address, blackhole: Blackhole) {
  claim if not (old self).held.has(address) { is_after_restore(old self, self, address, blackhole) }
  claim if (old self).can_restore(address, blackhole) { reject_saved_request never called }

  for at, request in blackhole.requests {
    invariant if not (old self).held.has(address) {
      is_after_restore(old self, self, address, Blackhole {
        ..blackhole,
        requests: blackhole.requests[..at],
      })
    }

    requester = request.requester
    if not @assignments.allows(requester.customer, address) or @holds(requester, address) {
      reject_saved_request()
    }

    @add(request, address, blackhole.since)
  }
}

// This stops the server from starting. It has a name so that claims can say when it's not reached.
pub fn reject_saved_request() -> never {
  panic("each request is restored once, and inside its customer's blocks")
}

// How many requesters hold the address.
pub fn Table.count(self, address: Address) -> Size {
  if @held.get(address) is some(blackhole) { blackhole.requests.size } else { 0 }
}

pub fn Table.holds(self, requester: Requester, address: Address) -> Bool {
  @held.get(address) is some(blackhole) and blackhole.find(requester) is not none
}

pub fn Table.request_count(self, customer: Name) -> Int { @request_counts.get(customer) else 0 }

fn Table.has_room(self, customer: Name, address: Address) -> Bool {
  @request_count(customer) < max_requests_per_customer
    and @count(address) < max_requesters_per_address
}

// A route is announced exactly when at least one requester holds the address.
pub proof fn dropped_only_while_held(table: Table, address: Address) {
  claim table.held.has(address) == any requester: Requester { table.holds(requester, address) }

  prove if table.held.get(address) is some(blackhole) {
    table.holds(blackhole.requests[0].requester, address)
  }
}

// The address's requests, in the order in which they were first made.
pub spec fn Table.requests(self, address: Address) -> List<Request> {
  if @held.get(address) is some(blackhole) { blackhole.requests } else { [] }
}

// Where the requester's own request is among them.
pub spec fn Table.position(self, requester: Requester, address: Address) -> Int? {
  @requests(address).find_where(request => request.requester == requester)
}

// Why a request has to be refused, or none if it has to succeed.
pub spec fn Table.request_refusal(self, requester: Requester, address: Address) -> Refusal? {
  if not @assignments.allows(requester.customer, address) { return :outside_blocks }
  fits = @request_count(requester.customer) < 100_000 and @requests(address).size < 1000
  if fits or @position(requester, address) is not none { none } else { :too_many }
}

// Why a release has to be refused, or none if it has to succeed.
pub spec fn Table.release_refusal(self, requester: Requester, address: Address) -> Refusal? {
  if not @assignments.allows(requester.customer, address) { return :outside_blocks }
  if @position(requester, address) is not none { none } else { :not_held }
}

// Whether `after` is what a request that succeeds at `now` makes of `before`. A new requester goes
// last, and a new address gets the request's time.
pub spec fn is_after_request(
  before: Table,
  after: Table,
  request: Request,
  address: Address,
  now: Moment,
) -> Bool {
  if before.position(request.requester, address) is not none {
    return is_after_renewal(before, after, request, address)
  }

  only_changes(before, after, request.requester, address)
    and after.held.get(address) is some(blackhole)
    and blackhole.requests == before.requests(address) + [request]
    and (before.held.has(address) or blackhole.since == now)
}

// Whether the request has taken the place of its requester's earlier one, so just its end is new.
pub spec fn is_after_renewal(
  before: Table,
  after: Table,
  request: Request,
  address: Address,
) -> Bool {
  earlier = before.requests(address)
  only_changes(before, after, request.requester, address)
    and before.position(request.requester, address) is some(index)
    and after.requests(address) == earlier[..index] + [request] + earlier[index + 1..]
}

// Whether `after` is what a release that succeeds makes of `before`. The others keep their order.
pub spec fn is_after_release(
  before: Table,
  after: Table,
  requester: Requester,
  address: Address,
) -> Bool {
  only_changes(before, after, requester, address)
    and before.position(requester, address) is some(index)
    and after.requests(address) == before.requests(address).without(index)
}

// Whether the tables differ in nothing but this requester's hold on this address.
spec fn only_changes(before: Table, after: Table, requester: Requester, address: Address) -> Bool {
  identical(after.assignments, before.assignments)
    and (every other: Address {
      other == address or after.held.get(other) == before.held.get(other)
    })
    and (every other: Requester {
      other == requester or after.holds(other, address) == before.holds(other, address)
    })
    and keeps_time(before, after, address)
}

// Returns the announcement, if this is the address's first requester.
pub fn Table.request(edit self, request: Request, address: Address, now: Moment) -> Change? {
  spec asker = request.requester

  claim if (old self).request_refusal(asker, address) is some(expected) {
    fails refusal and refusal == expected
  } else {
    succeeds and is_after_request(old self, self, request, address, now)
  }

  claim if fails { identical(self, old self) }
  claim if succeeds { @holds(asker, address) }
  claim if succeeds {
    @count(address)
      == (old self).count(address) + if (old self).holds(asker, address) { 0 } else { 1 }
  }

  claim only_changes(old self, self, asker, address)
  claim if succeeds {
    result
      == if (old self).held.has(address) {
        none
      } else {
        some(Change { action: :announce, address, requester: asker })
      }
  }

  requester = request.requester
  if not @assignments.allows(requester.customer, address) { fail Refusal.outside_blocks }
  if @renew(request, address) { return none }
  if not @has_room(requester.customer, address) { fail Refusal.too_many }

  @add(request, address, now)
  if @count(address) == 1 { Change { action: :announce, address, requester } } else { none }
}

// Gives the requester's earlier request this one's end. Returns false if it has none.
pub fn Table.renew(edit self, request: Request, address: Address) -> Bool {
  claim result == (old self).holds(request.requester, address)
  claim if result {
    is_after_renewal(old self, self, request, address)
  } else {
    identical(self, old self)
  }

  edit blackhole = @held.get(address) else return false
  index = blackhole.find(request.requester) else return false
  blackhole.requests[index].end = request.end
  true
}

fn Table.add(edit self, request: Request, address: Address, since: Moment) {
  proved require @assignments.allows(request.requester.customer, address)
    and not @holds(request.requester, address)
  claim is_after_request(old self, self, request, address, since)

  if edit @held.get(address) is some(blackhole) {
    blackhole.requests.push(request)
  } else {
    _ = @held.put(address, Blackhole { since, requests: [request] })
  }

  @request_counts.get_or_insert(request.requester.customer, 0) += 1
}

// Returns the withdrawal, if this was the address's last requester.
pub fn Table.release(edit self, requester: Requester, address: Address) -> Change? {
  claim if (old self).release_refusal(requester, address) is some(expected) {
    fails refusal and refusal == expected
  } else {
    succeeds and is_after_release(old self, self, requester, address)
  }

  // Whoever holds an address can always release it.
  claim succeeds == (old self).holds(requester, address)
  claim if fails { identical(self, old self) }
  claim not @holds(requester, address)
  claim if succeeds { @count(address) == (old self).count(address) - 1 }
  claim only_changes(old self, self, requester, address)
  claim if succeeds {
    result
      == if @held.has(address) {
        none
      } else {
        some(Change { action: :withdraw, address, requester })
      }
  }

  if not @assignments.allows(requester.customer, address) { fail Refusal.outside_blocks }
  edit blackhole = @held.get(address) else fail Refusal.not_held
  index = blackhole.find(requester) else fail Refusal.not_held
  remove_request(edit blackhole.requests, index)
  @request_counts.get_or_insert(requester.customer, 0) -= 1
  prove every customer: Name {
    (@request_counts.get(customer) else 0) == requests_of(@held, customer)
  }

  if not blackhole.requests.is_empty() { return none }

  spec emptied = @held
  _ = @held.remove(address)
  prove every customer: Name {
    requests_of(@held, customer) == requests_of(emptied, customer)
  }

  Change { action: :withdraw, address, requester }
}

// Hands the requests of `system` to `heir`, which is another system of the same customer. `run` is
// the run in which that's asked for.
pub data Takeover is Bytes { heir: Requester, system: Name, run: RunId } where system != heir.system

pub fn Takeover.giver(self) -> Requester { Requester { customer: @heir.customer, system: @system } }

spec fn is_among(requester: Requester, requests: [Request]) -> Bool {
  any request in requests { request.requester == requester }
}

// How many addresses the requester holds.
pub spec fn Table.held_by(self, requester: Requester) -> Int {
  @held.entries().count(entry => is_among(requester, entry.value.requests))
}

// What a takeover makes of an address's requests. The giver's keeps its end and its place, unless
// the heir has one too. Those two become one, in the earlier place.
spec fn handed_over(requests: [Request], takeover: Takeover) -> List<Request> {
  given = requests.find_where(request => request.requester == takeover.giver()) else return requests
  own = requests.find_where(request => request.requester == takeover.heir) else {
    renamed = Request { requester: takeover.heir, end: requests[given].end }
    return requests[..given] + [renamed] + requests[given + 1..]
  }

  (first, second) = (min(given, own), max(given, own))
  end = ends.outlasting(requests[given].end, requests[own].end, takeover.run)
  (requests[..first] + [Request { requester: takeover.heir, end }] + requests[first + 1..]).without(
    second
  )
}

// Whether the address's requests have been handed over, and its route and time are the same.
spec fn is_handed_over(before: Table, after: Table, takeover: Takeover, address: Address) -> Bool {
  after.held.has(address) == before.held.has(address)
    and after.requests(address) == handed_over(before.requests(address), takeover)
    and keeps_time(before, after, address)
}

// Whether `after` is what a takeover makes of `before`.
pub spec fn is_after_takeover(before: Table, after: Table, takeover: Takeover) -> Bool {
  identical(after.assignments, before.assignments)
    and every address: Address { is_handed_over(before, after, takeover, address) }
}

// A takeover leaves the named system nothing, and costs nobody a request or any of its time.
pub proof fn takeover_loses_nothing(
  before: Table,
  after: Table,
  takeover: Takeover,
  address: Address,
  cutoff: Cutoff,
) {
  require is_after_takeover(before, after, takeover)
  require cutoff.only_run is none or cutoff.only_run == takeover.run

  spec named = Requester { customer: takeover.heir.customer, system: takeover.system }
  claim not is_among(named, after.requests(address))
  claim every request in before.requests(address) {
    if request.requester == named or request.requester == takeover.heir {
      any kept in after.requests(address) {
        kept.requester == takeover.heir and (request.is_due(cutoff) or not kept.is_due(cutoff))
      }
    } else {
      after.requests(address).has(request)
    }
  }

  requests = before.requests(address)
  giver_is_gone(requests, takeover)
  prove every i in 0..requests.size {
    lives_on(requests[i], after.requests(address), takeover, cutoff)
  } by {
    request_lives_on(requests, i, takeover, cutoff)
  }
}

// Returns how many requests the named system held.
pub fn Table.take_over(edit self, takeover: Takeover) -> Size {
  claim is_after_takeover(old self, self, takeover)
  claim result == (old self).held_by(takeover.giver())

  addresses = @addresses_of(takeover.giver())
  proof listing_has_all_held(self, takeover.giver())
  for at, address in addresses {
    invariant identical(@assignments, old @assignments)
    invariant every other: Address {
      if addresses[..at].has(other) {
        is_handed_over(old self, self, takeover, other)
      } else {
        @held.get(other) == (old self).held.get(other)
      }
    }

    @hand_over(takeover, address)
  }

  addresses.size
}

// This searches just the customer's own blocks, so other customers' requests don't slow it.
fn Table.addresses_of(self, requester: Requester) -> List<Address> {
  claim result == keys_held(@listing(requester.customer, none), requester)

  blocks = @assignments.blocks.get(requester.customer) else return []
  spec listing = @listing(requester.customer, none)
  proof listing_by_blocks(self, requester.customer, blocks, none)

  var addresses = List<Address>()
  spec var done = 0
  for at, block in blocks {
    invariant 0 <= done <= listing.size and addresses == keys_held(listing[..done], requester)
    invariant listing[done..] == in_blocks(self, blocks[at..], none)

    var entries = @held.iter().at_least(block.first).at_most(block.last)
    proof is_in_block(self, entries, block, none)
    while entries.next() is some(entry) {
      invariant entries.is_valid() and not entries.is_reversed()
      invariant 0 <= done <= listing.size and addresses == keys_held(listing[..done], requester)
      invariant listing[done..] == entries.remaining() + in_blocks(self, blocks[at + 1..], none)

      prove done < listing.size and listing[done] == entry
      spec done += 1
      if entry.value.find(requester) is not none { addresses.push(entry.key) }
    }
  }

  addresses
}

fn Table.hand_over(edit self, takeover: Takeover, address: Address) {
  claim identical(@assignments, old @assignments)
  claim is_handed_over(old self, self, takeover, address)
  claim every other: Address {
    other == address or @held.get(other) == (old self).held.get(other)
  }

  edit blackhole = @held.get(address) else panic("the giver holds the address")
  given = blackhole.find(takeover.giver()) else panic("the giver holds the address")
  own = blackhole.find(takeover.heir) else {
    blackhole.requests[given].requester = takeover.heir
    return
  }

  // The heir can only have one request, and neither of the two may end early.
  end = ends.outlasting(blackhole.requests[given].end, blackhole.requests[own].end, takeover.run)
  blackhole.requests[min(given, own)] = Request { requester: takeover.heir, end }
  remove_request(edit blackhole.requests, max(given, own))
  @request_counts.get_or_insert(takeover.heir.customer, 0) -= 1
}

// Who has the first of the customer's requests for the address whose latest end has come.
pub spec fn Table.first_due(self, customer: Name, address: Address, cutoff: Cutoff) -> Requester? {
  requests = @requests(address)
  index = try requests.find_where(
    request => request.requester.customer == customer and request.is_due(cutoff)
  )
  requests[index].requester
}

// Whether `after` is `before` without that request if there is one, and is otherwise the same.
pub spec fn is_after_expiry(
  before: Table,
  after: Table,
  customer: Name,
  address: Address,
  cutoff: Cutoff,
) -> Bool {
  if before.first_due(customer, address, cutoff) is some(requester) {
    is_after_release(before, after, requester, address)
  } else {
    identical(after, before)
  }
}

// Releases one of the customer's requests for the address that's due. It names no system, since
// the request that a search found may since have been taken over, or renewed. Returns the
// withdrawal, if it was the address's last.
pub fn Table.expire(edit self, customer: Name, address: Address, cutoff: Cutoff) -> Change?
    fails nothing {
  spec ended = (old self).first_due(customer, address, cutoff)

  claim is_after_expiry(old self, self, customer, address, cutoff)
  claim result
    == if ended is some(requester) and not @held.has(address) {
      some(Change { action: :withdraw, address, requester, is_expiry: true })
    } else {
      none
    }

  // No request goes unless it's that one, and it has an end that the clock has reached.
  claim every other: Address {
    every request in (old self).requests(other) {
      @requests(other).has(request)
        or (other == address
          and ended == request.requester
          and request.end is some(end)
          and end.time <= cutoff.now)
    }
  }

  blackhole = try @held.get(address)
  index = try blackhole.requests.find_where(
    request => request.requester.customer == customer and request.is_due(cutoff)
  )
  requester = blackhole.requests[index].requester
  withdrawal = @release(requester, address) catch _ { panic("a holder can always release") }
  Change { ..try withdrawal, is_expiry: true }
}

// What a search found in part of the table. `soonest` is the earliest end there, whether or not it
// has come. If there may be more, `resume_after` is the last address that was searched.
pub data Findings {
  due: List<(Requester, Address)> = [],
  soonest: Moment? = none,
  resume_after: Address? = none,
}

// Whether the findings have each of the entry's requests that's due, and allow for all their ends.
spec fn accounts_for(
  found: Findings,
  address: Address,
  requests: [Request],
  cutoff: Cutoff,
) -> Bool {
  every request in requests {
    ends.is_by(found.soonest, request.end?.time)
      and if request.is_due(cutoff) { found.due.has((request.requester, address)) }
  }
}

fn Findings.add(edit self, address: Address, requests: [Request], cutoff: Cutoff) {
  claim accounts_for(self, address, requests, cutoff) and @resume_after == old @resume_after
  claim ends.is_by(@soonest, old @soonest) and every earlier in old @due { @due.has(earlier) }

  for request in requests {
    if request.is_due(cutoff) { @due.push((request.requester, address)) }
    @soonest = ends.earlier(@soonest, request.end?.time)
  }
}

// Whether the search has moved on from `after`, and missed nothing up to where it's to resume.
pub spec fn is_search_of(found: Findings, table: Table, cutoff: Cutoff, after: Address?) -> Bool {
  (if found.resume_after is some(last) { is_past(last, after) })
    and every entry in table.held.entries() {
      is_left = found.resume_after is some(last) and entry.key > last
      if is_past(entry.key, after) and not is_left {
        accounts_for(found, entry.key, entry.value.requests, cutoff)
      }
    }
}

// Searches the addresses that come after one, until it has seen `max_seen` requests or found
// `max_due`, but never stops partway through an address.
//
// An index of the ends would save searching. But it would grow when a request is first given an
// end, and a renewal has to succeed when there's no memory to spare.
pub fn Table.find_due(
  self,
  cutoff: Cutoff,
  after: Address?,
  max_seen: Size,
  max_due: Size,
) -> Findings {
  claim is_search_of(result, self, cutoff, after)

  var entries = @held.iter(), found = Findings {}, seen = 0
  if after is some(address) { entries = entries.greater_than(address) }
  spec all = entries.entries()
  spec var done = 0
  while entries.next() is some(entry) {
    invariant entries.is_valid() and not entries.is_reversed() and found.resume_after is none
    invariant 0 <= done <= all.size and entries.remaining() == all[done..]
    invariant every i in 0..done {
      accounts_for(found, all[i].key, all[i].value.requests, cutoff)
    }

    found.add(entry.key, entry.value.requests, cutoff)
    spec done += 1
    seen += entry.value.requests.size
    if seen >= max_seen or found.due.size >= max_due {
      return Findings { ..found, resume_after: entry.key }
    }
  }

  found
}

// Part of a customer's list. If there may be more, `resume_after` is the last address in it.
pub data Page { entries: List<(Address, Blackhole)> = [], resume_after: Address? = none }

// What's left of a customer's list after an address.
pub spec fn Table.listing(
  self,
  customer: Name,
  after: Address?,
) -> List<Entry<Address, Blackhole>> {
  @held.entries()
    .filter(entry => @assignments.allows(customer, entry.key) and is_past(entry.key, after))
}

spec fn is_past(address: Address, after: Address?) -> Bool {
  if after is some(last) { address > last }
}

spec fn requests_in(entries: [Entry<Address, Blackhole>]) -> Int {
  entries.sum(entry => entry.value.requests.size)
}

// Whether the page is the start of the listing, up to the address that fills it. It only says that
// there's no more if it has the whole listing.
pub spec fn is_page_of(
  page: Page,
  listing: [Entry<Address, Blackhole>],
  max_requests: Int,
) -> Bool {
  size = page.entries.size
  size <= listing.size
    and page.entries == listing[..size].map(entry => (entry.key, entry.value))
    and (every i in 1..size { requests_in(listing[..i]) < max_requests })
    and if size > 0 and requests_in(listing[..size]) >= max_requests {
      page.resume_after == listing[size - 1].key
    } else {
      page.resume_after is none and size == listing.size
    }
}

// Returns the customer's blackholes that come after an address, in order. The page ends once it has
// `max_requests` requests, but never partway through an address.
pub fn Table.page(self, customer: Name, after: Address?, max_requests: Size) -> Page {
  claim is_page_of(result, @listing(customer, after), max_requests)

  // A customer is never shown an address outside its own blocks.
  claim every entry in result.entries { @assignments.allows(customer, entry.0) }

  blocks = @assignments.blocks.get(customer) else return Page {}
  spec listing = @listing(customer, after)
  proof listing_by_blocks(self, customer, blocks, after)

  var page = Page {}, requests = 0
  for at, block in blocks {
    invariant is_unfinished(page, requests, listing, max_requests)
    invariant listing[page.entries.size..] == in_blocks(self, blocks[at..], after)

    var entries = @held.iter().at_least(block.first).at_most(block.last)
    if after is some(address) { entries = entries.greater_than(address) }
    proof is_in_block(self, entries, block, after)
    while entries.next() is some(entry) {
      invariant entries.is_valid() and not entries.is_reversed()
      invariant listing[page.entries.size..]
        == entries.remaining() + in_blocks(self, blocks[at + 1..], after)

      prove page.entries.size < listing.size and listing[page.entries.size] == entry
      page.entries.push((entry.key, entry.value))
      requests += entry.value.requests.size
      if requests >= max_requests { return Page { ..page, resume_after: entry.key } }
    }
  }

  page
}
