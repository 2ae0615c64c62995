// What a change of the customers' blocks does to their requests.
part of blackholes

// The requests for an address that may stay under these assignments.
spec fn still_allowed(
  requests: [Request],
  address: Address,
  assignments: Assignments,
) -> List<Request> {
  requests.filter(request => assignments.allows(request.requester.customer, address))
}

// Whether `after` has just the requests of `before` that the assignments allow, with their times.
pub spec fn is_after_assign(before: Table, after: Table, assignments: Assignments) -> Bool {
  identical(after.assignments, assignments) and every address: Address {
    after.requests(address) == still_allowed(before.requests(address), address, assignments)
      and keeps_time(before, after, address)
  }
}

// Whether the changes withdraw each address that has gone once, in the name of its last requester,
// and do nothing else.
pub spec fn withdraws_the_rest(before: Table, after: Table, changes: [Change]) -> Bool {
  (every change in changes {
    change.action is :withdraw
      and not change.is_expiry
      and before.requests(change.address).last()?.requester == change.requester
  })
    and every address: Address {
      changes.count(change => change.address == address)
        == if before.held.has(address) and not after.held.has(address) { 1 } else { 0 }
    }
}

// Replaces the assignments, and releases the requests that are now outside their customer's blocks.
// Returns the withdrawals.
pub fn Table.assign(edit self, assignments: Assignments) -> List<Change> {
  claim is_after_assign(old self, self, assignments)
  claim withdraws_the_rest(old self, self, result)
  claim reject_saved_request never called

  // This works in place, since the table may take up most of the memory.
  withdrawals = @withdrawals_under(assignments)
  for at, change in withdrawals {
    invariant identical(@assignments, old @assignments)
    invariant every address: Address {
      @held.get(address)
        == if withdrawals[..at].any(done => done.address == address) {
          none
        } else {
          (old self).held.get(address)
        }
    }

    @release_all(change.address)
  }

  prove every address: Address {
    @requests(address) == still_allowed((old self).requests(address), address, assignments)
  } by {
    all_or_none_allowed(old self, assignments, address)
  }

  @assignments = assignments
  withdrawals
}

// Whether the address is held by a customer that the assignments don't give it to.
spec fn Table.loses(self, address: Address, assignments: Assignments) -> Bool {
  @requests(address).last() is some(request)
    and not assignments.allows(request.requester.customer, address)
}

// Returns a withdrawal for each address that the assignments take from the customer who holds it.
fn Table.withdrawals_under(self, assignments: Assignments) -> List<Change> {
  claim every change in result {
    change.action is :withdraw
      and not change.is_expiry
      and @requests(change.address).last()?.requester == change.requester
  }

  claim every address: Address {
    result.count(change => change.address == address)
      == if @loses(address, assignments) { 1 } else { 0 }
  }

  var withdrawals = List<Change>()
  spec all = @held.entries()
  for at, (address, blackhole) in @held.pairs() {
    invariant 0 <= at <= all.size
      and identical(_rest.remaining(), all[at..].map(entry => (entry.key, entry.value)))
    invariant every change in withdrawals {
      change.action is :withdraw
        and not change.is_expiry
        and @requests(change.address).last()?.requester == change.requester
    }

    invariant every other: Address {
      withdrawals.count(change => change.address == other)
        == if 0 <= sorted.index_of(all, other) < at and @loses(other, assignments) { 1 } else { 0 }
    }

    prove all[at].key == address and all[at].value == blackhole
    requester = blackhole.requests.last()?.requester else panic("a blackhole has a requester")
    if not assignments.allows(requester.customer, address) {
      withdrawals.push(Change { action: :withdraw, address, requester })
    }
  }

  withdrawals
}

fn Table.release_all(edit self, address: Address) {
  claim identical(@assignments, old @assignments) and not @held.has(address)
  claim every other: Address {
    other == address or @held.get(other) == (old self).held.get(other)
  }

  while @held.get(address) is some(blackhole) {
    _ = @release(blackhole.requests[0].requester, address) catch _ {
      panic("a holder can always release")
    }
  }
}
