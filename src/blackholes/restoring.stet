// Puts a snapshot's requests back in the table.
part of blackholes

// Whether `after` is `before` with this blackhole, at an address that it didn't have.
pub spec fn is_after_restore(
  before: Table,
  after: Table,
  address: Address,
  blackhole: Blackhole,
) -> Bool {
  identical(after.assignments, before.assignments)
    and (every other: Address {
      other == address or after.held.get(other) == before.held.get(other)
    })
    and after.requests(address) == blackhole.requests
    and (if after.held.get(address) is some(restored) { restored.since == blackhole.since })
}

pub spec fn Table.can_restore(self, address: Address, blackhole: Blackhole) -> Bool {
  not @held.has(address) and every request in blackhole.requests {
    @assignments.allows(request.requester.customer, address)
      and blackhole.requests.count(other => other.requester == request.requester) == 1
  }
}

// Puts back the requests of a snapshot, once the assignments are in place.
pub fn Table.restore(edit self, address: Address, blackhole: Blackhole) {
  claim if not (old self).held.has(address) { is_after_restore(old self, self, address, blackhole) }
  claim if (old self).can_restore(address, blackhole) { reject_saved_request never called }

  for at, request in blackhole.requests {
    invariant if not (old self).held.has(address) {
      is_after_restore(old self, self, address, Blackhole {
        ..blackhole,
        requests: blackhole.requests[..at],
      })
    }

    requester = request.requester
    if not @assignments.allows(requester.customer, address) or @holds(requester, address) {
      reject_saved_request()
    }

    @add(request, address, blackhole.since)
  }
}

// This stops the server from starting. It has a name so that claims can say when it's not reached.
pub fn reject_saved_request() -> never {
  panic("each request is restored once, and inside its customer's blocks")
}
