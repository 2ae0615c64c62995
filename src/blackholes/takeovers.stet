// Hands all of one system's requests to another.
part of blackholes

// Hands the requests of `system` to `heir`, which is another system of the same customer. `run` is
// the run in which that's asked for.
pub data Takeover is Bytes { heir: Requester, system: Name, run: RunId } where system != heir.system

pub fn Takeover.giver(self) -> Requester { Requester { customer: @heir.customer, system: @system } }

spec fn is_among(requester: Requester, requests: [Request]) -> Bool {
  any request in requests { request.requester == requester }
}

// How many addresses the requester holds.
pub spec fn Table.held_by(self, requester: Requester) -> Int {
  @held.entries().count(entry => is_among(requester, entry.value.requests))
}

// What a takeover makes of an address's requests. The giver's keeps its end and its place, unless
// the heir has one too. Those two become one, in the earlier place.
spec fn handed_over(requests: [Request], takeover: Takeover) -> List<Request> {
  given = requests.find_where(request => request.requester == takeover.giver()) else return requests
  own = requests.find_where(request => request.requester == takeover.heir) else {
    renamed = Request { requester: takeover.heir, end: requests[given].end }
    return requests[..given] + [renamed] + requests[given + 1..]
  }

  (first, second) = (min(given, own), max(given, own))
  end = ends.outlasting(requests[given].end, requests[own].end, takeover.run)
  (requests[..first] + [Request { requester: takeover.heir, end }] + requests[first + 1..]).without(
    second
  )
}

// Whether the address's requests have been handed over, and its route and time are the same.
spec fn is_handed_over(before: Table, after: Table, takeover: Takeover, address: Address) -> Bool {
  after.held.has(address) == before.held.has(address)
    and after.requests(address) == handed_over(before.requests(address), takeover)
    and keeps_time(before, after, address)
}

// Whether `after` is what a takeover makes of `before`.
pub spec fn is_after_takeover(before: Table, after: Table, takeover: Takeover) -> Bool {
  identical(after.assignments, before.assignments)
    and every address: Address { is_handed_over(before, after, takeover, address) }
}

// A takeover leaves the named system nothing, and costs nobody a request or any of its time.
pub proof fn takeover_loses_nothing(
  before: Table,
  after: Table,
  takeover: Takeover,
  address: Address,
  cutoff: Cutoff,
) {
  require is_after_takeover(before, after, takeover)
  require cutoff.only_run is none or cutoff.only_run == takeover.run

  spec named = Requester { customer: takeover.heir.customer, system: takeover.system }
  claim not is_among(named, after.requests(address))
  claim every request in before.requests(address) {
    if request.requester == named or request.requester == takeover.heir {
      any kept in after.requests(address) {
        kept.requester == takeover.heir and (request.is_due(cutoff) or not kept.is_due(cutoff))
      }
    } else {
      after.requests(address).has(request)
    }
  }

  requests = before.requests(address)
  giver_is_gone(requests, takeover)
  prove every i in 0..requests.size {
    lives_on(requests[i], after.requests(address), takeover, cutoff)
  } by {
    request_lives_on(requests, i, takeover, cutoff)
  }
}

// Returns how many requests the named system held.
pub fn Table.take_over(edit self, takeover: Takeover) -> Size {
  claim is_after_takeover(old self, self, takeover)
  claim result == (old self).held_by(takeover.giver())

  addresses = @addresses_of(takeover.giver())
  proof listing_has_all_held(self, takeover.giver())
  for at, address in addresses {
    invariant identical(@assignments, old @assignments)
    invariant every other: Address {
      if addresses[..at].has(other) {
        is_handed_over(old self, self, takeover, other)
      } else {
        @held.get(other) == (old self).held.get(other)
      }
    }

    @hand_over(takeover, address)
  }

  addresses.size
}

// This searches just the customer's own blocks, so other customers' requests don't slow it.
fn Table.addresses_of(self, requester: Requester) -> List<Address> {
  claim result == keys_held(@listing(requester.customer, none), requester)

  blocks = @assignments.blocks.get(requester.customer) else return []
  spec listing = @listing(requester.customer, none)
  proof listing_by_blocks(self, requester.customer, blocks, none)

  var addresses = List<Address>()
  spec var done = 0
  for at, block in blocks {
    invariant 0 <= done <= listing.size and addresses == keys_held(listing[..done], requester)
    invariant listing[done..] == in_blocks(self, blocks[at..], none)

    var entries = @held.iter().at_least(block.first).at_most(block.last)
    proof is_in_block(self, entries, block, none)
    while entries.next() is some(entry) {
      invariant entries.is_valid() and not entries.is_reversed()
      invariant 0 <= done <= listing.size and addresses == keys_held(listing[..done], requester)
      invariant listing[done..] == entries.remaining() + in_blocks(self, blocks[at + 1..], none)

      prove done < listing.size and listing[done] == entry
      spec done += 1
      if entry.value.find(requester) is not none { addresses.push(entry.key) }
    }
  }

  addresses
}

fn Table.hand_over(edit self, takeover: Takeover, address: Address) {
  claim identical(@assignments, old @assignments)
  claim is_handed_over(old self, self, takeover, address)
  claim every other: Address {
    other == address or @held.get(other) == (old self).held.get(other)
  }

  edit blackhole = @held.get(address) else panic("the giver holds the address")
  given = blackhole.find(takeover.giver()) else panic("the giver holds the address")
  own = blackhole.find(takeover.heir) else {
    blackhole.requests[given].requester = takeover.heir
    return
  }

  // The heir can only have one request, and neither of the two may end early.
  end = ends.outlasting(blackhole.requests[given].end, blackhole.requests[own].end, takeover.run)
  blackhole.requests[min(given, own)] = Request { requester: takeover.heir, end }
  remove_request(edit blackhole.requests, max(given, own))
  @request_counts.get_or_insert(takeover.heir.customer, 0) -= 1
}
