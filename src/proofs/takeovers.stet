// Lemmas about what a takeover finds, and what it leaves.
part of blackholes

// The addresses that the requester holds, out of those of the entries.
spec fn keys_held(entries: [Entry<Address, Blackhole>], requester: Requester) -> List<Address> {
  entries.filter(entry => is_among(requester, entry.value.requests)).map(entry => entry.key)
}

// A customer's list has each address that one of its systems holds, once.
proof fn listing_has_all_held(table: Table, requester: Requester) {
  spec found = keys_held(table.listing(requester.customer, none), requester)
  claim found.size == table.held_by(requester)
  claim every address: Address {
    found.has(address) == is_among(requester, table.requests(address))
  }

  claim every j in 0..found.size {
    every i in 0..j { found[i] < found[j] }
  }

  table.held.is_ascending_when_valid()
}

pub proof fn same_held(a: Table, b: Table, requester: Requester) {
  require agree_on(a, b, requester.customer)
  claim a.held_by(requester) == b.held_by(requester)

  same_listing(a, b, requester.customer, none)
  listing_has_all_held(a, requester)
  listing_has_all_held(b, requester)
}

spec fn has_each_once(requests: [Request]) -> Bool {
  every request in requests {
    requests.count(other => other.requester == request.requester) == 1
  }
}

proof fn requesters_differ(requests: [Request]) {
  require has_each_once(requests)
  claim every j in 0..requests.size {
    every i in 0..j { requests[i].requester != requests[j].requester }
  }
}

proof fn giver_is_gone(requests: [Request], takeover: Takeover) {
  require has_each_once(requests)
  claim not is_among(takeover.giver(), handed_over(requests, takeover))

  requesters_differ(requests)
}

// Whether the request is among those left, or the heir has one in its stead that ends no sooner.
spec fn lives_on(request: Request, left: [Request], takeover: Takeover, cutoff: Cutoff) -> Bool {
  if request.requester != takeover.giver() and request.requester != takeover.heir {
    return left.has(request)
  }

  any kept in left {
    kept.requester == takeover.heir and (request.is_due(cutoff) or not kept.is_due(cutoff))
  }
}

proof fn request_lives_on(requests: [Request], at: Int, takeover: Takeover, cutoff: Cutoff) {
  require has_each_once(requests), 0 <= at < requests.size
  require cutoff.only_run is none or cutoff.only_run == takeover.run
  claim lives_on(requests[at], handed_over(requests, takeover), takeover, cutoff)

  requesters_differ(requests)
}
