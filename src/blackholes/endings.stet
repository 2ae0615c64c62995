// Ends the timed requests that are due, and searches for them.
part of blackholes

// Who has the first of the customer's requests for the address whose latest end has come.
pub spec fn Table.first_due(self, customer: Name, address: Address, cutoff: Cutoff) -> Requester? {
  requests = @requests(address)
  index = try requests.find_where(
    request => request.requester.customer == customer and request.is_due(cutoff)
  )
  requests[index].requester
}

// Whether `after` is `before` without that request if there is one, and is otherwise the same.
pub spec fn is_after_expiry(
  before: Table,
  after: Table,
  customer: Name,
  address: Address,
  cutoff: Cutoff,
) -> Bool {
  if before.first_due(customer, address, cutoff) is some(requester) {
    is_after_release(before, after, requester, address)
  } else {
    identical(after, before)
  }
}

// Releases one of the customer's requests for the address that's due. It names no system, since
// the request that a search found may since have been taken over, or renewed. Returns the
// withdrawal, if it was the address's last.
pub fn Table.expire(edit self, customer: Name, address: Address, cutoff: Cutoff) -> Change?
    fails nothing {
  spec ended = (old self).first_due(customer, address, cutoff)

  claim is_after_expiry(old self, self, customer, address, cutoff)
  claim result
    == if ended is some(requester) and not @held.has(address) {
      some(Change { action: :withdraw, address, requester, is_expiry: true })
    } else {
      none
    }

  // No request goes unless it's that one, and it has an end that the clock has reached.
  claim every other: Address {
    every request in (old self).requests(other) {
      @requests(other).has(request)
        or (other == address
          and ended == request.requester
          and request.end is some(end)
          and end.time <= cutoff.now)
    }
  }

  blackhole = try @held.get(address)
  index = try blackhole.requests.find_where(
    request => request.requester.customer == customer and request.is_due(cutoff)
  )
  requester = blackhole.requests[index].requester
  withdrawal = @release(requester, address) catch _ { panic("a holder can always release") }
  Change { ..try withdrawal, is_expiry: true }
}

// What a search found in part of the table. `soonest` is the earliest end there, whether or not it
// has come. If there may be more, `resume_after` is the last address that was searched.
pub data Findings {
  due: List<(Requester, Address)> = [],
  soonest: Moment? = none,
  resume_after: Address? = none,
}

// Whether the findings have each of the entry's requests that's due, and allow for all their ends.
spec fn accounts_for(
  found: Findings,
  address: Address,
  requests: [Request],
  cutoff: Cutoff,
) -> Bool {
  every request in requests {
    ends.is_by(found.soonest, request.end?.time)
      and if request.is_due(cutoff) { found.due.has((request.requester, address)) }
  }
}

fn Findings.add(edit self, address: Address, requests: [Request], cutoff: Cutoff) {
  claim accounts_for(self, address, requests, cutoff) and @resume_after == old @resume_after
  claim ends.is_by(@soonest, old @soonest) and every earlier in old @due { @due.has(earlier) }

  for request in requests {
    if request.is_due(cutoff) { @due.push((request.requester, address)) }
    @soonest = ends.earlier(@soonest, request.end?.time)
  }
}

// Whether the search has moved on from `after`, and missed nothing up to where it's to resume.
pub spec fn is_search_of(found: Findings, table: Table, cutoff: Cutoff, after: Address?) -> Bool {
  (if found.resume_after is some(last) { is_past(last, after) })
    and every entry in table.held.entries() {
      is_left = found.resume_after is some(last) and entry.key > last
      if is_past(entry.key, after) and not is_left {
        accounts_for(found, entry.key, entry.value.requests, cutoff)
      }
    }
}

// Searches the addresses that come after one, until it has seen `max_seen` requests or found
// `max_due`, but never stops partway through an address.
//
// An index of the ends would save searching. But it would grow when a request is first given an
// end, and a renewal has to succeed when there's no memory to spare.
pub fn Table.find_due(
  self,
  cutoff: Cutoff,
  after: Address?,
  max_seen: Size,
  max_due: Size,
) -> Findings {
  claim is_search_of(result, self, cutoff, after)

  var entries = @held.iter(), found = Findings {}, seen = 0
  if after is some(address) { entries = entries.greater_than(address) }
  spec all = entries.entries()
  spec var done = 0
  while entries.next() is some(entry) {
    invariant entries.is_valid() and not entries.is_reversed() and found.resume_after is none
    invariant 0 <= done <= all.size and entries.remaining() == all[done..]
    invariant every i in 0..done {
      accounts_for(found, all[i].key, all[i].value.requests, cutoff)
    }

    found.add(entry.key, entry.value.requests, cutoff)
    spec done += 1
    seen += entry.value.requests.size
    if seen >= max_seen or found.due.size >= max_due {
      return Findings { ..found, resume_after: entry.key }
    }
  }

  found
}
