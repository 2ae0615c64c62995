// Lemmas about the part of a table that one customer can see.
part of blackholes

// Whether the tables have the same blocks, and the same requests in this customer's.
pub spec fn agree_on(a: Table, b: Table, customer: Name) -> Bool {
  identical(a.assignments, b.assignments) and every address: Address {
    if a.assignments.allows(customer, address) { a.held.get(address) == b.held.get(address) }
  }
}

// Only its owner's systems hold an address, so a customer's list never names another's.
pub proof fn only_owner_holds(table: Table, customer: Name, address: Address) {
  claim every request in table.requests(address) {
    (request.requester.customer == customer) == table.assignments.allows(customer, address)
  }
}

// An address's requesters are all one customer's, so new blocks keep all of them or none.
proof fn all_or_none_allowed(table: Table, assignments: Assignments, address: Address) {
  claim still_allowed(table.requests(address), address, assignments)
    == if table.loses(address, assignments) { [] } else { table.requests(address) }

  if table.requests(address).last() is some(last) {
    only_owner_holds(table, last.requester.customer, address)
  }
}

// A customer that's given an address gets none of its last owner's requests with it.
pub proof fn inherits_nothing(before: Table, after: Table, customer: Name, address: Address) {
  require is_after_assign(before, after, after.assignments)
  claim if after.assignments.allows(customer, address)
      and not before.assignments.allows(customer, address) {
    not after.held.has(address)
  }

  only_owner_holds(after, customer, address)
  if after.held.get(address) is some(blackhole) {
    prove before.requests(address).has(blackhole.requests[0])
  }
}

pub proof fn same_view(a: Table, b: Table, customer: Name, after: Address?) {
  require agree_on(a, b, customer)
  claim a.listing(customer, after) == b.listing(customer, after)
  claim a.request_count(customer) == b.request_count(customer)

  same_listing(a, b, customer, after)

  // A customer's quota is counted from its whole list.
  counts_listing(a, customer)
}

proof fn same_listing(a: Table, b: Table, customer: Name, after: Address?) {
  require agree_on(a, b, customer)
  claim a.listing(customer, after) == b.listing(customer, after)

  filter_keeps_order(
    a,
    entry => a.assignments.allows(customer, entry.key) and is_past(entry.key, after),
  )
  prove every entry in a.listing(customer, after) {
    a.held.get(entry.key) == entry.value and b.held.entries().has(entry)
  }

  prove every entry in b.listing(customer, after) {
    b.held.get(entry.key) == entry.value and a.held.entries().has(entry)
  }

  same_members(a.listing(customer, after), b.listing(customer, after))
}

proof fn counts_listing(table: Table, customer: Name) {
  claim table.request_count(customer) == requests_in(table.listing(customer, none))

  prove every entry in table.held.entries() {
    entry.value.requests.count(request => request.requester.customer == customer)
      == if table.assignments.allows(customer, entry.key) { entry.value.requests.size } else { 0 }
  } by {
    only_owner_holds(table, customer, entry.key)
  }
}
