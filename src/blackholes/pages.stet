// Reads a customer's list, a page at a time.
part of blackholes

// Part of a customer's list. If there may be more, `resume_after` is the last address in it.
pub data Page { entries: List<(Address, Blackhole)> = [], resume_after: Address? = none }

// What's left of a customer's list after an address.
pub spec fn Table.listing(
  self,
  customer: Name,
  after: Address?,
) -> List<Entry<Address, Blackhole>> {
  @held.entries()
    .filter(entry => @assignments.allows(customer, entry.key) and is_past(entry.key, after))
}

spec fn is_past(address: Address, after: Address?) -> Bool {
  if after is some(last) { address > last }
}

spec fn requests_in(entries: [Entry<Address, Blackhole>]) -> Int {
  entries.sum(entry => entry.value.requests.size)
}

// Whether the page is the start of the listing, up to the address that fills it. It only says that
// there's no more if it has the whole listing.
pub spec fn is_page_of(
  page: Page,
  listing: [Entry<Address, Blackhole>],
  max_requests: Int,
) -> Bool {
  size = page.entries.size
  size <= listing.size
    and page.entries == listing[..size].map(entry => (entry.key, entry.value))
    and (every i in 1..size { requests_in(listing[..i]) < max_requests })
    and if size > 0 and requests_in(listing[..size]) >= max_requests {
      page.resume_after == listing[size - 1].key
    } else {
      page.resume_after is none and size == listing.size
    }
}

// Returns the customer's blackholes that come after an address, in order. The page ends once it has
// `max_requests` requests, but never partway through an address.
pub fn Table.page(self, customer: Name, after: Address?, max_requests: Size) -> Page {
  claim is_page_of(result, @listing(customer, after), max_requests)

  // A customer is never shown an address outside its own blocks.
  claim every entry in result.entries { @assignments.allows(customer, entry.0) }

  blocks = @assignments.blocks.get(customer) else return Page {}
  spec listing = @listing(customer, after)
  proof listing_by_blocks(self, customer, blocks, after)

  var page = Page {}, requests = 0
  for at, block in blocks {
    invariant is_unfinished(page, requests, listing, max_requests)
    invariant listing[page.entries.size..] == in_blocks(self, blocks[at..], after)

    var entries = @held.iter().at_least(block.first).at_most(block.last)
    if after is some(address) { entries = entries.greater_than(address) }
    proof is_in_block(self, entries, block, after)
    while entries.next() is some(entry) {
      invariant entries.is_valid() and not entries.is_reversed()
      invariant listing[page.entries.size..]
        == entries.remaining() + in_blocks(self, blocks[at + 1..], after)

      prove page.entries.size < listing.size and listing[page.entries.size] == entry
      page.entries.push((entry.key, entry.value))
      requests += entry.value.requests.size
      if requests >= max_requests { return Page { ..page, resume_after: entry.key } }
    }
  }

  page
}
