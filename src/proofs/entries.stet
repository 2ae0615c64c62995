// Lemmas about the order of a table's entries.
part of blackholes

// Tables that have the same blackhole at each address have them in the same order.
pub proof fn same_entries(a: Table, b: Table) {
  require every address: Address { a.held.get(address) == b.held.get(address) }
  claim identical(a.held.entries(), b.held.entries())

  prove every entry in a.held.entries() {
    a.held.get(entry.key) == entry.value and sorted.has_entry(b.held.entries(), entry)
  }

  prove every entry in b.held.entries() {
    b.held.get(entry.key) == entry.value and sorted.has_entry(a.held.entries(), entry)
  }

  same_members_sorted(a.held.entries(), b.held.entries(), (x, y) => x.key < y.key)
}

// Whether the page is the start of the listing, and has room for more.
spec fn is_unfinished(
  page: Page,
  requests: Int,
  listing: [Entry<Address, Blackhole>],
  max_requests: Int,
) -> Bool {
  size = page.entries.size
  size <= listing.size
    and page.entries == listing[..size].map(entry => (entry.key, entry.value))
    and page.resume_after is none
    and requests == requests_in(listing[..size])
    and every i in 1..size + 1 { requests_in(listing[..i]) < max_requests }
}

spec fn in_block(table: Table, block: Block, after: Address?) -> List<Entry<Address, Blackhole>> {
  table.held.entries().filter(entry => block.contains(entry.key) and is_past(entry.key, after))
}

spec fn in_blocks(
  table: Table,
  blocks: [Block],
  after: Address?,
) -> List<Entry<Address, Blackhole>> {
  if blocks.size == 0 {
    []
  } else {
    in_block(table, blocks[0], after) + in_blocks(table, blocks[1..], after)
  }
}

// Two lists in the order of their addresses are the same if they have the same entries.
proof fn same_members(a: [Entry<Address, Blackhole>], b: [Entry<Address, Blackhole>]) {
  require is_in_order(a), is_in_order(b)
  require (every entry in a { b.has(entry) }), (every entry in b { a.has(entry) })
  claim a == b
}

spec fn is_in_order(entries: [Entry<Address, Blackhole>]) -> Bool {
  every j in 0..entries.size {
    every i in 0..j { entries[i].key < entries[j].key }
  }
}

// An iterator that has been narrowed to a block has just the entries in that block.
proof fn is_in_block(
  table: Table,
  entries: sorted.Iter<Address, Blackhole>,
  block: Block,
  after: Address?,
) {
  require entries.is_valid()
  require every entry in entries.entries() {
    sorted.has_entry(table.held.entries(), entry)
      and block.contains(entry.key)
      and is_past(entry.key, after)
  }

  require every entry in table.held.entries() {
    if block.contains(entry.key) and is_past(entry.key, after) {
      sorted.has_entry(entries.entries(), entry)
    }
  }

  claim entries.entries() == in_block(table, block, after)

  entries.is_ascending_when_valid()
  table.held.is_ascending_when_valid()
  same_members(entries.entries(), in_block(table, block, after))
}

proof fn filter_keeps_order(table: Table, is_kept: fn(Entry<Address, Blackhole>) -> Bool) {
  claim is_in_order(table.held.entries().filter(is_kept))

  table.held.is_ascending_when_valid()
}

spec fn is_in_any(blocks: [Block], address: Address, after: Address?) -> Bool {
  blocks.any(block => block.contains(address)) and is_past(address, after)
}

proof fn in_blocks_is_filter(table: Table, blocks: [Block], after: Address?) {
  require customers.is_ascending(blocks)

  spec wanted = table.held.entries().filter(entry => is_in_any(blocks, entry.key, after))
  claim in_blocks(table, blocks, after) == wanted

  if blocks.size > 0 {
    (block, later) = (blocks[0], blocks[1..])
    in_blocks_is_filter(table, later, after)
    filter_keeps_order(table, entry => is_in_any(blocks, entry.key, after))
    filter_keeps_order(table, entry => is_in_any(later, entry.key, after))
    filter_keeps_order(table, entry => block.contains(entry.key) and is_past(entry.key, after))
    first = in_block(table, block, after)
    rest = in_blocks(table, later, after)
    prove every entry in first { entry.key <= block.last }
    prove every entry in rest { entry.key > block.last }
    prove is_in_order(first + rest)
    same_members(first + rest, wanted)
  }
}

// Reading a customer's blocks one after another gives its list, since they're apart and in order.
proof fn listing_by_blocks(table: Table, customer: Name, blocks: [Block], after: Address?) {
  require table.assignments.blocks.get(customer) is some(own) and own == blocks
  claim table.listing(customer, after) == in_blocks(table, blocks, after)

  in_blocks_is_filter(table, blocks, after)
}
