const acme: Requester = Requester { customer: "acme", system: "ids" }

fn at(text: Str) -> Address { addresses.parse(text) else panic("bad address") }

fn table_with(networks: Map<Text, List<Text>>) -> Table {
  var table = Table.new()
  _ = table.assign(customers.parse_assignments(networks))
  table
}

test "pages of any size add up to the customer's whole list" {
  var table = table_with(Map.of_pairs([
    ("acme", ["2001:db8::/32", "192.0.2.8/30", "192.0.2.0/30"]),
    ("bolt", ["192.0.2.4/30"]),
  ]))
  held = ["192.0.2.0", "192.0.2.3", "192.0.2.8", "192.0.2.11", "2001:db8::"].map(text => at(text))
  for address in held.reversed() { _ = table.request(acme, address, Moment.epoch()) }
  _ = table.request(Requester { ..acme, system: "noc" }, held[1], Moment.epoch())
  _ = table.request(Requester { ..acme, customer: "bolt" }, at("192.0.2.4"), Moment.epoch())

  page_size = each(1..8)
  var listed = List<Address>(), after: Address? = none
  loop {
    page = table.page("acme", after, page_size)
    expect page.entries.size <= page_size
    for (address, _) in page.entries { listed.push(address) }
    after = page.resume_after else break
  }

  expect listed == held
  expect table.page("nobody", none, page_size) == Page {}
}
