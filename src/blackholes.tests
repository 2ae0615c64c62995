const acme: Requester = Requester { customer: "acme", system: "ids" }

fn at(text: Str) -> Address { addresses.parse(text) else panic("bad address") }

fn plain(requester: Requester) -> Request { Request { requester } }

fn table_with(networks: Map<Text, List<Text>>) -> Table {
  var table = Table.new()
  _ = table.assign(customers.parse_assignments(networks))
  table
}

test "pages of any size add up to the customer's whole list" {
  var table = table_with(Map.of_pairs([
    ("acme", ["2001:db8::/32", "192.0.2.8/30", "192.0.2.0/30"]),
    ("bolt", ["192.0.2.4/30"]),
  ]))
  held = ["192.0.2.0", "192.0.2.3", "192.0.2.8", "192.0.2.11", "2001:db8::"].map(text => at(text))
  for address in held.reversed() { _ = table.request(plain(acme), address, Moment.epoch()) }
  _ = table.request(plain(Requester { ..acme, system: "noc" }), held[1], Moment.epoch())
  _ = table.request(plain(Requester { ..acme, customer: "bolt" }), at("192.0.2.4"), Moment.epoch())

  page_size = each(1..8)
  var listed = List<Address>(), after: Address? = none
  loop {
    page = table.page("acme", after, page_size)
    expect page.entries.size <= page_size
    for (address, _) in page.entries { listed.push(address) }
    after = page.resume_after else break
  }

  expect listed == held
  expect table.page("nobody", none, page_size) == Page {}
}

test "an address that has all the requesters it may takes no more until one leaves" {
  var table = table_with(Map.of_pairs([("acme", ["192.0.2.0/24"])]))
  address = at("192.0.2.7")
  _ = table.request(plain(acme), address, Moment.epoch())
  for i in 1..1000 {
    _ = table.request(plain(Requester { ..acme, system: "system-{i}" }), address, Moment.epoch())
  }

  late = Requester { ..acme, system: "late" }
  expect table.request(plain(late), address, Moment.epoch()) fails :too_many
  expect table.request(plain(acme), address, Moment.epoch()) is none
  expect table.release(acme, address) is none
  expect table.request(plain(late), address, Moment.epoch()) is none
  expect table.count(address) == 1000
}

test "a customer's quota counts just the requests that it holds now" {
  set_time_limit(120s)
  var table = table_with(Map.of_pairs([("acme", ["10.0.0.0/8"]), ("bolt", ["192.0.2.0/24"])]))
  for i in 0..100_000 {
    _ = table.request(plain(acme), at("10.{i >> 16}.{(i >> 8) & 255}.{i & 255}"), Moment.epoch())
  }

  expect table.request(plain(acme), at("10.9.0.1"), Moment.epoch()) fails :too_many
  expect table.request(plain(acme), at("10.0.0.1"), Moment.epoch()) is none
  bolt = Requester { ..acme, customer: "bolt" }
  expect table.request(plain(bolt), at("192.0.2.7"), Moment.epoch()) is not none

  // A release makes room for one more, and so does losing a block with one request in it.
  expect table.release(acme, at("10.0.0.1")) is not none
  expect table.request(plain(acme), at("10.9.0.1"), Moment.epoch()) is not none
  expect table.assign(customers.parse_assignments(Map.of_pairs([("acme", ["10.0.0.0/13"])]))).size
    == 2
  expect table.request(plain(acme), at("10.7.0.1"), Moment.epoch()) is not none
  expect table.request(plain(acme), at("10.7.0.2"), Moment.epoch()) fails :too_many
}

// A search of every block for each request would go over a test's limit on steps.
test "a customer with very many blocks is served and restored quickly" {
  prefixes = List.filled_by(100_000, i => "{10 + (i >> 16)}.{(i >> 8) & 255}.{i & 255}")
  var table = table_with(Map.of_pairs([("acme", prefixes.map(prefix => "{prefix}.0/25"))]))
  var restored = Table.new()
  _ = restored.assign(table.assignments)
  for prefix in prefixes {
    expect table.request(plain(acme), at("{prefix}.127"), Moment.epoch()) is not none
    expect table.request(plain(acme), at("{prefix}.128"), Moment.epoch()) fails :outside_blocks
  }

  for (address, blackhole) in table.held.pairs() { restored.restore(address, blackhole) }
  expect restored.request_count("acme") == prefixes.size
}

test "a renewal replaces its requester's end and nothing else, even on an address that's full" {
  var table = table_with(Map.of_pairs([("acme", ["192.0.2.0/24"])]))
  address = at("192.0.2.7")
  var requests = List.filled_by(1000, i => Request {
    requester: Requester { ..acme, system: "system-{i}" },
    end: End { time: Moment.from_ms(5), run: 1 },
  })

  for request in requests { _ = table.request(request, address, Moment.epoch()) }

  index = each(0, 500, 999)
  for time in [some(Moment.from_ms(9)), some(Moment.from_ms(2)), none, some(Moment.from_ms(5))] {
    requests[index].end = time.map(moment => End { time: moment, run: 1 })
    expect table.request(requests[index], address, Moment.from_ms(1)) is none
    expect table.held.get(address) == Blackhole { since: Moment.epoch(), requests }
    expect table.request_count("acme") == 1000
  }
}

test "searches in steps of any size find each request that's due, and no other" {
  var table = table_with(Map.of_pairs([("acme", ["192.0.2.0/24", "2001:db8::/32"])]))
  noc = Requester { ..acme, system: "noc" }
  requests: List<(Requester, Text, Int?)> = [
    (acme, "192.0.2.1", none),
    (noc, "192.0.2.1", some(4)),
    (acme, "192.0.2.2", some(6)),
    (acme, "192.0.2.3", some(3)),
    (noc, "192.0.2.3", some(5)),
    (noc, "2001:db8::", some(5)),
  ]
  for (requester, address, end) in requests {
    request = Request { requester, end: end.map(ms => End { time: Moment.from_ms(ms), run: 1 }) }
    _ = table.request(request, at(address), Moment.epoch())
  }

  (max_seen, max_due) = (each(1..8), each(1..6))
  var all = Findings {}
  loop {
    found = table.find_due(Cutoff { now: Moment.from_ms(5) }, all.resume_after, max_seen, max_due)
    all.due.extend(found.due)
    all.soonest = ends.earlier(all.soonest, found.soonest)
    all.resume_after = found.resume_after else break
  }

  expect all.soonest == Moment.from_ms(3)
  expect all.due.map(((requester, address)) => "{address} {requester.system}")
    == ["192.0.2.1 noc", "192.0.2.3 ids", "192.0.2.3 noc", "2001:db8:: noc"]
}

test "a request that's renewed after a search has found it doesn't end" {
  var table = table_with(Map.of_pairs([("acme", ["192.0.2.0/24"])]))
  (address, now) = (at("192.0.2.7"), Moment.from_ms(5))
  _ = table.request(
    Request { requester: acme, end: End { time: now, run: 1 } },
    address,
    Moment.epoch(),
  )
  expect table.find_due(Cutoff { now }, none, 9, 9).due == [(acme, address)]

  end = each<End?>(End { time: now + 1us, run: 1 }, none)
  _ = table.request(Request { requester: acme, end }, address, now)
  expect table.expire("acme", address, Cutoff { now }) is none and table.holds(acme, address)
}

fn acmes(system: Name) -> Requester { Requester { ..acme, system } }

const takeover_of_ids: Takeover = Takeover { heir: acmes("ids2"), system: "ids", run: 2 }

test "a takeover renames the system's requests in each of its customer's blocks, and no others" {
  var table = table_with(Map.of_pairs([
    ("acme", ["2001:db8::/32", "192.0.2.8/30", "192.0.2.0/30"]),
    ("bolt", ["192.0.2.4/30"]),
  ]))
  var expected = copy table
  for i, (requester, address) in [
    (acme, "192.0.2.0"),
    (acmes("noc"), "192.0.2.0"),
    (acmes("ids2"), "192.0.2.1"),
    (Requester { ..acme, customer: "bolt" }, "192.0.2.4"),
    (acmes("noc"), "192.0.2.11"),
    (acme, "192.0.2.11"),
    (acme, "2001:db8::"),
  ] {
    (now, end) = (Moment.from_ms(i), End { time: Moment.from_ms(9 + i), run: i % 3 })
    _ = table.request(Request { requester, end }, at(address), now)
    heir = if requester == acme { acmes("ids2") } else { requester }
    _ = expected.request(Request { requester: heir, end }, at(address), now)
  }

  for count in [3, 0] {
    expect table.take_over(takeover_of_ids) == count
    for customer in ["acme", "bolt"] {
      expect table.page(customer, none, 100) == expected.page(customer, none, 100)
      expect table.request_count(customer) == expected.request_count(customer)
    }
  }

  expect table.take_over(Takeover {
    ..takeover_of_ids,
    heir: Requester { ..acmes("x"), customer: "nobody" },
  }) == 0
}

test "two requests that a takeover joins count once, in the earlier place, on a full address too" {
  var table = table_with(Map.of_pairs([("acme", ["192.0.2.0/24"])]))
  address = at("192.0.2.7")
  var requests = List.filled_by(1000, i => plain(acmes("system-{i}")))
  (given, own) = each((0, 999), (999, 0), (5, 6), (6, 5))
  requests[given] = plain(acme)
  requests[own] = plain(acmes("ids2"))
  for request in requests { _ = table.request(request, address, Moment.epoch()) }

  expect table.take_over(takeover_of_ids) == 1
  requests[min(given, own)] = plain(acmes("ids2"))
  _ = requests.remove(max(given, own))
  expect table.held.get(address) == Blackhole { since: Moment.epoch(), requests }
  expect table.request_count("acme") == 999
}

// The takeover is in run 2.
fn each_end() -> End? {
  if each(true, false) { return none }
  End { time: Moment.from_ms(each(3, 5)), run: each(0..3) }
}

test "two requests that a takeover joins end just when both would have, with or without a grace" {
  var table = table_with(Map.of_pairs([("acme", ["192.0.2.0/24"])]))
  address = at("192.0.2.7")
  requests = [acme, acmes("ids2")].map(requester => Request { requester, end: each_end() })
  for request in requests { _ = table.request(request, address, Moment.epoch()) }
  expect table.take_over(takeover_of_ids) == 1

  [joined] = table.held.get(address)?.requests else panic("not one request")
  for ms in 2..7 {
    for only_run in [none, some(2), some(3)] {
      cutoff = Cutoff { now: Moment.from_ms(ms), only_run }
      expect joined.is_due(cutoff) == requests.all(request => request.is_due(cutoff))
    }
  }
}

test "a request that's taken over after a search has found it still ends, and no other does" {
  var table = table_with(Map.of_pairs([("acme", ["192.0.2.0/24"])]))
  (address, now) = (at("192.0.2.7"), Moment.from_ms(5))
  _ = table.request(plain(acmes("noc")), address, now)
  _ = table.request(Request { requester: acme, end: End { time: now, run: 1 } }, address, now)
  expect table.find_due(Cutoff { now }, none, 9, 9).due == [(acme, address)]

  expect table.take_over(takeover_of_ids) == 1
  _ = table.request(plain(acme), address, now)
  expect table.expire("acme", address, Cutoff { now }) is none
  expect table.held.get(address)?.requests == [plain(acmes("noc")), plain(acme)]
}
