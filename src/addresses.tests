fn spelling(text: Str) -> Text? { "{try parse(text)}" }

fn is_in(block: Str, address: Str) -> Bool {
  (parse_block(block) else panic("bad block")).contains(parse(address) else panic("bad address"))
}

test "an address has one spelling" {
  expect spelling("192.0.2.1") == "192.0.2.1"
  expect spelling("::ffff:192.0.2.1") == "192.0.2.1"
  expect spelling("2001:0DB8:0:0::1") == "2001:db8::1"
}

test "only a single, plainly written address parses" {
  expect parse(each("", "192.0.2", "192.0.2.01", "192.0.2.256", "192.0.2.1/32", "fe80::1%a"))
    is none
}

test "a block has its first and last addresses, and neither neighbor" {
  block = each("192.0.2.128/26", "::ffff:192.0.2.128/122")
  expect is_in(block, "192.0.2.128") and is_in(block, "192.0.2.191")
  expect not is_in(block, "192.0.2.127") and not is_in(block, "192.0.2.192")
}

test "a block has no address of the other family" {
  expect not is_in("0.0.0.0/0", "::1")
  expect not is_in(each("::/0", "::/80"), each("192.0.2.1", "::ffff:192.0.2.1"))
  expect is_in("::/80", "::1")
}

test "a block with bits set after its prefix is a mistake" {
  expect parse_block("192.0.2.1/24") is none
}

test "a block agrees with the library's network" (base: addr.Addr, other: addr.Addr, bits: u8) {
  network = addr.Net.new(base, bits % (if base is :v4(_) { 33 } else { 129 }))
    else panic("the prefix is in range")
  edges = [network.first, network.last()]
  neighbors = [network.first.previous() else other, network.last().next() else other]
  for ip in [base, other, edges[0], edges[1], neighbors[0], neighbors[1]] {
    expect is_in("{network}", "{ip}") == network.contains(ip)
  }
}

// Generated addresses seldom fall on these edges.
test "a block of any size agrees with the library's network, at each edge of the two families" {
  edges = [
    "0.0.0.0", "255.255.255.255", "::", "::fffe:ffff:ffff", "::ffff:0:0", "::ffff:ffff:ffff",
    "::1:0:0:0", "::ffff:ffff:ffff:ffff", "0:0:0:1::", "8000::",
    "ffff:ffff:ffff:ffff:ffff:ffff:ffff:ffff",
  ].map(text => addr.parse(text) else panic("bad address"))
  for base in edges {
    for bits in 0..=128 {
      network = addr.Net.new(base, bits) else break
      neighbors = [network.first.previous() else base, network.last().next() else base]
      for ip in edges + [network.first, network.last(), neighbors[0], neighbors[1]] {
        expect is_in("{network}", "{ip}") == network.contains(ip)
      }
    }
  }
}
