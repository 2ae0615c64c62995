import addr

// A network inside 192.0.2.0/28, so that generated ones often meet.
data SmallNetwork { is_acme: Bool, host: u8, host_bits: u8 }

fn SmallNetwork.customer(self) -> Name {
  if @is_acme { "acme" } else { "bolt" }
}

fn SmallNetwork.network(self) -> addr.Net {
  addr.Net.new(:v4(0xc000_0200 + u32(@host % 16)), 32 - @host_bits % 4) else panic("it's in range")
}

test "a customer gets just its networks, unless they meet another's" (given: List<SmallNetwork>) {
  var networks = Map<Text, List<Text>>()
  for one in given {
    networks.get_or_insert(one.customer(), []).push("{one.network()}")
  }

  if given.any(a => given.any(b => a.is_acme != b.is_acme and a.network().overlaps(b.network()))) {
    expect parse_assignments(networks) fails _
    return
  }

  assignments = parse_assignments(networks)
  customer = each<Name>("acme", "bolt")
  for host in 0..=16 {
    ip = addr.Addr.v4(0xc000_0200 + u32(host))
    address = addresses.parse("{ip}") else panic("it's an address")
    is_theirs = given.any(one => one.customer() == customer and one.network().contains(ip))
    expect assignments.allows(customer, address) == is_theirs
  }

  for _, blocks in assignments.blocks {
    for i in 1..blocks.size { expect blocks[i - 1].last < blocks[i].first }
  }
}
