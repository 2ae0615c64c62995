import addr
import codec

// A network inside 192.0.2.0/28, so that generated ones often meet.
data SmallNetwork { is_acme: Bool, host: u8, host_bits: u8 }

fn SmallNetwork.customer(self) -> Name {
  if @is_acme { "acme" } else { "bolt" }
}

fn SmallNetwork.network(self) -> addr.Net {
  addr.Net.new(:v4(0xc000_0200 + u32(@host % 16)), 32 - @host_bits % 4) else panic("it's in range")
}

test "a customer gets just its networks, unless they meet another's" (given: List<SmallNetwork>) {
  var networks = Map<Text, List<Text>>()
  for one in given {
    networks.get_or_insert(one.customer(), []).push("{one.network()}")
  }

  if given.any(a => given.any(b => a.is_acme != b.is_acme and a.network().overlaps(b.network()))) {
    expect parse_assignments(networks) fails _
    return
  }

  assignments = parse_assignments(networks)
  expect bytes.try_decode<Assignments>(bytes.encode(assignments)) == assignments
  customer = each<Name>("acme", "bolt")
  for host in 0..=16 {
    ip = addr.Addr.v4(0xc000_0200 + u32(host))
    address = addresses.parse("{ip}") else panic("it's an address")
    is_theirs = given.any(one => one.customer() == customer and one.network().contains(ip))
    expect assignments.allows(customer, address) == is_theirs
  }

  for _, blocks in assignments.blocks {
    for i in 1..blocks.size { expect blocks[i - 1].last < blocks[i].first }
  }
}

// Networks that nest, touch or look alike across the two families.
const awkward_networks: List<Text> = [
  "0.0.0.0/0", "0.0.0.0/1", "128.0.0.0/1", "255.255.255.255", "::ffff:0:0/96",
  "::ffff:128.0.0.0/97", "::/0", "::/80", "::/96", "::128.0.0.0/97", "::1:0:0:0/80", "::/64",
  "0:0:0:1::/64", "::/63", "::ffff:ffff:ffff:ffff", "8000::/1",
  "ffff:ffff:ffff:ffff:ffff:ffff:ffff:ffff",
]

fn network_of(text: Str) -> addr.Net { addr.parse_net(text) else panic("bad network") }

// Two networks are either apart or one inside the other, so it's enough to try their ends.
fn have_an_address_in_common(a: addr.Net, b: addr.Net) -> Bool {
  [a.first, a.last(), b.first, b.last()].any(ip => a.contains(ip) and b.contains(ip))
}

test "IPv6, mapped and very wide networks are refused just when two customers' meet" {
  set_time_limit(120s)
  for first in awkward_networks {
    for second in awkward_networks {
      for bolts in awkward_networks {
        networks: Map<Text, List<Text>> =
          Map.of_pairs([("acme", [first, second]), ("bolt", [bolts])])
        if [first, second].any(
          text => have_an_address_in_common(network_of(text), network_of(bolts))
        ) {
          expect parse_assignments(networks) fails _
        } else {
          expect parse_assignments(networks) succeeds
        }
      }
    }
  }
}

test "blocks that the first build saved are read as they were" {
  hex = [
    "81ceb7644461636d65a202c090f8bb83d0252084f0de1b000200c0000083d0252084f0de1bff0200c0000083",
    "d0252084f0de001f00000a00b80d01200183d0252084f0de1fffffffffffffffff1fffff0a00b80d01200144",
    "626f6c74a102c090f8bb83d0252084f0de1b076433c6000083d0252084f0de1b076433c60000",
  ]
  saved = codec.from_hex(hex.join("")) else panic("bad hex")
  assignments = parse_assignments(Map.of_pairs([
    ("acme", ["192.0.2.0/24", "2001:db8:a::/48"]),
    ("bolt", ["198.51.100.7"]),
  ]))
  expect bytes.try_decode<Assignments>(saved) == assignments
  expect bytes.encode(assignments) == saved
}

test "saved blocks that two customers share can't be read" {
  block = addresses.parse_block("192.0.2.0/24") else panic("bad block")
  saved = SavedAssignments { blocks: Map.of_pairs([("acme", [block]), ("bolt", [block])]) }
  expect bytes.try_decode<Assignments>(bytes.encode(saved)) is none
}
