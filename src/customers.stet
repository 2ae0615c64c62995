// Customers, their systems, and the blocks that the operator has assigned to them.
import bytes { Bytes }
import error
import settings
import server/config
import ./addresses { Address, Block }

// A name has no space, comma or control character, so it's safe in a reply and in the log.
pub type Name = Text where 1 <= it.size <= 63 and it.bytes.all(byte => is_name_byte(byte))

fn is_name_byte(byte: u8) -> Bool { byte is 'a'..='z' | 'A'..='Z' | '0'..='9' | '.' | '_' | '-' }

// One of a customer's systems. Requests are counted by requester, and not by connection.
pub data Requester is Bytes { customer: Name, system: Name }

// Each customer's blocks.
pub type Assignments { pub readonly blocks: Map<Name, List<Block>> = Map() }
  claim every _, blocks in @blocks { is_ascending(blocks) }

  // No two customers' blocks have an address in common.
  claim every customer, blocks in @blocks {
    every other, others in @blocks { customer == other or are_apart(blocks, others) }
  }

// Whether each block ends before the next begins.
pub spec fn is_ascending(blocks: [Block]) -> Bool {
  every j in 0..blocks.size {
    every i in 0..j { blocks[i].last < blocks[j].first }
  }
}

spec fn are_apart(blocks: [Block], others: [Block]) -> Bool {
  every block in blocks {
    every other in others { block.last < other.first or other.last < block.first }
  }
}

pub data SavedAssignments is Bytes { blocks: Map<Name, List<Block>> = Map() }

// Saved blocks are checked by sorting them, since the claims above would compare every pair.
pub Assignments is StandIn {
  fn stand_in(self) -> SavedAssignments { SavedAssignments { blocks: @blocks } }

  fn from_stand_in(take saved: SavedAssignments) -> Assignments? {
    var grants = List<Grant>()
    for customer, blocks in saved.blocks {
      for block in blocks { grants.push(Grant { customer, block }) }
    }

    Assignments.of(grants) catch _ { return none }
  }
}

pub fn Assignments.empty() -> Assignments { Assignments {} }

pub fn Assignments.allows(self, customer: Name, address: Address) -> Bool {
  claim result == (@blocks.get(customer) is some(own) and own.any(block => block.contains(address)))

  // This runs for each request, and again at each start, and a customer may have very many blocks.
  blocks = @blocks.get(customer) else return false
  at = blocks.partition_point(block => block.last < address)
  at < blocks.size and blocks[at].contains(address)
}

// No address is open to two customers, so none can cut off another.
pub proof fn Assignments.has_one_owner(self, customer: Name, other: Name, address: Address) {
  claim if @allows(customer, address) and @allows(other, address) { customer == other }
}

// One of the blocks that the operator has listed for a customer.
data Grant { customer: Name, block: Block }

// An address that's listed for two customers.
data Overlap { address: Address, owner: Name, other: Name }

spec fn is_granted(grants: [Grant], customer: Name, address: Address) -> Bool {
  any grant in grants {
    grant.customer == customer and grant.block.first <= address <= grant.block.last
  }
}

// Whether the grants really do give the overlap's address to two customers.
spec fn has_overlap(grants: [Grant], overlap: Overlap) -> Bool {
  overlap.owner != overlap.other
    and is_granted(grants, overlap.owner, overlap.address)
    and is_granted(grants, overlap.other, overlap.address)
}

// Gives each customer exactly the addresses of its grants, unless two customers have one in common.
fn Assignments.of(grants: [Grant]) -> Assignments fails Overlap {
  claim if fails overlap { has_overlap(grants, overlap) }
  claim if succeeds {
    every customer: Name {
      every address: Address {
        result.allows(customer, address) == is_granted(grants, customer, address)
      }
    }
  }

  group(merge(grants.sorted_by(grant => grant.block.first)))
}

// Whether each grant's block ends before the next begins.
spec fn are_in_line(grants: [Grant]) -> Bool {
  every j in 0..grants.size {
    every i in 0..j { grants[i].block.last < grants[j].block.first }
  }
}

// Joins the blocks of a customer that overlap each other.
fn merge(grants: [Grant]) -> List<Grant> fails Overlap {
  proved require every j in 0..grants.size {
    every i in 0..j { grants[i].block.first <= grants[j].block.first }
  }

  claim if fails overlap { has_overlap(grants, overlap) }
  claim if succeeds { are_in_line(result) }
  claim if succeeds {
    every customer: Name {
      every address: Address {
        is_granted(result, customer, address) == is_granted(grants, customer, address)
      }
    }
  }

  var merged = List<Grant>()
  for at, grant in grants {
    // The blocks so far are apart and in order, so only the last of them can meet the next.
    invariant are_in_line(merged)
    invariant merged.size == 0
      or (at > 0 and merged[merged.size - 1].block.first <= grants[at - 1].block.first)
    invariant every customer: Name {
      every address: Address {
        is_granted(merged, customer, address) == is_granted(grants[..at], customer, address)
      }
    }

    if edit merged.last() is some(previous) and grant.block.first <= previous.block.last {
      if previous.customer != grant.customer {
        fail Overlap { address: grant.block.first, owner: previous.customer, other: grant.customer }
      }

      previous.block = previous.block.extended_to(grant.block.last)
    } else {
      merged.push(grant)
    }
  }

  merged
}

fn group(grants: [Grant]) -> Assignments {
  proved require are_in_line(grants)
  claim every customer: Name {
    every address: Address {
      result.allows(customer, address) == is_granted(grants, customer, address)
    }
  }

  var blocks = Map<Name, List<Block>>()
  for at, grant in grants {
    invariant every customer: Name {
      (blocks.get(customer) else [])
        == grants[..at].filter(done => done.customer == customer).map(done => done.block)
    }

    blocks.get_or_insert(grant.customer, []).push(grant.block)
  }

  Assignments { blocks }
}

// Reads a JSON file that gives each customer's networks, as in {"acme": ["192.0.2.0/24"]}.
pub fn read_assignments(file: Path) -> Assignments {
  parse_assignments(settings.json_file<Map<Text, List<Text>>>(file))
}

// Whether one of the networks that are listed for the customer has the address.
spec fn is_listed(networks: Map<Text, List<Text>>, customer: Name, address: Address) -> Bool {
  networks.get(customer) is some(texts) and has_address(texts, address)
}

spec fn has_address(networks: [Text], address: Address) -> Bool {
  any network in networks {
    addresses.parse_block(network) is some(block) and block.first <= address <= block.last
  }
}

// Fails if two customers have an address in common.
pub fn parse_assignments(networks: Map<Text, List<Text>>) -> Assignments {
  claim if succeeds {
    every customer: Name {
      every address: Address {
        result.allows(customer, address) == is_listed(networks, customer, address)
      }
    }
  }

  var grants = List<Grant>()
  for name, texts in networks {
    invariant every customer: Name {
      every address: Address {
        is_granted(grants, customer, address)
          == (not _rest.has(customer) and is_listed(networks, customer, address))
      }
    }

    spec earlier = grants
    customer = Name.of(name) else fail invalid("{name} isn't a valid name for a customer")
    for at, text in texts {
      invariant every other: Name {
        every address: Address {
          is_granted(grants, other, address)
            == (is_granted(earlier, other, address)
              or (other == customer and has_address(texts[..at], address)))
        }
      }

      block =
        addresses.parse_block(text) else fail invalid("{text} isn't a network such as 192.0.2.0/24")
      grants.push(Grant { customer, block })
    }
  }

  Assignments.of(grants) catch overlap {
    fail invalid("{overlap.address} is assigned to both {overlap.owner} and {overlap.other}")
  }
}

fn invalid(take message: LogLine) -> error.Error { config.invalid("--blocks", message) }
