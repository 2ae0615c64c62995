// Customers, their systems, and the blocks that the operator has assigned to them.
import bytes { Bytes }
import error
import settings
import server/config
import ./addresses { Address, Block }

// A name has no space, comma or control character, so it's safe in a reply and in the log.
pub type Name = Text where 1 <= it.size <= 63 and it.bytes.all(byte => is_name_byte(byte))

fn is_name_byte(byte: u8) -> Bool { byte is 'a'..='z' | 'A'..='Z' | '0'..='9' | '.' | '_' | '-' }

// One of a customer's systems. Requests are counted by requester, and not by connection.
pub data Requester is Bytes { customer: Name, system: Name }

// Each customer's blocks, in ascending order. No two blocks have an address in common.
pub type Assignments { pub readonly blocks: Map<Name, List<Block>> = Map() }

pub Assignments is Bytes

pub fn Assignments.empty() -> Assignments { Assignments {} }

pub fn Assignments.allows(self, customer: Name, address: Address) -> Bool {
  @blocks.get(customer) is some(blocks) and blocks.any(block => block.contains(address))
}

// Reads a JSON file that gives each customer's networks, as in {"acme": ["192.0.2.0/24"]}.
pub fn read_assignments(file: Path) -> Assignments {
  parse_assignments(settings.json_file<Map<Text, List<Text>>>(file))
}

// Fails if two customers have an address in common.
pub fn parse_assignments(networks: Map<Text, List<Text>>) -> Assignments {
  var all = List<(Block, Name)>()
  for name, texts in networks {
    customer = Name.of(name) else fail invalid("{name} isn't a valid name for a customer")
    for text in texts {
      block =
        addresses.parse_block(text) else fail invalid("{text} isn't a network such as 192.0.2.0/24")
      all.push((block, customer))
    }
  }

  // Two networks are either apart or one inside the other, and this puts the outer one first.
  all.sort_with(((a, _), (b, _)) => (a.first, b.last) < (b.first, a.last))

  var assignments = Assignments {}, previous: (Block, Name)? = none
  for (block, customer) in all {
    if previous is some((outer, owner)) and outer.contains(block.first) {
      if owner == customer { continue }
      fail invalid("{block.first} is assigned to both {owner} and {customer}")
    }

    assignments.blocks.get_or_insert(customer, []).push(block)
    previous = (block, customer)
  }

  assignments
}

fn invalid(take message: LogLine) -> error.Error { config.invalid("--blocks", message) }
