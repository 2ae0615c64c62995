// Customers, their systems, and the blocks that the operator has assigned to them.
import bytes { Bytes }
import error
import settings
import server/config
import ./addresses { Address, Block }

// A name has no space, comma or control character, so it's safe in a reply and in the log.
pub type Name = Text where 1 <= it.size <= 63 and it.bytes.all(byte => is_name_byte(byte))

fn is_name_byte(byte: u8) -> Bool { byte is 'a'..='z' | 'A'..='Z' | '0'..='9' | '.' | '_' | '-' }

// One of a customer's systems. Requests are counted by requester, and not by connection.
pub data Requester is Bytes { customer: Name, system: Name }

pub data Assignments is Bytes { blocks: Map<Name, List<Block>> = Map() }

pub fn Assignments.allows(self, customer: Name, address: Address) -> Bool {
  @blocks.get(customer) is some(blocks) and blocks.any(block => block.contains(address))
}

// Reads a JSON file that gives each customer's networks, as in {"acme": ["192.0.2.0/24"]}.
pub fn read_assignments(file: Path) -> Assignments {
  parse_assignments(settings.json_file<Map<Text, List<Text>>>(file))
}

pub fn parse_assignments(networks: Map<Text, List<Text>>) -> Assignments {
  var assignments = Assignments {}
  for name, texts in networks {
    customer = Name.of(name) else fail invalid("{name} isn't a valid name for a customer")
    assignments.blocks[customer] = texts.map(text => {
      addresses.parse_block(text) else fail invalid("{text} isn't a network such as 192.0.2.0/24")
    })
  }

  assignments
}

fn invalid(take message: LogLine) -> error.Error { config.invalid("--blocks", message) }
