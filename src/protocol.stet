// The lines that customers send, and the server's replies. README.md describes them.
import error
import ./addresses { Address }
import ./blackholes { Blackhole, Refusal }
import ./customers { Name }

pub const max_line_size = 1024

pub data AccountLine { customer: Str, system: Name, token: Str }

pub fn parse_account_line(line: [u8]) -> AccountLine? {
  ["ACCOUNT", customer, system, token] = (try line.utf8()).words().list() else return none
  AccountLine { customer, system: try Name.of(system), token }
}

pub type Order = request(Address) | release(Address)

// What a customer may send after signing in.
pub type Line = order(Order) | list | bad_address

pub fn parse_line(line: [u8]) -> Line? {
  match (try line.utf8()).words().list() {
    ["REQUEST", text] => :order(:request(addresses.parse(text) else return :bad_address))
    ["RELEASE", text] => :order(:release(addresses.parse(text) else return :bad_address))
    ["LIST"] => :list
    else => none
  }
}

pub fn list_line(address: Address, blackhole: Blackhole) -> Text {
  systems = blackhole.requests.map(request => request.requester.system[..]).join(",")
  "{address} {blackhole.since} {systems}\n"
}

pub table refusal_reply(refusal: Refusal) -> Str {
  :outside_blocks => "ERR outside-blocks\n"
  :not_held       => "ERR not-held\n"
  :too_many       => "ERR too-many\n"
}

pub fn failure_reply(failure: error.Error) -> Str {
  if failure.had_no_effect() { "ERR try-later\n" } else { "ERR unconfirmed\n" }
}
