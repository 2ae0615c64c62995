// The lines that customers send, and the server's replies. README.md describes them.
import error
import ./addresses { Address }
import ./blackholes { Blackhole, Refusal, Request }
import ./customers { Name }

pub const max_line_size = 1024
const max_seconds = 30 * 24 * 60 * 60

pub data AccountLine { customer: Str, system: Name, token: Str }

pub fn parse_account_line(line: [u8]) -> AccountLine? {
  ["ACCOUNT", customer, system, token] = (try line.utf8()).words().list() else return none
  AccountLine { customer, system: try Name.of(system), token }
}

// A request that has no duration has no end.
pub type Order = request(Address, Duration?) | release(Address)

// What a customer may send after signing in.
pub type Line =
  | order(Order)
  | takeover(system: Name)
  | list(with_ends: Bool)
  | bad_address
  | bad_duration
  | bad_system

pub fn parse_line(line: [u8]) -> Line? {
  match (try line.utf8()).words().list() {
    ["REQUEST", text] => :order(:request(addresses.parse(text) else return :bad_address, none))
    ["REQUEST", text, "FOR", seconds] => {
      address = addresses.parse(text) else return :bad_address
      duration = parse_duration(seconds) else return :bad_duration
      :order(:request(address, duration))
    }
    ["RELEASE", text] => :order(:release(addresses.parse(text) else return :bad_address))
    ["TAKEOVER", word] => :takeover(Name.of(word) else return :bad_system)
    ["LIST"] => :list(with_ends: false)
    ["LIST", "ENDS"] => :list(with_ends: true)
    else => none
  }
}

fn parse_duration(word: Str) -> Duration? {
  claim if result is some(duration) { 1s <= duration <= 720h }

  seconds = try word.parse_digits(10)
  if word.starts_with("0") or not (1 <= seconds <= max_seconds) { return none }
  Duration.from_seconds(seconds)
}

pub fn list_line(address: Address, blackhole: Blackhole, with_ends: Bool) -> Text {
  systems = if with_ends {
    blackhole.requests.map(request => system_and_end(request)).join(",")
  } else {
    blackhole.requests.map(request => request.requester.system[..]).join(",")
  }

  "{address} {blackhole.since} {systems}\n"
}

fn system_and_end(request: Request) -> Text {
  system = request.requester.system
  if request.end is some(end) { "{system}={end.time}" } else { "{system}=never" }
}

pub table refusal_reply(refusal: Refusal) -> Str {
  :outside_blocks => "ERR outside-blocks\n"
  :not_held       => "ERR not-held\n"
  :too_many       => "ERR too-many\n"
  :no_memory      => "ERR try-later\n"
}

pub fn failure_reply(failure: error.Error) -> Str {
  if failure.had_no_effect() { "ERR try-later\n" } else { "ERR unconfirmed\n" }
}
