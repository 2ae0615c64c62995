// Plays one customer's lines to a server that another customer is using, and to one that it isn't.
import server/scenarios { send_sigterm, start, write_file }
import ./scenes { send_as, with_server }

with scenarios

table Target | address: Str {
  acmes      | "192.0.2.1"
  mapped     | "::ffff:192.0.2.1"
  acmes_v6   | "2001:db8:a::1"
  bolts      | "198.51.100.1"
  nobodys    | "203.0.113.1"
}

table Verb | word: Str {
  request  | "REQUEST"
  release  | "RELEASE"
}

// Both customers use the same names for their systems.
type System = ids | noc

type Line = order(Verb, Target) | takeover(System)

fn Line.words(self) -> Text {
  match self {
    :order(verb, target) => "{verb.word} {target.address}"
    :takeover(named) => "TAKEOVER {named.name}"
  }
}

data Step { is_acme: Bool, system: System, line: Line }
type Steps = List<Step> where it.size <= 12

// The second server runs at later times than the first.
fn without_times(reply: Str) -> List<Text> {
  reply.lines().map(line => match line.words().list() {
    [address, _, systems] => "{address} {systems}"
    else => "{line}"
  })
}

// Lists, and tries to release, request and release every address.
fn probe() -> List<Text> {
  lines = Target.all.flat_map(target => {
    [Verb.release, :request, :release].map(verb => "{verb.word} {target.address}\nLIST")
  })

  without_times(send_as("bolt", "ids", lines.join("\n")))
}

// Returns all that bolt is told, before and after it's given acme's IPv4 block.
fn told_to_bolt(steps: [Step]) -> List<Text> {
  var told = List<Text>()
  with_server(() => {
    for step in steps {
      customer = if step.is_acme { "acme" } else { "bolt" }
      reply = send_as(customer, step.system.name, "{step.line.words()}\nLIST")
      if not step.is_acme { told.append(without_times(reply)) }
    }

    told.append(probe())
    send_sigterm()
    write_file("blocks.json", `{"acme": ["2001:db8:a::/48"], "bolt": ["192.0.0.0/5"]}`)
    start([])
    told.append(probe())
  })

  told
}

test "what a customer is told doesn't depend on another's requests" (steps: Steps) {
  set_time_limit(120s)
  secret = Step { is_acme: true, system: :ids, line: :order(:request, :acmes) }
  expect told_to_bolt([secret] + steps) == told_to_bolt(steps.filter(step => not step.is_acme))
}
