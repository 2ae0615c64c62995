// Checks the replies, the lists, the announcer's routes and the log against a model of the rules,
// while blocks change hands and the server restarts.
import server/scenarios {
  checkpoint, close, kill, listen_at, move_clock, power_loss, send_sigterm, start, wait,
  write_bytes, write_file,
}
import ./scenes { announcer_port, route_lines, send_as, with_server }

with scenarios

// These are in the order in which they're listed.
table Target | address: Str {
  low        | "192.0.2.127"
  high       | "192.0.2.128"
  v6         | "2001:db8:a::1"
}

// The file of blocks, and who owns each target under it.
table Plan | blocks: Str                                     | low: Str             | high: Str | v6: Str {
  first    | `{"acme": ["192.0.2.0/24", "2001:db8:a::/48"]}` | "acme"               | "acme"    | "acme"
  split    | `{"acme": ["192.0.2.0/25", "::/0"], "bolt": ["192.0.2.128"]}` | "acme" | "bolt"    | "acme"
  swapped  | `{"acme": ["192.0.2.128/25"], "bolt": ["192.0.2.0/25"]}` | "bolt"      | "acme"    | ""
}

fn Plan.owner(self, target: Target) -> Str {
  match target {
    :low => @low
    :high => @high
    :v6 => @v6
  }
}

table Sender | customer: Str | system: Str {
  acme_ids   | "acme"        | "ids"
  acme_noc   | "acme"        | "noc"
  bolt_ids   | "bolt"        | "ids"
}

type Stop = shutdown | kill | power_loss
type Step = request(Sender, Target) | release(Sender, Target) | restart(Stop, Plan)
type Steps = List<Step> where it.size <= 11  // so that a run ends before midnight

data Model {
  plan: Plan = :first,
  requests: List<(Target, Sender)> = [],
  first_hours: [Int; 3] = [0; 3],
  log: List<Text> = [],
}

fn Model.holders(self, target: Target) -> List<Sender> {
  @requests.filter(request => request.0 == target).map(request => request.1)
}

fn Model.note(edit self, action: Str, target: Target, sender: Sender) {
  requester = "{sender.customer}/{sender.system}"
  @log.push(
    "info: {action} address=\"{target.address}\" requester=\"{requester}\" change={@log.size}"
  )
}

fn Model.request(edit self, sender: Sender, target: Target, hour: Int) -> Text {
  if @plan.owner(target) != sender.customer { return "ERR outside-blocks" }
  if @holders(target).is_empty() {
    @first_hours[Int(target)] = hour
    @note("announce", target, sender)
  }

  _ = @requests.push_unique((target, sender))
  "OK {@holders(target).size}"
}

fn Model.release(edit self, sender: Sender, target: Target) -> Text {
  if @plan.owner(target) != sender.customer { return "ERR outside-blocks" }
  if not @requests.has((target, sender)) { return "ERR not-held" }
  @requests.retain(request => request != (target, sender))
  if @holders(target).is_empty() { @note("withdraw", target, sender) }
  "OK {@holders(target).size}"
}

// An address that changes hands is released by each of its holders in turn.
fn Model.change_plan(edit self, plan: Plan) {
  for target in Target.all.filter(target => plan.owner(target) != @plan.owner(target)) {
    for holder in @holders(target) { _ = @release(holder, target) }
  }

  @plan = plan
}

fn Model.held(self) -> List<Target> { Target.all.filter(target => not @holders(target).is_empty()) }

fn Model.list(self, customer: Str) -> List<Text> {
  lines = @held().filter(target => @plan.owner(target) == customer).map(target => {
    systems = @holders(target).map(holder => holder.system).join(",")
    "{target.address} 2027-03-01T{@first_hours[Int(target)]} {systems}"
  })

  lines + ["END"]
}

// Lists, and cuts each time off after its hour.
fn list(customer: Str) -> List<Text> {
  send_as(customer, "auditor", "LIST").lines().map(line => match line.words().list() {
    [address, time, systems] => "{address} {time.cut(':').0} {systems}"
    else => "{line}"
  })
}

// Plays the announcer until it has confirmed all that it's been sent.
fn catch_up(edit routes: Set<Text>) {
  var reply = ""
  loop {
    batch = write_bytes("announcer", reply, 200ms).bytes().utf8_lossy()
    if batch.is_empty() { return }
    for line in batch.lines() {
      match line.words().list() {
        ["FULL"] => routes.clear()
        ["ANNOUNCE", address] => expect routes.add(address)
        ["WITHDRAW", address] => expect routes.swap_remove(address)
        else => expect line == "END"
      }
    }

    reply = "OK\n"
  }
}

fn restart(stop: Stop, plan: Plan) {
  match stop {
    :shutdown => send_sigterm()
    :kill => kill()
    :power_loss => power_loss()
  }

  close("announcer")
  write_file("blocks.json", plan.blocks)
  start([])
}

// Few generated steps would otherwise find anything to release or to lose.
const opening: List<Step> = [
  :request(:acme_ids, :high),
  :request(:acme_noc, :high),
  :request(:acme_noc, :low),
]

test "the server agrees with a model of the rules" (steps: Steps) {
  set_time_limit(120s)
  with_server(() => {
    since = checkpoint()
    listen_at("announcer", announcer_port)
    wait(5s)
    var model = Model {}, routes = Set<Text>()
    for i, step in opening + steps {
      move_clock(1h)  // A scene begins just after 09:00.
      match step {
        :request(sender, target) => {
          expect send_as(sender.customer, sender.system, "REQUEST {target.address}")
            == model.request(sender, target, hour: 10 + i)
        }
        :release(sender, target) => {
          expect send_as(sender.customer, sender.system, "RELEASE {target.address}")
            == model.release(sender, target)
        }
        :restart(stop, plan) => {
          restart(stop, plan)
          model.change_plan(plan)
        }
      }

      for customer in ["acme", "bolt"] { expect list(customer) == model.list(customer) }
      catch_up(edit routes)
      expect routes == Set.of(model.held().map(target => "{target.address}"))
      expect route_lines(since) == model.log
    }
  })
}
