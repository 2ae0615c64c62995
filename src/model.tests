// Checks the replies, the lists, the announcer's routes and the log against a model of the rules,
// while requests end, they and blocks change hands, and the server restarts.
import server/scenarios { checkpoint, listen_at, move_clock, wait, write_file }
import ./scenes {
  Stop, announced, announcer_port, apply_lines, route_lines, send_as, start_with_grace, stop_by,
  with_server,
}

with scenarios

// These are in the order in which they're listed.
table Target | address: Str {
  low        | "192.0.2.127"
  high       | "192.0.2.128"
  v6         | "2001:db8:a::1"
}

// The file of blocks, and who owns each target under it.
table Plan | blocks: Str                                     | low: Str             | high: Str | v6: Str {
  first    | `{"acme": ["192.0.2.0/24", "2001:db8:a::/48"]}` | "acme"               | "acme"    | "acme"
  split    | `{"acme": ["192.0.2.0/25", "::/0"], "bolt": ["192.0.2.128"]}` | "acme" | "bolt"    | "acme"
  swapped  | `{"acme": ["192.0.2.128/25"], "bolt": ["192.0.2.0/25"]}` | "bolt"      | "acme"    | ""
}

fn Plan.owner(self, target: Target) -> Str {
  match target {
    :low => @low
    :high => @high
    :v6 => @v6
  }
}

table Sender | customer: Str | system: Str {
  acme_ids   | "acme"        | "ids"
  acme_noc   | "acme"        | "noc"
  bolt_ids   | "bolt"        | "ids"
}

// Each step is an hour after the last, so an end always falls between two steps.
table Term | words: Str   | hours: Int? {
  endless  | ""           | none
  short    | " FOR 1800"  | 0
  medium   | " FOR 5400"  | 1
  long     | " FOR 12600" | 3
}

type Step =
  | request(Sender, Target, Term)
  | release(Sender, Target)
  | takeover(Sender, named: Sender)  // Only the name of the second one's system is sent.
  | restart(Stop, Plan, has_grace: Bool)

type Steps = List<Step> where it.size <= 11  // so that a scene ends before midnight

data Model {
  plan: Plan = :first,
  requests: List<(Target, Sender)> = [],
  end_hours: Map<(Target, Sender), Int> = Map(),
  spared: Set<(Target, Sender)> = Set(),  // the requests that the grace covers
  first_hours: [Int; 3] = [0; 3],
  log: List<Text> = [],
}

fn Model.holders(self, target: Target) -> List<Sender> {
  @requests.filter(request => request.0 == target).map(request => request.1)
}

fn Model.note(edit self, action: Str, target: Target, sender: Sender, ending: Str = "") {
  requester = "{sender.customer}/{sender.system}"
  @log.push(
    "info: {action} address=\"{target.address}\" requester=\"{requester}\" change={@log.size}{ending}"
  )
}

fn Model.request(edit self, sender: Sender, target: Target, term: Term, hour: Int) -> Text {
  if @plan.owner(target) != sender.customer { return "ERR outside-blocks" }
  if @holders(target).is_empty() {
    @first_hours[Int(target)] = hour
    @note("announce", target, sender)
  }

  _ = @requests.push_unique((target, sender))
  _ = @spared.swap_remove((target, sender))
  _ = @end_hours.swap_remove((target, sender))
  if term.hours is some(hours) { @end_hours[(target, sender)] = hour + hours }
  "OK {@holders(target).size}"
}

fn Model.release(edit self, sender: Sender, target: Target, log_ending: Str = "") -> Text {
  if @plan.owner(target) != sender.customer { return "ERR outside-blocks" }
  if not @requests.has((target, sender)) { return "ERR not-held" }
  @requests.retain(request => request != (target, sender))
  if @holders(target).is_empty() { @note("withdraw", target, sender, log_ending) }
  "OK {@holders(target).size}"
}

fn Model.take_over(edit self, sender: Sender, system: Str) -> Text {
  if system == sender.system { return "ERR bad-system" }
  given = @requests.filter(
    ((_, holder)) => holder.customer == sender.customer and holder.system == system
  )
  for request in given {
    taken = (request.0, sender)

    // If the sender holds the address too, its request lasts as long as either would have.
    is_shared = @requests.has(taken)
    is_spared = @spared.has(request) or (is_shared and @spared.has(taken))
    _ = if is_spared { @spared.add(taken) } else { @spared.swap_remove(taken) }
    own_end = @end_hours.swap_remove(taken)
    if @end_hours.swap_remove(request) is some(hour) {
      if not is_shared {
        @end_hours[taken] = hour
      } else if own_end is some(own_hour) {
        @end_hours[taken] = max(hour, own_hour)
      }
    }

    var renamed = List<(Target, Sender)>()
    for held in @requests {
      _ = renamed.push_unique(if held == request { taken } else { held })
    }

    @requests = renamed
  }

  "OK {given.size}"
}

// A request that has ended is released as if by its own requester.
fn Model.reach_hour(edit self, hour: Int) {
  for target in Target.all {
    for holder in @holders(target) {
      if @end_hours.get((target, holder)) is some(end)
          and end < hour
          and not @spared.has((target, holder)) {
        _ = @release(holder, target, ` reason="expired"`)
      }
    }
  }
}

// An address that changes hands is released by each of its holders in turn.
fn Model.change_plan(edit self, plan: Plan) {
  for target in Target.all.filter(target => plan.owner(target) != @plan.owner(target)) {
    for holder in @holders(target) { _ = @release(holder, target) }
  }

  @plan = plan
}

fn Model.held(self) -> List<Target> { Target.all.filter(target => not @holders(target).is_empty()) }

fn Model.end_of(self, target: Target, holder: Sender) -> Text {
  if @end_hours.get((target, holder)) is some(hour) { hour_text(hour) } else { "never" }
}

fn hour_text(hour: Int) -> Text { "2027-03-0{1 + hour / 24}T{(hour % 24).zero_pad(2)}" }

fn Model.list(self, customer: Str, with_ends: Bool) -> List<Text> {
  lines = @held().filter(target => @plan.owner(target) == customer).map(target => {
    systems = @holders(target).map(holder => {
      if with_ends { "{holder.system}={@end_of(target, holder)}" } else { "{holder.system}" }
    })

    "{target.address} {hour_text(@first_hours[Int(target)])} {systems.join(",")}"
  })

  lines + ["END"]
}

// Lists, and cuts each time off after its hour.
fn list(customer: Str, with_ends: Bool) -> List<Text> {
  reply = send_as(customer, "auditor", if with_ends { "LIST ENDS" } else { "LIST" })
  reply.lines().map(line => match line.words().list() {
    [address, time, systems] => {
      "{address} {time.cut(':').0} {systems.split(',').map(system => "{system.cut(':').0}").join(",")}"
    }
    else => "{line}"
  })
}

// A grace outlasts the test, since moving the clock doesn't use it up.
fn restart(stop: Stop, plan: Plan, has_grace: Bool) {
  stop_by(stop)
  listen_at("announcer", announcer_port)
  write_file("blocks.json", plan.blocks)
  start_with_grace(if has_grace { 3600 } else { 0 })
}

// Few generated steps would otherwise find anything to release or to lose.
const opening: List<Step> = [
  :request(:acme_ids, :high, :endless),
  :request(:acme_noc, :high, :long),
  :request(:acme_noc, :low, :medium),
]

test "the server agrees with a model of the rules" (steps: Steps) {
  set_time_limit(120s)
  with_server(() => {
    since = checkpoint()
    listen_at("announcer", announcer_port)
    wait(5s)
    var model = Model {}, routes = Set<Text>()
    for i, step in opening + steps {
      move_clock(1h)  // A scene begins just after 09:00.
      wait(1s)
      model.reach_hour(10 + i)
      match step {
        :request(sender, target, term) => {
          expect send_as(sender.customer, sender.system, "REQUEST {target.address}{term.words}")
            == model.request(sender, target, term, hour: 10 + i)
        }
        :release(sender, target) => {
          expect send_as(sender.customer, sender.system, "RELEASE {target.address}")
            == model.release(sender, target)
        }
        :takeover(sender, named) => {
          expect send_as(sender.customer, sender.system, "TAKEOVER {named.system}")
            == model.take_over(sender, named.system)
        }
        :restart(stop, plan, has_grace) => {
          restart(stop, plan, has_grace)
          model.change_plan(plan)
          model.spared = if has_grace { Set.of(model.requests) } else { Set() }
          model.reach_hour(10 + i)
        }
      }

      for customer in ["acme", "bolt"] {
        for with_ends in [false, true] {
          expect list(customer, with_ends) == model.list(customer, with_ends)
        }
      }

      apply_lines(edit routes, announced())
      expect routes == Set.of(model.held().map(target => "{target.address}"))
      expect route_lines(since) == model.log
    }
  })
}
