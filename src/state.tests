import runtime
import tasks

test "an announcer that's further behind than the journal goes gets every route again" {
  requester = Requester { customer: "acme", system: "ids" }
  address = addresses.parse("192.0.2.7") else panic("bad address")
  var state = State {}
  _ = state.execute(:assign(customers.parse_assignments(Map.of_pairs([("acme", ["192.0.2.7"])]))))
  for _ in 0..changes_kept {
    _ = state.execute(:request(requester, address, none, :add(Moment.epoch())))
    _ = state.execute(:release(requester, address))
  }

  _ = state.execute(:request(requester, address, none, :add(Moment.epoch())))
  end = 2 * changes_kept + 1
  _ = state.execute(:mark_logged(end))

  oldest = end - changes_kept
  expect state.route_update(oldest) is :changes(batch) and batch.end() == end
  expect state.route_update(oldest - 1) == :full([address], end)
}

test "a snapshot brings back the same state, with its quotas" (steps: List<(Bool, Bool, u8)>) {
  var state = State {}
  _ = state.execute(:assign(customers.parse_assignments(Map.of_pairs([
    ("acme", ["192.0.2.0/24"]),
  ]))))
  for i, (is_request, is_ids, host) in steps {
    requester = Requester { customer: "acme", system: if is_ids { "ids" } else { "noc" } }
    address = addresses.parse("192.0.2.{host % 4}") else panic("bad address")
    _ = state.execute(
      if is_request or not state.table.holds(requester, address) {
        now = Moment.from_ms(i)
        end = if host < 128 { some(End { time: now + 1s, run: i }) } else { none }
        :request(requester, address, end, :add(now))
      } else {
        :release(requester, address)
      }
    )
  }

  state.journal.mark_logged(state.journal.end() / 2, 1)

  var restored = State {}
  state.each_row(row => {
    restored.restore(bytes.try_decode<SavedRow>(bytes.encode(row)) else panic("it reads back"))
  })

  expect restored.table.assignments == state.table.assignments
  expect restored.table.page("acme", none, 100) == state.table.page("acme", none, 100)
  expect restored.table.request_count("acme") == state.table.request_count("acme")
  expect restored.journal == state.journal

  // The engine also restores a snapshot when the disk fills, and no sweep follows that.
  found = state.table.find_due(Cutoff { now: Moment.epoch() }, none, 100, 100)
  expect restored.soonest_new_end == found.soonest
}

fn assignments_of(networks: [Text]) -> Assignments {
  var listed = Map<Text, List<Text>>()
  for i, network in networks { listed["c{i}"] = [network] }
  customers.parse_assignments(listed)
}

const ten_networks: List<Text> = List.filled_by(10, i => "10.{i}.0.0/16")

// Ten customers with 10,000 requests each. It takes about 14 MB.
fn crowded_state() -> State {
  var state = State {}
  _ = state.execute(:assign(assignments_of(ten_networks)))
  for i in 0..10 {
    requester = Requester { customer: "c{i}", system: "ids" }
    for host in 0..10_000 {
      address = addresses.parse("10.{i}.{host >> 8}.{host & 255}") else panic("bad address")
      _ = state.table.request(Request { requester }, address, Moment.epoch())
    }
  }

  state
}

// The engine lets requests fill 70% of the memory.
const crowded_limits: tasks.Limits = tasks.Limits { memory: 20 << 20 }

test "any customer's blocks can be changed when requests have filled the memory" {
  set_time_limit(120s)
  (first_two, lost) = each<(List<Text>, Int)>(
    (["10.0.0.0/16", "10.1.0.0/16"], 0),
    (["10.0.0.0/20", "10.1.0.0/16"], 10_000 - 4096),
    (["192.0.2.0/24", "10.1.0.0/16"], 10_000),
    (["192.0.2.0/24", "10.0.0.0/15"], 10_000),
    (["10.1.0.0/16", "10.0.0.0/16"], 20_000),
  )

  counts = tasks.isolated(limits: crowded_limits, () => {
    var state = crowded_state()
    _ = state.execute(:assign(assignments_of(first_two + ten_networks[2..] + ["2001:db8::/32"])))
    (state.table.held.iter().count(), state.journal.unlogged().changes.size)
  })

  expect counts == (100_000 - lost, lost)
}

type Departure = released | ended | merged

table Crowd | addresses: Int | systems: Int {
  deep      | 4              | 200
  medium    | 40             | 20
  wide      | 400            | 2
}

// A crowd requests new addresses, and then all but the first few of its systems leave them.
data Visit { crowd: Crowd, stayers: Stayers, departure: Departure }
type Stayers = Int where 0 <= it <= 5
type Visits = List<Visit> where it.size <= 3

fn State.play(edit self, visit: Visit, network: Int) {
  hosts = List.filled_by(visit.crowd.addresses, host => {
    addresses.parse("10.{network}.{host >> 8}.{host & 255}") else panic("bad address")
  })

  systems = List.filled_by(visit.crowd.systems, i => Requester { customer: "c0", system: "s{i}" })
  now = Moment.epoch()
  for requester in systems {
    for host in hosts {
      _ = @execute(:request(requester, host, End { time: now + 1s, run: 0 }, :add(now)))
    }
  }

  for requester in systems[min(visit.stayers, systems.size)..] {
    match visit.departure {
      :released => for host in hosts { _ = @execute(:release(requester, host)) }
      :ended => for host in hosts {
        _ = @execute(:request(requester, host, End { time: now, run: 0 }, :put_off))
        _ = @execute(:expire(requester.customer, host, Cutoff { now }))
      }
      :merged => if requester != systems[0] {
        _ = @execute(:take_over(Takeover { heir: systems[0], system: requester.system, run: 0 }))
      }
    }
  }

  @journal.mark_logged(@journal.end(), 1)
}

fn memory_left() -> Int { runtime.read(:memory_left) else panic("there's no limit") }

test "whatever has come and gone, the state takes about as much memory as after a restart" (
  visits: Visits,
) {
  set_time_limit(120s)
  (used, needed) = tasks.isolated(limits: crowded_limits, () => {
    at_first = memory_left()
    var state = State {}
    _ = state.execute(:assign(assignments_of(["10.0.0.0/8"])))
    for i, visit in visits { state.play(visit, i) }

    before_restart = memory_left()
    var restored = State {}
    state.each_row(row => restored.restore(row))
    after_restart = memory_left()
    expect restored.table.held.size == state.table.held.size
    (at_first - before_restart, before_restart - after_restart)
  })

  // The table's map may keep one node of about 14 KB, however few addresses are left in it.
  expect used <= needed * 3 / 2 + 16_000
}
