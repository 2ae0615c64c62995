test "an announcer that's further behind than the journal goes gets every route again" {
  requester = Requester { customer: "acme", system: "ids" }
  address = addresses.parse("192.0.2.7") else panic("bad address")
  var state = State {}
  _ = state.execute(:assign(customers.parse_assignments(Map.of_pairs([("acme", ["192.0.2.7"])]))))
  for _ in 0..changes_kept {
    _ = state.execute(:request(requester, address, Moment.epoch()))
    _ = state.execute(:release(requester, address))
  }

  _ = state.execute(:request(requester, address, Moment.epoch()))
  end = 2 * changes_kept + 1
  _ = state.execute(:mark_logged(end))

  oldest = end - changes_kept
  expect state.route_update(oldest) is :changes(batch) and batch.end() == end
  expect state.route_update(oldest - 1) == :full([address], end)
}

test "a snapshot brings back the same state, with its quotas" (steps: List<(Bool, Bool, u8)>) {
  var state = State {}
  _ = state.execute(:assign(customers.parse_assignments(Map.of_pairs([
    ("acme", ["192.0.2.0/24"]),
  ]))))
  for i, (is_request, is_ids, host) in steps {
    requester = Requester { customer: "acme", system: if is_ids { "ids" } else { "noc" } }
    address = addresses.parse("192.0.2.{host % 4}") else panic("bad address")
    _ = state.execute(
      if is_request or not state.table.holds(requester, address) {
        :request(requester, address, Moment.from_ms(i))
      } else {
        :release(requester, address)
      }
    )
  }

  state.journal.mark_logged(state.journal.end() / 2, 1)

  var restored = State {}
  state.each_row(row => {
    restored.restore(bytes.try_decode<SavedRow>(bytes.encode(row)) else panic("it reads back"))
  })

  expect restored.table.assignments == state.table.assignments
  expect restored.table.page("acme", none, 100) == state.table.page("acme", none, 100)
  expect restored.table.request_count("acme") == state.table.request_count("acme")
  expect restored.journal == state.journal
}
