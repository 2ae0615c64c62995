test "an announcer that's further behind than the journal goes gets every route again" {
  requester = Requester { customer: "acme", system: "ids" }
  address = addresses.parse("192.0.2.7") else panic("bad address")
  var state = State {}
  _ = state.execute(:assign(customers.parse_assignments(Map.of_pairs([("acme", ["192.0.2.7"])]))))
  for _ in 0..changes_kept {
    _ = state.execute(:request(requester, address, Moment.epoch()))
    _ = state.execute(:release(requester, address))
  }

  _ = state.execute(:request(requester, address, Moment.epoch()))
  end = 2 * changes_kept + 1
  _ = state.execute(:mark_logged(end))

  oldest = end - changes_kept
  expect state.route_update(oldest) is :changes(batch) and batch.end() == end
  expect state.route_update(oldest - 1) == :full([address], end)
}
