// Sets memory aside for commands that add to the state, since the engine can't stop one partway.
// Many connections may find that there's room before the engine has carried out any of their
// commands, so each keeps its reservation until it's been answered.
//
// These functions return none if memory is short.
import runtime
import server/config

// The most that a request adds to the table and the journal, with the copies that are made of it.
const max_bytes_per_order = 1024

// The most that a takeover needs for each request: a longer name, and a place in its list of them.
const max_bytes_per_handover = 128

pub fn reserve_for_orders(count: Size) -> runtime.Reservation? {
  reserve(count * max_bytes_per_order, margin: 0)
}

// A takeover may add megabytes at once, so all of that has to fit before memory is short.
pub fn reserve_for_takeover(request_count: Size) -> runtime.Reservation? {
  bytes = request_count * max_bytes_per_handover
  reserve(bytes, margin: bytes)
}

// Memory counts as short if it would be with `margin` more bytes.
fn reserve(bytes: Size, margin: Size) -> runtime.Reservation? {
  if not config.has_memory_for_growth(margin) { return none }
  runtime.reserve(bytes)
}
