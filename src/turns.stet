// Shares out the server's time. The engine and the core both serve whoever came first, so all that
// a customer has given them would be ahead of other customers, of sign-ins and of endings. Instead,
// its lines wait here, behind its own, for a *turn*.
//
// These functions return none, and don't run `work`, if they're canceled before their turn.
import tasks
import server/slots
import ./customers { Name }

// How many lines a customer's turns may cover between them. Those share a wait for the disk.
const lines_at_once = 1200

// A turn also costs a read and a write, which take about as long as this many lines.
const lines_per_turn = 4

// Every turn also holds one place in a pool of this many, which is more than can ever be wanted, so
// turns never wait for each other there. But `alone` asks for the whole pool. It only gets that
// when no turn is under way, and none can begin until it has given the pool back.
const all_turns = 1 << 30

// Runs `work`, which has the engine carry out or list so many of the customer's lines.
pub fn for_lines<R, E>(customer: Name, lines: Size, work: fn() -> R fails E) -> R? fails E {
  size = lines + lines_per_turn
  try slots.run_when_free_by_size("turns of {customer}", size, lines_at_once, forever, () => {
    slots.run_when_free_by_size("turns", 1, all_turns, forever, work)
  })
}

// Takes the turn of a line that's answered without the engine. Tasks only switch at a wait, and
// such a line has none, so a flood of them would keep the core. Sleeping for no time lets the other
// tasks go first, and doing so within a turn limits how many of this customer's are among them.
pub fn pass(customer: Name) { _ = for_lines(customer, 1, () => tasks.sleep(0s)) }

// Runs `work` while nobody else has a turn.
pub fn alone<R, E>(work: fn() -> R fails E) -> R? fails E {
  slots.run_when_free_by_size("turns", all_turns, all_turns, forever, work)
}

// A takeover can keep the engine for tens of milliseconds, so it goes alone. Only one of a
// customer's waits for that at a time, so the customers take turns.
pub fn for_takeover<R, E>(customer: Name, work: fn() -> R fails E) -> R? fails E {
  try slots.run_when_free("takeovers of {customer}", () => 1, forever, () => alone(work))
}
