// Shares out the server's time. The engine and the core both serve whoever came first, so all that
// a customer has given them would be ahead of other customers, of sign-ins and of endings. Instead,
// its lines wait here, behind its own, for a *turn*.
//
// These functions return none, and don't run `work`, if they're canceled before their turn.
import tasks
import server/slots
import ./customers { Name }

// How many lines a customer's turns may cover between them. Those share a wait for the disk.
const lines_at_once = 1200

// A turn also costs a read and a write, which take about as long as this many lines.
const lines_per_turn = 4

// More turns than there can ever be at once.
const all_turns = 1 << 30

// Runs `work`, which has the engine carry out or list so many of the customer's lines.
pub fn run<R, E>(customer: Name, lines: Size, work: fn() -> R fails E) -> R? fails E {
  size = lines + lines_per_turn
  try slots.run_when_free_by_size("turns of {customer}", size, lines_at_once, forever, () => {
    slots.run_when_free_by_size("turns", 1, all_turns, forever, work)
  })
}

// Takes the turn of a line that's answered without the engine.
pub fn pass(customer: Name) { _ = run(customer, 1, () => tasks.sleep(0s)) }

// Runs `work` while nobody else has a turn.
pub fn run_alone<R, E>(work: fn() -> R fails E) -> R? fails E {
  slots.run_when_free_by_size("turns", all_turns, all_turns, forever, work)
}
