// Ends the timed requests whose time has come. One task searches the table for them, and the engine
// checks each again as it ends it, so a renewal that comes in between wins.
import tasks
import server/listener
import ./addresses { Address }
import ./ends { Cutoff, RunId }
import ./state

// The clock is read this often, since it may be set at any time.
const check_interval = 500ms

const at_once: Moment = Moment.epoch()

// Nobody could renew while the server was down, so earlier runs' requests are spared until
// `grace_end`. Every request's end is at or after either `next_sweep` or the state's soonest new
// end, so with nothing known of the saved ends, the first sweep is at once.
data Sweeper { run: RunId, grace_end: MonotonicTime, next_sweep: Moment? = at_once }

// Call this once the server is listening. It runs until a shutdown begins, after which nobody could
// connect to renew.
pub fn run(run_id: RunId, grace: Duration) {
  var sweeper = Sweeper { run: run_id, grace_end: Clock.monotonic() + grace }
  while not tasks.is_canceled() and not listener.is_stopping() {
    // If this fails, it's a shutdown or the disk is full or failing, which the engine reports.
    sweeper.sweep_if_due() catch _ {}
    _ = tasks.sleep(check_interval)
  }
}

fn Sweeper.sweep_if_due(edit self) {
  if has_passed(state.soonest_new_end()) {
    @next_sweep = at_once  // This comes first, since a command that fails may still take effect.
    state.forget_new_ends()
  }

  if has_passed(@next_sweep) { @next_sweep = @sweep() }
}

fn has_passed(time: Moment?) -> Bool { time is some(moment) and moment <= Clock.now() }

// Ends each request that's due, and returns the earliest end that it saw.
fn Sweeper.sweep(self) -> Moment? {
  var soonest: Moment? = none, after: Address? = none
  while not listener.is_stopping() {
    found = state.find_due(@cutoff(), after)
    if not found.due.is_empty() { state.expire(found.due, @cutoff()) }
    soonest = ends.earlier(soonest, found.soonest)
    after = found.resume_after else break
  }

  soonest
}

fn Sweeper.cutoff(self) -> Cutoff {
  Cutoff { now: Clock.now(), only_run: if Clock.monotonic() < @grace_end { @run } else { none } }
}
