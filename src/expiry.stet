// Ends the timed requests whose time has come. One task searches the table for them, and the engine
// checks each again as it ends it, so a renewal that comes in between wins.
import tasks
import server/listener
import ./addresses { Address }
import ./ends { Cutoff, RunId }
import ./state

// The clock is read this often, since it may be set at any time.
const check_interval = 500ms

const at_once: Moment = Moment.epoch()

// Nobody could renew while the server was down, so earlier runs' requests are spared for a while.
data Grace { run: RunId, until: MonotonicTime }

fn Grace.cutoff(self) -> Cutoff {
  Cutoff { now: Clock.now(), only_run: if Clock.monotonic() < @until { @run } else { none } }
}

// Call this once the server is listening. It runs until a shutdown begins, after which nobody could
// connect to renew.
pub fn run(run_id: RunId, grace_time: Duration) {
  grace = Grace { run: run_id, until: Clock.monotonic() + grace_time }

  // Nothing is known of the saved ends until the first sweep.
  var next_sweep: Moment? = at_once
  while not tasks.is_canceled() and not listener.is_stopping() {
    // If this fails, it's a shutdown or the disk is full or failing, which the engine reports.
    sweep_if_due(edit next_sweep, grace) catch _ {}
    _ = tasks.sleep(check_interval)
  }
}

// Every request's end is at or after either `next_sweep` or the state's soonest new end, even if
// this fails partway.
fn sweep_if_due(edit next_sweep: Moment?, grace: Grace) {
  if has_passed(state.soonest_new_end()) {
    next_sweep = at_once
    state.forget_new_ends()
  }

  if has_passed(next_sweep) { next_sweep = sweep(grace) }
}

fn has_passed(time: Moment?) -> Bool { time is some(moment) and moment <= Clock.now() }

// Ends each request that's due, and returns the earliest end that it saw.
fn sweep(grace: Grace) -> Moment? {
  var soonest: Moment? = none, after: Address? = none
  while not listener.is_stopping() {
    found = state.find_due(grace.cutoff(), after)
    if not found.due.is_empty() { state.expire(found.due, grace.cutoff()) }
    soonest = ends.earlier(soonest, found.soonest)
    after = found.resume_after else break
  }

  soonest
}
