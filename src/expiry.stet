// Ends the timed requests whose time has come. One task searches the table for them, and the engine
// checks each again as it ends it, so a renewal that comes in between wins.
import tasks
import server/listener
import ./addresses { Address }
import ./ends { Cutoff, RunId }
import ./state
import ./turns

// The clock is read this often, since it may be set at any time.
const check_interval = 500ms

const at_once: Moment = Moment.epoch()

// Nobody could renew while the server was down, so earlier runs' requests are spared until
// `grace_end`. Every request's end is at or after either `next_sweep` or the state's soonest new
// end, so with nothing known of the saved ends, the first sweep is at once.
data Sweeper { run: RunId, grace_end: MonotonicTime, next_sweep: Moment? = at_once }

// Call this once the server is listening. It runs until a shutdown begins, after which nobody could
// connect to renew.
pub fn run(run_id: RunId, grace: Duration) {
  var sweeper = Sweeper { run: run_id, grace_end: Clock.monotonic() + grace }
  while not tasks.is_canceled() and not listener.is_stopping() {
    // If this fails, it's a shutdown or the disk is full or failing, which the engine reports.
    sweeper.sweep_if_due() catch _ {}
    _ = tasks.sleep(check_interval)
  }
}

fn Sweeper.sweep_if_due(edit self) {
  if has_passed(state.soonest_new_end()) {
    @next_sweep = at_once  // This comes first, since a command that fails may still take effect.
    state.forget_new_ends()
  }

  if has_passed(@next_sweep) { @next_sweep = @sweep() }
}

fn has_passed(time: Moment?) -> Bool { time is some(moment) and moment <= Clock.now() }

// A pass through the table, which has got as far as `after`. It only ends what was due at `now`,
// when it began, or a customer could keep it going with requests that end just ahead of it.
data Sweep { now: Moment, after: Address? = none, soonest: Moment? = none }

// Ends each request that's due, and returns the earliest end that it saw.
//
// It has the engine to itself for as long as it waited for it. So it gets half of the time, however
// long customers' turns take.
fn Sweeper.sweep(self) -> Moment? {
  var sweep = Sweep { now: Clock.now() }
  loop {
    asked = Clock.monotonic()
    has_more = turns.run_alone(() => @advance(edit sweep, Clock.monotonic() - asked))
    if has_more != true { return sweep.soonest }
  }
}

// Takes one step, and more until the time is up. Returns false once the sweep is over.
fn Sweeper.advance(self, edit sweep: Sweep, time: Duration) -> Bool {
  deadline = Clock.monotonic() + time
  while not listener.is_stopping() {
    sweep.now = min(sweep.now, Clock.now())  // The clock may have been set back.
    cutoff = @cutoff(sweep.now)
    found = state.find_due(cutoff, sweep.after)
    if not found.due.is_empty() { state.expire(found.due, cutoff) }
    sweep.soonest = ends.earlier(sweep.soonest, found.soonest)
    sweep.after = found.resume_after else break
    if Clock.monotonic() >= deadline { return true }
  }

  false
}

fn Sweeper.cutoff(self, now: Moment) -> Cutoff {
  Cutoff { now, only_run: if Clock.monotonic() < @grace_end { @run } else { none } }
}
