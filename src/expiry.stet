// Ends the timed requests whose time has come. One task searches the table for them, and the engine
// checks each again as it ends it, so a renewal that comes in between wins.
import tasks
import server/listener
import server/state_machine
import ./addresses { Address }
import ./ends { Cutoff, RunId }
import ./state

// The clock is read this often, since it may be set at any time.
const check_interval = 500ms

// Nobody could renew while the server was down, so earlier runs' requests are spared for a while.
data Grace { run: RunId, until: MonotonicTime }

fn Grace.cutoff(self) -> Cutoff {
  Cutoff { now: Clock.now(), only_run: if Clock.monotonic() < @until { @run } else { none } }
}

// Call this once the server is listening. It runs until a shutdown begins, after which nobody could
// connect to renew.
pub fn run(run_id: RunId, grace_time: Duration) {
  grace = Grace { run: run_id, until: Clock.monotonic() + grace_time }
  while not tasks.is_canceled() and not listener.is_stopping() {
    state_machine.on_change().watch(watch => {
      soonest = sweep(grace)

      // A quiet server searches no more until there's something to find.
      while tasks.sleep(check_interval) is :woke {
        if watch.was_woken() or (soonest is some(time) and time <= Clock.now()) { break }
      }
    }) catch _ {
      // Unless this is a shutdown, the disk is full or failing, which the engine reports.
      _ = tasks.sleep(check_interval)
    }
  }
}

// Ends each request that's due, and returns the earliest end that it saw.
fn sweep(grace: Grace) -> Moment? {
  var soonest: Moment? = none, after: Address? = none
  while not listener.is_stopping() {
    found = state.find_due(grace.cutoff(), after)
    if not found.due.is_empty() { state.expire(found.due, grace.cutoff()) }
    soonest = ends.earlier(soonest, found.soonest)
    after = found.resume_after else break
  }

  soonest
}
