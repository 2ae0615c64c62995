// Ends the timed requests whose time has come. One task searches the table for them, and the engine
// checks each again as it ends it, so a renewal that comes in between wins.
import tasks
import server/listener
import ./addresses { Address }
import ./ends
import ./runs { CurrentRun }
import ./state
import ./turns

// The clock is read this often, since it may be set at any time.
const check_interval = 500ms

const at_once: Moment = Moment.epoch()

// Every request's end is at or after either `next_sweep` or the state's soonest new end, so with
// nothing known of the saved ends, the first sweep is at once.
data Sweeper { next_sweep: Moment? = at_once }

// Call this once the server is listening. It runs until a shutdown begins, after which nobody could
// connect to renew.
pub fn keep_sweeping() {
  var sweeper = Sweeper {}
  while not tasks.is_canceled() and not listener.is_stopping() {
    // The engine reports a disk that's full or failing.
    sweeper.sweep_if_due() catch failure {
      if runs.is_disk_failure(failure) { CurrentRun.interrupt() }
    }

    _ = tasks.sleep(check_interval)
  }
}

fn Sweeper.sweep_if_due(edit self) {
  // With no other turn under way, each renewal is wholly before the new run or wholly in it.
  if CurrentRun.is_over() { _ = turns.alone(begin_run_if_saving) }

  // If this fails, only a sweep can tell whether there's an ending to save.
  @note_new_ends() catch _ { @next_sweep = at_once }
  if has_passed(@next_sweep) { @next_sweep = sweep_table() }
}

fn begin_run_if_saving() {
  // The grace doesn't begin to run out until customers can renew.
  claim before runs.begin() { state.try_saving returned _ }

  state.try_saving()
  runs.begin()
}

fn Sweeper.note_new_ends(edit self) {
  if has_passed(state.soonest_new_end()) {
    @next_sweep = at_once
    state.forget_new_ends()
  }
}

fn has_passed(time: Moment?) -> Bool { time is some(moment) and moment <= Clock.now() }

// A pass through the table, which has got as far as `after`. It only ends what was due at `now`,
// when it began, or a customer could keep it going with requests that end just ahead of it.
data Sweep { now: Moment, after: Address? = none, soonest: Moment? = none }

type SweepStatus = unfinished | finished | abandoned

// Ends each request that's due, and returns when the next sweep is needed.
//
// It has the engine to itself for as long as it waited for it. So it gets half of the time, however
// long customers' turns take. And a renewal that has failed has interrupted the run by then.
fn sweep_table() -> Moment? {
  var sweep = Sweep { now: Clock.now() }
  loop {
    asked = Clock.monotonic()
    match turns.alone(() => sweep.advance(Clock.monotonic() - asked)) {
      some(:unfinished) => {}
      some(:finished) => return sweep.soonest
      some(:abandoned) | none => return at_once
    }
  }
}

// Takes one step, and more until the time is up.
fn Sweep.advance(edit self, time: Duration) -> SweepStatus {
  // Nothing ends between runs, or in spite of a grace.
  claim before state.expire(_, used) {
    last CurrentRun.cutoff returned some(given) and given == used
  }

  deadline = Clock.monotonic() + time
  while not listener.is_stopping() {
    @now = min(@now, Clock.now())  // The clock may have been set back.
    cutoff = CurrentRun.cutoff(@now, Clock.monotonic()) else break
    found = state.find_due(cutoff, @after)
    if not found.due.is_empty() { state.expire(found.due, cutoff) }
    @soonest = ends.earlier(@soonest, found.soonest)
    @after = found.resume_after else return :finished
    if Clock.monotonic() >= deadline { return :unfinished }
  }

  :abandoned
}
