// A *run* is a stretch of time in which customers can renew. One begins at each start, and whenever
// saving works again after a renewal or an ending has failed. Earlier runs' requests are then
// spared for the length of the grace.
import error
import tasks
import ./ends { Cutoff, RunId }

// `grace_end` is none between runs.
pub type Run { grace: Duration, run_id: RunId = 0, grace_end: MonotonicTime? = none }
  claim every method { @grace == old @grace }

pub fn Run.new(grace: Duration) -> Run { Run { grace } }

fn Run.id(self) -> RunId { @run_id }

fn Run.is_over(self) -> Bool { @grace_end is none }

// Which ends have come, at one instant on the two clocks. If it's none, no request may end.
fn Run.cutoff(self, now: Moment, steady_now: MonotonicTime) -> Cutoff? {
  Cutoff { now, only_run: if steady_now < try @grace_end { @run_id } else { none } }
}

spec fn Run.ends(self, end: ends.End, now: Moment, steady_now: MonotonicTime) -> Bool {
  @cutoff(now, steady_now) is some(cutoff) and end.has_come(cutoff)
}

fn Run.begin(edit self, run_id: RunId, began: MonotonicTime) {
  // An earlier run's request lasts until the later of its end and the grace's. A new one has no
  // grace.
  claim @id() == run_id and every end: ends.End {
    every now: Moment {
      every steady_now: MonotonicTime {
        @ends(end, now, steady_now)
          == (end.time <= now and (end.run == run_id or steady_now >= began + @grace))
      }
    }
  }

  @run_id = run_id
  @grace_end = began + @grace
}

fn Run.interrupt(edit self) {
  // Nothing ends between runs.
  claim every now: Moment {
    every steady_now: MonotonicTime { @cutoff(now, steady_now) is none }
  }

  @grace_end = none
}

pub shared port CurrentRun = Run { id, is_over, cutoff, begin, interrupt }

pub fn begin() { CurrentRun.begin(ends.new_run_id(), Clock.monotonic()) }

// A customer could bring the engine's other failures about, so they mustn't lead to a grace.
pub fn is_disk_failure(failure: error.Error) -> Bool {
  failure.cause is not :no_memory and not tasks.is_canceled()
}
