// When a timed request ends.
import bytes { Bytes }

// Tells one run (see runs.stet) from the others. It's random, since a start may be unable to save a
// counter, and the clock may have been set back.
pub type RunId = Int

pub fn new_run_id() -> RunId { Random.below(Int.max_value()) }

// `run` is the run in which the request was made or last renewed, which decides its grace.
pub data End is Bytes { time: Moment, run: RunId }

// Which ends have come. During a grace, only those that were given in `only_run` do.
pub data Cutoff is Bytes { now: Moment, only_run: RunId? = none }

pub fn End.has_come(self, cutoff: Cutoff) -> Bool {
  // No end comes early, and only the grace makes one late.
  claim if result { @time <= cutoff.now }
  claim if cutoff.only_run is some(run) and run != @run {
    not result
  } else {
    result == (@time <= cutoff.now)
  }

  @time <= cutoff.now and (cutoff.only_run is none or cutoff.only_run == @run)
}

// The end for one request that takes the place of two, in `this_run`. It comes once both of theirs
// have, so it may have the time of one and the grace of the other. None stands for never.
pub fn outlasting(a: End?, b: End?, this_run: RunId) -> End? {
  claim (result is none) == (a is none or b is none)
  claim if result is some(end) and a is some(one) and b is some(other) {
    end.time == max(one.time, other.time) and every now: Moment {
      every has_grace: Bool {
        cutoff = Cutoff { now, only_run: if has_grace { this_run } else { none } }
        end.has_come(cutoff) == (one.has_come(cutoff) and other.has_come(cutoff))
      }
    }
  }

  (first, second) = (try a, try b)
  End {
    time: max(first.time, second.time),
    run: if first.run == this_run { second.run } else { first.run },
  }
}

// Whether `time` comes no later than `other`. Here and below, none stands for never.
pub spec fn is_by(time: Moment?, other: Moment?) -> Bool {
  if other is some(limit) { time is some(moment) and moment <= limit }
}

pub fn earlier(a: Moment?, b: Moment?) -> Moment? {
  claim is_by(result, a) and is_by(result, b) and (result == a or result == b)

  if a is some(first) and b is some(second) { min(first, second) } else { a else b }
}
