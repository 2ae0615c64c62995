// When a timed request ends.
import bytes { Bytes }

pub data End is Bytes { time: Moment }

pub fn End.has_come(self, now: Moment) -> Bool { @time <= now }

// None stands for never.
pub fn earlier(a: Moment?, b: Moment?) -> Moment? {
  if a is some(first) and b is some(second) { min(first, second) } else { a else b }
}
