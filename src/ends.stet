// When a timed request ends.
import bytes { Bytes }

pub data End is Bytes { time: Moment }
