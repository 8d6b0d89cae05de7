// The clock that robots stamp their estimates by. It starts at the Unix time, and then runs
// steadily, so setting the machine's date back can't make a sighting younger.

// Milliseconds since 1970, up to the largest that every JSON reader keeps exact.
pub type Time = Int where 0 <= it < 1 << 53

pub type NodeClock { started: MonotonicTime, start_date: Moment }

pub fn NodeClock.start() -> NodeClock {
  NodeClock { started: Clock.monotonic(), start_date: Clock.now() }
}

pub fn NodeClock.now(self) -> Time { (@start_date + (Clock.monotonic() - @started)).ms() }
