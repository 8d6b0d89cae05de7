// The record of which original sightings went into an estimate.
import json { Json }
import ./node_clock { Time }
import ./tuning { Tuning }

// How many of its sightings a track names, so that the map stays small however long practice runs.
const max_listed = 16

pub type RobotName = Text
  where 1 <= it.size <= 64 and not it.has_controls(),
    "must be 1 to 64 bytes, with no control characters"

// One ball in one camera frame. `index` tells the balls of a frame apart.
pub data Sighting { time: Time, robot: RobotName, index: u32 }
pub Sighting is Ordered  // by time first
pub Sighting is Json { time as "time_ms" }

// The robot in the names that a node makes up.
pub const unknown_robot: RobotName = "?"

pub data Frame { time: Time, robot: RobotName }
pub Frame is Ordered  // by time first

pub spec fn Frame.ball(self, index: u32) -> Sighting {
  Sighting { time: @time, robot: @robot, index }
}

pub fn Sighting.is_made_up(self) -> Bool { @robot == unknown_robot }

// A made-up name has no frame.
pub fn Sighting.frame(self) -> Frame? {
  if @is_made_up() { none } else { Frame { time: @time, robot: @robot } }
}

pub spec fn Sighting.is_other_ball(self, other: Sighting) -> Bool {
  @robot != "?" and @robot == other.robot and @time == other.time and @index != other.index
}

pub spec fn Sighting.is_recent(self, now: Time, tuning: Tuning) -> Bool {
  now - @time <= tuning.forget_after.ms()
}

pub data History {
  listed: List<Sighting>,
  unlisted_until: Time? = none,  // Any sighting made up to this time may be in it too.
}

pub spec fn History.may_hold(self, sighting: Sighting) -> Bool {
  @listed.has(sighting) or @may_hold_unnamed(sighting)
}

pub spec fn History.may_hold_unnamed(self, sighting: Sighting) -> Bool {
  @unlisted_until is some(until) and sighting.time <= until
}

pub spec fn History.names_newest(self) -> Bool {
  any sighting in @listed { sighting.time >= (@unlisted_until else 0) }
}

pub fn History.newest(self) -> Time {
  claim every sighting in @listed { sighting.time <= result }
  claim any sighting in @listed { sighting.time == result }

  @listed.map(sighting => sighting.time).max() else panic("a history lists its newest sighting")
}

// No sighting in it was made before this time.
pub fn History.oldest(self) -> Time {
  if @unlisted_until is not none { return 0 }
  @listed.map(sighting => sighting.time).min() else panic("a history lists its newest sighting")
}

pub fn History.goes_past(self, time: Time) -> Bool {
  @listed.any(sighting => sighting.time > time) or (@unlisted_until is some(until) and until > time)
}

pub fn History.merged(self, other: History) -> History {
  claim if @names_newest() and other.names_newest() { result.names_newest() }
  claim every sighting in result.listed { @listed.has(sighting) or other.listed.has(sighting) }
  claim every sighting: Sighting {
    if @may_hold(sighting) or other.may_hold(sighting) { result.may_hold(sighting) }
  }

  History {
    listed: @listed + other.listed,
    unlisted_until: later(@unlisted_until, other.unlisted_until),
  }.shortened()
}

// Keeps the names of the newest sightings, and covers the rest with `unlisted_until`.
pub fn History.shortened(self) -> History {
  claim result.listed.size <= max_listed
  claim if @names_newest() { result.names_newest() }
  claim every sighting in result.listed { @listed.has(sighting) }
  claim every sighting: Sighting {
    if @may_hold(sighting) { result.may_hold(sighting) }
  }

  var short = History { listed: [], unlisted_until: @unlisted_until }
  newest_first = @listed.sorted_by(sighting => -sighting.time)
  for at, sighting in newest_first {
    invariant every done in newest_first[..at] { short.may_hold(done) }
    invariant at == 0 or short.listed.has(newest_first[0])
    invariant if @names_newest() { (short.unlisted_until else 0) <= newest_first[0].time }
    invariant if @unlisted_until is some(until) {
      short.unlisted_until is some(now) and now >= until
    }

    if short.listed.has(sighting) { continue }
    if short.listed.size < max_listed {
      short.listed.push(sighting)
    } else {
      short.unlisted_until = later(short.unlisted_until, sighting.time)
    }
  }

  short
}

pub fn later(a: Time?, b: Time?) -> Time? { max(a else return b, b else return a) }
