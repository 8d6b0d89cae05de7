// What a robot, or the node, knows about one ball.
import fnv
import ./belief { Belief, widening_fades }
import ./history { History, Sighting, unknown_robot }
import ./node_clock { Time }
import ./rounding { rounded }
import ./tuning { Tuning, drift_grows }

// The belief says where the ball was at `time`.
pub type Estimate {
  pub readonly time: Time,
  pub readonly belief: Belief,
  pub readonly history: History,
}
  // Otherwise a track that came back would be given a made-up name, and so look like news.
  claim @history.names_newest()

// Takes a history as a robot gave it, where an empty one means that it's unknown. If it doesn't
// name its newest sighting, the node makes up a name, so that it will know it when it comes back.
pub fn Estimate.new(time: Time, belief: Belief, take history: History) -> Estimate {
  spec given = old history

  claim result.time == time and identical(result.belief, belief)

  // An unknown history may hold anything up to its time, and any other keeps all that it had.
  claim result.history.unlisted_until
    == if given.listed.is_empty() {
      some(given.unlisted_until else time)
    } else {
      given.unlisted_until
    }

  claim if given.names_newest() {
    result.history == given
  } else {
    result.history.listed.last() is some(name)
      and name.robot == "?"
      and result.history.listed == given.listed + [name]
  }

  claim if given.listed.is_empty() and (given.unlisted_until else time) == time {
    result.has_no_history()
  }

  if history.listed.is_empty() and history.unlisted_until is none { history.unlisted_until = time }
  if history.unlisted_until is some(until) and history.listed.all(each => each.time < until) {
    history.listed.push(made_up_sighting(until, belief))
  }

  Estimate { time, belief, history }
}

// Makes an estimate from a history that the node has built.
pub fn Estimate.of(time: Time, belief: Belief, take history: History) -> Estimate {
  proved require history.names_newest()

  Estimate { time, belief, history }
}

// The name that this estimate would get if it came back without its history.
pub fn Estimate.fingerprint(self) -> Sighting { made_up_sighting(@time, @belief) }

// Whether all that's known of its history is what `new` makes of an empty one.
pub spec fn Estimate.has_no_history(self) -> Bool {
  @history.unlisted_until == @time and @history.listed == [@fingerprint()]
}

// In one report, the two are one ball that's listed twice.
pub spec fn Estimate.is_same_ball(self, other: Estimate) -> Bool {
  @belief.x == other.belief.x
    and @belief.y == other.belief.y
    and (any sighting in @history.listed { sighting.robot != "?" })
    and every sighting: Sighting {
      sighting.robot == "?" or @history.listed.has(sighting) == other.history.listed.has(sighting)
    }
}

// If two hashes from the same millisecond collide, one estimate is taken for a repeat, which is
// safe.
fn made_up_sighting(time: Time, belief: Belief) -> Sighting {
  claim never panics
  claim result.time == time and result.robot == "?"

  Belief { x, y, covariance } = belief
  var bytes = List<u8>()
  for number in [x, y, covariance.xx, covariance.xy, covariance.yy] {
    bytes.put_le64((number + 0.0).bits())  // Adding 0 turns -0 into 0, as a friend's JSON may.
  }

  Sighting { time, robot: unknown_robot, index: fnv.hash_32(bytes) }
}

pub fn Estimate.belief_at(self, later: Time, tuning: Tuning) -> Belief {
  @belief.widened(tuning.drift_variance(later - @time))
}

// Two estimates are compared as of the later one. Any rolling since then leaves both wrong by the
// same amount, so it can't explain a gap between them.
pub fn Estimate.minus(self, other: Estimate, tuning: Tuning) -> Belief {
  time = max(@time, other.time)
  @belief_at(time, tuning).minus(other.belief_at(time, tuning))
}

// Whether the two could be the same ball.
pub fn Estimate.is_near(self, other: Estimate, tuning: Tuning) -> Bool {
  @minus(other, tuning).is_within(tuning.gate)
}

// `total` is twice the negative log likelihood that two estimates are the same ball, give or take a
// constant. `vagueness` is the part of it that they'd have even in the same place. Without that, a
// stale track would seem nearest to everything.
pub data Misfit { total: F64, vagueness: F64 }

// Two that are outside the gate count as being at its edge.
pub fn Estimate.misfit(self, other: Estimate, tuning: Tuning) -> Misfit {
  gap = @minus(other, tuning)
  vagueness = gap.covariance.determinant().ln()
  Misfit { total: min(gap.squared_deviations(), tuning.gate * tuning.gate) + vagueness, vagueness }
}

// A ball that nobody sees only gets less certain, whatever the rounding.
pub proof fn only_fades(estimate: Estimate, first: Time, second: Time, tuning: Tuning) {
  require estimate.time <= first <= second, estimate.belief_at(first, tuning).is_in_range()

  claim estimate.belief_at(first, tuning).is_faded_from(estimate.belief)
  claim estimate.belief_at(second, tuning).is_faded_from(estimate.belief_at(first, tuning))

  (shorter, longer) = (first - estimate.time, second - estimate.time)
  drift_grows(tuning, shorter, longer)
  widening_fades(estimate.belief, tuning.drift_variance(shorter), tuning.drift_variance(longer))
}

pub fn Estimate.aged(self, later: Time, tuning: Tuning) -> Estimate {
  Estimate { time: later, belief: @belief_at(later, tuning), history: @history }
}

// The estimate as a reply at `now` gives it.
pub fn Estimate.shown_at(self, now: Time, tuning: Tuning) -> Estimate {
  var shown = @aged(now, tuning)
  shown.belief = rounded(shown.belief, tuning.decimals)
  shown
}

// Whether it's too old, or has grown too vague, to be on the map. Its age is that of its newest
// sighting, so friends can't keep a ball alive by passing it around.
pub fn Estimate.is_expired(self, now: Time, tuning: Tuning) -> Bool {
  claim result
    != (any sighting in @history.listed { sighting.is_recent(now, tuning) }
      and @belief_at(now, tuning).is_in_range())

  now - @history.newest() > tuning.forget_after.ms() or not @belief_at(now, tuning).is_in_range()
}
