// What a robot, or the node, knows about one ball.
import ./belief { Belief }
import ./node_clock { Time }
import ./tuning { Tuning }

// The belief says where the ball was at `time`.
pub data Estimate { time: Time, belief: Belief }

pub fn Estimate.belief_at(self, later: Time, tuning: Tuning) -> Belief {
  @belief.widened(tuning.drift_variance(later - @time))
}

pub fn Estimate.aged(self, later: Time, tuning: Tuning) -> Estimate {
  Estimate { time: later, belief: @belief_at(later, tuning) }
}

// Whether it's too old, or has grown too vague, to be on the map.
pub fn Estimate.is_expired(self, now: Time, tuning: Tuning) -> Bool {
  now - @time > tuning.forget_after.ms() or not @belief_at(now, tuning).is_in_range()
}
