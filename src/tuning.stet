// What the club can adjust to suit its field and its cameras.
import ./node_clock { Time }
import ./rounding { Decimals }

pub type Drift = F64 where 0.0 <= it <= 100.0
pub type Gate = F64 where 1.0 <= it <= 100.0
pub type Lifetime = Duration where it > 0s
pub type Misses = Int where 1 <= it <= 100

pub data Tuning {
  drift: Drift = 0.1,            // the standard deviation of a ball's motion in a second, in meters
  gate: Gate = 5.0,              // how many standard deviations from a track is too far
  forget_after: Lifetime = 60s,  // how long a track outlives its newest sighting
  misses: Misses = 5,            // how many views have to miss a ball to clear it
  decimals: Decimals? = none,    // how many decimal places a reply's positions are rounded to
}

pub const defaults = Tuning {}

// A ball is taken to wander at random, so its variance grows in proportion to the time.
pub fn Tuning.drift_variance(self, elapsed_ms: Int) -> F64 {
  require elapsed_ms >= 0

  @drift * @drift * (F64(elapsed_ms) / 1000.0)
}

pub proof fn drift_grows(tuning: Tuning, shorter: Time, longer: Time) {
  require shorter <= longer

  claim 0.0 <= tuning.drift_variance(shorter) <= tuning.drift_variance(longer)
}
