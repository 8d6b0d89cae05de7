// A position on the field, and how uncertain it is.
import json { Json }

// These are far beyond any real field or camera. They keep the arithmetic accurate.
const max_coordinate = 10_000.0
const min_variance = 1e-8          // a standard deviation of 0.1 mm
pub const max_variance = 10_000.0  // a standard deviation of 100 m

pub type Coordinate = F64 where -max_coordinate <= it <= max_coordinate

// A symmetric 2 by 2 matrix, in square meters.
pub data Covariance is Json { xx: F64, xy: F64, yy: F64 }

// A normal distribution, whose mean is in meters.
pub data Belief { x: F64, y: F64, covariance: Covariance }

pub fn Covariance.determinant(self) -> F64 { @xx * @yy - @xy * @xy }

// The dot product of two steps on the field, measured in standard deviations.
pub fn Covariance.dot(self, a: (F64, F64), b: (F64, F64)) -> F64 {
  shear = @xy / @xx
  a.0 * b.0 / @xx + (a.1 - shear * a.0) * (b.1 - shear * b.0) * @xx / @determinant()
}

// Whether the variance is at least `variance` in every direction.
fn Covariance.is_at_least(self, variance: F64) -> Bool {
  @xx >= variance and @yy >= variance and (@xx - variance) * (@yy - variance) >= @xy * @xy
}

pub fn Belief.is_in_range(self) -> Bool {
  @x.abs() <= max_coordinate
    and @y.abs() <= max_coordinate
    and @covariance.xx <= max_variance
    and @covariance.yy <= max_variance
    and @covariance.is_at_least(min_variance)
}

pub proof fn vaguer_stays_in_range(belief: Belief, vaguer: Belief) {
  spec (p, q) = (belief.covariance, vaguer.covariance)

  require belief.is_in_range(), vaguer.x.abs() <= max_coordinate, vaguer.y.abs() <= max_coordinate
  require p.xx <= q.xx <= max_variance, p.yy <= q.yy <= max_variance, q.xy.abs() <= p.xy.abs()

  claim vaguer.is_in_range()

  (a, b) = (p.xx - min_variance, p.yy - min_variance)
  (c, d) = (q.xx - min_variance, q.yy - min_variance)
  prove 0.0 <= a <= c and 0.0 <= b <= d
  prove a * b <= c * b <= c * d
  (less, more) = (q.xy.abs(), p.xy.abs())
  prove more <= 2.0 * max_variance
  prove less * less <= more * less <= more * more
  prove less * less == q.xy * q.xy
  prove more * more == p.xy * p.xy
}

// It's in the same place as `earlier`, and no surer in any direction.
pub spec fn Belief.is_faded_from(self, earlier: Belief) -> Bool {
  (p, q) = (@covariance, earlier.covariance)
  @x == earlier.x and @y == earlier.y and p.xy == q.xy and p.xx >= q.xx and p.yy >= q.yy
}

// Adds `variance` in every direction.
pub fn Belief.widened(self, variance: F64) -> Belief {
  Covariance { xx, xy, yy } = @covariance
  Belief { ..self, covariance: Covariance { xx: xx + variance, xy, yy: yy + variance } }
}

pub proof fn widening_fades(belief: Belief, less: F64, more: F64) {
  require 0.0 <= less <= more, belief.widened(less).is_in_range()

  claim belief.widened(less).is_faded_from(belief)
  claim belief.widened(more).is_faded_from(belief.widened(less))
}

// No number of sightings makes the node surer than a robot may claim to be.
pub fn Belief.with_some_doubt(self) -> Belief {
  if @covariance.is_at_least(min_variance) { self } else { @widened(min_variance) }
}

// The gap between two positions, which is as uncertain as both together.
pub fn Belief.minus(self, other: Belief) -> Belief {
  (p, q) = (@covariance, other.covariance)
  covariance = Covariance { xx: p.xx + q.xx, xy: p.xy + q.xy, yy: p.yy + q.yy }
  Belief { x: @x - other.x, y: @y - other.y, covariance }
}

// The square of the Mahalanobis distance: how many standard deviations the mean is from (0, 0).
pub fn Belief.squared_deviations(self) -> F64 {
  Covariance { xx, xy, .. } = @covariance
  across = @y - @x * xy / xx
  @x * @x / xx + across * across * xx / @covariance.determinant()
}

// Whether a gap is at most `gate` standard deviations.
pub fn Belief.is_within(self, gate: F64) -> Bool { @squared_deviations() <= gate * gate }
