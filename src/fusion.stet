// The two ways to combine beliefs about the same ball at the same time.
//
// Any two ellipses have a pair of axes along which both are uncorrelated. Working along those turns
// each method into a formula on single numbers. No matrix is inverted or subtracted, so long, thin
// ellipses stay accurate.
import ./belief { Belief, Covariance }

// Variances whose ratio is this close to 1 differ only by rounding.
const tie = 1e-9

// One of the two axes. Its unit is the first belief's standard deviation along it, so there the
// first belief has a mean of 0 and a variance of 1.
data Axis {
  unit: Vector,    // on the field
  offset: F64,     // the second belief's mean
  variance: F64,   // the second belief's variance
  per_meter: F64,  // the variance here of a circle whose standard deviation is a meter
}

data Vector { x: F64, y: F64 }

// The result along an axis: the share of the offset to move by, and the new variance.
data Blend { gain: F64, variance: F64 }

// Combines beliefs that come from different sightings, as a Kalman filter does.
//
// If the ball may have rolled since both saw it, both are wrong by the same amount. `shared_drift`
// is the variance of that motion, which averaging can't remove.
pub fn combine(first: Belief, second: Belief, shared_drift: F64) -> Belief {
  (u, v) = common_axes(first, second)
  blended(first, u, v, axis => full_blend(axis.variance, shared_drift * axis.per_meter))
}

// Covariance intersection, which is safe however much the two beliefs have in common.
pub fn intersect(first: Belief, second: Belief) -> Belief {
  (u, v) = common_axes(first, second)
  weight = best_weight(u.variance, v.variance)
  blended(first, u, v, axis => cautious_blend(axis.variance, weight))
}

fn full_blend(variance: F64, shared_drift: F64) -> Blend {
  common = min(shared_drift, min(1.0, variance))
  (first_own, second_own) = (1.0 - common, variance - common)
  gain = if first_own + second_own < tie { 0.5 } else { first_own / (first_own + second_own) }
  Blend { gain, variance: common + gain * second_own }
}

// Takes a weighted average of the two beliefs' information, where a full blend takes their sum.
fn cautious_blend(variance: F64, weight: F64) -> Blend {
  total = (1.0 - weight) * variance + weight
  Blend { gain: weight / total, variance: variance / total }
}

// Returns the weight for the second belief that leaves the smallest ellipse. That's where
// (1 + weight * u) * (1 + weight * v) is largest, if u and v are its extra information on each
// axis.
fn best_weight(u_variance: F64, v_variance: F64) -> F64 {
  (u, v) = (1.0 / u_variance - 1.0, 1.0 / v_variance - 1.0)
  if u.abs() < tie and v.abs() < tie { return 0.5 }
  if u <= 0.0 and v <= 0.0 { return 0.0 }
  if u >= 0.0 and v >= 0.0 { return 1.0 }
  (-(u + v) / (2.0 * u * v)).clamp(0.0, 1.0)
}

fn common_axes(first: Belief, second: Belief) -> (Axis, Axis) {
  (p, q) = (first.covariance, second.covariance)

  // Shear and scale the field until the first ellipse is the unit circle.
  shear = p.xy / p.xx
  (width, height) = (p.xx.sqrt(), (p.determinant() / p.xx).sqrt())
  dx = (second.x - first.x) / width
  dy = (second.y - first.y - shear * (second.x - first.x)) / height
  xx = q.xx / p.xx
  xy = (q.xy - shear * q.xx) / (width * height)
  determinant = q.determinant() / p.determinant()
  yy = (determinant + xy * xy) / xx

  // A circle can be turned freely, so turn it to the second ellipse's axes.
  angle = (2.0 * xy).atan2(xx - yy) / 2.0
  major = (xx + yy + (xx - yy).hypot(2.0 * xy)) / 2.0
  turned = [(angle.cos(), angle.sin(), major), (-angle.sin(), angle.cos(), determinant / major)]
  axes = turned.map(((cos, sin, variance)) => Axis {
    unit: Vector { x: width * cos, y: shear * width * cos + height * sin },
    offset: cos * dx + sin * dy,
    variance,
    per_meter: (cos / width - shear * sin / height).powi(2) + (sin / height).powi(2),
  })

  (axes[0], axes[1])
}

// Blends along each axis, and returns to the field's coordinates.
fn blended(first: Belief, u: Axis, v: Axis, blend: fn(Axis) -> Blend) -> Belief {
  var fused = Belief { ..first, covariance: Covariance { xx: 0.0, xy: 0.0, yy: 0.0 } }
  for axis in [u, v] {
    Blend { gain, variance } = blend(axis)
    Vector { x, y } = axis.unit
    fused.x += gain * axis.offset * x
    fused.y += gain * axis.offset * y
    fused.covariance.xx += variance * x * x
    fused.covariance.xy += variance * x * y
    fused.covariance.yy += variance * y * y
  }

  fused.with_some_doubt()
}
