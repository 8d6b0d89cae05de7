// Values and comparisons that several tests share.
import ./belief { Belief, Covariance }

pub fn circle(x: F64, y: F64, variance: F64) -> Belief {
  Belief { x, y, covariance: Covariance { xx: variance, xy: 0.0, yy: variance } }
}

pub fn is_close(a: Belief, b: Belief) -> Bool {
  (p, q) = (a.covariance, b.covariance)
  [a.x - b.x, a.y - b.y, p.xx - q.xx, p.xy - q.xy, p.yy - q.yy].all(gap => gap.abs() < 1e-12)
}
