// Values and comparisons that several tests share.
import ./belief { Belief, Covariance }
import ./estimate { Estimate }
import ./history { Frame, History, RobotName, Sighting }
import ./node_clock { Time }
import ./view { Corner, View }

// One of three. With so few, drawn values often coincide.
pub type Choice = u8 where it < 3

pub fn sighting(robot: RobotName, time: Time, index: u32 = 0) -> Sighting {
  Sighting { time, robot, index }
}

// A ball in Ada's frame at time 0.
pub fn ada(index: u32) -> Sighting { sighting("ada", 0, index) }

// An estimate from exactly these sightings, as of the newest. Like most balls in the tests, it's at
// y = 2, which is halfway up a `square_view`.
pub fn seen(sightings: [Sighting], x: F64, variance: F64 = 0.04) -> Estimate {
  history = History { listed: sightings }
  Estimate(history.newest(), circle(x, 2.0, variance), history)
}

// An estimate with no history.
pub fn unknown(time: Time, x: F64, variance: F64 = 0.04) -> Estimate {
  Estimate(time, circle(x, 2.0, variance), History { listed: [] })
}

pub fn without_history(estimate: Estimate) -> Estimate {
  Estimate(estimate.time, estimate.belief, History { listed: [] })
}

pub fn circle(x: F64, y: F64, variance: F64) -> Belief {
  Belief { x, y, covariance: Covariance { xx: variance, xy: 0.0, yy: variance } }
}

pub fn is_close(a: Belief, b: Belief) -> Bool {
  (p, q) = (a.covariance, b.covariance)
  [a.x - b.x, a.y - b.y, p.xx - q.xx, p.xy - q.xy, p.yy - q.yy].all(gap => gap.abs() < 1e-12)
}

pub fn ellipse(x: F64, y: F64, along: F64, across: F64, angle: F64) -> Belief {
  (cos, sin) = (angle.cos(), angle.sin())
  covariance = Covariance {
    xx: along * cos * cos + across * sin * sin,
    xy: (along - across) * cos * sin,
    yy: along * sin * sin + across * cos * cos,
  }

  Belief { x, y, covariance }
}

pub fn variance_toward(belief: Belief, angle: F64) -> F64 {
  (cos, sin) = (angle.cos(), angle.sin())
  Covariance { xx, xy, yy } = belief.covariance
  xx * cos * cos + 2.0 * xy * cos * sin + yy * sin * sin
}

// A view of the square from (0, 0) to (side, side).
pub fn square_view(robot: RobotName, time: Time, side: F64 = 4.0) -> View {
  corners = [(0.0, 0.0), (side, 0.0), (side, side), (0.0, side)].map(((x, y)) => Corner { x, y })
  View { frame: Frame { time, robot }, corners }
}
