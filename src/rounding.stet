// Rounds a belief for a reply, going by the digits that its numbers print as.
//
// Multiplying by a power of ten is inexact: 1.005 * 100 is under 100.5, and 0.07 * 100 is over 7.
// So a product only proposes a count of units, and dividing decides. That gives the float nearest
// to a short decimal, which a number is below, at or above just as its digits are.
import ./belief { Belief, Covariance, max_variance, vaguer_stays_in_range }

pub type Decimals = Int where 1 <= it <= 4

// How many units of the last place make a square meter.
type SquareScale = F64 where it == 1e2 or it == 1e4 or it == 1e6 or it == 1e8

// How many units of the last place make a meter.
table units_per_meter(decimals: Decimals) -> F64 {
  1 => 10.0
  2 => 100.0
  3 => 1000.0
  4 => 10_000.0
}

pub fn rounded(belief: Belief, decimals: Decimals?) -> Belief {
  claim if decimals is none { identical(result, belief) }

  // The 1e-10 m allows for a float being a little off the decimal that it prints as.
  claim if decimals is some(places) and belief.is_in_range() {
    half_unit = [0.05, 0.005, 0.0005, 0.00005][places - 1] + 1e-10
    (result.x - belief.x).abs() <= half_unit and (result.y - belief.y).abs() <= half_unit
  }

  // An ellipse never collapses, so a robot can always send it back.
  claim if belief.is_in_range() {
    (p, q) = (result.covariance, belief.covariance)
    p.xx >= q.xx and p.yy >= q.yy and p.xy.abs() <= q.xy.abs()
  }

  claim if belief.is_in_range() { result.is_in_range() }

  scale = units_per_meter(decimals else return belief)
  square = scale * scale
  Covariance { xx, xy, yy } = belief.covariance
  shown = Belief {
    x: rounded_coordinate(belief.x, decimals),
    y: rounded_coordinate(belief.y, decimals),
    covariance: Covariance { xx: up(xx, square), xy: toward_zero(xy, square), yy: up(yy, square) },
  }

  proof if belief.is_in_range() {
    up_keeps_order(xx, max_variance, square)
    up_keeps_order(yy, max_variance, square)
    prove up(max_variance, square) == max_variance by { cases decimals else 1 }
    vaguer_stays_in_range(belief, shown)
  }

  shown
}

pub fn rounded_coordinate(coordinate: F64, decimals: Decimals?) -> F64 {
  nearest(coordinate, units_per_meter(decimals else return coordinate))
}

// Whether two positions differ by at most a unit of the last place, in both coordinates.
pub fn are_within_unit(a: Belief, b: Belief, decimals: Decimals) -> Bool {
  max((a.x - b.x).abs(), (a.y - b.y).abs()) * units_per_meter(decimals) <= 1.0
}

// A half goes away from zero.
fn nearest(number: F64, scale: F64) -> F64 {
  var units = (number.abs() * scale).floor()
  if (units + 0.5) / scale <= number.abs() { units += 1.0 }
  with_sign_of(number, units / scale)
}

fn up(number: F64, scale: SquareScale) -> F64 {
  claim if 0.0 <= number <= max_variance { number <= result }

  var units = (number * scale).round()
  if units / scale < number { units += 1.0 }
  units / scale
}

fn toward_zero(number: F64, scale: SquareScale) -> F64 {
  claim if number.abs() <= 2.0 * max_variance { result.abs() <= number.abs() }

  var units = (number.abs() * scale).round()
  if units / scale > number.abs() { units -= 1.0 }
  with_sign_of(number, units / scale)
}

// Subtracting from 0, unlike negating, gives a zero no minus sign.
fn with_sign_of(number: F64, size: F64) -> F64 {
  if number < 0.0 { 0.0 - size } else { size }
}

pub proof fn rounding_keeps_fading(earlier: Belief, later: Belief, decimals: Decimals?) {
  require earlier.is_in_range(), later.is_in_range(), later.is_faded_from(earlier)

  claim rounded(later, decimals).is_faded_from(rounded(earlier, decimals))

  if decimals is some(places) {
    scale = units_per_meter(places)
    (p, q) = (earlier.covariance, later.covariance)
    up_keeps_order(p.xx, q.xx, scale * scale)
    up_keeps_order(p.yy, q.yy, scale * scale)
  }
}

proof fn up_keeps_order(less: F64, more: F64, scale: SquareScale) {
  require 0.0 <= less <= more <= max_variance

  claim up(less, scale) <= up(more, scale)

  (a, b) = ((less * scale).round(), (more * scale).round())
  prove less * scale <= more * scale
  prove a <= b
  prove a == b or a + 1.0 <= b
  prove a / scale <= b / scale <= (b + 1.0) / scale
  prove (a + 1.0) / scale <= (b + 1.0) / scale
  prove a == b or (a + 1.0) / scale <= b / scale
}

// Two equal beliefs may differ in the sign of a zero.
pub proof fn round_alike(a: Belief, b: Belief, decimals: Decimals?, other: Belief) {
  require a == b

  claim (rounded(a, decimals) == other) == (rounded(b, decimals) == other)

  if decimals is some(places) {
    scale = units_per_meter(places)
    up_alike(a.covariance.xx, b.covariance.xx, scale * scale, other.covariance.xx)
    up_alike(a.covariance.yy, b.covariance.yy, scale * scale, other.covariance.yy)
  }
}

proof fn up_alike(a: F64, b: F64, scale: SquareScale, other: F64) {
  require a == b

  claim (up(a, scale) == other) == (up(b, scale) == other)

  if a == 0.0 {
    up_keeps_order(a, b, scale)
    up_keeps_order(b, a, scale)
  }
}
