import math { pi }
import random { Rng }
import ./samples { circle, ellipse, is_close, variance_toward }

// Each variance is from 10^low to 10^high.
fn random_belief(edit rng: Rng, low: F64, high: F64, angle: F64) -> Belief {
  along = 10.0.pow(low + rng.float() * (high - low))
  across = 10.0.pow(low + rng.float() * (high - low))
  ellipse(rng.normal(), rng.normal(), along, across, angle)
}

fn ordinary_pair(seed: u32) -> (Belief, Belief) {
  var rng = random.new(seed)
  (a, b) = (rng.float() * pi, rng.float() * pi)
  first = random_belief(edit rng, -2.0, 0.0, a)
  (first, random_belief(edit rng, -2.0, 0.0, b))
}

fn inverse(m: Covariance, scale: F64) -> Covariance {
  factor = scale / (m.xx * m.yy - m.xy * m.xy)
  Covariance { xx: m.yy * factor, xy: -m.xy * factor, yy: m.xx * factor }
}

// The textbook's formula: add up the weighted information matrices and vectors.
fn textbook(a: Belief, a_weight: F64, b: Belief, b_weight: F64) -> Belief {
  (p, q) = (inverse(a.covariance, a_weight), inverse(b.covariance, b_weight))
  r = inverse(Covariance { xx: p.xx + q.xx, xy: p.xy + q.xy, yy: p.yy + q.yy }, 1.0)
  x = p.xx * a.x + p.xy * a.y + q.xx * b.x + q.xy * b.y
  y = p.xy * a.x + p.yy * a.y + q.xy * b.x + q.yy * b.y
  Belief { x: r.xx * x + r.xy * y, y: r.xy * x + r.yy * y, covariance: r }
}

test "equally sure beliefs meet halfway, and only independent ones get surer" {
  (a, b) = (circle(0.0, 0.0, 0.04), circle(0.2, 0.4, 0.04))
  expect is_close(combine(a, b, 0.0), circle(0.1, 0.2, 0.02))
  expect is_close(intersect(a, b), circle(0.1, 0.2, 0.04))
}

test "drift that both beliefs share isn't averaged away" {
  (a, b) = (circle(0.0, 0.0, 0.14), circle(0.2, 0.4, 0.14))
  expect is_close(combine(a, b, 0.1), circle(0.1, 0.2, 0.12))
  expect is_close(combine(a, b, 5.0), circle(0.1, 0.2, 0.14))

  // With ellipses that are lined up, it's exactly as if they had been combined before they aged.
  (c, d) = (ellipse(0.0, 0.0, 0.5, 0.01, 0.7), ellipse(0.2, 0.1, 0.02, 0.3, 0.7))
  expected = textbook(c, 1.0, d, 1.0).widened(0.1)
  expect is_close(combine(c.widened(0.1), d.widened(0.1), 0.1), expected)
}

test "a full combination is the textbook's" (seed: u32) {
  (a, b) = ordinary_pair(seed)
  expect is_close(combine(a, b, 0.0), textbook(a, 1.0, b, 1.0))
}

test "an intersection is the textbook's, and no other weight leaves a smaller ellipse" (seed: u32) {
  (a, b) = ordinary_pair(seed)
  (u, v) = common_axes(a, b)
  weight = best_weight(u.variance, v.variance)
  fused = intersect(a, b)
  expect 0.0 <= weight <= 1.0
  expect is_close(fused, textbook(a, 1.0 - weight, b, weight))
  for percent in 0..=100 {
    other = textbook(a, F64(100 - percent) / 100.0, b, F64(percent) / 100.0)
    expect fused.covariance.determinant() <= other.covariance.determinant() + 1e-12
  }
}

test "intersecting a belief with itself changes nothing" (seed: u32) {
  (a, _) = ordinary_pair(seed)
  expect is_close(intersect(a, a), a)
}

// An ellipse a million times as long as it's wide holds its width to about four digits.
test "the most extreme ellipses stay valid, and don't get too sure in any direction" (seed: u32) {
  var rng = random.new(seed)
  for _ in 0..200 {
    angle = rng.float() * pi
    other_angle = angle + pi * 10.0.pow(-8.0 * rng.float())
    a = random_belief(edit rng, -7.99, 3.99, angle)
    b = random_belief(edit rng, -7.99, 3.99, other_angle)
    (full, cautious) = (combine(a, b, 0.0), intersect(a, b))
    expect [full, cautious].all(fused => Belief { ..fused, x: 0.0, y: 0.0 }.is_in_range())
    for direction in [angle, angle + pi / 2.0, other_angle, other_angle + pi / 2.0] {
      surer = min(variance_toward(a, direction), variance_toward(b, direction))
      expect variance_toward(full, direction) <= 1.001 * surer + 1e-8
      expect variance_toward(cautious, direction) + 1e-8 >= 0.999 * variance_toward(full, direction)

      information = [a, b, cautious].map(belief => {
        variance_toward(Belief { ..belief, covariance: inverse(belief.covariance, 1.0) }, direction)
      })

      expect information[2] <= 1.001 * max(information[0], information[1])
    }
  }
}

test "endless independent sightings leave some doubt" {
  sharp = circle(0.0, 0.0, 1e-8)
  var fused = sharp
  for _ in 0..100 {
    fused = combine(fused, sharp, 0.0)
    expect fused.is_in_range()
  }
}
