import ./samples { circle }

fn at_origin(xx: F64, xy: F64, yy: F64) -> Belief {
  Belief { x: 0.0, y: 0.0, covariance: Covariance { xx, xy, yy } }
}

test "a covariance has to leave some doubt in every direction" {
  expect at_origin(1.0, 0.99, 1.0).is_in_range()
  expect at_origin(1e-8, 0.0, 10_000.0).is_in_range()
  expect not at_origin(1.0, each(1.0, -1.0, 2.0, 1e300), 1.0).is_in_range()
  expect not at_origin(each(0.0, 9e-9, 10_001.0, F64.infinity()), 0.0, 1.0).is_in_range()
  expect not at_origin(-1.0, 0.0, -1.0).is_in_range()
}

test "both coordinates and both variances have their limits" {
  (edge, beyond) = (each(-10_000.0, 10_000.0), each(-10_000.1, 10_000.1, F64.nan()))
  expect circle(edge, -edge, 10_000.0).is_in_range()
  expect not circle(beyond, 0.0, 1.0).is_in_range() and not circle(0.0, beyond, 1.0).is_in_range()
  expect not at_origin(beyond, 0.0, 1.0).is_in_range()
    and not at_origin(1.0, 0.0, beyond).is_in_range()
  expect not at_origin(1.0, beyond, 1.0).is_in_range()
}

test "nearness counts both uncertainties, and follows the ellipse" {
  expect circle(0.0, 0.0, 0.25).minus(circle(3.0, 4.0, 0.75)).is_within(5.0)
  expect not circle(0.0, 0.0, 0.25).minus(circle(3.0, 4.001, 0.75)).is_within(5.0)

  // The gap's variance is 3.98 along the diagonal, and 0.02 across it.
  slanted = at_origin(1.0, 0.99, 1.0)
  expect slanted.minus(Belief { ..slanted, x: 7.0, y: 7.0 }).is_within(5.0)
  expect not slanted.minus(Belief { ..slanted, x: 7.1, y: 7.1 }).is_within(5.0)
  expect slanted.minus(Belief { ..slanted, x: 0.49, y: -0.49 }).is_within(5.0)
  expect not slanted.minus(Belief { ..slanted, x: 0.51, y: -0.51 }).is_within(5.0)
}
