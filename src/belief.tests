fn at_origin(xx: F64, xy: F64, yy: F64) -> Belief {
  Belief { x: 0.0, y: 0.0, covariance: Covariance { xx, xy, yy } }
}

test "a covariance has to leave some doubt in every direction" {
  expect at_origin(1.0, 0.99, 1.0).is_in_range()
  expect at_origin(1e-8, 0.0, 10_000.0).is_in_range()
  expect not at_origin(1.0, each(1.0, -1.0, 2.0, 1e300), 1.0).is_in_range()
  expect not at_origin(each(0.0, 9e-9, 10_001.0, F64.infinity()), 0.0, 1.0).is_in_range()
  expect not at_origin(-1.0, 0.0, -1.0).is_in_range()
}
