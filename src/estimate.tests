import ./samples { ellipse }

test "an estimate stays put as it ages, and only gets less certain" (
  tuning: Tuning,
  a: Time,
  b: Time,
) {
  estimate = Estimate(0, ellipse(1.0, 2.0, 0.04, 0.0025, 0.7), History { listed: [] })
  (young, aged) = (estimate.belief_at(min(a, b), tuning), estimate.belief_at(max(a, b), tuning))
  expect (aged.x, aged.y, aged.covariance.xy) == (1.0, 2.0, young.covariance.xy)
  expect aged.covariance.xx >= young.covariance.xx and aged.covariance.yy >= young.covariance.yy
}
