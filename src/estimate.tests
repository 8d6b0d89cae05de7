import ./belief { Covariance }
import ./samples { ellipse }

test "an estimate stays put as it ages, and only gets less certain" (
  tuning: Tuning,
  a: Time,
  b: Time,
) {
  estimate = Estimate(0, ellipse(1.0, 2.0, 0.04, 0.0025, 0.7), History { listed: [] })
  (young, aged) = (estimate.belief_at(min(a, b), tuning), estimate.belief_at(max(a, b), tuning))
  expect (aged.x, aged.y, aged.covariance.xy) == (1.0, 2.0, young.covariance.xy)
  expect aged.covariance.xx >= young.covariance.xx and aged.covariance.yy >= young.covariance.yy
}

fn bare(time: Time, numbers: [F64; 5]) -> Estimate {
  [x, y, xx, xy, yy] = numbers
  Estimate(time, Belief { x, y, covariance: Covariance { xx, xy, yy } }, History { listed: [] })
}

test "a made-up name depends on the time and on each number" {
  var numbers = [1.0, 2.0, 0.04, 0.01, 0.09]
  name = bare(5, numbers).fingerprint()
  expect bare(6, numbers).fingerprint() != name

  numbers[each(0..5)] += 1e-15
  expect bare(5, numbers).fingerprint() != name
}

test "an estimate with a friend's made-up names has a history" {
  (first, second) = (bare(5, [1.0, 2.0, 0.04, 0.0, 0.04]), bare(5, [1.1, 2.0, 0.04, 0.0, 0.04]))
  history = each(second.history, first.history.merged(second.history), History {
    listed: [first.fingerprint()],
  })

  claim first.has_no_history() and not Estimate(5, first.belief, history).has_no_history()
}
