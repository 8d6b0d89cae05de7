import ./samples { circle, is_close }

fn unknown(time: Time, x: F64, variance: F64 = 0.04) -> Estimate {
  Estimate { time, belief: circle(x, 0.0, variance) }
}

fn Tracker.actions(edit self, report: [Estimate], now: Time) -> List<Action> {
  @absorb(report, now).map(outcome => outcome.action)
}

test "an unseen ball grows uncertain where it is, and leaves the map after a minute" {
  var tracker = Tracker(Tuning {})
  _ = tracker.absorb([unknown(1000, 2.0)], 1000)
  expect is_close(tracker.map_at(11_000)[0].estimate.belief, circle(2.0, 0.0, 0.14))
  expect is_close(tracker.map_at(61_000)[0].estimate.belief, circle(2.0, 0.0, 0.64))
  expect tracker.map_at(61_001).is_empty()

  // Its id isn't used again.
  expect tracker.absorb([unknown(61_001, 2.0)], 61_001) == [Outcome { action: :started, track: 2 }]
  expect tracker.tracks.size == 1
}

test "a track that has grown too vague to be sent back leaves the map" {
  var tracker = Tracker(Tuning {})
  expect tracker.actions([unknown(0, 2.0, 10_000.0)], 0) == [:started]
  expect tracker.map_at(1000).is_empty()
}

test "an estimate from long ago is ignored, and one from the future is refused" {
  var tracker = Tracker(Tuning {})
  expect tracker.actions([unknown(0, 2.0), unknown(1, 9.0)], 60_001) == [:expired, :started]
  expect tracker.absorb([unknown(each(60_002, (1 << 53) - 1), 2.0)], 60_001) fails :from_the_future
}
