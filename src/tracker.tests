import ./history { History, Sighting }
import ./samples { circle, is_close, sighting }

// An estimate from exactly these sightings, as of the newest.
fn seen(sightings: [Sighting], x: F64, variance: F64 = 0.04) -> Estimate {
  history = History { listed: sightings }
  Estimate(history.newest(), circle(x, 0.0, variance), history)
}

fn unknown(time: Time, x: F64, variance: F64 = 0.04) -> Estimate {
  Estimate(time, circle(x, 0.0, variance), History { listed: [] })
}

fn Tracker.actions(edit self, report: [Estimate], now: Time) -> List<Action> {
  @absorb(report, now).map(outcome => outcome.action)
}

test "an unseen ball grows uncertain where it is, and leaves the map after a minute" {
  var tracker = Tracker(Tuning {})
  _ = tracker.absorb([unknown(1000, 2.0)], 1000)
  expect is_close(tracker.map_at(11_000)[0].estimate.belief, circle(2.0, 0.0, 0.14))
  expect is_close(tracker.map_at(61_000)[0].estimate.belief, circle(2.0, 0.0, 0.64))
  expect tracker.map_at(61_001).is_empty()

  // Its id isn't used again.
  expect tracker.absorb([unknown(61_001, 2.0)], 61_001) == [Outcome { action: :started, track: 2 }]
  expect tracker.tracks.size == 1
}

test "a track that has grown too vague to be sent back leaves the map" {
  var tracker = Tracker(Tuning {})
  expect tracker.actions([unknown(0, 2.0, 10_000.0)], 0) == [:started]
  expect tracker.map_at(1000).is_empty()
}

test "an estimate from long ago is ignored, and one from the future is refused" {
  var tracker = Tracker(Tuning {})
  expect tracker.actions([unknown(0, 2.0), unknown(1, 9.0)], 60_001) == [:expired, :started]
  expect tracker.absorb([unknown(each(60_002, (1 << 53) - 1), 2.0)], 60_001) fails :from_the_future
}

test "a repeat changes nothing, wherever it puts the ball and however sure it is" {
  var tracker = Tracker(Tuning {})
  (a, b) = (sighting("ada", 0), sighting("bo", 0))
  _ = tracker.absorb([seen([a], 2.0), seen([b], 9.0)], 0)
  before = tracker.map_at(0)
  echo = seen(each([a][..], [b][..], [b, a, b][..]), each(2.0, 2.1, 50.0), each(0.04, 0.0001))
  expect tracker.actions([echo], 0) == [:repeat]
  expect tracker.map_at(0) == before
}

test "an exact copy is a repeat even without its history" {
  var tracker = Tracker(Tuning {})
  _ = tracker.absorb([each(unknown(0, -0.0), seen([sighting("ada", 0)], 0.0))], 0)
  expect tracker.actions([unknown(0, 0.0)], 500) == [:repeat]
}

test "echoes of the map don't keep a ball alive, or bring it back" {
  var tracker = Tracker(Tuning {})
  _ = tracker.absorb([each(unknown(0, 2.0), seen([sighting("ada", 0)], 2.0))], 0)
  echo = tracker.map_at(59_000)[0].estimate
  expect tracker.actions([echo], 59_000) == [:repeat]
  expect tracker.actions([echo], 70_000) == [:expired]
  expect tracker.map_at(70_000).is_empty() and tracker.heard.size() == 1
}
