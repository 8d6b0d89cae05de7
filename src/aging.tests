// What time does to the map, and to a report that arrives late.
import ./belief { Belief }
import ./drawn { Glimpses }
import ./estimate { Estimate }
import ./field { Field }
import ./samples { circle, is_close, seen, sighting, unknown }
import ./tracker { Outcome, Tracker, tracks_of }
import ./tuning { Tuning }

test "an unseen ball grows uncertain where it is, and leaves the map after a minute" {
  var tracker = Tracker(Tuning {})
  _ = tracker.absorb([unknown(1000, 2.0)], 1000)
  expect is_close(tracker.map_at(11_000)[0].estimate.belief, circle(2.0, 2.0, 0.14))
  expect is_close(tracker.map_at(61_000)[0].estimate.belief, circle(2.0, 2.0, 0.64))
  expect tracker.map_at(61_001).is_empty()

  // Its id isn't used again.
  expect tracker.absorb([unknown(61_001, 2.0)], 61_001).outcomes
    == [Outcome { action: :started, track: 2 }]
  expect tracks_of(tracker).size == 1
}

test "a track that has grown too vague to be sent back leaves the map" {
  var tracker = Tracker(Tuning {})
  expect tracker.absorb([unknown(0, 2.0, 10_000.0)], 0).outcomes[0].action is :started
  expect tracker.map_at(1000).is_empty()
}

test "an estimate from long ago is ignored, and one from the future is refused" {
  var field = Field(drift: 0.1, now: 60_001)
  expect field.send([unknown(0, 2.0), unknown(1, 9.0)]) == "expired, started 1"
  expect field.send([unknown(each(60_002, (1 << 53) - 1), 2.0)]) fails :from_the_future
}

test "two sightings give the same map in either order, however late they arrive" {
  var field = Field(drift: 0.1, now: 11_000)
  both = [seen([sighting("ada", 0)], 2.0, 0.03), seen([sighting("bo", 1000)], 2.2)]
  (first, is_aged_by_robot) = (each(0, 1), each(false, true))
  for estimate in [both[first], both[1 - first]] {
    _ = field.send([if is_aged_by_robot { estimate.aged(11_000, Tuning {}) } else { estimate }])
  }

  expect field.shows([circle(2.1, 2.0, 0.12)])
}

test "an intersection ages the older side first, whichever arrives first" {
  var field = Field(drift: 0.1, now: 1000)
  both = [unknown(0, 2.0, 0.03), unknown(1000, 2.2)]
  first = each(0, 1)
  _ = field.send([both[first]])
  expect field.send([both[1 - first]]) == "intersected 1"
  expect field.shows([circle(2.1, 2.0, 0.04)])
}

test "a far estimate is just as far when it arrives late" {
  var field = Field(drift: 0.1, now: 0)
  (now, x) = each((0, 2.5), (1000, 2.5), (30_000, 5.0))
  _ = field.send([seen([sighting("ada", 0)], 2.0, 0.0025)])
  _ = field.send_at(now, [])
  before = field.map[0]
  expect field.send([seen([sighting("bo", 0)], x, 0.0025)]) == "started 2"
  expect field.map[0] == before
}

// No estimate is stamped with a prompt reply's time, so none is a copy of just one node's map.
test "the time that reports take to arrive changes no outcome and no ball" (
  reports: List<Glimpses>,
  delay_ms: u16,
) {
  tuning = Tuning { forget_after: 1h }
  var prompt = Tracker(tuning), delayed = Tracker(tuning)
  for at, glimpses in reports {
    now = 1000 + 100 * at
    report = List.filled_by(glimpses.size, i => {
      sent = glimpses[i].look.estimate(3 * at + i, now - 1)
      Estimate(sent.time, Belief { ..sent.belief, y: 0.5 * F64(glimpses[i].step) }, sent.history)
    })

    expect delayed.absorb(report, now + delay_ms) == prompt.absorb(report, now)
    expect delayed.map_at(now + delay_ms) == prompt.map_at(now + delay_ms)
  }
}
