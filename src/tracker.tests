import ./belief { Belief }
import ./drawn { Glimpses, Relayed }
import ./field { Field }
import ./history { History, Sighting }
import ./samples { ada, circle, is_close, seen, sighting, unknown }

// These let the tests in other files look inside.
pub fn tracker_of(node: Node) -> read Tracker { node.tracker }
pub fn heard_by(tracker: Tracker) -> read Heard { tracker.heard }
pub fn tracks_of(tracker: Tracker) -> [Track] { tracker.tracks }

test "an unseen ball grows uncertain where it is, and leaves the map after a minute" {
  var tracker = Tracker(Tuning {})
  _ = tracker.absorb([unknown(1000, 2.0)], 1000)
  expect is_close(tracker.map_at(11_000)[0].estimate.belief, circle(2.0, 2.0, 0.14))
  expect is_close(tracker.map_at(61_000)[0].estimate.belief, circle(2.0, 2.0, 0.64))
  expect tracker.map_at(61_001).is_empty()

  // Its id isn't used again.
  expect tracker.absorb([unknown(61_001, 2.0)], 61_001).outcomes
    == [Outcome { action: :started, track: 2 }]
  expect tracker.tracks.size == 1
}

test "a track that has grown too vague to be sent back leaves the map" {
  var tracker = Tracker(Tuning {})
  expect tracker.absorb([unknown(0, 2.0, 10_000.0)], 0).outcomes[0].action is :started
  expect tracker.map_at(1000).is_empty()
}

test "an estimate from long ago is ignored, and one from the future is refused" {
  var field = Field(drift: 0.1, now: 60_001)
  expect field.send([unknown(0, 2.0), unknown(1, 9.0)]) == "expired, started 1"
  expect field.send([unknown(each(60_002, (1 << 53) - 1), 2.0)]) fails :from_the_future
}

test "a repeat changes nothing, wherever it puts the ball and however sure it is" {
  var field = Field(drift: 0.1, now: 0)
  (a, b) = (sighting("ada", 0), sighting("bo", 0))
  _ = field.send([seen([a], 2.0), seen([b], 9.0)])
  before = field.map
  echo = seen(each([a][..], [b][..], [b, a, b][..]), each(2.0, 2.1, 50.0), each(0.04, 0.0001))
  _ = field.send([echo])
  expect field.actions() == [:repeat] and field.map == before
}

test "independent sightings are combined fully" {
  var field = Field(drift: 0.1, now: 0)
  _ = field.send([seen([sighting("ada", 0)], 2.0, 0.03)])
  expect field.send_at(1000, [seen([sighting("bo", 1000)], 2.2)]) == "fused 1"
  expect field.shows([circle(2.1, 2.0, 0.02)])
}

test "two sightings give the same map in either order, however late they arrive" {
  var field = Field(drift: 0.1, now: 11_000)
  both = [seen([sighting("ada", 0)], 2.0, 0.03), seen([sighting("bo", 1000)], 2.2)]
  (first, is_aged_by_robot) = (each(0, 1), each(false, true))
  for estimate in [both[first], both[1 - first]] {
    _ = field.send([if is_aged_by_robot { estimate.aged(11_000, Tuning {}) } else { estimate }])
  }

  expect field.shows([circle(2.1, 2.0, 0.12)])
}

test "histories that overlap or are unknown are intersected, in either order" {
  var field = Field(drift: 0.1, now: 10)
  (a, b) = (sighting("ada", 10), sighting("bo", 10))
  partly_known = Estimate(10, circle(2.2, 2.0, 0.04), History { listed: [b], unlisted_until: 10 })
  ours = seen([a, sighting("di", 10)], 2.0)
  both = [ours, each(seen([a, b], 2.2), unknown(10, 2.2), partly_known)]
  first = each(0, 1)
  _ = field.send([both[first]])
  expect field.send([both[1 - first]]) == "intersected 1"
  expect field.shows([circle(2.1, 2.0, 0.04)])

  // No unknown history can hold a sighting that was made after it.
  expect field.send_at(11, [seen([sighting("cy", 11)], 2.1)]) == "fused 1"
}

test "an intersection ages the older side first, whichever arrives first" {
  var field = Field(drift: 0.1, now: 1000)
  both = [unknown(0, 2.0, 0.03), unknown(1000, 2.2)]
  first = each(0, 1)
  _ = field.send([both[first]])
  expect field.send([both[1 - first]]) == "intersected 1"
  expect field.shows([circle(2.1, 2.0, 0.04)])
}

test "a track with a long history still tells late news from a repeat" {
  var field = Field(drift: 0.1)
  for time in 0..40 {
    _ = field.send_at(time, [seen([sighting("ada", time)], 2.0)])
  }

  expect field.send_at(40, [seen([sighting("ada", 3)], 2.0)]) == "repeat 1"
  expect field.send([seen([sighting("bo", 3)], 2.0)]) == "fused 1"
}

test "two balls in one report stay two, even in the same spot" {
  var field = Field(drift: 0.1, now: 0)
  if each(false, true) { _ = field.send([seen([sighting("bo", 0)], 2.1)]) }
  twins = each([seen([ada(0)], 2.0), seen([ada(1)], 2.0)], [unknown(0, 2.0), unknown(0, 2.0)])
  _ = field.send(twins)
  expect field.outcomes.filter_map(outcome => outcome.track).sorted() == [1, 2]
}

test "a new ball beside an echo isn't merged into the echo's track" {
  var field = Field(drift: 0.1, now: 0)
  _ = field.send([seen([sighting("ada", 0)], 2.0)])
  report = [seen([sighting("bo", 0)], 2.0), seen([sighting("ada", 0)], 2.3)]
  expect field.send(report) == "started 2, repeat 1"
}

test "a far estimate starts a track and moves no other" {
  var field = Field(Tuning { gate: 3.0 }, drift: 0.1, now: 0)
  _ = field.send([seen([sighting("ada", 0)], 2.0, 0.5)])
  expect field.send([seen([sighting("bo", 0)], 5.01, 0.5)]) == "started 2"
  expect field.shows([circle(2.0, 2.0, 0.5), circle(5.01, 2.0, 0.5)])
}

test "a far estimate is just as far when it arrives late" {
  var field = Field(drift: 0.1, now: 0)
  (now, x) = each((0, 2.5), (1000, 2.5), (30_000, 5.0))
  _ = field.send([seen([sighting("ada", 0)], 2.0, 0.0025)])
  _ = field.send_at(now, [])
  before = field.map[0]
  expect field.send([seen([sighting("bo", 0)], x, 0.0025)]) == "started 2"
  expect field.map[0] == before
}

test "a frame doesn't pile up tracks that have left the map" {
  var field = Field(limits: Limits { tracks: 2 }, drift: 0.1)
  for now in 0..10 {
    // It's too vague for the map a millisecond later.
    vague = Estimate(now, circle(2.0, 2.0, 10_000.0), History { listed: [ada(u32(now))] })
    expect field.send_at(now, [vague]) == "started {now + 1}"
  }

  expect field.node.tracker.heard.tracks_of_other_balls([ada(10)]).size <= 2
}

test "news prefers a track to a likelier one only if it names all that the track lists" {
  var field = Field(now: 0)
  _ = field.send([seen([ada(0)], 2.0), seen([sighting("bo", 0)], 2.5)])
  is_mixed = each(false, true)
  if is_mixed {
    expect field.send([seen([sighting("cy", 0)], 2.0)]) == "fused 1"
  }

  expect field.send_at(1, [seen([ada(0), sighting("ada", 1)], 2.5)])
    == if is_mixed { "intersected 2" } else { "intersected 1" }
}

test "a repeat keeps a likelier ball out of a track that others have gone into" {
  var field = Field(now: 0)
  _ = field.send([seen([ada(0)], 2.0), seen([ada(1)], 3.2)])
  expect field.send([seen([sighting("bo", 0)], 2.1)]) == "fused 1"
  report = [seen([ada(0)], 2.0), seen([sighting("cy", 0)], 2.0, 0.0001)]
  expect field.send(report) == "repeat 1, started 3"
}

test "an estimate prefers the track that its made-up name went to" {
  var field = Field(now: 0)
  bare = unknown(0, 2.0)
  _ = field.send([bare, unknown(0, 2.5)])
  history = bare.history.merged(History { listed: [ada(0)] })
  expect field.send([Estimate(0, circle(2.4, 2.0, 0.04), history)]) == "intersected 1"
}

test "however tracks come and go, a frame lists no more of them than the map has held" (
  steps: List<(Relayed, Bool)>,
) {
  var tracker = Tracker(Tuning {}), most_tracks = 0
  for at, (relayed, is_vague) in steps {
    (now, sent) = (at + 1, relayed.estimate())
    belief = if is_vague { circle(sent.belief.x, 2.0, 10_000.0) } else { sent.belief }
    _ = tracker.absorb([Estimate(now, belief, sent.history)], now)
    most_tracks = max(most_tracks, tracker.tracks.size)
    for name in sent.history.listed {
      expect tracker.heard.tracks_of_other_balls([Sighting { ..name, index: 9 }]).size
        <= most_tracks
    }
  }
}

test "fetching the map and sending it back bare doesn't fill the node's memory" {
  var field = Field(drift: 0.1, now: 0)
  _ = field.send([seen([ada(0)], 2.0)])
  size = field.node.tracker.heard.size()
  first = field.fetch_bare(1)
  for now in 1..3000 {
    map = field.fetch_bare(now)
    expect field.send(map) == "repeat 1"
  }

  expect field.node.tracker.heard.size() == size

  // A reply is kept for as long as a copy of it could count.
  expect field.send_at(60_001, first) == "repeat"
  expect field.send_at(70_000, first) == "expired"
  expect not field.node.tracker.has_shown(first[0])
}

// No estimate is stamped with a prompt reply's time, so none is a copy of just one node's map.
test "the time that reports take to arrive changes no outcome and no ball" (
  reports: List<Glimpses>,
  delay_ms: u16,
) {
  tuning = Tuning { forget_after: 1h }
  var prompt = Tracker(tuning), delayed = Tracker(tuning)
  for at, glimpses in reports {
    now = 1000 + 100 * at
    report = List.filled_by(glimpses.size, i => {
      sent = glimpses[i].look.estimate(3 * at + i, now - 1)
      Estimate(sent.time, Belief { ..sent.belief, y: 0.5 * F64(glimpses[i].step) }, sent.history)
    })

    expect delayed.absorb(report, now + delay_ms) == prompt.absorb(report, now)
    expect delayed.map_at(now + delay_ms) == prompt.map_at(now + delay_ms)
  }
}
