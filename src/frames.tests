// The balls of one camera frame stay apart, in whatever reports they arrive.
import ./drawn { Relayed }
import ./estimate { Estimate }
import ./field { Field }
import ./history { History, Sighting }
import ./samples { ada, circle, seen, sighting, unknown, without_history }
import ./tracker { Tracker }
import ./tuning { Tuning }

test "two balls of one frame stay two when they arrive apart" {
  var field = Field(now: 0)
  both = [seen([ada(0)], 2.0), seen([ada(1)], 3.0)]
  expect field.send([both[0]]) == "started 1"
  expect field.send([both[1]]) == "started 2"
  expect field.send(both) == "repeat 1, repeat 2"
  expect field.shows([circle(2.0, 2.0, 0.04), circle(3.0, 2.0, 0.04)])
}

test "a frame's second ball is matched among the other tracks" {
  var field = Field(now: 0)
  _ = field.send([seen([sighting("bo", 0, 0)], 2.0), seen([sighting("bo", 0, 1)], 3.0)])
  expect field.send([seen([ada(0)], 2.0)]) == "fused 1"
  expect field.send([seen([ada(1)], 2.2)]) == "fused 2"
  expect field.shows([circle(2.0, 2.0, 0.02), circle(2.6, 2.0, 0.02)])
}

test "a track keeps out a frame's second ball, even if it no longer names the first" {
  var field = Field(now: 0)
  _ = field.send([seen([ada(0)], 2.0)])
  for time in 1..=20 {
    expect field.send_at(time, [seen([sighting("bo", time)], 2.0)]) == "fused 1"
  }

  expect not field.map[0].estimate.history.listed.has(ada(0))
  now = each(20, 60_000)
  expect field.send_at(now, [seen([ada(1)], 2.2)]) == "started 2"
  expect field.shows([circle(2.0, 2.0, 0.04 / 21.0), circle(2.2, 2.0, 0.04)])
}

test "different frames and made-up names keep nothing apart" {
  var field = Field(now: 0)
  _ = field.send([seen([ada(0)], 2.0)])
  expect field.send_at(1, [seen([sighting("ada", 1, 1)], 2.2)]) == "fused 1"
  expect field.send([unknown(0, 20.0)]) == "started 2"
  expect field.send([unknown(0, 20.2)]) == "intersected 2"
  expect field.shows([circle(2.1, 2.0, 0.02), circle(20.1, 2.0, 0.04)])
}

test "an estimate that mixes two balls stays one, and a friend can build on it" {
  var field = Field(now: 0)
  expect field.send([seen([ada(0), ada(1)], 2.5)]) == "started 1"
  expect field.send([seen([ada(0), ada(1), sighting("bo", 0)], 2.5)]) == "intersected 1"
  expect field.send([seen([ada(1), ada(2)], 2.5)]) == "started 2"
}

test "a friend who mixed two balls that are on the map starts no third" {
  var field = Field(now: 0)
  _ = field.send([seen([ada(0)], 2.0), seen([ada(1)], 3.0)])
  expect field.send([seen([ada(0), ada(1), sighting("bo", 0)], 2.9)]) == "intersected 2"
}

test "other news doesn't carry a known ball into the track of another from its frame" {
  var field = Field(now: 0)
  _ = field.send([seen([ada(0)], 2.0), seen([ada(1)], 9.0)])
  expect field.send([seen([ada(1), sighting("bo", 0)], 2.2)]) == "started 3"
}

test "a ball that went into two tracks keeps the rest of its frame out of both" {
  var field = Field(now: 0)
  _ = field.send([seen([ada(0)], 2.0)])
  expect field.send([seen([ada(0), sighting("bo", 0)], 9.0)]) == "started 2"
  expect field.send([seen([ada(0), sighting("cy", 0)], 9.0)]) == "intersected 2"
  expect field.send([seen([ada(1)], each(2.0, 9.0))]) == "started 3"
}

test "a repeat keeps nothing out of the track that it only matched" {
  var field = Field(now: 0)
  _ = field.send([seen([ada(0)], 2.0), seen([sighting("bo", 0)], 9.0)])
  expect field.send([seen([ada(0)], 9.0)]) == "repeat 2"
  expect field.send([seen([ada(1)], 9.0)]) == "fused 2"
}

// A friend heard Ada's second ball both with its name and without, and has mixed nothing.
test "a made-up name doesn't carry a known ball into the track of another from its frame" {
  var field = Field(now: 0)
  _ = field.send([seen([ada(0)], 2.0)])
  bare = unknown(0, 2.4)
  expect field.send([bare]) == "intersected 1"
  expect field.send([seen([ada(1)], 2.4)]) == "started 2"

  history = bare.history.merged(History { listed: [ada(1), sighting("bo", 0)] })
  expect field.send([Estimate(0, circle(2.25, 2.0, 0.04), history)]) == "intersected 2"
}

test "a repeat's made-up name doesn't carry a known ball into the track that it only matched" {
  var field = Field(now: 0)
  _ = field.send([seen([ada(0)], 2.0), seen([ada(1)], 9.0)])
  stray = seen([ada(1)], 2.2)
  expect field.send([stray]) == "repeat 1"

  history = without_history(stray).history.merged(History { listed: [ada(1), sighting("bo", 0)] })
  expect field.send([Estimate(0, stray.belief, history)]) == "started 3"
}

type Report = List<Relayed> where 1 <= it.size <= 2

fn are_two_balls(a: Sighting, b: Sighting) -> Bool {
  a != b and a == Sighting { ..b, index: a.index }
}

test "however a frame's balls are relayed, the node is never the one to mix them" (
  reports: List<Report>,
) {
  var tracker = Tracker(Tuning { drift: 0.0 }), taken = Map<Int, List<Sighting>>()
  for relayed in reports {
    report = relayed.map(each => each.estimate())
    (map, before) = (tracker.map_at(1), copy taken)
    for at, outcome in tracker.absorb(report, 1).outcomes {
      if outcome.action is :repeat { continue }
      id = outcome.track else panic("news gets a track")
      names = report[at].history.listed
      edit held = taken.get_or_insert(id, [])

      // Only a friend can bring them together, by mixing a known ball with one from this track.
      for name in names {
        if held.any(other => are_two_balls(name, other)) {
          expect before.any((_, all) => all.has(name)) and names.any(each => held.has(each))
        }
      }

      held.extend(names)

      // Nothing else keeps a lone estimate from a track that it's near.
      if report.size > 1 or outcome.action is not :started { continue }
      for track in map {
        expect (track.estimate.belief.x - report[at].belief.x).abs() > 1.0
          or before[track.id].any(other => names.any(name => are_two_balls(name, other)))
      }
    }
  }
}
