// What an estimate does to the track that it matches.
import ./estimate { Estimate }
import ./field { Field }
import ./history { History }
import ./samples { ada, circle, seen, sighting, unknown }

test "independent sightings are combined fully" {
  var field = Field(drift: 0.1, now: 0)
  _ = field.send([seen([sighting("ada", 0)], 2.0, 0.03)])
  expect field.send_at(1000, [seen([sighting("bo", 1000)], 2.2)]) == "fused 1"
  expect field.shows([circle(2.1, 2.0, 0.02)])
}

test "histories that overlap or are unknown are intersected, in either order" {
  var field = Field(drift: 0.1, now: 10)
  (a, b) = (sighting("ada", 10), sighting("bo", 10))
  partly_known = Estimate(10, circle(2.2, 2.0, 0.04), History { listed: [b], unlisted_until: 10 })
  ours = seen([a, sighting("di", 10)], 2.0)
  both = [ours, each(seen([a, b], 2.2), unknown(10, 2.2), partly_known)]
  first = each(0, 1)
  _ = field.send([both[first]])
  expect field.send([both[1 - first]]) == "intersected 1"
  expect field.shows([circle(2.1, 2.0, 0.04)])

  // No unknown history can hold a sighting that was made after it.
  expect field.send_at(11, [seen([sighting("cy", 11)], 2.1)]) == "fused 1"
}

test "a repeat changes nothing, wherever it puts the ball and however sure it is" {
  var field = Field(drift: 0.1, now: 0)
  (a, b) = (sighting("ada", 0), sighting("bo", 0))
  _ = field.send([seen([a], 2.0), seen([b], 9.0)])
  before = field.map
  again = seen(each([a][..], [b][..], [b, a, b][..]), each(2.0, 2.1, 50.0), each(0.04, 0.0001))
  _ = field.send([again])
  expect field.actions() == [:repeat] and field.map == before
}

test "a track with a long history still tells late news from a repeat" {
  var field = Field(drift: 0.1)
  for time in 0..40 {
    _ = field.send_at(time, [seen([sighting("ada", time)], 2.0)])
  }

  expect field.send_at(40, [seen([sighting("ada", 3)], 2.0)]) == "repeat 1"
  expect field.send([seen([sighting("bo", 3)], 2.0)]) == "fused 1"
}

test "an estimate that a friend has aged is news again if that gives it a new made-up name" {
  var field = Field()
  (unlisted_until, answer) = each((100, "intersected 1"), (0, "repeat 1"))
  history = History { listed: [ada(0)], unlisted_until }
  expect field.send([Estimate(100, circle(2.0, 2.0, 0.04), history)]) == "started 1"
  expect field.send([Estimate(9000, circle(2.0, 2.0, 0.05), history)]) == answer
  expect field.shows([circle(2.0, 2.0, 0.04)])
}
