// Which tracks an estimate may have, and which it prefers.
import ./field { Field, balls }
import ./history { History }
import ./samples { ada, circle, seen, sighting, unknown }

test "a far estimate starts a track and moves no other" {
  var field = Field(Tuning { gate: 3.0 }, drift: 0.1, now: 0)
  _ = field.send([seen([sighting("ada", 0)], 2.0, 0.5)])
  expect field.send([seen([sighting("bo", 0)], 5.01, 0.5)]) == "started 2"
  expect field.shows([circle(2.0, 2.0, 0.5), circle(5.01, 2.0, 0.5)])
}

test "news prefers a track to a likelier one only if it names all that the track lists" {
  var field = Field(now: 0)
  _ = field.send([seen([ada(0)], 2.0), seen([sighting("bo", 0)], 2.5)])
  is_mixed = each(false, true)
  if is_mixed {
    expect field.send([seen([sighting("cy", 0)], 2.0)]) == "fused 1"
  }

  expect field.send_at(1, [seen([ada(0), sighting("ada", 1)], 2.5)])
    == if is_mixed { "intersected 2" } else { "intersected 1" }
}

test "an estimate prefers the track that its made-up name went to" {
  var field = Field(now: 0)
  bare = unknown(0, 2.0)
  _ = field.send([bare, unknown(0, 2.5)])
  history = bare.history.merged(History { listed: [ada(0)] })
  expect field.send([Estimate(0, circle(2.4, 2.0, 0.04), history)]) == "intersected 1"
}

test "a new ball beside a repeat isn't merged into the repeat's track" {
  var field = Field(drift: 0.1, now: 0)
  _ = field.send([seen([sighting("ada", 0)], 2.0)])
  report = [seen([sighting("bo", 0)], 2.0), seen([sighting("ada", 0)], 2.3)]
  expect field.send(report) == "started 2, repeat 1"
}

test "a repeat keeps a likelier ball out of a track that others have gone into" {
  var field = Field(now: 0)
  _ = field.send([seen([ada(0)], 2.0), seen([ada(1)], 3.2)])
  expect field.send([seen([sighting("bo", 0)], 2.1)]) == "fused 1"
  report = [seen([ada(0)], 2.0), seen([sighting("cy", 0)], 2.0, 0.0001)]
  expect field.send(report) == "repeat 1, started 3"
}

test "a repeat prefers its own track to a likelier one, until another sighting has gone in" {
  var field = Field()
  _ = field.send(balls("ada", 0, [2.0, 3.0]))
  is_mixed = each(false, true)
  if is_mixed { expect field.send(balls("bo", 100)) == "fused 1" }
  expect field.send([seen([ada(0)], 2.9)]) == if is_mixed { "repeat 2" } else { "repeat 1" }
}

test "an estimate may have a track up to the edge of the gate, even one that it prefers" {
  var field = Field()
  _ = field.send([seen([ada(0)], 0.0, 0.5)])
  names = each([sighting("bo", 0)][..], [ada(0), sighting("bo", 0)][..])
  (x, track) = each((5.0, 1), (5.001, 2), (9.0, 2))
  _ = field.send([seen(names, x, 0.5)])
  expect field.outcomes[0].track == track
}
