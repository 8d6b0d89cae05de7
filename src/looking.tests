// Views, misses and clearing, as robots see them.
import ./estimate { Estimate }
import ./field { Field, balls }
import ./history { History }
import ./samples { circle, ellipse, is_close, seen, sighting, square_view, without_history }
import ./tracker { Limits }
import ./tuning { Tuning }
import ./view { Corner, View }

test "a view counts once, whatever its corners, until it's too old" {
  var field = Field()
  expect field.send(balls("bo", 100)) == "started 1"
  expect field.look("bo", 100) == "counted"
  expect field.send([], square_view("bo", 100, side: 5.0)) == "repeat"
  expect field.look("cy", 100) == "counted"
  field.now = 60_100
  expect field.look("bo", 100) == "repeat"
  expect field.look("di", 100) == "counted"
  field.now = 60_101
  expect field.look(each("bo", "ed"), 100) == "expired"
}

test "a counted view takes one sighting's room until it's too old" {
  var field = Field(limits: Limits { sightings: 3 }, now: 60_100)
  for time in [300, 100, 200] { expect field.look("bo", time) == "counted" }
  expect field.look("bo", 100) == "repeat"
  expect field.look("bo", 99) == "expired"

  // An estimate with one sighting takes two places.
  (now, room) = each((60_100, 0), (60_101, 1), (60_201, 2), (60_301, 3))
  needed = each(1, 2, 3)
  report = balls("ada", now).first_items(needed / 2)
  view = if needed % 2 == 1 { some(square_view("ada", now)) } else { none }
  field.now = now
  if needed > room {
    expect field.send(report, view) fails :too_many_sightings
  } else {
    _ = field.send(report, view)
  }
}

test "five views clear a ball that's well inside them, and move none" {
  var field = Field()
  expect field.send(balls("ada", 0, [2.0, 3.7, 6.0])) == "started 1, started 2, started 3"
  before = field.beliefs()
  for count in 1..=4 {
    expect field.look("bo", 100 * count) == "counted, missed [1]"
    expect field.misses() == [count, 0, 0] and field.beliefs() == before
  }

  expect field.look("bo", 500) == "counted, missed [1], cleared [1]"
  expect field.map.map(track => track.id) == [2, 3]
  expect field.misses() == [0, 0] and field.beliefs() == before[1..]
}

test "a view lists the balls that it missed in order" {
  var field = Field()
  beliefs = [1.0, 3.0, 1.7, 1.75].map(at => circle(at, at, 0.04))
    + [ellipse(3.0, 0.3, 0.04, 0.01, 0.0), ellipse(3.0, 0.3, 0.01, 0.04, 0.0)]
  frame = balls("ada", 0, [0.0; 6])
  _ = field.send(List.filled_by(6, i => Estimate(0, beliefs[i], frame[i].history)))
  corners = [(0, 0), (4, 0), (4, 2), (2, 2), (2, 4), (0, 4)].map(((x, y)) => Corner {
    x: F64(x),
    y: F64(y),
  })

  for view in [
    View { ..square_view("bo", 100), corners },
    View { ..square_view("bo", 200), corners: corners.reversed() },
  ] {
    expect field.send([], view) == "counted, missed [1, 3, 5]"
  }
}

test "a sighting cancels the misses up to its own time" {
  var field = Field()
  _ = field.send(balls("ada", 0))
  for time in [100, 300] { _ = field.look("bo", time) }
  expect field.misses() == [2]
  expect field.send(balls("cy", 100, [2.2])) == "fused 1"
  expect is_close(field.beliefs()[0], circle(2.1, 2.0, 0.02)) and field.misses() == [1]
  _ = field.look("bo", 200)
  expect field.misses() == [2]
  expect field.send(balls("bo", 400, [2.1]), square_view("bo", 400)) == "fused 1, counted"
  expect field.misses() == [0]
}

test "an old sighting cancels no later miss, however far a robot has aged it" {
  var field = Field()
  _ = field.send(balls("ada", 0), square_view("bo", 200))
  expect field.send([balls("cy", 100)[0].aged(300, Tuning {})]) == "fused 1"
  expect field.misses() == [1]
  expect field.send(balls("cy", 200).map(without_history)) == "intersected 1"
  expect field.misses() == [0]
}

test "a view applies to a track that its report starts, and to no later one" {
  var field = Field()
  expect field.send(balls("ada", 0, [1.0]), square_view("bo", 200))
    == "started 1, counted, missed [1]"
  expect field.send(balls("cy", 0, [3.0]), square_view("bo", 200)) == "started 2, repeat"
  expect field.misses() == [1, 0]
}

test "only different frames clear a ball, and its copy doesn't save it or bring it back" {
  var field = Field(Tuning { misses: 3 }, now: 60_001)
  _ = field.send(balls("ada", 50))
  expect field.look("bo", 100) == "counted, missed [1]"
  expect field.send([], square_view("bo", 100, side: 5.0)) == "repeat"
  expect field.look("cy", 100) == "counted, missed [1]"
  expect field.look("cy", 50) == "counted"
  expect field.look("cy", 0) == "expired"

  copied = field.map[0].estimate
  expect field.send([copied], square_view("bo", 200))
    == "repeat 1, counted, missed [1], cleared [1]"
  expect field.send([copied]) == "repeat 1"
  expect field.send([without_history(copied)]) == "repeat"
  expect field.map.is_empty()
}

test "the reply that clears a track doesn't count as having shown it" {
  var field = Field(Tuning { misses: 1 })
  expect field.send(balls("ada", 0), square_view("bo", 100))
    == "started 1, counted, missed [1], cleared [1]"
  expect field.send(balls("cy", field.now).map(without_history)) == "started 2"
}

test "a cleared track frees its place, but not for its own report" {
  var field = Field(Tuning { misses: 1 }, Limits { tracks: 1 })
  _ = field.send(balls("ada", 0))
  var hasty = copy field
  expect hasty.send(balls("bo", 100, [9.0]), square_view("bo", 100)) fails :too_many_tracks
  _ = field.look("bo", 100)
  expect field.send(balls("bo", 100, [9.0])) == "started 2"
}

// Ada sees these balls at time 0, and Bo's view at 200 clears those that are inside it.
fn after_clearing(places: [F64] = [2.0], limits: Limits = Limits {}) -> Field {
  var field = Field(Tuning { misses: 1 }, limits)
  _ = field.send(balls("ada", 0, places))
  _ = field.look("bo", 200)
  field
}

test "a late report doesn't bring a ball back, unless it's as new as one of the misses" {
  var field = Field(Tuning { misses: 2 })
  _ = field.send(balls("ada", 0))
  for time in each([200, 300], [300, 200]) { _ = field.look("bo", time) }
  expect field.send(balls("cy", 100, [2.2])) == "gone 1"
  expect field.send(balls("cy", 100, [2.2])) == "repeat 1"
  expect field.send(balls("cy", 150, [2.1]).map(without_history)) == "gone 1"
  expect field.send([balls("cy", 199)[0].aged(900, Tuning {})]) == "gone 1"
  expect field.map.is_empty()
  expect field.send(balls("cy", 200)) == "started 2"
  expect field.beliefs() == [circle(2.0, 2.0, 0.04)] and field.misses() == [0]
}

test "a late sighting near a cleared track is gone, even outside the view that cleared it" {
  var field = Field(Tuning { misses: 1 })
  expect field.send(balls("ada", 0, [3.4])) == "started 1"
  expect field.look("cy", 1000) == "counted, missed [1], cleared [1]"
  expect field.send([seen([sighting("bo", 900)], 4.5, 0.01)]) == "gone 1"
  expect field.send([seen([sighting("bo", 1000)], 4.5, 0.01)]) == "started 2"
}

test "each estimate in a report has to be old enough to match a cleared track" {
  var field = after_clearing()
  expect field.send(balls("cy", 200) + balls("di", 100, [9.0])) == "started 2, started 3"
}

test "two balls of one report or frame aren't both taken for a cleared one" {
  frame = balls("cy", 100, [2.5, 2.1])
  var together = after_clearing(), apart = after_clearing(), straggling = after_clearing()
  expect together.send(frame) == "started 2, gone 1"
  expect apart.send([frame[1]]) == "gone 1"
  expect apart.send([frame[0]]) == "started 2"

  // The frame still bars the cleared track after it has gained another.
  adas = balls("ada", 0, [2.0, 9.0, 2.1])
  expect straggling.send([adas[1]]) == "started 2"
  expect straggling.send([adas[2]]) == "started 3"
}

test "other news doesn't carry a known ball to the cleared track of another from its frame" {
  var field = after_clearing([2.0, 9.0])
  history = History { listed: [sighting("ada", 0, 1), sighting("cy", 0)] }
  expect field.send([Estimate(0, circle(2.2, 2.0, 0.04), history)]) == "started 3"
}

test "a cleared track and one on the map compete for a late estimate" {
  var field = after_clearing([3.5, 4.5])
  before = field.map
  expect before.map(track => track.id) == [2]
  expect field.send(balls("cy", 100, [3.7])) == "gone 1"
  expect field.map == before
  expect field.send(balls("di", 100, [4.1])) == "fused 2"
}

test "a sighting whose name comes after its numbers is still gone, beside a likelier track" {
  var field = Field(Tuning { misses: 1 })
  _ = field.send(balls("ada", 0))
  (named, is_late) = (balls("cy", 100, [2.4]), each(false, true))
  if is_late { _ = field.look("bo", 200) }
  expect field.send(named.map(without_history)) == if is_late { "gone 1" } else { "intersected 1" }
  _ = field.look("bo", 200)
  expect field.send(balls("di", 300, [2.4])) == "started 2"
  expect field.send(named) == "gone 1"
}

test "a cleared track is kept however old it is" {
  var field = Field(Tuning { misses: 1, forget_after: 12s })
  _ = field.send(balls("ada", 0))
  expect field.look("bo", 6000) == "counted, missed [1], cleared [1]"
  field.now = 12_500
  expect field.send(balls("cy", 5000)) == "gone 1"
  expect field.map.is_empty()
}

test "only the last cleared tracks are kept, and one view clears in order of id" {
  var field = after_clearing([6.0, 1.0, 3.0], Limits { cleared: 2 })
  expect field.send([], square_view("bo", 300, side: 9.0)) == "counted, missed [1], cleared [1]"
  expect field.send(balls("cy", 100, [6.0, 1.0, 3.0])) == "gone 1, started 4, gone 3"
}
