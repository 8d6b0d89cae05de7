// Views, misses and clearing, as robots see them. Times are in milliseconds after `start`, and the
// reports arrive 10 s after it.
import ./estimate { Estimate }
import ./history { History, RobotName }
import ./samples { circle, sighting, square_view }
import ./tracker { Limits, Node, Reply }
import ./tuning { Tuning }
import ./view { View }

const start = 100_000

type Field { node: Node, now: Int = 10_000, reply: Reply? = none }

fn Field.new(tuning: Tuning = Tuning {}, limits: Limits = Limits {}) -> Field {
  Field { node: Node(Tuning { ..tuning, drift: 0.0 }, limits) }
}

// Returns the outcomes in the form "fused 1, repeat, counted".
fn Field.send(edit self, report: [Estimate], view: View? = none) -> Text {
  reply = @node.answer(report, start + @now, view)
  var parts = reply.outcomes.map(each => each.action.name + (each.track.map(id => " {id}") else ""))
  if reply.view is some(seen) { parts.push("{seen.action.name}") }
  @reply = reply
  parts.join(", ")
}

fn Field.look(edit self, robot: RobotName, time: Int) -> Text { @send([], view_by(robot, time)) }

fn view_by(robot: RobotName, time: Int, side: F64 = 4.0) -> View {
  square_view(robot, start + time, side)
}

// The balls of one camera frame, along y = 2.
fn balls(robot: RobotName, time: Int, places: [F64] = [2.0]) -> List<Estimate> {
  List.filled_by(places.size, index => {
    history = History { listed: [sighting(robot, start + time, u32(index))] }
    Estimate(start + time, circle(places[index], 2.0, 0.04), history)
  })
}

test "a view counts once, whatever its corners, until it's too old" {
  var field = Field()
  expect field.send(balls("bo", 100)) == "started 1"
  expect field.look("bo", 100) == "counted"
  expect field.send([], view_by("bo", 100, side: 5.0)) == "repeat"
  expect field.look("cy", 100) == "counted"
  field.now = 60_100
  expect field.look("bo", 100) == "repeat"
  expect field.look("di", 100) == "counted"
  field.now = 60_101
  expect field.look(each("bo", "ed"), 100) == "expired"
}

test "a counted view takes one sighting's room until it's too old" {
  var field = Field(limits: Limits { sightings: 3 })
  for time in [300, 100, 200] { expect field.look("bo", time) == "counted" }
  expect field.look("bo", 100) == "repeat"
  expect field.look("bo", -60_000) == "expired"

  // An estimate with one sighting takes two places.
  (now, room) = each((60_100, 0), (60_101, 1), (60_201, 2), (60_301, 3))
  needed = each(1, 2, 3)
  report = balls("ada", now).first_items(needed / 2)
  view = if needed % 2 == 1 { some(view_by("ada", now)) } else { none }
  field.now = now
  if needed > room {
    expect field.send(report, view) fails :too_many_sightings
  } else {
    _ = field.send(report, view)
  }
}
