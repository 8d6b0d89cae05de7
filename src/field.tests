// A node as robots see it, for tests that follow a practice. Times are in milliseconds after
// `start`, and the reports arrive 10 s after it.
import ./belief { Belief }
import ./estimate { Estimate }
import ./history { History, RobotName }
import ./samples { circle, sighting, square_view }
import ./track { Track }
import ./tracker { Limits, Node }
import ./tuning { Drift, Tuning }
import ./view { View }

pub const start = 100_000

pub data Field { node: Node, now: Int = 10_000, map: List<Track> = [] }

pub fn Field.new(
  tuning: Tuning = Tuning {},
  limits: Limits = Limits {},
  drift: Drift = 0.0,
) -> Field {
  Field { node: Node(Tuning { ..tuning, drift }, limits) }
}

// Returns the outcomes in the form "fused 1, repeat, counted, missed [2]".
pub fn Field.send(edit self, report: [Estimate], view: View? = none) -> Text {
  reply = @node.answer(report, start + @now, view)
  var parts = reply.outcomes.map(each => each.action.name + (each.track.map(id => " {id}") else ""))
  if reply.view is some(seen) {
    parts.push("{seen.action.name}")
    if not seen.missed.is_empty() { parts.push("missed {seen.missed}") }
    if not seen.cleared.is_empty() { parts.push("cleared {seen.cleared}") }
  }

  @map = reply.map
  parts.join(", ")
}

pub fn Field.look(edit self, robot: RobotName, time: Int) -> Text {
  @send([], view_by(robot, time))
}

pub fn Field.misses(self) -> List<Int> { @map.map(track => track.misses.size) }
pub fn Field.beliefs(self) -> List<Belief> { @map.map(track => track.estimate.belief) }

pub fn view_by(robot: RobotName, time: Int, side: F64 = 4.0) -> View {
  square_view(robot, start + time, side)
}

// The balls of one camera frame, along y = 2.
pub fn balls(robot: RobotName, time: Int, places: [F64] = [2.0]) -> List<Estimate> {
  List.filled_by(places.size, index => {
    history = History { listed: [sighting(robot, start + time, u32(index))] }
    Estimate(start + time, circle(places[index], 2.0, 0.04), history)
  })
}
