// A node as robots see it, for tests that follow a practice. Unless a test sets `now`, the reports
// arrive 10 s after time 0.
import ./belief { Belief }
import ./estimate { Estimate }
import ./history { RobotName }
import ./node_clock { Time }
import ./samples { is_close, seen, sighting, square_view, without_history }
import ./track { Track }
import ./tracker { Action, Limits, Node, Outcome }
import ./tuning { Drift, Tuning }
import ./view { View }

// `outcomes` and `map` are the last reply's.
pub data Field { node: Node, now: Time, outcomes: List<Outcome> = [], map: List<Track> = [] }

pub fn Field.new(
  tuning: Tuning = Tuning {},
  limits: Limits = Limits {},
  drift: Drift = 0.0,
  now: Time = 10_000,
) -> Field {
  Field { node: Node(Tuning { ..tuning, drift }, limits), now }
}

// Returns the outcomes in the form "fused 1, repeat, counted, missed [2]".
pub fn Field.send(edit self, report: [Estimate], view: View? = none) -> Text {
  reply = @node.answer(report, @now, view)
  var parts = reply.outcomes.map(each => each.action.name + (each.track.map(id => " {id}") else ""))
  if reply.view is some(looked) {
    parts.push("{looked.action.name}")
    if not looked.missed.is_empty() { parts.push("missed {looked.missed}") }
    if not looked.cleared.is_empty() { parts.push("cleared {looked.cleared}") }
  }

  @outcomes = reply.outcomes
  @map = reply.map
  parts.join(", ")
}

// Sets the clock first.
pub fn Field.send_at(edit self, now: Time, report: [Estimate]) -> Text {
  @now = now
  @send(report)
}

// Fetches the map, as a simple robot that keeps no histories does.
pub fn Field.fetch_bare(edit self, now: Time) -> List<Estimate> {
  _ = @send_at(now, [])
  @map.map(track => without_history(track.estimate))
}

pub fn Field.look(edit self, robot: RobotName, time: Time) -> Text {
  @send([], square_view(robot, time))
}

pub fn Field.actions(self) -> List<Action> { @outcomes.map(outcome => outcome.action) }
pub fn Field.misses(self) -> List<Int> { @map.map(track => track.misses.size) }
pub fn Field.beliefs(self) -> List<Belief> { @map.map(track => track.estimate.belief) }
pub fn Field.places(self) -> List<F64> { @beliefs().map(belief => belief.x) }

pub fn Field.shows(self, beliefs: [Belief]) -> Bool {
  @map.size == beliefs.size
    and every at in 0..beliefs.size { is_close(@map[at].estimate.belief, beliefs[at]) }
}

// The balls of one camera frame.
pub fn balls(robot: RobotName, time: Time, places: [F64] = [2.0]) -> List<Estimate> {
  List.filled_by(places.size, index => seen([sighting(robot, time, u32(index))], places[index]))
}
