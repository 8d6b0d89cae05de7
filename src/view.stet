// Where a robot looked, and which balls it should have seen there.
import json { Json }
import ./belief { Belief, Coordinate }
import ./estimate { Estimate }
import ./history { Frame }
import ./tuning { Tuning }

// A ball that's fewer standard deviations than this from an edge may have been out of sight.
const margin = 2.0

pub data Corner is Json { x: Coordinate, y: Coordinate }
pub type Outline = List<Corner> where 3 <= it.size <= 32

// The ground that one camera frame showed.
pub data View { frame: Frame, corners: Outline }

// Whether the frame should have shown this ball, and nobody has seen it since.
pub fn View.misses(self, ball: Estimate, tuning: Tuning) -> Bool {
  claim if result {
    every sighting in ball.history.listed { sighting.time < @frame.time }
  }

  ball.history.newest() < @frame.time
    and @surrounds(ball.belief_at(max(ball.time, @frame.time), tuning))
}

// Whether the position is inside by the even-odd rule, and clear of every edge.
fn View.surrounds(self, ball: Belief) -> Bool {
  var is_inside = false
  for at, from in @corners {
    to = @corners[(at + 1) % @corners.size]
    if gap_to_edge(ball, from, to).squared_deviations() < margin * margin { return false }
    if passes_right_of(ball, from, to) { is_inside = not is_inside }
  }

  is_inside
}

// A corner that's level with the ball counts as below it, so that its two edges cross only once.
fn passes_right_of(ball: Belief, from: Corner, to: Corner) -> Bool {
  (from.y > ball.y) != (to.y > ball.y)
    and ball.x < from.x + (ball.y - from.y) / (to.y - from.y) * (to.x - from.x)
}

// The gap from the ball to the point of the edge that's the fewest standard deviations away.
fn gap_to_edge(ball: Belief, from: Corner, to: Corner) -> Belief {
  covariance = ball.covariance
  start = (from.x - ball.x, from.y - ball.y)
  edge = (to.x - from.x, to.y - from.y)
  (along, whole) = (-covariance.dot(start, edge), covariance.dot(edge, edge))
  share = if along <= 0.0 { 0.0 } else if along >= whole { 1.0 } else { along / whole }
  Belief { x: start.0 + share * edge.0, y: start.1 + share * edge.1, covariance }
}
