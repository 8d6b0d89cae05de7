// Robots that follow each ball with a filter of their own, and pass its history on. Ada first sees
// one ball and Bo the other, and the node fairly fuses those.
import ./estimate { Estimate }
import ./field { Field, start, view_by }
import ./history { History, RobotName, Sighting }
import ./samples { circle, sighting }

type Robot { name: RobotName, balls: List<Estimate?> = [none, none] }

// Takes a frame with the exact x of each ball that it shows, and returns all the robot's estimates.
fn Robot.see(edit self, time: Int, places: [F64?]) -> List<Estimate> {
  var index: u32 = 0
  for ball, place in places {
    x = place else continue
    var variance = 0.04, listed: List<Sighting> = [sighting(@name, start + time, index)]
    if @balls[ball] is some(earlier) {
      variance = 1.0 / (1.0 / (earlier.belief.covariance.xx + 0.001) + 25.0)
      listed = earlier.history.listed + listed
    }

    @balls[ball] = Estimate(start + time, circle(x, 2.0, variance), History { listed })
    index += 1
  }

  @balls.filter_map(estimate => estimate)
}

// Whether the map has just these balls, each to within 1 cm.
fn Field.shows(self, places: [F64]) -> Bool {
  shown = @beliefs().sorted_by(belief => belief.x)
  shown.size == places.size
    and every at in 0..places.size { (shown[at].x - places[at]).hypot(shown[at].y - 2.0) <= 0.01 }
}

test "two balls that were fused once are told apart when both robots list both" {
  var field = Field(drift: 0.1), ada = Robot { name: "ada" }, bo = Robot { name: "bo" }
  expect field.send(ada.see(0, [2.0, none])) == "started 1"
  expect field.send(bo.see(0, [none, 2.5])) == "fused 1"
  expect field.send(ada.see(100, [2.0, 2.5])) == "intersected 1, started 2"

  // If Bo misses his first ball this time, he lists it as a repeat.
  _ = field.send(bo.see(100, [2.0, each(some(2.5), none)]))
  expect field.shows([2.0, 2.5])
}

// Ada and Bo report 50 frames each, in turn. Returns the field after each report.
fn practice(second: F64, bo_lag: Int) -> List<Field> {
  var field = Field(drift: 0.1), fields = List<Field>()
  var robots = [Robot { name: "ada" }, Robot { name: "bo" }]
  for frame in 0..50 {
    for turn in 0..2 {
      time = 100 * frame + turn * bo_lag
      var places: List<F64?> = [2.0, second]
      if frame == 0 { places[1 - turn] = none }
      _ = field.send(robots[turn].see(time, places), view_by(robots[turn].name, time))
      fields.push(field)
    }
  }

  fields
}

test "each of them then keeps its track" {
  fields = practice(2.5, bo_lag: each(0, 10))
  for field in fields[3..] {
    expect field.shows([2.0, 2.5])
    expect field.map.sorted_by(track => track.estimate.belief.x).map(track => track.id) == [1, 2]
  }
}

test "nor do they get more tracks, if they're further apart" {
  fields = practice(2.8, bo_lag: each(0, 10))
  for field in fields[2..] { expect field.map.size == 2 }
  expect fields[99].shows([2.0, 2.8])
}
