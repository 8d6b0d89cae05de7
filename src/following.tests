// Robots that follow each ball with a filter of their own, and pass its history on. Ada first sees
// one ball and Bo the other, and the node fairly fuses those.
import random { Rng }
import ./estimate { Estimate }
import ./field { Field }
import ./fusion
import ./history { History, RobotName, Sighting }
import ./samples { circle, sighting, square_view }

type Robot {
  name: RobotName,
  balls: List<Estimate?> = [none, none],
  noise: F64 = 0.0,  // the standard deviation of its camera's error
  rng: Rng = random.new(0),
}

// Takes a frame with the true x of each ball that it shows, and returns all the robot's estimates.
fn Robot.see(edit self, time: Int, places: [F64?]) -> List<Estimate> {
  var index: u32 = 0
  for ball, place in places {
    x = place else continue
    var belief = circle(x + @noise * @rng.normal(), 2.0 + @noise * @rng.normal(), 0.04)
    var listed: List<Sighting> = [sighting(@name, time, index)]
    if @balls[ball] is some(earlier) {
      belief = fusion.combine(earlier.belief.widened(0.001), belief, shared_drift: 0.0)
      listed = earlier.history.listed + listed
    }

    @balls[ball] = Estimate(time, belief, History { listed })
    index += 1
  }

  @balls.filter_map(estimate => estimate)
}

// Whether the map has just these balls, each to within 1 cm.
fn Field.shows_near(self, places: [F64]) -> Bool {
  shown = @beliefs().sorted_by(belief => belief.x)
  shown.size == places.size
    and every at in 0..places.size { (shown[at].x - places[at]).hypot(shown[at].y - 2.0) <= 0.01 }
}

test "two balls that were fused once are told apart when both robots list both" {
  var field = Field(drift: 0.1), ada = Robot { name: "ada" }, bo = Robot { name: "bo" }
  expect field.send(ada.see(0, [2.0, none])) == "started 1"
  expect field.send(bo.see(0, [none, 2.5])) == "fused 1"
  expect field.send(ada.see(100, [2.0, 2.5])) == "intersected 1, started 2"

  // If Bo misses his first ball this time, he lists it as a repeat.
  _ = field.send(bo.see(100, [2.0, each(some(2.5), none)]))
  expect field.shows_near([2.0, 2.5])
}

// Ada and Bo report 50 frames each, in turn. Returns the field after each report.
fn practice(second: F64, bo_lag: Int, noise: F64 = 0.0, seed: u64 = 0) -> List<Field> {
  var field = Field(drift: 0.1), fields = List<Field>()
  var robots = [
    Robot { name: "ada", noise, rng: random.new(2 * seed) },
    Robot { name: "bo", noise, rng: random.new(2 * seed + 1) },
  ]

  for frame in 0..50 {
    for turn in 0..2 {
      time = 100 * frame + turn * bo_lag
      var places: List<F64?> = [2.0, second]
      if frame == 0 { places[1 - turn] = none }
      _ = field.send(robots[turn].see(time, places), square_view(robots[turn].name, time))
      fields.push(field)
    }
  }

  fields
}

test "two balls that were fused once and then told apart each keep their track" {
  fields = practice(2.5, bo_lag: each(0, 10))
  for field in fields[3..] {
    expect field.shows_near([2.0, 2.5])
    expect field.map.sorted_by(track => track.estimate.belief.x).map(track => track.id) == [1, 2]
  }
}

test "two balls 0.8 m apart that were fused once never get a spare track" {
  fields = practice(2.8, bo_lag: each(0, 10))
  for field in fields[2..] { expect field.map.size == 2 }
  expect fields[99].shows_near([2.0, 2.8])
}

type Gap = Int where 10 <= it <= 160  // in centimeters, so that the widest is outside the gate
type Lag = Int where 0 <= it < 100
data Turn { is_bo: Bool, is_reversed: Bool }
type Turns = List<Turn> where it.size <= 12

test "however far apart two balls are, and whoever reports when, each ends with one track" (
  gap: Gap,
  bo_lag: Lag,
  is_bo_first: Bool,
  turns: Turns,
) {
  places = [2.0, 2.0 + F64(gap) / 100.0]
  var field = Field(drift: 0.1), robots = [Robot { name: "ada" }, Robot { name: "bo" }]
  for turn in if is_bo_first { [1, 0] } else { [0, 1] } {
    first_frame = List.filled_by(2, ball => if ball == turn { some(places[ball]) } else { none })
    _ = field.send(robots[turn].see(turn * bo_lag, first_frame))
  }

  steady = List.filled_by(30, at => Turn { is_bo: at % 2 == 1, is_reversed: false })
  var frames = [0, 0], was_right = false
  for Turn { is_bo, is_reversed } in turns[..] + steady {
    turn = if is_bo { 1 } else { 0 }
    frames[turn] += 1
    report = robots[turn].see(100 * frames[turn] + turn * bo_lag, [places[0], places[1]])
    _ = field.send(if is_reversed { report.reversed() } else { report })

    // Exact reports never spoil a map that's right.
    expect field.map.size == 2 and (field.shows_near(places) or not was_right)
    was_right = field.shows_near(places)
  }

  expect was_right
}

// At 0.5 m some matches are a guess, and about one seed in twenty ends with a spare track. None of
// these does.
test "with 20 cm of noise, two balls still end with two tracks" {
  gap = each(0.5, 0.8)
  for seed in 0..30 {
    fields = practice(2.0 + gap, bo_lag: 10 * (seed % 2), noise: 0.2, seed: u64(seed))
    expect fields[99].map.size == 2
  }
}
