// Whole practices with known true positions, to see that the map is as sure as it should be.
import math { pi }
import random { Rng }
import ./belief { Belief }
import ./estimate { Estimate }
import ./history { History }
import ./node_clock { Time }
import ./samples { circle, ellipse, sighting, without_history }
import ./tracker { Tracker }
import ./tuning { Tuning }

const ball_count = 4
const step_ms = 50
const short_memory = Tuning { forget_after: 5s }

fn new_balls() -> List<Belief> {
  List.filled_by(ball_count, i => circle(F64(i) * 10.0, 0.0, 0.0))
}

fn roll(edit balls: List<Belief>, edit rng: Rng) {
  deviation = short_memory.drift * (F64(step_ms) / 1000.0).sqrt()
  for edit ball in balls {
    ball.x += deviation * rng.normal()
    ball.y += deviation * rng.normal()
  }
}

// A camera errs by 20 cm in range and 5 cm sideways.
fn camera_frame(balls: [Belief], robot: Int, now: Time, edit rng: Rng) -> List<Estimate> {
  var frame = List<Estimate>()
  for index, ball in balls {
    (angle, along, across) = (rng.float() * pi, 0.2 * rng.normal(), 0.05 * rng.normal())
    x = ball.x + along * angle.cos() - across * angle.sin()
    y = ball.y + along * angle.sin() + across * angle.cos()
    history = History { listed: [sighting("robot-{robot}", now, u32(index))] }
    frame.push(Estimate(now, ellipse(x, y, 0.04, 0.0025, angle), history))
  }

  frame
}

fn Tracker.estimates(self, now: Time) -> List<Estimate> {
  @map_at(now).map(track => track.estimate)
}

// The true errors, in the map's own squared standard deviations. If it's honest, they average 2.
fn Tracker.errors(self, balls: [Belief], now: Time) -> List<F64> {
  map = @estimates(now).sorted_by(estimate => estimate.belief.x)
  expect map.size == ball_count
  List.filled_by(ball_count, i => map[i].belief.minus(balls[i]).squared_deviations())
}

fn mean(numbers: [F64]) -> F64 { math.sum(numbers) / F64(numbers.size) }

test "with independent cameras, the map is neither too sure nor too timid" {
  max_delay_steps = each(0, 4, 40)
  var rng = random.new(1), balls = new_balls(), node = Tracker(short_memory), errors = List<F64>()
  var in_flight = List<(Int, List<Estimate>)>()
  for step in 0..1000 {
    now = step * step_ms
    roll(edit balls, edit rng)
    arrival = step + rng.below(max_delay_steps + 1)
    in_flight.push((arrival, camera_frame(balls, step % 3, now, edit rng)))
    for (due, frame) in in_flight {
      if due == step { _ = node.absorb(frame, now) }
    }

    if step >= max_delay_steps { errors.append(node.errors(balls, now)) }
  }

  expect 1.7 < mean(errors) < 2.2
}

test "three nodes that pass their maps around don't grow falsely confident" {
  keeps_history = each(true, false)
  var rng = random.new(2), balls = new_balls(), errors = List<F64>()
  var nodes = List.filled(3, Tracker(short_memory))
  for step in 0..600 {
    now = step * step_ms
    roll(edit balls, edit rng)
    for robot in 0..3 {
      if step == 0 or rng.chance(0.4) {
        _ = nodes[robot].absorb(camera_frame(balls, robot, now, edit rng), now)
      }
    }

    for _ in 0..3 {
      map = nodes[rng.below(3)].estimates(now)
      listener = rng.below(3)
      _ = nodes[listener].absorb(if keeps_history { map } else { map.map(without_history) }, now)
    }

    for node in nodes { errors.append(node.errors(balls, now)) }
  }

  expect 1.0 < mean(errors) < 2.2
}

// It runs for long enough that the early sightings are forgotten.
test "a node that also hears old reports and maps has exactly the map of one that doesn't" {
  var rng = random.new(3), balls = new_balls(), said = List<List<Estimate>>()
  var quiet = Tracker(short_memory), noisy = Tracker(short_memory)
  for step in 0..300 {
    now = step * step_ms
    roll(edit balls, edit rng)
    frame = camera_frame(balls, step % 3, now, edit rng)
    report = if rng.chance(0.2) { frame.map(without_history) } else { frame }
    expect noisy.absorb(report, now) == quiet.absorb(report, now)
    said.append([report, noisy.estimates(now)])
    for again in rng.sample(said, 2) { _ = noisy.absorb(again, now) }

    expect noisy.map_at(now) == quiet.map_at(now)
  }
}
