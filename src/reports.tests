// How the estimates of one report affect each other's matches.
import ./estimate { Estimate }
import ./field { Field, start }
import ./history { History, RobotName, Sighting }
import ./samples { circle, sighting, without_history }

fn at(robot: RobotName, time: Int, index: u32 = 0) -> Sighting {
  sighting(robot, start + time, index)
}

// An estimate from exactly these sightings, as of the newest.
fn seen(sightings: [Sighting], x: F64, variance: F64 = 0.04) -> Estimate {
  history = History { listed: sightings }
  Estimate(history.newest(), circle(x, 2.0, variance), history)
}

fn Field.places(self) -> List<F64> { @beliefs().map(belief => belief.x) }

test "a copy of a track that shares a sighting with another keeps a second ball out" {
  var field = Field(drift: 0.1)
  expect field.send([seen([at("ada", 0)], 2.0, 0.01)]) == "started 1"
  expect field.send([seen([at("ada", 0), at("bo", 100)], 3.0, 0.01)]) == "started 2"
  shown = field.map[1].estimate
  (echo, other) = (each(shown, without_history(shown)), seen([at("cy", field.now)], 4.0, 0.01))
  if each(false, true) {
    expect field.send([other, echo]) == "started 3, repeat 2"
  } else {
    expect field.send([echo, other]) == "repeat 2, started 3"
  }

  expect field.places() == [2.0, 3.0, 4.0]
}
