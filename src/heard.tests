import ./samples { sighting }

test "a forgotten sighting takes no room, and still counts as heard" {
  var heard = Heard()
  heard.add([sighting("ada", 4999), sighting("ada", 5000)], 7)
  heard.forget_before(5000)
  expect heard.size() == 1
  expect heard.has(sighting("ada", 4999)) and heard.has(sighting("ada", 5000))
  expect not heard.has(sighting("bo", 5000))
}

test "a sighting stays with the track that it first went to" {
  var heard = Heard()
  heard.add([sighting("ada", 1)], 7)
  heard.add([sighting("ada", 1)], 8)
  expect heard.track_of(sighting("ada", 1)) == 7
}

test "a frame is forgotten along with its sightings" {
  var heard = Heard()
  heard.add([sighting("ada", 4999), sighting("ada", 5000)], 7)
  heard.forget_before(5000)
  heard.add([sighting("ada", 4999, 1), sighting("ada", 5000, 1)], 8)
  expect heard.frames.size() == 1
  expect heard.tracks_of_other_balls([sighting("ada", 5000, 2)]) == Set.of([7, 8])
}

data Arrival { wait_ms: u8, age_ms: u8 }

test "only recent sightings take room, in whatever order they arrive" (arrivals: List<Arrival>) {
  var heard = Heard(), all = Set<Sighting>(), now = 1000
  for Arrival { wait_ms, age_ms } in arrivals {
    now += wait_ms
    heard.forget_before(now - 200)
    heard.add([sighting("ada", now - age_ms)], 7)
    all.add(sighting("ada", now - age_ms))

    recent = all.count(each => each.time >= now - 200)
    expect heard.size() == recent and heard.frames.size() == recent
  }
}
