import ./samples { sighting }
import ./tuning

// Parses an estimate at time 100, with these fields after the required ones.
fn parse_with(fields: Str) -> Estimate {
  required = `"time_ms":100,"x":1,"y":2,"covariance":{"xx":3,"xy":0.5,"yy":4}`
  parse_report(`{"estimates":[{` + required + fields + "}]}")[0]
}

test "an estimate is read field for field" {
  fields = `,"sightings":[{"robot":"ada","time_ms":90,"index":3}],"unlisted_until_ms":80`
  expect parse_with(fields) == Estimate.of(
    100,
    Belief { x: 1.0, y: 2.0, covariance: Covariance { xx: 3.0, xy: 0.5, yy: 4.0 } },
    History { listed: [sighting("ada", 90, 3)], unlisted_until: 80 },
  )
}

test "a missing or empty history is unknown" {
  history = parse_with(each("", `,"sightings":null`, `,"sightings":[]`)).history
  expect history.unlisted_until == 100 and history.newest() == 100
}

test "a history that's impossible or misspelled is refused" {
  expect parse_with(
    each(
      `,"sightings":[{"robot":"ada","time_ms":101,"index":0}]`,
      `,"sightings":[{"robot":"ada","time_ms":-1,"index":0}]`,
      `,"sightings":[{"robot":"ada","time_ms":100}]`,
      `,"sightings":[{"robot":"","time_ms":100,"index":0}]`,
      `,"unlisted_until_ms":101`,
      `,"unlisted_until":50`,
    )
  ) fails BadRequest { .. }
}

fn parse_name(robot: Str) -> Text {
  parse_with(
    `,"sightings":[{"time_ms":90,"index":0,"robot":"` + robot + `"}]`
  ).history.listed[0].robot
}

test "a robot's name has no control characters" {
  expect parse_name(`Zo\u00eb 2`) == "Zoë 2"
  expect parse_name(each(`\u001f`, `\u007f`, `\u0085`, `\u009f`)) fails BadRequest { .. }
}

test "a track can be sent back as it is" {
  estimate = parse_with(each("", `,"sightings":[{"robot":"ada","time_ms":90,"index":3}]`))
  request = Request { estimates: [track_message(Track.start(1, estimate)).estimate] }
  expect parse_report(json.encode(request)) == [estimate]
}

test "any request is refused or answered" (requests: List<Request>, now: Time) {
  var node = tracker.Node(tuning.defaults)
  for request in requests {
    report = parse_report(json.encode(request)) catch _ { continue }
    answer = node.answer(report, now) catch _ { return }
    reply = json.decode<MapReply>(map_reply(answer))
    expect reply.outcomes.size == report.size
  }
}
