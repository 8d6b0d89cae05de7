import ./samples { sighting }
import ./tuning
import ./view { Corner }

// Parses an estimate at time 100, with these fields after the required ones.
fn parse_with(fields: Str) -> Estimate {
  required = `"time_ms":100,"x":1,"y":2,"covariance":{"xx":3,"xy":0.5,"yy":4}`
  parse_report(`{"estimates":[{` + required + fields + "}]}").estimates[0]
}

test "an estimate is read field for field" {
  fields = `,"sightings":[{"robot":"ada","time_ms":90,"index":3}],"unlisted_until_ms":80`
  expect parse_with(fields) == Estimate.of(
    100,
    Belief { x: 1.0, y: 2.0, covariance: Covariance { xx: 3.0, xy: 0.5, yy: 4.0 } },
    History { listed: [sighting("ada", 90, 3)], unlisted_until: 80 },
  )
}

test "a missing or empty history is unknown" {
  history = parse_with(each("", `,"sightings":null`, `,"sightings":[]`)).history
  expect history.unlisted_until == 100 and history.newest() == 100
}

test "a history that's impossible or misspelled is refused" {
  expect parse_with(
    each(
      `,"sightings":[{"robot":"ada","time_ms":101,"index":0}]`,
      `,"sightings":[{"robot":"ada","time_ms":-1,"index":0}]`,
      `,"sightings":[{"robot":"ada","time_ms":100}]`,
      `,"sightings":[{"robot":"","time_ms":100,"index":0}]`,
      `,"unlisted_until_ms":101`,
      `,"unlisted_until":50`,
    )
  ) fails BadRequest { .. }
}

fn parse_name(robot: Str) -> Text {
  parse_with(
    `,"sightings":[{"time_ms":90,"index":0,"robot":"` + robot + `"}]`
  ).history.listed[0].robot
}

test "a robot's name has no control characters" {
  expect parse_name(`Zo\u00eb 2`) == "Zoë 2"
  expect parse_name(each(`\u001f`, `\u007f`, `\u0085`, `\u009f`)) fails BadRequest { .. }
}

test "a track can be sent back as it is" {
  estimate = parse_with(each("", `,"sightings":[{"robot":"ada","time_ms":90,"index":3}]`))
  request = Request { estimates: [track_message(Track.start(1, estimate)).estimate] }
  expect parse_report(json.encode(request)).estimates == [estimate]
}

fn view_line(corners: [Text], robot: Str = "bo") -> Text {
  view = "\"robot\":\"{robot}\",\"time_ms\":100,\"corners\":[{corners.join(",")}]"
  `{"estimates":[],"view":{` + view + "}}"
}

fn corners(count: Size) -> List<Text> { List.filled(count, `{"x":10000,"y":-10000}`) }

test "a view is read field for field" {
  count = each(3, 32)
  expect parse_report(view_line(corners(count))).view == View {
    frame: Frame { time: 100, robot: "bo" },
    corners: List.filled(count, Corner { x: 10_000.0, y: -10_000.0 }),
  }
}

test "a view with a bad outline is refused" {
  expect parse_report(view_line(corners(each(0, 2, 33)))) fails BadRequest { .. }
  bad = each(`{"x":10001,"y":0}`, `{"x":0,"y":-1e999}`, `{"x":0}`, `{"x":0,"y":0,"z":0}`, "[0,0]")
  expect parse_report(view_line(corners(3) + [bad])) fails BadRequest { .. }
}

test "a view has to be one, and name a real frame" {
  good = view_line(corners(3))
  line = each(
    view_line(corners(3), each("?", "", `\u007f`, "a".repeat(65))),
    good.replace(":100,", each(":-1,", ":0.5,", `:100,"index":0,`)),
    good.replace(`"time_ms":100,`, ""),
    good.replace(`"estimates":[],`, ""),
    good.replace(`"estimates":[]`, good[1..good.size - 1]),
    `{"estimates":[],"view":null}`,
  )

  expect parse_report(line) fails BadRequest { .. }
}

// The generator can't make a whole outline, so it makes the corners.
data Triangle { robot: Viewer, time_ms: Time, corners: [Corner; 3] }
data Call { estimates: Estimates, view: Triangle? }

test "any request is refused or answered" (calls: List<Call>, now: Time) {
  var node = tracker.Node(tuning.defaults)
  for call in calls {
    view = call.view.map(each => ViewMessage {
      robot: each.robot,
      time_ms: each.time_ms,
      corners: each.corners[..],
    })

    request = Request { estimates: call.estimates, view }
    report = parse_report(json.encode(request)) catch _ { continue }
    answer = node.answer(report.estimates, now, report.view) catch _ { return }
    reply = json.decode<MapReply>(map_reply(answer))
    expect reply.outcomes.size == report.estimates.size
    expect (reply.view is none) == (request.view is none)
  }
}
