// These tests run the real main on a simulated network and clock.
import json
import tasks
import server/scenarios { checkpoint, move_clock, send_sigterm, wait, write_bytes }
import ./belief { Belief, Covariance }
import ./history { Frame, Sighting }
import ./samples { circle, ellipse, sighting, square_view }
import ./view { Corner, View }

fn with_server(options: [Text], scenario: fn()) {
  address: List<Text> = ["--listen", "127.0.0.1:8090"]
  scenarios.run(main, settings: address + options, scenario)
}

// The scenario gets a time 10 s before the node's.
fn with_decimals(decimals: Int?, scenario: fn(Int), drift: Str = "0") {
  var options: List<Text> = ["--drift", drift]
  if decimals is some(places) { options.append(["--decimals", "{places}"]) }
  with_server(options, () => scenario(node_time() - 10_000))
}

// Sends a report on the robot's own connection, and returns the reply.
fn send(robot: Str, estimates: [Text], view: Text? = none) -> Text {
  rest = view.map(given => ",\"view\":{given}") else ""
  write_bytes(robot, `{"estimates":[` + estimates.join(",") + "]{rest}}\n", 1s).bytes().utf8_lossy()
}

// Sends the balls of one camera frame, and returns the reply.
fn send_frame(robot: Str, time: Int, balls: [Belief]) -> Text {
  send(robot, List.filled_by(balls.size, index => {
    estimate_json(time, balls[index], [sighting(robot, time, u32(index))])
  }))
}

fn node_time() -> Int { json.parse(send("clock", [])).at("time_ms").int() }

fn estimate_json(time: Int, belief: Belief, sightings: [Sighting] = []) -> Text {
  json.object()
    .put("time_ms", time)
    .put("x", belief.x)
    .put("y", belief.y)
    .put("covariance", belief.covariance)
    .put("sightings", copy sightings)
    .finish()
}

fn view_json(view: View) -> Text {
  json.object()
    .put("robot", view.frame.robot)
    .put("time_ms", view.frame.time)
    .put("corners", view.corners)
    .finish()
}

// A ball at y = 0, to within half a meter.
fn ball_at(time: Int, x: F64, sightings: [Sighting] = []) -> Text {
  estimate_json(time, circle(x, 0.0, 0.25), sightings)
}

fn ellipse_at(time: Int, xx: F64, yy: F64, sightings: [Sighting] = []) -> Text {
  estimate_json(time, ellipse(2.0, 0.0, xx, yy, 0.0), sightings)
}

// A square around the origin.
fn view_at(robot: Str, time: Int, reach: Int = 4) -> Text {
  corners = [(-1, -1), (1, -1), (1, 1), (-1, 1)].map(((x, y)) => Corner {
    x: F64(x * reach),
    y: F64(y * reach),
  })

  view_json(View { frame: Frame { time, robot }, corners })
}

// Returns the first track without its history, moved along x by `shift`.
fn bare_copy(reply: Str, shift: F64 = 0.0) -> Text {
  estimate = json.parse(reply).at("tracks").item(0).at("estimate").tree()
  covariance = json.decode<Covariance>(estimate.at("covariance").json().text())
  belief = Belief { x: estimate.at("x").float() + shift, y: estimate.at("y").float(), covariance }
  estimate_json(estimate.at("time_ms").int(), belief)
}

// Returns the first track's variance along x.
fn variance(reply: Str) -> F64 {
  json.parse(reply).at("tracks").item(0).at("estimate").at("covariance").at("xx").float()
}

fn estimates_in(reply: Str) -> List<Text> {
  json.parse(reply).at("tracks").items().map(track => "{track.at("estimate").json().text()}")
}

fn actions(reply: Str) -> List<Text> {
  json.parse(reply).at("outcomes").items().map(outcome => outcome.at("action").text())
}

fn track_count(reply: Str) -> Int { json.parse(reply).at("tracks").items().count() }

// Returns each track's x, y, xx, xy and yy, just as the reply spells them.
fn numbers_in(reply: Str) -> List<Text> {
  reply.split_text(`"estimate":`).list()[1..].map(track => {
    ["x", "y", "xx", "xy", "yy"]
      .map(name => {
        rest = track.cut_text("\"{name}\":").1 else panic("a track has {name}")
        "{rest.cut(',').0.trim_suffix("}")}"
      })
      .join(" ")
  })
}

// **Sharing the map.**

test "robots share one map" with scenarios {
  with_server([], () => {
    now = node_time()
    expect send("ada", [ball_at(now, 1.0)]).contains(`"outcomes":[{"action":"started","track":1}]`)
    expect track_count(send("bo", [])) == 1
  })
}

test "the map that comes back through a friend is a repeat" with scenarios {
  with_server([], () => {
    now = node_time()
    long_history = List.filled_by(40, i => sighting("ada", now - i))
    first = send("ada", [ball_at(now, 1.0, long_history), ball_at(now, 9.0)])
    second = send("bo", estimates_in(first))
    expect actions(second) == ["repeat", "repeat"]
    expect track_count(second) == 2 and variance(second) > variance(first)
  })
}

test "a track without its history is a repeat, even after the track has changed" with scenarios {
  with_server(["--drift", "0"], () => {
    now = node_time()
    _ = send("ada", [ellipse_at(now, 0.01, 1.0, [sighting("ada", now)])])
    wait(10ms)
    kept = send("ada", [])
    for (xx, yy) in [(1.0, 0.01), (0.04, 0.001)] {
      expect actions(send("ada", [ellipse_at(now, xx, yy)])) == ["intersected"]
    }

    before = variance(send("ada", []))
    expect (before - 0.03857).abs() < 5e-6
    reply = send("bo", [bare_copy(kept)])
    expect reply.contains(`"outcomes":[{"action":"repeat","track":1}]`)
    expect variance(reply) == before
    expect actions(send("bo", [bare_copy(kept, shift: 0.01)])) == ["intersected"]
  })
}

test "the map ages steadily, even if the machine's date jumps" with scenarios {
  with_server([], () => {
    seen = node_time()
    _ = send("ada", [ball_at(seen, 1.0)])
    move_clock(each(-1h, 0s, 1h))
    wait(10s)
    reply = send("ada", [])
    age_ms = json.parse(reply).at("time_ms").int() - seen
    expect 10_000 <= age_ms < 11_000
    expect (variance(reply) - (0.25 + F64(age_ms) * 1e-5)).abs() < 1e-12
  })
}

test "the options set how fast the map ages" with scenarios {
  with_server(["--drift", "0", "--forget-after", "5s"], () => {
    _ = send("ada", [ball_at(node_time(), 1.0)])
    wait(4s)
    expect variance(send("ada", [])) == 0.25
    wait(1s)
    expect track_count(send("ada", [])) == 0
  })
}

test "the gate option sets how far is too far" with scenarios {
  (gate, action) = each(("2", "started"), ("3", "intersected"))
  with_server(["--gate", gate], () => {
    now = node_time()
    _ = send("ada", [ball_at(now, 1.0)])
    expect actions(send("bo", [ball_at(now, 3.0)])) == [action]
  })
}

test "a shutdown doesn't wait for an idle robot" with scenarios {
  with_server([], () => {
    _ = send("ada", [])
    since = checkpoint()
    send_sigterm()
    expect since.exit_codes() == [0]
    elapsed_ms = checkpoint().at - since.at
    expect elapsed_ms < 1000
  })
}

// **Robots that call at once.**

test "robots that report at once are each counted once, however many relay them" with scenarios {
  with_server(["--drift", "0"], () => {
    now = node_time()
    replies = simulate(only: [], () => tasks.map_index(4, i => {
      send("relay-{i}", [ball_at(now, 1.0, [sighting("robot-{i % 2}", now)])])
    }))

    expect replies.flat_map(actions).sorted() == ["fused", "repeat", "repeat", "started"]
    map = send("ada", [])
    expect track_count(map) == 1 and variance(map) == 0.125
  })
}

test "robots that send the map back at once, without its history, add nothing" with scenarios {
  with_server([], () => {
    _ = send("ada", [ball_at(node_time(), 1.0)])
    replies = simulate(only: [], () => tasks.map_index(3, i => {
      send("relay-{i}", [bare_copy(send("robot-{i}", []))])
    }))

    expect replies.flat_map(actions) == ["repeat", "repeat", "repeat"]
  })
}

test "views that arrive at once each count once, however many relay them" with scenarios {
  with_server(["--misses", "3"], () => {
    now = node_time()
    _ = send("ada", [ball_at(now - 100, 1.0)])
    replies = simulate(only: [], () => tasks.map_index(4, i => {
      send("relay-{i}", [], view_at("robot-{i % 2}", now, reach: 4 + i))
    }))

    expect replies.count(
      reply => reply.contains(`"view":{"action":"repeat","missed":[],"cleared":[]}`)
    ) == 2
    expect send("ada", []).contains(`{"id":1,"misses":2,`)
    expect send("ada", [], view_at("ada", now)).contains(`"missed":[1],"cleared":[1]},"tracks":[]`)
  })
}

// **Refusals.**

test "a report from the future is refused, and the connection stays open" with scenarios {
  with_server([], () => {
    now = node_time()
    reply = send("ada", [ball_at(now, 1.0), ball_at(now + 5000, 9.0)])
    expect reply.contains(`"error":"from_the_future"`)
    expect track_count(send("ada", [])) == 0
  })
}

test "a view doesn't count if it, or an estimate beside it, is from the future" with scenarios {
  with_server([], () => {
    now = node_time()
    expect not send("ada", [ball_at(now - 100, 1.0)]).contains("view")
    expect send("bo", [], view_at("bo", now + 60_000)).contains(`"error":"from_the_future"`)
    expect send("bo", [ball_at(now + 60_000, 1.0)], view_at("bo", now))
      .contains(`"error":"from_the_future"`)
    expect send("bo", [], view_at("bo", now))
      .contains(`"view":{"action":"counted","missed":[1],"cleared":[]}`)
  })
}

test "a report from the future blames its view if it can, and else an estimate" with scenarios {
  (view_ms, blamed) = each((100, "an estimate's time_ms"), (70_000, "the view's time_ms"))
  with_server(["--drift", "0"], () => {
    time = node_time() - 10_000
    ball = estimate_json(time + 70_000, circle(2.0, 2.0, 0.04), [sighting("ada", time + 70_000)])
    reply = json.parse(send("ada", [ball], view_json(square_view("bo", time + view_ms))))
    expect reply.at("error").text() == "from_the_future"
    expect reply.at("message").text().starts_with(blamed)
  })
}

test "a bad line is explained, changes nothing, and closes the connection" with scenarios {
  with_server([], () => {
    now = node_time()
    line = each("hello", `{}`, `{"estimates":[` + "{ball_at(now, 1.0)},{ball_at(now, 10_001.0)}]}")
    reply = write_bytes("ada", "{line}\n", 1s)
    expect json.parse(reply.bytes()).at("error").text() == "bad_request"
    expect reply.is_closed()
    expect track_count(send("bo", [])) == 0
  })
}

test "a report that doesn't fit in the map is refused whole" with scenarios {
  with_server([], () => {
    now = node_time()
    expect track_count(send("ada", List.filled_by(499, i => ball_at(now, F64(i) * 10.0)))) == 499
    expect send("bo", [ball_at(now, -10.0), ball_at(now, -20.0)])
      .contains(`"error":"too_many_tracks"`)
    expect track_count(send("bo", [])) == 499
    expect track_count(send("bo", [ball_at(now, -10.0)])) == 500
  })
}

// **Rounding.**

test "the decimals option rounds a position, and its covariance to twice the places"
    with scenarios {
  (decimals, shown) = each(
    (some(1), "1.2 -7.9 0.02 0 0.04"),
    (some(2), "1.23 -7.9 0.0124 -0.0045 0.04"),
    (some(4), "1.2346 -7.8951 0.012341 -0.004567 0.04"),
    (none, "1.23456 -7.8951 0.012341 -0.004567 0.04"),
  )

  with_decimals(decimals, time => {
    covariance = Covariance { xx: 0.012341, xy: -0.004567, yy: 0.04 }
    expect numbers_in(send_frame("ada", time, [Belief { x: 1.23456, y: -7.8951, covariance }]))
      == [shown]
  })
}

test "a half goes away from zero, and a zero has no minus sign" with scenarios {
  with_decimals(2, time => {
    places = [(1.005, -1.005), (0.125, -0.004), (9999.996, 2.994999)]
    expect numbers_in(send_frame("ada", time, places.map(((x, y)) => circle(x, y, 0.07))))
      == ["1.01 -1.01 0.07 0 0.07", "0.13 0 0.07 0 0.07", "10000 2.99 0.07 0 0.07"]
  })
}

test "a thin or small ellipse doesn't collapse, so it can be sent back" with scenarios {
  (decimals, thin_shown, small_shown) = each(
    (1, "1 1 0.02 0.01 0.02", "5 5 0.01 0 0.01"),
    (4, "1 1 0.0101 0.01 0.0101", "5 5 1e-8 0 1e-8"),
  )

  with_decimals(decimals, time => {
    thin = Belief { x: 1.0, y: 1.0, covariance: Covariance { xx: 0.0101, xy: 0.01, yy: 0.0101 } }
    reply = send_frame("ada", time, [thin, circle(5.0, 5.0, 1e-8)])
    expect numbers_in(reply) == [thin_shown, small_shown]
    expect actions(send("bo", estimates_in(reply))) == ["repeat", "repeat"]
  })
}

test "rounding doesn't build up as a track is fused" with scenarios {
  with_decimals(1, time => {
    for (robot, x, action, shown) in [
      ("ada", 2.04, "started", "2 2 0.04 0 0.04"),
      ("bo", 2.08, "fused", "2.1 2 0.02 0 0.02"),
      ("cy", 2.02, "fused", "2 2 0.02 0 0.02"),
    ] {
      reply = send_frame(robot, time, [circle(x, 2.0, 0.031)])
      expect actions(reply) == [action] and numbers_in(reply) == [shown]
    }
  })
}

test "rounding doesn't build up as a track ages, however many replies are fetched" with scenarios {
  with_decimals(1, time => {
    var reply = send_frame("ada", time, [circle(2.0, 2.0, 0.031)]), early = 0, late = 0
    loop {
      age_ms = json.parse(reply).at("time_ms").int() - time
      if age_ms > 11_800 { break }
      if age_ms <= 10_800 {
        expect numbers_in(reply) == ["2 2 0.14 0 0.14"]
        early += 1
      } else if age_ms >= 11_000 {
        expect numbers_in(reply) == ["2 2 0.15 0 0.15"]
        late += 1
      }

      wait(20ms)
      reply = send("ada", [])
    }

    expect early > 3 and late > 3
  }, drift: "0.1")
}

test "a view goes by a track's full position" with scenarios {
  with_decimals(1, time => {
    reply = send_frame("ada", time, [circle(3.64, 1.0, 0.04), circle(3.56, 3.0, 0.04)])
    expect numbers_in(reply) == ["3.6 1 0.04 0 0.04", "3.6 3 0.04 0 0.04"]
    expect send("bo", [], view_json(square_view("bo", time + 100))).contains(`"missed":[2]`)
  })
}

test "a rounded track that comes back without its history is a repeat" with scenarios {
  with_decimals(1, time => {
    reply = send_frame("ada", time, [circle(2.04, 0.0, 0.031)])
    wait(2s)
    expect send("bo", [bare_copy(reply)]).contains(`"outcomes":[{"action":"repeat","track":1}]`)
  }, drift: each("0", "0.1"))
}
