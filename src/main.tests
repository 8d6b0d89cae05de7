// These tests run the real main on a simulated network and clock.
import json
import server/scenarios { checkpoint, send_sigterm, write_bytes }

fn with_server(scenario: fn()) {
  scenarios.run(main, settings: ["--listen", "127.0.0.1:8090"], scenario)
}

// Sends a report on the robot's own connection, and returns the reply.
fn send(robot: Str, estimates: [Text]) -> Text {
  write_bytes(robot, `{"estimates":[` + estimates.join(",") + "]}\n", 1s).bytes().utf8_lossy()
}

fn ball_at(x: F64) -> Text {
  `{"x":` + "{x}" + `,"y":0,"covariance":{"xx":0.25,"xy":0,"yy":0.25}}`
}

fn track_count(reply: Str) -> Int { json.parse(reply).at("tracks").items().count() }

test "robots share one map" with scenarios {
  with_server(() => {
    expect send("ada", [ball_at(1.0)]).contains(`"outcomes":[{"action":"started","track":1}]`)
    expect track_count(send("bo", [])) == 1
  })
}

test "a bad line is explained, changes nothing, and closes the connection" with scenarios {
  with_server(() => {
    line = each("hello", `{}`, `{"estimates":[` + "{ball_at(1.0)},{ball_at(10_001.0)}]}")
    reply = write_bytes("ada", "{line}\n", 1s)
    expect json.parse(reply.bytes()).at("error").text() == "bad_request"
    expect reply.is_closed()
    expect track_count(send("bo", [])) == 0
  })
}

test "a report that doesn't fit in the map is refused whole" with scenarios {
  with_server(() => {
    expect track_count(send("ada", List.filled_by(499, i => ball_at(F64(i) * 10.0)))) == 499
    expect send("bo", [ball_at(-10.0), ball_at(-20.0)]).contains(`"error":"too_many_tracks"`)
    expect track_count(send("bo", [])) == 499
    expect track_count(send("bo", [ball_at(-10.0)])) == 500
  })
}

test "a shutdown doesn't wait for an idle robot" with scenarios {
  with_server(() => {
    _ = send("ada", [])
    since = checkpoint()
    send_sigterm()
    expect since.exit_codes() == [0]
    elapsed_ms = checkpoint().at - since.at
    expect elapsed_ms < 1000
  })
}
