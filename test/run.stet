// Tries the built node over real sockets, with many robots and the largest reports that it takes.
import exec
import json
import math
import net
import settings
import tasks
import server/listener

const max_line_size = 2 << 20

// This is the longest that a name can be in JSON.
const longest_name: Text = `\"`.repeat(64)

fn main() {
  expect_refused("--misses", ["0", "101"])
  expect_refused("--decimals", ["0", "5", "2.5", "-1", "two", ""])
  with_node(many_robots)
  with_node(largest_map)
  with_node(largest_map, ["--decimals", "1"])
  with_node(most_listings)
  with_node(most_cleared)
  with_node(most_sightings)
  with_node(all_expire_together)
}

fn with_node<E>(scenario: fn(net.Port) fails E, more: [Text] = []) {
  program = Env.get("PROGRAM") else panic("PROGRAM isn't set")
  port = settings.port("PORT") else panic("PORT isn't set")
  options = ["--listen", "127.0.0.1:{port}", "--drift", "0", "--forget-after", "1h"]
  :started(node) = exec.start(exec.any_program(program, options[..] + more), exec.Start {
    output: :pipe,
    error: :inherit,
  }) else panic("the node didn't start")

  if Exec.stream(node, :output)?.next() is none { panic("the node didn't start") }

  scenario(port)
  if exec.stop(node, :term, 10s) is not :exited(0) { panic("the node didn't stop cleanly") }
}

fn expect_refused(option: Str, values: [Str]) {
  program = Env.get("PROGRAM") else panic("PROGRAM isn't set")
  for value in values {
    command = exec.any_program(program, ["--listen", "127.0.0.1:0", option, value])
    if exec.run(command, timeout: 30s).status is not :exited(2) {
      panic("{option} {value} should be refused")
    }
  }
}

// A hundred robots relay fifty sightings of one ball.
fn many_robots(port: net.Port) {
  now = ask(port, report([])).at("time_ms").int()
  robots = List.filled_by(100, _ => net.connect("127.0.0.1", port))
  for i, robot in robots {
    robot.add("{report([estimate(now - i / 2, "ada", 0, 1)])}\n".bytes)
  }

  for robot in robots {
    if robot.next() is none { panic("a robot got no reply") }
  }

  track = ask(port, report([])).at("tracks").item(0).tree()
  variance = track.at("estimate").at("covariance").at("xx").float()
  if (variance - 1.0 / 50.0).abs() > 1e-12 { panic("each sighting should count once") }
}

// Every estimate is near every track, which is the most work for the matching.
fn largest_map(port: net.Port) {
  now = ask(port, report([])).at("time_ms").int()
  for round, action in ["started", "fused"] {
    line = report(List.filled_by(500, i => estimate(now - round, longest_name, i * 22, 22)))
    expect_all(ask(port, line.pad_end(max_line_size)), action)
  }

  // Every track has a ball of this frame, so one more has nowhere to go.
  expect_error(ask(port, report([estimate(now, longest_name, 500 * 22, 1)])), "too_many_tracks")

  map = ask(port, report([]))
  copies = report(map.at("tracks").items().map(track => "{track.at("estimate").json().text()}"))
  expect_all(ask(port, without_histories(map)), "repeat")
  expect_all(ask(port, copies), "repeat")
  expect_error(ask(port, copies.pad_end(max_line_size + 1)), "bad_request")
  expect_error(ask(port, report(List.filled(501, estimate(now, "ada", 0, 1)))), "bad_request")
}

// One ball is listed 500 times beside a full map, first as news and then as a repeat.
fn most_listings(port: net.Port) {
  now = ask(port, report([])).at("time_ms").int()
  expect_all(ask(port, full_frame(now - 1)), "started")
  line = report(List.filled(500, estimate(now, longest_name, 0, 22)))
  actions = ask(port, line).at("outcomes").items().map(outcome => outcome.at("action").text())
  if actions[0] != "fused" or actions[1..].any(action => action != "repeat") {
    panic("only the first listing should count")
  }

  expect_all(ask(port, line), "repeat")
}

// A full map is cleared, and late reports are matched among its tracks and a second full map's.
fn most_cleared(port: net.Port) {
  start = ask(port, report([])).at("time_ms").int() - 1000
  expect_all(ask(port, full_frame(start)), "started")
  clear_all(port, start + 100, 500)
  expect_all(ask(port, full_frame(start + 1)), "gone")

  // One more pushes out the first.
  _ = ask(port, report([estimate(start + 200, "ada", 0, 1)]))
  clear_all(port, start + 300, 1)
  reply = ask(port, full_frame(start + 2))
  ids = reply.at("outcomes").items().map(outcome => outcome.at("track").int())
  if ids.sorted() != List.filled_by(500, i => i + 2) { panic("the last 500 should be kept") }

  expect_all(ask(port, full_frame(start + 400)), "started")
  expect_all(ask(port, full_frame(start + 2)), "repeat")
  _ = ask(port, full_frame(start + 3)).at("time_ms").int()
}

fn full_frame(time: Int) -> Text {
  report(List.filled_by(500, i => estimate(time, longest_name, i * 22, 22)))
}

fn clear_all(port: net.Port, time: Int, count: Int) {
  for i in 1..=5 {
    cleared = ask(port, view_report(time + i)).at("view").at("cleared").items().count()
    if cleared != if i == 5 { count } else { 0 } { panic("view {i} cleared {cleared} tracks") }
  }
}

// It has the most corners, on a circle around the origin.
fn view_report(time: Int) -> Text {
  corners = List.filled_by(32, i => {
    angle = math.tau * F64(i) / 32.0
    "\{\"x\":{10_000.0 * angle.cos()},\"y\":{10_000.0 * angle.sin()}}"
  })

  view = "\"robot\":\"{longest_name}\",\"time_ms\":{time},\"corners\":[{corners.join(",")}]"
  `{"estimates":[],"view":{` + view + "}}"
}

// Each report takes 40,000 places, counting the estimate's fingerprint.
fn most_sightings(port: net.Port) {
  now = ask(port, report([])).at("time_ms").int()
  for i in 0..25 {
    _ = ask(port, report([estimate(now - i, "a", 0, 39_999)])).at("time_ms").int()
  }

  expect_error(ask(port, report([estimate(now, "b", 0, 1)])), "too_many_sightings")
  expect_error(ask(port, view_report(now)), "too_many_sightings")
  map = ask(port, report([]))
  if map.at("tracks").items().count() != 1 { panic("the map should still be there") }
  if ask(port, without_histories(map)).at("outcomes").item(0).at("action").text() != "repeat" {
    panic("a copy of the map should need no room")
  }
}

fn all_expire_together(port: net.Port) {
  almost_expired = ask(port, report([])).at("time_ms").int() - (1h - 3s).ms()
  for i in 0..25 {
    _ = ask(port, report([estimate(almost_expired - i, "a", 0, 39_999)]))
  }

  _ = tasks.sleep(3.1s)
  reply = ask(port, report([estimate(almost_expired + 60_000, "b", 0, 39_999)]))
  if reply.at("tracks").item(0).at("id").int() != 2 { panic("the node should start afresh") }
}

fn estimate(time: Int, robot: Str, first_index: Int, count: Size) -> Text {
  sightings = List.filled_by(count, i => {
    "\{\"robot\":\"{robot}\",\"time_ms\":{time},\"index\":{first_index + i}}"
  })

  belief = `"x":0,"y":0,"covariance":{"xx":1,"xy":0,"yy":1}`
  "\{\"time_ms\":{time},{belief},\"sightings\":[{sightings.join(",")}]}"
}

fn report(estimates: [Text]) -> Text { `{"estimates":[` + estimates.join(",") + "]}" }

fn without_histories(map: json.Tree) -> Text {
  report(map.at("tracks").items().map(track => {
    sent = track.at("estimate").tree()
    fields =
      ["time_ms", "x", "y", "covariance"].map(name => "\"{name}\":{sent.at(name).json().text()}")
    "\{{fields.join(",")}}"
  }))
}

fn ask(port: net.Port, line: Str) -> json.Tree {
  socket = net.connect("127.0.0.1", port)
  var connection = listener.wrap_outgoing(socket.id(), 30s)
  connection.send("{line}\n")
  json.decode<json.Tree>(connection.read_line(max_line_size))
}

fn expect_all(reply: json.Tree, action: Str) {
  count = reply.at("outcomes").items().filter(outcome => outcome.at("action").text() == action).size
  if count != 500 { panic("only {count} estimates were {action}") }
}

fn expect_error(reply: json.Tree, error: Str) {
  if reply.at("error").text() != error { panic("the error should be {error}") }
}
