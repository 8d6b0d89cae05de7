// A refused report stops partway through the tracker. These tests see that it leaves no trace, on
// nodes that have very little room.
import ./samples { Choice, circle, seen, sighting, square_view, without_history }
import ./tracker { Limits }
import ./tuning { Tuning }

fn small_node() -> Node {
  Node(Tuning { forget_after: 1s }, Limits { tracks: 2, sightings: 6 })
}

fn shared_node() -> SharedState<Node> { shared_state.new(small_node(), Node.visit_tables) }

test "a refused report changes nothing, and the part that fits is still news" {
  clock = NodeClock.start()
  now = clock.now()
  (error, excess) = each(
    ("from_the_future", [seen([sighting("cy", now + 1)], 9.0)][..]),
    ("too_many_tracks", [seen([sighting("cy", now)], 9.0), seen([sighting("di", now)], 20.0)][..]),
    ("too_many_sightings", [seen([sighting("cy", now), sighting("di", now)], 9.0)][..]),
  )

  with Shared = shared_node() {
    _ = reply_to([seen([sighting("ada", now)], 2.0)], clock)
    map = reply_to([], clock)
    news = seen([sighting("bo", now)], 2.1)
    expect reply_to([news] + excess, clock).contains("\"error\":\"{error}\"")
    expect reply_to([], clock) == map

    // This takes the last of the room: three sightings, three estimates and two tracks.
    expect reply_to([news, seen([sighting("cy", now)], 9.0)], clock)
      .contains(`[{"action":"fused","track":1},{"action":"started","track":2}]`)
  }
}

test "a node that's full of sightings still gives its map, and has room once they expire" {
  clock = NodeClock.start()
  with Shared = shared_node() {
    _ = reply_to([seen(List.filled_by(5, i => sighting("robot-{i}", clock.now())), 2.0)], clock)
    _ = tasks.sleep(1s)
    report = [seen([sighting("ada", clock.now())], 9.0)]
    expect reply_to(report, clock).contains(`"error":"too_many_sightings"`)
    expect reply_to([], clock).contains(`"tracks":[{"id":1,`)
    _ = tasks.sleep(1ms)
    expect reply_to(report, clock).contains(`[{"action":"started","track":2}]`)
  }
}

test "late sightings free their room when they expire, though a newer one came first" {
  var node = small_node()
  _ = node.answer([seen([sighting("ada", 1000)], 2.0)], 1000)
  _ = node.answer([seen(List.filled_by(3, i => sighting("robot-{i}", 0)), 2.0)], 1000)
  expect node.answer([seen([sighting("bo", 1001)], 2.0)], 1001).outcomes[0].action is :fused
}

test "a robot that sends back each map, with its history, never fills the node" {
  var node = small_node()
  var reply = node.answer([seen([sighting("ada", 0)], 2.0)], 0)
  for now in 1..20 {
    reply = node.answer(reply.map.map(track => track.estimate), now)
    expect reply.outcomes[0].action is :repeat
  }

  expect node.answer([seen([sighting("bo", 20)], 2.0)], 20).outcomes[0].action is :fused
}

test "robots that race for the last room get it whole, or leave nothing behind" {
  clock = NodeClock.start()
  reports = List.filled_by(4, i => [
    seen([sighting("a{i}", clock.now()), sighting("b{i}", clock.now())], 2.0),
  ])
  with Shared = shared_node() {
    replies = simulate(only: [], () => tasks.map(reports, report => reply_to(report, clock)))
    expect replies.count(reply => reply.contains("too_many_sightings")) == 2
    map = reply_to([], clock)
    for i, reply in replies {
      expect map.contains("\"a{i}\"") != reply.contains("too_many_sightings")
    }
  }
}

test "a robot is told why it's turned away" {
  expect goodbye(:full) is some(full) and full.contains(`"error":"busy"`)
  expect goodbye(:too_long) is some(long) and long.contains(`"error":"bad_request"`)
  expect goodbye(:idle) is none
}

data Ball { is_bo: Bool, index: Choice, place: Choice, is_named: Bool }
type Balls = List<Ball> where it.size <= 3
data Call { balls: Balls, viewer: Choice?, waits: Bool }

fn Ball.estimate(self, clock: NodeClock) -> Estimate {
  robot = if @is_bo { "bo" } else { "ada" }
  named = seen([sighting(robot, clock.now(), @index)], [2.0, 2.2, 9.0][@place])
  if @is_named { named } else { without_history(named) }
}

test "a node that refuses reports replies exactly as one that was never sent them" (
  calls: List<Call>,
) {
  clock = NodeClock.start()
  var spared = small_node()
  with Shared = shared_node() {
    for call in calls {
      if call.waits { _ = tasks.sleep(600ms) }
      now = clock.now()
      report = call.balls.map(ball => ball.estimate(clock))
      view = call.viewer.map(robot => square_view("robot-{robot}", now))
      var trial = copy spared
      reply = trial.answer(report, now, view) catch refusal {
        expect reply_to(report, clock, view) == protocol.refusal_reply(refusal)
        continue
      }

      spared = trial
      expect reply_to(report, clock, view) == protocol.map_reply(reply)
    }
  }
}
