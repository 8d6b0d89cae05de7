// The rules on misses and clearing, against a plain model. The balls are at three spots that are
// too far apart to be confused, and the model takes the node's word on which track at a spot is the
// likeliest.
import ./estimate { Estimate }
import ./history { History }
import ./samples { Choice, circle, sighting, square_view, without_history }
import ./tracker { Limits, Node, Outcome, ViewOutcome }
import ./tuning { Tuning }

type Age = u8 where it < 6  // in tenths of a second, so that the oldest has just expired

data Seen { spot: Choice, age: Age, is_named: Bool }
data Looked { is_bo: Bool, age: Age, last_spot: Choice }
type Content = news(Seen) | send_back(reply: u8, is_named: Bool) | nothing
data Step { content: Content, looked: Looked?, waits: Bool }

// `views` has the time of every counted view that showed its spot while it was on the map.
data Ball { id: Int, spot: Int, last_seen: Int, views: List<Int> = [] }

fn Ball.misses(self) -> List<Int> { @views.filter(time => time > @last_seen) }

data Model {
  limit: Int,
  next_id: Int = 1,
  map: List<Ball> = [],
  cleared: List<Ball> = [],
  frames: Set<(Bool, Int)> = Set(),
}

fn Model.hear(edit self, spot: Int, time: Int, outcome: Outcome) {
  on_map = @map.filter(ball => ball.spot == spot)
  gone = @cleared.last_items(2)
    .filter(ball => ball.spot == spot and ball.misses().all(miss => time < miss))
  id = outcome.track else panic("news gets a track")
  if on_map.is_empty() and gone.is_empty() {
    expect outcome.action is :started and id == @next_id
    @next_id += 1
    @map.push(Ball { id, spot, last_seen: time })
  } else if gone.any(ball => ball.id == id) {
    expect outcome.action is :gone
  } else {
    expect outcome.action is :fused | :intersected and on_map.any(ball => ball.id == id)
    for edit ball in @map {
      if ball.id == id { ball.last_seen = max(ball.last_seen, time) }
    }
  }
}

fn Model.look(edit self, looked: Looked, time: Int) -> ViewOutcome {
  if looked.age == 5 { return ViewOutcome { action: :expired } }
  if @frames.has((looked.is_bo, time)) { return ViewOutcome { action: :repeat } }
  @frames.add((looked.is_bo, time))
  var outcome = ViewOutcome { action: :counted }
  for edit ball in @map {
    count = ball.misses().size
    if ball.spot <= looked.last_spot { ball.views.push(time) }
    if ball.misses().size > count { outcome.missed.push(ball.id) }
    if ball.misses().size == @limit {
      outcome.cleared.push(ball.id)
      @cleared.push(ball)
    }
  }

  @map.retain(ball => not outcome.cleared.has(ball.id))
  outcome
}

fn Seen.estimate(self, robot: Int, time: Int) -> Estimate {
  // No two cameras give exactly the same numbers.
  belief = circle(2.0 + 5.0 * F64(@spot), 2.0 + 1e-6 * F64(robot), 0.04)
  named = Estimate(time, belief, History { listed: [sighting("robot-{robot}", time)] })
  if @is_named { named } else { without_history(named) }
}

fn ago(now: Int, age: Age) -> Int { now - 100 * Int(age) }

test "in any order of sightings, views and copies, the node agrees with the model" (
  steps: List<Step>,
  extra_misses: Choice,
) {
  var model = Model { limit: 1 + extra_misses }, now = 1000
  var node = Node(Tuning { misses: model.limit, forget_after: 400ms }, Limits { cleared: 2 })
  var replies: List<List<Estimate>> = [[]]
  for at, Step { content, looked, waits } in steps {
    if waits { now += 100 }
    report: List<Estimate> = match content {
      :news(seen) => [seen.estimate(at, ago(now, seen.age))]
      :send_back(reply, is_named) => replies[Int(reply) % replies.size].map(shown => if is_named {
        shown
      } else {
        without_history(shown)
      })
      :nothing => []
    }

    reply = node.answer(report, now, looked.map(view => {
      square_view(
        if view.is_bo { "bo" } else { "cy" },
        ago(now, view.age),
        4.0 + 5.0 * F64(view.last_spot),
      )
    }))

    // The model never hears the copies.
    model.map.retain(ball => now - ball.last_seen <= 400)
    if content is :news(seen) and seen.age < 5 {
      model.hear(seen.spot, ago(now, seen.age), reply.outcomes[0])
    } else {
      expect reply.outcomes.all(outcome => outcome.action is :repeat | :expired)
    }

    expect reply.view == looked.map(view => model.look(view, ago(now, view.age)))
    expect reply.map.map(track => (track.id, track.misses.size))
      == model.map.map(ball => (ball.id, ball.misses().size))
    replies.push(reply.map.map(track => track.estimate))
  }
}
