import ./belief { Belief, Covariance }
import ./drawn { Relayed }
import ./field { Field }
import ./history { History, Sighting }
import ./rounding { Decimals }
import ./samples {
  Choice, ada, circle, ellipse, is_close, seen, sighting, unknown, without_history,
}

test "an unseen ball grows uncertain where it is, and leaves the map after a minute" {
  var tracker = Tracker(Tuning {})
  _ = tracker.absorb([unknown(1000, 2.0)], 1000)
  expect is_close(tracker.map_at(11_000)[0].estimate.belief, circle(2.0, 2.0, 0.14))
  expect is_close(tracker.map_at(61_000)[0].estimate.belief, circle(2.0, 2.0, 0.64))
  expect tracker.map_at(61_001).is_empty()

  // Its id isn't used again.
  expect tracker.absorb([unknown(61_001, 2.0)], 61_001).outcomes
    == [Outcome { action: :started, track: 2 }]
  expect tracker.tracks.size == 1
}

test "a track that has grown too vague to be sent back leaves the map" {
  var tracker = Tracker(Tuning {})
  expect tracker.absorb([unknown(0, 2.0, 10_000.0)], 0).outcomes[0].action is :started
  expect tracker.map_at(1000).is_empty()
}

test "an estimate from long ago is ignored, and one from the future is refused" {
  var field = Field(drift: 0.1, now: 60_001)
  expect field.send([unknown(0, 2.0), unknown(1, 9.0)]) == "expired, started 1"
  expect field.send([unknown(each(60_002, (1 << 53) - 1), 2.0)]) fails :from_the_future
}

test "a repeat changes nothing, wherever it puts the ball and however sure it is" {
  var field = Field(drift: 0.1, now: 0)
  (a, b) = (sighting("ada", 0), sighting("bo", 0))
  _ = field.send([seen([a], 2.0), seen([b], 9.0)])
  before = field.map
  echo = seen(each([a][..], [b][..], [b, a, b][..]), each(2.0, 2.1, 50.0), each(0.04, 0.0001))
  _ = field.send([echo])
  expect field.actions() == [:repeat] and field.map == before
}

test "an exact copy is a repeat even without its history" {
  var field = Field(drift: 0.1, now: 0)
  _ = field.send([each(unknown(0, -0.0), seen([sighting("ada", 0)], 0.0))])
  expect field.send_at(500, [unknown(0, 0.0)]) == "repeat 1"
}

test "echoes of the map don't keep a ball alive, or bring it back" {
  var field = Field(drift: 0.1, now: 0)
  _ = field.send([each(unknown(0, 2.0), seen([sighting("ada", 0)], 2.0))])
  echo = field.map[0].estimate.aged(59_000, Tuning {})
  expect field.send_at(59_000, [echo]) == "repeat 1"
  expect field.send_at(70_000, [echo]) == "expired"
  expect field.map.is_empty() and field.node.tracker.heard.size() == 1
}

test "independent sightings are combined fully" {
  var field = Field(drift: 0.1, now: 0)
  _ = field.send([seen([sighting("ada", 0)], 2.0, 0.03)])
  expect field.send_at(1000, [seen([sighting("bo", 1000)], 2.2)]) == "fused 1"
  expect field.shows([circle(2.1, 2.0, 0.02)])
}

test "two sightings give the same map in either order, however late they arrive" {
  var field = Field(drift: 0.1, now: 11_000)
  both = [seen([sighting("ada", 0)], 2.0, 0.03), seen([sighting("bo", 1000)], 2.2)]
  (first, is_aged_by_robot) = (each(0, 1), each(false, true))
  for estimate in [both[first], both[1 - first]] {
    _ = field.send([if is_aged_by_robot { estimate.aged(11_000, Tuning {}) } else { estimate }])
  }

  expect field.shows([circle(2.1, 2.0, 0.12)])
}

test "histories that overlap or are unknown are intersected, in either order" {
  var field = Field(drift: 0.1, now: 10)
  (a, b) = (sighting("ada", 10), sighting("bo", 10))
  partly_known = Estimate(10, circle(2.2, 2.0, 0.04), History { listed: [b], unlisted_until: 10 })
  ours = seen([a, sighting("di", 10)], 2.0)
  both = [ours, each(seen([a, b], 2.2), unknown(10, 2.2), partly_known)]
  first = each(0, 1)
  _ = field.send([both[first]])
  expect field.send([both[1 - first]]) == "intersected 1"
  expect field.shows([circle(2.1, 2.0, 0.04)])

  // No unknown history can hold a sighting that was made after it.
  expect field.send_at(11, [seen([sighting("cy", 11)], 2.1)]) == "fused 1"
}

test "an intersection ages the older side first, whichever arrives first" {
  var field = Field(drift: 0.1, now: 1000)
  both = [unknown(0, 2.0, 0.03), unknown(1000, 2.2)]
  first = each(0, 1)
  _ = field.send([both[first]])
  expect field.send([both[1 - first]]) == "intersected 1"
  expect field.shows([circle(2.1, 2.0, 0.04)])
}

test "a track with a long history still tells late news from a repeat" {
  var field = Field(drift: 0.1)
  for time in 0..40 {
    _ = field.send_at(time, [seen([sighting("ada", time)], 2.0)])
  }

  expect field.send_at(40, [seen([sighting("ada", 3)], 2.0)]) == "repeat 1"
  expect field.send([seen([sighting("bo", 3)], 2.0)]) == "fused 1"
}

test "two balls in one report stay two, even in the same spot" {
  var field = Field(drift: 0.1, now: 0)
  if each(false, true) { _ = field.send([seen([sighting("bo", 0)], 2.1)]) }
  twins = each([seen([ada(0)], 2.0), seen([ada(1)], 2.0)], [unknown(0, 2.0), unknown(0, 2.0)])
  _ = field.send(twins)
  expect field.outcomes.filter_map(outcome => outcome.track).sorted() == [1, 2]
}

test "a new ball beside an echo isn't merged into the echo's track" {
  var field = Field(drift: 0.1, now: 0)
  _ = field.send([seen([sighting("ada", 0)], 2.0)])
  report = [seen([sighting("bo", 0)], 2.0), seen([sighting("ada", 0)], 2.3)]
  expect field.send(report) == "started 2, repeat 1"
}

test "a far estimate starts a track and moves no other" {
  var field = Field(Tuning { gate: 3.0 }, drift: 0.1, now: 0)
  _ = field.send([seen([sighting("ada", 0)], 2.0, 0.5)])
  expect field.send([seen([sighting("bo", 0)], 5.01, 0.5)]) == "started 2"
  expect field.shows([circle(2.0, 2.0, 0.5), circle(5.01, 2.0, 0.5)])
}

test "a far estimate is just as far when it arrives late" {
  var field = Field(drift: 0.1, now: 0)
  (now, x) = each((0, 2.5), (1000, 2.5), (30_000, 5.0))
  _ = field.send([seen([sighting("ada", 0)], 2.0, 0.0025)])
  _ = field.send_at(now, [])
  before = field.map[0]
  expect field.send([seen([sighting("bo", 0)], x, 0.0025)]) == "started 2"
  expect field.map[0] == before
}

test "a frame doesn't pile up tracks that have left the map" {
  var field = Field(limits: Limits { tracks: 2 }, drift: 0.1)
  for now in 0..10 {
    // It's too vague for the map a millisecond later.
    vague = Estimate(now, circle(2.0, 2.0, 10_000.0), History { listed: [ada(u32(now))] })
    expect field.send_at(now, [vague]) == "started {now + 1}"
  }

  expect field.node.tracker.heard.tracks_of_other_balls([ada(10)]).size <= 2
}

test "news prefers a track to a likelier one only if it names all that the track lists" {
  var field = Field(now: 0)
  _ = field.send([seen([ada(0)], 2.0), seen([sighting("bo", 0)], 2.5)])
  is_mixed = each(false, true)
  if is_mixed {
    expect field.send([seen([sighting("cy", 0)], 2.0)]) == "fused 1"
  }

  expect field.send_at(1, [seen([ada(0), sighting("ada", 1)], 2.5)])
    == if is_mixed { "intersected 2" } else { "intersected 1" }
}

test "a repeat keeps a likelier ball out of a track that others have gone into" {
  var field = Field(now: 0)
  _ = field.send([seen([ada(0)], 2.0), seen([ada(1)], 3.2)])
  expect field.send([seen([sighting("bo", 0)], 2.1)]) == "fused 1"
  report = [seen([ada(0)], 2.0), seen([sighting("cy", 0)], 2.0, 0.0001)]
  expect field.send(report) == "repeat 1, started 3"
}

test "an estimate prefers the track that its made-up name went to" {
  var field = Field(now: 0)
  bare = unknown(0, 2.0)
  _ = field.send([bare, unknown(0, 2.5)])
  history = bare.history.merged(History { listed: [ada(0)] })
  expect field.send([Estimate(0, circle(2.4, 2.0, 0.04), history)]) == "intersected 1"
}

test "however tracks come and go, a frame lists no more of them than the map has held" (
  steps: List<(Relayed, Bool)>,
) {
  var tracker = Tracker(Tuning {}), most_tracks = 0
  for at, (relayed, is_vague) in steps {
    (now, sent) = (at + 1, relayed.estimate())
    belief = if is_vague { circle(sent.belief.x, 2.0, 10_000.0) } else { sent.belief }
    _ = tracker.absorb([Estimate(now, belief, sent.history)], now)
    most_tracks = max(most_tracks, tracker.tracks.size)
    for name in sent.history.listed {
      expect tracker.heard.tracks_of_other_balls([Sighting { ..name, index: 9 }]).size
        <= most_tracks
    }
  }
}

// Fetches the map, as a simple robot that keeps no histories does.
fn Field.fetch_bare(edit self, now: Time) -> List<Estimate> {
  _ = @send_at(now, [])
  @map.map(track => without_history(track.estimate))
}

test "the map, sent back without its history, doesn't keep a ball alive" {
  var field = Field(Tuning { forget_after: 1s }, drift: 0.1, now: 0)
  _ = field.send([seen([ada(0)], 2.0)])
  for now in [400, 800] {
    map = field.fetch_bare(now)
    expect field.send(map) == "repeat 1"
  }

  expect field.fetch_bare(1001).is_empty()
}

test "a late copy of the map doesn't bring a ball back" {
  var field = Field(Tuning { forget_after: 1s }, drift: 0.1, now: 0)
  _ = field.send([seen([ada(0)], 2.0)])
  map = field.fetch_bare(800)
  now = each(1700, 1800)
  expect field.send_at(now, map) == "repeat"
  expect field.map.is_empty()
  expect field.send_at(1801, map) == "expired"
}

test "a copy of the map that's restamped, rounded or has a new sighting is news" {
  var field = Field(now: 0)
  _ = field.send([seen([ada(0)], 2.001)])
  sent = field.fetch_bare(10)[0]
  _ = field.fetch_bare(20)
  restamped = without_history(sent.aged(15, Tuning { drift: 0.0 }))
  expect field.send([seen([sighting("bo", 10)], 2.001)]) == "fused 1"
  expect field.send([each(restamped, unknown(10, 2.0))]) == "intersected 1"
}

const one_decimal = Tuning { drift: 0.0, decimals: 1 }

test "a rounded reply is known by what it showed, and not by the numbers behind it" {
  var field = Field(one_decimal, now: 10)
  _ = field.send([seen([ada(0)], 2.04, 0.031)])
  expect field.send_at(20, [unknown(10, 2.0, 0.04)]) == "repeat 1"
  expect field.send([unknown(10, 2.04, 0.031)]) == "intersected 1"
}

test "a copy that's rounded out of the gate still keeps a new ball out of its track" {
  var field = Field(one_decimal, now: 10)
  thin = Belief { x: 2.049, y: -0.049, covariance: Covariance { xx: 0.89, xy: 0.55, yy: 0.34 } }
  original = Estimate(0, thin, History { listed: [ada(0)] })
  _ = field.send([original])
  shown = field.map[0].estimate
  expect not shown.is_near(original, one_decimal)

  other_ball = Estimate(10, Belief { ..thin, x: 2.05 }, History { listed: [sighting("bo", 10)] })
  expect field.send([other_ball, each(shown, without_history(shown))]) == "started 2, repeat 1"

  // With a new sighting it's news, which has to be within the gate.
  news = Estimate(10, shown.belief, History { listed: [ada(0), sighting("cy", 10)] })
  expect field.send([news]) == "started 3"
}

test "a rounded copy doesn't match a track that has moved away" {
  var field = Field(one_decimal, now: 0)
  _ = field.send([seen([ada(0)], 2.04)])
  map = field.fetch_bare(10)
  for step in 1..=10 {
    expect field.send([unknown(0, 2.0 + 0.3 * F64(step))]) == "intersected 1"
  }

  expect field.send(map) == "repeat"
}

test "of two tracks that are shown alike, a copy prefers the one that its history names" {
  var field = Field(one_decimal, now: 30)
  is_named = each(false, true)
  _ = field.send(List.filled_by(2, index => {
    long_history = List.filled_by(20, time => sighting("ada", time, u32(index)))
    ball = seen(long_history, [1.96, 2.03][index], 0.0001)
    if is_named { ball } else { without_history(ball) }
  }))

  map = field.map.map(track => track.estimate)
  expect map[0].belief == map[1].belief
  expect field.send([map[0]]) == "repeat 1"
  expect field.send(map.reversed()) == "repeat 2, repeat 1"

  // Two bare copies are the same estimate, so no rule says which gets which track.
  expect field.send(map.map(without_history)) is "repeat 1, repeat 2" | "repeat 2, repeat 1"
}

// These turn a track that was sure of x into one that's sure of y, so a copy of the old track would
// make it surer of x again.
fn Field.turn_track(edit self) {
  for (xx, yy) in [(1.0, 0.01), (0.04, 0.001)] {
    bare = Estimate(@now, ellipse(2.0, 2.0, xx, yy, 0.0), History { listed: [] })
    expect @send([bare]) == "intersected 1"
  }
}

test "a copy that has lost just part of its history is a repeat" {
  var field = Field(now: 30)
  long_history = History { listed: List.filled_by(20, time => sighting("ada", time)) }
  original = Estimate(20, ellipse(2.0, 2.0, 0.01, 1.0, 0.0), long_history)
  _ = field.send([original])
  shown = field.map[0].estimate
  field.turn_track()
  before = field.map

  source = each(original, shown)
  history = each(
    History { ..shown.history, listed: [] },
    History { ..shown.history, unlisted_until: source.time },
  )

  expect field.send([Estimate(source.time, source.belief, history)]) == "repeat 1"
  expect field.map == before
}

test "a sighting that comes first without its name, and then with it, only adds the name" {
  var field = Field(now: 0)
  named = Estimate(0, ellipse(2.0, 2.0, 0.01, 1.0, 0.0), History { listed: [ada(0)] })
  _ = field.send([without_history(named)])
  field.turn_track()

  before = field.map[0].estimate.belief
  expect field.send([without_history(named)]) == "repeat 1"
  expect field.send([named]) == "intersected 1"
  expect field.map[0].estimate.belief == before
  expect field.send([seen([ada(1)], 2.0)]) == "started 2"
}

test "nor does it make another track surer, if its name shows that it went to the wrong one" {
  var field = Field(now: 0)
  _ = field.send([seen([ada(0)], 2.0), seen([sighting("bo", 0)], 3.0)])
  expect field.send([unknown(0, 2.4)]) == "intersected 1"
  expect field.send([seen([ada(1)], 2.4)]) == "intersected 2"
  expect field.shows([circle(2.2, 2.0, 0.04), circle(3.0, 2.0, 0.04)])
}

test "a bare copy prefers its own track, and keeps a new ball beside it out" {
  var field = Field(now: 0)
  _ = field.send([seen([ada(0)], 2.0)])
  report = [seen([sighting("bo", 10)], 2.0, 0.001), field.fetch_bare(10)[0]]
  expect field.send(report) == "started 2, repeat 1"
}

test "fetching the map and sending it back bare doesn't fill the node's memory" {
  var field = Field(drift: 0.1, now: 0)
  _ = field.send([seen([ada(0)], 2.0)])
  size = field.node.tracker.heard.size()
  first = field.fetch_bare(1)
  for now in 1..3000 {
    map = field.fetch_bare(now)
    expect field.send(map) == "repeat 1"
  }

  expect field.node.tracker.heard.size() == size

  // A reply is kept for as long as a copy of it could count.
  expect field.send_at(60_001, first) == "repeat"
  expect field.send_at(70_000, first) == "expired"
  expect not field.node.tracker.has_shown(first[0])
}

data Look { place: Choice, angle: Choice, is_named: Bool, is_late: Bool }
data Echo { reply: u8, skipped: Choice, names_kept: Choice, marked_until: Choice }
type Step = look(Look) | wait(Choice) | echo(Echo)

fn Look.estimate(self, robot: Int, now: Time) -> Estimate {
  time = if @is_late { now - 600 } else { now }
  belief = ellipse([2.0, 2.2, 9.0][@place], 0.0, 0.04, 0.0025, F64(@angle))
  named = Estimate(time, belief, History { listed: [sighting("robot-{robot}", time)] })
  if @is_named { named } else { without_history(named) }
}

// It keeps none, one or all of the names, and drops, keeps or raises `unlisted_until`.
fn Echo.of(self, shown: Estimate) -> Estimate {
  history = shown.history
  untils: List<Time?> = [none, history.unlisted_until, some(shown.time)]
  Estimate(shown.time, shown.belief, History {
    listed: history.listed.last_items([0, 1, history.listed.size][@names_kept]),
    unlisted_until: untils[@marked_until],
  })
}

test "any earlier reply can come back, with any part of its history, and changes nothing" (
  steps: List<Step>,
  has_drift: Bool,
  decimals: Decimals?,
) {
  tuning = Tuning { drift: if has_drift { 0.1 } else { 0.0 }, forget_after: 1s, decimals }
  var quiet = Tracker(tuning), noisy = Tracker(tuning), now = 1000
  var replies: List<List<Estimate>> = [[]]
  for at, step in steps {
    match step {
      :look(look) => {
        report = [look.estimate(at, now)]
        expect noisy.absorb(report, now) == quiet.absorb(report, now)
      }
      :wait(choice) => {
        now += [1, 400, 600][choice]
        continue
      }
      :echo(echo) => {
        reply = replies[Int(echo.reply) % replies.size]
        tracks = reply[min(Int(echo.skipped), reply.size)..]
        report = tracks.map(shown => echo.of(shown))
        outcomes = noisy.absorb(report, now).outcomes
        expect outcomes.map(outcome => outcome.action) == report.map(estimate => {
          if now - estimate.history.newest() > 1000 { Action.expired } else { :repeat }
        })

        _ = quiet.absorb([], now)
      }
    }

    expect noisy.map_at(now) == quiet.map_at(now)
    expect noisy.heard.size() == quiet.heard.size()
    replies.push(noisy.map_at(now).map(track => track.estimate))
  }
}

data Glimpse { look: Look, step: Choice }
type Glimpses = List<Glimpse> where it.size <= 3

// No estimate is stamped with a prompt reply's time, so none is a copy of just one node's map.
test "the time that reports take to arrive changes no outcome and no ball" (
  reports: List<Glimpses>,
  delay_ms: u16,
) {
  tuning = Tuning { forget_after: 1h }
  var prompt = Tracker(tuning), delayed = Tracker(tuning)
  for at, glimpses in reports {
    now = 1000 + 100 * at
    report = List.filled_by(glimpses.size, i => {
      sent = glimpses[i].look.estimate(3 * at + i, now - 1)
      Estimate(sent.time, Belief { ..sent.belief, y: 0.5 * F64(glimpses[i].step) }, sent.history)
    })

    expect delayed.absorb(report, now + delay_ms) == prompt.absorb(report, now)
    expect delayed.map_at(now + delay_ms) == prompt.map_at(now + delay_ms)
  }
}

// No estimate is stamped with a reply's time, so none is a copy of just one node's map.
test "rounding the replies changes no outcome and no ball" (
  reports: List<(Glimpses, Bool)>,
  decimals: Decimals,
) {
  var full = Tracker(Tuning { misses: 2 }), short = Tracker(Tuning { misses: 2, decimals })
  for at, (glimpses, has_view) in reports {
    now = 1000 + 100 * at
    report = List.filled_by(glimpses.size, i => {
      sent = glimpses[i].look.estimate(3 * at + i, now - 1)
      Estimate(sent.time, Belief { ..sent.belief, y: 0.345 * F64(glimpses[i].step) }, sent.history)
    })

    view = if has_view { some(samples.square_view("ada", now)) } else { none }
    expect short.absorb(report, now, view) == full.absorb(report, now, view)
    expect short.tracks == full.tracks
    expect short.map_at(now) == full.map_at(now).map(track => {
      Estimate { time, belief, history } = track.estimate
      Track { ..track, estimate: Estimate(time, rounded(belief, decimals), history) }
    })
  }
}

// Some balls are reported, with their names or without. Then an earlier one comes with its name.
data Round { glimpses: Glimpses, named_again: u8 }

test "a sighting changes no ball when it comes again, whether or not it had its name before" (
  rounds: List<Round>,
) {
  var tracker = Tracker(Tuning { forget_after: 1h }), originals = List<Estimate>()
  for at, round in rounds {
    now = 1000 + 100 * at
    var report = List<Estimate>()
    for Glimpse { look, step } in round.glimpses {
      // No two cameras give exactly the same numbers.
      y = 0.1 * F64(step) + 1e-6 * F64(originals.size)
      named = Look { ..look, is_named: true }.estimate(originals.size, now)
      original = Estimate(named.time, Belief { ..named.belief, y }, named.history)
      report.push(if look.is_named { original } else { without_history(original) })
      originals.push(original)
    }

    _ = tracker.absorb(report, now)
    if originals.is_empty() { continue }
    before = tracker.map_at(now)
    _ = tracker.absorb([originals[Int(round.named_again) % originals.size]], now)
    after = tracker.map_at(now)
    for i, track in before { expect after[i].estimate.belief == track.estimate.belief }
  }
}
