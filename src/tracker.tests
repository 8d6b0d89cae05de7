import ./belief { Belief, Covariance }
import ./history { History, Sighting }
import ./rounding { Decimals }
import ./samples { Choice, circle, ellipse, is_close, seen, sighting, unknown, without_history }

fn Tracker.actions(edit self, report: [Estimate], now: Time) -> List<Action> {
  @absorb(report, now).outcomes.map(outcome => outcome.action)
}

test "an unseen ball grows uncertain where it is, and leaves the map after a minute" {
  var tracker = Tracker(Tuning {})
  _ = tracker.absorb([unknown(1000, 2.0)], 1000)
  expect is_close(tracker.map_at(11_000)[0].estimate.belief, circle(2.0, 2.0, 0.14))
  expect is_close(tracker.map_at(61_000)[0].estimate.belief, circle(2.0, 2.0, 0.64))
  expect tracker.map_at(61_001).is_empty()

  // Its id isn't used again.
  expect tracker.absorb([unknown(61_001, 2.0)], 61_001).outcomes
    == [Outcome { action: :started, track: 2 }]
  expect tracker.tracks.size == 1
}

test "a track that has grown too vague to be sent back leaves the map" {
  var tracker = Tracker(Tuning {})
  expect tracker.actions([unknown(0, 2.0, 10_000.0)], 0) == [:started]
  expect tracker.map_at(1000).is_empty()
}

test "an estimate from long ago is ignored, and one from the future is refused" {
  var tracker = Tracker(Tuning {})
  expect tracker.actions([unknown(0, 2.0), unknown(1, 9.0)], 60_001) == [:expired, :started]
  expect tracker.absorb([unknown(each(60_002, (1 << 53) - 1), 2.0)], 60_001) fails :from_the_future
}

test "a repeat changes nothing, wherever it puts the ball and however sure it is" {
  var tracker = Tracker(Tuning {})
  (a, b) = (sighting("ada", 0), sighting("bo", 0))
  _ = tracker.absorb([seen([a], 2.0), seen([b], 9.0)], 0)
  before = tracker.map_at(0)
  echo = seen(each([a][..], [b][..], [b, a, b][..]), each(2.0, 2.1, 50.0), each(0.04, 0.0001))
  expect tracker.actions([echo], 0) == [:repeat]
  expect tracker.map_at(0) == before
}

test "an exact copy is a repeat even without its history" {
  var tracker = Tracker(Tuning {})
  _ = tracker.absorb([each(unknown(0, -0.0), seen([sighting("ada", 0)], 0.0))], 0)
  expect tracker.actions([unknown(0, 0.0)], 500) == [:repeat]
}

test "echoes of the map don't keep a ball alive, or bring it back" {
  var tracker = Tracker(Tuning {})
  _ = tracker.absorb([each(unknown(0, 2.0), seen([sighting("ada", 0)], 2.0))], 0)
  echo = tracker.map_at(59_000)[0].estimate
  expect tracker.actions([echo], 59_000) == [:repeat]
  expect tracker.actions([echo], 70_000) == [:expired]
  expect tracker.map_at(70_000).is_empty() and tracker.heard.size() == 1
}

fn Tracker.shows(self, now: Time, beliefs: [Belief]) -> Bool {
  map = @map_at(now)
  map.size == beliefs.size
    and every at in 0..map.size { is_close(map[at].estimate.belief, beliefs[at]) }
}

test "independent sightings are combined fully" {
  var tracker = Tracker(Tuning {})
  _ = tracker.absorb([seen([sighting("ada", 0)], 2.0, 0.03)], 0)
  expect tracker.actions([seen([sighting("bo", 1000)], 2.2)], 1000) == [:fused]
  expect tracker.shows(1000, [circle(2.1, 2.0, 0.02)])
}

test "two sightings give the same map in either order, however late they arrive" {
  var tracker = Tracker(Tuning {})
  both = [seen([sighting("ada", 0)], 2.0, 0.03), seen([sighting("bo", 1000)], 2.2)]
  (first, is_aged_by_robot) = (each(0, 1), each(false, true))
  for estimate in [both[first], both[1 - first]] {
    _ = tracker.absorb(
      [if is_aged_by_robot { estimate.aged(11_000, Tuning {}) } else { estimate }],
      11_000,
    )
  }

  expect tracker.shows(11_000, [circle(2.1, 2.0, 0.12)])
}

test "histories that overlap or are unknown are intersected, in either order" {
  var tracker = Tracker(Tuning {})
  (a, b) = (sighting("ada", 10), sighting("bo", 10))
  partly_known = Estimate(10, circle(2.2, 2.0, 0.04), History { listed: [b], unlisted_until: 10 })
  ours = seen([a, sighting("di", 10)], 2.0)
  both = [ours, each(seen([a, b], 2.2), unknown(10, 2.2), partly_known)]
  first = each(0, 1)
  _ = tracker.absorb([both[first]], 10)
  expect tracker.actions([both[1 - first]], 10) == [:intersected]
  expect tracker.shows(10, [circle(2.1, 2.0, 0.04)])

  // No unknown history can hold a sighting that was made after it.
  expect tracker.actions([seen([sighting("cy", 11)], 2.1)], 11) == [:fused]
}

test "an intersection ages the older side first, whichever arrives first" {
  var tracker = Tracker(Tuning {})
  both = [unknown(0, 2.0, 0.03), unknown(1000, 2.2)]
  first = each(0, 1)
  _ = tracker.absorb([both[first]], 1000)
  expect tracker.actions([both[1 - first]], 1000) == [:intersected]
  expect tracker.shows(1000, [circle(2.1, 2.0, 0.04)])
}

test "a track with a long history still tells late news from a repeat" {
  var tracker = Tracker(Tuning {})
  for time in 0..40 {
    _ = tracker.absorb([seen([sighting("ada", time)], 2.0)], time)
  }

  expect tracker.actions([seen([sighting("ada", 3)], 2.0)], 40) == [:repeat]
  expect tracker.actions([seen([sighting("bo", 3)], 2.0)], 40) == [:fused]
}

test "two balls in one report stay two, even in the same spot" {
  var tracker = Tracker(Tuning {})
  if each(false, true) { _ = tracker.absorb([seen([sighting("bo", 0)], 2.1)], 0) }
  twins = each([seen([ada(0)], 2.0), seen([ada(1)], 2.0)], [unknown(0, 2.0), unknown(0, 2.0)])
  expect tracker.absorb(twins, 0).outcomes.filter_map(outcome => outcome.track).sorted() == [1, 2]
}

test "a new ball beside an echo isn't merged into the echo's track" {
  var tracker = Tracker(Tuning {})
  _ = tracker.absorb([seen([sighting("ada", 0)], 2.0)], 0)
  report = [seen([sighting("bo", 0)], 2.0), seen([sighting("ada", 0)], 2.3)]
  expect tracker.actions(report, 0) == [:started, :repeat]
}

test "a far estimate starts a track and moves no other" {
  var tracker = Tracker(Tuning { gate: 3.0 })
  _ = tracker.absorb([seen([sighting("ada", 0)], 2.0, 0.5)], 0)
  expect tracker.actions([seen([sighting("bo", 0)], 5.01, 0.5)], 0) == [:started]
  expect tracker.shows(0, [circle(2.0, 2.0, 0.5), circle(5.01, 2.0, 0.5)])
}

test "a far estimate is just as far when it arrives late" {
  var tracker = Tracker(Tuning {})
  (now, x) = each((0, 2.5), (1000, 2.5), (30_000, 5.0))
  _ = tracker.absorb([seen([sighting("ada", 0)], 2.0, 0.0025)], 0)
  before = tracker.map_at(now)[0]
  expect tracker.actions([seen([sighting("bo", 0)], x, 0.0025)], now) == [:started]
  expect tracker.map_at(now)[0] == before
}

const no_drift = Tuning { drift: 0.0 }

// A ball in Ada's frame at time 0.
fn ada(index: u32) -> Sighting { sighting("ada", 0, index) }

// Returns the outcomes in the form "fused 1, repeat".
fn Tracker.answer(edit self, report: [Estimate], now: Time) -> Text {
  @absorb(report, now).outcomes
    .map(outcome => outcome.action.name + (outcome.track.map(id => " {id}") else ""))
    .join(", ")
}

test "two balls of one frame stay two when they arrive apart" {
  var tracker = Tracker(no_drift)
  both = [seen([ada(0)], 2.0), seen([ada(1)], 3.0)]
  expect tracker.answer([both[0]], 0) == "started 1"
  expect tracker.answer([both[1]], 0) == "started 2"
  expect tracker.answer(both, 0) == "repeat 1, repeat 2"
  expect tracker.shows(0, [circle(2.0, 2.0, 0.04), circle(3.0, 2.0, 0.04)])
}

test "a frame's second ball is matched among the other tracks" {
  var tracker = Tracker(no_drift)
  _ = tracker.absorb([seen([sighting("bo", 0, 0)], 2.0), seen([sighting("bo", 0, 1)], 3.0)], 0)
  expect tracker.answer([seen([ada(0)], 2.0)], 0) == "fused 1"
  expect tracker.answer([seen([ada(1)], 2.2)], 0) == "fused 2"
  expect tracker.shows(0, [circle(2.0, 2.0, 0.02), circle(2.6, 2.0, 0.02)])
}

test "a track keeps out a frame's second ball, even if it no longer names the first" {
  var tracker = Tracker(no_drift)
  _ = tracker.absorb([seen([ada(0)], 2.0)], 0)
  for time in 1..=20 {
    expect tracker.answer([seen([sighting("bo", time)], 2.0)], time) == "fused 1"
  }

  expect not tracker.map_at(20)[0].estimate.history.listed.has(ada(0))
  now = each(20, 60_000)
  expect tracker.answer([seen([ada(1)], 2.2)], now) == "started 2"
  expect tracker.shows(now, [circle(2.0, 2.0, 0.04 / 21.0), circle(2.2, 2.0, 0.04)])
}

test "different frames and made-up names keep nothing apart" {
  var tracker = Tracker(no_drift)
  _ = tracker.absorb([seen([ada(0)], 2.0)], 0)
  expect tracker.answer([seen([sighting("ada", 1, 1)], 2.2)], 1) == "fused 1"
  expect tracker.answer([unknown(0, 20.0)], 1) == "started 2"
  expect tracker.answer([unknown(0, 20.2)], 1) == "intersected 2"
  expect tracker.shows(1, [circle(2.1, 2.0, 0.02), circle(20.1, 2.0, 0.04)])
}

test "an estimate that mixes two balls stays one, and a friend can build on it" {
  var tracker = Tracker(no_drift)
  expect tracker.answer([seen([ada(0), ada(1)], 2.5)], 0) == "started 1"
  expect tracker.answer([seen([ada(0), ada(1), sighting("bo", 0)], 2.5)], 0) == "intersected 1"
  expect tracker.answer([seen([ada(1), ada(2)], 2.5)], 0) == "started 2"
}

test "a friend who mixed two balls that are on the map starts no third" {
  var tracker = Tracker(no_drift)
  _ = tracker.absorb([seen([ada(0)], 2.0), seen([ada(1)], 3.0)], 0)
  expect tracker.answer([seen([ada(0), ada(1), sighting("bo", 0)], 2.9)], 0) == "intersected 2"
}

test "other news doesn't carry a known ball into the track of another from its frame" {
  var tracker = Tracker(no_drift)
  _ = tracker.absorb([seen([ada(0)], 2.0), seen([ada(1)], 9.0)], 0)
  expect tracker.answer([seen([ada(1), sighting("bo", 0)], 2.2)], 0) == "started 3"
}

test "a ball that went into two tracks keeps the rest of its frame out of both" {
  var tracker = Tracker(no_drift)
  _ = tracker.absorb([seen([ada(0)], 2.0)], 0)
  expect tracker.answer([seen([ada(0), sighting("bo", 0)], 9.0)], 0) == "started 2"
  expect tracker.answer([seen([ada(0), sighting("cy", 0)], 9.0)], 0) == "intersected 2"
  expect tracker.answer([seen([ada(1)], each(2.0, 9.0))], 0) == "started 3"
}

test "a frame doesn't pile up tracks that have left the map" {
  var tracker = Tracker(Tuning {}, Limits { tracks: 2 })
  for now in 0..10 {
    // It's too vague for the map a millisecond later.
    vague = Estimate(now, circle(2.0, 2.0, 10_000.0), History { listed: [ada(u32(now))] })
    expect tracker.actions([vague], now) == [:started]
  }

  expect tracker.heard.tracks_of_other_balls([ada(10)]).size <= 2
}

test "a repeat keeps nothing out of the track that it only matched" {
  var tracker = Tracker(no_drift)
  _ = tracker.absorb([seen([ada(0)], 2.0), seen([sighting("bo", 0)], 9.0)], 0)
  expect tracker.answer([seen([ada(0)], 9.0)], 0) == "repeat 2"
  expect tracker.answer([seen([ada(1)], 9.0)], 0) == "fused 2"
}

test "news prefers a track to a likelier one only if it names all that the track lists" {
  var tracker = Tracker(no_drift)
  _ = tracker.absorb([seen([ada(0)], 2.0), seen([sighting("bo", 0)], 2.5)], 0)
  is_mixed = each(false, true)
  if is_mixed {
    expect tracker.answer([seen([sighting("cy", 0)], 2.0)], 0) == "fused 1"
  }

  expect tracker.answer([seen([ada(0), sighting("ada", 1)], 2.5)], 1)
    == if is_mixed { "intersected 2" } else { "intersected 1" }
}

test "a repeat keeps a likelier ball out of a track that others have gone into" {
  var tracker = Tracker(no_drift)
  _ = tracker.absorb([seen([ada(0)], 2.0), seen([ada(1)], 3.2)], 0)
  expect tracker.answer([seen([sighting("bo", 0)], 2.1)], 0) == "fused 1"
  report = [seen([ada(0)], 2.0), seen([sighting("cy", 0)], 2.0, 0.0001)]
  expect tracker.answer(report, 0) == "repeat 1, started 3"
}

test "an estimate prefers the track that its made-up name went to" {
  var tracker = Tracker(no_drift)
  bare = unknown(0, 2.0)
  _ = tracker.absorb([bare, unknown(0, 2.5)], 0)
  history = bare.history.merged(History { listed: [ada(0)] })
  expect tracker.answer([Estimate(0, circle(2.4, 2.0, 0.04), history)], 0) == "intersected 1"
}

// A friend heard Ada's second ball both with its name and without, and has mixed nothing.
test "a made-up name doesn't carry a known ball into the track of another from its frame" {
  var tracker = Tracker(no_drift)
  _ = tracker.absorb([seen([ada(0)], 2.0)], 0)
  bare = unknown(0, 2.4)
  expect tracker.answer([bare], 0) == "intersected 1"
  expect tracker.answer([seen([ada(1)], 2.4)], 0) == "started 2"

  history = bare.history.merged(History { listed: [ada(1), sighting("bo", 0)] })
  expect tracker.answer([Estimate(0, circle(2.25, 2.0, 0.04), history)], 0) == "intersected 2"
}

test "nor does the made-up name of a repeat, which only matched that track" {
  var tracker = Tracker(no_drift)
  _ = tracker.absorb([seen([ada(0)], 2.0), seen([ada(1)], 9.0)], 0)
  stray = seen([ada(1)], 2.2)
  expect tracker.answer([stray], 0) == "repeat 1"

  history = without_history(stray).history.merged(History { listed: [ada(1), sighting("bo", 0)] })
  expect tracker.answer([Estimate(0, stray.belief, history)], 0) == "started 3"
}

// With so few names and places, estimates often share a frame, a sighting or a track.
data Name { is_bo: Bool, is_later: Bool, index: Choice }
data Relayed { first: Name, second: Name?, place: Choice }
type Report = List<Relayed> where 1 <= it.size <= 2

fn Name.sighting(self) -> Sighting {
  sighting(if @is_bo { "bo" } else { "ada" }, if @is_later { 1 } else { 0 }, @index)
}

fn Relayed.estimate(self) -> Estimate {
  names = [some(@first), @second].filter_map(name => name?.sighting())
  seen(names, [2.0, 2.2, 9.0][@place])
}

fn are_two_balls(a: Sighting, b: Sighting) -> Bool {
  a != b and a == Sighting { ..b, index: a.index }
}

test "however a frame's balls are relayed, the node is never the one to mix them" (
  reports: List<Report>,
) {
  var tracker = Tracker(no_drift), taken = Map<Int, List<Sighting>>()
  for relayed in reports {
    report = relayed.map(each => each.estimate())
    (map, before) = (tracker.map_at(1), copy taken)
    for at, outcome in tracker.absorb(report, 1).outcomes {
      if outcome.action is :repeat { continue }
      id = outcome.track else panic("news gets a track")
      names = report[at].history.listed
      edit held = taken.get_or_insert(id, [])

      // Only a friend can bring them together, by mixing a known ball with one from this track.
      for name in names {
        if held.any(other => are_two_balls(name, other)) {
          expect before.any((_, all) => all.has(name)) and names.any(each => held.has(each))
        }
      }

      held.extend(names)

      // Nothing else keeps a lone estimate from a track that it's near.
      if report.size > 1 or outcome.action is not :started { continue }
      for track in map {
        expect (track.estimate.belief.x - report[at].belief.x).abs() > 1.0
          or before[track.id].any(other => names.any(name => are_two_balls(name, other)))
      }
    }
  }
}

test "however tracks come and go, a frame lists no more of them than the map has held" (
  steps: List<(Relayed, Bool)>,
) {
  var tracker = Tracker(Tuning {}), most_tracks = 0
  for at, (relayed, is_vague) in steps {
    (now, sent) = (at + 1, relayed.estimate())
    belief = if is_vague { circle(sent.belief.x, 2.0, 10_000.0) } else { sent.belief }
    _ = tracker.absorb([Estimate(now, belief, sent.history)], now)
    most_tracks = max(most_tracks, tracker.tracks.size)
    for name in sent.history.listed {
      expect tracker.heard.tracks_of_other_balls([Sighting { ..name, index: 9 }]).size
        <= most_tracks
    }
  }
}

// Fetches the map, as a simple robot that keeps no histories does.
fn Tracker.fetch_bare(edit self, now: Time) -> List<Estimate> {
  _ = @absorb([], now)
  @map_at(now).map(track => without_history(track.estimate))
}

test "the map, sent back without its history, doesn't keep a ball alive" {
  var tracker = Tracker(Tuning { forget_after: 1s })
  _ = tracker.absorb([seen([ada(0)], 2.0)], 0)
  for now in [400, 800] {
    map = tracker.fetch_bare(now)
    expect tracker.answer(map, now) == "repeat 1"
  }

  expect tracker.fetch_bare(1001).is_empty()
}

test "a late copy of the map doesn't bring a ball back" {
  var tracker = Tracker(Tuning { forget_after: 1s })
  _ = tracker.absorb([seen([ada(0)], 2.0)], 0)
  map = tracker.fetch_bare(800)
  now = each(1700, 1800)
  expect tracker.answer(map, now) == "repeat"
  expect tracker.map_at(now).is_empty()
  expect tracker.answer(map, 1801) == "expired"
}

test "a copy of the map that's restamped, rounded or has a new sighting is news" {
  var tracker = Tracker(no_drift)
  _ = tracker.absorb([seen([ada(0)], 2.001)], 0)
  sent = tracker.fetch_bare(10)[0]
  _ = tracker.fetch_bare(20)
  restamped = without_history(sent.aged(15, no_drift))
  expect tracker.answer([seen([sighting("bo", 10)], 2.001)], 20) == "fused 1"
  expect tracker.answer([each(restamped, unknown(10, 2.0))], 20) == "intersected 1"
}

const one_decimal = Tuning { drift: 0.0, decimals: 1 }

test "a rounded reply is known by what it showed, and not by the numbers behind it" {
  var tracker = Tracker(one_decimal)
  _ = tracker.absorb([seen([ada(0)], 2.04, 0.031)], 10)
  expect tracker.answer([unknown(10, 2.0, 0.04)], 20) == "repeat 1"
  expect tracker.answer([unknown(10, 2.04, 0.031)], 20) == "intersected 1"
}

test "a copy that's rounded out of the gate still keeps a new ball out of its track" {
  var tracker = Tracker(one_decimal)
  thin = Belief { x: 2.049, y: -0.049, covariance: Covariance { xx: 0.89, xy: 0.55, yy: 0.34 } }
  original = Estimate(0, thin, History { listed: [ada(0)] })
  _ = tracker.absorb([original], 10)
  shown = tracker.map_at(10)[0].estimate
  expect not shown.is_near(original, one_decimal)

  other_ball = Estimate(10, Belief { ..thin, x: 2.05 }, History { listed: [sighting("bo", 10)] })
  expect tracker.answer([other_ball, each(shown, without_history(shown))], 10)
    == "started 2, repeat 1"

  // With a new sighting it's news, which has to be within the gate.
  news = Estimate(10, shown.belief, History { listed: [ada(0), sighting("cy", 10)] })
  expect tracker.answer([news], 10) == "started 3"
}

test "a rounded copy doesn't match a track that has moved away" {
  var tracker = Tracker(one_decimal)
  _ = tracker.absorb([seen([ada(0)], 2.04)], 0)
  map = tracker.fetch_bare(10)
  for step in 1..=10 {
    expect tracker.answer([unknown(0, 2.0 + 0.3 * F64(step))], 10) == "intersected 1"
  }

  expect tracker.answer(map, 10) == "repeat"
}

test "of two tracks that are shown alike, a copy prefers the one that its history names" {
  var tracker = Tracker(one_decimal)
  is_named = each(false, true)
  _ = tracker.absorb(
    List.filled_by(2, index => {
      long_history = List.filled_by(20, time => sighting("ada", time, u32(index)))
      ball = seen(long_history, [1.96, 2.03][index], 0.0001)
      if is_named { ball } else { without_history(ball) }
    }),
    30,
  )

  map = tracker.map_at(30).map(track => track.estimate)
  expect map[0].belief == map[1].belief
  expect tracker.answer([map[0]], 30) == "repeat 1"
  expect tracker.answer(map.reversed(), 30) == "repeat 2, repeat 1"

  // Two bare copies are the same estimate, so no rule says which gets which track.
  expect tracker.answer(map.map(without_history), 30).split_text(", ").list().sorted()
    == ["repeat 1", "repeat 2"]
}

// These turn a track that was sure of x into one that's sure of y, so a copy of the old track would
// make it surer of x again.
fn Tracker.turn_track(edit self, now: Time) {
  for (xx, yy) in [(1.0, 0.01), (0.04, 0.001)] {
    bare = Estimate(now, ellipse(2.0, 2.0, xx, yy, 0.0), History { listed: [] })
    expect @answer([bare], now) == "intersected 1"
  }
}

test "a copy that has lost just part of its history is a repeat" {
  var tracker = Tracker(no_drift)
  long_history = History { listed: List.filled_by(20, time => sighting("ada", time)) }
  original = Estimate(20, ellipse(2.0, 2.0, 0.01, 1.0, 0.0), long_history)
  _ = tracker.absorb([original], 30)
  shown = tracker.map_at(30)[0].estimate
  tracker.turn_track(30)
  before = tracker.map_at(30)

  source = each(original, shown)
  history = each(
    History { ..shown.history, listed: [] },
    History { ..shown.history, unlisted_until: source.time },
  )

  expect tracker.answer([Estimate(source.time, source.belief, history)], 30) == "repeat 1"
  expect tracker.map_at(30) == before
}

test "a sighting that comes first without its name, and then with it, only adds the name" {
  var tracker = Tracker(no_drift)
  named = Estimate(0, ellipse(2.0, 2.0, 0.01, 1.0, 0.0), History { listed: [ada(0)] })
  _ = tracker.absorb([without_history(named)], 0)
  tracker.turn_track(0)

  before = tracker.map_at(0)[0].estimate.belief
  expect tracker.answer([without_history(named)], 0) == "repeat 1"
  expect tracker.answer([named], 0) == "intersected 1"
  expect tracker.map_at(0)[0].estimate.belief == before
  expect tracker.answer([seen([ada(1)], 2.0)], 0) == "started 2"
}

test "nor does it make another track surer, if its name shows that it went to the wrong one" {
  var tracker = Tracker(no_drift)
  _ = tracker.absorb([seen([ada(0)], 2.0), seen([sighting("bo", 0)], 3.0)], 0)
  expect tracker.answer([unknown(0, 2.4)], 0) == "intersected 1"
  expect tracker.answer([seen([ada(1)], 2.4)], 0) == "intersected 2"
  expect tracker.shows(0, [circle(2.2, 2.0, 0.04), circle(3.0, 2.0, 0.04)])
}

test "a bare copy prefers its own track, and keeps a new ball beside it out" {
  var tracker = Tracker(no_drift)
  _ = tracker.absorb([seen([ada(0)], 2.0)], 0)
  report = [seen([sighting("bo", 10)], 2.0, 0.001), tracker.fetch_bare(10)[0]]
  expect tracker.answer(report, 10) == "started 2, repeat 1"
}

test "fetching the map and sending it back bare doesn't fill the node's memory" {
  var tracker = Tracker(Tuning {})
  _ = tracker.absorb([seen([ada(0)], 2.0)], 0)
  size = tracker.heard.size()
  first = tracker.fetch_bare(1)
  for now in 1..3000 {
    map = tracker.fetch_bare(now)
    expect tracker.answer(map, now) == "repeat 1"
  }

  expect tracker.heard.size() == size

  // A reply is kept for as long as a copy of it could count.
  expect tracker.answer(first, 60_001) == "repeat"
  expect tracker.answer(first, 70_000) == "expired"
  expect not tracker.has_shown(first[0])
}

data Look { place: Choice, angle: Choice, is_named: Bool, is_late: Bool }
data Echo { reply: u8, skipped: Choice, names_kept: Choice, marked_until: Choice }
type Step = look(Look) | wait(Choice) | echo(Echo)

fn Look.estimate(self, robot: Int, now: Time) -> Estimate {
  time = if @is_late { now - 600 } else { now }
  belief = ellipse([2.0, 2.2, 9.0][@place], 0.0, 0.04, 0.0025, F64(@angle))
  named = Estimate(time, belief, History { listed: [sighting("robot-{robot}", time)] })
  if @is_named { named } else { without_history(named) }
}

// It keeps none, one or all of the names, and drops, keeps or raises `unlisted_until`.
fn Echo.of(self, shown: Estimate) -> Estimate {
  history = shown.history
  untils: List<Time?> = [none, history.unlisted_until, some(shown.time)]
  Estimate(shown.time, shown.belief, History {
    listed: history.listed.last_items([0, 1, history.listed.size][@names_kept]),
    unlisted_until: untils[@marked_until],
  })
}

test "any earlier reply can come back, with any part of its history, and changes nothing" (
  steps: List<Step>,
  has_drift: Bool,
  decimals: Decimals?,
) {
  tuning = Tuning { drift: if has_drift { 0.1 } else { 0.0 }, forget_after: 1s, decimals }
  var quiet = Tracker(tuning), noisy = Tracker(tuning), now = 1000
  var replies: List<List<Estimate>> = [[]]
  for at, step in steps {
    match step {
      :look(look) => {
        report = [look.estimate(at, now)]
        expect noisy.absorb(report, now) == quiet.absorb(report, now)
      }
      :wait(choice) => {
        now += [1, 400, 600][choice]
        continue
      }
      :echo(echo) => {
        reply = replies[Int(echo.reply) % replies.size]
        tracks = reply[min(Int(echo.skipped), reply.size)..]
        report = tracks.map(shown => echo.of(shown))
        expect noisy.actions(report, now) == report.map(estimate => {
          if now - estimate.history.newest() > 1000 { Action.expired } else { :repeat }
        })

        _ = quiet.absorb([], now)
      }
    }

    expect noisy.map_at(now) == quiet.map_at(now)
    expect noisy.heard.size() == quiet.heard.size()
    replies.push(noisy.map_at(now).map(track => track.estimate))
  }
}

data Glimpse { look: Look, step: Choice }
type Glimpses = List<Glimpse> where it.size <= 3

// No estimate is stamped with a prompt reply's time, so none is a copy of just one node's map.
test "the time that reports take to arrive changes no outcome and no ball" (
  reports: List<Glimpses>,
  delay_ms: u16,
) {
  tuning = Tuning { forget_after: 1h }
  var prompt = Tracker(tuning), delayed = Tracker(tuning)
  for at, glimpses in reports {
    now = 1000 + 100 * at
    report = List.filled_by(glimpses.size, i => {
      sent = glimpses[i].look.estimate(3 * at + i, now - 1)
      Estimate(sent.time, Belief { ..sent.belief, y: 0.5 * F64(glimpses[i].step) }, sent.history)
    })

    expect delayed.absorb(report, now + delay_ms) == prompt.absorb(report, now)
    expect delayed.map_at(now + delay_ms) == prompt.map_at(now + delay_ms)
  }
}

// No estimate is stamped with a reply's time, so none is a copy of just one node's map.
test "rounding the replies changes no outcome and no ball" (
  reports: List<(Glimpses, Bool)>,
  decimals: Decimals,
) {
  var full = Tracker(Tuning { misses: 2 }), short = Tracker(Tuning { misses: 2, decimals })
  for at, (glimpses, has_view) in reports {
    now = 1000 + 100 * at
    report = List.filled_by(glimpses.size, i => {
      sent = glimpses[i].look.estimate(3 * at + i, now - 1)
      Estimate(sent.time, Belief { ..sent.belief, y: 0.345 * F64(glimpses[i].step) }, sent.history)
    })

    view = if has_view { some(samples.square_view("ada", now)) } else { none }
    expect short.absorb(report, now, view) == full.absorb(report, now, view)
    expect short.tracks == full.tracks
    expect short.map_at(now) == full.map_at(now).map(track => {
      Estimate { time, belief, history } = track.estimate
      Track { ..track, estimate: Estimate(time, rounded(belief, decimals), history) }
    })
  }
}

// Some balls are reported, with their names or without. Then an earlier one comes with its name.
data Round { glimpses: Glimpses, named_again: u8 }

test "a sighting changes no ball when it comes again, whether or not it had its name before" (
  rounds: List<Round>,
) {
  var tracker = Tracker(Tuning { forget_after: 1h }), originals = List<Estimate>()
  for at, round in rounds {
    now = 1000 + 100 * at
    var report = List<Estimate>()
    for Glimpse { look, step } in round.glimpses {
      // No two cameras give exactly the same numbers.
      y = 0.1 * F64(step) + 1e-6 * F64(originals.size)
      named = Look { ..look, is_named: true }.estimate(originals.size, now)
      original = Estimate(named.time, Belief { ..named.belief, y }, named.history)
      report.push(if look.is_named { original } else { without_history(original) })
      originals.push(original)
    }

    _ = tracker.absorb(report, now)
    if originals.is_empty() { continue }
    before = tracker.map_at(now)
    _ = tracker.absorb([originals[Int(round.named_again) % originals.size]], now)
    after = tracker.map_at(now)
    for i, track in before { expect after[i].estimate.belief == track.estimate.belief }
  }
}
