// Numbers that come back: copies of the node's own map, and of estimates that it was sent.
import ./belief { Belief }
import ./drawn { Glimpse, Glimpses, Look }
import ./estimate { Estimate }
import ./field { Field, balls }
import ./history { History }
import ./node_clock { Time }
import ./rounding { Decimals }
import ./samples { Choice, ada, circle, ellipse, seen, sighting, unknown, without_history }
import ./tracker { Action, Tracker, heard_by, tracker_of }
import ./tuning { Tuning }

test "an exact copy is a repeat even without its history" {
  var field = Field(drift: 0.1, now: 0)
  _ = field.send([each(unknown(0, -0.0), seen([sighting("ada", 0)], 0.0))])
  expect field.send_at(500, [unknown(0, 0.0)]) == "repeat 1"
}

test "copies of the map don't keep a ball alive, or bring it back" {
  var field = Field(drift: 0.1, now: 0)
  _ = field.send([each(unknown(0, 2.0), seen([sighting("ada", 0)], 2.0))])
  copied = field.map[0].estimate.aged(59_000, Tuning {})
  expect field.send_at(59_000, [copied]) == "repeat 1"
  expect field.send_at(70_000, [copied]) == "expired"
  expect field.map.is_empty() and heard_by(tracker_of(field.node)).size() == 1
}

test "the map, sent back without its history, doesn't keep a ball alive" {
  var field = Field(Tuning { forget_after: 1s }, drift: 0.1, now: 0)
  _ = field.send([seen([ada(0)], 2.0)])
  for now in [400, 800] {
    map = field.fetch_bare(now)
    expect field.send(map) == "repeat 1"
  }

  expect field.fetch_bare(1001).is_empty()
}

test "a late copy of the map doesn't bring a ball back" {
  var field = Field(Tuning { forget_after: 1s }, drift: 0.1, now: 0)
  _ = field.send([seen([ada(0)], 2.0)])
  map = field.fetch_bare(800)
  now = each(1700, 1800)
  expect field.send_at(now, map) == "repeat"
  expect field.map.is_empty()
  expect field.send_at(1801, map) == "expired"
}

test "a copy of the map that's restamped, rounded or has a new sighting is news" {
  var field = Field(now: 0)
  _ = field.send([seen([ada(0)], 2.001)])
  sent = field.fetch_bare(10)[0]
  _ = field.fetch_bare(20)
  restamped = without_history(sent.aged(15, Tuning { drift: 0.0 }))
  expect field.send([seen([sighting("bo", 10)], 2.001)]) == "fused 1"
  expect field.send([each(restamped, unknown(10, 2.0))]) == "intersected 1"
}

// These turn a track that was sure of x into one that's sure of y, so a copy of the old track would
// make it surer of x again.
fn Field.turn_track(edit self) {
  for (xx, yy) in [(1.0, 0.01), (0.04, 0.001)] {
    bare = Estimate(@now, ellipse(2.0, 2.0, xx, yy, 0.0), History { listed: [] })
    expect @send([bare]) == "intersected 1"
  }
}

test "a copy that has lost just part of its history is a repeat" {
  var field = Field(now: 30)
  long_history = History { listed: List.filled_by(20, time => sighting("ada", time)) }
  original = Estimate(20, ellipse(2.0, 2.0, 0.01, 1.0, 0.0), long_history)
  _ = field.send([original])
  shown = field.map[0].estimate
  field.turn_track()
  before = field.map

  source = each(original, shown)
  history = each(
    History { ..shown.history, listed: [] },
    History { ..shown.history, unlisted_until: source.time },
  )

  expect field.send([Estimate(source.time, source.belief, history)]) == "repeat 1"
  expect field.map == before
}

test "a sighting that comes first without its name, and then with it, only adds the name" {
  var field = Field(now: 0)
  named = Estimate(0, ellipse(2.0, 2.0, 0.01, 1.0, 0.0), History { listed: [ada(0)] })
  _ = field.send([without_history(named)])
  field.turn_track()

  before = field.map[0].estimate.belief
  expect field.send([without_history(named)]) == "repeat 1"
  expect field.send([named]) == "intersected 1"
  expect field.map[0].estimate.belief == before
  expect field.send([seen([ada(1)], 2.0)]) == "started 2"
}

test "a late name makes no other track surer, even if its numbers went to the wrong one" {
  var field = Field(now: 0)
  _ = field.send([seen([ada(0)], 2.0), seen([sighting("bo", 0)], 3.0)])
  expect field.send([unknown(0, 2.4)]) == "intersected 1"
  expect field.send([seen([ada(1)], 2.4)]) == "intersected 2"
  expect field.shows([circle(2.2, 2.0, 0.04), circle(3.0, 2.0, 0.04)])
}

test "a bare copy prefers its own track, and keeps a new ball beside it out" {
  var field = Field(now: 0)
  _ = field.send([seen([ada(0)], 2.0)])
  report = [seen([sighting("bo", 10)], 2.0, 0.001), field.fetch_bare(10)[0]]
  expect field.send(report) == "started 2, repeat 1"
}

test "a copy of a track that shares a sighting with another keeps a second ball out" {
  var field = Field(drift: 0.1)
  expect field.send([seen([sighting("ada", 0)], 2.0, 0.01)]) == "started 1"
  expect field.send([seen([sighting("ada", 0), sighting("bo", 100)], 3.0, 0.01)]) == "started 2"
  shown = field.map[1].estimate
  (copied, other) =
    (each(shown, without_history(shown)), seen([sighting("cy", field.now)], 4.0, 0.01))
  if each(false, true) {
    expect field.send([other, copied]) == "started 3, repeat 2"
  } else {
    expect field.send([copied, other]) == "repeat 2, started 3"
  }

  expect field.places() == [2.0, 3.0, 4.0]
}

test "a copy keeps out a likelier estimate that builds on the same track" {
  var field = Field()
  _ = field.send([seen([sighting("ada", 0)], 2.0)])
  report = [seen([sighting("ada", 0), sighting("bo", 100)], 2.0, 0.001), field.map[0].estimate]
  expect field.send(report) == "started 2, repeat 1"
}

test "a copy keeps a second ball out, even if it only names a ball whose frame bars its track" {
  var field = Field()
  (first, second) = (sighting("ada", 0, 0), sighting("ada", 0, 1))
  _ = field.send([seen([first], 2.0), seen([second], 9.0)])
  expect field.send([seen([first, second, sighting("bo", 0)], 2.0)]) == "intersected 1"
  Estimate { time, belief, .. } = field.map[0].estimate
  copied = Estimate(time, belief, History { listed: [second], unlisted_until: time })
  expect field.send([copied, seen([sighting("cy", 100)], 2.1)]) == "repeat 1, started 3"
}

test "of two tracks that are shown alike, a copy stands for one" {
  var field = Field()
  _ = field.send(balls("ada", 0, [2.0, 2.0]))
  (copies, other) = (field.map.map(track => track.estimate), seen([sighting("cy", 100)], 2.1))
  (report, answer) = each(
    ([copies[0], other][..], "repeat 1, fused 2"),
    ([copies[1], other][..], "repeat 2, fused 1"),
    ([copies[1], other, copies[0]][..], "repeat 2, started 3, repeat 1"),
  )

  expect field.send(report) == answer
}

test "a copy of two tracks that were shown alike goes by its history, after both have changed" {
  var field = Field()
  _ = field.send(balls("ada", 0, [2.0, 2.0]))
  copies = field.map.map(track => track.estimate)
  _ = field.send(balls("bo", 100, [2.0, 2.0]))
  ball = each(0, 1)
  expect field.send([copies[ball]]) == "repeat {ball + 1}"
}

test "a copy keeps a second ball out of its track only until the copy expires" {
  var field = Field(Tuning { forget_after: 12s })
  expect field.send(balls("ada", 0)) == "started 1"
  copied = field.map[0].estimate
  expect field.send(balls("bo", 5000)) == "fused 1"
  (now, answer) = each((11_999, "repeat 1, started 2"), (12_100, "expired, fused 1"))
  expect field.send_at(now, [copied] + balls("cy", 6000, [2.1])) == answer
}

test "a copy of a cleared track keeps a second ball out of it only if it has its history" {
  var field = Field(Tuning { misses: 1 })
  expect field.send(balls("ada", 0)) == "started 1"
  shown = field.map[0].estimate
  expect field.look("bo", 200) == "counted, missed [1], cleared [1]"
  (copied, answer) =
    each((shown, "repeat 1, started 2"), (without_history(shown), "repeat, gone 1"))
  expect field.send([copied] + balls("cy", 100, [2.5])) == answer
}

data Copied { reply: u8, skipped: Choice, names_kept: Choice, marked_until: Choice }
type Step = look(Look) | wait(Choice) | send_back(Copied)

// It keeps none, one or all of the names, and drops, keeps or raises `unlisted_until`.
fn Copied.of(self, shown: Estimate) -> Estimate {
  history = shown.history
  untils: List<Time?> = [none, history.unlisted_until, some(shown.time)]
  Estimate(shown.time, shown.belief, History {
    listed: history.listed.last_items([0, 1, history.listed.size][@names_kept]),
    unlisted_until: untils[@marked_until],
  })
}

test "any earlier reply can come back, with any part of its history, and changes nothing" (
  steps: List<Step>,
  has_drift: Bool,
  decimals: Decimals?,
) {
  tuning = Tuning { drift: if has_drift { 0.1 } else { 0.0 }, forget_after: 1s, decimals }
  var quiet = Tracker(tuning), noisy = Tracker(tuning), now = 1000
  var replies: List<List<Estimate>> = [[]]
  for at, step in steps {
    match step {
      :look(look) => {
        report = [look.estimate(at, now)]
        expect noisy.absorb(report, now) == quiet.absorb(report, now)
      }
      :wait(choice) => {
        now += [1, 400, 600][choice]
        continue
      }
      :send_back(copied) => {
        reply = replies[Int(copied.reply) % replies.size]
        tracks = reply[min(Int(copied.skipped), reply.size)..]
        report = tracks.map(shown => copied.of(shown))
        outcomes = noisy.absorb(report, now).outcomes
        expect outcomes.map(outcome => outcome.action) == report.map(estimate => {
          if now - estimate.history.newest() > 1000 { Action.expired } else { :repeat }
        })

        _ = quiet.absorb([], now)
      }
    }

    expect noisy.map_at(now) == quiet.map_at(now)
    expect heard_by(noisy).size() == heard_by(quiet).size()
    replies.push(noisy.map_at(now).map(track => track.estimate))
  }
}

// Some balls are reported, with their names or without. Then an earlier one comes with its name.
data Round { glimpses: Glimpses, named_again: u8 }

test "a sighting changes no ball when it comes again, whether or not it had its name before" (
  rounds: List<Round>,
) {
  var tracker = Tracker(Tuning { forget_after: 1h }), originals = List<Estimate>()
  for at, round in rounds {
    now = 1000 + 100 * at
    var report = List<Estimate>()
    for Glimpse { look, step } in round.glimpses {
      // No two cameras give exactly the same numbers.
      y = 0.1 * F64(step) + 1e-6 * F64(originals.size)
      named = Look { ..look, is_named: true }.estimate(originals.size, now)
      original = Estimate(named.time, Belief { ..named.belief, y }, named.history)
      report.push(if look.is_named { original } else { without_history(original) })
      originals.push(original)
    }

    _ = tracker.absorb(report, now)
    if originals.is_empty() { continue }
    before = tracker.map_at(now)
    _ = tracker.absorb([originals[Int(round.named_again) % originals.size]], now)
    after = tracker.map_at(now)
    for i, track in before { expect after[i].estimate.belief == track.estimate.belief }
  }
}
