// With `--decimals`, the node rounds its replies and nothing else, and knows its rounded copies.
import ./belief { Belief, Covariance }
import ./drawn { Glimpses }
import ./estimate { Estimate }
import ./field { Field }
import ./history { History }
import ./rounding { Decimals, rounded }
import ./samples { ada, seen, sighting, square_view, unknown, without_history }
import ./track { Track }
import ./tracker { Tracker, tracks_of }
import ./tuning { Tuning }

const one_decimal = Tuning { drift: 0.0, decimals: 1 }

test "a rounded reply is known by what it showed, and not by the numbers behind it" {
  var field = Field(one_decimal, now: 10)
  _ = field.send([seen([ada(0)], 2.04, 0.031)])
  expect field.send_at(20, [unknown(10, 2.0, 0.04)]) == "repeat 1"
  expect field.send([unknown(10, 2.04, 0.031)]) == "intersected 1"
}

test "a copy that's rounded out of the gate still keeps a new ball out of its track" {
  var field = Field(one_decimal, now: 10)
  thin = Belief { x: 2.049, y: -0.049, covariance: Covariance { xx: 0.89, xy: 0.55, yy: 0.34 } }
  original = Estimate(0, thin, History { listed: [ada(0)] })
  _ = field.send([original])
  shown = field.map[0].estimate
  expect not shown.is_near(original, one_decimal)

  other_ball = Estimate(10, Belief { ..thin, x: 2.05 }, History { listed: [sighting("bo", 10)] })
  expect field.send([other_ball, each(shown, without_history(shown))]) == "started 2, repeat 1"

  // With a new sighting it's news, which has to be within the gate.
  news = Estimate(10, shown.belief, History { listed: [ada(0), sighting("cy", 10)] })
  expect field.send([news]) == "started 3"
}

test "a rounded copy doesn't match a track that has moved away" {
  var field = Field(one_decimal, now: 0)
  _ = field.send([seen([ada(0)], 2.04)])
  map = field.fetch_bare(10)
  for step in 1..=10 {
    expect field.send([unknown(0, 2.0 + 0.3 * F64(step))]) == "intersected 1"
  }

  expect field.send(map) == "repeat"
}

test "of two tracks that are shown alike, a copy prefers the one that its history names" {
  var field = Field(one_decimal, now: 30)
  is_named = each(false, true)
  _ = field.send(List.filled_by(2, index => {
    long_history = List.filled_by(20, time => sighting("ada", time, u32(index)))
    ball = seen(long_history, [1.96, 2.03][index], 0.0001)
    if is_named { ball } else { without_history(ball) }
  }))

  map = field.map.map(track => track.estimate)
  expect map[0].belief == map[1].belief
  expect field.send([map[0]]) == "repeat 1"
  expect field.send(map.reversed()) == "repeat 2, repeat 1"

  // Two bare copies are the same estimate, so no rule says which gets which track.
  expect field.send(map.map(without_history)) is "repeat 1, repeat 2" | "repeat 2, repeat 1"
}

// No estimate is stamped with a reply's time, so none is a copy of just one node's map.
test "rounding the replies changes no outcome and no ball" (
  reports: List<(Glimpses, Bool)>,
  decimals: Decimals,
) {
  var full = Tracker(Tuning { misses: 2 }), short = Tracker(Tuning { misses: 2, decimals })
  for at, (glimpses, has_view) in reports {
    now = 1000 + 100 * at
    report = List.filled_by(glimpses.size, i => {
      sent = glimpses[i].look.estimate(3 * at + i, now - 1)
      Estimate(sent.time, Belief { ..sent.belief, y: 0.345 * F64(glimpses[i].step) }, sent.history)
    })

    view = if has_view { some(square_view("ada", now)) } else { none }
    expect short.absorb(report, now, view) == full.absorb(report, now, view)
    expect tracks_of(short) == tracks_of(full)
    expect short.map_at(now) == full.map_at(now).map(track => {
      Estimate { time, belief, history } = track.estimate
      Track { ..track, estimate: Estimate(time, rounded(belief, decimals), history) }
    })
  }
}
