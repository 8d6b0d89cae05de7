// What the tracker keeps in memory.
import ./drawn { Relayed }
import ./field { Field }
import ./history { History, Sighting }
import ./samples { ada, circle, seen }

// These let the tests in other files look inside.
pub fn tracker_of(node: Node) -> read Tracker { node.tracker }
pub fn heard_by(tracker: Tracker) -> read Heard { tracker.heard }
pub fn tracks_of(tracker: Tracker) -> [Track] { tracker.tracks }

test "a frame doesn't pile up tracks that have left the map" {
  var field = Field(limits: Limits { tracks: 2 }, drift: 0.1)
  for now in 0..10 {
    // It's too vague for the map a millisecond later.
    vague = Estimate(now, circle(2.0, 2.0, 10_000.0), History { listed: [ada(u32(now))] })
    expect field.send_at(now, [vague]) == "started {now + 1}"
  }

  expect field.node.tracker.heard.tracks_of_other_balls([ada(10)]).size <= 2
}

test "however tracks come and go, a frame lists no more of them than the map has held" (
  steps: List<(Relayed, Bool)>,
) {
  var tracker = Tracker(Tuning {}), most_tracks = 0
  for at, (relayed, is_vague) in steps {
    (now, sent) = (at + 1, relayed.estimate())
    belief = if is_vague { circle(sent.belief.x, 2.0, 10_000.0) } else { sent.belief }
    _ = tracker.absorb([Estimate(now, belief, sent.history)], now)
    most_tracks = max(most_tracks, tracker.tracks.size)
    for name in sent.history.listed {
      expect tracker.heard.tracks_of_other_balls([Sighting { ..name, index: 9 }]).size
        <= most_tracks
    }
  }
}

test "fetching the map and sending it back bare doesn't fill the node's memory" {
  var field = Field(drift: 0.1, now: 0)
  _ = field.send([seen([ada(0)], 2.0)])
  size = field.node.tracker.heard.size()
  first = field.fetch_bare(1)
  for now in 1..3000 {
    map = field.fetch_bare(now)
    expect field.send(map) == "repeat 1"
  }

  expect field.node.tracker.heard.size() == size

  // A reply is kept for as long as a copy of it could count.
  expect field.send_at(60_001, first) == "repeat"
  expect field.send_at(70_000, first) == "expired"
  expect not field.node.tracker.is_copied_by(first[0])
}
