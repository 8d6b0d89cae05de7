import ./history { History }
import ./rounding { Decimals }
import ./samples { Choice, circle }
import ./tuning { defaults }

fn track_at(id: Int, time: Time, x: F64) -> Track {
  Track.start(id, Estimate(time, circle(x, 0.0, 0.04), History { listed: [] }))
}

type Change = put(Choice, Choice) | remove(Choice) | keep
data Step { wait_ms: Choice, change: Change }

test "the record of replies knows just what a plain list of them would" (
  steps: List<Step>,
  page_choice: Choice,
  has_drift: Bool,
  decimals: Decimals?,
) {
  tuning = Tuning { drift: if has_drift { 0.1 } else { 0.0 }, decimals }
  var sent = Sent(tuning, [1, 4, 1024][page_choice]), now = 10
  var tracks = Map<Int, Track>(), shown = List<Showing>()
  for step in steps {
    now += step.wait_ms
    match step.change {
      :put(id, x) => tracks[id] = track_at(id, now, [0.0, -0.004, 1.005][x])
      :remove(id) => { tracks.swap_remove(id) }
      :keep => {}
    }

    sent.add(tracks.values(), now)
    sent.forget_before(now - 10)
    shown.retain(each => each.time >= now - 10)
    for id, track in tracks {
      shown.push_unique(Showing {
        id,
        time: now,
        belief: track.estimate.shown_at(now, tuning).belief,
      })
    }

    // This also stamps each belief with the times of other replies, and of none.
    for time in now - 10..=now {
      for Showing { belief, .. } in shown {
        matches = shown.filter(each => each.time == time and each.belief == belief)
        expect Set.of(sent.ids_of(time, belief)) == Set.of(matches.map(each => each.id))
      }
    }
  }
}

test "however often the map is fetched, only the recent pages are kept" {
  var sent = Sent(defaults, 100)
  tracks = [track_at(1, 0, 2.0), track_at(2, 0, 3.0)]
  for now in 0..5000 {
    for _ in 0..3 { sent.add(tracks, now) }
    sent.forget_before(now - 1000)
    expect sent.full_pages.size() <= 11 and sent.page.versions.size == 2
  }
}

test "every version is known, though one millisecond's replies fill several pages" {
  var sent = Sent(defaults)
  for x in 0..300 { sent.add([track_at(1, 5, F64(x))], 5) }
  expect sent.full_pages.size() > 2
  for x in 0..300 { expect sent.ids_of(5, circle(F64(x), 0.0, 0.04)) == [1] }
}
