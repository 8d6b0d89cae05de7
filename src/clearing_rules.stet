// The terms that the claims on views and cleared tracks use.
part of tracker

spec fn right_view_action(view: View, before: Tracker, now: Time) -> ViewAction {
  if view.frame.time < now - before.tuning.forget_after.ms() { return :expired }
  if before.viewed.has(view.frame) { :repeat } else { :counted }
}

// These are the tracks on the map that the view should have shown.
spec fn lists_missed(ids: [Int], tracks: [Track], view: View, now: Time, tuning: Tuning) -> Bool {
  (every id in ids { has_id(tracks, id) }) and every track in tracks {
    ids.has(track.id)
      == (view.misses(track.estimate, tuning) and not track.estimate.is_expired(now, tuning))
  }
}

// `after` is `before`, with a miss at this time if there is one.
spec fn only_gains(after: Track, before: Track, miss: Time?) -> Bool {
  identical(after, Track { ..before, misses: after.misses })
    and if miss is some(time) {
      after.misses == before.misses + [time]
    } else {
      after.misses == before.misses
    }
}

spec fn miss_for(id: Int, missed: [Int], view: View) -> Time? {
  if missed.has(id) { view.frame.time } else { none }
}

spec fn Receipt.miss_for(self, id: Int, view: View?) -> Time? {
  miss_for(id, (try @view).missed, try view)
}

spec fn Receipt.has_cleared(self, id: Int) -> Bool { @view is some(seen) and seen.cleared.has(id) }

// The cleared tracks are as they were, but for the unnamed sightings that went to them.
spec fn only_notes_unnamed(
  report: [Estimate],
  outcomes: [Outcome],
  before: [Track],
  after: [Track],
) -> Bool {
  after.size == before.size and every k, track in after {
    identical(track, Track { ..before[k], unknown_until: track.unknown_until })
      and every sighting: Sighting {
        if track.may_hold_unnamed(sighting) {
          before[k].may_hold_unnamed(sighting)
            or is_put_unnamed(sighting, track.id, report, outcomes)
        }
      }
  }
}

// The report's estimates left this track, and then its view at most gave it a miss.
spec fn is_result(
  track: Track,
  report: [Estimate],
  view: View?,
  receipt: Receipt,
  before: Tracker,
) -> Bool {
  any taken: Track {
    has_source(taken, report, receipt.outcomes, before)
      and only_gains(track, taken, receipt.miss_for(track.id, view))
  }
}

// What a whole report does to the tracks.
spec fn is_map_step(
  report: [Estimate],
  view: View?,
  receipt: Receipt,
  before: Tracker,
  after: Tracker,
) -> Bool {
  (every track in after.tracks { is_result(track, report, view, receipt, before) })
    and every outcome in receipt.outcomes {
      if outcome.action is :gone and outcome.track is some(id) { has_id(before.cleared.value, id) }
    }
    and every track in after.cleared.value {
      is_result(track, report, view, receipt, before) or any was in before.cleared.value {
        was.id == track.id and every sighting: Sighting {
          if track.may_hold_unnamed(sighting) {
            was.may_hold_unnamed(sighting)
              or is_put_unnamed(sighting, track.id, report, receipt.outcomes)
          }
        }
      }
    }
}
