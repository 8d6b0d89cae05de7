// The terms that the claims on views and cleared tracks use.
part of tracker

spec fn right_view_action(view: View, before: Tracker, now: Time) -> ViewAction {
  if view.frame.time < now - before.tuning.forget_after.ms() { return :expired }
  if before.viewed.has(view.frame) { :repeat } else { :counted }
}

// These are the tracks on the map that the view should have shown.
spec fn lists_missed(ids: [Int], tracks: [Track], view: View, now: Time, tuning: Tuning) -> Bool {
  (every id in ids { has_id(tracks, id) }) and every track in tracks {
    ids.has(track.id)
      == (view.misses(track.estimate, tuning) and not track.estimate.is_expired(now, tuning))
  }
}

// `after` is `before`, with a miss at this time if there is one.
spec fn only_gains(after: Track, before: Track, miss: Time?) -> Bool {
  identical(after, Track { ..before, misses: after.misses })
    and if miss is some(time) {
      after.misses == before.misses + [time] and before.estimate.history.newest() < time
    } else {
      after.misses == before.misses
    }
}

spec fn miss_for(id: Int, missed: [Int], view: View) -> Time? {
  if missed.has(id) { view.frame.time } else { none }
}

spec fn Receipt.miss_for(self, id: Int, view: View?) -> Time? {
  miss_for(id, (try @view).missed, try view)
}

spec fn Receipt.has_cleared(self, id: Int) -> Bool { @view is some(seen) and seen.cleared.has(id) }

// The cleared tracks are as they were, but for the unnamed sightings that went to them.
spec fn only_notes_unnamed(
  report: [Estimate],
  outcomes: [Outcome],
  before: [Track],
  after: [Track],
) -> Bool {
  after.size == before.size and every k, track in after {
    identical(track, Track { ..before[k], unknown_until: track.unknown_until })
      and every sighting: Sighting {
        if track.may_hold_unnamed(sighting) {
          before[k].may_hold_unnamed(sighting)
            or is_put_unnamed(sighting, track.id, report, outcomes)
        }
      }
  }
}

// The report's estimates left this track, and then its view at most gave it a miss.
spec fn is_result(
  track: Track,
  report: [Estimate],
  view: View?,
  receipt: Receipt,
  before: Tracker,
) -> Bool {
  any taken: Track {
    has_source(taken, report, receipt.outcomes, before)
      and only_gains(track, taken, receipt.miss_for(track.id, view))
  }
}

// What a whole report does to the tracks.
spec fn is_map_step(
  report: [Estimate],
  view: View?,
  receipt: Receipt,
  before: Tracker,
  after: Tracker,
) -> Bool {
  (every track in after.tracks { is_result(track, report, view, receipt, before) })
    and every outcome in receipt.outcomes {
      if outcome.action is :gone and outcome.track is some(id) { has_id(before.cleared.value, id) }
    }
    and every track in after.cleared.value {
      is_result(track, report, view, receipt, before) or any was in before.cleared.value {
        was.id == track.id and every sighting: Sighting {
          if track.may_hold_unnamed(sighting) {
            was.may_hold_unnamed(sighting)
              or is_put_unnamed(sighting, track.id, report, receipt.outcomes)
          }
        }
      }
    }
}

// What a whole report does to the record of views.
spec fn is_view_step(
  view: View?,
  receipt: Receipt,
  before: Tracker,
  after: Tracker,
  now: Time,
) -> Bool {
  opaque
  (if view is some(given) {
    receipt.view is some(seen)
      and seen.action == right_view_action(given, before, now)
      and (seen.action is :counted or (seen.missed.is_empty() and seen.cleared.is_empty()))
  } else {
    receipt.view is none
  })
    and every frame: Frame {
      frame.time < now - before.tuning.forget_after.ms()
        or after.viewed.has(frame) == (before.viewed.has(frame) or view?.frame == frame)
    }
}

// A report clears just the tracks that have enough misses.
spec fn is_clearing_step(
  report: [Estimate],
  view: View?,
  receipt: Receipt,
  before: Tracker,
  after: Tracker,
) -> Bool {
  opaque
  limit = before.tuning.misses
  (if every track in before.tracks { track.misses.size < limit } {
    every track in after.tracks { track.misses.size < limit }
  })
    and every id: Int {
      (receipt.miss_for(id, view) is none or id < after.next_id)
        and if receipt.has_cleared(id) {
          id < after.next_id and not has_id(after.tracks, id) and any track: Track {
            track.id == id
              and track.misses.size >= limit
              and is_result(track, report, view, receipt, before)
          }
        } else {
          has_id(before.cleared.value, id) or not has_id(after.cleared.value, id)
        }
    }
}
