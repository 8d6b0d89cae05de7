// The terms that the claims in tracker.stet use. `before` is the tracker as a report found it.
part of tracker

spec fn is_heard(estimate: Estimate, heard: Heard) -> Bool {
  every sighting in estimate.history.listed { heard.has(sighting) }
}

spec fn is_remembered(estimate: Estimate, heard: Heard) -> Bool {
  is_heard(estimate, heard) and heard.has(estimate.fingerprint())
}

spec fn is_bare_copy(estimate: Estimate, sent: Sent) -> Bool {
  estimate.has_no_history() and any id: Int {
    sent.has(Showing { id, time: estimate.time, belief: estimate.belief })
  }
}

spec fn is_recorded(tracks: [Track], now: Time, before: Sent, after: Sent) -> Bool {
  before.latest() <= now and after.latest() == now and every showing: Showing {
    was_sent = before.has(showing)
      or any track in tracks { showing.is_of(track, now, before.tuning) }
    if after.has(showing) {
      was_sent
    } else {
      not was_sent or now - showing.time > before.tuning.forget_after.ms()
    }
  }
}

spec fn is_repeat(estimate: Estimate, before: Tracker) -> Bool {
  is_heard(estimate, before.heard) or is_bare_copy(estimate, before.sent)
}

// A sighting that's newly heard has the track of an estimate that named it. Any other keeps its
// own.
spec fn has_first_track(
  sighting: Sighting,
  report: [Estimate],
  outcomes: [Outcome],
  before: Heard,
  after: Heard,
) -> Bool {
  if sighting.robot == "?" or before.has_forgotten(sighting) { return true }
  if before.has(sighting) or not after.has(sighting) {
    return after.track_of(sighting) == before.track_of(sighting)
  }

  any i, estimate in report {
    estimate.history.listed.has(sighting)
      and i < outcomes.size
      and after.track_of(sighting) == outcomes[i].track
  }
}

spec fn brings_second_ball(estimate: Estimate, id: Int, heard: Heard) -> Bool {
  any sighting in estimate.history.listed { heard.is_second_ball(sighting, id) }
}

spec fn is_recent_news(estimate: Estimate, before: Tracker, now: Time) -> Bool {
  not estimate.is_expired(now, before.tuning)
    and not is_bare_copy(estimate, before.sent)
    and any sighting in estimate.history.listed {
      not before.heard.has(sighting) and sighting.is_recent(now, before.tuning)
    }
}

spec fn is_near(estimate: Estimate, track: Track, now: Time, tuning: Tuning) -> Bool {
  estimate.belief_at(now, tuning).is_near(track.estimate.belief_at(now, tuning), tuning.gate)
}

// The track took in this one estimate, which is near it and isn't a repeat.
spec fn is_update(
  track: Track,
  after: Track,
  estimate: Estimate,
  before: Tracker,
  now: Time,
) -> Bool {
  not is_repeat(estimate, before)
    and is_near(estimate, track, now, before.tuning)
    and identical(
      after,
      track.updated(estimate, track.method_for(estimate, before.heard), before.tuning),
    )
}

spec fn tracks_differ(outcomes: [Outcome]) -> Bool {
  every i in 0..outcomes.size {
    every j in 0..i {
      outcomes[i].track is none or outcomes[i].track != outcomes[j].track
    }
  }
}

spec fn has_started(
  estimate: Estimate,
  outcome: Outcome,
  tracks: [Track],
  before: Tracker,
) -> Bool {
  outcome.action is :started and any track in tracks {
    outcome.track == track.id
      and track.id >= before.next_id
      and identical(track.estimate.belief, estimate.belief)
  }
}

spec fn ids_differ(tracks: [Track]) -> Bool {
  every i in 0..tracks.size {
    every j in 0..i { tracks[i].id != tracks[j].id }
  }
}

spec fn is_shown_as(track: Track, shown: Track, now: Time, tuning: Tuning) -> Bool {
  shown.id == track.id
    and shown.estimate.time == now
    and shown.estimate.history == track.estimate.history
    and identical(shown.estimate.belief, track.estimate.belief_at(now, tuning))
    and shown.estimate.belief.is_in_range()
}
