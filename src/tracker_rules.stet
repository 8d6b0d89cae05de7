// The terms that the claims in tracker.stet use. `before` is the tracker as a report found it.
part of tracker

spec fn is_repeat(estimate: Estimate, heard: Heard) -> Bool {
  every sighting in estimate.history.listed { heard.has(sighting) }
}

spec fn is_recent(sighting: Sighting, now: Time, tuning: Tuning) -> Bool {
  now - sighting.time <= tuning.forget_after.ms()
}

// The sighting is new, and another ball of its frame first went to this track.
spec fn is_second_ball(sighting: Sighting, id: Int, heard: Heard) -> Bool {
  not heard.has(sighting) and any other: Sighting {
    sighting.is_other_ball(other) and heard.track_of(other) == id
  }
}

spec fn is_recent_news(estimate: Estimate, before: Tracker, now: Time) -> Bool {
  not estimate.is_expired(now, before.tuning) and any sighting in estimate.history.listed {
    not before.heard.has(sighting) and is_recent(sighting, now, before.tuning)
  }
}

spec fn is_near(estimate: Estimate, track: Track, now: Time, tuning: Tuning) -> Bool {
  estimate.belief_at(now, tuning).is_near(track.estimate.belief_at(now, tuning), tuning.gate)
}

// The track took in this one estimate, which is near it and isn't a repeat.
spec fn is_update(
  track: Track,
  after: Track,
  estimate: Estimate,
  before: Tracker,
  now: Time,
) -> Bool {
  not is_repeat(estimate, before.heard)
    and is_near(estimate, track, now, before.tuning)
    and identical(
      after,
      track.updated(estimate, track.method_for(estimate, before.heard), before.tuning),
    )
}

spec fn tracks_differ(outcomes: [Outcome]) -> Bool {
  every i in 0..outcomes.size {
    every j in 0..i {
      outcomes[i].track is none or outcomes[i].track != outcomes[j].track
    }
  }
}

spec fn has_started(
  estimate: Estimate,
  outcome: Outcome,
  tracks: [Track],
  before: Tracker,
) -> Bool {
  outcome.action is :started and any track in tracks {
    outcome.track == track.id
      and track.id >= before.next_id
      and identical(track.estimate.belief, estimate.belief)
  }
}
