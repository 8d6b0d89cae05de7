// The terms that the claims on a report's estimates use. `before` is the tracker as the report
// found it.
part of tracker

spec fn are_all_names_heard(estimate: Estimate, heard: Heard) -> Bool {
  every sighting in estimate.history.listed { heard.has(sighting) }
}

// It may still have a made-up name that's new.
spec fn are_real_names_heard(estimate: Estimate, heard: Heard) -> Bool {
  every sighting in estimate.history.listed { sighting.robot == "?" or heard.has(sighting) }
}

// The node would know its sightings again, and its numbers.
spec fn is_remembered(estimate: Estimate, outcome: Outcome, heard: Heard, sent: Sent) -> Bool {
  are_real_names_heard(estimate, heard)
    and (outcome.action is :repeat or are_all_names_heard(estimate, heard))
    and (heard.has(estimate.fingerprint()) or has_copied_numbers(estimate, sent))
}

// A reply had a track with exactly these numbers.
spec fn has_copied_numbers(estimate: Estimate, sent: Sent) -> Bool {
  any id: Int { has_numbers_copied_from(estimate, id, sent) }
}

spec fn has_numbers_copied_from(estimate: Estimate, id: Int, sent: Sent) -> Bool {
  sent.has(Showing { id, time: estimate.time, belief: estimate.belief })
}

// It repeats the track's numbers from a reply, within its gate.
spec fn is_copy_of(estimate: Estimate, track: Track, before: Tracker, now: Time) -> Bool {
  not estimate.is_expired(now, before.tuning)
    and is_repeat(estimate, before, now)
    and has_numbers_copied_from(estimate, track.id, before.sent)
    and is_near(estimate, track, before.tuning)
}

// Only such an estimate can be matched outside the gate.
spec fn may_be_rounded_copy(estimate: Estimate, before: Tracker, now: Time) -> Bool {
  before.tuning.decimals is not none and is_repeat(estimate, before, now)
}

// Nothing goes into a track beside a copy of it, unless that stands for another that was shown
// alike, or news of the same ball is listed before it.
spec fn are_copies_heeded(
  report: [Estimate],
  outcomes: [Outcome],
  known: [Track],
  before: Tracker,
  now: Time,
) -> Bool {
  outcomes.size == report.size and every i, estimate in report {
    every track in known {
      if is_copy_of(estimate, track, before, now)
          and not is_after_news(report, i, before, now)
          and any outcome in outcomes { outcome.went_into(track.id) } {
        outcomes[i].track is some(other)
          and other != track.id
          and has_numbers_copied_from(estimate, other, before.sent)
      }
    }
  }
}

spec fn is_recorded(tracks: [Track], now: Time, before: Sent, after: Sent) -> Bool {
  before.latest() <= now and after.latest() == now and every showing: Showing {
    was_sent = before.has(showing)
      or any track in tracks { showing.is_of(track, now, before.tuning) }
    if after.has(showing) {
      was_sent
    } else {
      not was_sent or now - showing.time > before.tuning.forget_after.ms()
    }
  }
}

spec fn is_named_in(report: [Estimate], sighting: Sighting) -> Bool {
  any estimate in report {
    estimate.history.listed.has(sighting) or sighting == estimate.fingerprint()
  }
}

// Each estimate takes one place besides its sightings.
spec fn most_room(report: [Estimate]) -> Int {
  report.sum(estimate => estimate.history.listed.size + 1)
}

// This is what `Heard.has` will say once the tracker has forgotten what's too old at `now`.
spec fn is_heard_or_old(sighting: Sighting, before: Tracker, now: Time) -> Bool {
  before.heard.has(sighting) or not sighting.is_recent(now, before.tuning)
}

spec fn Tracker.has_forgotten_old(self, now: Time) -> Bool {
  every sighting: Sighting {
    @heard.has_forgotten(sighting) or sighting.is_recent(now, @tuning)
  }
}

spec fn has_known_numbers(estimate: Estimate, before: Tracker, now: Time) -> Bool {
  is_heard_or_old(estimate.fingerprint(), before, now) or has_copied_numbers(estimate, before.sent)
}

spec fn is_repeat(estimate: Estimate, before: Tracker, now: Time) -> Bool {
  every sighting in estimate.history.listed {
    is_heard_or_old(sighting, before, now)
      or (sighting.robot == "?" and has_known_numbers(estimate, before, now))
  }
}

// A sighting that's newly heard has the track of an estimate that named it. Any other keeps its
// own.
spec fn has_first_track(
  sighting: Sighting,
  report: [Estimate],
  outcomes: [Outcome],
  before: Heard,
  after: Heard,
) -> Bool {
  if sighting.robot == "?" or before.has_forgotten(sighting) { return true }
  if before.has(sighting) or not after.has(sighting) {
    return after.track_of(sighting) == before.track_of(sighting)
  }

  any i, estimate in report {
    estimate.history.listed.has(sighting)
      and i < outcomes.size
      and after.track_of(sighting) == outcomes[i].track
  }
}

// The estimate would bring this track a second ball of a frame. If that ball was heard before, and
// the two share a robot's sighting, it doesn't count, since a friend has done the mixing.
spec fn would_mix(estimate: Estimate, id: Int, before: Tracker, now: Time) -> Bool {
  heard = before.heard
  any sighting in estimate.history.listed {
    sighting.is_recent(now, before.tuning)
      and heard.has_other_ball(sighting, id)
      and not (heard.has(sighting) and shares_sighting(estimate, id, heard))
  }
}

spec fn shares_frame(estimate: Estimate, id: Int, heard: Heard) -> Bool {
  any sighting in estimate.history.listed { heard.has_other_ball(sighting, id) }
}

// Each track that it could match, cleared or not, is matched to another estimate, or holds another
// ball from a frame.
spec fn has_nowhere_to_go(
  estimate: Estimate,
  outcomes: [Outcome],
  known: [Track],
  before: Tracker,
) -> Bool {
  opaque
  (every track in known {
    not is_near(estimate, track, before.tuning) or is_taken(track.id, estimate, outcomes, before)
  })
    and every track in before.cleared.value {
      not is_late_for(estimate, track, before.tuning)
        or is_taken(track.id, estimate, outcomes, before)
    }
}

spec fn is_taken(id: Int, estimate: Estimate, outcomes: [Outcome], before: Tracker) -> Bool {
  shares_frame(estimate, id, before.heard) or any outcome in outcomes { outcome.track == id }
}

spec fn shares_sighting(estimate: Estimate, id: Int, heard: Heard) -> Bool {
  any sighting in estimate.history.listed {
    sighting.robot != "?" and heard.went_into(sighting, id)
  }
}

spec fn is_put_into(sighting: Sighting, id: Int, report: [Estimate], outcomes: [Outcome]) -> Bool {
  any i, estimate in report {
    i < outcomes.size and outcomes[i].went_to(id) and estimate.history.listed.has(sighting)
  }
}

spec fn is_put_unnamed(
  sighting: Sighting,
  id: Int,
  report: [Estimate],
  outcomes: [Outcome],
) -> Bool {
  any i, estimate in report {
    i < outcomes.size and outcomes[i].went_to(id) and estimate.history.may_hold_unnamed(sighting)
  }
}

spec fn are_intakes_noted(
  report: [Estimate],
  outcomes: [Outcome],
  before: Heard,
  after: Heard,
) -> Bool {
  every sighting: Sighting {
    every id: Int {
      sighting.robot == "?"
        or after.went_into(sighting, id)
          == (before.went_into(sighting, id) or is_put_into(sighting, id, report, outcomes))
    }
  }
}

spec fn is_news(estimate: Estimate, before: Tracker, now: Time) -> Bool {
  not estimate.is_expired(now, before.tuning) and not is_repeat(estimate, before, now)
}

spec fn is_listed_earlier(report: [Estimate], at: Int) -> Bool {
  at < report.size and any i in 0..at { report[i].is_same_ball(report[at]) }
}

spec fn is_after_news(report: [Estimate], at: Int, before: Tracker, now: Time) -> Bool {
  opaque

  claim if result { is_listed_earlier(report, at) }

  at < report.size and any i in 0..at {
    report[i].is_same_ball(report[at]) and is_news(report[i], before, now)
  }
}

spec fn is_independent(estimate: Estimate, track: Track, before: Tracker, now: Time) -> Bool {
  estimate.history.unlisted_until is none and every sighting in estimate.history.listed {
    not is_heard_or_old(sighting, before, now) and not track.may_hold_unnamed(sighting)
  }
}

// A track was matched with exactly these numbers, and may hold all of these sightings already.
spec fn is_relabeled(estimate: Estimate, known: [Track], before: Tracker, now: Time) -> Bool {
  opaque
  fingerprint = estimate.fingerprint()
  fingerprint.is_recent(now, before.tuning)
    and not before.heard.has_forgotten(fingerprint)
    and any track in known + before.cleared.value {
      before.heard.track_of(fingerprint) == track.id and every sighting in estimate.history.listed {
        is_heard_or_old(sighting, before, now) or track.may_hold_unnamed(sighting)
      }
    }
}

spec fn right_method(
  estimate: Estimate,
  track: Track,
  only_adds_names: Bool,
  before: Tracker,
  now: Time,
) -> Method {
  opaque

  claim (result is :full) == (not only_adds_names and is_independent(estimate, track, before, now))

  if only_adds_names { return :names_only }
  if is_independent(estimate, track, before, now) { :full } else { :cautious }
}

// It doesn't depend on when the estimate arrives.
spec fn is_near(estimate: Estimate, track: Track, tuning: Tuning) -> Bool {
  estimate.is_near(track.estimate, tuning)
}

// It's near this cleared track, and all its sightings are earlier than all the track's misses.
spec fn is_late_for(estimate: Estimate, track: Track, tuning: Tuning) -> Bool {
  is_near(estimate, track, tuning)
    and every miss in track.misses { estimate.history.newest() < miss }
}

spec fn may_match(estimate: Estimate, track: Track, is_on_map: Bool, tuning: Tuning) -> Bool {
  if is_on_map { is_near(estimate, track, tuning) } else { is_late_for(estimate, track, tuning) }
}

// After news of a ball, another listing of it changes nothing and gets no track.
spec fn counts_each_ball_once(report: [Estimate], outcomes: [Outcome]) -> Bool {
  outcomes.size == report.size and every j, later in report {
    every i in 0..j {
      if report[i].is_same_ball(later) and outcomes[i].is_news() {
        outcomes[j].action is :repeat | :expired and outcomes[j].track is none
      }
    }
  }
}

spec fn Outcome.is_news(self) -> Bool { @action is :started | :fused | :intersected | :gone }

// The estimate went into this track. A repeat only matches one.
spec fn Outcome.went_into(self, id: Int) -> Bool {
  @action is :started | :fused | :intersected and @track == id
}

// Its sightings count as this track's, though the track may have been cleared.
spec fn Outcome.went_to(self, id: Int) -> Bool {
  @went_into(id) or (@action is :gone and @track == id)
}

// `known` is the tracks that hadn't expired.
spec fn is_right(
  outcome: Outcome,
  report: [Estimate],
  at: Int,
  known: [Track],
  before: Tracker,
  now: Time,
) -> Bool {
  estimate = report.get(at) else return false
  if is_after_news(report, at, before, now) and not estimate.is_expired(now, before.tuning) {
    return outcome.action is :repeat and outcome.track is none
  }

  match outcome.action {
    :expired => estimate.is_expired(now, before.tuning) and outcome.track is none
    :repeat => not estimate.is_expired(now, before.tuning) and is_repeat(estimate, before, now)
    :gone => is_news(estimate, before, now) and any track in before.cleared.value {
      outcome.track == track.id and is_late_for(estimate, track, before.tuning)
    }
    :started =>
      is_news(estimate, before, now) and outcome.track is some(id) and id >= before.next_id
    :fused | :intersected => is_news(estimate, before, now) and any track in known {
      outcome.track == track.id
        and is_near(estimate, track, before.tuning)
        and (outcome.action is :fused)
          == (right_method(estimate, track, is_relabeled(estimate, known, before, now), before, now)
            is :full)
    }
  }
}

// `after` is the tracks that the report left.
spec fn is_carried_out(
  outcome: Outcome,
  estimate: Estimate,
  known: [Track],
  after: [Track],
  before: Tracker,
  now: Time,
) -> Bool {
  match outcome.action {
    :expired | :repeat | :gone => true
    :started => any k in known.size..after.size {
      outcome.track == after[k].id and is_start(after[k], estimate)
    }
    :fused | :intersected => any k, track in known {
      method =
        right_method(estimate, track, is_relabeled(estimate, known, before, now), before, now)
      outcome.track == track.id
        and k < after.size
        and is_update(after[k], track, estimate, method, before.tuning)
    }
  }
}

spec fn is_start(after: Track, estimate: Estimate) -> Bool {
  opaque
  Track.start(after.id, estimate) returns _ and identical(after, Track.start(after.id, estimate))
}

spec fn is_update(
  after: Track,
  track: Track,
  estimate: Estimate,
  method: Method,
  tuning: Tuning,
) -> Bool {
  opaque
  track.updated(estimate, method, tuning) returns _
    and identical(after, track.updated(estimate, method, tuning))
}

// The report either left this track as it was, or started or updated it with one of its estimates.
spec fn has_source(track: Track, report: [Estimate], outcomes: [Outcome], before: Tracker) -> Bool {
  is_kept = any was in before.tracks { identical(track, was) }
    and every outcome in outcomes { not outcome.went_into(track.id) }
  is_kept or any i, outcome in outcomes {
    i < report.size
      and outcome.went_into(track.id)
      and if outcome.action is :started {
        track.id >= before.next_id and is_start(track, report[i])
      } else {
        any was in before.tracks {
          was.id == track.id
            and any method: Method { is_update(track, was, report[i], method, before.tuning) }
        }
      }
  }
}

// No track is lost, and none is added or changed unless an outcome says so.
spec fn changes_only_as(outcomes: [Outcome], known: [Track], after: [Track]) -> Bool {
  after.size >= known.size
    and (every k, track in known { after[k].id == track.id })
    and every k, track in after {
      (k < known.size and identical(track, known[k]))
        or any outcome in outcomes { outcome.went_into(track.id) }
    }
}

spec fn tracks_differ(outcomes: [Outcome]) -> Bool {
  every i in 0..outcomes.size {
    every j in 0..i {
      outcomes[i].track is none or outcomes[i].track != outcomes[j].track
    }
  }
}

spec fn has_id(tracks: [Track], id: Int) -> Bool {
  any track in tracks { track.id == id }
}

spec fn ids_differ(tracks: [Track]) -> Bool {
  every i in 0..tracks.size {
    every j in 0..i { tracks[i].id != tracks[j].id }
  }
}

spec fn is_shown_as(track: Track, shown: Track, now: Time, tuning: Tuning) -> Bool {
  shown.id == track.id
    and shown.misses == track.misses
    and track.estimate.time <= now
    and shown.estimate.time == now
    and shown.estimate.history == track.estimate.history
    and identical(
      shown.estimate.belief,
      rounded(track.estimate.belief_at(now, tuning), tuning.decimals),
    )
    and track.estimate.belief_at(now, tuning).is_in_range()
    and shown.estimate.belief.is_in_range()
    and any sighting in shown.estimate.history.listed { sighting.is_recent(now, tuning) }
}

// What a whole report does to the record of sightings.
spec fn is_heard_step(
  report: [Estimate],
  outcomes: [Outcome],
  before: Tracker,
  after: Tracker,
  now: Time,
) -> Bool {
  identical(after.tuning, before.tuning)
    and after.next_id >= before.next_id
    and outcomes.size == report.size
    and every sighting: Sighting {
      if after.heard.has(sighting) {
        is_heard_or_old(sighting, before, now) or is_named_in(report, sighting)
      } else {
        not before.heard.has(sighting)
      }
    }
    and every i, outcome in outcomes {
      if outcome.track is some(id) and outcome.went_to(id) {
        id < after.next_id and are_all_names_heard(report[i], after.heard)
      }
    }
    and tracks_differ(outcomes)
    and are_intakes_noted(report, outcomes, before.heard, after.heard)
    and every sighting: Sighting {
      if after.heard.has_forgotten(sighting) {
        before.heard.has_forgotten(sighting) or not sighting.is_recent(now, before.tuning)
      }
    }
    and every i, estimate in report {
      is_remembered(estimate, outcomes[i], after.heard, before.sent)
    }
}
