// Lemmas for the claims in tracker.stet.
part of tracker

// `take_estimates` drops old sightings before it applies a report, but its claims speak of the
// tracker as the report found it. This is why that makes no difference.
proof fn forgetting_changes_no_method(
  report: [Estimate],
  known: [Track],
  before: Tracker,
  after: Tracker,
  now: Time,
) {
  require identical(after.tuning, before.tuning), identical(after.cleared, before.cleared)
  require identical(after.sent, before.sent)
  require every sighting: Sighting {
    if sighting.is_recent(now, before.tuning) {
      after.heard.has(sighting) == before.heard.has(sighting)
        and after.heard.has_forgotten(sighting) == before.heard.has_forgotten(sighting)
        and (before.heard.has_forgotten(sighting)
          or after.heard.track_of(sighting) == before.heard.track_of(sighting))
    }
  }

  claim every i in 0..report.size {
    is_after_news(report, i, after, now) == is_after_news(report, i, before, now)
  }

  claim every estimate in report {
    is_relabeled(estimate, known, after, now) == is_relabeled(estimate, known, before, now)
  }

  claim every estimate in report {
    every track in known {
      right_method(estimate, track, is_relabeled(estimate, known, after, now), after, now)
        == right_method(estimate, track, is_relabeled(estimate, known, before, now), before, now)
    }
  }

  prove every sighting: Sighting {
    is_heard_or_old(sighting, after, now) == is_heard_or_old(sighting, before, now)
  }

  prove every estimate in report {
    if is_relabeled(estimate, known, after, now) { is_relabeled(estimate, known, before, now) }
  }
}

// The matching only sees some of the cleared tracks, but those are all that it could use.
proof fn all_are_taken(
  estimate: Estimate,
  outcomes: [Outcome],
  known: [Track],
  cleared: [Track],
  before: Tracker,
) {
  require every k, track in known + cleared {
    if may_match(estimate, track, k < known.size, before.tuning) {
      is_taken(track.id, estimate, outcomes, before)
    }
  }

  require every kept in before.cleared.value {
    if is_late_for(estimate, kept, before.tuning) {
      any track in cleared { identical(track, kept) }
    }
  }

  claim has_nowhere_to_go(estimate, outcomes, known, before)
}

proof fn forgetting_adds_no_bar(
  estimate: Estimate,
  outcomes: [Outcome],
  known: [Track],
  before: Tracker,
  after: Tracker,
) {
  require identical(after.tuning, before.tuning), identical(after.cleared, before.cleared)
  require has_nowhere_to_go(estimate, outcomes, known, after)
  require every sighting: Sighting {
    (after.heard.has_forgotten(sighting) or not before.heard.has_forgotten(sighting))
      and every id: Int {
        after.heard.went_into(sighting, id) == before.heard.went_into(sighting, id)
      }
  }

  claim has_nowhere_to_go(estimate, outcomes, known, before)
}

// A copy gets a track that had its numbers, unless other repeats have each of those.
spec fn are_copies_first(
  report: [Estimate],
  pairs: [Size?],
  cleared: [Track],
  before: Tracker,
  now: Time,
) -> Bool {
  opaque
  all = before.tracks + cleared
  pairs.size == report.size and every i, estimate in report {
    every k, track in before.tracks {
      if is_copy_of(estimate, track, before, now) and not is_after_news(report, i, before, now) {
        (pairs[i] is some(own)
            and own < all.size
            and has_numbers_copied_from(estimate, all[own].id, before.sent))
          or any other, taken in pairs { taken == k and is_repeat(report[other], before, now) }
      }
    }
  }
}

proof fn copies_keep_news_out(
  report: [Estimate],
  pairs: [Size?],
  outcomes: [Outcome],
  cleared: [Track],
  before: Tracker,
  now: Time,
) {
  spec all = before.tracks + cleared

  require pairs.size == report.size, outcomes.size == report.size
  require are_copies_first(report, pairs, cleared, before, now), tracks_differ(outcomes)
  require every i, outcome in outcomes {
    (if pairs[i] is some(k) { k < all.size and outcome.track == all[k].id })
      and if is_repeat(report[i], before, now) { outcome.action is :repeat | :expired }
  }

  claim are_copies_heeded(report, outcomes, before.tracks, before, now)
}

proof fn later_listings_are_repeats(
  report: [Estimate],
  outcomes: [Outcome],
  known: [Track],
  before: Tracker,
  now: Time,
) {
  require outcomes.size == report.size
  require every i, outcome in outcomes { is_right(outcome, report, i, known, before, now) }

  claim counts_each_ball_once(report, outcomes)
}

proof fn only_near_news_goes_in(
  report: [Estimate],
  outcomes: [Outcome],
  known: [Track],
  before: Tracker,
  now: Time,
) {
  require outcomes.size == report.size, ids_differ(known)
  require every track in known { track.id < before.next_id }
  require every i, outcome in outcomes { is_right(outcome, report, i, known, before, now) }

  claim every track in known {
    if any outcome in outcomes { outcome.went_into(track.id) } {
      any estimate in report {
        not is_repeat(estimate, before, now) and is_near(estimate, track, before.tuning)
      }
    }
  }
}
