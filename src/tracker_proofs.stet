// `take_estimates` drops old sightings before it applies a report, but its claims speak of the
// tracker as the report found it. This is why that makes no difference.
part of tracker

proof fn forgetting_changes_no_method(
  report: [Estimate],
  known: [Track],
  before: Tracker,
  after: Tracker,
  now: Time,
) {
  require identical(after.tuning, before.tuning)
  require every sighting: Sighting {
    if sighting.is_recent(now, before.tuning) {
      after.heard.has(sighting) == before.heard.has(sighting)
        and after.heard.has_forgotten(sighting) == before.heard.has_forgotten(sighting)
        and (before.heard.has_forgotten(sighting)
          or after.heard.track_of(sighting) == before.heard.track_of(sighting))
    }
  }

  claim every estimate in report {
    is_relabeled(estimate, known, after, now) == is_relabeled(estimate, known, before, now)
  }

  claim every estimate in report {
    every track in known {
      right_method(estimate, track, is_relabeled(estimate, known, after, now), after, now)
        == right_method(estimate, track, is_relabeled(estimate, known, before, now), before, now)
    }
  }

  prove every sighting: Sighting {
    has_heard(sighting, after, now) == has_heard(sighting, before, now)
  }

  prove every estimate in report {
    if is_relabeled(estimate, known, after, now) { is_relabeled(estimate, known, before, now) }
  }
}
