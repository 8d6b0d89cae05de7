// What a view does to the map.
part of tracker

// What became of a report's view.
pub data ViewOutcome is Json { action: ViewAction, missed: List<Int> = [], cleared: List<Int> = [] }
pub type ViewAction = counted | repeat | expired

fn Tracker.take_view(edit self, view: View, now: Time) -> ViewOutcome {
  spec action = right_view_action(view, old self, now)

  claim identical(self, Tracker { ..old self, tracks: @tracks, cleared: @cleared, viewed: @viewed })
  claim fails == (action is :counted and old @room_used() >= @limits.sightings)
  claim if fails { fails :too_many_sightings } else { result.action == action }
  claim if action is not :counted {
    identical(self, old self) and succeeds and result == ViewOutcome { action }
  }

  claim if succeeds and action is :counted {
    (every frame: Frame {
      @viewed.has(frame) == ((old @viewed).has(frame) or frame == view.frame)
    }) and lists_missed(result.missed, old @tracks, view, now, @tuning)
  }

  // A track is cleared exactly when it has enough misses, and otherwise it stays.
  claim if succeeds and action is :counted {
    every was in old @tracks {
      count = was.misses.size + if result.missed.has(was.id) { 1 } else { 0 }
      result.cleared.has(was.id) == (count >= @tuning.misses)
        and result.cleared.has(was.id) != has_id(@tracks, was.id)
    }
  }

  claim if succeeds {
    every id in result.cleared {
      any track: Track {
        track.id == id
          and track.misses.size >= @tuning.misses
          and any was in old @tracks { only_gains(track, was, miss_for(id, result.missed, view)) }
      }
    }
  }

  // A miss changes nothing else.
  claim if succeeds {
    every track in @tracks {
      any was in old @tracks {
        only_gains(track, was, miss_for(was.id, result.missed, view))
      }
    }
  }

  claim if succeeds {
    every track in @cleared.value {
      (any was in old @cleared.value { identical(track, was) }) or any was in old @tracks {
        result.cleared.has(was.id) and only_gains(track, was, miss_for(was.id, result.missed, view))
      }
    }
  }

  if now - view.frame.time > @tuning.forget_after.ms() { return ViewOutcome { action: :expired } }
  if @viewed.has(view.frame) { return ViewOutcome { action: :repeat } }
  if @room_used() >= @limits.sightings { fail Refusal.too_many_sightings }
  @viewed.add(view.frame)
  missed = @give_misses(view, now)
  ViewOutcome { action: :counted, missed, cleared: @clear_missing() }
}

// Returns the ids of the tracks that the view missed.
fn Tracker.give_misses(edit self, view: View, now: Time) -> List<Int> {
  claim identical(self, Tracker { ..old self, tracks: @tracks })
  claim lists_missed(result, old @tracks, view, now, @tuning)
  claim @tracks.size == old @tracks.size
    and every k, was in old @tracks { only_gains(@tracks[k], was, miss_for(was.id, result, view)) }

  var missed = List<Int>()
  for edit track in @tracks {
    // This report's estimates may have moved a track out of range, and so off the map.
    if view.misses(track.estimate, @tuning) and not track.estimate.is_expired(now, @tuning) {
      track.misses.push(view.frame.time)
      missed.push(track.id)
    }
  }

  missed
}

// Takes the tracks that have enough misses off the map, and returns their ids.
fn Tracker.clear_missing(edit self) -> List<Int> {
  spec leaving = (old @tracks).filter(track => track.misses.size >= old @tuning.misses)

  claim identical(self, Tracker { ..old self, tracks: @tracks, cleared: @cleared })
  claim result == leaving.map(track => track.id)
  claim identical(@tracks, (old @tracks).filter(track => track.misses.size < @tuning.misses))
  claim if leaving.is_empty() {
    identical(@cleared, old @cleared)
  } else {
    identical(@cleared.value[..], (old @cleared.value + leaving).last_items(@limits.cleared))
  }

  limit = @tuning.misses
  missing = @tracks.filter(track => track.misses.size >= limit)
  if missing.is_empty() { return [] }  // This saves copying the cleared tracks.
  @tracks.retain(track => track.misses.size < limit)
  @cleared.edit_value(cleared => {
    cleared.extend(missing)
    cleared.remove_range(0, max(cleared.size - @limits.cleared, 0))
  })

  missing.map(track => track.id)
}

// Returns the cleared tracks that some estimate is old enough to match. Most reports have none.
fn Tracker.cleared_since(self, report: [Estimate]) -> List<Track> {
  claim ids_differ(result)
  claim every track in result {
    any kept in @cleared.value { identical(track, kept) }
  }

  claim every kept in @cleared.value {
    if any estimate in report { is_late_for(estimate, kept, @tuning) } {
      any track in result { identical(track, kept) }
    }
  }

  earliest = report.map(estimate => estimate.history.newest()).min() else return []
  @cleared.value.filter(track => track.is_missed_only_after(earliest))
}

// Unnamed sightings count as having gone to a cleared track too, so that the node knows them if
// their names come later.
fn Tracker.remember_unnamed(edit self, report: [Estimate], outcomes: [Outcome]) {
  claim identical(self, Tracker { ..old self, cleared: @cleared })
  claim only_notes_unnamed(report, outcomes, old @cleared.value, @cleared.value)

  if not outcomes.any(outcome => outcome.action is :gone) { return }
  @cleared = Frozen.of(@cleared.value.map(track => {
    at = outcomes.find(Outcome { action: :gone, track: track.id }) else return track
    Track {
      ..track,
      unknown_until: history.later(track.unknown_until, report[at].history.unlisted_until),
    }
  }))
}
