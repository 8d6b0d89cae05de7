// What a view does to the map.
part of tracker

// What became of a report's view.
pub data ViewOutcome is Json { action: ViewAction, missed: List<Int> = [], cleared: List<Int> = [] }
pub type ViewAction = counted | repeat | expired

fn Tracker.take_view(edit self, view: View, now: Time) -> ViewOutcome {
  if now - view.frame.time > @tuning.forget_after.ms() { return ViewOutcome { action: :expired } }
  if @viewed.has(view.frame) { return ViewOutcome { action: :repeat } }
  if @room_used() >= @limits.sightings { fail Refusal.too_many_sightings }
  @viewed.add(view.frame)
  missed = @give_misses(view, now)
  ViewOutcome { action: :counted, missed, cleared: @clear_missing() }
}

// Returns the ids of the tracks that the view missed.
fn Tracker.give_misses(edit self, view: View, now: Time) -> List<Int> {
  var missed = List<Int>()
  for edit track in @tracks {
    // This report's estimates may have moved a track out of range, and so off the map.
    if view.misses(track.estimate, @tuning) and not track.estimate.is_expired(now, @tuning) {
      track.misses.push(view.frame.time)
      missed.push(track.id)
    }
  }

  missed
}

// Takes the tracks that have enough misses off the map, and returns their ids.
fn Tracker.clear_missing(edit self) -> List<Int> {
  limit = @tuning.misses
  missing = @tracks.filter(track => track.misses.size >= limit)
  if missing.is_empty() { return [] }  // This saves copying the cleared tracks.
  @tracks.retain(track => track.misses.size < limit)
  @cleared.edit_value(cleared => {
    cleared.extend(missing)
    cleared.remove_range(0, max(cleared.size - @limits.cleared, 0))
  })

  missing.map(track => track.id)
}

// Returns the cleared tracks that some estimate is old enough to match. Most reports have none.
fn Tracker.cleared_since(self, report: [Estimate]) -> List<Track> {
  earliest = report.map(estimate => estimate.history.newest()).min() else return []
  @cleared.value.filter(track => track.is_missed_only_after(earliest))
}

// Unnamed sightings count as having gone to a cleared track too, so that the node knows them if
// their names come later.
fn Tracker.remember_unnamed(edit self, report: [Estimate], outcomes: [Outcome]) {
  if not outcomes.any(outcome => outcome.action is :gone) { return }
  @cleared = Frozen.of(@cleared.value.map(track => {
    at = outcomes.find(Outcome { action: :gone, track: track.id }) else return track
    Track {
      ..track,
      unknown_until: history.later(track.unknown_until, report[at].history.unlisted_until),
    }
  }))
}
