// What a view does to the map.
part of tracker

// What became of a report's view.
pub data ViewOutcome is Json { action: ViewAction, missed: List<Int> = [], cleared: List<Int> = [] }
pub type ViewAction = counted | repeat | expired

fn Tracker.take_view(edit self, view: View, now: Time) -> ViewOutcome {
  if now - view.frame.time > @tuning.forget_after.ms() { return ViewOutcome { action: :expired } }
  if @viewed.has(view.frame) { return ViewOutcome { action: :repeat } }
  if @room_used() >= @limits.sightings { fail Refusal.too_many_sightings }
  @viewed.add(view.frame)
  missed = @give_misses(view, now)
  ViewOutcome { action: :counted, missed, cleared: @clear_missing() }
}

// Returns the ids of the tracks that the view missed.
fn Tracker.give_misses(edit self, view: View, now: Time) -> List<Int> {
  var missed = List<Int>()
  for edit track in @tracks {
    // This report's estimates may have moved a track out of range, and so off the map.
    if view.misses(track.estimate, @tuning) and not track.estimate.is_expired(now, @tuning) {
      track.misses.push(view.frame.time)
      missed.push(track.id)
    }
  }

  missed
}

// Takes the tracks that have enough misses off the map, and returns their ids.
fn Tracker.clear_missing(edit self) -> List<Int> {
  limit = @tuning.misses
  missing = @tracks.filter(track => track.misses.size >= limit)
  @tracks.retain(track => track.misses.size < limit)
  missing.map(track => track.id)
}
