// What a view does to the map.
part of tracker

// What became of a report's view.
pub data ViewOutcome is Json { action: ViewAction }
pub type ViewAction = counted | repeat | expired

fn Tracker.take_view(edit self, view: View, now: Time) -> ViewOutcome {
  if now - view.frame.time > @tuning.forget_after.ms() { return ViewOutcome { action: :expired } }
  if @viewed.has(view.frame) { return ViewOutcome { action: :repeat } }
  if @room_used() >= @limits.sightings { fail Refusal.too_many_sightings }
  @viewed.add(view.frame)
  ViewOutcome { action: :counted }
}
