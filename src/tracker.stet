// The shared map, and what a report does to it.
import json { Json }
import ./belief { Belief }

pub const max_tracks = 500

pub data Track { id: Int, belief: Belief }

// What became of one estimate in a report.
pub data Outcome is Json { action: Action, track: Int }
pub type Action = | started

pub type Refusal = | too_many_tracks

pub type Tracker { pub readonly tracks: List<Track> = [], next_id: Int = 1 }

pub fn Tracker.new() -> Tracker { Tracker {} }

// Returns an outcome for each estimate, in order. After a refusal, discard the tracker, since it
// may hold part of the report.
pub fn Tracker.absorb(edit self, report: [Belief]) -> List<Outcome> {
  var outcomes = List<Outcome>()
  for belief in report { outcomes.push(@start_track(belief)) }

  outcomes
}

fn Tracker.start_track(edit self, belief: Belief) -> Outcome {
  if @tracks.size >= max_tracks { fail Refusal.too_many_tracks }
  id = @next_id
  @next_id += 1
  @tracks.push(Track { id, belief })
  Outcome { action: :started, track: id }
}
