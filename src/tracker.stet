// The shared map, and what a report does to it.
import json { Json }
import ./estimate { Estimate }
import ./node_clock { Time }
import ./tuning { Tuning }

pub const max_tracks = 500

pub data Track { id: Int, estimate: Estimate }

// What became of one estimate in a report.
pub data Outcome is Json { action: Action, track: Int? }
pub type Action = started | expired

pub type Refusal = from_the_future | too_many_tracks

pub type Tracker { tuning: Tuning, tracks: List<Track> = [], next_id: Int = 1 }

pub fn Tracker.new(tuning: Tuning) -> Tracker { Tracker { tuning } }

// Returns the tracks that haven't expired, with their uncertainty grown to `now`.
pub fn Tracker.map_at(self, now: Time) -> List<Track> {
  @tracks
    .filter(track => not track.estimate.is_expired(now, @tuning))
    .map(track => Track { id: track.id, estimate: track.estimate.aged(now, @tuning) })
}

// Returns an outcome for each estimate, in order. `now` must never go back. After a refusal,
// discard the tracker, since it may hold part of the report.
pub fn Tracker.absorb(edit self, report: [Estimate], now: Time) -> List<Outcome> {
  if report.any(estimate => estimate.time > now) { fail Refusal.from_the_future }
  tuning = @tuning
  @tracks.retain(track => not track.estimate.is_expired(now, tuning))

  var outcomes = List<Outcome>()
  for estimate in report {
    outcomes.push(
      if estimate.is_expired(now, tuning) {
        Outcome { action: :expired, track: none }
      } else {
        Outcome { action: :started, track: @start_track(estimate) }
      }
    )
  }

  outcomes
}

fn Tracker.start_track(edit self, estimate: Estimate) -> Int {
  if @tracks.size >= max_tracks { fail Refusal.too_many_tracks }
  id = @next_id
  @next_id += 1
  @tracks.push(Track { id, estimate })
  id
}
