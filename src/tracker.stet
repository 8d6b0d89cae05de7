// The shared map, and what a report does to it.
import json { Json }
import shared_state { Visitor }
import ./estimate { Estimate }
import ./heard { Heard }
import ./matching
import ./node_clock { Time }
import ./track { Track }
import ./tuning { Tuning }

pub const max_tracks = 500
const max_sightings = 1_000_000

// What became of one estimate in a report.
pub data Outcome is Json { action: Action, track: Int? }
pub type Action = started | fused | intersected | repeat | expired

pub type Refusal = from_the_future | too_many_tracks | too_many_sightings

pub type Tracker {
  tuning: Tuning,
  tracks: List<Track> = [],
  heard: Heard = Heard(),
  next_id: Int = 1,
}

pub fn Tracker.new(tuning: Tuning) -> Tracker { Tracker { tuning } }

pub fn Tracker.visit_tables(edit self, edit visitor: Visitor) { @heard.visit_tables(edit visitor) }

// Returns the tracks that haven't expired, with their uncertainty grown to `now`.
pub fn Tracker.map_at(self, now: Time) -> List<Track> {
  @tracks
    .filter(track => not track.estimate.is_expired(now, @tuning))
    .map(track => Track { ..track, estimate: track.estimate.aged(now, @tuning) })
}

// Returns an outcome for each estimate, in order. `now` must never go back. After a refusal,
// discard the tracker, since it may hold part of the report.
pub fn Tracker.absorb(edit self, report: [Estimate], now: Time) -> List<Outcome> {
  if report.any(estimate => estimate.time > now) { fail Refusal.from_the_future }
  tuning = @tuning
  @tracks.retain(track => not track.estimate.is_expired(now, tuning))
  @heard.forget_before(now - tuning.forget_after.ms())

  pairs = @pair_up(report, now)
  var outcomes = List<Outcome>()
  for at, estimate in report { outcomes.push(@apply(estimate, pairs[at], now)) }

  // This comes last, so that one estimate doesn't make another in its report look like a repeat.
  @remember(report, outcomes)
  outcomes
}

// Repeats take part too. If a report has an echo of a track and a new ball beside it, the echo
// keeps the new ball out of that track.
fn Tracker.pair_up(self, report: [Estimate], now: Time) -> List<Size?> {
  beliefs = report.map(estimate => {
    if estimate.is_expired(now, @tuning) { none } else { some(estimate.belief_at(now, @tuning)) }
  })

  related_ids = report.map(estimate => {
    Set.of(estimate.history.listed.filter_map(sighting => @heard.track_of(sighting)))
  })

  matching.pair_up(
    beliefs,
    @tracks.map(track => track.estimate.belief_at(now, @tuning)),
    @tuning.gate,
    (row, column) => related_ids[row].has(@tracks[column].id),
  )
}

fn Tracker.apply(edit self, estimate: Estimate, pair: Size?, now: Time) -> Outcome {
  if estimate.is_expired(now, @tuning) { return Outcome { action: :expired, track: none } }
  if estimate.history.listed.all(sighting => @heard.has(sighting)) {
    return Outcome { action: :repeat, track: pair.map(position => @tracks[position].id) }
  }

  position = pair else return Outcome { action: :started, track: @start_track(estimate) }
  method = @tracks[position].method_for(estimate, @heard)
  @tracks[position] = @tracks[position].updated(estimate, method, @tuning)
  Outcome {
    action: if method is :full { :fused } else { :intersected },
    track: @tracks[position].id,
  }
}

fn Tracker.remember(edit self, report: [Estimate], outcomes: [Outcome]) {
  for at, estimate in report {
    @heard.add(estimate.history.listed, outcomes[at].track)
    @heard.add([estimate.fingerprint()], outcomes[at].track)
  }

  if @heard.size() > max_sightings { fail Refusal.too_many_sightings }
}

fn Tracker.start_track(edit self, estimate: Estimate) -> Int {
  if @tracks.size >= max_tracks { fail Refusal.too_many_tracks }
  id = @next_id
  @next_id += 1
  @tracks.push(Track.start(id, estimate))
  id
}
