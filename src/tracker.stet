// The shared map, and what a report does to it.
// Each estimate gets its standing in listing.stet, a track in choices.stet, and its outcome in
// outcomes.stet. Then clearing.stet takes the view.
part listing
part choices
part outcomes
part clearing
part clearing_rules
part clearing_proofs
part tracker_rules
part tracker_proofs
part node
part node_rules
part node_proofs

import json { Json }
import shared_state { Visitor }
import ./belief { Belief }
import ./estimate { Estimate, only_fades }
import ./heard { Heard }
import ./history { Frame, Sighting }
import ./matching { Round }
import ./node_clock { Time }
import ./rounding { are_within_unit, rounded, rounding_keeps_fading }
import ./sent { Sent, Showing }
import ./track { Method, Track }
import ./tuning { Tuning }
import ./view { View }
import ./viewed { Viewed }

pub const max_tracks = 500

// How much the node has room for. Tests pass smaller numbers.
pub data Limits { tracks: Size = max_tracks, sightings: Size = 1_000_000, cleared: Size = 500 }

pub data Receipt { outcomes: List<Outcome>, view: ViewOutcome? }

pub type Refusal = from_the_future | view_from_the_future | too_many_tracks | too_many_sightings

pub type Tracker {
  tuning: Tuning,
  limits: Limits,
  tracks: List<Track> = [],
  cleared: Frozen<List<Track>> = Frozen.of([]),  // oldest first, and not copied for each draft
  heard: Heard = Heard(),
  viewed: Viewed = Viewed(),
  sent: Sent,
  next_id: Int = 1,
}
  // No id is given out twice.
  claim every track in @tracks { track.id < @next_id }
  claim ids_differ(@tracks)
  claim identical(@sent.tuning, @tuning)
  // A track that has left never comes back.
  claim every id: Int {
    if @heard.has_left(id) { id < @next_id }
  }
  claim every track in @tracks { not @heard.has_left(track.id) }
  // A cleared track keeps its id, and its frames still know it.
  claim every track in @cleared.value {
    track.id < @next_id and not @heard.has_left(track.id) and not has_id(@tracks, track.id)
  }
  claim ids_differ(@cleared.value)

pub fn Tracker.new(tuning: Tuning, limits: Limits = Limits {}) -> Tracker {
  Tracker { tuning, limits, sent: Sent(tuning) }
}

pub fn Tracker.visit_tables(edit self, edit visitor: Visitor) {
  @heard.visit_tables(edit visitor)
  @viewed.visit_tables(edit visitor)
  @sent.visit_tables(edit visitor)
}

fn Tracker.room_used(self) -> Int { @heard.size() + @viewed.size() }

// Returns the tracks that haven't expired, aged to `now` and rounded for a reply.
pub fn Tracker.map_at(self, now: Time) -> List<Track> {
  // It shows each track that hasn't expired, once, and nothing else.
  claim every track in @tracks {
    track.estimate.is_expired(now, @tuning)
      or any shown in result { is_shown_as(track, shown, now, @tuning) }
  }

  claim every shown in result {
    any track in @tracks {
      not track.estimate.is_expired(now, @tuning) and is_shown_as(track, shown, now, @tuning)
    }
  }

  claim ids_differ(result)

  @tracks
    .filter(track => not track.estimate.is_expired(now, @tuning))
    .map(track => Track { ..track, estimate: track.estimate.shown_at(now, @tuning) })
}

// Takes a report's estimates and then its view, and records that `map_at(now)` is sent in reply.
// It panics if `now` goes back. After a refusal, discard the tracker, since it may hold part of the
// report.
pub fn Tracker.absorb(edit self, report: [Estimate], now: Time, view: View? = none) -> Receipt {
  spec known = (old @tracks).filter(track => not track.estimate.is_expired(now, old @tuning))

  claim (fails :view_from_the_future) == (view is some(given) and given.frame.time > now)

  // The estimates are taken once, and then the view, and only they can refuse the report.
  claim before Tracker.take_estimates(_, given, time) {
    identical(given, report) and time == now and not Tracker.take_estimates called
  }

  claim before Tracker.take_view(_, given, time) {
    identical(some(given), view)
      and time == now
      and Tracker.take_estimates returned _
      and not Tracker.take_view called
  }

  claim if fails {
    fails :view_from_the_future or Tracker.take_estimates failed _ or Tracker.take_view failed _
  }

  claim if succeeds {
    (last Tracker.take_estimates returned outcomes and outcomes == result.outcomes)
      and if view is none {
        result.view is none
      } else {
        last Tracker.take_view returned seen and result.view == seen
      }
  }

  claim if succeeds { is_heard_step(report, result.outcomes, old self, self, now) }
  claim if succeeds { is_map_step(report, view, result, old self, self) }
  claim if succeeds { is_view_step(view, result, old self, self, now) }
  claim if succeeds { is_clearing_step(report, view, result, old self, self) }

  // Without a view, the tracks are just as the outcomes say.
  claim if succeeds and view is none {
    changes_only_as(result.outcomes, known, @tracks) and every i, estimate in report {
      is_carried_out(result.outcomes[i], estimate, known, @tracks, old self, now)
    }
  }

  // A track only leaves by expiring, or by being cleared.
  claim if succeeds {
    every id: Int {
      if any track in old @tracks {
        track.id == id and not track.estimate.is_expired(now, @tuning)
      } or any outcome in result.outcomes { outcome.went_into(id) } {
        has_id(@tracks, id) or result.has_cleared(id)
      }
    }
  }

  // The node knows this reply and its other recent ones, and takes nothing else for a reply.
  claim if succeeds { is_recorded(@tracks, now, old @sent, @sent) }

  if view is some(given) and given.frame.time > now { fail Refusal.view_from_the_future }
  var receipt = Receipt { outcomes: @take_estimates(report, now), view: none }
  if view is some(given) { receipt.view = @take_view(given, now) }
  @sent.forget_before(now - @tuning.forget_after.ms())
  @sent.add(@tracks, now)
  receipt
}

// Returns an outcome for each estimate, in order.
fn Tracker.take_estimates(edit self, report: [Estimate], now: Time) -> List<Outcome> {
  spec known = (old @tracks).filter(track => not track.estimate.is_expired(now, old @tuning))

  // **Refusals.** A report is taken unless it's from the future, or may not fit.
  claim (fails :from_the_future) == any estimate in report { estimate.time > now }
  claim never fails :view_from_the_future
  claim if fails :too_many_tracks { known.size + report.size > @limits.tracks }
  claim if fails :too_many_sightings { old @room_used() + most_room(report) > @limits.sightings }

  // **Memory.** What was heard stays heard, and the node would now know all of this report.
  claim every sighting: Sighting {
    if (old @heard).has(sighting) { @heard.has(sighting) }
  }

  claim if succeeds {
    every i, estimate in report { is_remembered(estimate, result[i], @heard, old @sent) }
  }

  // No other recent sighting counts as heard.
  claim every sighting: Sighting {
    if @heard.has(sighting) {
      is_heard_or_old(sighting, old self, now) or is_named_in(report, sighting)
    }
  }

  claim every sighting: Sighting {
    if @heard.has_forgotten(sighting) {
      (old @heard).has_forgotten(sighting) or not sighting.is_recent(now, @tuning)
    }
  }

  // Only old views are forgotten.
  claim every frame: Frame {
    frame.time < now - @tuning.forget_after.ms() or @viewed.has(frame) == (old @viewed).has(frame)
  }

  // A recent sighting stays with the track that it first went to.
  claim if succeeds {
    every sighting: Sighting {
      if sighting.is_recent(now, old @tuning) {
        has_first_track(sighting, report, result, old @heard, @heard)
      }
    }
  }

  // **Two balls.** Two estimates never get the same track.
  claim if succeeds { result.size == report.size and tracks_differ(result) }

  // Nor does anything go into a track beside a copy of it.
  claim if succeeds { are_copies_heeded(report, result, known, old self, now) }

  // **One ball** that's listed twice counts once.
  claim if succeeds { counts_each_ball_once(report, result) }

  // **Outcomes.** Each says just what became of its estimate.
  claim if succeeds {
    every i, estimate in report {
      is_right(result[i], report, i, known, old self, now)
        and is_carried_out(result[i], estimate, known, @tracks, old self, now)
    }
  }

  // Nothing else changes the tracks. So a report of repeats leaves them as silence would have.
  claim if succeeds { changes_only_as(result, known, @tracks) }
  claim if succeeds {
    every track in @tracks { has_source(track, report, result, old self) }
  }

  claim if succeeds {
    only_notes_unnamed(report, result, old @cleared.value, @cleared.value)
  }

  claim @next_id >= old @next_id

  // **One frame.** The node notes every track that a ball goes into, and adds no other of its
  // frame.
  claim if succeeds { are_intakes_noted(report, result, old @heard, @heard) }
  claim if succeeds {
    every i, estimate in report {
      if result[i].track is some(id) and result[i].action is :fused | :intersected | :gone {
        not would_mix(estimate, id, old self, now)
      }
    }
  }

  // **Far away.** News that's far from every track starts one of its own.
  claim if succeeds {
    every i, estimate in report {
      if is_news(estimate, old self, now)
          and not is_after_news(report, i, old self, now)
          and every track in known { not is_near(estimate, track, old @tuning) }
          and every track in old @cleared.value { not is_late_for(estimate, track, old @tuning) } {
        result[i].action is :started
      }
    }
  }

  // Other news joins a track if it can.
  claim if succeeds {
    every i, estimate in report {
      if result[i].action is :started { has_nowhere_to_go(estimate, result, known, old self) }
    }
  }

  // **Untouched tracks.** Neither a repeat nor a far estimate touches a track.
  claim if succeeds {
    @tracks.size >= known.size and every k, track in known {
      identical(@tracks[k], track) or any estimate in report {
        not is_repeat(estimate, old self, now) and is_near(estimate, track, old @tuning)
      }
    }
  }

  if report.any(estimate => estimate.time > now) { fail Refusal.from_the_future }
  tuning = @tuning
  @tracks.retain(track => not track.estimate.is_expired(now, tuning))
  oldest_kept = now - tuning.forget_after.ms()
  @heard.forget_before(oldest_kept)
  @viewed.forget_before(oldest_kept)
  ids = @tracks.map(track => track.id) + @cleared.value.map(track => track.id)
  @heard.forget_tracks_except(Set.of(ids), @next_id)
  proof forgetting_changes_no_method(report, known, old self, self, now)
  prove identical(@tracks, known)
  spec tidied = self
  outcomes = @update_tracks(report, now)
  prove every i in 0..report.size { is_right(outcomes[i], report, i, known, old self, now) }
  prove every i, estimate in report {
    is_carried_out(outcomes[i], estimate, known, @tracks, old self, now)
  }

  prove every i, estimate in report {
    if outcomes[i].action is :started { has_nowhere_to_go(estimate, outcomes, known, old self) }
  } by {
    forgetting_adds_no_bar(estimate, outcomes, known, old self, tidied)
  }

  prove every track in @tracks { has_source(track, report, outcomes, old self) }
  proof later_listings_are_repeats(report, outcomes, known, old self, now)
  proof only_near_news_goes_in(report, outcomes, known, old self, now)

  // This comes after, so that one estimate doesn't make another in its report look like a repeat.
  @remember(report, outcomes)
  @remember_unnamed(report, outcomes)
  outcomes
}

fn Tracker.remember(edit self, report: [Estimate], outcomes: [Outcome]) {
  proved require outcomes.size == report.size
  proved require every outcome in outcomes {
    if outcome.action is :expired { outcome.track is none }
  }

  proved require every i, outcome in outcomes {
    if outcome.action is :repeat {
      are_real_names_heard(report[i], @heard) or is_listed_earlier(report, i)
    }
  }

  claim identical(@tracks, old @tracks)
  claim are_intakes_noted(report, outcomes, old @heard, @heard)
  claim if fails {
    fails :too_many_sightings and old @room_used() + most_room(report) > @limits.sightings
  }

  claim every sighting: Sighting {
    if (old @heard).has(sighting) { @heard.has(sighting) }
  }

  claim every i, estimate in report { is_remembered(estimate, outcomes[i], @heard, old @sent) }

  claim every sighting: Sighting {
    if @heard.has(sighting) { (old @heard).has(sighting) or is_named_in(report, sighting) }
  }

  claim every sighting: Sighting {
    has_first_track(sighting, report, outcomes, old @heard, @heard)
  }

  for at, estimate in report {
    invariant @heard.size() <= old @heard.size() + most_room(report[..at])
    invariant identical(@sent, old @sent)
    invariant every sighting: Sighting {
      if (old @heard).has(sighting) { @heard.has(sighting) }
    }

    invariant every i in 0..at {
      outcomes[i].action is :repeat or are_all_names_heard(report[i], @heard)
    }

    invariant every i in 0..at { are_real_names_heard(report[i], @heard) }
    invariant every done in report[..at] {
      @heard.has(done.fingerprint()) or has_copied_numbers(done, old @sent)
    }

    // A repeat may match a track, but doesn't go into it.
    Outcome { action, track } = outcomes[at]
    if action is not :repeat { @heard.add(estimate.history.listed, track) }

    // A reply's numbers are known already, and a robot that sends back each would fill the memory.
    if not @is_copied_by(estimate) { @heard.add([estimate.fingerprint()], track) }
  }

  if @room_used() > @limits.sightings { fail Refusal.too_many_sightings }
}
