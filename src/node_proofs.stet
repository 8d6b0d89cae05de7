// Why the claims in node.stet hold: the tracker's records agree with the log, and each report keeps
// them so.
part of tracker

// Nothing that matters about this exchange has been lost.
spec fn Tracker.remembers(self, past: Exchange) -> Bool {
  (every outcome in past.reply.outcomes {
    if outcome.track is some(id) and outcome.went_to(id) { id < @next_id }
  })
    and every sighting: Sighting {
      every id: Int {
        if is_put_into(sighting, id, past.report, past.reply.outcomes) {
          @heard.has(sighting) and (sighting.robot == "?" or @heard.went_into(sighting, id))
        }
      }
    }
    and every track in @tracks { covers(track, past) }
    and every i, sent in past.report {
      are_real_names_heard(sent, @heard)
        and (past.was_repeat(i) or are_all_names_heard(sent, @heard))
        and (@heard.has(sent.fingerprint()) or @would_know(sent.time, sent.belief))
    }
    and every shown in past.reply.map {
      are_all_names_heard(shown.estimate, @heard) and every belief: Belief {
        if shown.estimate.belief == belief { @would_know(shown.estimate.time, belief) }
      }
    }
}

// A bare copy with these numbers would be found among the replies, or be too old.
spec fn Tracker.would_know(self, time: Time, belief: Belief) -> Bool {
  @sent.latest() - time > @tuning.forget_after.ms()
    or any id: Int { @sent.has(Showing { id, time, belief }) }
}

spec fn covers(track: Track, past: Exchange) -> Bool {
  every sighting: Sighting {
    (if is_put_into(sighting, track.id, past.report, past.reply.outcomes) {
      track.estimate.history.may_hold(sighting)
    })
      and if past.put_unnamed(sighting, track.id) {
        track.may_hold_unnamed(sighting) and track.estimate.history.may_hold(sighting)
      }
  }
}

// Nothing has been made up.
spec fn Tracker.knows_only(self, log: [Exchange]) -> Bool {
  every sighting: Sighting {
    (if @heard.has(sighting) and sighting.is_recent(@sent.latest(), @tuning) {
      was_named(sighting, log) and not @heard.has_forgotten(sighting)
    })
      and every id: Int {
        if sighting.robot != "?" and @heard.went_into(sighting, id) {
          went_in_named(sighting, id, log)
        }
      }
      and (every track in @cleared.value {
        if track.may_hold_unnamed(sighting) { went_in_unnamed(sighting, track.id, log) }
      })
      and every track in @tracks {
        (if track.may_hold_unnamed(sighting) { went_in_unnamed(sighting, track.id, log) })
          and if track.estimate.history.listed.has(sighting) {
            went_in_named(sighting, track.id, log)
          }
      }
  }
}

// The tracks are still those that this reply showed.
spec fn Tracker.is_shown_by(self, reply: Reply) -> Bool {
  reply.time == @sent.latest() and every shown in reply.map {
    any track in @tracks { is_shown_as(track, shown, reply.time, @tuning) }
  }
}

// What `absorb` claims about sightings and replies. `absorbs_view` has its claims about views.
spec fn absorbs_sightings(latest: Exchange, before: Tracker, after: Tracker) -> Bool {
  (report, outcomes, now) = (latest.report, latest.reply.outcomes, latest.reply.time)
  is_heard_step(report, outcomes, before, after, now)
    and is_map_step(report, latest.view, latest.reply.receipt(), before, after)
    and is_recorded(after.tracks, now, before.sent, after.sent)
    and every shown in latest.reply.map {
      any track in after.tracks { is_shown_as(track, shown, now, after.tuning) }
    }
}

proof fn keeps_step(log: [Exchange], latest: Exchange, before: Tracker, after: Tracker) {
  require absorbs_sightings(latest, before, after)
  require every past in log { before.remembers(past) }, before.knows_only(log)

  claim every past in log + [latest] { after.remembers(past) }
  claim after.knows_only(log + [latest])

  prove every past in log { after.remembers(past) } by {
    still_remembers(past, latest, before, after)
  }

  remembers_latest(latest, before, after)
  still_knows_only(log, latest, before, after)
}

proof fn still_remembers(past: Exchange, latest: Exchange, before: Tracker, after: Tracker) {
  require absorbs_sightings(latest, before, after), before.remembers(past)

  claim after.remembers(past)
}

proof fn remembers_latest(latest: Exchange, before: Tracker, after: Tracker) {
  require absorbs_sightings(latest, before, after)
  require every track in before.tracks { are_all_names_heard(track.estimate, before.heard) }

  claim after.remembers(latest)

  prove every track in after.tracks { are_all_names_heard(track.estimate, after.heard) }

  prove every track in after.tracks { covers(track, latest) } by {
    covers_latest(track, latest, before, after)
  }

  now = latest.reply.time
  prove every shown in latest.reply.map {
    every belief: Belief {
      if shown.estimate.belief == belief {
        after.sent.has(Showing { id: shown.id, time: now, belief })
      }
    }
  }
}

proof fn covers_latest(track: Track, latest: Exchange, before: Tracker, after: Tracker) {
  require absorbs_sightings(latest, before, after)
  require is_result(track, latest.report, latest.view, latest.reply.receipt(), before)

  claim covers(track, latest)
}

proof fn still_knows_only(log: [Exchange], latest: Exchange, before: Tracker, after: Tracker) {
  require absorbs_sightings(latest, before, after), before.knows_only(log)

  claim after.knows_only(log + [latest])
}

proof fn is_old_news(estimate: Estimate, log: [Exchange], before: Tracker, now: Time) {
  require every past in log { before.remembers(past) }, before.sent.latest() <= now
  require has_no_new_sighting(estimate, log) or is_resent(estimate, log)

  claim is_repeat(estimate, before, now)
}

proof fn shares_nothing(
  estimate: Estimate,
  track: Track,
  log: [Exchange],
  before: Tracker,
  now: Time,
) {
  require every past in log { before.remembers(past) }
  require any was in before.tracks { identical(track, was) }
  require is_independent(estimate, track, before, now)

  claim is_new_to(estimate, track.id, log)
}

proof fn is_cautious_for_a_reason(
  estimate: Estimate,
  track: Track,
  known: [Track],
  log: [Exchange],
  before: Tracker,
  now: Time,
) {
  require before.knows_only(log), before.sent.latest() <= now
  require every each in known {
    any was in before.tracks { identical(each, was) }
  }

  require any each in known { identical(each, track) }
  require is_relabeled(estimate, known, before, now)
    or not is_independent(estimate, track, before, now)

  claim may_overlap(estimate, track.id, log, now, before.tuning)
}

proof fn does_not_mix(estimate: Estimate, id: Int, log: [Exchange], before: Tracker, now: Time) {
  require every past in log { before.remembers(past) }, before.knows_only(log)
  require before.sent.latest() <= now
  require id >= before.next_id or not would_mix(estimate, id, before, now)

  claim keeps_balls_apart(estimate, id, log, now, before.tuning)
}

proof fn map_fades(previous: Reply, latest: Exchange, before: Tracker, after: Tracker) {
  require absorbs_sightings(latest, before, after),
    before.is_shown_by(previous),
    ids_differ(before.tracks)

  claim unseen_balls_fade(previous, latest.reply)

  (then, now, tuning) = (previous.time, latest.reply.time, before.tuning)
  prove every track in before.tracks {
    if track.estimate.time <= then
        and track.estimate.belief_at(then, tuning).is_in_range()
        and track.estimate.belief_at(now, tuning).is_in_range() {
      rounded(track.estimate.belief_at(now, tuning), tuning.decimals)
        .is_faded_from(rounded(track.estimate.belief_at(then, tuning), tuning.decimals))
    }
  } by {
    only_fades(track.estimate, then, now, tuning)
    rounding_keeps_fading(
      track.estimate.belief_at(then, tuning),
      track.estimate.belief_at(now, tuning),
      tuning.decimals,
    )
  }
}

proof fn map_is_honest(reply: Reply, log: [Exchange], tracker: Tracker) {
  require every past in log { tracker.remembers(past) },
    tracker.knows_only(log),
    tracker.is_shown_by(reply)

  claim every track in reply.map { has_honest_history(track, log) }
  claim every track in reply.map { has_recent_sighting(track, log, reply.time, tracker.tuning) }
}
