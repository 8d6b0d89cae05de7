// The terms that the claims in node.stet use.
part of tracker

spec fn went_in_named(sighting: Sighting, id: Int, log: [Exchange]) -> Bool {
  any past in log { is_put_into(sighting, id, past.report, past.reply.outcomes) }
}

// It may have been in an estimate with an incomplete history that went into the track.
spec fn went_in_unnamed(sighting: Sighting, id: Int, log: [Exchange]) -> Bool {
  any past in log { past.put_unnamed(sighting, id) }
}

spec fn Exchange.put_unnamed(self, sighting: Sighting, id: Int) -> Bool {
  is_put_unnamed(sighting, id, @report, @reply.outcomes)
}

spec fn was_named(sighting: Sighting, log: [Exchange]) -> Bool {
  any past in log { is_named_in(past.report, sighting) }
}

spec fn is_new_to(estimate: Estimate, id: Int, log: [Exchange]) -> Bool {
  opaque
  every sighting: Sighting {
    if estimate.history.may_hold(sighting) {
      not went_in_named(sighting, id, log) and not went_in_unnamed(sighting, id, log)
    }
  }
}

// Its history is incomplete, or one of its sightings may have come before. That includes one that
// went into some other track unnamed, if these very numbers are known too.
spec fn may_overlap(
  estimate: Estimate,
  id: Int,
  log: [Exchange],
  now: Time,
  tuning: Tuning,
) -> Bool {
  estimate.history.unlisted_until is not none or any sighting in estimate.history.listed {
    not sighting.is_recent(now, tuning)
      or was_named(sighting, log)
      or went_in_unnamed(sighting, id, log)
      or (was_named(estimate.fingerprint(), log) and went_anywhere_unnamed(sighting, log))
  }
}

spec fn went_anywhere_unnamed(sighting: Sighting, log: [Exchange]) -> Bool {
  any id: Int { went_in_unnamed(sighting, id, log) }
}

spec fn has_no_new_sighting(estimate: Estimate, log: [Exchange]) -> Bool {
  every sighting in estimate.history.listed {
    any past in log { past.lists(sighting) }
  }
}

spec fn Exchange.was_repeat(self, position: Int) -> Bool {
  @reply.outcomes.get(position) is some(outcome) and outcome.action is :repeat
}

// The sighting was in a history that a robot sent, or that the map showed. The name that's made up
// for a repeat doesn't count.
spec fn Exchange.lists(self, sighting: Sighting) -> Bool {
  (any i, sent in @report {
    sent.history.listed.has(sighting) and not (sighting.robot == "?" and @was_repeat(i))
  }) or any shown in @reply.map { shown.estimate.history.listed.has(sighting) }
}

// It has numbers that the node has heard or said, and whatever is left of its history names no
// robot's sighting that's new.
spec fn is_resent(estimate: Estimate, log: [Exchange]) -> Bool {
  (any past in log { past.has_numbers_of(estimate) })
    and every sighting in estimate.history.listed {
      sighting.robot == "?" or any past in log { past.lists(sighting) }
    }
}

spec fn Exchange.has_numbers_of(self, estimate: Estimate) -> Bool {
  (any sent in @report {
    sent.time == estimate.time and identical(sent.belief, estimate.belief)
  })
    or any shown in @reply.map {
      shown.estimate.time == estimate.time and shown.estimate.belief == estimate.belief
    }
}

spec fn keeps_balls_apart(
  estimate: Estimate,
  id: Int,
  log: [Exchange],
  now: Time,
  tuning: Tuning,
) -> Bool {
  listed = estimate.history.listed
  every ball in listed {
    every other: Sighting {
      if ball.is_other_ball(other)
          and ball.is_recent(now, tuning)
          and went_in_named(other, id, log) {
        was_named(ball, log)
          and any shared in listed { shared.robot != "?" and went_in_named(shared, id, log) }
      }
    }
  }
}

spec fn has_honest_history(track: Track, log: [Exchange]) -> Bool {
  every sighting: Sighting {
    if went_in_named(sighting, track.id, log) or went_in_unnamed(sighting, track.id, log) {
      track.estimate.history.may_hold(sighting)
    }
  }
}

spec fn has_recent_sighting(track: Track, log: [Exchange], now: Time, tuning: Tuning) -> Bool {
  any sighting in track.estimate.history.listed {
    sighting.is_recent(now, tuning) and went_in_named(sighting, track.id, log)
  }
}

spec fn unseen_balls_fade(previous: Reply, reply: Reply) -> Bool {
  every earlier in previous.map {
    every track in reply.map {
      if track.id == earlier.id
          and every outcome in reply.outcomes { not outcome.went_into(track.id) } {
        track.estimate.belief.is_faded_from(earlier.estimate.belief)
          and track.estimate.history == earlier.estimate.history
      }
    }
  }
}

spec fn Reply.receipt(self) -> Receipt { Receipt { outcomes: @outcomes, view: @view } }

spec fn was_viewed(frame: Frame, log: [Exchange]) -> Bool {
  any past in log { past.view?.frame == frame }
}

spec fn counts_once(view: View?, reply: Reply, log: [Exchange], tuning: Tuning) -> Bool {
  opaque
  frame = view?.frame else return reply.view is none
  if reply.time - frame.time > tuning.forget_after.ms() {
    reply.view == ViewOutcome { action: :expired }
  } else if was_viewed(frame, log) {
    reply.view == ViewOutcome { action: :repeat }
  } else {
    reply.view is some(seen) and seen.action is :counted
  }
}

spec fn Exchange.miss_for(self, id: Int) -> Time? { @reply.receipt().miss_for(id, @view) }

// The time of each view whose reply said that it missed this track.
spec fn miss_times(id: Int, log: [Exchange]) -> [Time] {
  latest = log.last() else return []
  earlier = miss_times(id, log[..log.size - 1])
  if latest.miss_for(id) is some(time) { earlier + [time] } else { earlier }
}

spec fn later_than(times: [Time], time: Time) -> [Time] { times.filter(each => each > time) }

spec fn has_true_misses(track: Track, log: [Exchange]) -> Bool {
  opaque
  track.misses == later_than(miss_times(track.id, log), track.estimate.history.newest())
}

// Enough views have missed the track after any sighting that went into it.
spec fn is_missing(id: Int, log: [Exchange], tuning: Tuning) -> Bool {
  opaque
  every sighting: Sighting {
    if went_in_named(sighting, id, log) or went_in_unnamed(sighting, id, log) {
      later_than(miss_times(id, log), sighting.time).size >= tuning.misses
    }
  }
}

spec fn was_cleared(id: Int, log: [Exchange]) -> Bool {
  any past in log { past.reply.receipt().has_cleared(id) }
}
