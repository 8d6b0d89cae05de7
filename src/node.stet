// The tracker as the robots see it. The claims here span a whole practice, and speak only of what
// was sent and replied, so they don't take the tracker's own records at their word.
part of tracker

pub data Reply { time: Time, outcomes: List<Outcome>, view: ViewOutcome?, map: List<Track> }

spec data Exchange { report: List<Estimate>, view: View?, reply: Reply }

pub type Node {
  tracker: Tracker,
  log: ProofOnly<List<Exchange>> = proof_only([]),  // every report that it has accepted
  is_whole: ProofOnly<Bool> = proof_only(true),     // false once it has refused one
}
  claim if @is_whole {
    every past in @log { @tracker.remembers(past) }
  }
  claim if @is_whole { @tracker.knows_only(@log) }
  claim if @is_whole { @tracker.knows_views(@log) and @tracker.knows_misses(@log) }
  claim if @is_whole and @log.last() is some(latest) { @tracker.is_shown_by(latest.reply) }

pub fn Node.new(tuning: Tuning, limits: Limits = Limits {}) -> Node {
  claim result.is_whole and result.log.is_empty()

  Node { tracker: Tracker(tuning, limits) }
}

pub fn Node.visit_tables(edit self, edit visitor: Visitor) {
  claim identical(@log, old @log) and @is_whole == old @is_whole
  claim identical(@tracker.tracks, old @tracker.tracks)

  @tracker.visit_tables(edit visitor)
}

// After a refusal, discard the node, since it may hold part of the report.
pub fn Node.answer(edit self, report: [Estimate], now: Time, view: View? = none) -> Reply {
  spec log = old @log
  spec tuning = old @tracker.tuning

  claim if succeeds {
    @is_whole == old @is_whole and identical(@log, log + [Exchange { report, view, reply: result }])
  }

  claim if succeeds {
    result.time == now and result.outcomes.size == report.size and tracks_differ(result.outcomes)
  }

  // The tracker gets the report once, and the reply has just its outcomes and its map.
  claim before Tracker.absorb(_, given, time, given_view) {
    identical(given, report)
      and time == now
      and identical(given_view, view)
      and not Tracker.absorb called
  }

  claim if fails { Tracker.absorb failed _ }
  claim if succeeds {
    last Tracker.absorb returned receipt
      and receipt.outcomes == result.outcomes
      and receipt.view == result.view
      and identical(result.map, @tracker.map_at(now))
  }

  // **Repeats.** Nothing that the node has heard or said before goes into a track.
  claim if succeeds and @is_whole {
    every i, estimate in report {
      if has_no_new_sighting(estimate, log) or is_resent(estimate, log) {
        result.outcomes[i].action is :repeat | :expired
      }
    }
  }

  // A repeat has no new, recent sighting of a robot's, unless its report has listed it already.
  claim if succeeds and @is_whole {
    every i, estimate in report {
      if result.outcomes[i].action is :repeat and not is_listed_earlier(report, i) {
        every sighting in estimate.history.listed {
          sighting.robot == "?" or was_named(sighting, log) or not sighting.is_recent(now, tuning)
        }
      }
    }
  }

  // **No sighting counts twice.** A fused estimate shares none, named or not, with any other that
  // went into its track.
  claim if succeeds and @is_whole {
    every i, outcome in result.outcomes {
      if outcome.action is :fused and outcome.track is some(id) { is_new_to(report[i], id, log) }
    }
  }

  // **Independent estimates are combined fully.** One is only intersected for a reason.
  claim if succeeds and @is_whole {
    every i, outcome in result.outcomes {
      if outcome.action is :intersected and outcome.track is some(id) {
        may_overlap(report[i], id, log, now, tuning)
      }
    }
  }

  // **A friend can tell too.** A track's history covers every sighting that went into it.
  claim if succeeds and @is_whole {
    every track in result.map { has_honest_history(track, @log) }
  }

  // **One frame.** No estimate brings a track a second ball from a recent frame, unless a friend
  // has mixed them: that ball was heard before, and one of the estimate's sightings is in the
  // track.
  claim if succeeds and @is_whole {
    every i, outcome in result.outcomes {
      if outcome.track is some(id) and outcome.went_to(id) {
        keeps_balls_apart(report[i], id, log, now, tuning)
      }
    }
  }

  // **A ball that nobody sees** stays where the last reply had it, and only gets less certain.
  claim if succeeds and @is_whole and log.last() is some(previous) {
    unseen_balls_fade(previous.reply, result)
  }

  // It's only on the map while a recent sighting has gone into it.
  claim if succeeds and @is_whole {
    every track in result.map { has_recent_sighting(track, @log, now, tuning) }
  }

  // **A view counts once,** if it's recent. One that doesn't count misses and clears nothing.
  claim if succeeds and @is_whole { counts_once(view, result, log, tuning) }

  // **Misses.** A track has one for each view that missed it after its newest sighting, so nothing
  // else cancels one. With enough of them, it's off the map.
  claim if succeeds and @is_whole {
    every track in result.map {
      has_true_misses(track, @log) and track.misses.size < tuning.misses
    }
  }

  // **Clearing** takes that many, all later than every sighting of the ball, and is for good.
  claim if succeeds and @is_whole and result.view is some(seen) {
    every id in seen.cleared { is_missing(id, @log, tuning) }
  }

  claim if succeeds and @is_whole {
    every track in result.map { not was_cleared(track.id, @log) }
  }

  claim if succeeds and @is_whole {
    every outcome in result.outcomes {
      if outcome.action is :gone and outcome.track is some(id) { was_cleared(id, log) }
    }
  }

  spec was_whole = @is_whole
  spec before = @tracker
  @is_whole = proof_only(false)
  Receipt { outcomes, view: seen } = @tracker.absorb(report, now, view)
  reply = Reply { time: now, outcomes, view: seen, map: @tracker.map_at(now) }
  spec latest = Exchange { report, view, reply }
  proof if was_whole { keeps_step(log, latest, before, @tracker) }
  prove every estimate in report {
    if was_whole and (has_no_new_sighting(estimate, log) or is_resent(estimate, log)) {
      is_repeat(estimate, before, now)
    }
  } by {
    is_old_news(estimate, log, before, now)
  }

  prove every i, outcome in reply.outcomes {
    every id: Int {
      if was_whole and outcome.went_to(id) { keeps_balls_apart(report[i], id, log, now, tuning) }
    }
  } by {
    does_not_mix(report[i], id, log, before, now)
  }

  spec known = before.tracks.filter(track => not track.estimate.is_expired(now, tuning))
  prove every estimate in report {
    every track in known {
      if was_whole
          and (is_relabeled(estimate, known, before, now)
            or not is_independent(estimate, track, before, now)) {
        may_overlap(estimate, track.id, log, now, tuning)
      }
    }
  } by {
    is_cautious_for_a_reason(estimate, track, known, log, before, now)
  }

  prove every estimate in report {
    every track in known {
      if was_whole and is_independent(estimate, track, before, now) {
        is_new_to(estimate, track.id, log)
      }
    }
  } by {
    shares_nothing(estimate, track, log, before, now)
  }

  proof if was_whole and log.last() is some(previous) {
    map_fades(previous.reply, latest, before, @tracker)
  }

  proof if was_whole { map_is_honest(reply, log + [latest], @tracker) }
  proof if was_whole { still_knows_views(log, latest, before, @tracker) }
  proof if was_whole { still_knows_misses(log, latest, before, @tracker) }
  proof if was_whole { clears_rightly(log, latest, before, @tracker) }
  proof if was_whole { map_has_true_misses(reply, log + [latest], @tracker) }
  @log = proof_only(log + [latest])
  @is_whole = proof_only(was_whole)
  reply
}
