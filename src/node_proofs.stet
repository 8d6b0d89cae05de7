// Why the claims in node.stet hold: the tracker's records agree with the log, and each report keeps
// them so.
part of tracker

// Nothing that matters about this exchange has been lost.
spec fn Tracker.remembers(self, past: Exchange) -> Bool {
  (every outcome in past.reply.outcomes {
    if outcome.track is some(id) and outcome.went_into(id) { id < @next_id }
  })
    and every sighting: Sighting {
      every id: Int {
        if is_put_into(sighting, id, past.report, past.reply.outcomes) { @heard.has(sighting) }
      }
    }
    and every track in @tracks { covers(track, past) }
}

spec fn covers(track: Track, past: Exchange) -> Bool {
  every sighting: Sighting {
    (if is_put_into(sighting, track.id, past.report, past.reply.outcomes) {
      track.estimate.history.may_hold(sighting)
    })
      and if past.put_unnamed(sighting, track.id) {
        track.may_hold_unnamed(sighting) and track.estimate.history.may_hold(sighting)
      }
  }
}

// Nothing has been made up.
spec fn Tracker.knows_only(self, log: [Exchange]) -> Bool {
  every sighting: Sighting {
    (if @heard.has(sighting) and sighting.is_recent(@sent.latest(), @tuning) {
      was_named(sighting, log)
    })
      and every track in @tracks {
        if track.may_hold_unnamed(sighting) { went_in_unnamed(sighting, track.id, log) }
      }
  }
}

// What `absorb` claims, as far as these proofs need it.
spec fn is_step(latest: Exchange, before: Tracker, after: Tracker) -> Bool {
  (report, outcomes, now) = (latest.report, latest.reply.outcomes, latest.reply.time)
  identical(after.tuning, before.tuning)
    and after.next_id >= before.next_id
    and outcomes.size == report.size
    and is_recorded(after.tracks, now, before.sent, after.sent)
    and every sighting: Sighting {
      if after.heard.has(sighting) {
        has_heard(sighting, before, now) or is_named_in(report, sighting)
      } else {
        not before.heard.has(sighting)
      }
    }
    and every i, outcome in outcomes {
      if outcome.track is some(id) and outcome.went_into(id) {
        id < after.next_id and is_heard(report[i], after.heard)
      }
    }
    and tracks_differ(outcomes)
    and every track in after.tracks { has_source(track, report, outcomes, before) }
}

proof fn keeps_step(log: [Exchange], latest: Exchange, before: Tracker, after: Tracker) {
  require is_step(latest, before, after)
  require every past in log { before.remembers(past) }, before.knows_only(log)

  claim every past in log + [latest] { after.remembers(past) }
  claim after.knows_only(log + [latest])

  prove every past in log { after.remembers(past) } by {
    still_remembers(past, latest, before, after)
  }

  remembers_latest(latest, before, after)
  still_knows_only(log, latest, before, after)
}

proof fn still_remembers(past: Exchange, latest: Exchange, before: Tracker, after: Tracker) {
  require is_step(latest, before, after), before.remembers(past)

  claim after.remembers(past)
}

proof fn remembers_latest(latest: Exchange, before: Tracker, after: Tracker) {
  require is_step(latest, before, after)

  claim after.remembers(latest)
}

proof fn still_knows_only(log: [Exchange], latest: Exchange, before: Tracker, after: Tracker) {
  require is_step(latest, before, after), before.knows_only(log)

  claim after.knows_only(log + [latest])
}
