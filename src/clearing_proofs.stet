// Why the claims on views in node.stet hold: the tracker's views and misses agree with the log, and
// each report keeps them so.
part of tracker

spec fn Tracker.knows_views(self, log: [Exchange]) -> Bool {
  opaque
  every frame: Frame {
    frame.time < @sent.latest() - @tuning.forget_after.ms()
      or @viewed.has(frame) == was_viewed(frame, log)
  }
}

spec fn Tracker.knows_misses(self, log: [Exchange]) -> Bool {
  opaque
  (every track in @tracks {
    has_true_misses(track, log) and track.misses.size < @tuning.misses
  })
    and every id: Int {
      (id < @next_id or miss_times(id, log).is_empty())
        and if was_cleared(id, log) {
          id < @next_id and not has_id(@tracks, id)
        } else {
          not has_id(@cleared.value, id)
        }
    }
}

// What `absorb` claims about views and misses. `absorbs_sightings` has its claims about sightings.
spec fn absorbs_view(latest: Exchange, before: Tracker, after: Tracker) -> Bool {
  receipt = latest.reply.receipt()
  identical(after.tuning, before.tuning)
    and after.next_id >= before.next_id
    and before.sent.latest() <= latest.reply.time
    and after.sent.latest() == latest.reply.time
    and is_map_step(latest.report, latest.view, receipt, before, after)
    and is_view_step(latest.view, receipt, before, after, latest.reply.time)
    and is_clearing_step(latest.report, latest.view, receipt, before, after)
}

proof fn still_knows_views(log: [Exchange], latest: Exchange, before: Tracker, after: Tracker) {
  require absorbs_view(latest, before, after), before.knows_views(log)

  claim after.knows_views(log + [latest])
  claim counts_once(latest.view, latest.reply, log, before.tuning)
}

proof fn still_knows_misses(log: [Exchange], latest: Exchange, before: Tracker, after: Tracker) {
  require absorbs_view(latest, before, after), before.knows_misses(log)

  claim after.knows_misses(log + [latest])

  prove every track in after.tracks { has_true_misses(track, log + [latest]) } by {
    misses_stay_true(track, log, latest, before)
  }
}

proof fn misses_stay_true(track: Track, log: [Exchange], latest: Exchange, before: Tracker) {
  require before.knows_misses(log)
  require is_result(track, latest.report, latest.view, latest.reply.receipt(), before)

  claim has_true_misses(track, log + [latest])

  prove every taken: Track {
    if has_source(taken, latest.report, latest.reply.outcomes, before) {
      has_true_misses(taken, log)
    }
  } by {
    estimates_keep_misses_true(taken, log, latest, before)
  }
}

proof fn estimates_keep_misses_true(
  track: Track,
  log: [Exchange],
  latest: Exchange,
  before: Tracker,
) {
  require before.knows_misses(log), has_source(track, latest.report, latest.reply.outcomes, before)

  claim has_true_misses(track, log)

  prove every was in before.tracks {
    every news in latest.report {
      every method: Method {
        if is_update(track, was, news, method, before.tuning) { has_true_misses(track, log) }
      }
    }
  } by {
    prove track.estimate.history.newest()
      == max(was.estimate.history.newest(), news.history.newest())
    later_than_both(miss_times(track.id, log), was.estimate.history.newest(), news.history.newest())
  }
}

proof fn later_than_both(times: [Time], a: Time, b: Time) {
  claim later_than(later_than(times, a), b) == later_than(times, max(a, b))

  if times.size > 0 { later_than_both(times[..times.size - 1], a, b) }
}

proof fn more_are_later(times: [Time], a: Time, b: Time) {
  require a <= b

  claim later_than(times, a).size >= later_than(times, b).size

  if times.size > 0 { more_are_later(times[..times.size - 1], a, b) }
}

proof fn clears_rightly(log: [Exchange], latest: Exchange, before: Tracker, after: Tracker) {
  require absorbs_sightings(latest, before, after), absorbs_view(latest, before, after)
  require every past in log { before.remembers(past) }, before.knows_misses(log)

  claim every id: Int {
    if latest.reply.receipt().has_cleared(id) { is_missing(id, log + [latest], before.tuning) }
  }

  claim every outcome in latest.reply.outcomes {
    if outcome.action is :gone and outcome.track is some(id) { was_cleared(id, log) }
  }

  prove every track: Track {
    if is_result(track, latest.report, latest.view, latest.reply.receipt(), before)
        and track.misses.size >= before.tuning.misses {
      is_missing(track.id, log + [latest], before.tuning)
    }
  } by {
    misses_stay_true(track, log, latest, before)
    covers_latest(track, latest, before, after)
    prove every past in log { covers(track, past) } by { still_covers(track, past, latest, before) }
    has_enough_misses(track, log + [latest], before.tuning)
  }
}

proof fn still_covers(track: Track, past: Exchange, latest: Exchange, before: Tracker) {
  require before.remembers(past)
  require is_result(track, latest.report, latest.view, latest.reply.receipt(), before)

  claim covers(track, past)
}

proof fn has_enough_misses(track: Track, log: [Exchange], tuning: Tuning) {
  require has_true_misses(track, log), track.misses.size >= tuning.misses
  require every past in log { covers(track, past) }

  claim is_missing(track.id, log, tuning)

  times = miss_times(track.id, log)
  prove every sighting: Sighting {
    if track.estimate.history.may_hold(sighting) {
      later_than(times, sighting.time).size >= tuning.misses
    }
  } by {
    more_are_later(times, sighting.time, track.estimate.history.newest())
  }
}

proof fn map_has_true_misses(reply: Reply, log: [Exchange], tracker: Tracker) {
  require tracker.knows_misses(log), tracker.is_shown_by(reply)

  claim every track in reply.map {
    has_true_misses(track, log)
      and track.misses.size < tracker.tuning.misses
      and not was_cleared(track.id, log)
  }
}
