// What a report's estimates do to the tracks that they're matched to.
part of tracker

// What became of one estimate in a report.
pub data Outcome is Json { action: Action, track: Int? }
pub type Action = started | fused | intersected | gone | repeat | expired

fn Tracker.update_tracks(edit self, report: [Estimate], now: Time) -> List<Outcome> {
  proved require @has_forgotten_old(now)

  spec known = old @tracks

  claim identical(self, Tracker { ..old self, tracks: @tracks, next_id: @next_id })
  claim @next_id >= old @next_id
  claim if fails {
    fails :too_many_tracks and known.size + report.size > @limits.tracks
  }

  claim if succeeds { result.size == report.size and tracks_differ(result) }
  claim if succeeds { are_copies_heeded(report, result, known, old self, now) }
  claim if succeeds {
    every i, estimate in report {
      is_right(result[i], report, i, known, old self, now)
        and is_carried_out(result[i], estimate, known, @tracks, old self, now)
    }
  }

  claim if succeeds { changes_only_as(result, known, @tracks) }
  claim if succeeds {
    every i, estimate in report {
      if result[i].track is some(id) and result[i].action is :fused | :intersected | :gone {
        not would_mix(estimate, id, old self, now)
      }
    }
  }

  claim if succeeds {
    every i, estimate in report {
      if result[i].action is :started { has_nowhere_to_go(estimate, result, known, old self) }
    }
  }

  map_size = @tracks.size
  cleared = @cleared_since(report)
  spec tracks = known + cleared
  listings = @listings(report, now)
  pairs = @pair_up(report, listings, cleared, now)
  var outcomes = List<Outcome>()
  for at, estimate in report {
    invariant outcomes.size == at
      and known.size <= @tracks.size <= known.size + at
      and @next_id >= old @next_id
    invariant changes_only_as(outcomes, known, @tracks)
    invariant tracks_differ(outcomes)
    invariant every i, outcome in outcomes {
      if pairs[i] is some(k) { outcome.track == tracks[k].id }
    }

    invariant every i, outcome in outcomes {
      if outcome.track is some(id) {
        if pairs[i] is some(k) { id == tracks[k].id } else { old @next_id <= id < @next_id }
      }
    }

    invariant every i, outcome in outcomes { is_right(outcome, report, i, known, old self, now) }

    // A later estimate undoes nothing.
    invariant every i, outcome in outcomes {
      is_carried_out(outcome, report[i], known, @tracks, old self, now)
    }

    // That's because no earlier one had its track.
    prove if pairs[at] is some(k) {
      every outcome in outcomes { outcome.track != tracks[k].id }
    }

    prove if pairs[at] is some(k) and k < map_size {
      only_adds_names = is_relabeled(estimate, known, old self, now)
      identical(@tracks[k], known[k])
        and right_method(estimate, known[k], only_adds_names, self, now)
          == right_method(estimate, known[k], only_adds_names, old self, now)
    }

    matched = Match.at(pairs[at], map_size, cleared)
    outcomes.push(@apply(estimate, listings[at], matched, now))
  }

  prove every i, estimate in report {
    every k, track in tracks {
      if outcomes[i].action is :started and may_match(estimate, track, k < map_size, @tuning) {
        is_taken(track.id, estimate, outcomes, old self)
      }
    }
  }

  prove every i, estimate in report {
    if outcomes[i].action is :started { has_nowhere_to_go(estimate, outcomes, known, old self) }
  } by {
    all_are_taken(estimate, outcomes, known, cleared, old self)
  }

  proof copies_keep_news_out(report, pairs, outcomes, cleared, old self, now)
  outcomes
}

// The track that an estimate is matched to.
type Match = nothing | on_map(position: Size) | cleared(id: Int)

// Reads a position among the tracks on the map, followed by these cleared ones.
fn Match.at(pair: Size?, map_size: Size, cleared: [Track]) -> Match {
  proved require if pair is some(k) { k < map_size + cleared.size }

  position = pair else return :nothing
  if position < map_size { :on_map(position) } else { :cleared(cleared[position - map_size].id) }
}

fn Match.id(self, tracks: [Track]) -> Int? {
  match self {
    :nothing => none
    :on_map(position) => tracks[position].id
    :cleared(id) => id
  }
}

// Every outcome is made here. Only the claims need the time.
fn Tracker.apply(
  edit self,
  estimate: Estimate,
  listing: Listing,
  matched: Match,
  _now: Time,
) -> Outcome {
  proved require @has_forgotten_old(_now)
  proved require if matched is :on_map(k) { k < @tracks.size }

  spec tracks = old @tracks
  spec only_adds_names = listing.unnamed_source is not none

  claim identical(self, Tracker { ..old self, tracks: @tracks, next_id: @next_id })
  claim @next_id >= old @next_id
  claim if fails { fails :too_many_tracks and tracks.size >= @limits.tracks }
  claim if succeeds {
    (result.action is :expired) == (listing.standing is :expired)
      and result.is_news() == (listing.standing is :news)
  }

  claim if succeeds {
    match result.action {
      :expired => identical(@tracks, tracks) and result.track is none
      :repeat => identical(@tracks, tracks)
        and result.track == if listing.standing is :after_news { none } else { matched.id(tracks) }
      :gone => identical(@tracks, tracks) and matched is :cleared(id) and result.track == id
      :started => matched is :nothing
        and @tracks.last() is some(new)
        and identical(@tracks, tracks + [new])
        and result.track == new.id
        and old @next_id <= new.id
        and is_start(new, estimate)
      :fused | :intersected => matched is :on_map(k)
        and @tracks.get(k) is some(new)
        and identical(@tracks, tracks.with_item_at(k, new))
        and result.track == new.id
        and new.id == tracks[k].id
        and (result.action is :fused)
          == (right_method(estimate, tracks[k], only_adds_names, old self, _now) is :full)
        and is_update(
          new,
          tracks[k],
          estimate,
          right_method(estimate, tracks[k], only_adds_names, old self, _now),
          @tuning,
        )
    }
  }

  match (listing.standing, matched) {
    (:expired, _) => Outcome { action: :expired, track: none }
    (:after_news, _) => Outcome { action: :repeat, track: none }
    (:map_copy | :repeat, _) => Outcome { action: :repeat, track: matched.id(@tracks) }
    (:news, :nothing) => Outcome { action: :started, track: @start_track(estimate) }
    (:news, :cleared(id)) => Outcome { action: :gone, track: id }
    (:news, :on_map(position)) => {
      method: Method = if listing.unnamed_source is not none {
        :names_only
      } else {
        @tracks[position].method_for(estimate, @heard)
      }

      @tracks[position] = @tracks[position].updated(estimate, method, @tuning)
      Outcome {
        action: if method is :full { :fused } else { :intersected },
        track: @tracks[position].id,
      }
    }
  }
}

fn Tracker.start_track(edit self, estimate: Estimate) -> Int {
  if @tracks.size >= @limits.tracks { fail Refusal.too_many_tracks }
  id = @next_id
  @next_id += 1
  @tracks.push(Track.start(id, estimate))
  id
}
