// The rules of matching: which tracks an estimate may have, and which it prefers. Within these,
// matching.stet finds the likeliest pairs.
part of tracker

// What the rules need to know about one estimate. The sets hold the ids of tracks.
data Choices {
  estimate: read Estimate,
  listing: Listing,
  last_seen: Time,    // the time of its newest sighting
  copy_of: Set<Int>,  // A reply showed these with its numbers, and it's a repeat.
  barred: Set<Int>,   // These hold another ball from its frames.
  preference: Preference,
}

// An estimate prefers these tracks, and any that it fits this well, to one that's only near.
data Preference { ids: Set<Int>, max_misfit: F64? = none }

// Returns the round in which the estimate may be paired with this track, or none if it may not be.
// Repeats take part too, so that one keeps a new ball beside it out of its track.
fn Choices.round_for(self, track: Track, is_on_map: Bool, tuning: Tuning) -> Round? {
  if @listing.standing is :expired | :after_news { return none }
  if not @reaches(track, tuning) { return none }
  if not is_on_map and not track.is_missed_only_after(@last_seen) { return none }
  if @copy_of.has(track.id) { return :copies }
  if @barred.has(track.id) { return none }
  if @listing.is_spare { :spares } else { :ordinary }
}

// Rounding alone can put a copy of a thin ellipse outside its own track's gate.
fn Choices.reaches(self, track: Track, tuning: Tuning) -> Bool {
  @estimate.is_near(track.estimate, tuning)
    or (tuning.decimals is some(decimals)
      and are_within_unit(@estimate.belief, track.estimate.belief, decimals)
      and @copy_of.has(track.id))
}

fn Choices.prefers(self, track: Track, tuning: Tuning) -> Bool {
  @preference.ids.has(track.id)
    or (@preference.max_misfit is some(limit)
      and @estimate.misfit(track.estimate, tuning).total <= limit)
}

// Returns the position of each estimate's track in `@tracks + cleared`, if it has one.
fn Tracker.pair_up(
  self,
  report: [Estimate],
  listings: [Listing],
  cleared: [Track],
  now: Time,
) -> List<Size?> {
  proved require @has_forgotten_old(now), listings.size == report.size
  proved require every i, listing in listings { listing.is_of(report, i, self, now) }
  proved require every track in cleared { not @heard.has_left(track.id) }

  spec all = @tracks + cleared

  claim result.size == report.size and matching.is_one_to_one(result)
  claim every i, pair in result {
    if pair is some(k) {
      k < all.size
        and not report[i].is_expired(now, @tuning)
        and not is_after_news(report, i, self, now)
        and (may_be_rounded_copy(report[i], self, now)
          or (may_match(report[i], all[k], k < @tracks.size, @tuning)
            and (is_repeat(report[i], self, now)
              or not would_mix(report[i], all[k].id, self, now))))
    }
  }

  claim every i, pair in result {
    every k, track in all {
      if pair is none
          and not report[i].is_expired(now, @tuning)
          and not is_after_news(report, i, self, now)
          and may_match(report[i], track, k < @tracks.size, @tuning) {
        result.has(k) or shares_frame(report[i], track.id, @heard)
      }
    }
  }

  claim are_copies_first(report, result, cleared, self, now)

  tracks = @tracks + cleared
  choices = List.filled_by(report.size, row => @choices(report[row], listings[row], tracks, now))
  rounds = choices.map(own => List.filled_by(tracks.size, column => {
    own.round_for(tracks[column], is_on_map: column < @tracks.size, @tuning)
  }))

  matching.pair_up(
    report,
    tracks,
    @tuning,
    rounds,
    is_preferred: (row, column) => choices[row].prefers(tracks[column], @tuning),
  )
}

fn Tracker.choices(
  self,
  estimate: Estimate,
  listing: Listing,
  tracks: [Track],
  now: Time,
) -> Choices {
  proved require every track in tracks { not @heard.has_left(track.id) }

  is_copy = listing.standing is :map_copy
  Choices {
    estimate,
    listing,
    last_seen: estimate.history.newest(),
    copy_of: if is_copy { @tracks_copied_by(estimate) } else { Set() },
    barred: @tracks_barred_by_frames(estimate, tracks, now),
    preference: @preference(estimate, listing, tracks),
  }
}

// A track that lists a sighting which the estimate lacks rests on the node's own matching. That may
// have fused two balls, and the track followed the other one, so there the position decides. But a
// repeat can't start a track, so it still prefers that one to none. Unless it's a copy, whose
// numbers say which track it's of, it prefers any likelier one too.
fn Tracker.preference(self, estimate: Estimate, listing: Listing, tracks: [Track]) -> Preference {
  var preference = Preference { ids: @tracks_traced_by_numbers(estimate, listing) }
  traced = @tracks_traced_by_names(estimate).union(preference.ids)
  names = Set.of(estimate.history.listed)
  for Track { id, estimate: known, .. } in tracks {
    if not traced.has(id) { continue }
    names_all = known.history.listed.all(sighting => names.has(sighting))
    if names_all or listing.standing is :map_copy | :repeat { preference.ids.add(id) }
    if listing.standing is :repeat and not names_all and estimate.is_near(known, @tuning) {
      misfit = estimate.misfit(known, @tuning).total
      preference.max_misfit = max(preference.max_misfit else misfit, misfit)
    }
  }

  preference
}

// Returns the tracks that its names first went to. The node may have matched a made-up one to the
// wrong ball, since it has no frame, so these only guide the matching and lift no bar.
fn Tracker.tracks_traced_by_names(self, estimate: Estimate) -> Set<Int> {
  Set.of(estimate.history.listed.filter_map(sighting => @heard.track_of(sighting)))
}

// Returns the tracks that had exactly its numbers in a reply, or were matched with them. That only
// counts if the numbers came with an incomplete history, now or before.
fn Tracker.tracks_traced_by_numbers(self, estimate: Estimate, listing: Listing) -> Set<Int> {
  var ids = Set<Int>()
  if estimate.history.unlisted_until is not none {
    ids = @tracks_copied_by(estimate)
    if @heard.track_of(estimate.fingerprint()) is some(id) { ids.add(id) }

    // Rounding can show two balls alike, so the history tells them apart if it can.
    if @tuning.decimals is not none and ids.size > 1 {
      named = @tracks_traced_by_names(estimate)
      if ids.has_any(named) { ids = named.intersection(ids) }
    }
  }

  if listing.unnamed_source is some(id) { ids.add(id) }
  ids
}

fn Tracker.tracks_copied_by(self, estimate: Estimate) -> Set<Int> {
  claim every id: Int {
    result.has(id) == has_numbers_copied_from(estimate, id, @sent)
  }

  Set.of(@sent.ids_of(estimate.time, estimate.belief))
}

// Returns the tracks that an estimate can't join, since they hold another ball from its frames.
fn Tracker.tracks_barred_by_frames(
  self,
  estimate: Estimate,
  tracks: [Track],
  now: Time,
) -> Set<Int> {
  proved require every track in tracks { not @heard.has_left(track.id) }

  claim if not are_all_names_heard(estimate, @heard) {
    every track in tracks {
      if is_near(estimate, track, @tuning) and would_mix(estimate, track.id, self, now) {
        result.has(track.id)
      }
    }
  }

  claim every id in result { shares_frame(estimate, id, @heard) }

  unheard = estimate.history.listed.filter(sighting => not @heard.has(sighting))
  barred = @heard.tracks_of_other_balls(unheard)
  if unheard.is_empty() or unheard.size == estimate.history.listed.size { return barred }

  // Sightings that were heard before don't bar a shared track. A friend who matched them another
  // way has already mixed the balls, and each such disagreement would start a phantom one.
  sharing = @tracks_sharing_a_sighting(estimate)
  is_near_unshared = tracks.any(track => {
    estimate.is_near(track.estimate, @tuning) and not sharing.has(track.id)
  })

  if not is_near_unshared { return barred }  // This saves searching a long history.
  barred.union(@heard.tracks_of_other_balls(estimate.history.listed).difference(sharing))
}

// Returns the tracks that its sightings first went to, leaving aside the made-up names.
fn Tracker.tracks_sharing_a_sighting(self, estimate: Estimate) -> Set<Int> {
  claim every id in result { shares_sighting(estimate, id, @heard) }

  var ids = Set<Int>()
  for sighting in estimate.history.listed {
    if not sighting.is_made_up() and @heard.track_of(sighting) is some(id) { ids.add(id) }
  }

  ids
}
