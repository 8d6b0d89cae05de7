// One ball on the map.
import ./estimate { Estimate }
import ./fusion
import ./heard { Heard }
import ./history { Sighting }
import ./node_clock { Time }
import ./tuning { Tuning }

pub data Track {
  id: Int,
  estimate: Estimate,

  // Sightings up to this time may have come in without their names. The history's own
  // `unlisted_until` can be later, since it also covers names that were cut for room.
  unknown_until: Time?,

  misses: List<Time> = [],  // the time of each view that missed it since its newest sighting
}

// `names_only` is covariance intersection with all the weight on the track.
pub type Method = full | cautious | names_only

pub spec fn Track.may_hold_unnamed(self, sighting: Sighting) -> Bool {
  @unknown_until is some(until) and sighting.time <= until
}

pub spec fn Track.may_hold(self, sighting: Sighting, heard: Heard) -> Bool {
  heard.has(sighting) or @may_hold_unnamed(sighting)
}

pub fn Track.start(id: Int, first: Estimate) -> Track {
  claim result.id == id and identical(result.estimate.belief, first.belief)
  claim every sighting: Sighting {
    if first.history.may_hold(sighting) { result.estimate.history.may_hold(sighting) }
  }

  claim every sighting in result.estimate.history.listed { first.history.listed.has(sighting) }
  claim result.estimate.time == first.time and result.misses.is_empty()
  claim every sighting: Sighting {
    result.may_hold_unnamed(sighting) == first.history.may_hold_unnamed(sighting)
  }

  estimate = Estimate.of(first.time, first.belief, first.history.shortened())
  Track { id, estimate, unknown_until: first.history.unlisted_until }
}

// An estimate is combined fully only if none of its sightings can be in this track already.
pub fn Track.method_for(self, news: Estimate, heard: Heard) -> Method {
  // No sighting is counted twice.
  claim if result is :full {
    every sighting: Sighting {
      if news.history.may_hold(sighting) { not @may_hold(sighting, heard) }
    }
  }

  // Nor is the node cautious without a reason.
  claim if result is not :full {
    news.history.unlisted_until is not none
      or any sighting in news.history.listed { @may_hold(sighting, heard) }
  }

  if news.history.unlisted_until is not none { return :cautious }
  if news.history.listed.all(sighting => @lacks(sighting, heard)) { :full } else { :cautious }
}

// Whether the sighting can't be in this track.
pub fn Track.lacks(self, sighting: Sighting, heard: Heard) -> Bool {
  not heard.has(sighting) and not (@unknown_until is some(until) and sighting.time <= until)
}

// Whether a sighting at this time is earlier than all the track's misses.
pub fn Track.is_missed_only_after(self, time: Time) -> Bool { @misses.all(miss => time < miss) }

pub fn Track.updated(self, news: Estimate, method: Method, tuning: Tuning) -> Track {
  claim result.id == @id

  // A friend can't mistake the track for independent of anything that went into it.
  claim every sighting: Sighting {
    if @estimate.history.may_hold(sighting) or news.history.may_hold(sighting) {
      result.estimate.history.may_hold(sighting)
    }
  }

  claim every sighting in result.estimate.history.listed {
    @estimate.history.listed.has(sighting) or news.history.listed.has(sighting)
  }

  // Nor can the node. Names that it cuts for room don't count as unnamed, since it has heard them.
  claim every sighting: Sighting {
    result.may_hold_unnamed(sighting)
      == (@may_hold_unnamed(sighting) or news.history.may_hold_unnamed(sighting))
  }

  // Only the misses that are later than all of the news stay.
  claim result.misses == @misses.filter(miss => miss > news.history.newest())

  // Reports can arrive out of order, so either one may be the older.
  time = max(@estimate.time, news.time)
  (ours, theirs) = (@estimate.belief_at(time, tuning), news.belief_at(time, tuning))
  belief = match method {
    :full => {
      both_seen = max(@estimate.history.oldest(), news.history.oldest())
      fusion.combine(ours, theirs, tuning.drift_variance(time - both_seen))
    }
    :cautious => fusion.intersect(ours, theirs)
    :names_only => ours
  }

  last_seen = news.history.newest()
  Track {
    id: @id,
    estimate: Estimate.of(time, belief, @estimate.history.merged(news.history)),
    unknown_until: history.later(@unknown_until, news.history.unlisted_until),
    misses: @misses.filter(miss => miss > last_seen),
  }
}
