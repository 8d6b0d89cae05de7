// One ball on the map.
import ./estimate { Estimate }
import ./fusion
import ./heard { Heard }
import ./history
import ./node_clock { Time }
import ./tuning { Tuning }

pub data Track {
  id: Int,
  estimate: Estimate,

  // Sightings up to this time may have come in without their names. The history's own
  // `unlisted_until` can be later, since it also covers names that were cut for room.
  unknown_until: Time?,
}

pub type Method = full | cautious

pub fn Track.start(id: Int, first: Estimate) -> Track {
  estimate = Estimate { time: first.time, belief: first.belief, history: first.history.shortened() }
  Track { id, estimate, unknown_until: first.history.unlisted_until }
}

// An estimate is combined fully only if none of its sightings can be in this track already.
pub fn Track.method_for(self, news: Estimate, heard: Heard) -> Method {
  if news.history.unlisted_until is not none { return :cautious }
  may_overlap = news.history.listed.any(sighting => {
    heard.has(sighting) or (@unknown_until is some(until) and sighting.time <= until)
  })

  if may_overlap { :cautious } else { :full }
}

pub fn Track.updated(self, news: Estimate, method: Method, tuning: Tuning) -> Track {
  // Reports can arrive out of order, so either one may be the older.
  time = max(@estimate.time, news.time)
  (ours, theirs) = (@estimate.belief_at(time, tuning), news.belief_at(time, tuning))
  belief = match method {
    :full => {
      both_seen = max(@estimate.history.oldest(), news.history.oldest())
      fusion.combine(ours, theirs, tuning.drift_variance(time - both_seen))
    }
    :cautious => fusion.intersect(ours, theirs)
  }

  Track {
    id: @id,
    estimate: Estimate { time, belief, history: @estimate.history.merged(news.history) },
    unknown_until: history.later(@unknown_until, news.history.unlisted_until),
  }
}
