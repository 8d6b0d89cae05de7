// Every sighting that the node has heard of, by any route.
import shared_state { PriorityQueue, Table, Visitor }
import ./history { Frame, Sighting }

// After a pause every row is old at once, and dropping them all would take more memory than one
// request may use. This is still more than a report can add.
pub const max_dropped_at_once = 50_000

// A track, and the index of the first ball that it took in from some frame.
data Placement { track: Int, index: u32 }

// The tracks that are on the map, or kept after being cleared. Any other before `next_id` has left
// for good.
data Roster { kept: Set<Int>, next_id: Int }

fn Roster.has_left(self, track: Int) -> Bool { 0 <= track < @next_id and not @kept.has(track) }

// Old rows are dropped to save memory. Every sighting that old then counts as heard, so forgetting
// one can't turn it back into news.
pub type Heard {
  tracks: Table<Sighting, Int?> = Table(),  // the track that each sighting first went to, if any
  frames: Table<Frame, List<Placement>> = Table(),
  oldest_first: PriorityQueue<Sighting> = PriorityQueue(),
  forgotten_before: Int = 0,
  roster: Roster = Roster { kept: Set(), next_id: 0 },
  intakes: ProofOnly<SpecSet<(Sighting, Int)>> = proof_only(SpecSet()),
}
  claim every sighting: Sighting {
    if @tracks.get(sighting) is some(some(id)) { @intakes.has((sighting, id)) }
  }
  // A frame knows every kept track that its balls went into, and none that they didn't.
  claim every sighting: Sighting {
    every id: Int {
      if @intakes.has((sighting, id)) and sighting.time >= @forgotten_before and not @has_left(id) {
        @tracks.has(sighting)
          and if sighting.frame() is some(frame) {
            @frames.get(frame) is some(placements)
              and any placement in placements { placement.track == id }
          }
      }
    }
  }
  claim every frame: Frame {
    if @frames.get(frame) is some(placements) {
      every placement in placements { @intakes.has((frame.ball(placement.index), placement.track)) }
    }
  }

pub fn Heard.new() -> Heard {
  claim every sighting: Sighting {
    not result.has(sighting) and every id: Int { not result.went_into(sighting, id) }
  }

  claim every id: Int { not result.has_left(id) }

  Heard {}
}

pub fn Heard.visit_tables(edit self, edit visitor: Visitor) {
  claim every sighting: Sighting { @has(sighting) == (old self).has(sighting) }

  @tracks.visit(edit visitor)
  @frames.visit(edit visitor)
  @oldest_first.visit(edit visitor)
}

pub fn Heard.size(self) -> Size { @tracks.size() }

pub fn Heard.has_forgotten(self, sighting: Sighting) -> Bool { sighting.time < @forgotten_before }

// A forgotten sighting counts as heard, whether or not it ever came.
pub fn Heard.has(self, sighting: Sighting) -> Bool {
  @has_forgotten(sighting) or @tracks.has(sighting)
}

pub fn Heard.track_of(self, sighting: Sighting) -> Int? { try @tracks.get(sighting) }

pub spec fn Heard.has_left(self, track: Int) -> Bool { @roster.has_left(track) }

pub spec fn Heard.went_into(self, sighting: Sighting, track: Int) -> Bool {
  @intakes.has((sighting, track))
}

// The track took in another ball of this sighting's frame, which isn't forgotten.
pub spec fn Heard.has_other_ball(self, sighting: Sighting, track: Int) -> Bool {
  not @has_forgotten(sighting)
    and any other: Sighting { sighting.is_other_ball(other) and @went_into(other, track) }
}

// Returns the tracks that took in another ball from the frame of any of these sightings. It may
// leave out one that has left, or has that sighting too, since there the balls are mixed already.
pub fn Heard.tracks_of_other_balls(self, sightings: [Sighting]) -> Set<Int> {
  claim every sighting in sightings {
    every id: Int {
      if @has_other_ball(sighting, id) and not @went_into(sighting, id) and not @has_left(id) {
        result.has(id)
      }
    }
  }

  claim every id in result {
    any sighting in sightings { @has_other_ball(sighting, id) }
  }

  var ids = Set<Int>()
  for sighting in sightings {
    if @has_forgotten(sighting) { continue }
    frame = sighting.frame() else continue
    placements = @frames.get(frame) else continue
    for place, placement in placements {
      invariant every done in placements[..place] {
        done.index == sighting.index or ids.has(done.track)
      }

      if placement.index != sighting.index { ids.add(placement.track) }
    }
  }

  ids
}

// `track` is the one that took the sightings in, if any did.
pub fn Heard.add(edit self, sightings: [Sighting], track: Int?) {
  claim @size() <= old @size() + sightings.size
  claim every other: Sighting {
    @has(other) == ((old self).has(other) or sightings.has(other))
  }

  claim every other: Sighting {
    every id: Int {
      @went_into(other, id)
        == ((old self).went_into(other, id) or (sightings.has(other) and track == id))
    }
  }

  // A sighting stays with the track that it first went to.
  claim every other: Sighting {
    @track_of(other)
      == if not (old self).has(other) and sightings.has(other) {
        track
      } else {
        (old self).track_of(other)
      }
  }

  for at, sighting in sightings {
    invariant every other: Sighting {
      @has(other) == ((old self).has(other) or sightings[..at].has(other))
    }

    invariant every other: Sighting {
      @track_of(other)
        == if not (old self).has(other) and sightings[..at].has(other) {
          track
        } else {
          (old self).track_of(other)
        }
    }

    invariant every other: Sighting {
      every id: Int {
        @went_into(other, id)
          == ((old self).went_into(other, id) or (sightings[..at].has(other) and track == id))
      }
    }

    @add_one(sighting, track)
  }
}

fn Heard.add_one(edit self, sighting: Sighting, track: Int?) {
  is_forgotten = @has_forgotten(sighting)
  if not @has(sighting) {
    @tracks.put(sighting, track)
    @oldest_first.push(sighting)
  }

  id = track else return
  @intakes = proof_only(@intakes.with_key((sighting, id)))
  if is_forgotten { return }
  frame = sighting.frame() else return
  edit placements = @frames.get_or_insert(frame, [])
  if placements.any(placement => placement.track == id) { return }
  placements.retain(placement => not @roster.has_left(placement.track))
  placements.push(Placement { track: id, index: sighting.index })
}

// A vague track can leave the map long before its frames are forgotten. This lets them drop it, so
// that none lists more tracks than the node keeps.
pub fn Heard.forget_tracks_except(edit self, take kept: Set<Int>, next_id: Int) {
  proved require every id: Int {
    if @has_left(id) { id < next_id and not kept.has(id) }
  }

  @roster = Roster { kept, next_id }
}

pub fn Heard.forget_before(edit self, time: Int) {
  claim @size() <= old @size()
  claim every sighting: Sighting {
    @has_forgotten(sighting) == ((old self).has_forgotten(sighting) or sighting.time < time)
  }

  claim every sighting: Sighting {
    @has(sighting) == ((old self).has(sighting) or sighting.time < time)
  }

  claim every sighting: Sighting {
    if not @has_forgotten(sighting) { @track_of(sighting) == (old self).track_of(sighting) }
  }

  @forgotten_before = max(@forgotten_before, time)
  for _ in 0..max_dropped_at_once {
    oldest = @oldest_first.first() else return
    if oldest.time >= @forgotten_before { return }
    @tracks.remove(oldest)
    if oldest.frame() is some(frame) { @frames.remove(frame) }
    _ = @oldest_first.pop()
  }
}
