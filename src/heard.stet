// Every sighting that the node has heard of, by any route.
import shared_state { Queue, Table, Visitor }
import ./history { Frame, Sighting }

// After a pause every row is old at once, and dropping them all would take more memory than one
// request may use. This is still more than a report can add.
const max_dropped_at_once = 50_000

// A track, and the index of the first ball that it took in from some frame.
data Placement { track: Int, index: u32 }

// Old rows are dropped to save memory. Every sighting that old then counts as heard, so forgetting
// one can't turn it back into news.
pub type Heard {
  tracks: Table<Sighting, Int?> = Table(),  // the track that each sighting first went to, if any
  frames: Table<Frame, List<Placement>> = Table(),
  arrivals: Queue<Sighting> = Queue(),
  forgotten_before: Int = 0,
}
  // A frame knows where each of its balls first went, and names only balls that were heard.
  claim every sighting: Sighting {
    if sighting.time >= @forgotten_before and sighting.frame() is some(frame) {
      is_placed_as(sighting, @tracks.get(sighting), @frames.get(frame) else [])
    }
  }

spec fn is_placed_as(sighting: Sighting, row: Int??, placements: [Placement]) -> Bool {
  track = row else return every placement in placements { placement.index != sighting.index }
  track is none or any placement in placements { track == placement.track }
}

pub fn Heard.new() -> Heard { Heard {} }

pub fn Heard.visit_tables(edit self, edit visitor: Visitor) {
  claim every sighting: Sighting { @has(sighting) == (old self).has(sighting) }

  @tracks.visit(edit visitor)
  @frames.visit(edit visitor)
  @arrivals.visit(edit visitor)
}

pub fn Heard.size(self) -> Size { @tracks.size() }

pub fn Heard.has_forgotten(self, sighting: Sighting) -> Bool { sighting.time < @forgotten_before }

pub fn Heard.has(self, sighting: Sighting) -> Bool {
  @has_forgotten(sighting) or @tracks.has(sighting)
}

pub fn Heard.track_of(self, sighting: Sighting) -> Int? { try @tracks.get(sighting) }

// The sighting is new, and another ball of its frame first went to this track.
pub spec fn Heard.is_second_ball(self, sighting: Sighting, track: Int) -> Bool {
  not @has(sighting)
    and any other: Sighting { sighting.is_other_ball(other) and @track_of(other) == track }
}

// Returns the tracks that took in another ball from the frame of any of these sightings.
pub fn Heard.tracks_of_other_balls(self, sightings: [Sighting]) -> Set<Int> {
  claim every sighting in sightings {
    every id: Int {
      if @is_second_ball(sighting, id) { result.has(id) }
    }
  }

  var ids = Set<Int>()
  for sighting in sightings {
    if @has_forgotten(sighting) { continue }
    frame = sighting.frame() else continue
    placements = @frames.get(frame) else continue
    for place, placement in placements {
      invariant every done in placements[..place] {
        done.index == sighting.index or ids.has(done.track)
      }

      if placement.index != sighting.index { ids.add(placement.track) }
    }
  }

  ids
}

// `track` is the one that took the sightings in, if any did.
pub fn Heard.add(edit self, sightings: [Sighting], track: Int?) {
  claim @size() <= old @size() + sightings.size
  claim every other: Sighting {
    @has(other) == ((old self).has(other) or sightings.has(other))
  }

  // A sighting stays with the track that it first went to.
  claim every other: Sighting {
    @track_of(other)
      == if not (old self).has(other) and sightings.has(other) {
        track
      } else {
        (old self).track_of(other)
      }
  }

  for at, sighting in sightings {
    invariant every other: Sighting {
      @has(other) == ((old self).has(other) or sightings[..at].has(other))
    }

    invariant every other: Sighting {
      @track_of(other)
        == if not (old self).has(other) and sightings[..at].has(other) {
          track
        } else {
          (old self).track_of(other)
        }
    }

    @add_one(sighting, track)
  }
}

fn Heard.add_one(edit self, sighting: Sighting, track: Int?) {
  if @has_forgotten(sighting) { return }
  if not @has(sighting) {
    @tracks.put(sighting, track)
    @arrivals.push_back(sighting)
  }

  id = track else return
  frame = sighting.frame() else return
  edit placements = @frames.get_or_insert(frame, [])
  if placements.any(placement => placement.track == id) { return }
  placements.push(Placement { track: id, index: sighting.index })
}

pub fn Heard.forget_before(edit self, time: Int) {
  claim @size() <= old @size()
  claim every sighting: Sighting {
    @has(sighting) == ((old self).has(sighting) or sighting.time < time)
  }

  claim every sighting: Sighting {
    if not @has_forgotten(sighting) { @track_of(sighting) == (old self).track_of(sighting) }
  }

  @forgotten_before = max(@forgotten_before, time)
  for _ in 0..max_dropped_at_once {
    oldest = @arrivals.first() else return
    if oldest.time >= @forgotten_before { return }
    @tracks.remove(oldest)
    if oldest.frame() is some(frame) { @frames.remove(frame) }
    @arrivals.pop_front()
  }
}
