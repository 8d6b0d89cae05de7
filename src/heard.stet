// Every sighting that the node has heard of, by any route.
import shared_state { Queue, Table, Visitor }
import ./history { Sighting }

// After a pause every row is old at once, and dropping them all would take more memory than one
// request may use. This is still more than a report can add.
const max_dropped_at_once = 50_000

// Old rows are dropped to save memory. Every sighting that old then counts as heard, so forgetting
// one can't turn it back into news.
pub type Heard {
  tracks: Table<Sighting, Int?> = Table(),  // the track that each sighting first went to, if any
  arrivals: Queue<Sighting> = Queue(),
  forgotten_before: Int = 0,
}

pub fn Heard.new() -> Heard { Heard {} }

pub fn Heard.visit_tables(edit self, edit visitor: Visitor) {
  claim every sighting: Sighting { @has(sighting) == (old self).has(sighting) }

  @tracks.visit(edit visitor)
  @arrivals.visit(edit visitor)
}

pub fn Heard.size(self) -> Size { @tracks.size() }

pub fn Heard.has(self, sighting: Sighting) -> Bool {
  sighting.time < @forgotten_before or @tracks.has(sighting)
}

pub fn Heard.track_of(self, sighting: Sighting) -> Int? { try @tracks.get(sighting) }

pub fn Heard.add(edit self, sightings: [Sighting], track: Int?) {
  claim every other: Sighting {
    @has(other) == ((old self).has(other) or sightings.has(other))
  }

  for at, sighting in sightings {
    invariant every other: Sighting {
      @has(other) == ((old self).has(other) or sightings[..at].has(other))
    }

    if @has(sighting) { continue }
    @tracks.put(sighting, track)
    @arrivals.push_back(sighting)
  }
}

pub fn Heard.forget_before(edit self, time: Int) {
  claim every sighting: Sighting {
    @has(sighting) == ((old self).has(sighting) or sighting.time < time)
  }

  @forgotten_before = max(@forgotten_before, time)
  for _ in 0..max_dropped_at_once {
    oldest = @arrivals.first() else return
    if oldest.time >= @forgotten_before { return }
    @tracks.remove(oldest)
    @arrivals.pop_front()
  }
}
