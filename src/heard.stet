// Every sighting that the node has heard of, by any route.
import shared_state { Table, Visitor }
import ./history { Sighting }

// A sweep visits every row, so it isn't done for each report.
const sweep_interval_ms = 1000

// Old rows are dropped to save memory. Every sighting that old then counts as heard, so forgetting
// one can't turn it back into news.
pub type Heard {
  tracks: Table<Sighting, Int?> = Table(),  // the track that each sighting first went to, if any
  forgotten_before: Int = 0,
}

pub fn Heard.new() -> Heard { Heard {} }

pub fn Heard.visit_tables(edit self, edit visitor: Visitor) { @tracks.visit(edit visitor) }

pub fn Heard.size(self) -> Size { @tracks.size() }

pub fn Heard.has(self, sighting: Sighting) -> Bool {
  sighting.time < @forgotten_before or @tracks.has(sighting)
}

pub fn Heard.track_of(self, sighting: Sighting) -> Int? { try @tracks.get(sighting) }

pub fn Heard.add(edit self, sightings: [Sighting], track: Int?) {
  for sighting in sightings {
    if not @has(sighting) { @tracks.put(sighting, track) }
  }
}

pub fn Heard.forget_before(edit self, time: Int) {
  if time < @forgotten_before + sweep_interval_ms { return }
  @forgotten_before = time
  @tracks.retain((sighting, _) => sighting.time >= time)
}
