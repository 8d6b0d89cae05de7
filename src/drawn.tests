// Small worlds for the tests that draw their inputs.
import ./estimate { Estimate }
import ./history { Sighting }
import ./samples { Choice, seen, sighting }

// With so few names and places, estimates often share a frame, a sighting or a track.
pub data Name { is_bo: Bool, is_later: Bool, index: Choice }
pub data Relayed { first: Name, second: Name?, place: Choice }

fn Name.sighting(self) -> Sighting {
  sighting(if @is_bo { "bo" } else { "ada" }, if @is_later { 1 } else { 0 }, @index)
}

pub fn Relayed.estimate(self) -> Estimate {
  names = [some(@first), @second].filter_map(name => name?.sighting())
  seen(names, [2.0, 2.2, 9.0][@place])
}
