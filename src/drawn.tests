// Small worlds for the tests that draw their inputs.
import ./estimate { Estimate }
import ./history { History, Sighting }
import ./node_clock { Time }
import ./samples { Choice, ellipse, seen, sighting, without_history }

// With so few names and places, estimates often share a frame, a sighting or a track.
pub data Name { is_bo: Bool, is_later: Bool, index: Choice }
pub data Relayed { first: Name, second: Name?, place: Choice }

fn Name.sighting(self) -> Sighting {
  sighting(if @is_bo { "bo" } else { "ada" }, if @is_later { 1 } else { 0 }, @index)
}

pub fn Relayed.estimate(self) -> Estimate {
  names = [some(@first), @second].filter_map(name => name?.sighting())
  seen(names, [2.0, 2.2, 9.0][@place])
}

pub data Look { place: Choice, angle: Choice, is_named: Bool, is_late: Bool }

pub fn Look.estimate(self, robot: Int, now: Time) -> Estimate {
  time = if @is_late { now - 600 } else { now }
  belief = ellipse([2.0, 2.2, 9.0][@place], 0.0, 0.04, 0.0025, F64(@angle))
  named = Estimate(time, belief, History { listed: [sighting("robot-{robot}", time)] })
  if @is_named { named } else { without_history(named) }
}

pub data Glimpse { look: Look, step: Choice }
pub type Glimpses = List<Glimpse> where it.size <= 3
