import ./belief { Belief }
import ./history { History }
import ./samples { Choice, circle }
import ./tuning { Gate }

fn at_start(belief: Belief) -> Estimate { Estimate(0, belief, History { listed: [] }) }

// Each pair within the gate may be made, unless it's barred.
fn pair_beliefs(
  estimates: [Belief],
  tracks: [Belief],
  gate: Gate,
  is_preferred: fn(Size, Size) -> Bool,
  is_barred: pure fn(Size, Size) -> Bool,
) -> List<Size?> {
  map = List.filled_by(tracks.size, id => Track.start(id, at_start(tracks[id])))
  rounds = List.filled_by(estimates.size, row => List.filled_by(tracks.size, column => {
    is_near = estimates[row].minus(tracks[column]).is_within(gate)
    if is_near and not is_barred(row, column) { some(Round.ordinary) } else { none }
  }))

  pair_up(estimates.map(at_start), map, Tuning { gate }, rounds, is_preferred)
}

// Balls along a line, with a meter between two of them as one standard deviation.
fn pair_along(
  estimates: [F64],
  tracks: [F64],
  preferred: [(Int, Int)] = [],
  barred: [(Int, Int)] = [],
) -> List<Size?> {
  pair_beliefs(
    estimates.map(x => circle(x, 0.0, 0.5)),
    tracks.map(x => circle(x, 0.0, 0.5)),
    5.0,
    (row, column) => preferred.has((row, column)),
    (row, column) => barred.has((row, column)),
  )
}

test "an estimate is paired up to the edge of the gate" {
  expect pair_along([5.0], [0.0]) == [some(0)]
  expect pair_along([5.001], [0.0]) == [none]
  expect pair_along([0.0], []) == [none]
  expect pair_along([], [0.0]).is_empty()
}

test "only one of two estimates gets a track that both are near" {
  expect pair_along([1.0, 0.5], [0.0]) == [none, some(0)]
  expect pair_along([0.0, 0.0], [0.0]).count(pair => pair is none) == 1
}

test "a report that's shifted sideways keeps its order" {
  expect pair_along([1.2, 3.2], [0.0, 2.0]) == [some(0), some(1)]
}

test "a stale track doesn't take an estimate from a sharp one" {
  tracks = [circle(0.5, 0.0, 0.6), circle(0.0, 0.0, 0.001)]
  estimate = circle(0.08, 0.0, 0.0025)
  expect pair_beliefs([estimate], tracks, 5.0, (_, _) => false, (_, _) => false) == [some(1)]
}

test "a preference counts for more than nearness, but makes no pair that isn't allowed" {
  expect pair_along([4.0, 0.0], [0.0, 6.0], preferred: [(0, 0)]) == [some(0), none]
  expect pair_along([9.0], [0.0], preferred: [(0, 0)]) == [none]
}

test "a barred pair is never made, and leaves its track to another estimate" {
  expect pair_along([0.0], [0.0], preferred: [(0, 0)], barred: [(0, 0)]) == [none]
  expect pair_along([0.0, 4.0], [0.0], barred: [(0, 0)]) == [none, some(0)]
}

// Tries every way to pair them up. An unpaired estimate costs as much as one at the gate's edge.
fn least_cost(estimates: [F64], tracks: [F64]) -> F64 {
  x = estimates.first() else return 0.0
  var least = 25.0 + least_cost(estimates[1..], tracks)
  for at, track in tracks {
    others = tracks[..at] + tracks[at + 1..]
    least = min(least, (x - track).powi(2) + least_cost(estimates[1..], others))
  }

  least
}

type Place = u8 where it < 16
type Places = List<Place> where it.size <= 5

test "no pairing is likelier than the one that's made" (reported: Places, known: Places) {
  (estimates, tracks) = (reported.map(x => F64(x)), known.map(x => F64(x)))
  var total = 0.0
  for row, pair in pair_along(estimates, tracks) {
    total += if pair is some(column) { (estimates[row] - tracks[column]).powi(2) } else { 25.0 }
  }

  expect total == least_cost(estimates, tracks)
}

data Ball { place: Place, vagueness: Choice }
type Balls = List<Ball> where it.size <= 6

fn Ball.belief(self) -> Belief { circle(F64(@place), 0.0, [1e-8, 0.5, 10_000.0][@vagueness]) }

// `pair_up` panics if the solver breaks this rule.
test "no estimate is left out beside a free track, however unequal their uncertainties" (
  reported: Balls,
  known: Balls,
  gate: Gate,
) {
  (estimates, tracks) = (reported.map(ball => ball.belief()), known.map(ball => ball.belief()))
  pairs = pair_beliefs(
    estimates,
    tracks,
    gate,
    (row, column) => (row + column) % 3 == 1,
    (row, column) => (row + column) % 3 == 2,
  )

  for row, estimate in estimates {
    for column, track in tracks {
      if estimate.minus(track).is_within(gate) and (row + column) % 3 != 2 {
        expect pairs[row] is not none or pairs.has(column)
      }
    }
  }
}

// Whether two balls are preferred or barred goes by their places, so it doesn't depend on the list.
fn Ball.link_to(self, track: Ball) -> Int { (Int(@place) + track.place) % 5 }

fn pair_balls(reported: [Ball], known: [Ball], gate: Gate) -> List<Size?> {
  pair_beliefs(
    reported.map(ball => ball.belief()),
    known.map(ball => ball.belief()),
    gate,
    (row, column) => reported[row].link_to(known[column]) == 1,
    (row, column) => reported[row].link_to(known[column]) > 2,
  )
}

test "an estimate that has no track in common with the others changes none of their pairs" (
  reported: Balls,
  known: Balls,
  gate: Gate,
) {
  reach = reported.map(ball => Set.of(known.filter(track => {
    ball.belief().minus(track.belief()).is_within(gate) and ball.link_to(track) <= 2
  })))

  pairs = pair_balls(reported, known, gate)
  for row, own in reach {
    if (reach[..row] + reach[row + 1..]).any(other => other.has_any(own)) { continue }
    expect pair_balls(reported[..row] + reported[row + 1..], known, gate)
      == pairs[..row] + pairs[row + 1..]
  }
}
