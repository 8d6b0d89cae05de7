// How the estimates of one report affect each other's matches.
import ./estimate { Estimate }
import ./field { Field, balls }
import ./history { History }
import ./samples {
  Choice, ada, circle, is_close, seen, sighting, square_view, unknown, without_history,
}
import ./tracker { Outcome }
import ./tuning { Tuning }

test "two balls in one report stay two, even in the same spot" {
  var field = Field(drift: 0.1, now: 0)
  if each(false, true) { _ = field.send([seen([sighting("bo", 0)], 2.1)]) }
  twins = each([seen([ada(0)], 2.0), seen([ada(1)], 2.0)], [unknown(0, 2.0), unknown(0, 2.0)])
  _ = field.send(twins)
  expect field.outcomes.filter_map(outcome => outcome.track).sorted() == [1, 2]
}

test "a far ball changes no match, whether it's a repeat or news" {
  var field = Field()
  adas = [(2.0, 0.0025), (2.27, 0.0025), (12.0, 0.5)]
  _ = field.send(List.filled_by(3, i => seen([sighting("ada", 0, u32(i))], adas[i].0, adas[i].1)))
  for time in 10..=13 { _ = field.look("cy", time) }
  shown = field.map[2].estimate
  (far, outcome) = each(
    (List<Estimate>()[..], ""),
    ([shown][..], "repeat 3, "),
    ([without_history(shown)][..], "repeat 3, "),
    ([seen([sighting("bo", 100, 2)], 12.0, 0.5)][..], "fused 3, "),
  )

  near = [seen([sighting("bo", 100, 0)], 2.0, 0.0025), seen([sighting("bo", 100, 1)], 1.73, 0.0025)]
  expect field.send(near[..] + far, square_view("bo", 100))
    == "fused 1, started 4, {outcome}counted, missed [2], cleared [2]"
  expect field.places() == [2.0, 12.0, 1.73]
}

test "a far ball doesn't settle a tie between two tracks" {
  var alone = Field()
  _ = alone.send(balls("ada", 0, [2.0, 3.0]))
  var beside = copy alone
  _ = alone.send(balls("bo", 100, [2.5]))
  _ = beside.send(balls("bo", 100, each([50.0, 2.5], [2.5, 50.0])))
  expect beside.places() == alone.places() + [50.0]
}

type Place = u8 where it < 8
data Ball { is_far: Bool, place: Place, vagueness: Choice, is_copy: Bool }
type Balls = List<Ball> where it.size <= 6

// A copy is of some track in the ball's own half of the field, if that has any.
fn Field.estimates(self, drawn: [Ball], time: Int) -> List<Estimate> {
  List.filled_by(drawn.size, index => {
    Ball { is_far, place, vagueness, is_copy } = drawn[index]
    shown = @map.filter(track => (track.estimate.belief.x > 50.0) == is_far)
    if is_copy and not shown.is_empty() { return shown[Int(place) % shown.size].estimate }
    x = 0.25 * F64(place) + if is_far { 100.0 } else { 1.0 }
    seen([sighting("ada", time, u32(index))], x, [0.0025, 0.04, 0.5][vagueness])
  })
}

// The outcomes for the near half of the field. A new track's id is left out.
fn Field.near_outcomes(take self, report: [Estimate]) -> List<Outcome> {
  _ = @send(report)
  List
    .filled_by(report.size, i => i)
    .filter(i => report[i].belief.x < 50.0)
    .map(i => @outcomes[i])
    .map(outcome => if outcome.action is :started {
      Outcome { ..outcome, track: none }
    } else {
      outcome
    })
}

test "whatever a report says of one half of the field, the other half is matched alike" (
  earlier: Balls,
  is_cleared: Bool,
  later: Balls,
) {
  var field = Field(Tuning { misses: 1 })
  _ = field.send(field.estimates(earlier, 0))
  report = field.estimates(later, 100)
  if is_cleared { _ = field.look("bo", 200) }
  expect field.near_outcomes(report)
    == field.near_outcomes(report.filter(estimate => estimate.belief.x < 50.0))
}

test "one sighting that's listed twice counts once" {
  var field = Field(), empty = Field()
  _ = field.send(balls("ada", 0, [2.0, 3.0]))
  first = seen([sighting("bo", 100)], 2.0)
  report = [first, each(first, Estimate(200, circle(2.0, 2.0, 0.05), first.history))]
  expect field.send(report) == "fused 1, repeat"
  expect is_close(field.beliefs()[0], circle(2.0, 2.0, 0.02))
  expect field.beliefs()[1..] == [circle(3.0, 2.0, 0.04)]
  expect empty.send(report) == "started 1, repeat" and empty.map.size == 1

  // Nor is either news when it comes again, without its history.
  expect field.send([without_history(report[each(0, 1)])]).starts_with("repeat")
}

test "two estimates are two balls if their places or sightings differ, or they name none" {
  var field = Field()
  first = seen([sighting("bo", 100)], 2.0)
  report = each(
    [first, seen([sighting("bo", 100)], 2.01)][..],
    [first, Estimate(first.time, circle(2.0, 2.01, 0.04), first.history)][..],
    [first, seen([sighting("bo", 100), sighting("cy", 100)], 2.0)][..],
    balls("bo", 100, [2.0, 2.0])[..],
    [first, first].map(without_history)[..],
  )

  expect field.send(report) == "started 1, started 2"
}

test "a listing that has expired stands for nothing" {
  var field = Field(drift: 0.1)
  (sharp, vague) = (seen([sighting("bo", 100)], 2.0), seen([sighting("bo", 100)], 2.0, 10_000.0))
  expect field.send([vague, sharp, vague, sharp]) == "expired, started 1, expired, repeat"
}

test "a repeat that's listed twice keeps another ball out of just one track" {
  var field = Field()
  _ = field.send(balls("ada", 0, [2.0, 2.5]))
  (original, other) = (seen([sighting("ada", 0)], 2.0), seen([sighting("cy", 100)], 3.2))
  expect field.send([original, original, other]) == "repeat 1, repeat, fused 2"
}

test "if one ball is listed both as a copy of its track and as news, the order decides" {
  var field = Field()
  expect field.send(balls("ada", 0)) == "started 1"
  copied = field.map[0].estimate
  news = Estimate(100, circle(2.0, 2.0, 0.02), History { listed: [ada(0)], unlisted_until: 100 })
  if each(false, true) {
    expect field.send([news, copied]) == "intersected 1, repeat"
    expect field.shows([circle(2.0, 2.0, 0.02)])
  } else {
    expect field.send([copied, news]) == "repeat 1, started 2"
    expect field.shows([circle(2.0, 2.0, 0.04), circle(2.0, 2.0, 0.02)])
  }
}

test "a repeat's second listing gets a track that no other estimate wants" {
  var field = Field()
  frame = balls("ada", 0, [2.0, 2.5])
  _ = field.send(frame)
  expect field.send([frame[0], frame[0]]) == "repeat 1, repeat 2"
}

// Where the second listing goes, and how it differs from the first.
data Relay { gap: u8, vagueness: Choice, delay: Choice, is_reversed: Bool, is_partial: Bool }

fn Relay.of(self, first: Estimate) -> Estimate {
  (time, listed) = (first.time + @delay, first.history.listed)
  Estimate(time, circle(first.belief.x, 2.0, [0.0025, 0.04, 0.5][@vagueness]), History {
    listed: if @is_reversed { listed.reversed() + listed } else { listed },
    unlisted_until: if @is_partial { some(time) } else { none },
  })
}

test "a report that lists some news again is answered as one that doesn't" (
  earlier: Balls,
  later: Balls,
  chosen: u8,
  relay: Relay,
) {
  var once = Field(Tuning { misses: 1 })
  _ = once.send(once.estimates(earlier, 0))
  var report = once.estimates(later, 100)
  position = Int(chosen) % (report.size + 1)
  news = seen([sighting("ada", 0), sighting("bo", 100)], 1.0 + 0.25 * F64(chosen % 8))
  report.insert(position, news)
  if each(false, true) { _ = once.look("cy", 200) }

  var twice = copy once
  _ = once.send(report)
  again = position + 1 + Int(relay.gap) % (report.size - position)
  report.insert(again, relay.of(news))
  _ = twice.send(report)
  expect twice.outcomes.remove(again) == Outcome { action: :repeat, track: none }
  expect twice.outcomes == once.outcomes
  expect twice.map == once.map
}
