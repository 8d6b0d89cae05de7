import math
import ./belief { Covariance }
import ./history { History }
import ./samples { circle, ellipse, sighting, square_view }

fn outlined(points: [(Int, Int)]) -> View {
  View { ..square_view("bo", 0), corners: points.map(((x, y)) => Corner { x: F64(x), y: F64(y) }) }
}

test "an outline needn't be convex, and may run in either direction" {
  corners = [(0, 0), (4, 0), (4, 2), (2, 2), (2, 4), (0, 4)]
  view = each(outlined(corners), outlined(corners.reversed()))
  expect [1.0, 3.0, 1.7, 1.75].map(at => view.surrounds(circle(at, at, 0.04)))
    == [true, false, true, false]
  expect view.surrounds(ellipse(3.0, 0.3, 0.04, 0.01, 0.0))
  expect not view.surrounds(ellipse(3.0, 0.3, 0.01, 0.04, 0.0))

  // These are level with an edge.
  expect view.surrounds(circle(1.0, 2.0, 0.04)) and not view.surrounds(circle(-1.0, 2.0, 0.04))
}

test "exactly two standard deviations from an edge is far enough" {
  view = square_view("bo", 0)
  expect view.surrounds(circle(each(1.0, 3.0), each(1.0, 1.3, 3.0), 0.25))
  expect not view.surrounds(circle(each(0.999, 3.001, 4.0), 2.0, 0.25))
}

test "ground that's outlined twice is outside, and an outline with no area shows nothing" {
  (ball, square) = (circle(2.0, 2.0, 0.04), [(0, 0), (4, 0), (4, 4), (0, 4)])
  expect outlined(square[..] + [(0, 4), (0, 0)]).surrounds(ball)
  expect not outlined(square[..] + square[..]).surrounds(ball)
  expect not outlined(each([(0, 0), (4, 4), (1, 1)], [(2, 2); 3], [(5, 2); 3])).surrounds(ball)
}

test "the thinnest ellipse is judged rightly beside the longest edge" {
  view = outlined([(-10_000, -10_000), (10_000, -10_000), (10_000, 10_000)])
  covariance = Covariance { xx: 9000.0, xy: 9000.0 - 2e-8, yy: 9000.0 }
  expect view.surrounds(Belief { x: 0.000_41, y: 0.0, covariance })
  expect not view.surrounds(Belief { x: 0.000_39, y: 0.0, covariance })
}

test "a view only misses a ball whose newest sighting is earlier, even an unnamed one" {
  history = each(
    History { listed: [sighting("ada", 0), sighting("cy", 100)] },
    History { listed: [sighting("ada", 0)], unlisted_until: 100 },
  )

  ball = Estimate(500, circle(2.0, 2.0, 0.04), history)
  expect not square_view("bo", 100).misses(ball, Tuning {})
  expect square_view("bo", 101).misses(ball, Tuning {})
}

test "a ball is as uncertain as at the later of its own time and the view's" {
  ball = Estimate(0, circle(3.5, 2.0, 0.04), History { listed: [sighting("ada", 0)] })
  expect square_view("bo", 2000).misses(ball, Tuning {})
  expect not square_view("bo", 3000).misses(ball, Tuning {})
  expect not square_view("bo", 2000).misses(ball.aged(3000, Tuning {}), Tuning {})
}

type Place = u8 where it < 9
type Places = List<(Place, Place)> where 3 <= it.size <= 7

// The model walks the outline in small steps, and counts its turns around the ball.
test "a walk along any outline agrees on what it surrounds" (places: Places, angle: u8) {
  view = outlined(places.map(((x, y)) => (Int(x), Int(y))))
  for spot in 0..16 {
    ball = ellipse(F64(1 + spot % 4 * 2), F64(1 + spot / 4 * 2), 0.16, 0.02, F64(angle))
    var gaps = List<Belief>()
    for at, from in view.corners {
      to = view.corners.get(at + 1) else view.corners[0]
      for step in 0..=200 {
        share = F64(step) / 200.0
        point = circle(from.x + share * (to.x - from.x), from.y + share * (to.y - from.y), 0.0)
        gaps.push(point.minus(ball))
      }
    }

    var turned = 0.0
    for at in 1..gaps.size {
      (a, b) = (gaps[at - 1], gaps[at])
      turned += (a.x * b.y - a.y * b.x).atan2(a.x * b.x + a.y * b.y)
    }

    // Half a step is at most 0.2 standard deviations, so the walk can't judge a closer call.
    if gaps.any(gap => gap.squared_deviations() < 3.999) {
      expect not view.surrounds(ball)
    } else if gaps.all(gap => gap.squared_deviations() > 4.041) {
      turns = (turned / math.tau).round().to_int() else panic("the angle is finite")
      expect view.surrounds(ball) == (turns % 2 != 0)
    }
  }
}
