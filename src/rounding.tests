import random
import ./samples { circle }

fn numbers(belief: Belief) -> Text {
  Belief { x, y, covariance: Covariance { xx, xy, yy } } = belief
  "{x} {y} {xx} {xy} {yy}"
}

test "rounding goes by the digits, where a product would mislead" {
  expect numbers(rounded(circle(1.005, -1.005, 0.07), 2)) == "1.01 -1.01 0.07 0 0.07"
}

test "a zero loses its minus sign only if it's rounded" {
  small = each(-0.0, -5e-324, -0.004)
  belief = Belief { x: small, y: small, covariance: Covariance { xx: 1.0, xy: small, yy: 1.0 } }
  expect numbers(rounded(belief, 1)) == "0 0 1 0 1"
  expect rounded(belief, none).x.bits() == small.bits()
}

// The plain way: it rounds the digits themselves, as a whole number.
fn by_digits(number: F64, places: Int, mode: Round) -> F64 {
  (digits, exponent) = number.decimal_digits() else panic("it's finite")
  dropped = -exponent - places
  if dropped <= 0 { return F64.from_decimal(digits, exponent) }

  // There are at most 17 digits, so dropping 18 is like dropping more.
  units = digits.mul_div(1, 10.pow(min(dropped, 18)), mode) else panic("it only gets smaller")
  F64.from_decimal(units, -places)
}

fn expect_as_by_digits(number: F64, decimals: Decimals) {
  covariance = Covariance { xx: number.abs(), xy: number, yy: number.abs() / 2.0 }
  expected = Belief {
    x: by_digits(number, decimals, :half_up),
    y: by_digits(-number, decimals, :half_up),
    covariance: Covariance {
      xx: by_digits(covariance.xx, 2 * decimals, :ceiling),
      xy: by_digits(covariance.xy, 2 * decimals, :down),
      yy: by_digits(covariance.yy, 2 * decimals, :ceiling),
    },
  }

  shown = rounded(Belief { x: number, y: -number, covariance }, decimals)
  expect numbers(shown) == numbers(expected)
}

test "any number rounds as its digits do" (number: belief.Coordinate, decimals: Decimals) {
  expect_as_by_digits(number, decimals)
}

test "short numbers, halves, and the floats on either side of them round as their digits do" {
  (decimals, places) = (each(1..5), each(0..9))
  var rng = random.new(1)
  for size in 0..=places + 4 {
    for _ in 0..20 {
      units = rng.below(2 * 10.pow(size) + 1) - 10.pow(size)
      for short in [
        F64.from_decimal(units, -places),
        F64.from_decimal(units * 10 + 5, -places - 1),
      ] {
        for number in [short.nextafter(-1e9), short, short.nextafter(1e9)] {
          expect_as_by_digits(number, decimals)
        }
      }
    }
  }
}
