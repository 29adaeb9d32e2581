import math { tau }
import random

// It goes back from the azimuth to the points, and so doesn't share the server's arctangent.
pub fn is_nearest_azimuth(azimuth: Angle, east: Int, north: Int) -> Bool {
  tenth = tau / 12_960_000.0
  (sine, cosine) = ((F64(azimuth) * tenth).sin(), (F64(azimuth) * tenth).cos())
  along = F64(east) * sine + F64(north) * cosine
  across = F64(east) * cosine - F64(north) * sine
  along > 0.0 and across.abs() <= along * tenth * 0.500_001
}

fn expect_nearest_azimuth(from: BookedPoint, to: BookedPoint) {
  expect (from.azimuth_to(to) is none) == (from.rounded() == to.rounded())
  azimuth = from.azimuth_to(to) else return
  expect is_nearest_azimuth(azimuth, to.east - from.east, to.north - from.north)
}

test "the azimuth between any two points is the nearest tenth of a second" (
  from: BookedPoint,
  to: BookedPoint,
) {
  expect_nearest_azimuth(from, to)
}

test "an azimuth is the nearest tenth of a second in every direction, near or far" {
  var rng = random.new(1)
  reach = Int(10).pow(each(0..=11))
  for _ in 0..200 {
    from = BookedPoint { east: rng.between(-reach, reach), north: rng.between(-reach, reach) }
    to = BookedPoint { east: rng.between(-reach, reach), north: rng.between(-reach, reach) }
    expect_nearest_azimuth(from, to)
  }
}

test "an azimuth just west of north rounds to 359-59-59.9 or to 0" {
  origin = BookedPoint { east: 0, north: 0 }
  expect origin.azimuth_to(BookedPoint { east: -1, north: 4_000_000 }) == units.full_turn - 1
  expect origin.azimuth_to(BookedPoint { east: -1, north: 4_200_000 }) == 0
}
