import random
import ./field

fn expect_nearest_azimuth(from: Point, to: Point) {
  expect (from.azimuth_to(to) is none) == (from == to)
  azimuth = from.azimuth_to(to) else return
  expect field.is_nearest_azimuth(azimuth, to.east - from.east, to.north - from.north)
}

test "the azimuth between any two points is the nearest tenth of a second" (
  from: Point,
  to: Point,
) {
  expect_nearest_azimuth(from, to)
}

test "an azimuth is the nearest tenth of a second in every direction, near or far" {
  var rng = random.new(1)
  reach = Int(10).pow(each(0..=10))
  for _ in 0..200 {
    from = Point { east: rng.between(-reach, reach), north: rng.between(-reach, reach) }
    to = Point { east: rng.between(-reach, reach), north: rng.between(-reach, reach) }
    expect_nearest_azimuth(from, to)
  }
}

test "an azimuth just west of north rounds to 359-59-59.9 or to 0" {
  origin = Point { east: 0, north: 0 }
  expect origin.azimuth_to(Point { east: -1, north: 4_000_000 }) == units.full_turn - 1
  expect origin.azimuth_to(Point { east: -1, north: 4_200_000 }) == 0
}
