import math { tau }
import random
import ./units { full_turn, max_distance }

fn zenith(text: Str) -> Zenith { Zenith(units.read_angle(text) else panic("that's an angle")) }

fn any_zenith(edit rng: random.Rng) -> Zenith {
  Zenith(rng.between(45 * degree, 135 * degree) + rng.below(2) * half_turn)
}

expect Shot { distance: 400_000 }.reduced(99_960_000) == 399_840
expect Shot { distance: 174_536, zenith: zenith("97-12-40") }.reduced(none) == 173_155

// Rounding before the scale as well would give 98.442.
expect Shot { distance: 100_000, zenith: zenith("80-00-00") }.reduced(99_960_000) == 98_441

test "exactly a half goes up, on a level sight too" {
  level = each<Zenith?>(none, zenith("90-00-00"), zenith("270-00-00"))
  expect Shot { distance: 100_000, zenith: level }.reduced(99_999_500) == 100_000
  expect Shot { distance: 300_000, zenith: level }.reduced(99_999_500) == 299_999
  expect Shot { distance: 100_000, zenith: level }.reduced(99_999_499) == 99_999
}

test "the least tilt takes a half down" {
  tilted = zenith(each("89-59-59.9", "90-00-00.1", "269-59-59.9", "270-00-00.1"))
  expect Shot { distance: 50, zenith: tilted }.reduced(101_000_000) == 50
}

// These were worked out separately, to 90 digits. Each is within 1e-9 of a step from a half.
test "a product that's very nearly a half is rounded the right way" {
  (distance, angle, scale, reduced) = each<(Distance, Str, Scale, Int)>(
    (828_259, "45-00-00", 99_626_229, 583_479),
    (548_261, "76-08-32", 100_210_331, 533_422),
    (618_762, "225-07-40", 100_544_355, 440_893),
    (372_986, "293-04-59.7", 99_341_401, 340_863),
    (539_544_102, "52-52-17.4", 100_089_761, 430_555_887),
    (459_748_484, "290-19-01.7", 100_839_418, 434_764_395),
    (822_118_912, "45-00-00", 99_571_906, 578_837_236),
    (304_362_035, "103-43-57.9", 99_682_299, 294_722_097),
  )
  expect Shot { distance, zenith: zenith(angle) }.reduced(scale) == reduced
}

test "a reduced distance runs from the shortest distance to the longest" {
  expect Shot { distance: 1, zenith: zenith("45-00-00") }.reduced(99_000_000) == 1
  expect Shot { distance: max_distance }.reduced(unit_scale) == max_distance
  expect Shot { distance: 990_099_009 }.reduced(101_000_000) == max_distance
  expect Shot { distance: 990_099_010 }.reduced(101_000_000) is none
}

test "a reduced distance is what floats make it, on either face, uphill or down" (seed: u32) {
  var rng = random.new(seed)
  (distance, angle) = (rng.between(1, 990_000_000), any_zenith(edit rng))
  scale = Scale(rng.between(99_000_000, 101_000_000))
  plain = F64(distance) * (F64(angle) / F64(full_turn) * tau).sin().abs() * F64(scale) / 1e8
  reduced = Shot { distance, zenith: angle }.reduced(scale) else panic("it's short enough")
  expect F64(reduced).is_near(plain, 0.500_01)
  for other in [full_turn - angle, units.wrapped(half_turn - angle)] {
    expect Shot { distance, zenith: Zenith(other) }.reduced(scale) == reduced
  }
}

// The squares of these sines are whole quarters, so no other sine is needed to check them.
test "a sine is right to 35 decimals" {
  (degrees, quarters) = each((45, 2), (60, 3), (90, 4))
  sine = sine_of(Zenith(degrees * degree))
  expect (part_of(sine, sine) - one / 4 * quarters).abs() < 10
}
