import math { tau }
import random
import ./units { full_turn, max_distance }

fn zenith(text: Str) -> Zenith { Zenith(units.read_angle(text) else panic("that's an angle")) }

fn any_zenith(edit rng: random.Rng) -> Zenith {
  Zenith(rng.between(45 * degree, 135 * degree) + rng.below(2) * half_turn)
}

expect Shot { distance: 4_000_000 }.reduced(99_960_000) == 399_840
expect Shot { distance: 1_745_360, zenith: zenith("97-12-40") }.reduced(none) == 173_155

// Rounding before the scale as well would give 98.442.
expect Shot { distance: 1_000_000, zenith: zenith("80-00-00") }.reduced(99_960_000) == 98_441

// Rounding the distance first would give 98.441 here too.
expect Shot { distance: 1_000_004, zenith: zenith("80-00-00") }.reduced(99_960_000) == 98_442

test "a leg with nothing to reduce is rounded, with a half going up" {
  (distance, reduced) = each((14, 1), (15, 2), (25, 3), (1_219_054, 121_905), (1_219_055, 121_906))
  expect Shot { distance }.reduced(none) == reduced
}

test "exactly a half goes up, on a level sight too" {
  level = each<Zenith?>(none, zenith("90-00-00"), zenith("270-00-00"))
  expect Shot { distance: 1_000_000, zenith: level }.reduced(99_999_500) == 100_000
  expect Shot { distance: 3_000_000, zenith: level }.reduced(99_999_500) == 299_999
  expect Shot { distance: 1_000_000, zenith: level }.reduced(99_999_499) == 99_999
}

test "the least tilt takes a half down" {
  tilted = zenith(each("89-59-59.9", "90-00-00.1", "269-59-59.9", "270-00-00.1"))
  expect Shot { distance: 500, zenith: tilted }.reduced(101_000_000) == 50
}

// These were worked out separately, to 90 digits. Each is within 1e-9 of a step from a half.
test "a product that's very nearly a half is rounded the right way" {
  (distance, angle, scale, reduced) = each<(BookedDistance, Str, Scale, Int)>(
    (8_282_590, "45-00-00", 99_626_229, 583_479),
    (5_482_610, "76-08-32", 100_210_331, 533_422),
    (6_187_620, "225-07-40", 100_544_355, 440_893),
    (3_729_860, "293-04-59.7", 99_341_401, 340_863),
    (5_395_441_020, "52-52-17.4", 100_089_761, 430_555_887),
    (4_597_484_840, "290-19-01.7", 100_839_418, 434_764_395),
    (8_221_189_120, "45-00-00", 99_571_906, 578_837_236),
    (3_043_620_350, "103-43-57.9", 99_682_299, 294_722_097),
  )
  expect Shot { distance, zenith: zenith(angle) }.reduced(scale) == reduced
}

test "a reduced distance runs from the shortest distance to the longest" {
  expect Shot { distance: 10, zenith: zenith("45-00-00") }.reduced(99_000_000) == 1
  expect Shot { distance: units.max_booked_distance }.reduced(unit_scale) == max_distance
  expect Shot { distance: 9_900_990_094 }.reduced(101_000_000) == max_distance
  expect Shot { distance: 9_900_990_095 }.reduced(101_000_000) is none
  expect Shot { distance: 9_900_990_090 }.reduced(101_000_000) == max_distance
  expect Shot { distance: 9_900_990_100 }.reduced(101_000_000) is none
}

test "a reduced distance is what floats make it, on either face, uphill or down" (seed: u32) {
  var rng = random.new(seed)
  (distance, angle) = (rng.between(10, 9_900_000_000), any_zenith(edit rng))
  scale = Scale(rng.between(99_000_000, 101_000_000))
  plain = F64(distance) / 10.0 * (F64(angle) / F64(full_turn) * tau).sin().abs() * F64(scale) / 1e8
  reduced = Shot { distance, zenith: angle }.reduced(scale) else panic("it's short enough")
  expect F64(reduced).is_near(plain, 0.500_01)
  for other in [full_turn - angle, units.wrapped(half_turn - angle)] {
    expect Shot { distance, zenith: Zenith(other) }.reduced(scale) == reduced
  }
}

// The squares of these sines are whole quarters, so no other sine is needed to check them.
test "a sine is right to 35 decimals" {
  (degrees, quarters) = each((45, 2), (60, 3), (90, 4))
  sine = sine_of(Zenith(degrees * degree))
  expect (part_of(sine, sine) - one / 4 * quarters).abs() < 10
}
