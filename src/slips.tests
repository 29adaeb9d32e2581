fn true_angles(slip: Slip, booked: Str) -> List<Text> {
  angle = units.read_angle(booked) else panic("that's an angle")
  slip.true_angles(angle).map(value => units.angle_text(value))
}

expect Slip.swapped_digits.true_distances(123_340) == [123_430, 132_340, 213_340, 1_023_340]
expect Slip.swapped_digits.true_distances(111_105) == [111_150, 111_015, 1_011_105]
expect Slip.wrong_way.true_distances(123_340).is_empty()
expect true_angles(:wrong_way, "87-10-30") == ["272-49-30.0"]

test "digits swap across an angle's dashes, if that leaves an angle" {
  expect true_angles(:swapped_digits, "127-18-30") == ["127-18-03.0", "172-18-30.0", "217-18-30.0"]
  expect true_angles(:swapped_digits, "11-22-22") == ["11-22-20.2", "12-12-22.0", "101-22-22.0"]
}

test "a zenith can only have been another zenith, and only by a slip in its digits" {
  expect Slip.swapped_digits.true_zeniths(123 * units.degree)
    == [120 * units.degree + 30 * units.minute, 132 * units.degree]
  expect each(Slip.wrong_way, Slip.unexplained).true_zeniths(80 * units.degree).is_empty()
}

test "any digit of a distance can be wrong, but it can't have been nothing" {
  expect Slip.wrong_digit.true_distances(1_234_560).size == 81
  expect Slip.wrong_digit.true_distances(1_234_567).size == 90
  expect Slip.wrong_digit.true_distances(1_000_000).size == 80
}

test "each slip, made again, undoes itself" (angle: Angle, steps: units.Distance) {
  distance = steps * units.booked_thousandth
  for slip in Slip.all {
    expect slip.true_angles(angle).all(other => slip.true_angles(other).has(angle))
    expect slip.true_distances(distance).all(other => slip.true_distances(other).has(distance))
  }
}

test "a slip in four decimals undoes itself, unless it left the fourth a 0" (
  booked: BookedDistance,
) {
  for slip in Slip.all {
    for other in slip.true_distances(booked) {
      expect slip.true_distances(other).has(booked) == (other % 10 != 0 or booked % 10 == 0)
    }
  }
}
