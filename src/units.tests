expect read_distance("123.45") == 1_234_500
expect read_distance("7") == 70_000
expect read_distance("173.1549") == 1_731_549
expect read_coordinate("-0.001") == -10
expect read_coordinate("-0.0001") == -1
expect read_seconds("7.5") == 75
expect read_angle("87-05-30") == 87 * degree + 5 * minute + 30 * second
expect read_angle("000-00-00.1") == 1
expect angle_text(full_turn - 1) == "359-59-59.9"
expect angle_text(degree + minute + second) == "1-01-01.0"
expect length_text(-1) == "-0.001"
expect booked_text(-1) == "-0.0001"
expect booked_text(-10) == "-0.001"
expect booked_text(0) == "0.000"

test "a coordinate is rounded to the nearest step, with a half going away from zero" {
  (booked, steps) = each((4, 0), (5, 1), (14, 1), (25, 3), (999_999_999_990, 99_999_999_999))
  expect rounded(booked) == steps and rounded(-booked) == -steps
}

test "a distance is refused, and never rounded or guessed at" {
  word =
    each("", ".", "0", "-1", "+1", "1.00001", "1.20000", "12e1", "1,5", "1.2.3", "1000000", "NaN")
  expect read_distance(word) is none
}

test "an angle is refused unless it's whole and in range" {
  word = each(
    "90",
    "90-00",
    "90-0-00",
    "90-00-5",
    "90-00-5.5",
    "90-60-00",
    "90-00-60",
    "360-00-00",
    "-1-00-00",
    "90-+1-00",
    "90-00-00.05",
    "90-00-00.50",
    "99999999999999999999-00-00",
  )
  expect read_angle(word) is none
}

test "what's written reads back" (angle: Angle, distance: Distance, coordinate: Coordinate) {
  expect read_angle(angle_text(angle)) == angle
  expect read_distance(length_text(distance)) == distance * booked_thousandth
  expect read_coordinate(length_text(coordinate)) == coordinate * booked_thousandth
}

test "what's booked reads back" (distance: BookedDistance, coordinate: BookedCoordinate) {
  expect read_distance(booked_text(distance)) == distance
  expect read_coordinate(booked_text(coordinate)) == coordinate
}

test "a number with fewer decimals is read exactly" (whole: u16, digit: u8) {
  last = Int(digit) % 10
  for (decimals, steps) in [("", 0), (".{last}", 100 * last), (".0{last}", 10 * last)] {
    expect read_coordinate("{whole}{decimals}") == (Int(whole) * 1000 + steps) * booked_thousandth
    expect read_coordinate("-{whole}{decimals}") == -(Int(whole) * 1000 + steps) * booked_thousandth
    expect read_distance("1{decimals}") == (1000 + steps) * booked_thousandth
  }

  expect read_seconds("{whole}") == Int(whole) * second
  expect read_angle("{whole % 360}-5{last}-0{last}")
    == Int(whole % 360) * degree + (50 + last) * minute + last * second
}

test "an angle survives a trip through radians" (angle: Angle) {
  expect from_radians(to_radians(angle)) == angle
}

test "a turn just short of a full circle is a small turn back" {
  expect shortest_turn(full_turn - 3) == -3
  expect shortest_turn(-full_turn + 3) == 3
  expect shortest_turn(-half_turn) == half_turn
}
