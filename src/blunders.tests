// Worked examples of the search. simulation.tests tries it on thousands of surveys.
import ./field
import ./samples {
  changed, drift, hilly_loop, link, textbook_loop, traverse_of, without_foresight, work_of,
}
import ./traverse { Point, Tolerance }
import ./units { degree, minute, second }

fn guesses_for(text: Str) -> List<Guess> { suspects(work_of(text)).map(suspect => suspect.guess) }

test "a bad angle is found at its station" {
  expect guesses_for(changed(link, "C 270-00-00", "C 275-23-17")) == [:angle(2, 270 * degree)]
}

// Only the position can tell then, and rounding that to 0.001 is worth 0.3 seconds at 300 away.
test "a bad angle is found without a closing angle" {
  expect guesses_for(changed(without_foresight(link), "C 270-00-00", "C 275-23-17"))
      is [:angle(2, value)]
    and (value - 270 * degree).abs() <= 3
}

test "a bad closing angle is found, though it moves no station" {
  expect guesses_for(changed(link, "Z 90-00-00", "Z 93-21-00")) == [:angle(3, 90 * degree)]
}

test "after a bearing, the first angle is the second station's" {
  expect guesses_for(changed(textbook_loop, "231-23-43", "244-41-43")) is [:angle(0, _)]
}

test "a bad distance is found by its direction" {
  expect guesses_for(changed(link, "-00 200", "-00 217.53")) == [:booked_distance(1, 2_000_000)]
}

test "parallel legs are both suspects, unless one is too short to hold the error" {
  expect guesses_for(changed(link, "-00 300", "-00 317.53"))
    == [:booked_distance(0, 824_700), :booked_distance(2, 3_000_000)]
  expect guesses_for(changed(link, "-00 300", "-00 417.53")) == [:booked_distance(2, 3_000_000)]
}

test "nothing is blamed for what no one mistake explains" {
  expect guesses_for(changed(changed(link, "-00 300", "-00 317"), "-00 200", "-00 209")).is_empty()
}

// No one value could make it pass as measured too, since each of its angles is a little out.
test "a blunder is found in work that closed only once it was balanced" {
  strict = changed(drift, "1:20000", "1:200000")
  expect guesses_for(changed(strict, "B 180-00-09", "B 108-00-09"))
    == [:angle(1, 180 * degree + 9 * second)]
  expect guesses_for(changed(strict, "D 180-00-09 100", "D 180-00-09 10"))[0]
    == :booked_distance(3, 1_000_000)
}

test "a bad angle is found on a straight route that was already near its limit" {
  road = """
    traverse road
    tolerance 20 1:20000
    known A 0 0
    known E 0.001 800.003
    backsight 180-00-00
    station A 180-00-07 200
    station B 180-00-05 200
    station C 179-59-56 200
    station D 179-59-58 200
    station E 179-59-54
    foresight 0-00-00
    """
  expect closure.check(traverse_of(road)).closes()
  expect guesses_for(changed(road, "179-59-58", "192-36-38")) is [:angle(3, _)]
}

test "a blunder is found in work that passed by less than a step" {
  triangle = """
    traverse triangle
    tolerance 7 1:50000
    known A 0 0
    backsight 328-30-16.5
    station A 114-04-44 169.825
    station B 62-10-28.4 99.639
    station C 82-16-26.9 151.559
    station A 257-25-08.1
    foresight 304-27-02.8
    """
  expect closure.check(traverse_of(triangle)).closes()
  expect guesses_for(changed(triangle, "62-10-28.4", "113-28-03.6")) is [:angle(1, _)]
}

// Each was paced, and closed until its leg north was misbooked. In the first, the best fit for that
// leg is less than nothing. In the second, the best fit shortens the traverse, and so its limit.
test "a bad distance is found in rough work, though its best fit won't do" {
  (ratio, end, actual, booked) = each((100, "900 -1", "3", "30"), (10, "999.4 90", "100", "700"))
  paced = """
    traverse paced
    tolerance 3600 1:{ratio}
    known A 0 0
    known Z {end}
    bearing A 90-00-00 900
    station B 90-00-00 {actual}
    station Z
    """
  expect closure.check(traverse_of(paced)).closes()
  expect guesses_for(changed(paced, "{actual}\nstation Z", "{booked}\nstation Z"))
    .any(guess => guess is :booked_distance(1, _))
}

test "a slip is named, with the value that it came from" {
  (part, booked, guess, slip) = each<(Str, Str, Guess, Slip)>(
    ("647.25", "674.25", :booked_distance(0, 6_472_500), :swapped_digits),
    ("610.24", "616.24", :booked_distance(3, 6_102_400), :wrong_digit),
    ("17-12-59", "17-21-59", :angle(1, 17 * degree + 12 * minute + 590), :swapped_digits),
    ("17-12-59", "18-12-59", :angle(1, 17 * degree + 12 * minute + 590), :wrong_digit),
    ("17-12-59", "342-47-01", :angle(1, 17 * degree + 12 * minute + 590), :wrong_way),
  )
  first = suspects(work_of(changed(textbook_loop, part, booked)))[0]
  expect first.guess == guess and first.slip == slip
}

test "swapped digits tell parallel legs apart" {
  expect guesses_for(changed(link, "-00 300", "-00 30"))
    == [:booked_distance(2, 3_000_000), :booked_distance(0, 3_700_000)]
}

test "a zenith's slip is named, on either face, with the value that it came from" {
  (booked, actual, slip) = each<(Str, Str, Slip)>(
    ("79-12-40", "97-12-40", :swapped_digits),
    ("95-12-40", "97-12-40", :wrong_digit),
    ("226-47-20", "262-47-20", :swapped_digits),
    ("252-47-20", "262-47-20", :wrong_digit),
  )
  expect suspects(work_of(changed(hilly_loop(), "97-12-40", booked))).first() is some(first)
    and first.guess is :zenith(2, value)
    and value == units.read_angle(actual)
    and first.slip == slip
}

// One leg east to a point that's `end` away, booked as `shot`.
fn one_leg(end: Str, shot: Str) -> Text {
  "traverse t\ntolerance 20 1:100000\nknown A 0 0\nknown B {end} 0\nbearing A 90-00-00 {shot}\nstation B"
}

test "a leg is one suspect, by its distance if its zenith is no likelier" {
  expect guesses_for(one_leg("86.603", "100 80-00-00")) == [:zenith(0, 60 * degree)]

  // A wrong digit in either would fit exactly, since 80-10-00 gives 17.806 too.
  expect guesses_for(one_leg("17.806", "18.072 80-20-00")) == [:booked_distance(0, 180_620)]
}

// A booked 0 can't be told from no fourth decimal at all.
test "a fourth decimal is named as swapped with the third, unless that left it a 0" {
  (actual, booked, value, slip) = each<(Str, Str, Int, Slip)>(
    ("173.1519", "173.1591", 1_731_519, :swapped_digits),
    ("173.1550", "173.1505", 1_731_550, :swapped_digits),
    ("173.1505", "173.1550", 1_731_510, :wrong_digit),
  )
  expect suspects(work_of(one_leg(actual, booked)))[..] is [only]
    and only.guess == :booked_distance(0, value)
    and only.slip == slip
}

// The first would need a zenith of 40 degrees, and the second a distance over the longest.
test "no value fits that a request couldn't have" {
  expect guesses_for(one_leg("64.279", "100 50-00-00")) == [:booked_distance(0, 839_100)]
  expect guesses_for(one_leg("900000", "999999 45-00-01")).is_empty()
}

test "a zenith is a suspect where no distance is long enough to be one" {
  expect guesses_for(one_leg("996193.702", "999999 45-00-00")) == [:zenith(0, 85 * degree)]
}

// Once it's balanced, the middle angle hardly moves the end, so the turn that would fit is vast.
test "the shortest legs and the largest miss get no suspects, at any tolerance" {
  legs = each(2, 50, max_legs)
  traverse = Traverse {
    start: Point { east: -99_999_999_999, north: 0 },
    end: Point { east: 99_999_999_999, north: 0 },
    opening: :backsight(180 * degree),
    angles: List.filled(legs + 1, 180 * degree),
    distances: List.filled_by(legs, leg => if leg == 0 { 2 } else { 1 }),
    foresight: 0,
    tolerance: Tolerance { angle: each(1, degree), ratio: each(1, 1_000_000) },
  }

  expect suspects(field.on_level(traverse)).is_empty()
}
