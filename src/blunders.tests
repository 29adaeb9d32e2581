import random
import ./field {
  Ground, any_traverse, at_its_limit, of_any_size, road_traverse, slopes, tightened,
  wandering_traverse,
}
import ./samples {
  changed, drift, hilly_loop, link, textbook_loop, traverse_of, without_foresight, work_of,
}
import ./traverse { Point, Tolerance }
import ./units { Zenith, booked_thousandth, degree, min_booked_distance, minute, second }

fn guesses_for(text: Str) -> List<Guess> { suspects(work_of(text)).map(suspect => suspect.guess) }

test "a bad angle is found at its station" {
  expect guesses_for(changed(link, "C 270-00-00", "C 275-23-17")) == [:angle(2, 270 * degree)]
}

// Only the position can tell then, and rounding that to 0.001 is worth 0.3 seconds at 300 away.
test "a bad angle is found without a closing angle" {
  expect guesses_for(changed(without_foresight(link), "C 270-00-00", "C 275-23-17"))
      is [:angle(2, value)]
    and (value - 270 * degree).abs() <= 3
}

test "a bad closing angle is found, though it moves no station" {
  expect guesses_for(changed(link, "Z 90-00-00", "Z 93-21-00")) == [:angle(3, 90 * degree)]
}

test "after a bearing, the first angle is the second station's" {
  expect guesses_for(changed(textbook_loop, "231-23-43", "244-41-43")) is [:angle(0, _)]
}

test "a bad distance is found by its direction" {
  expect guesses_for(changed(link, "-00 200", "-00 217.53")) == [:booked_distance(1, 2_000_000)]
}

test "parallel legs are both suspects, unless one is too short to hold the error" {
  expect guesses_for(changed(link, "-00 300", "-00 317.53"))
    == [:booked_distance(0, 824_700), :booked_distance(2, 3_000_000)]
  expect guesses_for(changed(link, "-00 300", "-00 417.53")) == [:booked_distance(2, 3_000_000)]
}

test "nothing is blamed for what no one mistake explains" {
  expect guesses_for(changed(changed(link, "-00 300", "-00 317"), "-00 200", "-00 209")).is_empty()
}

// No one value could make it pass as measured too, since each of its angles is a little out.
test "a blunder is found in work that closed only once it was balanced" {
  strict = changed(drift, "1:20000", "1:200000")
  expect guesses_for(changed(strict, "B 180-00-09", "B 108-00-09"))
    == [:angle(1, 180 * degree + 9 * second)]
  expect guesses_for(changed(strict, "D 180-00-09 100", "D 180-00-09 10"))[0]
    == :booked_distance(3, 1_000_000)
}

test "a bad angle is found on a straight route that was already near its limit" {
  road = """
    traverse road
    tolerance 20 1:20000
    known A 0 0
    known E 0.001 800.003
    backsight 180-00-00
    station A 180-00-07 200
    station B 180-00-05 200
    station C 179-59-56 200
    station D 179-59-58 200
    station E 179-59-54
    foresight 0-00-00
    """
  expect closure.check(traverse_of(road)).closes()
  expect guesses_for(changed(road, "179-59-58", "192-36-38")) is [:angle(3, _)]
}

test "a blunder is found in work that passed by less than a step" {
  triangle = """
    traverse triangle
    tolerance 7 1:50000
    known A 0 0
    backsight 328-30-16.5
    station A 114-04-44 169.825
    station B 62-10-28.4 99.639
    station C 82-16-26.9 151.559
    station A 257-25-08.1
    foresight 304-27-02.8
    """
  expect closure.check(traverse_of(triangle)).closes()
  expect guesses_for(changed(triangle, "62-10-28.4", "113-28-03.6")) is [:angle(1, _)]
}

// Each was paced, and closed until its leg north was misbooked. In the first, the best fit for that
// leg is less than nothing. In the second, the best fit shortens the traverse, and so its limit.
test "a bad distance is found in rough work, though its best fit won't do" {
  (ratio, end, actual, booked) = each((100, "900 -1", "3", "30"), (10, "999.4 90", "100", "700"))
  paced = """
    traverse paced
    tolerance 3600 1:{ratio}
    known A 0 0
    known Z {end}
    bearing A 90-00-00 900
    station B 90-00-00 {actual}
    station Z
    """
  expect closure.check(traverse_of(paced)).closes()
  expect guesses_for(changed(paced, "{actual}\nstation Z", "{booked}\nstation Z"))
    .any(guess => guess is :booked_distance(1, _))
}

test "a slip is named, with the value that it came from" {
  (part, booked, guess, slip) = each<(Str, Str, Guess, Slip)>(
    ("647.25", "674.25", :booked_distance(0, 6_472_500), :swapped_digits),
    ("610.24", "616.24", :booked_distance(3, 6_102_400), :wrong_digit),
    ("17-12-59", "17-21-59", :angle(1, 17 * degree + 12 * minute + 590), :swapped_digits),
    ("17-12-59", "18-12-59", :angle(1, 17 * degree + 12 * minute + 590), :wrong_digit),
    ("17-12-59", "342-47-01", :angle(1, 17 * degree + 12 * minute + 590), :wrong_way),
  )
  first = suspects(work_of(changed(textbook_loop, part, booked)))[0]
  expect first.guess == guess and first.slip == slip
}

test "swapped digits tell parallel legs apart" {
  expect guesses_for(changed(link, "-00 300", "-00 30"))
    == [:booked_distance(2, 3_000_000), :booked_distance(0, 3_700_000)]
}

test "a zenith's slip is named, on either face, with the value that it came from" {
  (booked, actual, slip) = each<(Str, Str, Slip)>(
    ("79-12-40", "97-12-40", :swapped_digits),
    ("95-12-40", "97-12-40", :wrong_digit),
    ("226-47-20", "262-47-20", :swapped_digits),
    ("252-47-20", "262-47-20", :wrong_digit),
  )
  expect suspects(work_of(changed(hilly_loop(), "97-12-40", booked))).first() is some(first)
    and first.guess is :zenith(2, value)
    and value == units.read_angle(actual)
    and first.slip == slip
}

// One leg east to a point that's `end` away, booked as `shot`.
fn one_leg(end: Str, shot: Str) -> Text {
  "traverse t\ntolerance 20 1:100000\nknown A 0 0\nknown B {end} 0\nbearing A 90-00-00 {shot}\nstation B"
}

test "a leg is one suspect, by its distance if its zenith is no likelier" {
  expect guesses_for(one_leg("86.603", "100 80-00-00")) == [:zenith(0, 60 * degree)]

  // A wrong digit in either would fit exactly, since 80-10-00 gives 17.806 too.
  expect guesses_for(one_leg("17.806", "18.072 80-20-00")) == [:booked_distance(0, 180_620)]
}

// A booked 0 can't be told from no fourth decimal at all.
test "a fourth decimal is named as swapped with the third, unless that left it a 0" {
  (actual, booked, value, slip) = each<(Str, Str, Int, Slip)>(
    ("173.1519", "173.1591", 1_731_519, :swapped_digits),
    ("173.1550", "173.1505", 1_731_550, :swapped_digits),
    ("173.1505", "173.1550", 1_731_510, :wrong_digit),
  )
  expect suspects(work_of(one_leg(actual, booked)))[..] is [only]
    and only.guess == :booked_distance(0, value)
    and only.slip == slip
}

// The first would need a zenith of 40 degrees, and the second a distance over the longest.
test "no value fits that a request couldn't have" {
  expect guesses_for(one_leg("64.279", "100 50-00-00")) == [:booked_distance(0, 839_100)]
  expect guesses_for(one_leg("900000", "999999 45-00-01")).is_empty()
}

test "a zenith is a suspect where no distance is long enough to be one" {
  expect guesses_for(one_leg("996193.702", "999999 45-00-00")) == [:zenith(0, 85 * degree)]
}

// A leg is one measurement, whether it's by its distance or its zenith.
fn Guess.is_for_same_measurement(self, other: Guess) -> Bool {
  match (self, other) {
    (:angle(a, _), :angle(b, _)) | (:booked_distance(a, _), :booked_distance(b, _)) => a == b
    (:zenith(a, _), :zenith(b, _) | :booked_distance(b, _))
      | (:booked_distance(a, _), :zenith(b, _)) => a == b
    else => false
  }
}

// The work with the guess booked in its place, or none if that would be refused.
fn Guess.booked_in(self, work: Fieldwork) -> Fieldwork? {
  var angles = copy work.traverse.angles, shots = copy work.shots
  match self {
    :angle(at, value) => angles[at] = value
    :booked_distance(at, value) => shots[at].distance = value
    :zenith(at, value) => shots[at].zenith = value
  }

  field.with_shots(Traverse { ..work.traverse, angles }, shots, work.scale)
}

fn closes(work: Fieldwork) -> Bool { closure.check(work.traverse).closes() }

// Changes one measurement by an amount that has no pattern.
fn wild_blunder(edit rng: random.Rng, work: Fieldwork) -> Guess {
  Fieldwork { traverse, shots, .. } = work
  if rng.chance(0.5) {
    at = rng.below(traverse.angles.size)
    return :angle(at, units.wrapped(traverse.angles[at] + rng.between(30 * minute, 359 * degree)))
  }

  at = rng.below(shots.size)
  :booked_distance(
    at,
    max(min_booked_distance, shots[at].distance + rng.between(-70_000, 70_000) * booked_thousandth),
  )
}

// Plants a blunder in each of many careful surveys, and returns its place among the suspects. A
// blunder that leaves its traverse within tolerance has none, and any other has to be a suspect.
fn ranks_of(
  ground: Ground,
  survey: fn(edit random.Rng) -> Traverse,
  plant: fn(edit random.Rng, Fieldwork) -> Guess,
) -> List<Int> {
  var rng = random.new(1), ranks = List<Int>()
  for _ in 0..1000 {
    surveyed = survey(edit rng)
    careful = ground.book(edit rng, surveyed)
    blunder = plant(edit rng, careful)
    booked = blunder.booked_in(careful) else panic("a survey's legs are short")
    if not closes(careful) or closes(booked) { continue }
    rank = suspects(booked).find_where(suspect => suspect.guess.is_for_same_measurement(blunder))
    ranks.push(rank else panic("{blunder} wasn't suspected in {careful}"))
  }

  ranks
}

test "a wild blunder is always a suspect, and nearly always the first" {
  ranks = ranks_of(each(Ground.all), wandering_traverse, wild_blunder)
  expect ranks.size > 900 and ranks.count(rank => rank == 0) * 100 >= ranks.size * 95
}

// Swaps two neighboring digits in the text of one measurement, as a person would.
fn swap_blunder(edit rng: random.Rng, work: Fieldwork) -> Guess {
  Fieldwork { traverse, shots, .. } = work
  loop {
    if rng.chance(0.5) {
      at = rng.below(traverse.angles.size)
      text = with_swap(edit rng, units.angle_text(traverse.angles[at]))
      if units.read_angle(text) is some(value) { return :angle(at, value) }
    } else {
      at = rng.below(shots.size)
      text = with_swap(edit rng, units.booked_text(shots[at].distance))
      if units.read_distance(text) is some(value) { return :booked_distance(at, value) }
    }
  }
}

fn with_swap(edit rng: random.Rng, text: Str) -> Text {
  var bytes = copy text.bytes
  places = List.filled_by(bytes.size, at => at).filter(at => bytes[at].is_digit())
  at = rng.below(places.size - 1)
  bytes.swap(places[at], places[at + 1])
  bytes.utf8_lossy()
}

test "swapped digits are always a suspect, and nearly always the first" {
  ranks = ranks_of(each(Ground.all), wandering_traverse, swap_blunder)
  expect ranks.size > 400 and ranks.count(rank => rank == 0) * 100 >= ranks.size * 95
}

fn bad_angle(edit rng: random.Rng, work: Fieldwork) -> Guess {
  at = rng.below(work.traverse.angles.size)
  :angle(at, units.wrapped(work.traverse.angles[at] + rng.between(degree, 359 * degree)))
}

test "on a nearly straight route, a bad angle is always shown, and nearly always first" {
  ranks = ranks_of(each(Ground.all), road_traverse, bad_angle)
  expect ranks.size > 900 and ranks.count(rank => rank == 0) * 100 >= ranks.size * 95
  expect ranks.all(rank => rank < 5)
}

// Its legs are nearly parallel, so a bad distance can't always be told from the others.
test "on a nearly straight route, any blunder is a suspect, and nearly always shown" {
  ranks = ranks_of(each(Ground.all), road_traverse, wild_blunder)
  expect ranks.size > 900 and ranks.count(rank => rank < 5) * 100 >= ranks.size * 95
}

test "a blunder is a suspect though the tolerance is close to the instrument's noise" {
  ground = each(Ground.all)
  expect ranks_of(ground, (edit rng) => tightened(wandering_traverse(edit rng)), wild_blunder).size
    > 750
  expect ranks_of(ground, (edit rng) => tightened(road_traverse(edit rng)), wild_blunder).size > 200
}

test "a blunder is a suspect though the work had no room at all" {
  ground = each(Ground.all)
  expect ranks_of(
    ground,
    (edit rng) => at_its_limit(wandering_traverse(edit rng)),
    wild_blunder,
  ).size > 900
  expect ranks_of(ground, (edit rng) => at_its_limit(road_traverse(edit rng)), wild_blunder).size
    > 900
}

// Changes one digit in the text of a measurement.
fn with_wrong_digit(edit rng: random.Rng, text: Str) -> Text {
  var bytes = copy text.bytes
  places = List.filled_by(bytes.size, at => at).filter(at => bytes[at].is_digit())
  bytes[places[rng.below(places.size)]] = '0' + u8(rng.below(10))
  bytes.utf8_lossy()
}

type Mistake = swap | digit | wild

// A wild zenith is out by up to 10 degrees. One that's out of range is refused, and needs no
// search.
fn bad_zenith(edit rng: random.Rng, work: Fieldwork, mistake: Mistake) -> Guess {
  for _ in 0..1000 {
    at = rng.below(work.shots.size)
    zenith = work.shots[at].zenith else continue
    booked = match mistake {
      :swap => units.read_zenith(with_swap(edit rng, units.angle_text(zenith)))
      :digit => units.read_zenith(with_wrong_digit(edit rng, units.angle_text(zenith)))
      :wild => Zenith.of(zenith + rng.between(-10 * degree, 10 * degree))
    }

    if booked is some(value) { return :zenith(at, value) }
  }

  // No leg has a zenith, so this leaves the work as it is.
  :booked_distance(0, work.shots[0].distance)
}

fn percent_within(ranks: [Int], places: Int) -> Int {
  ranks.count(rank => rank < places) * 100 / ranks.size
}

// README.md quotes the least percentages in this test and the next.
test "a bad zenith's leg is always a suspect, nearly always shown, and mostly first" {
  (mistake, first) = each<(Mistake, Int)>((:swap, 95), (:digit, 85), (:wild, 80))
  ground = each(slopes())
  ranks =
    ranks_of(ground, wandering_traverse, (edit rng, work) => bad_zenith(edit rng, work, mistake))
  expect ranks.size > 200 and percent_within(ranks, 5) >= 99 and percent_within(ranks, 1) >= first
}

test "on a nearly straight route, a bad zenith's leg is always a suspect, and mostly shown" {
  (mistake, shown, first) =
    each<(Mistake, Int, Int)>((:swap, 99, 85), (:digit, 85, 50), (:wild, 75, 25))
  ground = each(slopes())
  ranks = ranks_of(ground, road_traverse, (edit rng, work) => bad_zenith(edit rng, work, mistake))
  expect ranks.size > 200
    and percent_within(ranks, 5) >= shown
    and percent_within(ranks, 1) >= first
}

// The other tests would let the leg's zenith stand for it.
test "a bad slope distance nearly always comes first as a distance" {
  var rng = random.new(1), failed = 0, named = 0
  (ground, is_swap) = (each(slopes()), each(true, false))
  for _ in 0..2000 {
    surveyed = wandering_traverse(edit rng)
    careful = ground.book(edit rng, surveyed)
    blunder = if is_swap {
      swap_blunder(edit rng, careful)
    } else {
      wild_blunder(edit rng, careful)
    }

    :booked_distance(leg, _) = blunder else continue
    booked = blunder.booked_in(careful) else panic("a survey's legs are short")
    if not closes(careful) or closes(booked) { continue }
    failed += 1
    first = suspects(booked)[0]
    if first.guess is :booked_distance(at, _)
        and at == leg
        and (not is_swap or first.slip is :swapped_digits) {
      named += 1
    }
  }

  expect failed > 600 and named * 100 >= failed * 95
}

test "a bad distance is a suspect at any scale and tolerance, unless the work only just closed" (
  seed: u32,
) {
  var rng = random.new(seed)
  ground = each(Ground.all)
  for _ in 0..20 {
    surveyed = any_traverse(edit rng)
    work = ground.book(edit rng, surveyed)
    careful = work.traverse
    checks = closure.check(careful)
    room = position_limit(careful) - checks.position().miss.length()
    if not checks.closes() or room < 3.0 { continue }

    leg = rng.below(careful.distances.size)
    fourth = if ground.decimals == 4 { rng.below(10) } else { 0 }
    blunder: Guess = :booked_distance(
      leg,
      max(min_booked_distance, of_any_size(edit rng, 999_999_999) * booked_thousandth - fourth),
    )
    booked = blunder.booked_in(work) else continue
    expect closes(booked)
      or suspects(booked).any(suspect => suspect.guess.is_for_same_measurement(blunder))
  }
}

// Rounding the angles' corrections can swing the end by up to a tenth of a second.
test "a bad angle is a suspect at any scale and tolerance, unless the work only just closed" (
  seed: u32,
) {
  var rng = random.new(seed)
  ground = each(Ground.all)
  for _ in 0..20 {
    surveyed = any_traverse(edit rng)
    work = ground.book(edit rng, surveyed)
    careful = work.traverse
    checks = closure.check(careful)
    room = position_limit(careful) - checks.position().miss.length()
    rounding = 3.0 + F64(careful.length()) * units.to_radians(1)
    if not checks.closes() or room < rounding or careful.angles.is_empty() { continue }

    blunder = bad_angle(edit rng, work)
    booked = blunder.booked_in(work) else continue
    expect closes(booked)
      or suspects(booked).any(suspect => suspect.guess.is_for_same_measurement(blunder))
  }
}

// Once it's balanced, the middle angle hardly moves the end, so the turn that would fit is vast.
test "the shortest legs and the largest miss get no suspects, at any tolerance" {
  legs = each(2, 50, max_legs)
  traverse = Traverse {
    start: Point { east: -99_999_999_999, north: 0 },
    end: Point { east: 99_999_999_999, north: 0 },
    opening: :backsight(180 * degree),
    angles: List.filled(legs + 1, 180 * degree),
    distances: List.filled_by(legs, leg => if leg == 0 { 2 } else { 1 }),
    foresight: 0,
    tolerance: Tolerance { angle: each(1, degree), ratio: each(1, 1_000_000) },
  }

  expect suspects(field.on_level(traverse)).is_empty()
}
