// Plants blunders in made-up surveys, and sees whether the search finds them, and how it ranks
// them. README.md quotes the least percentages that these tests allow.
import random
import ./blunders { Guess, suspects }
import ./closure { position_limit }
import ./field {
  Ground, any_traverse, at_its_limit, of_any_size, road_traverse, slopes, tightened,
  wandering_traverse,
}
import ./mistakes { Mistake, bad_angle, bad_zenith, booked_with, swap_blunder, wild_blunder }
import ./reduction { Fieldwork }
import ./traverse { Traverse }
import ./units { booked_thousandth, min_booked_distance }

// A leg is one measurement, whether it's by its distance or its zenith.
fn is_same_measurement(guess: Guess, other: Guess) -> Bool {
  match (guess, other) {
    (:angle(a, _), :angle(b, _)) | (:booked_distance(a, _), :booked_distance(b, _)) => a == b
    (:zenith(a, _), :zenith(b, _) | :booked_distance(b, _))
      | (:booked_distance(a, _), :zenith(b, _)) => a == b
    else => false
  }
}

fn closes(work: Fieldwork) -> Bool { closure.check(work.traverse).closes() }

// Plants a blunder in each of many careful surveys, and returns its place among the suspects. A
// blunder that leaves its traverse within tolerance has none, and any other has to be a suspect.
fn ranks_of(
  ground: Ground,
  survey: fn(edit random.Rng) -> Traverse,
  plant: fn(edit random.Rng, Fieldwork) -> Guess,
) -> List<Int> {
  var rng = random.new(1), ranks = List<Int>()
  for _ in 0..1000 {
    surveyed = survey(edit rng)
    careful = ground.book(edit rng, surveyed)
    blunder = plant(edit rng, careful)
    booked = booked_with(careful, blunder) else panic("a survey's legs are short")
    if not closes(careful) or closes(booked) { continue }
    rank = suspects(booked).find_where(suspect => is_same_measurement(suspect.guess, blunder))
    ranks.push(rank else panic("{blunder} wasn't suspected in {careful}"))
  }

  ranks
}

test "a wild blunder is always a suspect, and nearly always the first" {
  ranks = ranks_of(each(Ground.all), wandering_traverse, wild_blunder)
  expect ranks.size > 900 and ranks.count(rank => rank == 0) * 100 >= ranks.size * 95
}

test "swapped digits are always a suspect, and nearly always the first" {
  ranks = ranks_of(each(Ground.all), wandering_traverse, swap_blunder)
  expect ranks.size > 400 and ranks.count(rank => rank == 0) * 100 >= ranks.size * 95
}

test "on a nearly straight route, a bad angle is always shown, and nearly always first" {
  ranks = ranks_of(each(Ground.all), road_traverse, bad_angle)
  expect ranks.size > 900 and ranks.count(rank => rank == 0) * 100 >= ranks.size * 95
  expect ranks.all(rank => rank < 5)
}

// Its legs are nearly parallel, so a bad distance can't always be told from the others.
test "on a nearly straight route, any blunder is a suspect, and nearly always shown" {
  ranks = ranks_of(each(Ground.all), road_traverse, wild_blunder)
  expect ranks.size > 900 and ranks.count(rank => rank < 5) * 100 >= ranks.size * 95
}

test "a blunder is a suspect though the tolerance is close to the instrument's noise" {
  ground = each(Ground.all)
  expect ranks_of(ground, (edit rng) => tightened(wandering_traverse(edit rng)), wild_blunder).size
    > 750
  expect ranks_of(ground, (edit rng) => tightened(road_traverse(edit rng)), wild_blunder).size > 200
}

test "a blunder is a suspect though the work had no room at all" {
  ground = each(Ground.all)
  expect ranks_of(
    ground,
    (edit rng) => at_its_limit(wandering_traverse(edit rng)),
    wild_blunder,
  ).size > 900
  expect ranks_of(ground, (edit rng) => at_its_limit(road_traverse(edit rng)), wild_blunder).size
    > 900
}

fn percent_within(ranks: [Int], places: Int) -> Int {
  ranks.count(rank => rank < places) * 100 / ranks.size
}

test "a bad zenith's leg is always a suspect, nearly always shown, and mostly first" {
  (mistake, first) = each<(Mistake, Int)>((:swap, 95), (:digit, 85), (:wild, 80))
  ground = each(slopes())
  ranks =
    ranks_of(ground, wandering_traverse, (edit rng, work) => bad_zenith(edit rng, work, mistake))
  expect ranks.size > 200 and percent_within(ranks, 5) >= 99 and percent_within(ranks, 1) >= first
}

test "on a nearly straight route, a bad zenith's leg is always a suspect, and mostly shown" {
  (mistake, shown, first) =
    each<(Mistake, Int, Int)>((:swap, 99, 85), (:digit, 85, 50), (:wild, 75, 25))
  ground = each(slopes())
  ranks = ranks_of(ground, road_traverse, (edit rng, work) => bad_zenith(edit rng, work, mistake))
  expect ranks.size > 200
    and percent_within(ranks, 5) >= shown
    and percent_within(ranks, 1) >= first
}

// The other tests would let the leg's zenith stand for it.
test "a bad slope distance nearly always comes first as a distance" {
  var rng = random.new(1), failed = 0, named = 0
  (ground, is_swap) = (each(slopes()), each(true, false))
  for _ in 0..2000 {
    surveyed = wandering_traverse(edit rng)
    careful = ground.book(edit rng, surveyed)
    blunder = if is_swap {
      swap_blunder(edit rng, careful)
    } else {
      wild_blunder(edit rng, careful)
    }

    :booked_distance(leg, _) = blunder else continue
    booked = booked_with(careful, blunder) else panic("a survey's legs are short")
    if not closes(careful) or closes(booked) { continue }
    failed += 1
    first = suspects(booked)[0]
    if first.guess is :booked_distance(at, _)
        and at == leg
        and (not is_swap or first.slip is :swapped_digits) {
      named += 1
    }
  }

  expect failed > 600 and named * 100 >= failed * 95
}

test "a bad distance is a suspect at any scale and tolerance, unless the work only just closed" (
  seed: u32,
) {
  var rng = random.new(seed)
  ground = each(Ground.all)
  for _ in 0..20 {
    surveyed = any_traverse(edit rng)
    work = ground.book(edit rng, surveyed)
    careful = work.traverse
    checks = closure.check(careful)
    room = position_limit(careful) - checks.position().miss.length()
    if not checks.closes() or room < 3.0 { continue }

    leg = rng.below(careful.distances.size)
    fourth = if ground.decimals == 4 { rng.below(10) } else { 0 }
    blunder: Guess = :booked_distance(
      leg,
      max(min_booked_distance, of_any_size(edit rng, 999_999_999) * booked_thousandth - fourth),
    )
    booked = booked_with(work, blunder) else continue
    expect closes(booked)
      or suspects(booked).any(suspect => is_same_measurement(suspect.guess, blunder))
  }
}

// Rounding the angles' corrections can swing the end by up to a tenth of a second.
test "a bad angle is a suspect at any scale and tolerance, unless the work only just closed" (
  seed: u32,
) {
  var rng = random.new(seed)
  ground = each(Ground.all)
  for _ in 0..20 {
    surveyed = any_traverse(edit rng)
    work = ground.book(edit rng, surveyed)
    careful = work.traverse
    checks = closure.check(careful)
    room = position_limit(careful) - checks.position().miss.length()
    rounding = 3.0 + F64(careful.length()) * units.to_radians(1)
    if not checks.closes() or room < rounding or careful.angles.is_empty() { continue }

    blunder = bad_angle(edit rng, work)
    booked = booked_with(work, blunder) else continue
    expect closes(booked)
      or suspects(booked).any(suspect => is_same_measurement(suspect.guess, blunder))
  }
}
