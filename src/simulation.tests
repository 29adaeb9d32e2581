// Plants blunders in made-up surveys, and sees whether the search finds them, and how it ranks
// them. The percentages in README.md are the least that these tests allow.
import random
import ./blunders { Guess, Suspect, suspects }
import ./closure { position_limit }
import ./field {
  Ground, any_traverse, at_its_limit, road_traverse, slopes, tightened, wandering_traverse,
}
import ./mistakes {
  Mistake, any_distance, bad_angle, bad_zenith, booked_with, swap_blunder, wild_blunder,
}
import ./reduction { Fieldwork }
import ./traverse { Traverse }
import ./units

// A leg is one measurement, whether it's by its distance or its zenith.
fn is_same_measurement(guess: Guess, other: Guess) -> Bool {
  match (guess, other) {
    (:angle(a, _), :angle(b, _)) | (:booked_distance(a, _), :booked_distance(b, _)) => a == b
    (:zenith(a, _), :zenith(b, _) | :booked_distance(b, _))
      | (:booked_distance(a, _), :zenith(b, _)) => a == b
    else => false
  }
}

fn closes(work: Fieldwork) -> Bool { closure.check(work.traverse).closes() }

// The suspect that a blunder is found as, and its place among the others.
data Finding { suspect: Suspect, rank: Int }

// Plants a blunder in each of many careful surveys, unless `plant` returns none. A blunder that
// leaves its traverse within tolerance has no finding, and any other has to be a suspect.
fn findings_of(
  surveys: Int,
  ground: Ground,
  survey: fn(edit random.Rng) -> Traverse,
  plant: fn(edit random.Rng, Fieldwork) -> Guess?,
) -> List<Finding> {
  var rng = random.new(1), findings = List<Finding>()
  for _ in 0..surveys {
    surveyed = survey(edit rng)
    careful = ground.book(edit rng, surveyed)
    blunder = plant(edit rng, careful) else continue
    booked = booked_with(careful, blunder) else panic("a survey's legs are short")
    if not closes(careful) or closes(booked) { continue }

    found = suspects(booked)
    rank = found.find_where(suspect => is_same_measurement(suspect.guess, blunder))
      else panic("{blunder} wasn't suspected in {careful}")
    findings.push(Finding { suspect: found[rank], rank })
  }

  findings
}

fn ranks_of(
  ground: Ground,
  survey: fn(edit random.Rng) -> Traverse,
  plant: fn(edit random.Rng, Fieldwork) -> Guess,
) -> List<Int> {
  findings_of(1000, ground, survey, (edit rng, work) => plant(edit rng, work))
    .map(finding => finding.rank)
}

fn percent_within(ranks: [Int], places: Int) -> Int {
  ranks.count(rank => rank < places) * 100 / ranks.size
}

test "a wild blunder is always a suspect, and nearly always the first" {
  ranks = ranks_of(each(Ground.all), wandering_traverse, wild_blunder)
  expect ranks.size > 900 and percent_within(ranks, 1) >= 95
}

test "swapped digits are always a suspect, and nearly always the first" {
  ranks = ranks_of(each(Ground.all), wandering_traverse, swap_blunder)
  expect ranks.size > 400 and percent_within(ranks, 1) >= 95
}

test "on a nearly straight route, a bad angle is always shown, and nearly always first" {
  ranks = ranks_of(each(Ground.all), road_traverse, bad_angle)
  expect ranks.size > 900 and percent_within(ranks, 1) >= 95
  expect ranks.all(rank => rank < 5)
}

// Its legs are nearly parallel, so a bad distance can't always be told from the others.
test "on a nearly straight route, any blunder is a suspect, and nearly always shown" {
  ranks = ranks_of(each(Ground.all), road_traverse, wild_blunder)
  expect ranks.size > 900 and percent_within(ranks, 5) >= 95
}

test "a blunder is a suspect though the tolerance is close to the instrument's noise" {
  ground = each(Ground.all)
  expect ranks_of(ground, (edit rng) => tightened(wandering_traverse(edit rng)), wild_blunder).size
    > 750
  expect ranks_of(ground, (edit rng) => tightened(road_traverse(edit rng)), wild_blunder).size > 200
}

test "a blunder is a suspect though the work had no room at all" {
  ground = each(Ground.all)
  expect ranks_of(
    ground,
    (edit rng) => at_its_limit(wandering_traverse(edit rng)),
    wild_blunder,
  ).size > 900
  expect ranks_of(ground, (edit rng) => at_its_limit(road_traverse(edit rng)), wild_blunder).size
    > 900
}

test "a bad zenith's leg is always a suspect, nearly always shown, and mostly first" {
  (mistake, first) = each<(Mistake, Int)>((:swap, 95), (:digit, 85), (:wild, 80))
  ground = each(slopes())
  ranks =
    ranks_of(ground, wandering_traverse, (edit rng, work) => bad_zenith(edit rng, work, mistake))
  expect ranks.size > 200 and percent_within(ranks, 5) >= 99 and percent_within(ranks, 1) >= first
}

test "on a nearly straight route, a bad zenith's leg is always a suspect, and mostly shown" {
  (mistake, shown, first) =
    each<(Mistake, Int, Int)>((:swap, 99, 85), (:digit, 85, 50), (:wild, 75, 25))
  ground = each(slopes())
  ranks = ranks_of(ground, road_traverse, (edit rng, work) => bad_zenith(edit rng, work, mistake))
  expect ranks.size > 200
    and percent_within(ranks, 5) >= shown
    and percent_within(ranks, 1) >= first
}

// The other tests would let the leg's zenith stand for it.
test "a bad slope distance nearly always comes first as a distance" {
  (ground, is_swap) = (each(slopes()), each(true, false))
  findings = findings_of(2000, ground, wandering_traverse, (edit rng, work) => {
    blunder = if is_swap { swap_blunder(edit rng, work) } else { wild_blunder(edit rng, work) }
    if blunder is :booked_distance(_, _) { blunder } else { none }
  })

  named = findings.count(
    finding => finding.rank == 0
      and finding.suspect.guess is :booked_distance(_, _)
      and (not is_swap or finding.suspect.slip is :swapped_digits)
  )
  expect findings.size > 600 and named * 100 >= findings.size * 95
}

// Expects the blunder to be a suspect in traverses of any size and tolerance. It's planted only in
// work that closed with some room: 0.003, and as far as `swing` tenths of a second can move the
// end.
fn expect_found_at_any_size(
  seed: u32,
  ground: Ground,
  swing: Int,
  plant: fn(edit random.Rng, Fieldwork) -> Guess?,
) {
  var rng = random.new(seed)
  for _ in 0..20 {
    surveyed = any_traverse(edit rng)
    work = ground.book(edit rng, surveyed)
    careful = work.traverse
    checks = closure.check(careful)
    room = position_limit(careful) - checks.position().miss.length()
    rounding = 3.0 + F64(careful.length()) * units.to_radians(swing)
    if not checks.closes() or room < rounding { continue }

    blunder = plant(edit rng, work) else continue
    booked = booked_with(work, blunder) else continue
    expect closes(booked)
      or suspects(booked).any(suspect => is_same_measurement(suspect.guess, blunder))
  }
}

test "a bad distance is a suspect at any size and tolerance, unless the work only just closed" (
  seed: u32,
) {
  ground = each(Ground.all)
  expect_found_at_any_size(
    seed,
    ground,
    swing: 0,
    (edit rng, work) => any_distance(edit rng, work, ground),
  )
}

// Rounding the angles' corrections can swing the end by up to a tenth of a second.
test "a bad angle is a suspect at any size and tolerance, unless the work only just closed" (
  seed: u32,
) {
  expect_found_at_any_size(seed, each(Ground.all), swing: 1, (edit rng, work) => {
    if work.traverse.angles.is_empty() { none } else { bad_angle(edit rng, work) }
  })
}
