import math { tau }
import random
import ./samples { changed, link, textbook_loop, traverse_of, without_foresight }
import ./traverse { Opening, max_legs }
import ./units { Angle, Distance, second }

fn check_text(text: Str) -> Closure { check(traverse_of(text)) }

const no_miss = PositionCheck { miss: Vector { east: 0, north: 0 }, is_ok: true }

test "a faultless traverse doesn't miss" {
  expect check_text(link)
    == Closure { angles: AngleCheck { miss: 0, is_ok: true }, measured: no_miss, balanced: no_miss }
  expect check_text(without_foresight(link))
    == Closure { angles: none, measured: no_miss, balanced: none }
}

test "the textbook's loop misses by 11 seconds and 0.08 feet" {
  checks = check_text(textbook_loop)
  expect checks.closes() and checks.angles?.miss == 11 * second
  expect checks.balanced is some(balanced) and balanced.miss.length().is_near(81.0, 3.0)
}

// Four angles at 20 seconds may miss by 40. Only the last is changed, which moves no station.
test "angles may miss by just their limit, either way" {
  (angle, is_ok) =
    each(("90-00-40", true), ("90-00-40.1", false), ("89-59-20", true), ("89-59-19.9", false))
  loose = changed(link, "1:10000", "1:1000")
  expect check_text(changed(loose, "Z 90-00-00", "Z {angle}")).closes() == is_ok
}

// 600 at 1:10000 may miss by 0.060, which is 0.036 one way and 0.048 the other.
test "the position may miss by just its limit" {
  (end, is_ok) = each(
    ("1400.060 2200", true),
    ("1400.060 2200.001", false),
    ("1399.964 2199.952", true),
    ("1399.963 2199.952", false),
  )
  checks = check_text(changed(link, "1400 2200", end))
  expect checks.closes() == is_ok
  expect ratio_of(checks.measured.miss, 600_000) is some(ratio) and (ratio >= 10_000) == is_ok
}

test "angles that fail aren't balanced" {
  checks = check_text(changed(link, "B 90-00-00", "B 90-05-00"))
  expect checks.angles == AngleCheck { miss: 300 * second, is_ok: false }
  expect checks.balanced is none and not checks.closes()
}

test "balancing the angles rescues a position that misses as measured" {
  checks = check_text(link.replace("90-00-00", "90-00-09").replace("1:10000", "1:20000"))
  expect checks.angles?.is_ok == true and checks.balanced?.is_ok == true
  expect not checks.measured.is_ok and checks.closes()
}

test "a position that misses once the angles are balanced fails too" {
  checks = check_text(changed(changed(link, "Z 90-00-00", "Z 90-00-40"), "1:10000", "1:20000"))
  expect checks.angles?.is_ok == true and checks.measured.is_ok
  expect checks.balanced?.is_ok == false and not checks.closes()
}

test "a ratio is the largest that the miss meets" (east: i32, north: i16, length: u32) {
  miss = Vector { east, north }
  square = i128(east) * east + i128(north) * north
  ratio = ratio_of(miss, length)
  expect (ratio is none) == (square == 0)
  if ratio is some(n) {
    expect square * n * n <= i128(length) * length < square * (n + 1) * (n + 1)
  }
}

// A proof can't say what a sine is, so this goes back from the places to the measurements. Rounding
// the two ends of a leg can change it by 1.42 steps, along or across.
test "the places, measured again, give back the distances and the angles" (
  seed: u32,
  given: Angle,
) {
  var rng = random.new(seed)
  legs = rng.between(1, max_legs)
  opening: Opening = if rng.chance(0.5) { :backsight(given) } else { :bearing(given) }
  angles: List<Angle> = List.filled_by(legs - opening.first_turn(), _ => rng.below(full_turn))
  distances: List<Distance> =
    List.filled_by(legs, _ => rng.between(1, Int(10).pow(rng.between(1, 9)) - 1))
  traverse = Traverse { ..traverse_of(link), opening, angles, distances, foresight: none }
  places = walk(traverse, no_corrections(traverse))

  var behind = Int(given)
  for leg, distance in distances {
    ahead = behind + (angles.get(leg - opening.first_turn()) else 0)
    step = places[leg + 1].minus(places[leg])
    across = F64(units.shortest_turn(step.azimuth() - ahead)) / F64(full_turn) * tau * F64(distance)
    expect step.length().is_near(F64(distance), 1.42)

    // `azimuth` rounds to a tenth of a second, which is worth more than a step on a long leg.
    expect distance < 10 or across.abs() <= 1.5 + F64(distance) / 4_000_000.0
    behind = ahead + half_turn
  }
}
