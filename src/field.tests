// Makes up a site, and surveys it with a slightly shaky hand. It goes from places to measurements,
// the other way from the server, so it knows the truth without using the server's arithmetic.
// Only `at_its_limit` and `any_traverse` use that, since they set work against the server's limits.
import math { tau }
import random
import ./closure
import ./reduction { Fieldwork, Shot }
import ./traverse { Opening, Point, Tolerance, Traverse }
import ./units {
  Angle, Distance, Scale, Zenith, booked_thousandth, degree, full_turn, half_turn, second,
}

pub data Survey { truth: List<Point>, traverse: Traverse }

// The instrument is good to about 4 seconds and 0.003, and the tolerance is 20 seconds and 1:10000.
pub fn survey(edit rng: random.Rng, legs: Int, is_loop: Bool, has_foresight: Bool) -> Survey {
  measure(edit rng, site(edit rng, legs, is_loop), has_foresight, shake: 40.0)
}

// A survey along a road, with angles good to 5 seconds. No bend lets their errors cancel, so it's
// often near its limit in position, and the measured and the balanced miss differ most.
pub fn road_survey(edit rng: random.Rng, legs: Int, has_foresight: Bool) -> Survey {
  measure(edit rng, road(edit rng, legs), has_foresight, shake: 50.0)
}

// A survey with no foresight, whose end is anywhere from on one of its stations to 1000 away.
pub fn survey_ending_by_a_station(edit rng: random.Rng, legs: Int) -> Survey {
  var truth = site(edit rng, legs, is_loop: false)
  (station, gap) = (rng.below(legs), F64(10).pow(7.0 * rng.float() - 1.0))
  truth[legs] = ahead_of(truth[station], gap, tau * rng.float())
  measure(edit rng, truth, has_foresight: false, shake: 40.0)
}

// A survey of 4 to 15 legs, which may be a loop, and mostly has a foresight.
pub fn wandering_traverse(edit rng: random.Rng) -> Traverse {
  legs = rng.between(4, 15)
  is_loop = rng.chance(0.5)
  has_foresight = rng.chance(0.75)
  survey(edit rng, legs, is_loop, has_foresight).traverse
}

// The same along a road.
pub fn road_traverse(edit rng: random.Rng) -> Traverse {
  legs = rng.between(4, 15)
  has_foresight = rng.chance(0.75)
  road_survey(edit rng, legs, has_foresight).traverse
}

// The same survey, with a tolerance that's close to the instrument's noise.
pub fn tightened(traverse: Traverse) -> Traverse {
  Traverse { ..traverse, tolerance: Tolerance { angle: 7 * second, ratio: 50_000 } }
}

// The same survey, with the strictest ratio that its position passes.
pub fn at_its_limit(traverse: Traverse) -> Traverse {
  reached = closure.ratio_of(closure.check(traverse).position().miss, traverse.length())
  ratio = min(reached else 1_000_000, 1_000_000)
  Traverse { ..traverse, tolerance: Tolerance { ..traverse.tolerance, ratio } }
}

// A traverse of any size and tolerance, whose misses are anywhere within their limits.
pub fn any_traverse(edit rng: random.Rng) -> Traverse {
  legs = rng.between(1, 8)
  longest = of_any_size(edit rng, 999_999_999)
  given = rng.below(full_turn)
  opening: Opening = if rng.chance(0.5) { :backsight(given) } else { :bearing(given) }
  foresight: Angle? = if rng.chance(0.75) { 0 } else { none }
  turns = legs - opening.first_turn() + (if foresight is none { 0 } else { 1 })
  angles: List<Angle> = List.filled_by(turns, _ => rng.below(full_turn))
  distances: List<Distance> = List.filled_by(legs, _ => of_any_size(edit rng, longest))
  tolerance = Tolerance {
    angle: of_any_size(edit rng, degree),
    ratio: of_any_size(edit rng, 1_000_000),
  }

  start = Point { east: 0, north: 0 }
  draft = Traverse { start, end: start, opening, angles, distances, foresight, tolerance }

  limit = closure.angle_limit(draft)
  arrival = closure.angle_miss(draft).map(miss => units.wrapped(miss + rng.between(-limit, limit)))
  sighted = Traverse { ..draft, foresight: arrival }

  reached = closure.position_miss(sighted, closure.angle_corrections(sighted))
  (gap, heading) = (closure.position_limit(draft) * rng.float().sqrt(), tau * rng.float())
  end = Point {
    east: reached.east + units.nearest(gap * heading.sin()),
    north: reached.north + units.nearest(gap * heading.cos()),
  }

  Traverse { ..sighted, end }
}

// A number from 1 to `most`, which is as likely to have few digits as many.
pub fn of_any_size(edit rng: random.Rng, most: Int) -> Int {
  units.nearest(F64(most).pow(rng.float()))
}

// `shake` is the angles' standard deviation.
fn measure(edit rng: random.Rng, truth: [Point], has_foresight: Bool, shake: F64) -> Survey {
  legs = truth.size - 1
  opening: Opening = if rng.chance(0.5) {
    :backsight(rng.below(full_turn))
  } else {
    :bearing(on_circle(direction(truth[0], truth[1])))
  }

  foresight: Angle? = if has_foresight { rng.below(full_turn) } else { none }

  var angles = List<Angle>()
  for at in opening.first_turn()..legs + (if has_foresight { 1 } else { 0 }) {
    behind = if at == 0 { F64(opening.azimuth()) } else { direction(truth[at], truth[at - 1]) }
    ahead = if at == legs { F64(foresight else 0) } else { direction(truth[at], truth[at + 1]) }
    angles.push(on_circle(ahead - behind + shake * rng.normal()))
  }

  var distances = List<Distance>()
  for leg in 0..legs {
    length =
      F64(truth[leg + 1].east - truth[leg].east).hypot(F64(truth[leg + 1].north - truth[leg].north))
    distances.push(max(1, whole(length + 3.0 * rng.normal())))
  }

  tolerance = Tolerance { angle: 20 * second, ratio: 10_000 }
  traverse = Traverse {
    start: truth[0],
    end: truth[legs],
    opening,
    angles,
    distances,
    foresight,
    tolerance,
  }

  Survey { truth, traverse }
}

// How steep a survey's legs can be, in degrees, and how many decimals their distances have.
pub table Ground    | steepest: Int | decimals: Int {
  level             | 0             | 3
  rolling           | 10            | 3
  steep             | 45            | 3
  level_collected   | 0             | 4
  rolling_collected | 10            | 4
  steep_collected   | 45            | 4
}

pub fn slopes() -> List<Ground> { Ground.all.filter(ground => ground.steepest > 0) }

pub fn Ground.book(self, edit rng: random.Rng, traverse: Traverse) -> Fieldwork {
  work = if @steepest == 0 {
    on_level(traverse)
  } else {
    on_slopes(edit rng, traverse, steepest: @steepest * degree)
  }

  if @decimals == 4 { with_fourth_decimals(work) } else { work }
}

// The traverse as it's booked with horizontal distances and no scale.
pub fn on_level(traverse: Traverse) -> Fieldwork {
  Fieldwork {
    traverse,
    shots: traverse.distances.map(distance => Shot { distance: distance * booked_thousandth }),
    scale: none,
  }
}

// The traverse as it's booked on slopes of up to `steepest`, and mostly with a scale. One leg in
// ten has no zenith, and so has any that would be too long with one.
pub fn on_slopes(edit rng: random.Rng, traverse: Traverse, steepest: Int) -> Fieldwork {
  scale: Scale? = if rng.chance(0.75) { Scale(rng.between(99_000_000, 101_000_000)) } else { none }
  var shots = List<Shot>()
  for distance in traverse.distances {
    ground = F64(distance) * 1e8 / F64(scale else 100_000_000)
    tilt = rng.between(-steepest / second, steepest / second) * second
    zenith = Zenith(90 * degree + tilt + rng.below(2) * half_turn)
    slope = Distance.of(whole(ground / (F64(tilt) / F64(full_turn) * tau).cos()))
    shots.push(
      if slope is some(read) and rng.chance(0.9) {
        Shot { distance: read * booked_thousandth, zenith }
      } else {
        Shot { distance: min(whole(ground), units.max_distance) * booked_thousandth }
      }
    )
  }

  with_shots(traverse, shots, scale) else on_level(traverse)
}

// The work as a data collector books it, with a fourth decimal on each distance. Some of them
// are 0. Each leg reduces to what it did, so that work which only just closed still does.
pub fn with_fourth_decimals(work: Fieldwork) -> Fieldwork {
  // It has its own generator, so that a test draws the same surveys with or without it.
  var rng = random.new(work.traverse.length()), shots = copy work.shots
  for edit shot in shots {
    distance = units.BookedDistance.of(shot.distance + rng.between(-5, 4)) else continue
    if Shot { ..shot, distance }.reduced(work.scale) == shot.reduced(work.scale) {
      shot.distance = distance
    }
  }

  Fieldwork { ..work, shots }
}

// Returns none if a leg is too long once it's reduced.
pub fn with_shots(traverse: Traverse, shots: [Shot], scale: Scale?) -> Fieldwork? {
  var distances = List<Distance>()
  for shot in shots { distances.push(try shot.reduced(scale)) }
  Fieldwork { traverse: Traverse { ..traverse, distances }, shots, scale }
}

fn site(edit rng: random.Rng, legs: Int, is_loop: Bool) -> List<Point> {
  var places: List<Point> = [Point { east: rng.between(-9_000_000, 9_000_000), north: 5_000_000 }]
  for leg in 0..legs {
    length = F64(rng.between(80_000, 400_000))
    heading = tau * rng.float()
    places.push(ahead_of(places[leg], length, heading))
  }

  if is_loop { places[legs] = places[0] }
  places
}

// Each leg is within 3 degrees of the road's heading.
fn road(edit rng: random.Rng, legs: Int) -> List<Point> {
  heading = tau * rng.float()
  var places: List<Point> = [Point { east: rng.between(-9_000_000, 9_000_000), north: 5_000_000 }]
  for leg in 0..legs {
    length = F64(rng.between(60_000, 250_000))
    places.push(ahead_of(places[leg], length, heading + 0.1 * (rng.float() - 0.5)))
  }

  places
}

fn ahead_of(from: Point, length: F64, heading: F64) -> Point {
  Point {
    east: from.east + whole(length * heading.sin()),
    north: from.north + whole(length * heading.cos()),
  }
}

fn direction(from: Point, to: Point) -> F64 {
  F64(to.east - from.east).atan2(F64(to.north - from.north)) / tau * F64(full_turn)
}

fn on_circle(angle: F64) -> Angle { whole(angle).floor_mod(full_turn) }

fn whole(value: F64) -> Int { value.round().to_int() else panic("a site is small") }
