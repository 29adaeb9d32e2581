// Makes up a site, and surveys it with a slightly shaky hand. It goes from places to measurements,
// the other way from the server, so it knows the truth without using the server's arithmetic.
import math { tau }
import random
import ./reduction { Fieldwork, Shot }
import ./traverse { Opening, Point, Tolerance, Traverse }
import ./units {
  Angle, Distance, Scale, Zenith, booked_thousandth, degree, full_turn, half_turn, second,
}

pub data Survey { truth: List<Point>, traverse: Traverse }

// The instrument is good to about 4 seconds and 0.003, and the tolerance is 20 seconds and 1:10000.
pub fn survey(edit rng: random.Rng, legs: Int, is_loop: Bool, has_foresight: Bool) -> Survey {
  measure(edit rng, site(edit rng, legs, is_loop), has_foresight, shake: 40.0)
}

// A survey along a road, with angles good to 5 seconds. No bend lets their errors cancel, so it's
// often near its limit in position, and the measured and the balanced miss differ most.
pub fn road_survey(edit rng: random.Rng, legs: Int, has_foresight: Bool) -> Survey {
  measure(edit rng, road(edit rng, legs), has_foresight, shake: 50.0)
}

// A survey with no foresight, whose end is anywhere from on one of its stations to 1000 away.
pub fn survey_ending_by_a_station(edit rng: random.Rng, legs: Int) -> Survey {
  var truth = site(edit rng, legs, is_loop: false)
  (station, gap) = (rng.below(legs), F64(10).pow(7.0 * rng.float() - 1.0))
  truth[legs] = ahead_of(truth[station], gap, tau * rng.float())
  measure(edit rng, truth, has_foresight: false, shake: 40.0)
}

// `shake` is the angles' standard deviation.
fn measure(edit rng: random.Rng, truth: [Point], has_foresight: Bool, shake: F64) -> Survey {
  legs = truth.size - 1
  opening: Opening = if rng.chance(0.5) {
    :backsight(rng.below(full_turn))
  } else {
    :bearing(on_circle(direction(truth[0], truth[1])))
  }

  foresight: Angle? = if has_foresight { rng.below(full_turn) } else { none }

  var angles = List<Angle>()
  for at in opening.first_turn()..legs + (if has_foresight { 1 } else { 0 }) {
    behind = if at == 0 { F64(opening.azimuth()) } else { direction(truth[at], truth[at - 1]) }
    ahead = if at == legs { F64(foresight else 0) } else { direction(truth[at], truth[at + 1]) }
    angles.push(on_circle(ahead - behind + shake * rng.normal()))
  }

  var distances = List<Distance>()
  for leg in 0..legs {
    length =
      F64(truth[leg + 1].east - truth[leg].east).hypot(F64(truth[leg + 1].north - truth[leg].north))
    distances.push(max(1, whole(length + 3.0 * rng.normal())))
  }

  tolerance = Tolerance { angle: 20 * second, ratio: 10_000 }
  traverse = Traverse {
    start: truth[0],
    end: truth[legs],
    opening,
    angles,
    distances,
    foresight,
    tolerance,
  }

  Survey { truth, traverse }
}

// The traverse as it's booked with horizontal distances and no scale.
pub fn on_level(traverse: Traverse) -> Fieldwork {
  Fieldwork {
    traverse,
    shots: traverse.distances.map(distance => Shot { distance: distance * booked_thousandth }),
    scale: none,
  }
}

// The traverse as it's booked on slopes of up to `steepest`, and mostly with a scale. One leg in
// ten has no zenith, and so has any that would be too long with one.
pub fn on_slopes(edit rng: random.Rng, traverse: Traverse, steepest: Int) -> Fieldwork {
  scale: Scale? = if rng.chance(0.75) { Scale(rng.between(99_000_000, 101_000_000)) } else { none }
  var shots = List<Shot>()
  for distance in traverse.distances {
    ground = F64(distance) * 1e8 / F64(scale else 100_000_000)
    tilt = rng.between(-steepest / second, steepest / second) * second
    zenith = Zenith(90 * degree + tilt + rng.below(2) * half_turn)
    slope = Distance.of(whole(ground / (F64(tilt) / F64(full_turn) * tau).cos()))
    shots.push(
      if slope is some(read) and rng.chance(0.9) {
        Shot { distance: read * booked_thousandth, zenith }
      } else {
        Shot { distance: min(whole(ground), units.max_distance) * booked_thousandth }
      }
    )
  }

  with_shots(traverse, shots, scale) else on_level(traverse)
}

// The work as a data collector books it, with a fourth decimal on each distance. Some of them
// are 0. Each leg reduces to what it did, so that work which only just closed still does.
pub fn with_fourth_decimals(work: Fieldwork) -> Fieldwork {
  // It has its own generator, so that a test draws the same surveys with or without it.
  var rng = random.new(work.traverse.length()), shots = copy work.shots
  for edit shot in shots {
    distance = units.BookedDistance.of(shot.distance + rng.between(-5, 4)) else continue
    if Shot { ..shot, distance }.reduced(work.scale) == shot.reduced(work.scale) {
      shot.distance = distance
    }
  }

  Fieldwork { ..work, shots }
}

// Returns none if a leg is too long once it's reduced.
pub fn with_shots(traverse: Traverse, shots: [Shot], scale: Scale?) -> Fieldwork? {
  var distances = List<Distance>()
  for shot in shots { distances.push(try shot.reduced(scale)) }
  Fieldwork { traverse: Traverse { ..traverse, distances }, shots, scale }
}

fn site(edit rng: random.Rng, legs: Int, is_loop: Bool) -> List<Point> {
  var places: List<Point> = [Point { east: rng.between(-9_000_000, 9_000_000), north: 5_000_000 }]
  for leg in 0..legs {
    length = F64(rng.between(80_000, 400_000))
    heading = tau * rng.float()
    places.push(ahead_of(places[leg], length, heading))
  }

  if is_loop { places[legs] = places[0] }
  places
}

// Each leg is within 3 degrees of the road's heading.
fn road(edit rng: random.Rng, legs: Int) -> List<Point> {
  heading = tau * rng.float()
  var places: List<Point> = [Point { east: rng.between(-9_000_000, 9_000_000), north: 5_000_000 }]
  for leg in 0..legs {
    length = F64(rng.between(60_000, 250_000))
    places.push(ahead_of(places[leg], length, heading + 0.1 * (rng.float() - 0.5)))
  }

  places
}

fn ahead_of(from: Point, length: F64, heading: F64) -> Point {
  Point {
    east: from.east + whole(length * heading.sin()),
    north: from.north + whole(length * heading.cos()),
  }
}

fn direction(from: Point, to: Point) -> F64 {
  F64(to.east - from.east).atan2(F64(to.north - from.north)) / tau * F64(full_turn)
}

// It goes back from the azimuth to the points, and so doesn't share the server's arctangent.
pub fn is_nearest_azimuth(azimuth: Angle, east: Int, north: Int) -> Bool {
  tenth = tau / 12_960_000.0
  (sine, cosine) = ((F64(azimuth) * tenth).sin(), (F64(azimuth) * tenth).cos())
  along = F64(east) * sine + F64(north) * cosine
  across = F64(east) * cosine - F64(north) * sine
  along > 0.0 and across.abs() <= along * tenth * 0.500_001
}

fn on_circle(angle: F64) -> Angle { whole(angle).floor_mod(full_turn) }

fn whole(value: F64) -> Int { value.round().to_int() else panic("a site is small") }
