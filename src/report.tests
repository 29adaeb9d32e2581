import math { pi }
import random
import ./field
import ./reduction { Shot }
import ./samples { textbook_loop, traverse_of }
import ./traverse { Point, Tolerance, Traverse }
import ./units

fn adjustment_of(traverse: Traverse) -> Adjustment {
  :adjusted(adjusted, _) =
    assess(field.on_level(traverse)).outcome else panic("the traverse should close")
  adjusted
}

// The places with the angles balanced, as a textbook finds them: in floats and degrees, with
// nothing rounded.
fn plain_places(traverse: Traverse) -> List<(F64, F64)> {
  angles = traverse.angles.map(angle => F64(angle) / 36_000.0)
  lengths = traverse.distances.map(distance => F64(distance))
  (given, skipped) = match traverse.opening {
    :backsight(azimuth) => (F64(azimuth) / 36_000.0, 0)
    :bearing(azimuth) => (F64(azimuth) / 36_000.0, 1)
  }

  var correction = 0.0
  if traverse.foresight is some(foresight) {
    miss = given + angles.sum() + 180.0 * F64(lengths.size) - F64(foresight) / 36_000.0
    correction = -(miss - 360.0 * (miss / 360.0).round()) / F64(angles.size)
  }

  var places: List<(F64, F64)> = [(F64(traverse.start.east), F64(traverse.start.north))]
  for leg, length in lengths {
    turns = angles[..leg + 1 - skipped].sum(angle => angle + correction)
    azimuth = (given + turns + 180.0 * F64(leg)) * pi / 180.0
    places.push((places[leg].0 + length * azimuth.sin(), places[leg].1 + length * azimuth.cos()))
  }

  places
}

fn plain_compass_rule(traverse: Traverse) -> List<(F64, F64)> {
  places = plain_places(traverse)
  lengths = traverse.distances.map(distance => F64(distance))
  (east, north) = places[lengths.size]
  List.filled_by(places.size, station => {
    part = lengths[..station].sum() / lengths.sum()
    (
      places[station].0 + part * (F64(traverse.end.east) - east),
      places[station].1 + part * (F64(traverse.end.north) - north),
    )
  })
}

// These places were worked out separately, to a tenth of the server's step.
test "the textbook's loop comes out at the right coordinates" {
  expected = [
    (10_517_443.5, 4_611_164.7),
    (10_523_407.4, 4_408_216.0),
    (10_716_290.1, 5_102_237.8),
    (10_125_718.8, 5_255_928.2),
  ]
  places = adjustment_of(traverse_of(textbook_loop)).places
  for at, (east, north) in expected {
    expect F64(places[at + 1].east).is_near(east, 1.0)
    expect F64(places[at + 1].north).is_near(north, 1.0)
  }
}

// Two roundings of half a thousandth separate a place from the plain rule's, and a little more
// comes from rounding the angles' corrections to a tenth of a second.
test "a careful survey closes, near the truth and where the plain compass rule puts it" {
  (legs, is_loop, has_foresight) = (each(4, 9, 30), each(true, false), each(true, false))
  var rng = random.new(legs)
  for _ in 0..20 {
    field.Survey { truth, traverse } = field.survey(edit rng, legs, is_loop, has_foresight)
    plain = plain_compass_rule(traverse)
    for station, place in adjustment_of(traverse).places {
      expect F64(place.east).is_near(plain[station].0, 1.5)
      expect F64(place.north).is_near(plain[station].1, 1.5)
      expect place.minus(Vector.of(truth[station])).length() < F64(traverse.length()) / 10_000.0
    }
  }
}

// The limit is set two steps either side of the plain miss, which is more than rounding moves it.
test "a survey is adjusted if its position passes by hand, and only then" (seed: u32) {
  var rng = random.new(seed)
  (legs, has_foresight) = (rng.between(2, 15), rng.chance(0.75))
  traverse = field.road_survey(edit rng, legs, has_foresight).traverse
  (east, north) = plain_places(traverse)[legs]
  miss = (east - F64(traverse.end.east)).hypot(north - F64(traverse.end.north))
  for (limit, passes) in [(miss + 2.0, true), (miss - 2.0, false)] {
    if limit < 4.0 { continue }
    ratio = units.nearest(F64(traverse.length()) / limit)
    judged = Traverse { ..traverse, tolerance: Tolerance { angle: units.minute, ratio } }
    expect (assess(field.on_level(judged)).outcome is :adjusted(_, _)) == passes
  }
}

type Leg { angle: units.Angle, distance: units.BookedDistance, zenith: units.Zenith? }

test "any traverse at all is assessed, and its known points stay put" (
  start: Point,
  end: Point,
  first: Leg,
  rest: List<Leg>,
  closing: units.Angle?,
  tolerance: Tolerance,
  scale: units.Scale?,
) {
  legs = [first] + rest.first_items(20)
  var angles = legs.map(leg => leg.angle)
  if closing is some(angle) { angles.push(angle) }
  distances = legs.map(leg => units.Distance(units.rounded(leg.distance)))
  traverse = Traverse {
    start,
    end,
    opening: :backsight(0),
    angles,
    distances,
    foresight: closing,
    tolerance,
  }

  shots = legs.map(leg => Shot { distance: leg.distance, zenith: leg.zenith })
  level = field.on_level(traverse)
  for work in [level, field.with_shots(traverse, shots, scale) else level] {
    match assess(work).outcome {
      :adjusted(adjusted, _) => expect adjusted.places.last() == Vector.of(end)
      :rejected(suspects, _) => expect suspects.all(suspect => suspect.cost.is_finite())
    }
  }
}

// Tiny legs along the grid make the search divide by almost nothing.
test "a traverse is assessed with each of its values at either extreme" (seed: u32) {
  var rng = random.new(seed)
  for _ in 0..10 {
    legs = rng.between(1, 60)
    (near, far) = (rng.between(-3, 3), if rng.chance(0.5) { 99_999_999_999 } else { 0 })
    corner = if rng.chance(0.5) { 90 * units.degree } else { units.half_turn }
    shortest = if rng.chance(0.75) { 1 } else { units.max_distance - 2 }
    has_foresight = rng.chance(0.75)
    turns = legs + (if has_foresight { 1 } else { 0 })
    traverse = Traverse {
      start: Point { east: -far, north: 0 },
      end: Point { east: far, north: near },
      opening: :backsight(0),
      angles: List.filled_by(turns, _ => units.wrapped(rng.below(4) * corner)),
      distances: List.filled_by(legs, _ => shortest + rng.below(3)),
      foresight: if has_foresight { 0 } else { none },
      tolerance: Tolerance {
        angle: if rng.chance(0.5) { 1 } else { units.degree },
        ratio: if rng.chance(0.5) { 1 } else { 1_000_000 },
      },
    }

    level = field.on_level(traverse)
    shots = traverse.distances.map(distance => Shot {
      distance: distance * units.booked_thousandth,
      zenith: units.Zenith((45 + 45 * rng.below(3)) * units.degree),
    })

    scale: units.Scale = if rng.chance(0.5) { 99_000_000 } else { 101_000_000 }
    for work in [level, field.with_shots(traverse, shots, scale) else level] {
      if assess(work).outcome is :rejected(suspects, _) {
        expect suspects.all(suspect => suspect.cost.is_finite())
      }
    }
  }
}
