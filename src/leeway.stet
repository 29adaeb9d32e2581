// How one measurement could be changed so that a traverse which nearly closes passes in both angle
// and position. Each check allows a span of changes, and they have to overlap. It's only an
// estimate, since it takes small turns for straight lines and can't foresee how places will round.
import ./closure { Vector }
import ./traverse { Traverse }
import ./units

// Rounding a place can move it by up to 0.71 of a step, and the end is rounded both before and
// after the change.
const rounding = 1.42

// The least and the most that could be added to the measurement.
pub data Span { low: F64, high: F64 }

// How far the end of the traverse moves, and how much its limit grows, for each step that's added
// to the measurement.
type Drift { east: F64, north: F64, growth: F64 = 0.0 }

// Returns none if no change to the distance would do.
pub fn of_distance(traverse: Traverse, leg: Size) -> Span? {
  if not closure.angles_pass(traverse) { return none }
  distance = traverse.distances[leg]
  in_range = Span { low: F64(1 - distance), high: F64(units.max_distance - distance) }
  corrections = closure.angle_corrections(traverse)
  radians = units.to_radians(closure.azimuths(traverse, corrections)[leg])
  growth = 1.0 / F64(traverse.tolerance.ratio)
  drift = Drift { east: radians.sin(), north: radians.cos(), growth }
  miss = closure.position_miss(traverse, corrections)
  in_range.overlap(try span_within_limit(traverse, miss, drift))
}

// Returns none if no change to the angle would do.
pub fn of_angle(traverse: Traverse, at: Size) -> Span? {
  (miss, drift) = swing(traverse, at)
  by_position = try span_within_limit(traverse, miss, drift)
  angle_miss = closure.angle_miss(traverse) else return by_position
  limit = closure.angle_limit(traverse)
  by_position.overlap(Span { low: F64(-limit - angle_miss), high: F64(limit - angle_miss) })
}

// If the angles add up exactly, a small turn of one can still lessen the miss in position. This is
// the turn that leaves the least sum of the two misses' squares, each as a part of its limit.
pub fn best_turn(traverse: Traverse, at: Size) -> Int {
  (miss, drift) = swing(traverse, at)
  pull = -(F64(miss.east) * drift.east + F64(miss.north) * drift.north)
  restraint = closure.position_limit(traverse) / F64(closure.angle_limit(traverse))
  turn = pull / (drift.east.powi(2) + drift.north.powi(2) + restraint.powi(2))

  // An angle that hardly moves the end can ask for any amount, but half a turn is the most there
  // is.
  units.nearest(turn.clamp(-F64(units.half_turn), F64(units.half_turn)))
}

// The miss in position, and how it drifts with one angle. That swings the end around its station.
// Balancing then takes a share of the change back at every angle, each of which swings the end the
// other way around its own station.
fn swing(traverse: Traverse, at: Size) -> (Vector, Drift) {
  places = closure.walk(traverse, closure.angle_corrections(traverse))
  reached = places[traverse.distances.size]
  arms = places[traverse.opening.first_turn()..].map(station => reached.minus(station))
  share = if traverse.foresight is none { 0.0 } else { 1.0 / F64(traverse.angles.size) }
  east = F64(arms[at].east) - share * F64(arms.sum(arm => arm.east))
  north = F64(arms[at].north) - share * F64(arms.sum(arm => arm.north))
  drift = Drift { east: north * units.to_radians(1), north: -east * units.to_radians(1) }
  (reached.minus(Vector.of(traverse.end)), drift)
}

// The limit is a circle around the known end, and this is where the drifting miss is inside it.
fn span_within_limit(traverse: Traverse, miss: Vector, drift: Drift) -> Span? {
  radius = closure.position_limit(traverse) + rounding
  speed = drift.east.hypot(drift.north)
  if speed == 0.0 {
    if miss.length() > radius { return none }
    return Span { low: -F64(units.half_turn), high: F64(units.half_turn) }
  }

  along = (F64(miss.east) * drift.east + F64(miss.north) * drift.north) / speed
  across = (F64(miss.east) * drift.north - F64(miss.north) * drift.east) / speed
  slope = drift.growth / speed
  inside = try chord(across, radius - slope * along, slope)
  Span { low: (inside.low - along) / speed, high: (inside.high - along) / speed }
}

// The values of y for which hypot(across, y) <= radius + slope * y.
fn chord(across: F64, radius: F64, slope: F64) -> Span? {
  if radius <= 0.0 { return none }

  // At 1:1 the limit grows as fast as the miss can, so it's never outrun.
  narrowing = 1.0 - slope * slope
  if narrowing < 1e-9 {
    return Span { low: (across * across - radius * radius) / (2.0 * radius), high: F64.infinity() }
  }

  square = radius * radius - narrowing * across * across
  if square < 0.0 { return none }
  Span {
    low: (slope * radius - square.sqrt()) / narrowing,
    high: (slope * radius + square.sqrt()) / narrowing,
  }
}

fn Span.overlap(self, other: Span) -> Span? {
  low = max(@low, other.low)
  high = min(@high, other.high)
  if low <= high { Span { low, high } } else { none }
}

// Up to `most` changes, spread evenly, with the middle first. That one does unless rounding tips it
// over the limit, and then any other might.
pub fn Span.samples(self, most: Int) -> List<Int> {
  step = (@high - @low) / F64(most + 1)
  var changes = List.filled_by(most, at => units.nearest(@low + F64(at + 1) * step))
  changes.dedup()
  changes.sorted_by(change => (F64(change) - (@low + @high) / 2.0).abs())
}
