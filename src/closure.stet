// How far a traverse misses, and whether that's within its tolerance. A miss is always what was
// worked out less what's known.
import ./shares
import ./traverse { Point, Traverse }
import ./units { full_turn, half_turn }

// One degree swings the end by about a 60th of its distance from the station.
const reach_of_a_degree = 60

// A place that was worked out, or the way from one place to another.
pub data Vector { east: Int, north: Int }

pub fn Vector.of(point: Point) -> Vector { Vector { east: point.east, north: point.north } }

pub fn Vector.minus(self, other: Vector) -> Vector {
  Vector { east: @east - other.east, north: @north - other.north }
}

pub fn Vector.length(self) -> F64 { F64(@east).hypot(F64(@north)) }

pub fn Vector.azimuth(self) -> Int { units.from_radians(F64(@east).atan2(F64(@north))) }

pub data AngleCheck { miss: Int, is_ok: Bool }
pub data PositionCheck { miss: Vector, is_ok: Bool }

// `angles` is none if there's no foresight to check them against. `measured` uses the angles as
// they were booked, and `balanced` with their miss spread among them, which is done only if it's
// allowed. Then `measured.is_ok` has no part in the verdict, and only guides what to retake.
pub data Closure { angles: AngleCheck?, measured: PositionCheck, balanced: PositionCheck? }

// The one position that's judged.
pub fn Closure.position(self) -> PositionCheck { @balanced else @measured }

pub fn Closure.closes(self) -> Bool { (@angles?.is_ok else true) and @position().is_ok }

// The tolerance, for claims. The angles are judged as booked, and the position once they're
// balanced, which changes nothing if there's no foresight. Both limits are squared, so that no root
// has to be rounded. The claims of the functions that it calls say what each miss is.
pub spec fn is_within_tolerance(traverse: Traverse) -> Bool {
  is_small_enough(traverse, angle_miss(traverse) else 0)
    and is_near_enough(traverse, position_miss(traverse, angle_corrections(traverse)))
}

spec fn is_small_enough(traverse: Traverse, miss: Int) -> Bool {
  seconds = traverse.tolerance.angle
  miss * miss <= seconds * seconds * traverse.angles.size
}

spec fn is_near_enough(traverse: Traverse, miss: Vector) -> Bool {
  ratio = traverse.tolerance.ratio
  length = traverse.distances.sum()
  (miss.east * miss.east + miss.north * miss.north) * ratio * ratio <= length * length
}

// Whether angles that add up to `total` carry the opening azimuth exactly onto the foresight's.
// Each leg adds half a turn, since the next angle starts by looking back along it.
pub spec fn arrives_at(traverse: Traverse, total: Int, foresight: Int) -> Bool {
  (traverse.opening.azimuth() + total + traverse.distances.size * half_turn - foresight) % full_turn
    == 0
}

// A leg's azimuth in tenths of a second: the opening azimuth, every corrected angle up to the leg's
// own station, and half a turn for each leg before it.
spec fn azimuth_of(traverse: Traverse, corrections: [Int], leg: Int) -> Int {
  require corrections.size == traverse.angles.size, 0 <= leg < traverse.distances.size

  (given, turns) = match traverse.opening {
    :backsight(azimuth) => (azimuth, leg + 1)
    :bearing(azimuth) => (azimuth, leg)
  }

  turned = traverse.angles[..turns].sum() + corrections[..turns].sum()
  (given + turned + leg * 6_480_000).floor_mod(12_960_000)
}

// How far east and north the first `legs` legs go, before any rounding to a step.
spec fn run_of(traverse: Traverse, corrections: [Int], legs: Int) -> (F64, F64) {
  require corrections.size == traverse.angles.size, 0 <= legs <= traverse.distances.size

  if legs == 0 { return (0.0, 0.0) }
  (east, north) = run_of(traverse, corrections, legs - 1)
  distance = F64(traverse.distances[legs - 1])
  radians = (F64(azimuth_of(traverse, corrections, legs - 1)) / 36_000.0).to_radians()
  (east + distance * radians.sin(), north + distance * radians.cos())
}

// Whether `place` is where the measurements put a station, to the nearest step.
spec fn is_place_of(traverse: Traverse, corrections: [Int], station: Int, place: Vector) -> Bool {
  opaque

  require corrections.size == traverse.angles.size, 0 <= station <= traverse.distances.size

  (east, north) = run_of(traverse, corrections, station)
  east.round().to_int() is some(whole_east)
    and north.round().to_int() is some(whole_north)
    and place.east == traverse.start.east + whole_east
    and place.north == traverse.start.north + whole_north
}

pub fn check(traverse: Traverse) -> Closure {
  claim result.closes() == is_within_tolerance(traverse)

  // Each check reports its own miss, and judges that one.
  claim result.angles?.miss == angle_miss(traverse)
  claim if result.angles is some(angles) { angles.is_ok == is_small_enough(traverse, angles.miss) }
  claim result.measured.miss == position_miss(traverse, no_corrections(traverse))
  claim result.measured.is_ok == is_near_enough(traverse, result.measured.miss)
  claim (result.balanced is not none) == (result.angles?.is_ok else false)
  claim if result.balanced is some(balanced) {
    balanced.miss == position_miss(traverse, angle_corrections(traverse))
      and balanced.is_ok == is_near_enough(traverse, balanced.miss)
  }

  measured = check_position(traverse, no_corrections(traverse))
  miss = angle_miss(traverse) else return Closure { angles: none, measured, balanced: none }
  is_ok = miss * miss <= squared_angle_limit(traverse)
  Closure {
    angles: AngleCheck { miss, is_ok },
    measured,
    balanced: if is_ok { check_position(traverse, angle_corrections(traverse)) } else { none },
  }
}

// The miss that's judged if the traverse closes, and else none. A search makes many trials, so this
// walks the legs once at most.
pub fn miss_if_closes(traverse: Traverse) -> Vector? {
  claim (result is not none) == is_within_tolerance(traverse)
  claim if result is some(miss) { miss == position_miss(traverse, angle_corrections(traverse)) }

  if not angles_pass(traverse) { return none }
  position = check_position(traverse, angle_corrections(traverse))
  if position.is_ok { position.miss } else { none }
}

fn check_position(traverse: Traverse, corrections: [Int]) -> PositionCheck {
  require corrections.size == traverse.angles.size

  miss = position_miss(traverse, corrections)
  length = i128(traverse.length())
  ratio = i128(traverse.tolerance.ratio)
  PositionCheck { miss, is_ok: miss.squared_length() * ratio * ratio <= length * length }
}

// Whether an angle at that place could be out by about a degree, and move the end by no more than
// the miss that's allowed.
pub fn is_near_end(traverse: Traverse, place: Vector) -> Bool {
  reach = reach_of_a_degree * i128(traverse.length())
  ratio = i128(traverse.tolerance.ratio)
  place.minus(Vector.of(traverse.end)).squared_length() * ratio * ratio <= reach * reach
}

fn Vector.squared_length(self) -> i128 { i128(@east) * @east + i128(@north) * @north }

fn squared_angle_limit(traverse: Traverse) -> Int {
  traverse.tolerance.angle * traverse.tolerance.angle * traverse.angles.size
}

// The largest miss that the angles are allowed.
pub fn angle_limit(traverse: Traverse) -> Int {
  claim result >= 0
    and is_small_enough(traverse, result)
    and not is_small_enough(traverse, result + 1)

  squared_angle_limit(traverse).isqrt()
}

// The largest miss in position that's allowed. It's for estimates, since `check` is exact.
pub fn position_limit(traverse: Traverse) -> F64 {
  F64(traverse.length()) / F64(traverse.tolerance.ratio)
}

// The cheapest of the checks, since it needs no walk.
pub fn angles_pass(traverse: Traverse) -> Bool {
  claim result == is_small_enough(traverse, angle_miss(traverse) else 0)

  (angle_miss(traverse) else return true).abs() <= angle_limit(traverse)
}

// Returns N for a miss of one part in N, or none if there's no miss. It's rounded down exactly, so
// that a ratio which fails never prints as the one that was asked for.
pub fn ratio_of(miss: Vector, length: Int) -> Int? {
  square = miss.squared_length()
  if square == 0 { return none }
  most = i128(length) * length / square
  var root = units.nearest(F64(most).sqrt())
  if i128(root) * root > most { root -= 1 }
  root
}

// Returns none if there's no foresight.
pub fn angle_miss(traverse: Traverse) -> Int? {
  claim (result is none) == (traverse.foresight is none)
  claim if result is some(miss) and traverse.foresight is some(foresight) {
    -half_turn < miss <= half_turn and arrives_at(traverse, traverse.angles.sum() - miss, foresight)
  }

  foresight = try traverse.foresight
  turned = traverse.angles.sum(angle => Int(angle)) + traverse.distances.size * half_turn
  units.shortest_turn(traverse.opening.azimuth() + turned - foresight)
}

pub fn no_corrections(traverse: Traverse) -> List<Int> {
  claim result.size == traverse.angles.size and result.all(correction => correction == 0)

  List.filled(traverse.angles.size, 0)
}

// Equal shares of what would take out the angles' miss.
pub fn angle_corrections(traverse: Traverse) -> List<Int> {
  claim result.size == traverse.angles.size
  claim every count in 0..=result.size {
    shares.is_nearest(result[..count].sum(), -(angle_miss(traverse) else 0), count, result.size)
  }

  miss = angle_miss(traverse) else return no_corrections(traverse)
  shares.spread(-miss, List.filled(traverse.angles.size, 1))
}

// The azimuth of each leg, once the corrections have been added to the angles.
pub fn azimuths(traverse: Traverse, corrections: [Int]) -> List<Int> {
  require corrections.size == traverse.angles.size
  claim result.size == traverse.distances.size
  claim every leg, azimuth in result { azimuth == azimuth_of(traverse, corrections, leg) }

  var found = List<Int>(), azimuth = traverse.opening.azimuth()
  for station in 0..traverse.distances.size {
    invariant azimuth
      == traverse.opening.azimuth()
        + station * half_turn
        + traverse.angles[..max(0, station - traverse.opening.first_turn())].sum()
        + corrections[..max(0, station - traverse.opening.first_turn())].sum()

    at = station - traverse.opening.first_turn()
    if at >= 0 { azimuth += traverse.angles[at] + corrections[at] }
    found.push(units.wrapped(azimuth))
    azimuth += half_turn
  }

  found
}

// Where each station comes out. Each place is rounded by itself, so that roundings don't pile up.
pub fn walk(traverse: Traverse, corrections: [Int]) -> List<Vector> {
  require corrections.size == traverse.angles.size
  claim result.size == traverse.distances.size + 1 and result[0] == Vector.of(traverse.start)
  claim every station, place in result { is_place_of(traverse, corrections, station, place) }

  start = Vector.of(traverse.start)
  var places: List<Vector> = [start], east = 0.0, north = 0.0
  for leg, azimuth in azimuths(traverse, corrections) {
    invariant places.size == leg + 1
      and identical((east, north), run_of(traverse, corrections, leg))
    invariant every station, place in places { is_place_of(traverse, corrections, station, place) }

    radians = units.to_radians(azimuth)
    east += F64(traverse.distances[leg]) * radians.sin()
    north += F64(traverse.distances[leg]) * radians.cos()
    place = Vector {
      east: start.east + units.nearest(east),
      north: start.north + units.nearest(north),
    }

    prove identical((east, north), run_of(traverse, corrections, leg + 1))
    prove is_place_of(traverse, corrections, leg + 1, place)
    places.push(place)
  }

  places
}

pub fn position_miss(traverse: Traverse, corrections: [Int]) -> Vector {
  require corrections.size == traverse.angles.size

  // It's how far the last station comes out from the known end.
  claim walk(traverse, corrections).last() is some(reached)
    and result.east == reached.east - traverse.end.east
    and result.north == reached.north - traverse.end.north

  walk(traverse, corrections)[traverse.distances.size].minus(Vector.of(traverse.end))
}
