// A traverse, with its ends rounded and its distances reduced. Its stations are numbered from 0,
// and leg n runs from station n to the next.
import ./units { Angle, BookedCoordinate, Coordinate, Distance }

// With this many legs, any reply still fits in one datagram.
pub const max_legs = 300

// A known point, rounded to thousandths.
pub data Point { east: Coordinate, north: Coordinate }

// A known point as it was given. The sights use it as it is, and the misses use it rounded.
pub data BookedPoint { east: BookedCoordinate, north: BookedCoordinate }

pub fn BookedPoint.rounded(self) -> Point {
  claim result.east == units.rounded(@east) and result.north == units.rounded(@north)

  Point { east: units.rounded(@east), north: units.rounded(@north) }
}

pub type AngleTolerance = Int where 1 <= it <= units.degree
pub type Ratio = Int where 1 <= it <= 1_000_000

// The angles may miss by `angle` times the square root of their number, and the position by one
// part in `ratio` of the traverse's length.
pub data Tolerance { angle: AngleTolerance, ratio: Ratio }

// Where the first leg's direction comes from. Either the first angle is turned from a backsight's
// azimuth, or the leg's own azimuth is given and the first station has no angle.
pub type Opening = backsight(Angle) | bearing(Angle)

pub fn Opening.azimuth(self) -> Angle {
  match self {
    :backsight(azimuth) | :bearing(azimuth) => azimuth
  }
}

// The first station that has an angle.
pub fn Opening.first_turn(self) -> Int {
  match self {
    :backsight(_) => 0
    :bearing(_) => 1
  }
}

// Each angle is turned from the station behind to the one ahead. The last station has one only if
// there's a foresight, whose known azimuth the angles then have to arrive at.
pub data Traverse {
  start: Point,
  end: Point,
  opening: Opening,
  angles: List<Angle>,
  distances: List<Distance>,
  foresight: Angle?,
  tolerance: Tolerance,
}
  where 1 <= distances.size <= max_legs
    and opening.first_turn() + angles.size
      == distances.size + (if foresight is none { 0 } else { 1 })

pub fn Traverse.length(self) -> Int { @distances.sum(distance => Int(distance)) }

// Returns none if the points round alike, and so are in the same place. A rounded point has no such
// method, since rounding would turn a short sight.
pub fn BookedPoint.azimuth_to(self, other: BookedPoint) -> Angle? {
  claim (result is none) == (@rounded() == other.rounded())

  if @rounded() == other.rounded() { return none }
  units.wrapped(units.from_radians(F64(other.east - @east).atan2(F64(other.north - @north))))
}
