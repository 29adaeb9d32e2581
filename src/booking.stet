// What the lines of a request say, for claims. A row is the words of one line. Nothing here runs,
// and it shares only the readers of numbers, `rounded` and `azimuth_to` with the code that reads a
// request.
import ./reduction { Fieldwork, Shot, reduction_of }
import ./request { Request }
import ./traverse { BookedPoint, Tolerance, Traverse }
import ./units { Angle, BookedDistance, Scale, Zenith }

pub spec fn gives_point(row: [Str], name: Str, point: BookedPoint) -> Bool {
  row is ["known", word, east, north]
    and word == name
    and units.read_coordinate(east) == point.east
    and units.read_coordinate(north) == point.north
}

// The traverse starts and ends where `known` lines put its first and last stations. No other
// station is named in one, and none gives an end another place.
pub spec fn has_known_ends_only(rows: [List<Str>], request: Request) -> Bool {
  Request { stations, booked_start, booked_end, work: Fieldwork { traverse, .. } } = request
  last = stations.size - 1
  (any row in rows { gives_point(row, stations[0], booked_start) })
    and (any row in rows { gives_point(row, stations[last], booked_end) })
    and traverse.start == booked_start.rounded()
    and traverse.end == booked_end.rounded()
    and every row in rows {
      every at, name in stations {
        if row is ["known", word, _, _] and word == name {
          (at == 0 or at == last)
            and gives_point(row, name, if at == 0 { booked_start } else { booked_end })
        }
      }
    }
}

// Only the ends may share a name.
pub spec fn has_one_place_for_each_name(stations: [Text]) -> Bool {
  every b in 0..stations.size {
    every a in 0..b {
      stations[a] != stations[b] or (a == 0 and b == stations.size - 1)
    }
  }
}

// Whether a blunder in the first angle would show. It swings all the rest around the start, and so
// moves the closing direction, and the end unless that's in the same place. A bearing is trusted.
pub spec fn has_check_on_first_angle(traverse: Traverse) -> Bool {
  traverse.opening is :bearing(_)
    or traverse.foresight is not none
    or traverse.end.east != traverse.start.east
    or traverse.end.north != traverse.start.north
}

pub spec fn is_station_row(row: [Str]) -> Bool {
  row.size > 0 and (row[0] == "station" or row[0] == "bearing")
}

// A proof's words can be of any size, so these rule out one that's too long for code to hold.
pub spec fn angle_of(row: [Str]) -> Angle? {
  word = row.get(2) else return none
  if word.size <= Size.max_items() { units.read_angle(word) } else { none }
}

spec fn distance_of(row: [Str]) -> BookedDistance? {
  word = row.get(3) else return none
  if word.size <= Size.max_items() { units.read_distance(word) } else { none }
}

spec fn zenith_of(row: [Str]) -> Zenith? {
  word = row.get(4) else return none
  if word.size <= Size.max_items() { units.read_zenith(word) } else { none }
}

// The row ends at its distance, or at a zenith after that.
pub spec fn gives_shot(row: [Str], shot: Shot) -> Bool {
  distance_of(row) == shot.distance
    and zenith_of(row) == shot.zenith
    and row.size == (if shot.zenith is none { 4 } else { 5 })
}

// The names, the measurements and the tolerance are the ones in the rows, in the order given.
pub spec fn is_as_booked(rows: [List<Str>], request: Request) -> Bool {
  Request { stations, work: Fieldwork { traverse, .. }, .. } = request
  booked = rows.filter(row => is_station_row(row))
  first_turn = traverse.opening.first_turn()
  booked.size == stations.size
    and (every at, name in stations { booked[at].get(1) == name })
    and (every at, angle in traverse.angles { angle_of(booked[at + first_turn]) == angle })
    and (every leg, shot in request.work.shots { gives_shot(booked[leg], shot) })
    and any row in rows { gives_tolerance(row, traverse.tolerance) }
}

// Each distance that's checked is its own leg's shot, reduced by the one scale.
pub spec fn is_reduced(work: Fieldwork) -> Bool {
  every leg, shot in work.shots {
    work.traverse.distances[leg] == reduction_of(shot, work.scale)
  }
}

pub spec fn gives_scale(row: [Str], scale: Scale) -> Bool {
  row is ["scale", factor] and units.read_scale(factor) == scale
}

// There's a scale if a row gives one, wherever that is, and none is passed over.
pub spec fn has_scale_as_booked(rows: [List<Str>], scale: Scale?) -> Bool {
  given = scale else return count_of(rows, "scale") == 0
  count_of(rows, "scale") == 1 and any row in rows { gives_scale(row, given) }
}

// The route's rows say nothing more than the traverse has, so no row is read as another kind. Only
// the first can be a bearing, and the last has no distance, nor an angle without a foresight.
pub spec fn has_whole_route(rows: [List<Str>], traverse: Traverse) -> Bool {
  booked = rows.filter(row => is_station_row(row))
  last = booked.last() else return false
  (every at in 1..booked.size { booked[at].get(0) != "bearing" })
    and last.size == (if traverse.foresight is none { 2 } else { 3 })
}

pub spec fn count_of(rows: [List<Str>], keyword: Str) -> Int {
  rows.count(row => row.get(0) == keyword)
}

// No tolerance or sight is passed over, whether for another or for a bearing.
pub spec fn has_no_spare_rows(rows: [List<Str>], traverse: Traverse) -> Bool {
  count_of(rows, "tolerance") == 1
    and count_of(rows, "backsight") == (if traverse.opening is :backsight(_) { 1 } else { 0 })
    and count_of(rows, "foresight") == (if traverse.foresight is none { 0 } else { 1 })
}

pub spec fn gives_tolerance(row: [Str], tolerance: Tolerance) -> Bool {
  row is ["tolerance", seconds, ratio]
    and units.read_seconds(seconds) == tolerance.angle
    and ratio.strip_prefix("1:") is some(digits)
    and digits.parse_digits(10) == tolerance.ratio
}

// The directions that the angles start from and arrive at are the ones in the rows. A backsight is
// taken from the first station, and a foresight from the last, with no point rounded.
pub spec fn has_sights_as_booked(rows: [List<Str>], request: Request) -> Bool {
  Request { booked_start, booked_end, work: Fieldwork { traverse, .. }, .. } = request
  first = rows.filter(row => is_station_row(row)).first() else return false
  opens = match traverse.opening {
    :bearing(azimuth) => first.get(0) == "bearing" and angle_of(first) == azimuth
    :backsight(azimuth) =>
      first.get(0) != "bearing" and gives_sight(rows, "backsight", booked_start, azimuth)
  }

  opens and match traverse.foresight {
    some(azimuth) => gives_sight(rows, "foresight", booked_end, azimuth)
    none => every row in rows { row is not ["foresight", _] }
  }
}

pub spec fn gives_sight(
  rows: [List<Str>],
  keyword: Str,
  from: BookedPoint,
  azimuth: Angle,
) -> Bool {
  opaque

  any row in rows {
    row is [word, target] and word == keyword and is_toward(rows, target, from, azimuth)
  }
}

// A target is a known point if any has its name, and else an azimuth.
spec fn is_toward(rows: [List<Str>], target: Str, from: BookedPoint, azimuth: Angle) -> Bool {
  if any row in rows { row is ["known", name, _, _] and name == target } {
    any point: BookedPoint {
      (any row in rows { gives_point(row, target, point) }) and from.azimuth_to(point) == azimuth
    }
  } else {
    units.read_angle(target) == azimuth
  }
}
