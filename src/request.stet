// Reads the text of a request. README.md gives its format.
import ./booking {
  gives_point, gives_scale, gives_tolerance, has_one_place_for_each_name, is_station_row,
}
import ./reduction { Fieldwork, Shot }
import ./traverse { AngleTolerance, BookedPoint, Opening, Ratio, Tolerance, Traverse, max_legs }
import ./units { Angle, BookedCoordinate, BookedDistance, Distance, Scale, Zenith }

const max_name_size = 20

// The known ends are here as they were booked. The traverse's own `start` and `end` are rounded.
pub data Request {
  stations: List<Text>,
  booked_start: BookedPoint,
  booked_end: BookedPoint,
  work: Fieldwork,
} where stations.size == work.shots.size + 1

// Why a request can't be read. Its line is none if the trouble is that a line is missing.
pub data Problem { line: Int?, reason: Text }

// A `station` or `bearing` line.
type Station { line: Int, name: Text, angle: Angle?, shot: Shot?, is_bearing: Bool }
  where shot is none or angle is not none

// A `backsight` or `foresight` line, whose target is a known point's name or an azimuth.
type Sight { line: Int, target: Text }

// The lines of a request, each sound by itself, before they're fitted together.
type FieldBook {
  tolerance: Tolerance? = none,
  scale: Scale? = none,
  known: Map<Text, BookedPoint> = Map(),
  backsight: Sight? = none,
  foresight: Sight? = none,
  stations: List<Station> = [],
}

fn problem(line: Int?, take reason: Text) -> Problem { Problem { line, reason } }

fn is_name(word: Str) -> Bool {
  1 <= word.size <= max_name_size
    and word.bytes.all(c => c.is_letter() or c.is_digit() or c is '-' | '_' | '.')
}

// The words of a line, up to its comment.
fn words_of(line: Str) -> List<Str> { line.cut('#').0.words().list() }

// The heading is the first line that has any words.
fn find_heading(lines: [Str]) -> Int? { lines.find_where(line => not words_of(line).is_empty()) }

// Returns the id that the client gave its request, or none if the text isn't a request.
pub fn read_id(text: Str) -> Text? {
  lines = text.lines()
  ["traverse", id] = words_of(lines[try find_heading(lines)])[..] else return none
  if is_name(id) { id } else { none }
}

// The words of each line. The heading is `read_id`'s, so its row is left empty.
pub fn rows_of(text: Str) -> List<List<Str>> {
  lines = text.lines()
  var rows = lines.map(line => words_of(line))
  if find_heading(lines) is some(heading) { rows[heading].clear() }
  rows
}

pub fn read(text: Str) -> Request fails Problem {
  claim if succeeds { booking.has_known_ends_only(rows_of(text), result) }
  claim if succeeds { has_one_place_for_each_name(result.stations) }
  claim if succeeds { booking.is_as_booked(rows_of(text), result) }
  claim if succeeds { booking.has_sights_as_booked(rows_of(text), result) }
  claim if succeeds { booking.has_check_on_first_angle(result.work.traverse) }
  claim if succeeds { booking.has_whole_route(rows_of(text), result.work.traverse) }
  claim if succeeds {
    booking.has_no_spare_rows(rows_of(text), result.work.traverse)
  }

  claim if succeeds {
    booking.has_scale_as_booked(rows_of(text), result.work.scale)
  }

  claim if succeeds { booking.is_reduced(result.work) }

  rows = rows_of(text)
  var book = FieldBook {}
  for index, words in rows {
    invariant book.has_known_points_of(rows[..index])
    invariant book.has_tolerance_of(rows[..index])
    invariant booking.has_scale_as_booked(rows[..index], book.scale)
    invariant book.has_stations_of(rows[..index])
    invariant booking.count_of(rows[..index], "tolerance") == count_given(book.tolerance)
    invariant booking.count_of(rows[..index], "backsight") == count_given(book.backsight)
    invariant booking.count_of(rows[..index], "foresight") == count_given(book.foresight)

    // Each sight comes from a row, and is missing only if no row gives one.
    invariant is_sight_of(rows[..index], "backsight", book.backsight)
      and is_sight_of(rows[..index], "foresight", book.foresight)

    book.add_line(index + 1, words)
  }

  proof sights_are_booked(rows, book, "backsight", book.backsight)
  proof sights_are_booked(rows, book, "foresight", book.foresight)
  book.request()
}

fn name_in(line: Int, word: Str) -> Text {
  if is_name(word) { return word }
  fail problem(line, "a name has up to {max_name_size} of A-Z a-z 0-9 - _ .")
}

fn angle_in(line: Int, word: Str) -> Angle {
  units.read_angle(word) else fail problem(line, "an angle is 0-00-00 to 359-59-59.9")
}

fn distance_in(line: Int, word: Str) -> BookedDistance {
  units.read_distance(word)
    else fail problem(line, "a distance is 0.001 to 999999.999, with up to four decimals")
}

fn zenith_in(line: Int, word: Str) -> Zenith {
  units.read_zenith(word) else fail problem(line, "a zenith is 45 to 135 or 225 to 315 degrees")
}

// If neither word is in its place, the line just has one too many, as when a name has a space.
fn is_meant_as_shot(distance: Str, zenith: Str) -> Bool {
  units.read_distance(distance) is not none or units.read_angle(zenith) is not none
}

// A station's words may end with a distance, or with a distance and a zenith.
fn shot_in(line: Int, words: [Str]) -> Shot? {
  Shot {
    distance: distance_in(line, try words.get(3)),
    zenith: if words.get(4) is some(word) { zenith_in(line, word) } else { none },
  }
}

fn coordinate_in(line: Int, word: Str) -> BookedCoordinate {
  units.read_coordinate(word) else fail problem(
    line,
    "a coordinate is -99999999.999 to 99999999.999, with up to four decimals",
  )
}

fn read_tolerance(seconds: Str, ratio: Str) -> Tolerance? {
  Tolerance {
    angle: try AngleTolerance.of(try units.read_seconds(seconds)),
    ratio: try Ratio.of(try (try ratio.strip_prefix("1:")).parse_digits(10)),
  }
}

fn FieldBook.add_line(edit self, line: Int, words: [Str]) {
  claim if succeeds {
    if words is ["known", name, _, _] {
      not (old @known).has(name)
        and @known.get(name) is some(point)
        and gives_point(words, name, point)
        and every other: Text {
          other == name or @known.get(other) == (old @known).get(other)
        }
    } else {
      identical(@known, old @known)
    }
  }

  claim if succeeds {
    @tolerance == old @tolerance
      or @tolerance is some(tolerance) and gives_tolerance(words, tolerance)
  }

  claim if succeeds {
    if words.get(0) == "scale" {
      old @scale is none and @scale is some(scale) and gives_scale(words, scale)
    } else {
      @scale == old @scale
    }
  }

  claim if succeeds {
    if is_station_row(words) {
      @stations.last() is some(station)
        and @stations == old @stations + [station]
        and gives_station(words, station)
    } else {
      @stations == old @stations
    }
  }

  claim if succeeds {
    @backsight
      == (if words is ["backsight", target] { Sight { line, target } } else { old @backsight })
  }

  claim if succeeds {
    @foresight
      == (if words is ["foresight", target] { Sight { line, target } } else { old @foresight })
  }

  claim if succeeds {
    count_given(@tolerance) == count_given(old @tolerance) + count_in(words, "tolerance")
      and count_given(@backsight) == count_given(old @backsight) + count_in(words, "backsight")
      and count_given(@foresight) == count_given(old @foresight) + count_in(words, "foresight")
  }

  match words {
    [] => {}
    ["tolerance", seconds, ratio] => {
      if @tolerance is not none { fail problem(line, "there's already a tolerance") }
      @tolerance = read_tolerance(seconds, ratio)
        else fail problem(line, "a tolerance is 0.1 to 3600 seconds, and then 1:1 to 1:1000000")
    }
    ["scale", factor] => {
      if @scale is not none { fail problem(line, "there's already a scale") }
      @scale = units.read_scale(factor)
        else fail problem(line, "a scale is 0.99 to 1.01, with up to eight decimals")
    }
    ["known", word, east, north] => {
      name = name_in(line, word)
      if @known.has(name) { fail problem(line, "{name} is already known") }
      @known[name] = BookedPoint {
        east: coordinate_in(line, east),
        north: coordinate_in(line, north),
      }
    }
    ["backsight", target] => {
      if @backsight is not none { fail problem(line, "there's already a backsight") }
      @backsight = Sight { line, target }
    }
    ["foresight", target] => {
      if @foresight is not none { fail problem(line, "there's already a foresight") }
      @foresight = Sight { line, target }
    }
    ["station", _] | ["station", _, _] | ["station", _, _, _] | ["bearing", _, _, _] =>
      @add_station(line, words)
    ["station" | "bearing", _, _, distance, zenith] if is_meant_as_shot(distance, zenith) =>
      @add_station(line, words)
    else => fail problem(line, "the keyword is unknown, or has the wrong number of values")
  }
}

fn FieldBook.add_station(edit self, line: Int, words: [Str]) {
  if @stations.size > max_legs { fail problem(line, "a traverse has at most {max_legs} legs") }
  @stations.push(Station {
    line,
    name: name_in(line, words[1]),
    angle: if words.get(2) is some(word) { angle_in(line, word) } else { none },
    shot: shot_in(line, words),
    is_bearing: words[0] == "bearing",
  })
}

fn FieldBook.request(self) -> Request {
  claim if succeeds {
    Request { stations: names, work: Fieldwork { traverse, .. }, .. } = result
    names.size == @stations.size
      and (every at, name in names { name == @stations[at].name })
      and (every at, angle in traverse.angles {
        @stations[at + traverse.opening.first_turn()].angle == angle
      })
      and (every leg, shot in result.work.shots { @stations[leg].shot == shot })
      and @tolerance == traverse.tolerance
      and @scale == result.work.scale
  }

  claim if succeeds { booking.is_reduced(result.work) }

  claim if succeeds {
    Request { stations: names, booked_start, booked_end, work: Fieldwork { traverse, .. } } = result
    @known.get(names[0]) == booked_start
      and @known.get(names[names.size - 1]) == booked_end
      and traverse.start == booked_start.rounded()
      and traverse.end == booked_end.rounded()
      and (every at in 1..names.size - 1 { not @known.has(names[at]) })
      and has_one_place_for_each_name(names)
  }

  claim if succeeds {
    traverse = result.work.traverse
    opens = match traverse.opening {
      :bearing(azimuth) =>
        @stations[0].is_bearing and @stations[0].angle == azimuth and @backsight is none
      :backsight(azimuth) =>
        not @stations[0].is_bearing and @sights(@backsight, result.booked_start, azimuth)
    }

    opens and match traverse.foresight {
      some(azimuth) => @sights(@foresight, result.booked_end, azimuth)
      none => @foresight is none
    }
  }

  claim if succeeds { booking.has_check_on_first_angle(result.work.traverse) }
  claim if succeeds {
    last = @stations[@stations.size - 1]
    (every at in 1..@stations.size { not @stations[at].is_bearing })
      and last.shot is none
      and (last.angle is none) == (result.work.traverse.foresight is none)
  }

  tolerance = @tolerance else fail problem(none, "the tolerance is missing")
  if @stations.size < 2 { fail problem(none, "a traverse needs at least two stations") }
  first = @stations[0]
  last = @stations[@stations.size - 1]
  booked_start = @known_point(first)
  booked_end = @known_point(last)
  (rounded_start, rounded_end) = (booked_start.rounded(), booked_end.rounded())
  @check_route()
  opening = @opening(first, booked_start)
  foresight = @closing_azimuth(last, booked_end)
  distances = @reduced_distances()

  // A bad first angle turns a loop around its start, and only a closing angle can show that.
  if rounded_start == rounded_end and opening is :backsight(_) and foresight is none {
    fail problem(last.line, "a loop needs a closing angle and a foresight")
  }

  // Only the last station can lack a measurement, so leaving those out moves none of the others.
  proof keeps_places(@stations[opening.first_turn()..], station => station.angle)
  proof keeps_places(@stations, station => station.shot)
  traverse = Traverse {
    start: rounded_start,
    end: rounded_end,
    opening,
    angles: @stations[opening.first_turn()..].filter_map(station => station.angle),
    distances,
    foresight,
    tolerance,
  }

  work = Fieldwork { traverse, shots: @stations.filter_map(station => station.shot), scale: @scale }
  Request { stations: @stations.map(station => station.name), booked_start, booked_end, work }
}

// The scale can come after the legs, so they're reduced only once every line is read.
fn FieldBook.reduced_distances(self) -> List<Distance> {
  @stations[..@stations.size - 1].map(station => {
    shot = station.shot else panic("every station but the last has a distance")
    shot.reduced(@scale) else fail problem(station.line, "the reduced distance is over 999999.999")
  })
}

fn FieldBook.known_point(self, station: Station) -> BookedPoint {
  @known.get(station.name)
    else fail problem(station.line, "a traverse can't start or end at unknown {station.name}")
}

// Only the two ends are held still, so a known point between them would be moved, and a station
// that's visited twice would get two places.
fn FieldBook.check_route(self) {
  claim if succeeds {
    every at, station in @stations { (station.shot is none) == (at == @stations.size - 1) }
  }

  claim if succeeds {
    every at in 1..@stations.size - 1 {
      not @known.has(@stations[at].name)
        and every earlier in 1..at { @stations[earlier].name != @stations[at].name }
    }
  }

  claim if succeeds {
    every at in 1..@stations.size { not @stations[at].is_bearing }
  }

  var visited = Set<Text>()
  for index, station in @stations {
    invariant every at in 1..min(index, @stations.size - 1) {
      not @known.has(@stations[at].name)
        and visited.has(@stations[at].name)
        and every earlier in 1..at { @stations[earlier].name != @stations[at].name }
    }

    Station { line, name, .. } = station
    is_last = index == @stations.size - 1
    if is_last and station.shot is not none {
      fail problem(line, "the last station can't have a distance")
    }

    if not is_last and station.shot is none {
      fail problem(line, "{name} needs an angle and a distance")
    }

    if index == 0 { continue }
    if station.is_bearing { fail problem(line, "only the first leg can have a bearing") }
    if is_last { continue }
    if @known.has(name) {
      fail problem(line, "{name} is known, so end the traverse there")
    }

    if not visited.add(name) { fail problem(line, "{name} was already visited") }
  }
}

fn FieldBook.opening(self, first: Station, booked_start: BookedPoint) -> Opening {
  match (first.is_bearing, @backsight) {
    (true, none) => :bearing(first.angle else panic("a bearing line has an azimuth"))
    (true, some(sight)) => fail problem(sight.line, "a bearing takes the place of a backsight")
    (false, some(sight)) => :backsight(@azimuth(booked_start, sight))
    (false, none) => fail problem(first.line, "the first angle needs a backsight")
  }
}

fn FieldBook.closing_azimuth(self, last: Station, booked_end: BookedPoint) -> Angle? {
  match (last.angle, @foresight) {
    (none, none) => none
    (none, some(_)) => fail problem(last.line, "the foresight needs an angle here")
    (some(_), some(sight)) => @azimuth(booked_end, sight)
    (some(_), none) => fail problem(last.line, "the last angle needs a foresight")
  }
}

fn FieldBook.azimuth(self, from: BookedPoint, sight: Sight) -> Angle {
  if @known.get(sight.target) is some(target) {
    return from.azimuth_to(target)
      else fail problem(sight.line, "{sight.target} is where the instrument stands")
  }

  units.read_angle(sight.target)
    else fail problem(sight.line, "a sight is a known point or an azimuth")
}

// What a field book holds once it has read some rows, for the proof of `read`.

spec fn gives_station(row: [Str], station: Station) -> Bool {
  station.is_bearing == (row.get(0) == "bearing")
    and row.get(1) == station.name
    and station.angle == booking.angle_of(row)
    and if station.shot is some(shot) {
      booking.gives_shot(row, shot)
    } else {
      row.size == 2 + count_given(station.angle)
    }
}

spec fn count_given<T: Exact>(value: T?) -> Int {
  if value is none { 0 } else { 1 }
}

spec fn count_in(row: [Str], keyword: Str) -> Int {
  if row.get(0) == keyword { 1 } else { 0 }
}

spec fn FieldBook.has_known_points_of(self, rows: [List<Str>]) -> Bool {
  (every name, point in @known {
    any row in rows { gives_point(row, name, point) }
  })
    and every row in rows {
      if row is ["known", name, _, _] {
        @known.get(name) is some(point) and gives_point(row, name, point)
      }
    }
}

spec fn FieldBook.has_tolerance_of(self, rows: [List<Str>]) -> Bool {
  if @tolerance is some(tolerance) {
    any row in rows { gives_tolerance(row, tolerance) }
  } else {
    true
  }
}

spec fn FieldBook.has_stations_of(self, rows: [List<Str>]) -> Bool {
  booked = rows.filter(row => is_station_row(row))
  booked.size == @stations.size
    and every at, station in @stations { gives_station(booked[at], station) }
}

spec fn is_sight_of(rows: [List<Str>], keyword: Str, sight: Sight?) -> Bool {
  if sight is some(Sight { target, .. }) {
    any row in rows {
      row is [word, written] and word == keyword and written == target
    }
  } else {
    every row in rows { not (row is [word, _] and word == keyword) }
  }
}

spec fn FieldBook.sights(self, sight: Sight?, from: BookedPoint, azimuth: Angle) -> Bool {
  target = sight?.target else return false
  if @known.get(target) is some(point) {
    from.azimuth_to(point) == azimuth
  } else {
    units.read_angle(target) == azimuth
  }
}

proof fn sights_are_booked(rows: [List<Str>], book: FieldBook, keyword: Str, sight: Sight?) {
  require book.has_known_points_of(rows), is_sight_of(rows, keyword, sight)
  claim every from: BookedPoint {
    every azimuth: Angle {
      if book.sights(sight, from, azimuth) { booking.gives_sight(rows, keyword, from, azimuth) }
    }
  }
}

proof fn keeps_places<T: Exact, U: Exact>(items: [T], pick: fn(T) -> U?) {
  require every at in 0..items.size - 1 { pick(items[at]) is not none }
  claim items.filter_map(pick).size >= items.size - 1
  claim items.filter_map(pick).size == items.size or pick(items[items.size - 1]) is none
  claim every at, value in items.filter_map(pick) { identical(pick(items[at]), some(value)) }
}
