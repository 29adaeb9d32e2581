// Reads the text of a request. README.md gives its format. Each line is first read by itself into a
// field book, and then the book's lines are fitted together into a traverse.
part request/lines, request/fitting, request/lemmas

import ./booking {
  gives_point, gives_scale, gives_tolerance, has_one_place_for_each_name, is_station_row,
}
import ./reduction { Fieldwork, Shot }
import ./traverse { AngleTolerance, BookedPoint, Opening, Ratio, Tolerance, Traverse, max_legs }
import ./units { Angle, BookedCoordinate, BookedDistance, Distance, Scale, Zenith }

// The known ends are here as they were booked. The traverse's own `start` and `end` are rounded.
pub data Request {
  stations: List<Text>,
  booked_start: BookedPoint,
  booked_end: BookedPoint,
  work: Fieldwork,
} where stations.size == work.shots.size + 1

// Why a request can't be read. Its line is none if the trouble is that a line is missing.
pub data Problem { line: Int?, reason: Text }

// A `station` or `bearing` line.
type Station { line: Int, name: Text, angle: Angle?, shot: Shot?, is_bearing: Bool }
  where shot is none or angle is not none

// A `backsight` or `foresight` line, whose target is a known point's name or an azimuth.
type Sight { line: Int, target: Text }

// The lines of a request, each sound by itself, before they're fitted together.
type FieldBook {
  tolerance: Tolerance? = none,
  scale: Scale? = none,
  known: Map<Text, BookedPoint> = Map(),
  backsight: Sight? = none,
  foresight: Sight? = none,
  stations: List<Station> = [],
}

fn problem(line: Int?, take reason: Text) -> Problem { Problem { line, reason } }

// The words of a line, up to its comment.
fn words_of(line: Str) -> List<Str> { line.cut('#').0.words().list() }

// The heading is the first line that has any words.
fn find_heading(lines: [Str]) -> Int? { lines.find_where(line => not words_of(line).is_empty()) }

// Returns the id that the client gave its request, or none if the text isn't a request.
pub fn read_id(text: Str) -> Text? {
  lines = text.lines()
  ["traverse", id] = words_of(lines[try find_heading(lines)])[..] else return none
  if is_name(id) { id } else { none }
}

// The words of each line. The heading is `read_id`'s, so its row is left empty.
pub fn rows_of(text: Str) -> List<List<Str>> {
  lines = text.lines()
  var rows = lines.map(line => words_of(line))
  if find_heading(lines) is some(heading) { rows[heading].clear() }
  rows
}

pub fn read(text: Str) -> Request fails Problem {
  claim if succeeds { booking.has_known_ends_only(rows_of(text), result) }
  claim if succeeds { has_one_place_for_each_name(result.stations) }
  claim if succeeds { booking.is_as_booked(rows_of(text), result) }
  claim if succeeds { booking.has_sights_as_booked(rows_of(text), result) }
  claim if succeeds { booking.has_check_on_first_angle(result.work.traverse) }
  claim if succeeds { booking.has_whole_route(rows_of(text), result.work.traverse) }
  claim if succeeds {
    booking.has_no_spare_rows(rows_of(text), result.work.traverse)
  }

  claim if succeeds {
    booking.has_scale_as_booked(rows_of(text), result.work.scale)
  }

  claim if succeeds { booking.is_reduced(result.work) }

  rows = rows_of(text)
  var book = FieldBook {}
  for index, words in rows {
    invariant book.has_known_points_of(rows[..index])
    invariant book.has_tolerance_of(rows[..index])
    invariant booking.has_scale_as_booked(rows[..index], book.scale)
    invariant book.has_stations_of(rows[..index])
    invariant booking.count_of(rows[..index], "tolerance") == count_given(book.tolerance)
    invariant booking.count_of(rows[..index], "backsight") == count_given(book.backsight)
    invariant booking.count_of(rows[..index], "foresight") == count_given(book.foresight)

    // Each sight comes from a row, and is missing only if no row gives one.
    invariant is_sight_of(rows[..index], "backsight", book.backsight)
      and is_sight_of(rows[..index], "foresight", book.foresight)

    book.add_line(index + 1, words)
  }

  proof sights_are_booked(rows, book, "backsight", book.backsight)
  proof sights_are_booked(rows, book, "foresight", book.foresight)
  book.request()
}
