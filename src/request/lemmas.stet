// What a field book holds once it has read some rows, for the proof of `read`. Nothing here runs.
part of request

spec fn gives_station(row: [Str], station: Station) -> Bool {
  station.is_bearing == (row.get(0) == "bearing")
    and row.get(1) == station.name
    and station.angle == booking.angle_of(row)
    and if station.shot is some(shot) {
      booking.gives_shot(row, shot)
    } else {
      row.size == 2 + count_given(station.angle)
    }
}

spec fn count_given<T: Exact>(value: T?) -> Int {
  if value is none { 0 } else { 1 }
}

spec fn count_in(row: [Str], keyword: Str) -> Int {
  if row.get(0) == keyword { 1 } else { 0 }
}

spec fn FieldBook.has_known_points_of(self, rows: [List<Str>]) -> Bool {
  (every name, point in @known {
    any row in rows { gives_point(row, name, point) }
  })
    and every row in rows {
      if row is ["known", name, _, _] {
        @known.get(name) is some(point) and gives_point(row, name, point)
      }
    }
}

spec fn FieldBook.has_tolerance_of(self, rows: [List<Str>]) -> Bool {
  if @tolerance is some(tolerance) {
    any row in rows { gives_tolerance(row, tolerance) }
  } else {
    true
  }
}

spec fn FieldBook.has_stations_of(self, rows: [List<Str>]) -> Bool {
  booked = rows.filter(row => is_station_row(row))
  booked.size == @stations.size
    and every at, station in @stations { gives_station(booked[at], station) }
}

spec fn is_sight_of(rows: [List<Str>], keyword: Str, sight: Sight?) -> Bool {
  if sight is some(Sight { target, .. }) {
    any row in rows {
      row is [word, written] and word == keyword and written == target
    }
  } else {
    every row in rows { not (row is [word, _] and word == keyword) }
  }
}

spec fn FieldBook.sights(self, sight: Sight?, from: BookedPoint, azimuth: Angle) -> Bool {
  target = sight?.target else return false
  if @known.get(target) is some(point) {
    from.azimuth_to(point) == azimuth
  } else {
    units.read_angle(target) == azimuth
  }
}

proof fn sights_are_booked(rows: [List<Str>], book: FieldBook, keyword: Str, sight: Sight?) {
  require book.has_known_points_of(rows), is_sight_of(rows, keyword, sight)
  claim every from: BookedPoint {
    every azimuth: Angle {
      if book.sights(sight, from, azimuth) { booking.gives_sight(rows, keyword, from, azimuth) }
    }
  }
}

// If only the last item can be left out, each value has the index of the item that it came from.
proof fn filter_map_keeps_indexes<T: Exact, U: Exact>(items: [T], pick: fn(T) -> U?) {
  require every at in 0..items.size - 1 { pick(items[at]) is not none }
  claim items.filter_map(pick).size >= items.size - 1
  claim items.filter_map(pick).size == items.size or pick(items[items.size - 1]) is none
  claim every at, value in items.filter_map(pick) { identical(pick(items[at]), some(value)) }
}
