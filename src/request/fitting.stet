// Fits a field book's lines together into a traverse, and refuses them if they don't make one.
part of request

fn FieldBook.request(self) -> Request {
  claim if succeeds {
    Request { stations: names, work: Fieldwork { traverse, .. }, .. } = result
    names.size == @stations.size
      and (every at, name in names { name == @stations[at].name })
      and (every at, angle in traverse.angles {
        @stations[at + traverse.opening.first_turn()].angle == angle
      })
      and (every leg, shot in result.work.shots { @stations[leg].shot == shot })
      and @tolerance == traverse.tolerance
      and @scale == result.work.scale
  }

  claim if succeeds { booking.is_reduced(result.work) }

  claim if succeeds {
    Request { stations: names, booked_start, booked_end, work: Fieldwork { traverse, .. } } = result
    @known.get(names[0]) == booked_start
      and @known.get(names[names.size - 1]) == booked_end
      and traverse.start == booked_start.rounded()
      and traverse.end == booked_end.rounded()
      and (every at in 1..names.size - 1 { not @known.has(names[at]) })
      and has_one_place_for_each_name(names)
  }

  claim if succeeds {
    traverse = result.work.traverse
    opens = match traverse.opening {
      :bearing(azimuth) =>
        @stations[0].is_bearing and @stations[0].angle == azimuth and @backsight is none
      :backsight(azimuth) =>
        not @stations[0].is_bearing and @sights(@backsight, result.booked_start, azimuth)
    }

    opens and match traverse.foresight {
      some(azimuth) => @sights(@foresight, result.booked_end, azimuth)
      none => @foresight is none
    }
  }

  claim if succeeds { booking.has_check_on_first_angle(result.work.traverse) }
  claim if succeeds {
    last = @stations[@stations.size - 1]
    (every at in 1..@stations.size { not @stations[at].is_bearing })
      and last.shot is none
      and (last.angle is none) == (result.work.traverse.foresight is none)
  }

  // Each of these steps can refuse the request, and only the first fault is told. So their order
  // decides which refusal a client gets, and NOTES.md gives it.
  tolerance = @tolerance else fail problem(none, "the tolerance is missing")
  if @stations.size < 2 { fail problem(none, "a traverse needs at least two stations") }
  first = @stations[0]
  last = @stations[@stations.size - 1]
  booked_start = @known_point(first)
  booked_end = @known_point(last)
  @check_route()
  opening = @opening(first, booked_start)
  foresight = @closing_azimuth(last, booked_end)
  distances = @reduced_distances()
  if is_unchecked_loop(booked_start, booked_end, opening, foresight) {
    fail problem(last.line, "a loop needs a closing angle and a foresight")
  }

  // Only the last station can lack a measurement, so leaving those out moves none of the others.
  proof filter_map_keeps_indexes(@stations[opening.first_turn()..], station => station.angle)
  proof filter_map_keeps_indexes(@stations, station => station.shot)
  traverse = Traverse {
    start: booked_start.rounded(),
    end: booked_end.rounded(),
    opening,
    angles: @stations[opening.first_turn()..].filter_map(station => station.angle),
    distances,
    foresight,
    tolerance,
  }

  work = Fieldwork { traverse, shots: @stations.filter_map(station => station.shot), scale: @scale }
  Request { stations: @stations.map(station => station.name), booked_start, booked_end, work }
}

fn FieldBook.known_point(self, station: Station) -> BookedPoint {
  @known.get(station.name)
    else fail problem(station.line, "a traverse can't start or end at unknown {station.name}")
}

// Only the two ends are held still, so a known point between them would be moved, and a station
// that's visited twice would get two places.
fn FieldBook.check_route(self) {
  claim if succeeds {
    every at, station in @stations { (station.shot is none) == (at == @stations.size - 1) }
  }

  claim if succeeds {
    every at in 1..@stations.size - 1 {
      not @known.has(@stations[at].name)
        and every earlier in 1..at { @stations[earlier].name != @stations[at].name }
    }
  }

  claim if succeeds {
    every at in 1..@stations.size { not @stations[at].is_bearing }
  }

  var visited = Set<Text>()
  for index, station in @stations {
    invariant every at in 1..min(index, @stations.size - 1) {
      not @known.has(@stations[at].name)
        and visited.has(@stations[at].name)
        and every earlier in 1..at { @stations[earlier].name != @stations[at].name }
    }

    Station { line, name, .. } = station
    is_last = index == @stations.size - 1
    if is_last and station.shot is not none {
      fail problem(line, "the last station can't have a distance")
    }

    if not is_last and station.shot is none {
      fail problem(line, "{name} needs an angle and a distance")
    }

    if index == 0 { continue }
    if station.is_bearing { fail problem(line, "only the first leg can have a bearing") }
    if is_last { continue }
    if @known.has(name) {
      fail problem(line, "{name} is known, so end the traverse there")
    }

    if not visited.add(name) { fail problem(line, "{name} was already visited") }
  }
}

fn FieldBook.opening(self, first: Station, booked_start: BookedPoint) -> Opening {
  match (first.is_bearing, @backsight) {
    (true, none) => :bearing(first.angle else panic("a bearing line has an azimuth"))
    (true, some(sight)) => fail problem(sight.line, "a bearing takes the place of a backsight")
    (false, some(sight)) => :backsight(@azimuth(booked_start, sight))
    (false, none) => fail problem(first.line, "the first angle needs a backsight")
  }
}

fn FieldBook.closing_azimuth(self, last: Station, booked_end: BookedPoint) -> Angle? {
  match (last.angle, @foresight) {
    (none, none) => none
    (none, some(_)) => fail problem(last.line, "the foresight needs an angle here")
    (some(_), some(sight)) => @azimuth(booked_end, sight)
    (some(_), none) => fail problem(last.line, "the last angle needs a foresight")
  }
}

fn FieldBook.azimuth(self, from: BookedPoint, sight: Sight) -> Angle {
  if @known.get(sight.target) is some(target) {
    return from.azimuth_to(target)
      else fail problem(sight.line, "{sight.target} is where the instrument stands")
  }

  units.read_angle(sight.target)
    else fail problem(sight.line, "a sight is a known point or an azimuth")
}

// The scale can come after the legs, so they're reduced only once every line is read.
fn FieldBook.reduced_distances(self) -> List<Distance> {
  @stations[..@stations.size - 1].map(station => {
    shot = station.shot else panic("every station but the last has a distance")
    shot.reduced(@scale) else fail problem(station.line, "the reduced distance is over 999999.999")
  })
}

// A bad first angle turns a loop around its start, and only a closing angle can show that.
fn is_unchecked_loop(
  booked_start: BookedPoint,
  booked_end: BookedPoint,
  opening: Opening,
  foresight: Angle?,
) -> Bool {
  opening is :backsight(_) and foresight is none and booked_start.rounded() == booked_end.rounded()
}
