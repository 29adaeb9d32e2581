// Reads one line into a field book, and refuses it if it's unsound by itself or repeats another.
part of request

const max_name_size = 20

fn is_name(word: Str) -> Bool {
  1 <= word.size <= max_name_size
    and word.bytes.all(c => c.is_letter() or c.is_digit() or c is '-' | '_' | '.')
}

fn name_in(line: Int, word: Str) -> Text {
  if is_name(word) { return word }
  fail problem(line, "a name has up to {max_name_size} of A-Z a-z 0-9 - _ .")
}

fn angle_in(line: Int, word: Str) -> Angle {
  units.read_angle(word) else fail problem(line, "an angle is 0-00-00 to 359-59-59.9")
}

fn distance_in(line: Int, word: Str) -> BookedDistance {
  units.read_distance(word)
    else fail problem(line, "a distance is 0.001 to 999999.999, with up to four decimals")
}

fn zenith_in(line: Int, word: Str) -> Zenith {
  units.read_zenith(word) else fail problem(line, "a zenith is 45 to 135 or 225 to 315 degrees")
}

// If neither word is in its place, the line just has one too many, as when a name has a space.
fn is_meant_as_shot(distance: Str, zenith: Str) -> Bool {
  units.read_distance(distance) is not none or units.read_angle(zenith) is not none
}

// A station's words may end with a distance, or with a distance and a zenith.
fn shot_in(line: Int, words: [Str]) -> Shot? {
  Shot {
    distance: distance_in(line, try words.get(3)),
    zenith: if words.get(4) is some(word) { zenith_in(line, word) } else { none },
  }
}

fn coordinate_in(line: Int, word: Str) -> BookedCoordinate {
  units.read_coordinate(word) else fail problem(
    line,
    "a coordinate is -99999999.999 to 99999999.999, with up to four decimals",
  )
}

fn read_tolerance(seconds: Str, ratio: Str) -> Tolerance? {
  Tolerance {
    angle: try AngleTolerance.of(try units.read_seconds(seconds)),
    ratio: try Ratio.of(try (try ratio.strip_prefix("1:")).parse_digits(10)),
  }
}

fn FieldBook.add_line(edit self, line: Int, words: [Str]) {
  claim if succeeds {
    if words is ["known", name, _, _] {
      not (old @known).has(name)
        and @known.get(name) is some(point)
        and gives_point(words, name, point)
        and every other: Text {
          other == name or @known.get(other) == (old @known).get(other)
        }
    } else {
      identical(@known, old @known)
    }
  }

  claim if succeeds {
    @tolerance == old @tolerance
      or @tolerance is some(tolerance) and gives_tolerance(words, tolerance)
  }

  claim if succeeds {
    if words.get(0) == "scale" {
      old @scale is none and @scale is some(scale) and gives_scale(words, scale)
    } else {
      @scale == old @scale
    }
  }

  claim if succeeds {
    if is_station_row(words) {
      @stations.last() is some(station)
        and @stations == old @stations + [station]
        and gives_station(words, station)
    } else {
      @stations == old @stations
    }
  }

  claim if succeeds {
    @backsight
      == (if words is ["backsight", target] { Sight { line, target } } else { old @backsight })
  }

  claim if succeeds {
    @foresight
      == (if words is ["foresight", target] { Sight { line, target } } else { old @foresight })
  }

  claim if succeeds {
    count_given(@tolerance) == count_given(old @tolerance) + count_in(words, "tolerance")
      and count_given(@backsight) == count_given(old @backsight) + count_in(words, "backsight")
      and count_given(@foresight) == count_given(old @foresight) + count_in(words, "foresight")
  }

  match words {
    [] => {}
    ["tolerance", seconds, ratio] => {
      if @tolerance is not none { fail problem(line, "there's already a tolerance") }
      @tolerance = read_tolerance(seconds, ratio)
        else fail problem(line, "a tolerance is 0.1 to 3600 seconds, and then 1:1 to 1:1000000")
    }
    ["scale", factor] => {
      if @scale is not none { fail problem(line, "there's already a scale") }
      @scale = units.read_scale(factor)
        else fail problem(line, "a scale is 0.99 to 1.01, with up to eight decimals")
    }
    ["known", word, east, north] => {
      name = name_in(line, word)
      if @known.has(name) { fail problem(line, "{name} is already known") }
      @known[name] = BookedPoint {
        east: coordinate_in(line, east),
        north: coordinate_in(line, north),
      }
    }
    ["backsight", target] => {
      if @backsight is not none { fail problem(line, "there's already a backsight") }
      @backsight = Sight { line, target }
    }
    ["foresight", target] => {
      if @foresight is not none { fail problem(line, "there's already a foresight") }
      @foresight = Sight { line, target }
    }
    ["station", _] | ["station", _, _] | ["station", _, _, _] | ["bearing", _, _, _] =>
      @add_station(line, words)
    ["station" | "bearing", _, _, distance, zenith] if is_meant_as_shot(distance, zenith) =>
      @add_station(line, words)
    else => fail problem(line, "the keyword is unknown, or has the wrong number of values")
  }
}

fn FieldBook.add_station(edit self, line: Int, words: [Str]) {
  if @stations.size > max_legs { fail problem(line, "a traverse has at most {max_legs} legs") }
  @stations.push(Station {
    line,
    name: name_in(line, words[1]),
    angle: if words.get(2) is some(word) { angle_in(line, word) } else { none },
    shot: shot_in(line, words),
    is_bearing: words[0] == "bearing",
  })
}
