import random
import ./samples {
  changed, link, numbered_stations, route_north, textbook_loop, traverse_of, uphill,
  without_foresight,
}
import ./traverse { Point, is_nearest_azimuth }
import ./units { degree, second }

fn refusal_of(text: Str) -> Text {
  _ = read(text) catch e { return "{e.line else 0}: {e.reason}" }
  "read"
}

test "a traverse between known points is read" {
  expect read(link).stations == ["A", "B", "C", "Z"]
  expect read(link).work.traverse == Traverse {
    start: Point { east: 1_000_000, north: 2_000_000 },
    end: Point { east: 1_400_000, north: 2_200_000 },
    opening: :backsight(0),
    angles: [90 * degree, 90 * degree, 270 * degree, 90 * degree],
    distances: [100_000, 200_000, 300_000],
    foresight: 0,
    tolerance: Tolerance { angle: 20 * second, ratio: 10_000 },
  }
}

test "a bearing isn't a measured angle" {
  traverse = traverse_of(textbook_loop)
  expect traverse.opening is :bearing(azimuth) and units.angle_text(azimuth) == "126-55-17.0"
  expect traverse.angles.size == 5 and traverse.start == traverse.end
}

test "the closing angle can be left out" {
  traverse = traverse_of(without_foresight(link))
  expect traverse.angles.size == 3 and traverse.foresight is none
}

test "a foresight is needed only after a backsight, and only if the ends are in the same place" {
  (end, is_loop) = each(("1000 2000", true), ("1000.001 2000", false), ("1000 1999.999", false))
  sighted = changed(link, "1400 2200", end)
  given = changed(sighted, "backsight MAST\nstation A", "bearing A")
  for text in [sighted, given, without_foresight(given)] { expect refusal_of(text) == "read" }
  expect refusal_of(without_foresight(sighted))
    == if is_loop { "10: a loop needs a closing angle and a foresight" } else { "read" }
}

test "a loop with no foresight is refused for any other fault first" {
  (part, replacement, expected) = each(
    ("tolerance 20 1:10000", "", "0: the tolerance is missing"),
    ("backsight MAST", "", "7: the first angle needs a backsight"),
    ("backsight MAST", "backsight Z", "6: Z is where the instrument stands"),
    ("station C", "station B", "9: B was already visited"),
    ("station Z", "station Z 90-00-00", "10: the last angle needs a foresight"),
    ("station Z", "station Z\nforesight MAST", "10: the foresight needs an angle here"),
    ("-00 200", "-00 999999\nscale 1.01", "8: the reduced distance is over 999999.999"),
    ("station Z", "station Z\nforesight", "11: the keyword is unknown"),
  )
  unchecked = without_foresight(changed(link, "1400 2200", "1000 2000"))
  expect refusal_of(changed(unchecked, part, replacement)).starts_with(expected)
}

// Each fault is added to those before it.
test "a request with several faults is refused for the one that's checked first" {
  var text = without_foresight(link)
  for (part, replacement, expected) in [
    ("1400 2200", "1000 2000", "10: a loop needs a closing angle"),
    ("-00 200", "-00 999999\nscale 1.01", "8: the reduced distance is over"),
    ("station Z", "station Z\nforesight MAST", "11: the foresight needs an angle here"),
    ("backsight MAST", "backsight B", "6: a sight is a known point or an azimuth"),
    ("station C", "station B", "10: B was already visited"),
    ("known Z", "known Y", "11: a traverse can't start or end at unknown Z"),
    ("known A", "known X", "7: a traverse can't start or end at unknown A"),
    ("tolerance 20 1:10000", "", "0: the tolerance is missing"),
    ("270-00-00", "270-61-00", "10: an angle is"),
  ] {
    text = changed(text, part, replacement)
    expect refusal_of(text).starts_with(expected)
  }
}

test "a sight on a known point is its azimuth from the station" {
  (place, degrees) = each(("1001 2001", 45), ("1001 1999", 135), ("1000 0", 180), ("-5 2000", 270))
  expect traverse_of(changed(link, "1000 3000", place)).opening == :backsight(degrees * degree)
  ahead = changed(link, "foresight 0-00-00", "foresight Y\nknown Y 1300 2300")
  expect traverse_of(ahead).foresight == 315 * degree
}

fn near(edit rng: random.Rng, point: BookedPoint, reach: Int) -> BookedPoint {
  BookedPoint {
    east: point.east + rng.between(-reach, reach),
    north: point.north + rng.between(-reach, reach),
  }
}

test "a sight of any length points at its target as given, unless the two round alike" (seed: u32) {
  var rng = random.new(seed)
  reach = Int(10).pow(each(1..=11))
  for _ in 0..20 {
    origin = BookedPoint { east: 0, north: 0 }
    (start, end) = (near(edit rng, origin, 1000 * 10_000), near(edit rng, origin, reach))
    (behind, ahead) = (near(edit rng, start, reach), near(edit rng, end, reach))
    known = [("A", start), ("Z", end), ("M", behind), ("F", ahead)].map(
      ((name, at)) => "known {name} {units.booked_text(at.east)} {units.booked_text(at.north)}\n"
    )
    text = "traverse t\nbacksight M\nforesight F\ntolerance 20 1:10000\n{known.join("")}"
      + "station A 90-00-00 100\nstation Z 90-00-00"

    if start.rounded() == behind.rounded() {
      expect refusal_of(text) == "2: M is where the instrument stands"
    } else if end.rounded() == ahead.rounded() {
      expect refusal_of(text) == "3: F is where the instrument stands"
    } else {
      Traverse { opening, foresight, .. } = traverse_of(text)
      expect opening is :backsight(azimuth)
        and is_nearest_azimuth(azimuth, behind.east - start.east, behind.north - start.north)
      expect foresight is some(azimuth)
        and is_nearest_azimuth(azimuth, ahead.east - end.east, ahead.north - end.north)
    }
  }
}

test "comments, blank lines, tabs and CR LF change nothing" {
  expect read(link.replace(" ", " \t").replace("\n", " # café\r\n\r\n")) == read(link)
}

test "a refusal says where and why" {
  (part, replacement, expected) = each(
    ("tolerance 20 1:10000", "", "0: the tolerance is missing"),
    ("20 1:10000", "0 1:10000", "2: a tolerance is"),
    ("1:10000", "1:0", "2: a tolerance is"),
    ("1:10000", "10000", "2: a tolerance is"),
    ("1:10000", "1:10000\ntolerance 90 1:10", "3: there's already a tolerance"),
    ("known MAST", "known A", "4: A is already known"),
    ("1400 2200", "1400 100000000", "5: a coordinate is"),
    ("known A", "known Q", "7: a traverse can't start or end at unknown A"),
    ("known Z", "known Q", "10: a traverse can't start or end at unknown Z"),
    ("backsight MAST", "", "7: the first angle needs a backsight"),
    ("backsight MAST", "backsight A", "6: A is where the instrument stands"),
    ("backsight MAST", "backsight B", "6: a sight is a known point or an azimuth"),
    ("backsight MAST", "backsight MAST\nbacksight Z", "7: there's already a backsight"),
    ("station A", "bearing A", "6: a bearing takes the place of a backsight"),
    ("station B", "bearing B", "8: only the first leg can have a bearing"),
    ("station B", "statoin B", "8: the keyword is unknown"),
    ("station B", "station B B", "8: the keyword is unknown"),
    ("station B", "station é", "8: a name has"),
    ("station B", "station MAST", "8: MAST is known, so end the traverse there"),
    ("station C", "station B", "9: B was already visited"),
    ("270-00-00 300", "270-61-00 300", "9: an angle is"),
    ("270-00-00 300", "270-00-00 0", "9: a distance is"),
    ("270-00-00 300", "270-61-00 300 90-00-00", "9: an angle is"),
    ("270-00-00 300", "270-00-00 0 90-00-00", "9: a distance is"),
    ("270-00-00 300", "270-00-00", "9: C needs an angle and a distance"),
    ("Z 90-00-00", "Z 90-00-00 5", "10: the last station can't have a distance"),
    ("Z 90-00-00", "Z 90-00-00 5 90-00-00", "10: the last station can't have a distance"),
    ("Z 90-00-00", "Z", "10: the foresight needs an angle here"),
    ("foresight 0-00-00", "", "10: the last angle needs a foresight"),
    ("foresight 0-00-00", "foresight A\nforesight A", "12: there's already a foresight"),
  )
  expect refusal_of(changed(link, part, replacement)).starts_with(expected)
}

test "lines in any order and number are read or refused, without a panic" (picks: List<u8>) {
  lines = "{link}\n{textbook_loop}\n{uphill}\nstation Z".lines()
  _ = refusal_of(picks.map(pick => lines[pick % lines.size]).join("\n"))
}

// Its stations start on line 6, and K is known but isn't on it.
fn route_through(names: [Text]) -> Text {
  route_north(names, shot: "1", end: "{names.size + 1}") + "\nknown K 5 5"
}

fn loop_of(legs: Int) -> Text {
  changed(route_through(numbered_stations(legs - 1)), "station Z", "station A")
}

test "a traverse has from one leg to the most that's allowed" {
  expect refusal_of(changed(loop_of(legs: 1), "station A", ""))
    == "0: a traverse needs at least two stations"
  expect read(loop_of(legs: 1)).stations.size == 2
  expect read(loop_of(max_legs)).stations.size == max_legs + 1
  expect refusal_of(loop_of(max_legs + 1)) == "306: a traverse has at most 300 legs"
}

test "a known point or a repeated name is refused wherever it comes in the route" {
  names = numbered_stations(each(1..12))
  expect read(route_through(names)).stations == ["A"] + names + ["Z"]
  for at in 0..names.size {
    for name in ["A", "K", "Z"] + names[..at] {
      var route = copy names
      route[at] = name
      why = if names.has(name) {
        "was already visited"
      } else {
        "is known, so end the traverse there"
      }

      expect refusal_of(route_through(route)) == "{at + 6}: {name} {why}"
    }
  }
}

test "a line of the wrong form is refused wherever it comes in the route" {
  names = numbered_stations(each(1..12))
  route = route_through(names)
  for at, name in names {
    for (line, why) in [
      ("bearing {name} 180-00-00 1", "only the first leg can have a bearing"),
      ("bearing {name} 180-00-00", "the keyword is unknown, or has the wrong number of values"),
      ("station {name} 180-00-00 1 1", "a zenith is 45 to 135 or 225 to 315 degrees"),
      (
        "station {name} 180-00-00 1 90-00-00 1",
        "the keyword is unknown, or has the wrong number of values",
      ),
      ("station {name} 180-00-00", "{name} needs an angle and a distance"),
      ("station {name}", "{name} needs an angle and a distance"),
    ] {
      expect refusal_of(changed(route, "station {name} 180-00-00 1", line)) == "{at + 6}: {why}"
    }
  }

  expect refusal_of(changed(route, "station Z", "bearing Z 0-00-00 1"))
    == "{names.size + 6}: the last station can't have a distance"
}

test "a line that's unknown, or has a word too many, is refused wherever it comes" {
  text = each(link, uphill)
  lines = text.lines()
  for at in 1..lines.size {
    // A station's line has room for five words, with its zenith.
    spare = if lines[at].starts_with("station") { 6 - lines[at].words().count() } else { 1 }
    for line in [
      "x{lines[at]}",
      lines[at] + " 1".repeat(spare),
      lines[at] + " 1".repeat(spare + 1),
    ] {
      expect refusal_of(changed(text, lines[at], line))
        == "{at + 1}: the keyword is unknown, or has the wrong number of values"
    }
  }
}
