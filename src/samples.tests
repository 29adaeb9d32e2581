// Requests that several modules' tests share.
import ./reduction { Fieldwork }
import ./request
import ./traverse { Traverse }

// A loop of interior angles, as textbooks work it, whose first leg's azimuth is given.
pub const textbook_loop = """
  traverse loop
  tolerance 10 1:10000
  known A 10000 5000
  bearing A 126-55-17 647.25
  station B 231-23-43 203.03
  station C 17-12-59 720.35
  station D 89-03-28 610.24
  station E 101-34-24 285.13
  station A 100-45-37
  foresight 126-55-17
  """

// The loop in README.md, which opens and closes on a sight of a mast.
pub const example_loop: Str = embed "../examples/loop.txt"

// A faultless traverse between two known points, which runs east, north and east.
pub const link = """
  traverse link
  tolerance 20 1:10000
  known MAST 1000 3000
  known A 1000 2000
  known Z 1400 2200
  backsight MAST
  station A 90-00-00 100
  station B 90-00-00 200
  station C 270-00-00 300
  station Z 90-00-00
  foresight 0-00-00
  """

// One faultless leg north.
pub const lone_leg = """
  traverse t
  tolerance 20 1:10000
  known A 0 0
  known B 0 100
  bearing A 0-00-00 100
  station B
  """

// A straight route north, whose distances are exact and whose angles are each 9 seconds too large.
pub const drift = """
  traverse t
  tolerance 30 1:20000
  known A 0 0
  known E 0 400
  backsight 180-00-00
  station A 180-00-09 100
  station B 180-00-09 100
  station C 180-00-09 100
  station D 180-00-09 100
  station E 180-00-09
  foresight 0-00-00
  """

// Two legs on a grid, whose distances were measured on the ground.
pub const on_grid = """
  traverse t
  tolerance 20 1:10000
  scale 0.9996
  known A 0 0
  known C 399.840 299.880
  bearing A 90-00-00 400
  station B 90-00-00 300
  station C
  """

// One leg, with both a zenith and a scale.
pub const uphill = """
  traverse t
  tolerance 20 1:10000
  scale 0.9996
  known A 0 0
  known B 98.441 0
  bearing A 90-00-00 100 80-00-00
  station B
  """

// The loop in README.md, with two of its legs read along the slope.
pub fn hilly_loop() -> Text {
  changed(changed(example_loop, "121.906", "122.110 86-41-20"), "173.155", "174.536 97-12-40")
}

// The loop in README.md, with these lines for its last station and its foresight.
pub fn example_loop_ending(lines: Str) -> Text {
  changed(example_loop, "station A 203-53-44\nforesight MAST", lines)
}

// The loop in README.md, as a data collector writes it.
pub fn collected_loop() -> Text {
  var text = changed(example_loop, "1000.000 2500.000", "1000.0001 2500.0004")
  for (short, long) in [
    ("148.377", "148.3774"),
    ("121.906", "121.9055"),
    ("173.155", "173.1549"),
    ("129.352", "129.3516"),
  ] {
    text = changed(text, short, long)
  }

  text
}

// One leg, booked with four decimals, that has a zenith and a scale.
pub fn collected_leg(distance: Str) -> Text {
  changed(changed(uphill, "98.441", "98.4420"), "100 80", "{distance} 80")
}

// A straight route from A, at 0 0, through these stations to Z, which is known to be `end` north of
// it. It opens with a bearing on line 5, has no foresight, and books every leg as `shot`.
pub fn route_north(through: [Text], shot: Str, end: Str, ratio: Int = 10_000) -> Text {
  top = "traverse t\ntolerance 20 1:{ratio}\nknown A 0 0\nknown Z 0 {end}\n"
  middle = through.map(name => "station {name} 180-00-00 {shot}\n").join("")
  "{top}bearing A 0-00-00 {shot}\n{middle}station Z"
}

pub fn numbered_stations(count: Size) -> List<Text> { List.filled_by(count, at => "S{at}") }

// Returns the text with one part of it changed.
pub fn changed(text: Str, part: Str, replacement: Str) -> Text {
  if text.count(part) != 1 { panic("the sample should have {part} exactly once") }
  text.replace(part, replacement)
}

pub fn without_foresight(text: Str) -> Text {
  changed(text, "station Z 90-00-00\nforesight 0-00-00", "station Z")
}

pub fn work_of(text: Str) -> Fieldwork { request.read(text).work }

pub fn traverse_of(text: Str) -> Traverse { work_of(text).traverse }
