// Lengths and angles, and how they're written. They're counted in whole steps, so that sums of them
// are exact. A length counts thousandths of the surveyor's unit, and an angle tenths of a second.
// A length as it's booked counts ten-thousandths, and has "booked" in the name of its type.

pub const second = 10
pub const minute = 60 * second
pub const degree = 60 * minute
pub const half_turn = 180 * degree
pub const full_turn = 360 * degree
pub const max_distance = 999_999_999
pub const unit_scale = 100_000_000

// 0.001 as a booked length. Multiplying any other length by this gives it in booked steps.
pub const booked_thousandth = 10
pub const min_booked_distance = booked_thousandth
pub const max_booked_distance = max_distance * booked_thousandth

// Angles turn clockwise. An azimuth is the angle from north.
pub type Angle = Int where 0 <= it < full_turn
pub type Distance = Int where 1 <= it <= max_distance
pub type Coordinate = Int where -99_999_999_999 <= it <= 99_999_999_999
pub type BookedDistance = Int where min_booked_distance <= it <= max_booked_distance
pub type BookedCoordinate = Int where -999_999_999_990 <= it <= 999_999_999_990

// The angle from straight up, on either face of the instrument.
pub type Zenith = Int where 45 * degree <= it <= 135 * degree or 225 * degree <= it <= 315 * degree

// A grid's scale factor, in parts of `unit_scale`.
pub type Scale = Int where 99_000_000 <= it <= 101_000_000

type TenThousandths = Decimal(4)
type Thousandths = Decimal(3)
type Tenths = Decimal(1)
type Factor = Decimal(8)

// Decimal's reader would also take a slip of the finger such as "12e1" or "1.20000" for a number.
fn is_plain_number(word: Str, decimals: Int) -> Bool {
  word.trim_prefix("-").bytes.all(c => c.is_digit() or c == '.')
    and (word.cut('.').1 else "").size <= decimals
}

fn read_booked(word: Str) -> Int? {
  if is_plain_number(word, decimals: 4) { (try TenThousandths.read(word)).units } else { none }
}

pub fn read_distance(word: Str) -> BookedDistance? { BookedDistance.of(try read_booked(word)) }

pub fn read_coordinate(word: Str) -> BookedCoordinate? {
  BookedCoordinate.of(try read_booked(word))
}

// To the nearest step, with a half going away from zero.
pub fn rounded(booked: BookedCoordinate) -> Coordinate {
  claim (10 * result - booked).abs() <= 5
  claim if (10 * result - booked).abs() == 5 { (10 * result).abs() > booked.abs() }

  (booked + booked.sign() * booked_thousandth / 2) / booked_thousandth
}

// The step that a distance was booked to. A fourth decimal of 0 counts as none.
pub fn precision_of(booked: BookedDistance) -> Int {
  if booked % booked_thousandth == 0 { booked_thousandth } else { 1 }
}

// Reads a number of seconds, such as "7.5", as an angle.
pub fn read_seconds(word: Str) -> Angle? {
  if word.starts_with("-") or not is_plain_number(word, decimals: 1) { return none }
  Angle.of((try Tenths.read(word)).units)
}

// Reads degrees, minutes and seconds, as in "87-05-30" or "87-05-30.5". Minutes and seconds need
// both their digits, since one that's missing is more likely dropped than a zero.
pub fn read_angle(word: Str) -> Angle? {
  [degrees, minutes, seconds] = word.split('-').list()[..] else return none
  if minutes.size != 2 or seconds.cut('.').0.size != 2 { return none }
  tenths = try read_seconds(seconds.trim_prefix("0"))
  angle_of(try degrees.parse_digits(10), try minutes.parse_digits(10), tenths)
}

pub fn read_zenith(word: Str) -> Zenith? { Zenith.of(try read_angle(word)) }

pub fn read_scale(word: Str) -> Scale? {
  if is_plain_number(word, decimals: 8) { Scale.of((try Factor.read(word)).units) } else { none }
}

fn angle_of(degrees: Int, minutes: Int, tenths: Int) -> Angle? {
  if not (0 <= degrees < 360 and 0 <= minutes < 60 and 0 <= tenths < minute) { return none }
  degrees * degree + minutes * minute + tenths
}

// An angle's written digits as one number, so that 87-05-30.5 is 8705305.
pub fn angle_as_digits(angle: Angle) -> Int {
  angle / degree * 100_000 + angle % degree / minute * 1000 + angle % minute
}

pub fn angle_from_digits(number: Int) -> Angle? {
  angle_of(number / 100_000, number / 1000 % 100, number % 1000)
}

pub fn length_text(length: Int) -> Text { Thousandths.units(length).text() }

// A fourth decimal of 0 is left off, so that it makes no difference whether it was booked.
pub fn booked_text(length: Int) -> Text {
  if length % booked_thousandth == 0 { return length_text(length / booked_thousandth) }
  TenThousandths.units(length).text()
}

pub fn seconds_text(angle: Int) -> Text { Tenths.units(angle).text() }

pub fn angle_text(angle: Angle) -> Text {
  minutes = angle % degree / minute
  "{angle / degree}-{minutes.zero_pad(2)}-{seconds_text(angle % minute).pad_start(4, '0')}"
}

// The same direction, within one turn.
pub fn wrapped(angle: Int) -> Angle { angle.floor_mod(full_turn) }

// The same direction, reached the shorter way round.
pub fn shortest_turn(angle: Int) -> Int {
  claim -half_turn < result <= half_turn and (angle - result) % full_turn == 0

  turn = wrapped(angle)
  if turn > half_turn { turn - full_turn } else { turn }
}

pub fn to_radians(angle: Int) -> F64 { (F64(angle) / F64(degree)).to_radians() }

pub fn from_radians(radians: F64) -> Int { nearest(radians.to_degrees() * F64(degree)) }

pub fn nearest(value: F64) -> Int {
  value.round().to_int() else panic("a traverse's lengths and angles are far inside an Int")
}

// A value that's copied from a reply into a request is read as the very number that was written.
// That covers a length in thousandths too, since `booked_text` writes one just as `length_text`
// does.
pub proof fn booked_distances_read_back(distance: BookedDistance) {
  claim read_distance(booked_text(distance)) == distance

  thousandths_read_back(distance / 10)
}

pub proof fn booked_coordinates_read_back(coordinate: BookedCoordinate) {
  claim read_coordinate(booked_text(coordinate)) == coordinate

  thousandths_read_back(coordinate / 10)
}

proof fn thousandths_read_back(length: Int) {
  require length.abs() <= 99_999_999_999
  claim read_booked(length_text(length)) == 10 * length

  text = length_text(length)
  prove is_plain_number(text, 4)
  prove Thousandths.read(text)?.units == length
}

pub proof fn zeniths_read_back(zenith: Zenith) {
  claim read_zenith(angle_text(zenith)) == zenith

  angles_read_back(zenith)
}

pub proof fn seconds_read_back(angle: Angle) { claim read_seconds(seconds_text(angle)) == angle }

pub proof fn angles_read_back(angle: Angle) {
  claim read_angle(angle_text(angle)) == angle

  degrees = signed_decimal(angle / degree)
  minutes = zero_padded(angle % degree / minute, 2)
  seconds = seconds_text(angle % minute).pad_start(4, '0')
  prove not degrees.has('-') and degrees.parse_digits(10) == angle / degree by {
    decimal_back(angle / degree)
  }

  prove not minutes.has('-')
    and minutes.size == 2
    and minutes.parse_digits(10) == angle % degree / minute
  prove not seconds.has('-') and seconds.cut('.').0.size == 2
  prove seconds.trim_prefix("0") == seconds_text(angle % minute)
  seconds_read_back(angle % minute)
  prove angle_text(angle) == degrees + ['-'] + (minutes + ['-'] + seconds)
  cut_join(degrees, '-', minutes + ['-'] + seconds)
  cut_join(minutes, '-', seconds)
  parts_three(angle_text(angle), '-')
  prove angle_text(angle).parts('-') == [degrees, minutes, seconds]
}
