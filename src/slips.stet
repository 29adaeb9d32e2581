// The usual ways to misread or misbook a measurement, and what it might have been before each.
import ./units { Angle, BookedDistance, Zenith }

// `rarity` multiplies a suspect's cost. The fewer values that a slip could have come from, the less
// likely it is that one of them fits by chance. The numbers were tuned on simulated surveys.
pub table Slip   | word: Str        | rarity: F64 {
  wrong_way      | "wrong-way"      | 1.0
  swapped_digits | "swapped-digits" | 1.0
  wrong_digit    | "wrong-digit"    | 2.0
  unexplained    | "unexplained"    | 12.0
}

// Leading zeros count, so that 012.345 can be a slip for 102.345 or 112.345.
const distance_digits = 10
const angle_digits = 8

// Whether this slip, made in booking the distance `actual`, could give `booked`.
pub spec fn Slip.explains_distance(self, actual: BookedDistance, booked: BookedDistance) -> Bool {
  @explains_digits(actual, booked)
}

pub spec fn Slip.explains_angle(self, actual: Angle, booked: Angle) -> Bool {
  if self is :wrong_way { return (actual + booked) % units.full_turn == 0 }
  @explains_digits(written_digits(actual), written_digits(booked))
}

// Some zenith would explain nearly any miss along its leg, so only a slip in its digits counts.
pub spec fn Slip.explains_zenith(self, actual: Zenith, booked: Zenith) -> Bool {
  self is :swapped_digits | :wrong_digit and @explains_angle(actual, booked)
}

// The digits of D-MM-SS.S, as one number.
spec fn written_digits(tenths: Int) -> Int {
  (tenths / 36_000 * 100 + tenths / 600 % 60) * 1000 + tenths % 600
}

spec fn Slip.explains_digits(self, actual: Int, booked: Int) -> Bool {
  match self {
    :swapped_digits => actual != booked
      and any place in 0..9 { is_swapped_at(actual, booked, place) }
    :wrong_digit => actual != booked
      and any place in 0..10 { is_same_but_at(actual, booked, place) }
    :wrong_way => false
    :unexplained => true
  }
}

spec fn is_same_but_at(a: Int, b: Int, place: Int) -> Bool {
  opaque

  unit = pow10(place)
  a % unit == b % unit and a / unit / 10 == b / unit / 10
}

spec fn is_swapped_at(a: Int, b: Int, place: Int) -> Bool {
  opaque

  unit = pow10(place)
  a % unit == b % unit
    and a / unit % 10 == b / unit / 10 % 10
    and a / unit / 10 % 10 == b / unit % 10
    and a / unit / 100 == b / unit / 100
}

// A fourth decimal that's 0 may never have been written, so no slip is looked for in it.
pub fn Slip.true_distances(self, booked: BookedDistance) -> List<BookedDistance> {
  claim every actual in result { @explains_distance(actual, booked) }
  claim if booked % 10 == 0 {
    every actual in result { actual % 10 == 0 }
  }

  step = units.precision_of(booked)
  @true_numbers(booked, distance_digits)
    .filter(number => number % step == 0)
    .filter_map(number => BookedDistance.of(number))
}

pub fn Slip.true_angles(self, booked: Angle) -> List<Angle> {
  claim every actual in result { @explains_angle(actual, booked) }

  if self is :wrong_way { return [units.wrapped(-booked)] }
  @true_numbers(units.angle_as_digits(booked), angle_digits)
    .filter_map(number => units.angle_from_digits(number))
}

// A zenith that's read the wrong way is only the other face's, which reduces its leg alike.
pub fn Slip.true_zeniths(self, booked: Zenith) -> List<Zenith> {
  claim every actual in result { @explains_zenith(actual, booked) }

  if self is :wrong_way | :unexplained { return [] }
  @true_angles(booked).filter_map(angle => Zenith.of(angle))
}

fn Slip.true_numbers(self, booked: Int, digits: Int) -> List<Int> {
  require booked >= 0, 1 <= digits <= 10
  claim every number in result { number >= 0 and @explains_digits(number, booked) }

  numbers = match self {
    :swapped_digits => List.filled_by(digits - 1, place => swapped(booked, place))
    :wrong_digit => List.filled_by(digits * 10, n => with_digit(booked, n / 10, n % 10))
    :wrong_way | :unexplained => List<Int>()
  }

  numbers.filter(number => number != booked)
}

// Place 0 is the last digit.
fn digit_at(number: Int, place: Int) -> Int { number / Int(10).pow(place) % 10 }

fn with_digit(number: Int, place: Int, digit: Int) -> Int {
  require number >= 0, 0 <= place < 10, 0 <= digit <= 9
  claim result >= 0 and is_same_but_at(result, number, place) by { cases place }

  number + (digit - digit_at(number, place)) * Int(10).pow(place)
}

// Swaps a digit with the one before it.
fn swapped(number: Int, place: Int) -> Int {
  require number >= 0, 0 <= place < 9
  claim result >= 0 and is_swapped_at(result, number, place)

  halfway = with_digit(number, place, digit_at(number, place + 1))
  with_digit(halfway, place + 1, digit_at(number, place))
}
