// The usual ways to misread or misbook a measurement, and what it might have been before each.
import ./units { Angle, Distance }

// `rarity` multiplies a suspect's cost. The fewer values that a slip could have come from, the less
// likely it is that one of them fits by chance. The numbers were tuned on simulated surveys.
pub table Slip   | word: Str        | rarity: F64 {
  wrong_way      | "wrong-way"      | 1.0
  swapped_digits | "swapped-digits" | 1.0
  wrong_digit    | "wrong-digit"    | 2.0
  unexplained    | "unexplained"    | 12.0
}

// Leading zeros count, so that 012.345 can be a slip for 102.345 or 112.345.
const distance_digits = 9
const angle_digits = 8

pub fn Slip.true_distances(self, booked: Distance) -> List<Distance> {
  @true_numbers(booked, distance_digits).filter_map(number => Distance.of(number))
}

pub fn Slip.true_angles(self, booked: Angle) -> List<Angle> {
  if self is :wrong_way { return [units.wrapped(-booked)] }
  @true_numbers(units.angle_as_digits(booked), angle_digits)
    .filter_map(number => units.angle_from_digits(number))
}

fn Slip.true_numbers(self, booked: Int, digits: Int) -> List<Int> {
  numbers = match self {
    :swapped_digits => List.filled_by(digits - 1, place => swapped(booked, place))
    :wrong_digit => List.filled_by(digits * 10, n => with_digit(booked, n / 10, n % 10))
    :wrong_way | :unexplained => List<Int>()
  }

  numbers.filter(number => number != booked)
}

// Place 0 is the last digit.
fn digit_at(number: Int, place: Int) -> Int { number / Int(10).pow(place) % 10 }

fn with_digit(number: Int, place: Int, digit: Int) -> Int {
  number + (digit - digit_at(number, place)) * Int(10).pow(place)
}

// Swaps a digit with the one before it.
fn swapped(number: Int, place: Int) -> Int {
  halfway = with_digit(number, place, digit_at(number, place + 1))
  with_digit(halfway, place + 1, digit_at(number, place))
}
