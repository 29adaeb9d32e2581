// Makes one blunder in careful work. A blunder is held as a Guess, which is another value for one
// measurement.
import random
import ./blunders { Guess }
import ./field { Ground, of_any_size }
import ./reduction { Fieldwork }
import ./traverse { Traverse }
import ./units { Zenith, booked_thousandth, degree, min_booked_distance, minute }

// The work with the blunder booked in its place, or none if that would be refused.
pub fn booked_with(work: Fieldwork, blunder: Guess) -> Fieldwork? {
  var angles = copy work.traverse.angles, shots = copy work.shots
  match blunder {
    :angle(at, value) => angles[at] = value
    :booked_distance(at, value) => shots[at].distance = value
    :zenith(at, value) => shots[at].zenith = value
  }

  field.with_shots(Traverse { ..work.traverse, angles }, shots, work.scale)
}

// Changes one measurement by an amount that has no pattern.
pub fn wild_blunder(edit rng: random.Rng, work: Fieldwork) -> Guess {
  Fieldwork { traverse, shots, .. } = work
  if rng.chance(0.5) {
    at = rng.below(traverse.angles.size)
    return :angle(at, units.wrapped(traverse.angles[at] + rng.between(30 * minute, 359 * degree)))
  }

  at = rng.below(shots.size)
  :booked_distance(
    at,
    max(min_booked_distance, shots[at].distance + rng.between(-70_000, 70_000) * booked_thousandth),
  )
}

// Swaps two neighboring digits in the text of one measurement, as a person would.
pub fn swap_blunder(edit rng: random.Rng, work: Fieldwork) -> Guess {
  Fieldwork { traverse, shots, .. } = work
  loop {
    if rng.chance(0.5) {
      at = rng.below(traverse.angles.size)
      text = with_swap(edit rng, units.angle_text(traverse.angles[at]))
      if units.read_angle(text) is some(value) { return :angle(at, value) }
    } else {
      at = rng.below(shots.size)
      text = with_swap(edit rng, units.booked_text(shots[at].distance))
      if units.read_distance(text) is some(value) { return :booked_distance(at, value) }
    }
  }
}

pub fn bad_angle(edit rng: random.Rng, work: Fieldwork) -> Guess {
  at = rng.below(work.traverse.angles.size)
  :angle(at, units.wrapped(work.traverse.angles[at] + rng.between(degree, 359 * degree)))
}

// A distance of any size, with the decimals that the ground is booked to.
pub fn any_distance(edit rng: random.Rng, work: Fieldwork, ground: Ground) -> Guess {
  leg = rng.below(work.shots.size)
  fourth = if ground.decimals == 4 { rng.below(10) } else { 0 }
  booked = of_any_size(edit rng, 999_999_999) * booked_thousandth - fourth
  :booked_distance(leg, max(min_booked_distance, booked))
}

pub type Mistake = swap | digit | wild

// A wild zenith is out by up to 10 degrees. One that's out of range is refused, and needs no
// search.
pub fn bad_zenith(edit rng: random.Rng, work: Fieldwork, mistake: Mistake) -> Guess {
  for _ in 0..1000 {
    at = rng.below(work.shots.size)
    zenith = work.shots[at].zenith else continue
    booked = match mistake {
      :swap => units.read_zenith(with_swap(edit rng, units.angle_text(zenith)))
      :digit => units.read_zenith(with_wrong_digit(edit rng, units.angle_text(zenith)))
      :wild => Zenith.of(zenith + rng.between(-10 * degree, 10 * degree))
    }

    if booked is some(value) { return :zenith(at, value) }
  }

  // No leg has a zenith, so this leaves the work as it is.
  :booked_distance(0, work.shots[0].distance)
}

fn with_swap(edit rng: random.Rng, text: Str) -> Text {
  var bytes = copy text.bytes
  places = List.filled_by(bytes.size, at => at).filter(at => bytes[at].is_digit())
  at = rng.below(places.size - 1)
  bytes.swap(places[at], places[at + 1])
  bytes.utf8_lossy()
}

// Changes one digit in the text of a measurement.
fn with_wrong_digit(edit rng: random.Rng, text: Str) -> Text {
  var bytes = copy text.bytes
  places = List.filled_by(bytes.size, at => at).filter(at => bytes[at].is_digit())
  bytes[places[rng.below(places.size)]] = '0' + u8(rng.below(10))
  bytes.utf8_lossy()
}
