// Reduces what an instrument reads to a distance on the grid.
import ./traverse { Traverse }
import ./units {
  BookedDistance, Distance, Scale, Zenith, booked_thousandth, degree, half_turn, unit_scale,
}

// A sine has 120 bits here. A float's 53 would now and then round a leg the wrong way, even one of
// ordinary length.
const one: i128 = 1 << 120
const pi: i128 = 0x3_243f_6a88_85a3_08d3_1319_8a2e_0370_73

// The next term of the cosine's series is too small for those bits, even at 45 degrees.
const terms = 15

type Fraction = i128 where 0 <= it <= one

// A leg as it was booked. Its distance is along the slope if it has a zenith, and else horizontal.
pub data Shot { distance: BookedDistance, zenith: Zenith? = none }

// A traverse, with what its distances were reduced from. The checks and the adjustment get only the
// traverse, so they can't tell who reduced it.
pub data Fieldwork { traverse: Traverse, shots: List<Shot>, scale: Scale? }
  where shots.size == traverse.distances.size

// The distance × the sine × the scale, to the nearest step, with a half going up. A factor that
// isn't given is 1.
pub spec fn reduction_of(shot: Shot, scale: Scale?) -> Int {
  product = shot.distance * sine_of(shot.zenith) * (scale else 100_000_000)
  step = 10 * one * 100_000_000
  (2 * product + step) / (2 * step)
}

// Returns none if it's too long to be a distance.
pub fn Shot.reduced(self, scale: Scale?) -> Distance? {
  claim (result is none) == (reduction_of(self, scale) > 999_999_999)
  claim if result is some(reduced) { reduced == reduction_of(self, scale) }

  // Only a scale over 1 can lengthen a leg, and a leg that has nothing to reduce is only rounded.
  claim if (scale else unit_scale) <= unit_scale {
    result is some(reduced) and reduced <= (@distance + 5) / 10
  }

  claim if @zenith is none and scale is none { result == (@distance + 5) / 10 }

  // What `part_of` drops is less than one of the product's units, so it can't decide the rounding.
  product = Int(part_of(@distance * (scale else unit_scale), sine_of(@zenith)))
  step = booked_thousandth * unit_scale
  Distance.of((product + step / 2) / step)
}

// The distance to book for a leg, with the zenith and the decimals that it has, that comes nearest
// to `reduced`.
pub fn Fieldwork.unreduced(self, leg: Size, reduced: Distance) -> BookedDistance {
  claim if @shots[leg].distance % 10 == 0 { result % 10 == 0 }

  shot = @shots[leg]
  step = units.precision_of(shot.distance)
  steps = units.nearest(F64(reduced * booked_thousandth / step) / factor(shot.zenith, @scale))
  min(steps * step, units.max_booked_distance)
}

// What a distance is multiplied by. It's for estimates, since `reduced` is exact.
pub fn factor(zenith: Zenith?, scale: Scale?) -> F64 {
  sine = if zenith is some(angle) { units.to_radians(angle).sin().abs() } else { 1.0 }
  sine * F64(scale else unit_scale) / F64(unit_scale)
}

// The sine without its sign, which is the cosine of the tilt from level.
fn sine_of(zenith: Zenith?) -> Fraction {
  claim if zenith is none or zenith == 90 * degree or zenith == 270 * degree { result == one }

  // So the shortest distance isn't reduced to nothing.
  claim 10 * result >= 6 * one

  tilt = ((zenith else return one) % half_turn - 90 * degree).abs()
  radians = Fraction(pi.mul_div(tilt, half_turn, :floor) else never)
  square = part_of(radians, radians)
  var cosine: Fraction = one
  for n in reverse 1..=terms {
    cosine = one - part_of(square, cosine) / (2 * n * (2 * n - 1))
  }

  cosine
}

// It multiplies by halves, which is many times faster than `mul_div`.
fn part_of(whole: Fraction, part: Fraction) -> Fraction {
  claim result == whole * part / one and result <= whole

  (whole_high, whole_low) = (whole >> 60, whole % (1 << 60))
  (part_high, part_low) = (part >> 60, part % (1 << 60))
  middle = whole_high * part_low + whole_low * part_high + ((whole_low * part_low) >> 60)
  whole_high * part_high + (middle >> 60)
}
