import random
import ./blunders { Change }
import ./field

// The ends of a span are where the real check starts to fail, give or take the rounding of places.
// `step` is a change that moves the end by more than that.
fn expect_sharp(traverse: Traverse, span: Span?, step: F64, change_at: fn(Int) -> Change) {
  Span { low, high } = span else panic("a traverse that closes has some leeway")
  expect low <= 0.0 <= high
  for (change, closes) in [(low - step, false), ((low + high) / 2.0, true), (high + step, false)] {
    expect closure.check(change_at(units.nearest(change)).tried_on(traverse)).closes() == closes
  }
}

test "a traverse closes in the middle of a measurement's span, and not beyond it" {
  var rng = random.new(each(0..20))
  traverse = field.road_survey(edit rng, legs: 6, has_foresight: true).traverse
  if not closure.check(traverse).closes() { return }

  for at, angle in traverse.angles {
    expect_sharp(
      traverse,
      of_angle(traverse, at),
      10.0,
      turn => :angle(at, units.wrapped(angle + turn)),
    )
  }

  for leg, distance in traverse.distances {
    expect_sharp(
      traverse,
      of_distance(traverse, leg),
      3.0,
      slide => :reduced_distance(leg, distance + slide),
    )
  }
}
