// Looks for one wrong measurement that would explain why a traverse fails. Geometry proposes a
// value for each measurement in turn, and the ordinary check, run on a copy, decides whether it
// would do.
import ./closure { Vector, is_within_tolerance, position_limit }
import ./leeway
import ./reduction { Fieldwork, Shot }
import ./slips { Slip }
import ./traverse { Traverse, max_legs }
import ./units { Angle, BookedDistance, Distance, Zenith }

// About the misfit that careful work leaves anyway. A closer fit than this is mostly luck.
const ordinary_misfit = 0.1

// A wrong digit in a zenith gives many values that nearly fit, so its misfit counts this many
// times. Otherwise it would too often be named in place of a bad distance.
const zenith_digit_doubt = 3.0

// Each value that's tried walks every leg. This many legs are walked in search of one measurement's
// value, so a short traverse gets a close search, and costs no more for each leg than a long one.
const search_effort = 3 * max_legs

// Another value for one of a traverse's angles or reduced distances, which count thousandths. The
// geometry works with these.
pub type Change = angle(at: Size, value: Angle) | reduced_distance(at: Size, value: Distance)

// Another value for one measurement, as it would have been booked, so a distance is unreduced and
// counts ten-thousandths. Slips are made in these digits.
pub type Guess =
  | angle(at: Size, value: Angle)
  | booked_distance(at: Size, value: BookedDistance)
  | zenith(at: Size, value: Zenith)

// The lower its cost, the likelier it is to be the blunder.
pub data Suspect { guess: Guess, slip: Slip, cost: F64 }

pub fn Change.is_in(self, traverse: Traverse) -> Bool {
  match self {
    :angle(at, _) => at < traverse.angles.size
    :reduced_distance(at, _) => at < traverse.distances.size
  }
}

// A copy of the traverse, as it would be with the change.
pub fn Change.tried_on(self, traverse: Traverse) -> Traverse {
  require @is_in(traverse)

  // Only the one measurement differs.
  claim result == Traverse { ..traverse, angles: result.angles, distances: result.distances }
  claim result.angles.size == traverse.angles.size
  claim every index, angle in result.angles {
    angle == if self is :angle(at, value) and at == index { value } else { traverse.angles[index] }
  }

  claim every index, distance in result.distances {
    distance
      == if self is :reduced_distance(at, value) and at == index {
        value
      } else {
        traverse.distances[index]
      }
  }

  var angles = copy traverse.angles, distances = copy traverse.distances
  match self {
    :angle(at, value) => angles[at] = value
    :reduced_distance(at, value) => distances[at] = value
  }

  Traverse { ..traverse, angles, distances }
}

// Returns none if a request with that value would be refused.
fn Guess.reduced(self, work: Fieldwork) -> Change? {
  match self {
    :angle(at, value) => :angle(at, value)
    :booked_distance(at, distance) =>
      :reduced_distance(at, try Shot { ..work.shots[at], distance }.reduced(work.scale))
    :zenith(at, zenith) =>
      :reduced_distance(at, try Shot { ..work.shots[at], zenith }.reduced(work.scale))
  }
}

fn Change.as_booked(self, work: Fieldwork) -> Guess {
  match self {
    :angle(at, value) => :angle(at, value)
    :reduced_distance(at, value) => :booked_distance(at, work.unreduced(at, value))
  }
}

// Whether the work, booked again with the guess in that one place, is accepted and closes.
pub spec fn would_close(work: Fieldwork, guess: Guess) -> Bool {
  opaque

  match guess {
    :angle(at, value) => closes_with(work.traverse, :angle(at, value))
    :booked_distance(at, distance) => work.shots.get(at) is some(shot)
      and closes_with_shot(work, at, Shot { distance, zenith: shot.zenith })
    :zenith(at, zenith) => work.shots.get(at) is some(shot)
      and closes_with_shot(work, at, Shot { distance: shot.distance, zenith })
  }
}

spec fn closes_with_shot(work: Fieldwork, leg: Size, shot: Shot) -> Bool {
  shot.reduced(work.scale) is some(reduced)
    and closes_with(work.traverse, :reduced_distance(leg, reduced))
}

spec fn closes_with(traverse: Traverse, change: Change) -> Bool {
  change.is_in(traverse) and is_within_tolerance(change.tried_on(traverse))
}

// Whether the slip, made in booking the guess's value, could give the one that was booked.
pub spec fn is_explained(work: Fieldwork, guess: Guess, slip: Slip) -> Bool {
  match guess {
    :angle(at, value) =>
      work.traverse.angles.get(at) is some(booked) and slip.explains_angle(value, booked)
    :booked_distance(at, value) =>
      work.shots.get(at) is some(shot) and slip.explains_distance(value, shot.distance)
    :zenith(at, value) => work.shots.get(at) is some(shot)
      and shot.zenith is some(booked)
      and slip.explains_zenith(value, booked)
  }
}

// Numbers the measurements in the order that they're tried, which is the angles first.
spec fn Change.measurement(self, traverse: Traverse) -> Int {
  match self {
    :angle(at, _) => at
    :reduced_distance(at, _) => traverse.angles.size + at
  }
}

// A leg is one measurement, since one new shot gives both its distance and its zenith.
spec fn Guess.measurement(self, traverse: Traverse) -> Int {
  match self {
    :angle(at, _) => at
    :booked_distance(at, _) | :zenith(at, _) => traverse.angles.size + at
  }
}

pub spec fn is_ranked(traverse: Traverse, found: [Suspect]) -> Bool {
  every b in 0..found.size {
    every a in 0..b {
      found[a].guess.measurement(traverse) != found[b].guess.measurement(traverse)
        and not (found[b].cost < found[a].cost)
    }
  }
}

spec fn is_in_order(traverse: Traverse, found: [Suspect]) -> Bool {
  every b in 0..found.size {
    every a in 0..b {
      found[a].guess.measurement(traverse) < found[b].guess.measurement(traverse)
    }
  }
}

// Whether the suspect is a true account of how the estimate's measurement could be the blunder.
spec fn Suspect.answers(self, work: Fieldwork, estimate: Change) -> Bool {
  @guess.measurement(work.traverse) == estimate.measurement(work.traverse)
    and would_close(work, @guess)
    and is_explained(work, @guess, @slip)
}

// Returns the measurements that could each be the only blunder, likeliest first.
pub fn suspects(work: Fieldwork) -> List<Suspect> {
  claim every suspect in result { would_close(work, suspect.guess) }
  claim every suspect in result { is_explained(work, suspect.guess, suspect.slip) }
  claim is_ranked(work.traverse, result)

  var found = List<Suspect>()
  for at, estimate in estimates(work.traverse) {
    // These spare the prover a search that it only sometimes finishes.
    invariant every suspect in found { suspect.guess.measurement(work.traverse) < at }
    invariant is_in_order(work.traverse, found)

    explanation = best_explanation(work, estimate) else explanation_nearby(work, estimate)
    if explanation is some(suspect) { found.push(suspect) }
  }

  found.sorted_by(suspect => suspect.cost)
}

// The likeliest way in which the estimate's measurement could be the blunder.
fn best_explanation(work: Fieldwork, estimate: Change) -> Suspect? {
  claim if result is some(suspect) { suspect.answers(work, estimate) }

  // A zenith comes last, so that its leg's distance wins a tie.
  direct = Slip.all.filter_map(slip => try_guess(work, try undo(work, slip, estimate), slip))
  by_zenith =
    Slip.all.filter_map(slip => try_guess(work, try undo_zenith(work, slip, estimate), slip))
  (direct + by_zenith).min_by(suspect => suspect.cost)
}

// An estimate is the best fit on the whole, which can fail one check where a value nearby would
// pass both. That happens when the rest of the work is near its limit.
fn explanation_nearby(work: Fieldwork, estimate: Change) -> Suspect? {
  claim if result is some(suspect) { suspect.answers(work, estimate) }

  for change in alternatives(work.traverse, estimate) {
    if try_guess(work, change.as_booked(work), :unexplained) is not none {
      return best_explanation(work, change)
    }
  }

  none
}

fn alternatives(traverse: Traverse, estimate: Change) -> List<Change> {
  claim every change in result {
    change.measurement(traverse) == estimate.measurement(traverse)
  }

  trial = estimate.tried_on(traverse)
  trials = search_effort / traverse.distances.size
  match estimate {
    :angle(at, value) => {
      span = leeway.of_angle(trial, at) else return []
      span.samples(trials).map(change => :angle(at, units.wrapped(value + change)))
    }
    :reduced_distance(at, value) => {
      span = leeway.of_distance(trial, at) else return []
      span.samples(trials)
        .filter_map(change => :reduced_distance(at, try Distance.of(value + change)))
    }
  }
}

// Of the values that the slip could have come from, the one nearest to the estimate.
fn undo(work: Fieldwork, slip: Slip, estimate: Change) -> Guess? {
  require estimate.is_in(work.traverse)
  claim if result is some(guess) {
    guess.measurement(work.traverse) == estimate.measurement(work.traverse)
      and is_explained(work, guess, slip)
  }

  if slip is :unexplained { return estimate.as_booked(work) }
  match estimate {
    :angle(at, best) => {
      values = slip.true_angles(work.traverse.angles[at])
      :angle(at, try values.min_by(value => units.shortest_turn(value - best).abs()))
    }
    :reduced_distance(at, reduced) => {
      best = work.unreduced(at, reduced)
      values = slip.true_distances(work.shots[at].distance)
      :booked_distance(at, try values.min_by(value => (value - best).abs()))
    }
  }
}

// Of the zeniths that the slip could have come from, the one that reduces its leg most nearly to
// the estimate.
fn undo_zenith(work: Fieldwork, slip: Slip, estimate: Change) -> Guess? {
  require estimate.is_in(work.traverse)
  claim if result is some(guess) {
    guess.measurement(work.traverse) == estimate.measurement(work.traverse)
      and is_explained(work, guess, slip)
  }

  :reduced_distance(at, reduced) = estimate else return none
  shot = work.shots[at]
  best = F64(reduced * units.booked_thousandth) / F64(shot.distance)
  values = slip.true_zeniths(try shot.zenith)
  :zenith(at, try values.min_by(value => (reduction.factor(value, work.scale) - best).abs()))
}

// Returns none unless the guess would close the traverse.
fn try_guess(work: Fieldwork, guess: Guess, slip: Slip) -> Suspect? {
  claim (result is not none) == would_close(work, guess)
  claim if result is some(suspect) { suspect.guess == guess and suspect.slip == slip }

  trial = (try guess.reduced(work)).tried_on(work.traverse)
  miss = try closure.miss_if_closes(trial)
  doubt = if guess is :zenith(_, _) and slip is :wrong_digit { zenith_digit_doubt } else { 1.0 }
  Suspect { guess, slip, cost: (doubt * misfit(trial, miss) + ordinary_misfit) * slip.rarity }
}

// The sum of the squares of the angles' miss and the position's, each as a part of its limit.
fn misfit(traverse: Traverse, miss: Vector) -> F64 {
  position = (miss.length() / position_limit(traverse)).powi(2)
  angle_miss = closure.angle_miss(traverse) else return position
  position + (F64(angle_miss) / F64(closure.angle_limit(traverse))).powi(2)
}

// For each measurement, the value that leaves the least misfit if all the others are right.
fn estimates(traverse: Traverse) -> List<Change> {
  claim result.size == traverse.angles.size + traverse.distances.size
  claim every at, change in result { change.measurement(traverse) == at }

  corrections = closure.angle_corrections(traverse)
  places = closure.walk(traverse, corrections)
  reached = places[traverse.distances.size]
  end = Vector.of(traverse.end)

  var changes = List<Change>()
  for at, angle in traverse.angles {
    // A wrong angle swings the rest of the traverse around its station. The closing angle says how
    // far, and without one the position does.
    station = places[at + traverse.opening.first_turn()]
    turn = turn_by_closing_angle(traverse, at)
      else end.minus(station).azimuth() - reached.minus(station).azimuth()
    changes.push(:angle(at, units.wrapped(angle + turn)))
  }

  // A wrong distance slides the rest of the traverse along its leg.
  miss = reached.minus(end)
  for leg, azimuth in closure.azimuths(traverse, corrections) {
    radians = units.to_radians(azimuth)
    excess = units.nearest(F64(miss.east) * radians.sin() + F64(miss.north) * radians.cos())

    // The best fit for a short leg can be less than nothing, though a real distance would pass.
    changes.push(
      :reduced_distance(leg, (traverse.distances[leg] - excess).clamp(1, units.max_distance))
    )
  }

  changes
}

// Takes the angles' whole miss out of one of them, and then lets the position have its say. Returns
// none if there's no foresight.
fn turn_by_closing_angle(traverse: Traverse, at: Size) -> Int? {
  miss = try closure.angle_miss(traverse)
  trial = Change.angle(at, units.wrapped(traverse.angles[at] - miss)).tried_on(traverse)
  leeway.best_turn(trial, at) - miss
}
