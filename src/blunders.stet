// Looks for one wrong measurement that would explain why a traverse fails. Geometry proposes a
// value for each measurement in turn, and the ordinary check, run on a copy, decides whether it
// would do.
import ./closure { Vector, is_within_tolerance, position_limit }
import ./leeway
import ./slips { Slip }
import ./traverse { Traverse, max_legs }
import ./units { Angle, Distance }

// About the misfit that careful work leaves anyway. A closer fit than this is mostly luck.
const ordinary_misfit = 0.1

// Each value that's tried walks every leg. This many legs are walked in search of one measurement's
// value, so a short traverse gets a close search, and costs no more for each leg than a long one.
const search_effort = 3 * max_legs

// Another value for one of a traverse's angles or distances.
pub type Guess = angle(at: Size, value: Angle) | distance(at: Size, value: Distance)

// The lower its cost, the likelier it is to be the blunder.
pub data Suspect { guess: Guess, slip: Slip, cost: F64 }

pub fn Guess.is_in(self, traverse: Traverse) -> Bool {
  match self {
    :angle(at, _) => at < traverse.angles.size
    :distance(at, _) => at < traverse.distances.size
  }
}

// A copy of the traverse, as it would be if the guess were right.
pub fn Guess.tried_on(self, traverse: Traverse) -> Traverse {
  require @is_in(traverse)

  // Only the one measurement differs.
  claim result == Traverse { ..traverse, angles: result.angles, distances: result.distances }
  claim result.angles.size == traverse.angles.size
  claim every index, angle in result.angles {
    angle == if self is :angle(at, value) and at == index { value } else { traverse.angles[index] }
  }

  claim every index, distance in result.distances {
    distance
      == if self is :distance(at, value) and at == index {
        value
      } else {
        traverse.distances[index]
      }
  }

  var angles = copy traverse.angles, distances = copy traverse.distances
  match self {
    :angle(at, value) => angles[at] = value
    :distance(at, value) => distances[at] = value
  }

  Traverse { ..traverse, angles, distances }
}

pub spec fn would_close(traverse: Traverse, guess: Guess) -> Bool {
  guess.is_in(traverse) and is_within_tolerance(guess.tried_on(traverse))
}

// Whether the slip, made in booking the guess's value, could give the one that was booked.
pub spec fn is_explained(traverse: Traverse, guess: Guess, slip: Slip) -> Bool {
  guess.is_in(traverse) and match guess {
    :angle(at, value) => slip.explains_angle(value, traverse.angles[at])
    :distance(at, value) => slip.explains_distance(value, traverse.distances[at])
  }
}

// Numbers the measurements in the order that they're tried, which is the angles first.
spec fn Guess.measurement(self, traverse: Traverse) -> Int {
  match self {
    :angle(at, _) => at
    :distance(at, _) => traverse.angles.size + at
  }
}

pub spec fn is_ranked(traverse: Traverse, found: [Suspect]) -> Bool {
  every b in 0..found.size {
    every a in 0..b {
      found[a].guess.measurement(traverse) != found[b].guess.measurement(traverse)
        and not (found[b].cost < found[a].cost)
    }
  }
}

spec fn is_in_order(traverse: Traverse, found: [Suspect]) -> Bool {
  every b in 0..found.size {
    every a in 0..b {
      found[a].guess.measurement(traverse) < found[b].guess.measurement(traverse)
    }
  }
}

// Whether the suspect is a true account of how the estimate's measurement could be the blunder.
spec fn Suspect.answers(self, traverse: Traverse, estimate: Guess) -> Bool {
  @guess.measurement(traverse) == estimate.measurement(traverse)
    and would_close(traverse, @guess)
    and is_explained(traverse, @guess, @slip)
}

// Returns the measurements that could each be the only blunder, likeliest first.
pub fn suspects(traverse: Traverse) -> List<Suspect> {
  claim every suspect in result { would_close(traverse, suspect.guess) }
  claim every suspect in result { is_explained(traverse, suspect.guess, suspect.slip) }
  claim is_ranked(traverse, result)

  var found = List<Suspect>()
  for at, estimate in estimates(traverse) {
    // These spare the prover a search that it only sometimes finishes.
    invariant every suspect in found { suspect.guess.measurement(traverse) < at }
    invariant is_in_order(traverse, found)

    explanation = best_explanation(traverse, estimate) else explanation_nearby(traverse, estimate)
    if explanation is some(suspect) { found.push(suspect) }
  }

  found.sorted_by(suspect => suspect.cost)
}

// The likeliest way in which the estimate's measurement could be the blunder.
fn best_explanation(traverse: Traverse, estimate: Guess) -> Suspect? {
  claim if result is some(suspect) { suspect.answers(traverse, estimate) }

  Slip.all
    .filter_map(slip => try_guess(traverse, try undo(traverse, slip, estimate), slip))
    .min_by(suspect => suspect.cost)
}

// An estimate is the best fit on the whole, which can fail one check where a value nearby would
// pass both. That happens when the rest of the work is near its limit.
fn explanation_nearby(traverse: Traverse, estimate: Guess) -> Suspect? {
  claim if result is some(suspect) { suspect.answers(traverse, estimate) }

  for guess in alternatives(traverse, estimate) {
    if try_guess(traverse, guess, :unexplained) is not none {
      return best_explanation(traverse, guess)
    }
  }

  none
}

fn alternatives(traverse: Traverse, estimate: Guess) -> List<Guess> {
  claim every guess in result {
    guess.measurement(traverse) == estimate.measurement(traverse)
  }

  trial = estimate.tried_on(traverse)
  trials = search_effort / traverse.distances.size
  match estimate {
    :angle(at, value) => {
      span = leeway.of_angle(trial, at) else return []
      span.samples(trials).map(change => :angle(at, units.wrapped(value + change)))
    }
    :distance(at, value) => {
      span = leeway.of_distance(trial, at) else return []
      span.samples(trials).filter_map(change => :distance(at, try Distance.of(value + change)))
    }
  }
}

// Of the values that the slip could have come from, the one nearest to the estimate.
fn undo(traverse: Traverse, slip: Slip, estimate: Guess) -> Guess? {
  require estimate.is_in(traverse)
  claim if result is some(guess) {
    guess.measurement(traverse) == estimate.measurement(traverse)
      and is_explained(traverse, guess, slip)
  }

  if slip is :unexplained { return estimate }
  match estimate {
    :angle(at, best) => {
      values = slip.true_angles(traverse.angles[at])
      :angle(at, try values.min_by(value => units.shortest_turn(value - best).abs()))
    }
    :distance(at, best) => {
      values = slip.true_distances(traverse.distances[at])
      :distance(at, try values.min_by(value => (value - best).abs()))
    }
  }
}

// Returns none unless the guess would close the traverse.
fn try_guess(traverse: Traverse, guess: Guess, slip: Slip) -> Suspect? {
  claim (result is not none) == would_close(traverse, guess)
  claim if result is some(suspect) { suspect.guess == guess and suspect.slip == slip }

  trial = guess.tried_on(traverse)
  miss = try closure.miss_if_closes(trial)
  Suspect { guess, slip, cost: (misfit(trial, miss) + ordinary_misfit) * slip.rarity }
}

// The sum of the squares of the angles' miss and the position's, each as a part of its limit.
fn misfit(traverse: Traverse, miss: Vector) -> F64 {
  position = (miss.length() / position_limit(traverse)).powi(2)
  angle_miss = closure.angle_miss(traverse) else return position
  position + (F64(angle_miss) / F64(closure.angle_limit(traverse))).powi(2)
}

// For each measurement, the value that leaves the least misfit if all the others are right.
fn estimates(traverse: Traverse) -> List<Guess> {
  claim result.size == traverse.angles.size + traverse.distances.size
  claim every at, guess in result { guess.measurement(traverse) == at }

  corrections = closure.angle_corrections(traverse)
  places = closure.walk(traverse, corrections)
  reached = places[traverse.distances.size]
  end = Vector.of(traverse.end)

  var guesses = List<Guess>()
  for at, angle in traverse.angles {
    // A wrong angle swings the rest of the traverse around its station. The closing angle says how
    // far, and without one the position does.
    station = places[at + traverse.opening.first_turn()]
    turn = turn_by_closing_angle(traverse, at)
      else end.minus(station).azimuth() - reached.minus(station).azimuth()
    guesses.push(:angle(at, units.wrapped(angle + turn)))
  }

  // A wrong distance slides the rest of the traverse along its leg.
  miss = reached.minus(end)
  for leg, azimuth in closure.azimuths(traverse, corrections) {
    radians = units.to_radians(azimuth)
    excess = units.nearest(F64(miss.east) * radians.sin() + F64(miss.north) * radians.cos())

    // The best fit for a short leg can be less than nothing, though a real distance would pass.
    guesses.push(:distance(leg, (traverse.distances[leg] - excess).clamp(1, units.max_distance)))
  }

  guesses
}

// Takes the angles' whole miss out of one of them, and then lets the position have its say. Returns
// none if there's no foresight.
fn turn_by_closing_angle(traverse: Traverse, at: Size) -> Int? {
  miss = try closure.angle_miss(traverse)
  trial = Guess.angle(at, units.wrapped(traverse.angles[at] - miss)).tried_on(traverse)
  leeway.best_turn(trial, at) - miss
}
