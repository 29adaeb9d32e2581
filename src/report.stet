// Decides what's done with a traverse, and what its surveyor is told to measure again.
import ./adjustment { Adjustment }
import ./blunders { Suspect, is_explained, is_ranked, would_close }
import ./closure { Closure, Vector, is_within_tolerance }
import ./reduction { Fieldwork }
import ./traverse { Traverse }

// Where to start when no one mistake explains the miss.
pub type Retake = angles | distances | everything

// `to_confirm` has the stations whose angles could be far out unnoticed. There's a `retake` only if
// there are no suspects.
pub type Outcome =
  | adjusted(adjustment: Adjustment, to_confirm: List<Size>)
  | rejected(suspects: List<Suspect>, retake: Retake?)

pub data Report { checks: Closure, outcome: Outcome }

pub fn assess(work: Fieldwork) -> Report {
  claim (result.outcome is :adjusted(_, _)) == is_within_tolerance(work.traverse)
  claim if result.outcome is :rejected(suspects, _) {
    every suspect in suspects { would_close(work, suspect.guess) }
  }

  // The checks are of the reduced distances and the angles as booked, whatever is suspected.
  claim result.checks == closure.check(work.traverse)

  // Each suspect is another measurement, the likeliest comes first, and a slip that's named is one.
  claim if result.outcome is :rejected(suspects, _) {
    is_ranked(work.traverse, suspects)
      and every suspect in suspects { is_explained(work, suspect.guess, suspect.slip) }
  }

  // So all that `adjust` claims is true of the report.
  claim if result.outcome is :adjusted(adjusted, _) { adjusted == adjustment.adjust(work.traverse) }

  // The traverse still starts and ends on its known points.
  claim if result.outcome is :adjusted(adjusted, _) {
    adjusted.places.first() == Vector.of(work.traverse.start)
      and adjusted.places.last() == Vector.of(work.traverse.end)
  }

  // The corrections remove the very misses that are reported beside them.
  claim if result.outcome is :adjusted(adjusted, _) {
    removed = (result.checks.balanced else result.checks.measured).miss
    adjusted.angles.sum() == -(result.checks.angles?.miss else 0)
      and adjusted.east.sum() == -removed.east
      and adjusted.north.sum() == -removed.north
  }

  // The angles to confirm are just those that need it, in the order walked.
  claim if result.outcome is :adjusted(adjusted, to_confirm) {
    to_confirm == unchecked_angles(work.traverse, adjusted.places)
  }

  claim if result.outcome is :rejected(suspects, retake) {
    if suspects.size == 0 { retake == blame_of(result.checks) } else { retake is none }
  }

  checks = closure.check(work.traverse)
  if checks.closes() {
    adjusted = adjustment.adjust(work.traverse)
    to_confirm = angles_to_confirm(work.traverse, adjusted.places)
    return Report { checks, outcome: :adjusted(adjusted, to_confirm) }
  }

  suspects = blunders.suspects(work)
  retake: Retake? = if suspects.is_empty() { worth_retaking(checks) } else { none }
  Report { checks, outcome: :rejected(suspects, retake) }
}

// With no foresight only the position checks the angles, and one near the end hardly moves that.
fn angles_to_confirm(traverse: Traverse, places: [Vector]) -> List<Size> {
  claim result == unchecked_angles(traverse, places)

  if traverse.foresight is not none { return [] }
  var stations = List<Size>()
  for station, place in places {
    invariant stations == unchecked_angles(traverse, places[..station])

    has_angle = traverse.opening.first_turn() <= station < traverse.distances.size
    if has_angle and closure.is_near_end(traverse, place) { stations.push(station) }
  }

  stations
}

// If the position passes with the angles either as booked or as balanced, then the distances will
// do as they are.
fn worth_retaking(checks: Closure) -> Retake {
  angles = checks.angles else return :everything
  if not angles.is_ok or checks.measured.is_ok or (checks.balanced?.is_ok else true) {
    return :angles
  }

  :distances
}

// The rest is those two rules as README.md gives them, for claims. It calls none of the code that
// it checks, so that one slip can't change both.

// With no foresight, each station has an angle but the last, and the first after a bearing.
spec fn unchecked_angles(traverse: Traverse, places: [Vector]) -> [Size] {
  if traverse.foresight is not none { return [] }
  place = places.last() else return []
  station = places.size - 1
  has_angle =
    station < traverse.distances.size and (station > 0 or traverse.opening is :backsight(_))
  earlier = unchecked_angles(traverse, places[..station])
  if has_angle and is_near_end(traverse, place) { earlier + [station] } else { earlier }
}

// No further from the known end than 60 times the length ÷ N. Both sides are squared.
spec fn is_near_end(traverse: Traverse, place: Vector) -> Bool {
  (east, north) = (place.east - traverse.end.east, place.north - traverse.end.north)
  (reach, ratio) = (60 * traverse.distances.sum(), traverse.tolerance.ratio)
  (east * east + north * north) * ratio * ratio <= reach * reach
}

// The distances are blamed only if the angles add up, and the position fails whether or not
// they're balanced.
spec fn blame_of(checks: Closure) -> Retake {
  if checks.angles is none { return :everything }
  blames_distances =
    checks.angles?.is_ok == true and not checks.measured.is_ok and checks.balanced?.is_ok == false
  if blames_distances { :distances } else { :angles }
}
