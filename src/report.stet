// Decides what's done with a traverse.
import ./adjustment { Adjustment }
import ./blunders { Suspect, is_explained, is_ranked, would_close }
import ./closure { Closure, Vector, is_within_tolerance }
import ./reduction { Fieldwork }

pub type Outcome = adjusted(Adjustment) | rejected(List<Suspect>)
pub data Report { checks: Closure, outcome: Outcome }

pub fn assess(work: Fieldwork) -> Report {
  claim (result.outcome is :adjusted(_)) == is_within_tolerance(work.traverse)
  claim if result.outcome is :rejected(suspects) {
    every suspect in suspects { would_close(work, suspect.guess) }
  }

  // The checks are of the reduced distances and the angles as booked, whatever is suspected.
  claim result.checks == closure.check(work.traverse)

  // Each suspect is another measurement, the likeliest comes first, and a slip that's named is one.
  claim if result.outcome is :rejected(suspects) {
    is_ranked(work.traverse, suspects)
      and every suspect in suspects { is_explained(work, suspect.guess, suspect.slip) }
  }

  // So all that `adjust` claims is true of the report.
  claim if result.outcome is :adjusted(adjusted) { adjusted == adjustment.adjust(work.traverse) }

  // The traverse still starts and ends on its known points.
  claim if result.outcome is :adjusted(adjusted) {
    adjusted.places.first() == Vector.of(work.traverse.start)
      and adjusted.places.last() == Vector.of(work.traverse.end)
  }

  // The corrections remove the very misses that are reported beside them.
  claim if result.outcome is :adjusted(adjusted) {
    removed = (result.checks.balanced else result.checks.measured).miss
    adjusted.angles.sum() == -(result.checks.angles?.miss else 0)
      and adjusted.east.sum() == -removed.east
      and adjusted.north.sum() == -removed.north
  }

  checks = closure.check(work.traverse)
  outcome: Outcome = if checks.closes() {
    :adjusted(adjustment.adjust(work.traverse))
  } else {
    :rejected(blunders.suspects(work))
  }

  Report { checks, outcome }
}
