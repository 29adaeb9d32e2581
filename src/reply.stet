// Writes the text of a reply, from what report.stet has decided. README.md gives its format.
import ./adjustment { Adjustment }
import ./blunders { Guess, Suspect }
import ./closure { Closure, Vector }
import ./reduction { Fieldwork }
import ./report { Report, Retake }
import ./request { Problem, Request }
import ./traverse { Traverse }
import ./units { angle_text, booked_text, length_text, seconds_text }
import ./wording

const max_suspects_in_full = 5

pub fn refusal(id: Str, problem: Problem) -> Text {
  place = if problem.line is some(line) { "line {line}: " } else { "" }
  "refused {id}\n{place}{problem.reason}\n"
}

pub fn plea_for_padding(id: Str, request_size: Int) -> Text { "pad {id} {request_size}\n" }

pub fn verdict(id: Str, request: Request, report: Report) -> Text {
  claim result == wording.verdict(id, request, report)

  checks = check_lines(request.work.traverse, report.checks)
  match report.outcome {
    :adjusted(adjusted, to_confirm) => {
      var text = "closes {id}\n{checks}"
      add_confirm_lines(edit text, request, to_confirm)
      add_adjustment_lines(edit text, request, adjusted)
      text
    }
    :rejected(suspects, retake) =>
      "fails {id}\n{checks}{suspect_lines(request, suspects)}{retake_line(retake)}"
  }
}

fn check_lines(traverse: Traverse, checks: Closure) -> Text {
  claim result == wording.check_lines(traverse, checks)

  length = length_text(traverse.length())
  "length {length}\n{angles_line(traverse, checks)}{position_lines(traverse, checks)}"
}

fn angles_line(traverse: Traverse, checks: Closure) -> Text {
  angles = checks.angles else return "angles unchecked\n"
  limit = seconds_text(closure.angle_limit(traverse))
  "angles {signed(seconds_text(angles.miss))} limit {limit} {mark(angles.is_ok)}\n"
}

// Only the miss that's judged has a mark. That's the balanced one if there is one, and an `over` on
// the measured one could then appear in a reply that closes.
fn position_lines(traverse: Traverse, checks: Closure) -> Text {
  measured = miss_text(traverse, checks.measured.miss)
  match checks.balanced {
    some(balanced) =>
      "measured {measured}\nbalanced {miss_text(traverse, balanced.miss)} {mark(balanced.is_ok)}\n"
    none => "measured {measured} {mark(checks.measured.is_ok)}\n"
  }
}

fn add_confirm_lines(edit text: Text, request: Request, stations: [Size]) {
  claim text == old text + wording.confirm_lines(request, stations)

  for station in stations { text.add("confirm angle {request.stations[station]}\n") }
}

// These lines are most of a reply, so they're added to it in place and not copied there.
fn add_adjustment_lines(edit text: Text, request: Request, adjusted: Adjustment) {
  claim text == old text + wording.adjustment_lines(request, adjusted)

  if request.work.traverse.foresight is not none {
    add_turn_lines(edit text, request, adjusted.angles)
  }

  add_leg_lines(edit text, request, adjusted)
  add_point_lines(edit text, request, adjusted.places)
}

fn add_turn_lines(edit text: Text, request: Request, corrections: [Int]) {
  claim text == old text + wording.turn_lines(request, corrections)

  for at, correction in corrections {
    invariant text == old text + wording.turn_lines(request, corrections[..at])

    station = at + request.work.traverse.opening.first_turn()
    text.add("turn {request.stations[station]} {signed(seconds_text(correction))}\n")
  }
}

fn add_leg_lines(edit text: Text, request: Request, adjusted: Adjustment) {
  claim text == old text + wording.leg_lines(request, adjusted.east, adjusted.north)

  names = request.stations
  for leg, east in adjusted.east {
    invariant text == old text + wording.leg_lines(request, adjusted.east[..leg], adjusted.north)

    correction = Vector { east, north: adjusted.north[leg] }
    reduced = reduced_text(request.work, leg)
    text.add("leg {names[leg]} {names[leg + 1]} {offset_text(correction)}{reduced}\n")
  }
}

fn add_point_lines(edit text: Text, request: Request, places: [Vector]) {
  claim text == old text + wording.point_lines(request, places)

  for station, place in places {
    invariant text == old text + wording.point_lines(request, places[..station])

    text.add("point {request.stations[station]} {place_text(request, station, place)}\n")
  }
}

// The ends were rounded for the adjustment. They're written as given, so that they don't move.
fn place_text(request: Request, station: Size, place: Vector) -> Text {
  claim result == wording.coordinates(request, station, place)

  if 0 < station < request.stations.size - 1 {
    return "{length_text(place.east)} {length_text(place.north)}"
  }

  booked = if station == 0 { request.booked_start } else { request.booked_end }
  "{booked_text(booked.east)} {booked_text(booked.north)}"
}

fn reduced_text(work: Fieldwork, leg: Size) -> Text {
  claim result == wording.leg_ending(work, leg)

  if work.shots[leg].zenith is none and work.scale is none { return "" }
  " reduced {length_text(work.traverse.distances[leg])}"
}

fn suspect_lines(request: Request, suspects: [Suspect]) -> Text {
  claim result == wording.suspect_lines(request, suspects)

  shown = suspects.first_items(max_suspects_in_full)
  var text = "suspects {shown.size} of {suspects.size}\n"
  spec heading = text
  for rank, suspect in shown {
    invariant text == heading + wording.guess_lines(request, shown[..rank])

    text.add("{guess_text(request, suspect.guess)} {suspect.slip.word}\n")
  }

  others = suspects[shown.size..]
  spec likeliest = text
  for rank, suspect in others {
    invariant text == likeliest + wording.also_lines(request, others[..rank])

    text.add("also {measurement_text(request, suspect.guess)}\n")
  }

  text
}

fn retake_line(retake: Retake?) -> Text {
  claim result == wording.retake_line(retake)

  if retake is some(work) { "retake {work.name}\n" } else { "" }
}

fn guess_text(request: Request, guess: Guess) -> Text {
  claim result == wording.guess(request, guess)

  fits = match guess {
    :angle(_, value) => angle_text(value)
    :booked_distance(_, value) => booked_text(value)
    :zenith(_, value) => angle_text(value)
  }

  "{measurement_text(request, guess)} fits {fits}"
}

// The booked value comes straight from the request, which the search can't change.
fn measurement_text(request: Request, guess: Guess) -> Text {
  claim result == wording.measurement(request, guess)

  Request { stations: names, work: Fieldwork { traverse, shots, .. }, .. } = request
  match guess {
    :angle(at, _) => {
      name = names[at + traverse.opening.first_turn()]
      "angle {name} booked {angle_text(traverse.angles[at])}"
    }
    :booked_distance(at, _) => {
      booked = booked_text(shots[at].distance)
      "distance {names[at]} {names[at + 1]} booked {booked}"
    }
    :zenith(at, _) => {
      booked = angle_text(shots[at].zenith else panic("only a zenith that was booked is suspected"))
      "zenith {names[at]} {names[at + 1]} booked {booked}"
    }
  }
}

fn miss_text(traverse: Traverse, miss: Vector) -> Text {
  claim result == wording.position(traverse, miss)

  distance = length_text(units.nearest(miss.length()))
  ratio = if closure.ratio_of(miss, traverse.length()) is some(n) { "1:{n}" } else { "exact" }
  "{offset_text(miss)} miss {distance} ratio {ratio}"
}

fn offset_text(offset: Vector) -> Text {
  claim result == wording.offset(offset.east, offset.north)

  "{signed(length_text(offset.east))} {signed(length_text(offset.north))}"
}

fn signed(number: Str) -> Text {
  if number.starts_with("-") { number } else { "+{number}" }
}

fn mark(is_ok: Bool) -> Str {
  if is_ok { "ok" } else { "over" }
}
