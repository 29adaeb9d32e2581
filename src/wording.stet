// The text of a reply as README.md gives it, for claims. Nothing here runs, and it calls nothing in
// reply.stet, so that a slip there can't change both.
import ./adjustment { Adjustment }
import ./blunders { Guess, Suspect }
import ./closure { Closure, Vector }
import ./reduction { Fieldwork }
import ./report { Report, Retake }
import ./request { Request }
import ./slips { Slip }
import ./traverse { Traverse }
import ./units

spec fn line(words: [[u8]]) -> [u8] { words.join(" ") + "\n" }

spec fn length(thousandths: Int) -> [u8] { fixed_point_text(thousandths, 3) }

// It has three decimals, or four if the fourth isn't 0.
spec fn booked_length(ten_thousandths: Int) -> [u8] {
  if ten_thousandths % 10 == 0 {
    length(ten_thousandths / 10)
  } else {
    fixed_point_text(ten_thousandths, 4)
  }
}

spec fn seconds(tenths: Int) -> [u8] { fixed_point_text(tenths, 1) }

spec fn with_sign(steps: Int, decimals: Int) -> [u8] {
  (if steps < 0 { "" } else { "+" }) + fixed_point_text(steps, decimals)
}

spec fn angle(tenths: Int) -> [u8] {
  degrees = signed_decimal(tenths / 36_000)
  minutes = zero_padded(tenths % 36_000 / 600, 2)
  degrees + "-" + minutes + "-" + seconds(tenths % 600).pad_start(4, '0')
}

pub spec fn offset(east: Int, north: Int) -> [u8] { with_sign(east, 3) + " " + with_sign(north, 3) }

spec fn mark(is_ok: Bool) -> [u8] {
  if is_ok { "ok" } else { "over" }
}

pub spec fn position(traverse: Traverse, miss: Vector) -> [u8] {
  opaque

  distance = length(units.nearest(miss.length()))
  ratio = if closure.ratio_of(miss, traverse.length()) is some(n) {
    "1:" + signed_decimal(n)
  } else {
    "exact"
  }

  offset(miss.east, miss.north) + " miss " + distance + " ratio " + ratio
}

spec fn angles_line(traverse: Traverse, checks: Closure) -> [u8] {
  angles = checks.angles else return "angles unchecked\n"
  limit = seconds(closure.angle_limit(traverse))
  "angles " + with_sign(angles.miss, 1) + " limit " + limit + " " + mark(angles.is_ok) + "\n"
}

// The measured miss has no mark if a balanced one follows.
spec fn position_lines(traverse: Traverse, checks: Closure) -> [u8] {
  measured = "measured " + position(traverse, checks.measured.miss)
  balanced = checks.balanced else return measured + " " + mark(checks.measured.is_ok) + "\n"
  measured + "\n" + line(["balanced", position(traverse, balanced.miss), mark(balanced.is_ok)])
}

pub spec fn check_lines(traverse: Traverse, checks: Closure) -> [u8] {
  line(["length", length(traverse.distances.sum())])
    + angles_line(traverse, checks)
    + position_lines(traverse, checks)
}

spec fn name(request: Request, station: Int) -> [u8] { request.stations.get(station) else "" }

// After a bearing, the first angle is the second station's.
spec fn angle_name(request: Request, at: Int) -> [u8] {
  name(request, if request.work.traverse.opening is :bearing(_) { at + 1 } else { at })
}

spec fn leg_name(request: Request, leg: Int) -> [u8] {
  name(request, leg) + " " + name(request, leg + 1)
}

pub spec fn turn_lines(request: Request, corrections: [Int]) -> [u8] {
  correction = corrections.last() else return ""
  at = corrections.size - 1
  turn_lines(request, corrections[..at])
    + line(["turn", angle_name(request, at), with_sign(correction, 1)])
}

pub spec fn confirm_lines(request: Request, stations: [Size]) -> [u8] {
  station = stations.last() else return ""
  confirm_lines(request, stations[..stations.size - 1])
    + line(["confirm angle", name(request, station)])
}

// A leg that has a zenith or a scale gives its reduced distance, even if that's the booked one.
pub spec fn leg_ending(work: Fieldwork, leg: Int) -> [u8] {
  shot = work.shots.get(leg) else return ""
  has_factor = shot.zenith is not none or work.scale is not none
  if has_factor { " reduced " + length(work.traverse.distances[leg]) } else { "" }
}

pub spec fn leg_lines(request: Request, east: [Int], north: [Int]) -> [u8] {
  if east.size == 0 or north.size < east.size { return "" }
  leg = east.size - 1
  leg_lines(request, east[..leg], north) + line([
    "leg",
    leg_name(request, leg),
    offset(east[leg], north[leg]) + leg_ending(request.work, leg),
  ])
}

// The known ends are the request's own, to the last decimal.
pub spec fn coordinates(request: Request, station: Int, place: Vector) -> [u8] {
  Request { stations, booked_start, booked_end, .. } = request
  if station == 0 {
    return booked_length(booked_start.east) + " " + booked_length(booked_start.north)
  }

  if station >= stations.size - 1 {
    return booked_length(booked_end.east) + " " + booked_length(booked_end.north)
  }

  length(place.east) + " " + length(place.north)
}

pub spec fn point_lines(request: Request, places: [Vector]) -> [u8] {
  place = places.last() else return ""
  station = places.size - 1
  point_lines(request, places[..station])
    + line(["point", name(request, station), coordinates(request, station, place)])
}

pub spec fn adjustment_lines(request: Request, adjusted: Adjustment) -> [u8] {
  has_foresight = request.work.traverse.foresight is not none
  (if has_foresight { turn_lines(request, adjusted.angles) } else { "" })
    + leg_lines(request, adjusted.east, adjusted.north)
    + point_lines(request, adjusted.places)
}

// The names and the booked value are the request's own.
pub spec fn measurement(request: Request, guessed: Guess) -> [u8] {
  match guessed {
    :angle(at, _) => {
      booked = request.work.traverse.angles.get(at) else return ""
      "angle " + angle_name(request, at) + " booked " + angle(booked)
    }
    :booked_distance(leg, _) => {
      booked = request.work.shots.get(leg)?.distance else return ""
      "distance " + leg_name(request, leg) + " booked " + booked_length(booked)
    }
    :zenith(leg, _) => {
      shot = request.work.shots.get(leg) else return ""
      booked = shot.zenith else return ""
      "zenith " + leg_name(request, leg) + " booked " + angle(booked)
    }
  }
}

pub spec fn guess(request: Request, guessed: Guess) -> [u8] {
  fits = match guessed {
    :angle(_, value) => angle(value)
    :booked_distance(_, value) => booked_length(value)
    :zenith(_, value) => angle(value)
  }

  measurement(request, guessed) + " fits " + fits
}

spec fn slip_word(slip: Slip) -> [u8] {
  match slip {
    :wrong_way => "wrong-way"
    :swapped_digits => "swapped-digits"
    :wrong_digit => "wrong-digit"
    :unexplained => "unexplained"
  }
}

pub spec fn guess_lines(request: Request, shown: [Suspect]) -> [u8] {
  suspect = shown.last() else return ""
  guess_lines(request, shown[..shown.size - 1])
    + line([guess(request, suspect.guess), slip_word(suspect.slip)])
}

pub spec fn also_lines(request: Request, others: [Suspect]) -> [u8] {
  suspect = others.last() else return ""
  also_lines(request, others[..others.size - 1])
    + line(["also", measurement(request, suspect.guess)])
}

pub spec fn suspect_lines(request: Request, suspects: [Suspect]) -> [u8] {
  shown = min(suspects.size, 5)
  line(["suspects", signed_decimal(shown), "of", signed_decimal(suspects.size)])
    + guess_lines(request, suspects[..shown])
    + also_lines(request, suspects[shown..])
}

pub spec fn retake_line(retake: Retake?) -> [u8] {
  match retake {
    none => ""
    some(:angles) => "retake angles\n"
    some(:distances) => "retake distances\n"
    some(:everything) => "retake everything\n"
  }
}

// A traverse that fails gets no corrections and no coordinates.
pub spec fn verdict(id: [u8], request: Request, report: Report) -> [u8] {
  checks = check_lines(request.work.traverse, report.checks)
  match report.outcome {
    :adjusted(adjusted, to_confirm) => line(["closes", id])
      + checks
      + confirm_lines(request, to_confirm)
      + adjustment_lines(request, adjusted)
    :rejected(suspects, retake) =>
      line(["fails", id]) + checks + suspect_lines(request, suspects) + retake_line(retake)
  }
}
