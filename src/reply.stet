// Writes the text of a reply. README.md gives its format.
import ./closure { Closure, PositionCheck }
import ./request { Problem, Request }
import ./traverse { Traverse }
import ./units { length_text, seconds_text }

pub fn refusal(id: Str, problem: Problem) -> Text {
  place = if problem.line is some(line) { "line {line}: " } else { "" }
  "refused {id}\n{place}{problem.reason}\n"
}

pub fn verdict(id: Str, request: Request, checks: Closure) -> Text {
  word = if checks.closes() { "closes" } else { "fails" }
  "{word} {id}\n{closure_lines(request.traverse, checks)}"
}

fn closure_lines(traverse: Traverse, checks: Closure) -> Text {
  var text = "length {length_text(traverse.length())}\n"
  if checks.angles is some(angles) {
    limit = seconds_text(closure.angle_limit(traverse))
    text.add("angles {signed(seconds_text(angles.miss))} limit {limit} {mark(angles.is_ok)}\n")
  } else {
    text.add("angles unchecked\n")
  }

  text.add("measured {position_text(traverse, checks.measured)}\n")
  if checks.balanced is some(balanced) {
    text.add("balanced {position_text(traverse, balanced)}\n")
  }

  text
}

fn position_text(traverse: Traverse, position: PositionCheck) -> Text {
  PositionCheck { miss, is_ok } = position
  distance = length_text(units.nearest(miss.length()))
  ratio = if closure.ratio_of(miss, traverse.length()) is some(n) { "1:{n}" } else { "exact" }
  "{offset_text(miss)} miss {distance} ratio {ratio} {mark(is_ok)}"
}

fn offset_text(offset: closure.Vector) -> Text {
  "{signed(length_text(offset.east))} {signed(length_text(offset.north))}"
}

fn signed(number: Str) -> Text {
  if number.starts_with("-") { number } else { "+{number}" }
}

fn mark(is_ok: Bool) -> Str {
  if is_ok { "ok" } else { "over" }
}
