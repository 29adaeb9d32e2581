// Writes the text of a reply. README.md gives its format.
import ./request { Problem }

pub fn refusal(id: Str, problem: Problem) -> Text {
  place = if problem.line is some(line) { "line {line}: " } else { "" }
  "refused {id}\n{place}{problem.reason}\n"
}
