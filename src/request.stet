// Reads the text of a request. README.md gives its format.

const max_name_size = 20

fn is_name(word: Str) -> Bool {
  1 <= word.size <= max_name_size
    and word.bytes.all(c => c.is_letter() or c.is_digit() or c is '-' | '_' | '.')
}

// The words of a line, up to its comment.
fn words_of(line: Str) -> List<Str> { line.cut('#').0.words().list() }

// Returns the id that the client gave its request, or none if the text isn't a request.
pub fn read_id(text: Str) -> Text? {
  ["traverse", id] = words_of(text.cut('\n').0)[..] else return none
  if is_name(id) { id } else { none }
}
