// How a test gets a reply and checks it.
import ../protocol

pub fn reply_to(request: Str) -> Text { protocol.answer(request) else panic("that's a request") }

// Expects just these lines, where `...` stands for any text that the test isn't about.
pub fn expect_reply(request: Str, lines: Str) {
  (reply, pattern) = (reply_to(request), "{lines}\n")

  // Unlike `expect matches(…)`, this shows the reply if it fails, and where the two differ.
  expect reply == if matches(reply, pattern) { reply } else { pattern }
}

fn matches(text: Str, pattern: Str) -> Bool {
  parts = pattern.split_text("...")
  if parts.size == 1 { return text == pattern }
  var rest = text.strip_prefix(parts[0]) else return false
  for part in parts[1..parts.size - 1] { rest = rest.cut_text(part).1 else return false }
  rest.ends_with(parts[parts.size - 1])
}

test matches {
  "abc", "abc"      => true
  "abc", "ab"       => false
  "abc", "a...c"    => true
  "abc", "...b..."  => true
  "abc", "b..."     => false
  "abc", "...b"     => false
  "abc", "...b...a" => false
  "abc", "...x..."  => false
  "abc", "ab...bc"  => false
}
