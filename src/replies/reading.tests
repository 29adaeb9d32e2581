// How a request's lines are read, and how one is refused. request.tests has the rest of the
// refusals.
import random
import ../samples { changed, link, textbook_loop }
import ./expecting { expect_reply, reply_to }

test "a request can begin with a blank line, a comment or a byte order mark" {
  top = each("\n", "# Tuesday, north field\r\n", "\u{feff}")
  expect reply_to(top + link) == reply_to(link)
}

// Returns the same lines of words, with any spacing, comments, blank lines and line endings.
fn laid_out(edit rng: random.Rng, text: Str) -> Text {
  gaps = [" ", "\t", "  \t "]
  endings = ["\n", "\r\n", " \n", "#\n", " # traverse café\r\n"]
  var page: Text = if rng.chance(0.2) { "\u{feff}" } else { "" }
  for line in text.lines() {
    while rng.chance(0.3) { page.add(endings[rng.below(endings.size)]) }
    for word in line.words() { page.add(gaps[rng.below(gaps.size)] + word) }
    page.add(endings[rng.below(endings.size)])
  }

  page
}

test "how a request is laid out changes only the line that a refusal names" (seed: u32) {
  var rng = random.new(seed)
  for text in [link, textbook_loop, changed(link, "270-00", "207-00")] {
    expect reply_to(laid_out(edit rng, text)) == reply_to(text)
  }

  page = laid_out(edit rng, changed(link, "270-00-00", "270-61-00"))
  at = page.lines().find_where(line => line.contains("270-61-00")) else panic("it's still there")
  expect_reply(page, "refused link\nline {at + 1}: an angle is 0-00-00 to 359-59-59.9")
}

test "a refusal names its line" {
  expect_reply(changed(link, "270-00-00", "270-61-00"), """
    refused link
    line 9: an angle is 0-00-00 to 359-59-59.9
    """)
}

test "a bearing after the first leg isn't taken for a turned angle" {
  expect_reply(
    """
      traverse t
      tolerance 20 1:10000
      known A 0 0
      known D 100 0
      bearing A 0-00-00 100
      station B 270-00-00 100
      bearing C 270-00-00 100
      station D
      """,
    "refused t\nline 7: only the first leg can have a bearing",
  )
}
