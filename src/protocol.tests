import random
import ./replies/expecting { expect_reply, reply_to }
import ./samples { changed, link, route_north, textbook_loop }

test "a refusal names its line" {
  expect_reply(changed(link, "270-00-00", "270-61-00"), """
    refused link
    line 9: an angle is 0-00-00 to 359-59-59.9
    """)
}

test "a bearing after the first leg isn't taken for a turned angle" {
  expect_reply(
    """
      traverse t
      tolerance 20 1:10000
      known A 0 0
      known D 100 0
      bearing A 0-00-00 100
      station B 270-00-00 100
      bearing C 270-00-00 100
      station D
      """,
    "refused t\nline 7: only the first leg can have a bearing",
  )
}

test "a request can begin with a blank line, a comment or a byte order mark" {
  top = each("\n", "# Tuesday, north field\r\n", "\u{feff}")
  expect reply_to(top + link) == reply_to(link)
}

// Returns the same lines of words, with any spacing, comments, blank lines and line endings.
fn laid_out(edit rng: random.Rng, text: Str) -> Text {
  gaps = [" ", "\t", "  \t "]
  endings = ["\n", "\r\n", " \n", "#\n", " # traverse café\r\n"]
  var page: Text = if rng.chance(0.2) { "\u{feff}" } else { "" }
  for line in text.lines() {
    while rng.chance(0.3) { page.add(endings[rng.below(endings.size)]) }
    for word in line.words() { page.add(gaps[rng.below(gaps.size)] + word) }
    page.add(endings[rng.below(endings.size)])
  }

  page
}

test "how a request is laid out changes only the line that a refusal names" (seed: u32) {
  var rng = random.new(seed)
  for text in [link, textbook_loop, changed(link, "270-00", "207-00")] {
    expect reply_to(laid_out(edit rng, text)) == reply_to(text)
  }

  page = laid_out(edit rng, changed(link, "270-00-00", "270-61-00"))
  at = page.lines().find_where(line => line.contains("270-61-00")) else panic("it's still there")
  expect_reply(page, "refused link\nline {at + 1}: an angle is 0-00-00 to 359-59-59.9")
}

test "a request that's too small for its answer gets it once it's padded" {
  expect_reply("traverse a", "pad a 12")
  expect_reply("traverse a ", "pad a 12")
  expect_reply("traverse a \n", "refused a\nthe tolerance is missing")
}

test "any bytes after the first line get a reply, and a reply gets none" (rest: List<u8>) {
  expect answer(concat(["traverse a\n", rest])) is some(text) and answer(text) is none
}

test "the shortest request with an id of any size has room for its reply" {
  request = "traverse " + "x".repeat(each(1..=20))
  expect reply_to(request).size <= 3 * request.size
}

// Its lines are short, and its names are long.
fn terse_route(ratio: Int) -> Text {
  route_north(List.filled_by(41, at => at.zero_pad(20)), shot: "1", end: "42", ratio: ratio)
}

// Expects it to be told to pad to just a third of its whole reply, and returns that reply.
fn reply_once_padded(text: Str) -> Text {
  whole = reply_to(text.pad_end(max_datagram_size, '\n'))
  size = whole.size.ceil_div(3)
  expect_reply(text, "pad t {size}")
  expect_reply(text.pad_end(size - 1, '\n'), "pad t {size}")
  expect reply_to(text.pad_end(size, '\n')) == whole
  whole
}

test "the angles to confirm count toward a reply's size" {
  expect_reply(terse_route(ratio: 10_000), "closes t\n...")
  expect reply_once_padded(terse_route(ratio: 1)).count("\nconfirm angle ") == 41
}
