// How a request's lines are read, and how one is refused. request.tests has the rest of the
// refusals.
import random
import ../samples { changed, example_loop, link, lone_leg, textbook_loop }
import ./expecting { expect_reply, reply_to }

test "a request can begin with a blank line, a comment or a byte order mark" {
  top = each("\n", "# Tuesday, north field\r\n", "\u{feff}")
  expect reply_to(top + link) == reply_to(link)
}

// Returns the same lines of words, with any spacing, comments, blank lines and line endings.
fn laid_out(edit rng: random.Rng, text: Str) -> Text {
  gaps = [" ", "\t", "  \t "]
  endings = ["\n", "\r\n", " \n", "#\n", " # traverse café\r\n"]
  var page: Text = if rng.chance(0.2) { "\u{feff}" } else { "" }
  for line in text.lines() {
    while rng.chance(0.3) { page.add(endings[rng.below(endings.size)]) }
    for word in line.words() { page.add(gaps[rng.below(gaps.size)] + word) }
    page.add(endings[rng.below(endings.size)])
  }

  page
}

test "how a request is laid out changes only the line that a refusal names" (seed: u32) {
  var rng = random.new(seed)
  for text in [link, textbook_loop, changed(link, "270-00", "207-00")] {
    expect reply_to(laid_out(edit rng, text)) == reply_to(text)
  }

  page = laid_out(edit rng, changed(link, "270-00-00", "270-61-00"))
  at = page.lines().find_where(line => line.contains("270-61-00")) else panic("it's still there")
  expect_reply(page, "refused link\nline {at + 1}: an angle is 0-00-00 to 359-59-59.9")
}

test "the stations can come before the other lines, and those in any order" {
  reordered = """
    traverse job-17
    station A 62-14-09 148.377
    station B 262-31-34 121.906
    station C 274-45-51 173.155
    station D 276-34-54 129.352
    station A 203-53-44
    foresight MAST
    backsight MAST
    known A 1000.000 2000.000
    known MAST 1000.000 2500.000
    tolerance 20 1:10000
    """
  expect reply_to(reordered) == reply_to(example_loop)
}

test "a name has up to 20 letters, digits, dashes, underscores and dots" {
  name = "abcdefghij-_.ABC1234"
  expect_reply(lone_leg.replace("B", name), "closes t\n...\npoint {name} 0.000 100.000")
  expect_reply(
    lone_leg.replace("B", "{name}5"),
    "refused t\nline 4: a name has up to 20 of A-Z a-z 0-9 - _ .",
  )
}

test "a name in another case is another name" {
  expect_reply(
    changed(lone_leg, "station B", "station b"),
    "refused t\nline 6: a traverse can't start or end at unknown b",
  )
}

test "the ends of a tolerance's range are accepted" {
  expect_reply(changed(lone_leg, "20 1:10000", each("3600 1:1000000", "0.1 1:1")), "closes t\n...")
}

test "a tolerance that's out of range, or has a second decimal, is refused" {
  expect_reply(
    changed(lone_leg, "20 1:10000", each("3600.1 1:1", "20 1:1000001", "20.05 1:100")),
    "refused t\nline 2: a tolerance is 0.1 to 3600 seconds, and then 1:1 to 1:1000000",
  )
}

test "a second heading is refused" {
  expect_reply(
    lone_leg + "\ntraverse t",
    "refused t\nline 7: the keyword is unknown, or has the wrong number of values",
  )
}

test "a refusal names its line" {
  expect_reply(changed(link, "270-00-00", "270-61-00"), """
    refused link
    line 9: an angle is 0-00-00 to 359-59-59.9
    """)
}

test "a bearing after the first leg isn't taken for a turned angle" {
  expect_reply(
    """
      traverse t
      tolerance 20 1:10000
      known A 0 0
      known D 100 0
      bearing A 0-00-00 100
      station B 270-00-00 100
      bearing C 270-00-00 100
      station D
      """,
    "refused t\nline 7: only the first leg can have a bearing",
  )
}
