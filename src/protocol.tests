import random
import ./replies/expecting { expect_reply, reply_to }
import ./samples {
  changed, collected_leg, collected_loop, example_loop, hilly_loop, link, on_grid, route_north,
  textbook_loop, uphill,
}

test "a refusal names its line" {
  expect_reply(changed(link, "270-00-00", "270-61-00"), """
    refused link
    line 9: an angle is 0-00-00 to 359-59-59.9
    """)
}

test "a bearing after the first leg isn't taken for a turned angle" {
  expect_reply(
    """
      traverse t
      tolerance 20 1:10000
      known A 0 0
      known D 100 0
      bearing A 0-00-00 100
      station B 270-00-00 100
      bearing C 270-00-00 100
      station D
      """,
    "refused t\nline 7: only the first leg can have a bearing",
  )
}

test "a request can begin with a blank line, a comment or a byte order mark" {
  top = each("\n", "# Tuesday, north field\r\n", "\u{feff}")
  expect reply_to(top + link) == reply_to(link)
}

// Returns the same lines of words, with any spacing, comments, blank lines and line endings.
fn laid_out(edit rng: random.Rng, text: Str) -> Text {
  gaps = [" ", "\t", "  \t "]
  endings = ["\n", "\r\n", " \n", "#\n", " # traverse café\r\n"]
  var page: Text = if rng.chance(0.2) { "\u{feff}" } else { "" }
  for line in text.lines() {
    while rng.chance(0.3) { page.add(endings[rng.below(endings.size)]) }
    for word in line.words() { page.add(gaps[rng.below(gaps.size)] + word) }
    page.add(endings[rng.below(endings.size)])
  }

  page
}

test "how a request is laid out changes only the line that a refusal names" (seed: u32) {
  var rng = random.new(seed)
  for text in [link, textbook_loop, changed(link, "270-00", "207-00")] {
    expect reply_to(laid_out(edit rng, text)) == reply_to(text)
  }

  page = laid_out(edit rng, changed(link, "270-00-00", "270-61-00"))
  at = page.lines().find_where(line => line.contains("270-61-00")) else panic("it's still there")
  expect_reply(page, "refused link\nline {at + 1}: an angle is 0-00-00 to 359-59-59.9")
}

test "a request that's too small for its answer gets it once it's padded" {
  expect_reply("traverse a", "pad a 12")
  expect_reply("traverse a ", "pad a 12")
  expect_reply("traverse a \n", "refused a\nthe tolerance is missing")
}

test "any bytes after the first line get a reply, and a reply gets none" (rest: List<u8>) {
  expect answer(concat(["traverse a\n", rest])) is some(text) and answer(text) is none
}

test "the shortest request with an id of any size has room for its reply" {
  request = "traverse " + "x".repeat(each(1..=20))
  expect reply_to(request).size <= 3 * request.size
}

test "a scale applies to every leg, and to no known point, wherever it comes" {
  moved = changed(on_grid, "scale 0.9996\n", "") + "\nscale 0.9996"
  expect_reply(each<Str>(on_grid, moved), """
    closes t
    length 699.720
    angles unchecked
    measured +0.000 +0.000 miss 0.000 ratio exact ok
    leg A B +0.000 +0.000 reduced 399.840
    leg B C +0.000 +0.000 reduced 299.880
    point A 0.000 0.000
    point B 399.840 0.000
    point C 399.840 299.880
    """)
}

test "only the legs that have a zenith say what they're reduced to, on either face" {
  level = reply_to(example_loop)
  first = changed(level, "B C -0.001 +0.000", "B C -0.001 +0.000 reduced 121.906")
  expect reply_to(changed(hilly_loop(), "97-12-40", each("97-12-40", "262-47-20")))
    == changed(first, "C D -0.002 +0.001", "C D -0.002 +0.001 reduced 173.155")
}

test "a reduced distance of exactly a half goes up" {
  (first, second) = each(("", ""), (" 90-00-00", " 270-00-00"))
  grid = changed(changed(on_grid, "0.9996", "0.999995"), "399.840 299.880", "100.000 299.999")
  expect_reply(changed(changed(grid, " 400", " 100{first}"), " 300", " 300{second}"), """
    closes t
    length 399.999
    ...
    leg A B +0.000 +0.000 reduced 100.000
    leg B C +0.000 +0.000 reduced 299.999
    ...
    """)
}

test "a zenith and a scale are rounded together" {
  expect_reply(uphill, "closes t\n...\nleg A B +0.000 +0.000 reduced 98.441\n...")
}

test "a leg says what it's reduced to even where that changes nothing" {
  expect_reply(
    changed(link, "-00 200", each("-00 200 90-00-00", "-00 200\nscale 1")),
    "...\nleg B C +0.000 +0.000 reduced 200.000\n...",
  )
}

test "a zenith that's out of range, or isn't an angle, is refused" {
  zenith =
    each("44-59-59.9", "135-00-00.1", "180-00-00", "224-59-59.9", "315-00-00.1", "80", "90-60-00")
  expect_reply(
    changed(uphill, "80-00-00", zenith),
    "refused t\nline 6: a zenith is 45 to 135 or 225 to 315 degrees",
  )
}

test "a scale that's out of range, or isn't a plain decimal, is refused" {
  scale =
    each("0.98999999", "1.01000001", "0.999600001", "0.999600000", "9996e-4", "+1", "-1", "1,0")
  expect_reply(
    changed(uphill, "0.9996", scale),
    "refused t\nline 3: a scale is 0.99 to 1.01, with up to eight decimals",
  )
}

test "the ends of a zenith's range, and of a scale's, are accepted" {
  steep = changed(uphill, "80-00-00", each("45-00-00", "135-00-00", "225-00-00", "315-00-00"))
  (scale, length) = each(("0.99", "70.004"), ("1", "70.711"), ("1.01", "71.418"))
  expect_reply(changed(steep, "0.9996", scale), "fails t\nlength {length}\n...")
}

test "a second scale is refused" {
  expect_reply(uphill + "\nscale 1", "refused t\nline 8: there's already a scale")
}

test "a reduced distance that's too long is refused at its leg, wherever the scale comes" {
  long = changed(uphill, "100 80-00-00", "999999.999")
  why = "the reduced distance is over 999999.999"
  expect_reply(changed(long, "0.9996", "1.01"), "refused t\nline 6: {why}")
  expect_reply(changed(long, "scale 0.9996", "") + "\nscale 1.01", "refused t\nline 6: {why}")
}

test "the miss is between the rounded ends, and the ends keep every decimal" {
  expect_reply(
    """
      traverse t
      tolerance 20 1:10000
      known A -0.0005 -0.0004
      known C 100.0005 100.0000
      bearing A 90-00-00 100
      station B 90-00-00 100
      station C
      """,
    """
      closes t
      length 200.000
      angles unchecked
      measured -0.002 +0.000 miss 0.002 ratio 1:100000 ok
      leg A B +0.001 +0.000
      leg B C +0.001 +0.000
      point A -0.0005 -0.0004
      point B 100.000 0.000
      point C 100.0005 100.000
      """,
  )
}

// From there, the mast is 0.2 seconds east of north.
test "a loop starts and ends on its known point, to the fourth decimal" {
  turned = example_loop.replace("sight MAST", "sight 0-00-00.2")
  plain = reply_to(turned)
  expect reply_to(changed(example_loop, "1000.000 2000.000", "999.9995 2000.0004"))
    == plain.replace("point A 1000.000 2000.000", "point A 999.9995 2000.0004")
}

test "a coordinate is refused with a fifth decimal, or if it's out of range as written" {
  word = each("98.44200", "99999999.9991", "-99999999.9991")
  expect_reply(
    changed(collected_leg("100.0004"), "98.4420 0", each("{word} 0", "0 {word}")),
    "refused t\nline 5: a coordinate is -99999999.999 to 99999999.999, with up to four decimals",
  )
}

test "the ends of a coordinate's range are accepted with four decimals" {
  word = each("99999999.9990", "-99999999.9990")
  expect_reply(changed(collected_leg("100.0004"), "98.4420", word), "fails t\n...")
}

test "a fourth decimal of 0 changes nothing, whether the loop closes or fails" {
  plain = changed(example_loop, "173.155", each("173.155", "137.155", "173.255", "180.012"))
  zeros =
    plain.split('\n').map(line => line.words().map(word => with_zero(word)).join(" ")).join("\n")
  expect zeros.size == plain.size + 8 and reply_to(zeros) == reply_to(plain)
}

fn with_zero(word: Str) -> Text {
  if word.contains(".") { "{word}0" } else { word }
}

test "fourth decimals are rounded, and no leg says that it's reduced" {
  expect reply_to(collected_loop()) == reply_to(example_loop)

  shorter = changed(collected_loop(), "121.9055", "121.9054")
  expect reply_to(shorter) == reply_to(changed(example_loop, "121.906", "121.905"))
  expect_reply(shorter, "closes job-17\nlength 572.789\n...\npoint C 1201.630 1969.555\n...")
}

test "a reduced distance comes from all four decimals" {
  expect_reply(collected_leg("100.0004"), """
    closes t
    length 98.442
    angles unchecked
    measured +0.000 +0.000 miss 0.000 ratio exact ok
    leg A B +0.000 +0.000 reduced 98.442
    point A 0.000 0.000
    point B 98.442 0.000
    """)
}

test "a distance is refused with a fifth decimal, or if it's out of range as written" {
  expect_reply(
    collected_leg(each("100.00040", "0.0009", "999999.9991")),
    "refused t\nline 6: a distance is 0.001 to 999999.999, with up to four decimals",
  )
}

test "the ends of a distance's range are accepted with four decimals" {
  expect_reply(collected_leg(each("0.0010", "999999.9990")), "fails t\n...")
}

// Its lines are short, and its names are long.
fn terse_route(ratio: Int) -> Text {
  route_north(List.filled_by(41, at => at.zero_pad(20)), shot: "1", end: "42", ratio: ratio)
}

// Expects it to be told to pad to just a third of its whole reply, and returns that reply.
fn reply_once_padded(text: Str) -> Text {
  whole = reply_to(text.pad_end(max_datagram_size, '\n'))
  size = whole.size.ceil_div(3)
  expect_reply(text, "pad t {size}")
  expect_reply(text.pad_end(size - 1, '\n'), "pad t {size}")
  expect reply_to(text.pad_end(size, '\n')) == whole
  whole
}

test "the angles to confirm count toward a reply's size" {
  expect_reply(terse_route(ratio: 10_000), "closes t\n...")
  expect reply_once_padded(terse_route(ratio: 1)).count("\nconfirm angle ") == 41
}
