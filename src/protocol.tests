import random
import ./replies/expecting { expect_reply, reply_to }
import ./samples {
  changed, collected_leg, collected_loop, drift, example_loop, hilly_loop, link, on_grid,
  route_north, textbook_loop, uphill, without_foresight,
}

test "a refusal names its line" {
  expect_reply(changed(link, "270-00-00", "270-61-00"), """
    refused link
    line 9: an angle is 0-00-00 to 359-59-59.9
    """)
}

test "a bearing after the first leg isn't taken for a turned angle" {
  expect_reply(
    """
      traverse t
      tolerance 20 1:10000
      known A 0 0
      known D 100 0
      bearing A 0-00-00 100
      station B 270-00-00 100
      bearing C 270-00-00 100
      station D
      """,
    "refused t\nline 7: only the first leg can have a bearing",
  )
}

test "a request can begin with a blank line, a comment or a byte order mark" {
  top = each("\n", "# Tuesday, north field\r\n", "\u{feff}")
  expect reply_to(top + link) == reply_to(link)
}

// Returns the same lines of words, with any spacing, comments, blank lines and line endings.
fn laid_out(edit rng: random.Rng, text: Str) -> Text {
  gaps = [" ", "\t", "  \t "]
  endings = ["\n", "\r\n", " \n", "#\n", " # traverse café\r\n"]
  var page: Text = if rng.chance(0.2) { "\u{feff}" } else { "" }
  for line in text.lines() {
    while rng.chance(0.3) { page.add(endings[rng.below(endings.size)]) }
    for word in line.words() { page.add(gaps[rng.below(gaps.size)] + word) }
    page.add(endings[rng.below(endings.size)])
  }

  page
}

test "how a request is laid out changes only the line that a refusal names" (seed: u32) {
  var rng = random.new(seed)
  for text in [link, textbook_loop, changed(link, "270-00", "207-00")] {
    expect reply_to(laid_out(edit rng, text)) == reply_to(text)
  }

  page = laid_out(edit rng, changed(link, "270-00-00", "270-61-00"))
  at = page.lines().find_where(line => line.contains("270-61-00")) else panic("it's still there")
  expect_reply(page, "refused link\nline {at + 1}: an angle is 0-00-00 to 359-59-59.9")
}

test "a traverse that closes" {
  expect_reply(changed(link, "1400 2200", "1400.006 2199.988"), """
    closes link
    length 600.000
    angles +0.0 limit 40.0 ok
    measured -0.006 +0.012 miss 0.013 ratio 1:44721
    balanced -0.006 +0.012 miss 0.013 ratio 1:44721 ok
    turn A +0.0
    turn B +0.0
    turn C +0.0
    turn Z +0.0
    leg A B +0.001 -0.002
    leg B C +0.002 -0.004
    leg C Z +0.003 -0.006
    point A 1000.000 2000.000
    point B 1100.001 1999.998
    point C 1100.003 2199.994
    point Z 1400.006 2199.988
    """)
}

test "a traverse with no closing angle" {
  expect_reply(without_foresight(link), """
    closes link
    length 600.000
    angles unchecked
    measured +0.000 +0.000 miss 0.000 ratio exact ok
    leg A B +0.000 +0.000
    leg B C +0.000 +0.000
    leg C Z +0.000 +0.000
    point A 1000.000 2000.000
    point B 1100.000 2000.000
    point C 1100.000 2200.000
    point Z 1400.000 2200.000
    """)
}

test "after a bearing, the first correction is the second station's" {
  expect_reply(textbook_loop, "... ok\nturn B -2.2\nturn C -2.2\n...")
}

test "the example loop's measured miss isn't judged, since a balanced one follows" {
  expect_reply(example_loop, """
    closes job-17
    length 572.790
    angles +12.0 limit 44.7 ok
    measured +0.006 +0.004 miss 0.007 ratio 1:79431
    balanced +0.005 -0.001 miss 0.005 ratio 1:112333 ok
    turn A -2.4
    turn B -2.4
    turn C -2.4
    turn D -2.4
    turn A -2.4
    leg A B -0.001 +0.000
    leg B C -0.001 +0.000
    leg C D -0.002 +0.001
    leg D A -0.001 +0.000
    point A 1000.000 2000.000
    point B 1131.293 2069.120
    point C 1201.631 1969.554
    point D 1052.397 1881.735
    point A 1000.000 2000.000
    """)
}

test "a traverse closes if balancing its angles takes out the miss" {
  expect_reply(drift, """
    closes t
    length 400.000
    angles +45.0 limit 67.0 ok
    measured +0.044 +0.000 miss 0.044 ratio 1:9090
    balanced +0.000 +0.000 miss 0.000 ratio exact ok
    turn A -9.0
    turn B -9.0
    turn C -9.0
    turn D -9.0
    turn E -9.0
    leg A B +0.000 +0.000
    leg B C +0.000 +0.000
    leg C D +0.000 +0.000
    leg D E +0.000 +0.000
    point A 0.000 0.000
    point B 0.000 100.000
    point C 0.000 200.000
    point D 0.000 300.000
    point E 0.000 400.000
    """)
}

test "a traverse fails if it misses only once its angles are balanced" {
  text = changed(drift.replace("180-00-09", "180-00-00"), "E 180-00-00", "E 180-00-45")
  expect_reply(text, """
    fails t
    length 400.000
    angles +45.0 limit 67.0 ok
    measured +0.000 +0.000 miss 0.000 ratio exact
    balanced -0.044 +0.000 miss 0.044 ratio 1:9090 over
    suspects ...
    angle E booked 180-00-45.0 fits ...
    """)
}

test "the position is judged as measured if the angles are over, or unchecked" {
  expect_reply(drift.replace("180-00-09", "180-00-14"), """
    fails t
    length 400.000
    angles +70.0 limit 67.0 over
    measured +0.068 +0.000 miss 0.068 ratio 1:5882 over
    suspects ...
    """)
  expect_reply(changed(drift, "E 180-00-09\nforesight 0-00-00", "E"), """
    fails t
    length 400.000
    angles unchecked
    measured +0.044 +0.000 miss 0.044 ratio 1:9090 over
    suspects ...
    """)
}

test "the measured and the balanced miss each have their own line" {
  expect_reply(changed(link, "Z 90-00-00", "Z 90-00-20"), """
    ...
    measured +0.000 +0.000 miss 0.000 ratio exact
    balanced -0.010 +0.024 ...
    """)
}

test "a request that's too small for its answer gets it once it's padded" {
  expect_reply("traverse a", "pad a 12")
  expect_reply("traverse a ", "pad a 12")
  expect_reply("traverse a \n", "refused a\nthe tolerance is missing")
}

test "any bytes after the first line get a reply, and a reply gets none" (rest: List<u8>) {
  expect answer(concat(["traverse a\n", rest])) is some(text) and answer(text) is none
}

test "the shortest request with an id of any size has room for its reply" {
  request = "traverse " + "x".repeat(each(1..=20))
  expect reply_to(request).size <= 3 * request.size
}

test "a scale applies to every leg, and to no known point, wherever it comes" {
  moved = changed(on_grid, "scale 0.9996\n", "") + "\nscale 0.9996"
  expect_reply(each<Str>(on_grid, moved), """
    closes t
    length 699.720
    angles unchecked
    measured +0.000 +0.000 miss 0.000 ratio exact ok
    leg A B +0.000 +0.000 reduced 399.840
    leg B C +0.000 +0.000 reduced 299.880
    point A 0.000 0.000
    point B 399.840 0.000
    point C 399.840 299.880
    """)
}

test "only the legs that have a zenith say what they're reduced to, on either face" {
  level = reply_to(example_loop)
  first = changed(level, "B C -0.001 +0.000", "B C -0.001 +0.000 reduced 121.906")
  expect reply_to(changed(hilly_loop(), "97-12-40", each("97-12-40", "262-47-20")))
    == changed(first, "C D -0.002 +0.001", "C D -0.002 +0.001 reduced 173.155")
}

test "a reduced distance of exactly a half goes up" {
  (first, second) = each(("", ""), (" 90-00-00", " 270-00-00"))
  grid = changed(changed(on_grid, "0.9996", "0.999995"), "399.840 299.880", "100.000 299.999")
  expect_reply(changed(changed(grid, " 400", " 100{first}"), " 300", " 300{second}"), """
    closes t
    length 399.999
    ...
    leg A B +0.000 +0.000 reduced 100.000
    leg B C +0.000 +0.000 reduced 299.999
    ...
    """)
}

test "a zenith and a scale are rounded together" {
  expect_reply(uphill, "closes t\n...\nleg A B +0.000 +0.000 reduced 98.441\n...")
}

test "a leg says what it's reduced to even where that changes nothing" {
  expect_reply(
    changed(link, "-00 200", each("-00 200 90-00-00", "-00 200\nscale 1")),
    "...\nleg B C +0.000 +0.000 reduced 200.000\n...",
  )
}

test "a zenith that's out of range, or isn't an angle, is refused" {
  zenith =
    each("44-59-59.9", "135-00-00.1", "180-00-00", "224-59-59.9", "315-00-00.1", "80", "90-60-00")
  expect_reply(
    changed(uphill, "80-00-00", zenith),
    "refused t\nline 6: a zenith is 45 to 135 or 225 to 315 degrees",
  )
}

test "a scale that's out of range, or isn't a plain decimal, is refused" {
  scale =
    each("0.98999999", "1.01000001", "0.999600001", "0.999600000", "9996e-4", "+1", "-1", "1,0")
  expect_reply(
    changed(uphill, "0.9996", scale),
    "refused t\nline 3: a scale is 0.99 to 1.01, with up to eight decimals",
  )
}

test "the ends of a zenith's range, and of a scale's, are accepted" {
  steep = changed(uphill, "80-00-00", each("45-00-00", "135-00-00", "225-00-00", "315-00-00"))
  (scale, length) = each(("0.99", "70.004"), ("1", "70.711"), ("1.01", "71.418"))
  expect_reply(changed(steep, "0.9996", scale), "fails t\nlength {length}\n...")
}

test "a second scale is refused" {
  expect_reply(uphill + "\nscale 1", "refused t\nline 8: there's already a scale")
}

test "a reduced distance that's too long is refused at its leg, wherever the scale comes" {
  long = changed(uphill, "100 80-00-00", "999999.999")
  why = "the reduced distance is over 999999.999"
  expect_reply(changed(long, "0.9996", "1.01"), "refused t\nline 6: {why}")
  expect_reply(changed(long, "scale 0.9996", "") + "\nscale 1.01", "refused t\nline 6: {why}")
}

test "the miss is between the rounded ends, and the ends keep every decimal" {
  expect_reply(
    """
      traverse t
      tolerance 20 1:10000
      known A -0.0005 -0.0004
      known C 100.0005 100.0000
      bearing A 90-00-00 100
      station B 90-00-00 100
      station C
      """,
    """
      closes t
      length 200.000
      angles unchecked
      measured -0.002 +0.000 miss 0.002 ratio 1:100000 ok
      leg A B +0.001 +0.000
      leg B C +0.001 +0.000
      point A -0.0005 -0.0004
      point B 100.000 0.000
      point C 100.0005 100.000
      """,
  )
}

// From there, the mast is 0.2 seconds east of north.
test "a loop starts and ends on its known point, to the fourth decimal" {
  turned = example_loop.replace("sight MAST", "sight 0-00-00.2")
  plain = reply_to(turned)
  expect reply_to(changed(example_loop, "1000.000 2000.000", "999.9995 2000.0004"))
    == plain.replace("point A 1000.000 2000.000", "point A 999.9995 2000.0004")
}

test "a coordinate is refused with a fifth decimal, or if it's out of range as written" {
  word = each("98.44200", "99999999.9991", "-99999999.9991")
  expect_reply(
    changed(collected_leg("100.0004"), "98.4420 0", each("{word} 0", "0 {word}")),
    "refused t\nline 5: a coordinate is -99999999.999 to 99999999.999, with up to four decimals",
  )
}

test "the ends of a coordinate's range are accepted with four decimals" {
  word = each("99999999.9990", "-99999999.9990")
  expect_reply(changed(collected_leg("100.0004"), "98.4420", word), "fails t\n...")
}

test "a fourth decimal of 0 changes nothing, whether the loop closes or fails" {
  plain = changed(example_loop, "173.155", each("173.155", "137.155", "173.255", "180.012"))
  zeros =
    plain.split('\n').map(line => line.words().map(word => with_zero(word)).join(" ")).join("\n")
  expect zeros.size == plain.size + 8 and reply_to(zeros) == reply_to(plain)
}

fn with_zero(word: Str) -> Text {
  if word.contains(".") { "{word}0" } else { word }
}

test "fourth decimals are rounded, and no leg says that it's reduced" {
  expect reply_to(collected_loop()) == reply_to(example_loop)

  shorter = changed(collected_loop(), "121.9055", "121.9054")
  expect reply_to(shorter) == reply_to(changed(example_loop, "121.906", "121.905"))
  expect_reply(shorter, "closes job-17\nlength 572.789\n...\npoint C 1201.630 1969.555\n...")
}

test "a reduced distance comes from all four decimals" {
  expect_reply(collected_leg("100.0004"), """
    closes t
    length 98.442
    angles unchecked
    measured +0.000 +0.000 miss 0.000 ratio exact ok
    leg A B +0.000 +0.000 reduced 98.442
    point A 0.000 0.000
    point B 98.442 0.000
    """)
}

test "a distance is refused with a fifth decimal, or if it's out of range as written" {
  expect_reply(
    collected_leg(each("100.00040", "0.0009", "999999.9991")),
    "refused t\nline 6: a distance is 0.001 to 999999.999, with up to four decimals",
  )
}

test "the ends of a distance's range are accepted with four decimals" {
  expect_reply(collected_leg(each("0.0010", "999999.9990")), "fails t\n...")
}

// Expects it to close, with just these lines between its `measured` line and its first leg.
fn expect_to_confirm(text: Str, lines: Str) {
  expect_reply(text, "closes t\n... ok\n{lines}leg A B ...")
  expect reply_to(text).count("confirm") == lines.count("confirm")
}

// One mark, copied from two control lists.
fn between_two_copies(first_angle: Str) -> Text {
  """
    traverse t
    tolerance 20 1:10000
    known MAST 1000 2500
    known A 1000.0004 2000
    known Z 1000.0005 2000
    backsight MAST
    station A {first_angle} 148.377
    station B 262-31-34 121.906
    station C 274-45-51 173.155
    station D 276-34-54 129.352
    station Z
    """
}

test "the first angle is to be confirmed if the ends are nearly one place, sound or not" {
  expect_reply(between_two_copies("26-14-09"), """
    closes t
    length 572.790
    angles unchecked
    measured +0.002 +0.007 miss 0.007 ratio 1:78678 ok
    confirm angle A
    leg A B -0.001 -0.002
    ...
    """)
  expect_to_confirm(between_two_copies("62-14-09"), "confirm angle A\n")
  expect_reply(
    changed(between_two_copies("26-14-09"), "1000.0005", "1000.0000"),
    "refused t\nline 11: a loop needs a closing angle and a foresight",
  )
}

// B stands on the end mark, and its angle should be 180-00-00.
const over_the_end = """
  traverse t
  tolerance 20 1:10000
  known A 0 0
  known Z 0 100
  bearing A 0-00-00 100
  station B 108-00-00 100
  station C 270-00-00 100
  station D 270-00-00 100
  station E 270-00-00 100
  station Z
  """

test "an angle on the end mark is to be confirmed, unless there's a closing angle" {
  expect_reply(over_the_end, """
    closes t
    length 500.000
    angles unchecked
    measured +0.000 +0.000 miss 0.000 ratio exact ok
    confirm angle B
    leg A B +0.000 +0.000
    leg B C +0.000 +0.000
    leg C D +0.000 +0.000
    leg D E +0.000 +0.000
    leg E Z +0.000 +0.000
    point A 0.000 0.000
    point B 0.000 100.000
    point C -95.106 130.902
    point D -64.204 226.007
    point E 30.902 195.106
    point Z 0.000 100.000
    """)
  sighted = changed(over_the_end, "108-00-00", "180-00-00") + " 270-00-00\nforesight 0-00-00"
  expect_reply(sighted, "closes t\n...")
  expect not reply_to(sighted).contains("confirm")
}

// B is 3 from the end, and A is 500.
const short_last_leg = """
  traverse t
  tolerance 20 1:10000
  known A 0 0
  known Z 0 500
  backsight 180-00-00
  station A 180-00-00 497
  station B 180-00-00 3
  station Z
  """

test "near the end is within 60 times the miss that's allowed, and no further" {
  (ratio, lines) = each(
    ("1:10000", "confirm angle B\n"),
    ("1:10001", ""),
    ("1:61", "confirm angle B\n"),
    ("1:60", "confirm angle A\nconfirm angle B\n"),
  )
  expect_to_confirm(changed(short_last_leg, "1:10000", ratio), lines)
}

// B is measured 3.010 from the end and adjusted to 3.000, or measured 2.990 and adjusted to 3.001.
test "it's the adjusted station that's near the end, or not" {
  (first, last, end, lines) =
    each(("497", "3", "500.010", "confirm angle B\n"), ("496.999", "3.001", "499.989", ""))
  text = changed(changed(short_last_leg, "-00 497", "-00 {first}"), "-00 3", "-00 {last}")
  expect_to_confirm(changed(text, "0 500", "0 {end}"), lines)
}

test "nearness is judged from the rounded end, by the reduced length" {
  expect_to_confirm(changed(short_last_leg, "0 500", "0 500.0004"), "confirm angle B\n")
  sloping = changed(short_last_leg, "-00 497", "-00 573.886 60-00-00")
  expect_to_confirm(sloping, "confirm angle B\n")
  expect_to_confirm(changed(sloping, "1:10000", "1:10001"), "")
}

test "a bearing isn't an angle to confirm, and a reply that fails has none" {
  given = changed(short_last_leg, "backsight 180-00-00\nstation A 180", "bearing A 0")
  expect_to_confirm(changed(given, "1:10000", "1:60"), "confirm angle B\n")
  misbooked = changed(short_last_leg, "497", "479")
  expect_reply(misbooked, "fails t\n...")
  expect not reply_to(misbooked).contains("confirm")
}

// Its lines are short, and its names are long.
fn terse_route(ratio: Int) -> Text {
  route_north(List.filled_by(41, at => at.zero_pad(20)), shot: "1", end: "42", ratio: ratio)
}

// Expects it to be told to pad to just a third of its whole reply, and returns that reply.
fn reply_once_padded(text: Str) -> Text {
  whole = reply_to(text.pad_end(max_datagram_size, '\n'))
  size = whole.size.ceil_div(3)
  expect_reply(text, "pad t {size}")
  expect_reply(text.pad_end(size - 1, '\n'), "pad t {size}")
  expect reply_to(text.pad_end(size, '\n')) == whole
  whole
}

test "the angles to confirm count toward a reply's size" {
  expect_reply(terse_route(ratio: 10_000), "closes t\n...")
  expect reply_once_padded(terse_route(ratio: 1)).count("\nconfirm angle ") == 41
}
