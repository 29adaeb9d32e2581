// The angles to confirm, when a traverse closes with no foresight.
import ../samples { changed }
import ./expecting { expect_reply, reply_to }

// Expects it to close, with just these lines between its `measured` line and its first leg.
fn expect_to_confirm(text: Str, lines: Str) {
  expect_reply(text, "closes t\n... ok\n{lines}leg A B ...")
  expect reply_to(text).count("confirm") == lines.count("confirm")
}

// One mark, copied from two control lists.
fn between_two_copies(first_angle: Str) -> Text {
  """
    traverse t
    tolerance 20 1:10000
    known MAST 1000 2500
    known A 1000.0004 2000
    known Z 1000.0005 2000
    backsight MAST
    station A {first_angle} 148.377
    station B 262-31-34 121.906
    station C 274-45-51 173.155
    station D 276-34-54 129.352
    station Z
    """
}

test "the first angle is to be confirmed if the ends are nearly one place, sound or not" {
  expect_reply(between_two_copies("26-14-09"), """
    closes t
    length 572.790
    angles unchecked
    measured +0.002 +0.007 miss 0.007 ratio 1:78678 ok
    confirm angle A
    leg A B -0.001 -0.002
    ...
    """)
  expect_to_confirm(between_two_copies("62-14-09"), "confirm angle A\n")
  expect_reply(
    changed(between_two_copies("26-14-09"), "1000.0005", "1000.0000"),
    "refused t\nline 11: a loop needs a closing angle and a foresight",
  )
}

// B stands on the end mark, and its angle should be 180-00-00.
const over_the_end = """
  traverse t
  tolerance 20 1:10000
  known A 0 0
  known Z 0 100
  bearing A 0-00-00 100
  station B 108-00-00 100
  station C 270-00-00 100
  station D 270-00-00 100
  station E 270-00-00 100
  station Z
  """

test "an angle on the end mark is to be confirmed, unless there's a closing angle" {
  expect_reply(over_the_end, """
    closes t
    length 500.000
    angles unchecked
    measured +0.000 +0.000 miss 0.000 ratio exact ok
    confirm angle B
    leg A B +0.000 +0.000
    leg B C +0.000 +0.000
    leg C D +0.000 +0.000
    leg D E +0.000 +0.000
    leg E Z +0.000 +0.000
    point A 0.000 0.000
    point B 0.000 100.000
    point C -95.106 130.902
    point D -64.204 226.007
    point E 30.902 195.106
    point Z 0.000 100.000
    """)
  sighted = changed(over_the_end, "108-00-00", "180-00-00") + " 270-00-00\nforesight 0-00-00"
  expect_reply(sighted, "closes t\n...")
  expect not reply_to(sighted).contains("confirm")
}

// B is 3 from the end, and A is 500.
const short_last_leg = """
  traverse t
  tolerance 20 1:10000
  known A 0 0
  known Z 0 500
  backsight 180-00-00
  station A 180-00-00 497
  station B 180-00-00 3
  station Z
  """

test "near the end is within 60 times the miss that's allowed, and no further" {
  (ratio, lines) = each(
    ("1:10000", "confirm angle B\n"),
    ("1:10001", ""),
    ("1:61", "confirm angle B\n"),
    ("1:60", "confirm angle A\nconfirm angle B\n"),
  )
  expect_to_confirm(changed(short_last_leg, "1:10000", ratio), lines)
}

// B is measured 3.010 from the end and adjusted to 3.000, or measured 2.990 and adjusted to 3.001.
test "it's the adjusted station that's near the end, or not" {
  (first, last, end, lines) =
    each(("497", "3", "500.010", "confirm angle B\n"), ("496.999", "3.001", "499.989", ""))
  text = changed(changed(short_last_leg, "-00 497", "-00 {first}"), "-00 3", "-00 {last}")
  expect_to_confirm(changed(text, "0 500", "0 {end}"), lines)
}

test "nearness is judged from the rounded end, by the reduced length" {
  expect_to_confirm(changed(short_last_leg, "0 500", "0 500.0004"), "confirm angle B\n")
  sloping = changed(short_last_leg, "-00 497", "-00 573.886 60-00-00")
  expect_to_confirm(sloping, "confirm angle B\n")
  expect_to_confirm(changed(sloping, "1:10000", "1:10001"), "")
}

test "a bearing isn't an angle to confirm, and a reply that fails has none" {
  given = changed(short_last_leg, "backsight 180-00-00\nstation A 180", "bearing A 0")
  expect_to_confirm(changed(given, "1:10000", "1:60"), "confirm angle B\n")
  misbooked = changed(short_last_leg, "497", "479")
  expect_reply(misbooked, "fails t\n...")
  expect not reply_to(misbooked).contains("confirm")
}
