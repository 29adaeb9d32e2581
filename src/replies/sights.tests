// The azimuth of a backsight or a foresight.
import ../samples { changed, example_loop }
import ./expecting { expect_reply, reply_to }

// The azimuth from A to M is 36-52-11.6.
test "a sight on a known point keeps its tenths of a second" {
  text = """
    traverse t
    tolerance 20 1:10000
    known M 300 400
    known A 0 0
    known B 100 0
    backsight M
    station A 53-07-48.4 100
    station B 180-00-00
    foresight 90-00-00
    """
  expect_reply(text, "closes t\nlength 100.000\nangles +0.0 limit 28.2 ok\n...")
}

test "a sight uses all four decimals, and is the nearest tenth of a second" {
  (mast, azimuth) = each(
    ("1000.0000 2500.0000", "0-00-00"),
    ("1000.0001 2500.0004", "0-00-00"),
    ("1000.0005 2500.0004", "0-00-00.2"),
    ("-0.0005 2000.0005", "270-00-00.1"),
    ("1000.0005 2000.0004", "51-20-24.7"),
  )
  expect reply_to(changed(example_loop, "1000.000 2500.000", mast))
    == reply_to(example_loop.replace("sight MAST", "sight {azimuth}"))
}

test "a target that reads as an azimuth is a known point if one has that name" {
  expect reply_to(example_loop.replace("MAST", "90-00-00")) == reply_to(example_loop)
  expect_reply(
    example_loop.replace("sight MAST", "sight 90-00-00"),
    "closes job-17\n...\npoint C 969.554 1798.369\n...",
  )
}

const short_backsight = """
  traverse t
  tolerance 5 1:50000
  known A 0.0004 0
  known M 0.0005 -10
  known B 0.0004 1000
  backsight M
  station A 180-00-02.1 1000
  station B
  """

test "exact work closes on a short backsight whose points have fourth decimals" {
  expect_reply(short_backsight, """
    closes t
    length 1000.000
    angles unchecked
    measured +0.000 +0.000 miss 0.000 ratio exact ok
    leg A B +0.000 +0.000
    point A 0.0004 0.000
    point B 0.0004 1000.000
    """)
  expect_reply(
    changed(short_backsight, "0.0005 -10", "0.0001 0"),
    "refused t\nline 6: M is where the instrument stands",
  )
}

test "exact work closes on a short foresight whose points have fourth decimals" {
  text = """
    traverse t
    tolerance 5 1:50000
    known A 0.0004 0
    known F 0.0005 1010
    known B 0.0004 1000
    bearing A 0-00-00 1000
    station B 180-00-02.1
    foresight F
    """
  expect_reply(text, "closes t\nlength 1000.000\nangles +0.0 limit 5.0 ok\n...")
  expect_reply(
    changed(text, "0.0005 1010", "0.0001 1000"),
    "refused t\nline 8: F is where the instrument stands",
  )
}
