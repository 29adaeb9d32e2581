// When a loop needs a closing angle, and the wrong work that closes in one even so.
import ../samples { changed, example_loop, example_loop_ending }
import ./expecting { expect_reply }

test "a loop with a backsight and no foresight is refused, sound or not, by any name" {
  text = example_loop_ending(each("station A", "station A2\nknown A2 1000.000 2000.000"))
  expect_reply(changed(text, "62-14-09", each("62-14-09", "26-14-09")), """
    refused job-17
    line 10: a loop needs a closing angle and a foresight
    """)
}

test "a loop that opens with a bearing needs no foresight" {
  text = changed(example_loop_ending("station A"), "backsight MAST\nstation A", "bearing A")
  expect_reply(text, """
    closes job-17
    ...
    angles unchecked
    measured +0.006 +0.004 miss 0.007 ratio 1:79431 ok
    ...
    point C 1201.628 1969.549
    ...
    """)
}

test "known points that round alike are in the same place" {
  expect_reply(
    example_loop_ending("station A2\nknown A2 1000.0004 1999.9995"),
    "refused job-17\nline 10: a loop needs a closing angle and a foresight",
  )
  expect_reply(
    changed(example_loop, "1000.000 2500.000", "1000.0004 1999.9995"),
    "refused job-17\nline 5: MAST is where the instrument stands",
  )
}

test "a loop closes with a mistyped sight point, turned as a whole" {
  expect_reply(changed(example_loop, "MAST 1000.000", "MAST 1100.000"), """
    closes job-17
    ...
    balanced +0.005 -0.002 miss 0.005 ratio 1:106364 ok
    ...
    point C 1191.744 1930.603
    ...
    """)
}

test "a loop whose angles are all turned the wrong way closes as its mirror image" {
  var mirrored: Text = example_loop
  for (right, wrong) in [
    ("62-14-09", "297-45-51"),
    ("262-31-34", "97-28-26"),
    ("274-45-51", "85-14-09"),
    ("276-34-54", "83-25-06"),
    ("203-53-44", "156-06-16"),
  ] {
    mirrored = changed(mirrored, right, wrong)
  }

  expect_reply(mirrored, "closes job-17\n...\npoint C 798.369 1969.554\n...")
}

// The square's corners are truly at 0 0, 0 100, 100 100 and 100 0.
test "interior angles are right only if the loop is walked anticlockwise" {
  (azimuth, far_corner) = each(("90-00-00", "100.000 100.000"), ("0-00-00", "-100.000 100.000"))
  square = """
    traverse t
    tolerance 20 1:10000
    known A 0 0
    bearing A {azimuth} 100
    station B 90-00-00 100
    station C 90-00-00 100
    station D 90-00-00 100
    station A 90-00-00
    foresight {azimuth}
    """
  expect_reply(square, "closes t\n...\npoint C {far_corner}\n...")
}
