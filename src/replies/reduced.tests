// Distances that are reduced by a zenith or a scale.
import ../samples { changed, example_loop, hilly_loop, link, on_grid, uphill }
import ./expecting { expect_reply, reply_to }

test "a scale applies to every leg, and to no known point, wherever it comes" {
  moved = changed(on_grid, "scale 0.9996\n", "") + "\nscale 0.9996"
  expect_reply(each<Str>(on_grid, moved), """
    closes t
    length 699.720
    angles unchecked
    measured +0.000 +0.000 miss 0.000 ratio exact ok
    leg A B +0.000 +0.000 reduced 399.840
    leg B C +0.000 +0.000 reduced 299.880
    point A 0.000 0.000
    point B 399.840 0.000
    point C 399.840 299.880
    """)
}

test "only the legs that have a zenith say what they're reduced to, on either face" {
  level = reply_to(example_loop)
  first = changed(level, "B C -0.001 +0.000", "B C -0.001 +0.000 reduced 121.906")
  expect reply_to(changed(hilly_loop(), "97-12-40", each("97-12-40", "262-47-20")))
    == changed(first, "C D -0.002 +0.001", "C D -0.002 +0.001 reduced 173.155")
}

test "a leg says what it's reduced to even where that changes nothing" {
  expect_reply(
    changed(link, "-00 200", each("-00 200 90-00-00", "-00 200\nscale 1")),
    "...\nleg B C +0.000 +0.000 reduced 200.000\n...",
  )
}

test "a zenith and a scale are rounded together" {
  expect_reply(uphill, "closes t\n...\nleg A B +0.000 +0.000 reduced 98.441\n...")
}

test "a reduced distance of exactly a half goes up" {
  (first, second) = each(("", ""), (" 90-00-00", " 270-00-00"))
  grid = changed(changed(on_grid, "0.9996", "0.999995"), "399.840 299.880", "100.000 299.999")
  expect_reply(changed(changed(grid, " 400", " 100{first}"), " 300", " 300{second}"), """
    closes t
    length 399.999
    ...
    leg A B +0.000 +0.000 reduced 100.000
    leg B C +0.000 +0.000 reduced 299.999
    ...
    """)
}

test "the ends of a zenith's range, and of a scale's, are accepted" {
  steep = changed(uphill, "80-00-00", each("45-00-00", "135-00-00", "225-00-00", "315-00-00"))
  (scale, length) = each(("0.99", "70.004"), ("1", "70.711"), ("1.01", "71.418"))
  expect_reply(changed(steep, "0.9996", scale), "fails t\nlength {length}\n...")
}

test "a zenith that's out of range, or isn't an angle, is refused" {
  zenith =
    each("44-59-59.9", "135-00-00.1", "180-00-00", "224-59-59.9", "315-00-00.1", "80", "90-60-00")
  expect_reply(
    changed(uphill, "80-00-00", zenith),
    "refused t\nline 6: a zenith is 45 to 135 or 225 to 315 degrees",
  )
}

test "a scale that's out of range, or isn't a plain decimal, is refused" {
  scale =
    each("0.98999999", "1.01000001", "0.999600001", "0.999600000", "9996e-4", "+1", "-1", "1,0")
  expect_reply(
    changed(uphill, "0.9996", scale),
    "refused t\nline 3: a scale is 0.99 to 1.01, with up to eight decimals",
  )
}

test "a second scale is refused" {
  expect_reply(uphill + "\nscale 1", "refused t\nline 8: there's already a scale")
}

test "a reduced distance that's too long is refused at its leg, wherever the scale comes" {
  long = changed(uphill, "100 80-00-00", "999999.999")
  why = "the reduced distance is over 999999.999"
  expect_reply(changed(long, "0.9996", "1.01"), "refused t\nline 6: {why}")
  expect_reply(changed(long, "scale 0.9996", "") + "\nscale 1.01", "refused t\nline 6: {why}")
}
