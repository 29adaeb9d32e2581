// The checks, the verdict that they give, and the adjustment.
import ../samples { changed, drift, example_loop, link, textbook_loop, without_foresight }
import ./expecting { expect_reply }

test "a traverse that closes" {
  expect_reply(changed(link, "1400 2200", "1400.006 2199.988"), """
    closes link
    length 600.000
    angles +0.0 limit 40.0 ok
    measured -0.006 +0.012 miss 0.013 ratio 1:44721
    balanced -0.006 +0.012 miss 0.013 ratio 1:44721 ok
    turn A +0.0
    turn B +0.0
    turn C +0.0
    turn Z +0.0
    leg A B +0.001 -0.002
    leg B C +0.002 -0.004
    leg C Z +0.003 -0.006
    point A 1000.000 2000.000
    point B 1100.001 1999.998
    point C 1100.003 2199.994
    point Z 1400.006 2199.988
    """)
}

test "a traverse with no closing angle" {
  expect_reply(without_foresight(link), """
    closes link
    length 600.000
    angles unchecked
    measured +0.000 +0.000 miss 0.000 ratio exact ok
    leg A B +0.000 +0.000
    leg B C +0.000 +0.000
    leg C Z +0.000 +0.000
    point A 1000.000 2000.000
    point B 1100.000 2000.000
    point C 1100.000 2200.000
    point Z 1400.000 2200.000
    """)
}

test "the example loop's measured miss isn't judged, since a balanced one follows" {
  expect_reply(example_loop, """
    closes job-17
    length 572.790
    angles +12.0 limit 44.7 ok
    measured +0.006 +0.004 miss 0.007 ratio 1:79431
    balanced +0.005 -0.001 miss 0.005 ratio 1:112333 ok
    turn A -2.4
    turn B -2.4
    turn C -2.4
    turn D -2.4
    turn A -2.4
    leg A B -0.001 +0.000
    leg B C -0.001 +0.000
    leg C D -0.002 +0.001
    leg D A -0.001 +0.000
    point A 1000.000 2000.000
    point B 1131.293 2069.120
    point C 1201.631 1969.554
    point D 1052.397 1881.735
    point A 1000.000 2000.000
    """)
}

test "the measured and the balanced miss each have their own line" {
  expect_reply(changed(link, "Z 90-00-00", "Z 90-00-20"), """
    ...
    measured +0.000 +0.000 miss 0.000 ratio exact
    balanced -0.010 +0.024 ...
    """)
}

test "a traverse closes if balancing its angles takes out the miss" {
  expect_reply(drift, """
    closes t
    length 400.000
    angles +45.0 limit 67.0 ok
    measured +0.044 +0.000 miss 0.044 ratio 1:9090
    balanced +0.000 +0.000 miss 0.000 ratio exact ok
    turn A -9.0
    turn B -9.0
    turn C -9.0
    turn D -9.0
    turn E -9.0
    leg A B +0.000 +0.000
    leg B C +0.000 +0.000
    leg C D +0.000 +0.000
    leg D E +0.000 +0.000
    point A 0.000 0.000
    point B 0.000 100.000
    point C 0.000 200.000
    point D 0.000 300.000
    point E 0.000 400.000
    """)
}

test "a traverse fails if it misses only once its angles are balanced" {
  text = changed(drift.replace("180-00-09", "180-00-00"), "E 180-00-00", "E 180-00-45")
  expect_reply(text, """
    fails t
    length 400.000
    angles +45.0 limit 67.0 ok
    measured +0.000 +0.000 miss 0.000 ratio exact
    balanced -0.044 +0.000 miss 0.044 ratio 1:9090 over
    suspects ...
    angle E booked 180-00-45.0 fits ...
    """)
}

test "the position is judged as measured if the angles are over, or unchecked" {
  expect_reply(drift.replace("180-00-09", "180-00-14"), """
    fails t
    length 400.000
    angles +70.0 limit 67.0 over
    measured +0.068 +0.000 miss 0.068 ratio 1:5882 over
    suspects ...
    """)
  expect_reply(changed(drift, "E 180-00-09\nforesight 0-00-00", "E"), """
    fails t
    length 400.000
    angles unchecked
    measured +0.044 +0.000 miss 0.044 ratio 1:9090 over
    suspects ...
    """)
}

test "after a bearing, the first correction is the second station's" {
  expect_reply(textbook_loop, "... ok\nturn B -2.2\nturn C -2.2\n...")
}
