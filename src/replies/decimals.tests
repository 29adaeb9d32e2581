// Coordinates and distances that have a fourth decimal.
import ../samples { changed, collected_leg, collected_loop, example_loop }
import ./expecting { expect_reply, reply_to }

test "the miss is between the rounded ends, and the ends keep every decimal" {
  expect_reply(
    """
      traverse t
      tolerance 20 1:10000
      known A -0.0005 -0.0004
      known C 100.0005 100.0000
      bearing A 90-00-00 100
      station B 90-00-00 100
      station C
      """,
    """
      closes t
      length 200.000
      angles unchecked
      measured -0.002 +0.000 miss 0.002 ratio 1:100000 ok
      leg A B +0.001 +0.000
      leg B C +0.001 +0.000
      point A -0.0005 -0.0004
      point B 100.000 0.000
      point C 100.0005 100.000
      """,
  )
}

// From there, the mast is 0.2 seconds east of north.
test "a loop starts and ends on its known point, to the fourth decimal" {
  turned = example_loop.replace("sight MAST", "sight 0-00-00.2")
  plain = reply_to(turned)
  expect reply_to(changed(example_loop, "1000.000 2000.000", "999.9995 2000.0004"))
    == plain.replace("point A 1000.000 2000.000", "point A 999.9995 2000.0004")
}

test "fourth decimals are rounded, and no leg says that it's reduced" {
  expect reply_to(collected_loop()) == reply_to(example_loop)

  shorter = changed(collected_loop(), "121.9055", "121.9054")
  expect reply_to(shorter) == reply_to(changed(example_loop, "121.906", "121.905"))
  expect_reply(shorter, "closes job-17\nlength 572.789\n...\npoint C 1201.630 1969.555\n...")
}

test "a reduced distance comes from all four decimals" {
  expect_reply(collected_leg("100.0004"), """
    closes t
    length 98.442
    angles unchecked
    measured +0.000 +0.000 miss 0.000 ratio exact ok
    leg A B +0.000 +0.000 reduced 98.442
    point A 0.000 0.000
    point B 98.442 0.000
    """)
}

fn with_zero(word: Str) -> Text {
  if word.contains(".") { "{word}0" } else { word }
}

test "a fourth decimal of 0 changes nothing, whether the loop closes or fails" {
  plain = changed(example_loop, "173.155", each("173.155", "137.155", "173.255", "180.012"))
  zeros =
    plain.split('\n').map(line => line.words().map(word => with_zero(word)).join(" ")).join("\n")
  expect zeros.size == plain.size + 8 and reply_to(zeros) == reply_to(plain)
}

test "the ends of a coordinate's range are accepted with four decimals" {
  word = each("99999999.9990", "-99999999.9990")
  expect_reply(changed(collected_leg("100.0004"), "98.4420", word), "fails t\n...")
}

test "a coordinate is refused with a fifth decimal, or if it's out of range as written" {
  word = each("98.44200", "99999999.9991", "-99999999.9991")
  expect_reply(
    changed(collected_leg("100.0004"), "98.4420 0", each("{word} 0", "0 {word}")),
    "refused t\nline 5: a coordinate is -99999999.999 to 99999999.999, with up to four decimals",
  )
}

test "the ends of a distance's range are accepted with four decimals" {
  expect_reply(collected_leg(each("0.0010", "999999.9990")), "fails t\n...")
}

test "a distance is refused with a fifth decimal, or if it's out of range as written" {
  expect_reply(
    collected_leg(each("100.00040", "0.0009", "999999.9991")),
    "refused t\nline 6: a distance is 0.001 to 999999.999, with up to four decimals",
  )
}
