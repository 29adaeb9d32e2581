// What a reply that fails says to measure again.
import ../samples {
  changed, collected_leg, collected_loop, example_loop, hilly_loop, link, numbered_stations,
  on_grid, route_north, textbook_loop, without_foresight,
}
import ./expecting { expect_reply, reply_to }

test "a traverse that fails" {
  expect_reply(changed(link, "C 270-00-00", "C 207-00-00"), """
    fails link
    length 600.000
    angles -226800.0 limit 40.0 over
    measured -163.803 +267.302 miss 313.499 ratio 1:1 over
    suspects 1 of 1
    angle C booked 207-00-00.0 fits 270-00-00.0 swapped-digits
    """)
}

test "a suspect is named by its stations" {
  expect_reply(
    changed(link, "-00 200", "-00 217.53"),
    "...\nsuspects 1 of 1\ndistance B C booked 217.530 fits 200.000 unexplained",
  )
  expect_reply(
    changed(textbook_loop, "17-12-59", "33-33-33"),
    "...\nangle C booked 33-33-33.0 fits 17-12-...",
  )
}

test "a loop's first station is a suspect once for each of its two angles" {
  expect_reply(changed(example_loop, "203-53-44", "230-53-44"), """
    fails job-17
    ...
    suspects 2 of 2
    angle A booked 230-53-44.0 fits 203-53-44.0 swapped-digits
    angle A booked 62-14-09.0 fits 35-13-58.0 unexplained
    """)
}

test "a suspect distance is quoted without the scale" {
  expect_reply(changed(on_grid, "-00 300", "-00 310"), """
    fails t
    length 709.716
    angles unchecked
    measured +0.000 +9.996 miss 9.996 ratio 1:71 over
    suspects 1 of 1
    distance B C booked 310.000 fits 300.000 wrong-digit
    """)
}

test "a slip is found in the digits of a slope distance" {
  expect_reply(changed(hilly_loop(), "174.536", "147.536"), """
    fails job-17
    length 546.004
    angles +12.0 limit 44.7 ok
    measured +23.092 +13.588 miss 26.793 ratio 1:20
    balanced +23.091 +13.584 miss 26.790 ratio 1:20 over
    suspects 1 of 1
    distance C D booked 147.536 fits 174.536 swapped-digits
    """)
}

test "a slip is found in the digits of a zenith" {
  expect_reply(changed(hilly_loop(), "97-12-40", "79-12-40"), """
    fails job-17
    length 571.086
    angles +12.0 limit 44.7 ok
    measured +1.475 +0.868 miss 1.711 ratio 1:333
    balanced +1.474 +0.863 miss 1.708 ratio 1:334 over
    suspects 1 of 1
    zenith C D booked 79-12-40.0 fits 97-12-40.0 swapped-digits
    """)
}

test "a leg's distance stands for a bad zenith that no slip explains" {
  text = changed(hilly_loop(), "97-12-40", "103-47-15")
  expect_reply(text, "fails job-17\nlength 569.142\n...")
  expect reply_to(text).lines()[5..] is ["suspects 1 of 1", suspect]
    and suspect.words().list()[..]
      is ["distance", "C", "D", "booked", "174.536", "fits", fits, "unexplained"]
    and fits.to_float() is some(value)
    and value.is_near(178.287, 0.06)
}

test "a bad angle is found among distances with four decimals" {
  expect_reply(changed(collected_loop(), "274-45-51", "247-45-51"), """
    fails job-17
    length 572.790
    angles -97188.0 limit 44.7 over
    measured +8.157 -94.851 miss 95.201 ratio 1:6 over
    suspects 1 of 1
    angle C booked 247-45-51.0 fits 274-45-51.0 swapped-digits
    """)
}

test "a suspect distance is quoted with its fourth decimal, and slips are in its own digits" {
  (booked, fits) = each(
    ("137.1549", "173.1549 swapped-digits"),
    ("173.5149", "173.1549 swapped-digits"),
    ("178.1549", "173.1549 wrong-digit"),
    ("137.1595", "173.1595 swapped-digits"),
    ("190.0123", "173.159 unexplained"),
  )
  expect reply_to(changed(collected_loop(), "173.1549", booked)).lines()[6]
    == "distance C D booked {booked} fits {fits}"
}

test "a value that fits has a fourth decimal only if the booked one has" {
  (booked, quoted) =
    each(("123.4567", "123.4567 fits 100.0006"), ("123.4560", "123.456 fits 100.001"))
  expect_reply(collected_leg(booked), "...\ndistance A B booked {quoted} unexplained")
}

test "just five suspects get no other line" {
  text = reply_to(changed(example_loop, "62-14-09", "62-15-09"))
  expect text.lines()[4] == "suspects 5 of 5" and text.lines().size == 10
  expect not text.contains("also")
}

test "of more suspects than are shown, the likeliest comes first" {
  route = route_north(numbered_stations(7), shot: "100", end: "823")
  (from, to) = each(("S0", "S1"), ("S5", "S6"))
  expect_reply(
    changed(route, "{from} 180-00-00 100", "{from} 180-00-00 132"),
    "...\nsuspects 5 of 8\ndistance {from} {to} booked 132.000 fits 123.000 swapped-digits\n...",
  )
}

test "the suspects after the first five are named too" {
  route = route_north(["B", "C", "D", "E", "F", "G", "H"], shot: "100", end: "800")
  expect_reply(changed(route, "H 180-00-00 100", "H 180-00-00 112.345"), """
    fails t
    length 812.345
    angles unchecked
    measured +0.000 +12.345 miss 12.345 ratio 1:65 over
    suspects 5 of 8
    distance A B booked 100.000 fits 87.655 unexplained
    distance B C booked 100.000 fits 87.655 unexplained
    distance C D booked 100.000 fits 87.655 unexplained
    distance D E booked 100.000 fits 87.655 unexplained
    distance E F booked 100.000 fits 87.655 unexplained
    also distance F G booked 100.000
    also distance G H booked 100.000
    also distance H Z booked 112.345
    """)
}

fn seven_legs(shot: Str, end: Str) -> Text {
  route_north(["B", "C", "D", "E", "F", "G"], shot, end, ratio: 1000)
}

// Each 132 could be 123 with its digits swapped.
test "the other suspects come likeliest first, as they were booked" {
  expect_reply(
    changed(seven_legs("132.0000", end: "883"), "A 0-00-00 132.0000", "A 0-00-00 100.0004"),
    "...\nalso distance G Z booked 132.000\nalso distance A B booked 100.0004",
  )
}

test "a zenith or an angle can be among the other suspects" {
  expect_reply(
    seven_legs("100 80-00-00", end: "677.489"),
    "...\nalso zenith F G booked 80-00-00.0\nalso zenith G Z booked 80-00-00.0",
  )

  // Any angle could be the one that's 77 seconds out, but an earlier one fits the position worse.
  sighted = seven_legs("100", end: "700") + " 180-01-17\nforesight 0-00-00"
  expect_reply(sighted, "...\nalso angle C booked 180-00-00.0\nalso angle B booked 180-00-00.0")
}

test "when no one mistake explains the miss, the reply says where to start" {
  two_distances = changed(changed(link, "-00 300", "-00 317"), "-00 200", "-00 209")
  expect_reply(two_distances, "...\nsuspects 0 of 0\nretake distances")
  expect_reply(changed(two_distances, "270-00", "271-00"), "...\nsuspects 0 of 0\nretake angles")
  expect_reply(without_foresight(two_distances), "...\nsuspects 0 of 0\nretake everything")
}

test "two bad angles that cancel look like bad distances" {
  expect_reply(changed(changed(example_loop, "262-31-34", "263-31-34"), "276-34", "275-34"), """
    fails job-17
    length 572.790
    angles +12.0 limit 44.7 ok
    measured -3.252 +1.409 miss 3.544 ratio 1:161
    balanced -3.253 +1.405 miss 3.543 ratio 1:161 over
    suspects 0 of 0
    retake distances
    """)
}

// Its distances are exact, and each angle is 9 seconds too large.
test "nothing is to be retaken if balancing the angles takes out the miss" {
  expect_reply(
    """
      traverse drift
      tolerance 20 1:200000
      known A 0 0
      known Z 400 400
      backsight 180-00-00
      station A 180-00-09 400
      station B 270-00-09 400
      station Z 180-00-09
      foresight 90-00-00
      """,
    "...\npoint A 0.000 0.000\npoint B 0.000 400.000\npoint Z 400.000 400.000",
  )
}
