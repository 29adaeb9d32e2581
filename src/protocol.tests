import ./samples { changed, link, textbook_loop, without_foresight }

fn expect_answer(text: Str, lines: Str) { expect answer(text) == "{lines}\n" }

test "a refusal names its line" {
  expect_answer(changed(link, "270-00-00", "270-61-00"), """
    refused link
    line 9: an angle is 0-00-00 to 359-59-59.9
    """)
}

test "a traverse that closes" {
  expect_answer(changed(link, "1400 2200", "1400.006 2199.988"), """
    closes link
    length 600.000
    angles +0.0 limit 40.0 ok
    measured -0.006 +0.012 miss 0.013 ratio 1:44721 ok
    balanced -0.006 +0.012 miss 0.013 ratio 1:44721 ok
    turn A +0.0
    turn B +0.0
    turn C +0.0
    turn Z +0.0
    leg A B +0.001 -0.002
    leg B C +0.002 -0.004
    leg C Z +0.003 -0.006
    point A 1000.000 2000.000
    point B 1100.001 1999.998
    point C 1100.003 2199.994
    point Z 1400.006 2199.988
    """)
}

test "a traverse with no closing angle" {
  expect_answer(without_foresight(link), """
    closes link
    length 600.000
    angles unchecked
    measured +0.000 +0.000 miss 0.000 ratio exact ok
    leg A B +0.000 +0.000
    leg B C +0.000 +0.000
    leg C Z +0.000 +0.000
    point A 1000.000 2000.000
    point B 1100.000 2000.000
    point C 1100.000 2200.000
    point Z 1400.000 2200.000
    """)
}

test "after a bearing, the first correction is the second station's" {
  expect answer(textbook_loop) is some(text) and text.contains(" ok\nturn B -2.2\nturn C -2.2\n")
}

test "a traverse that fails" {
  expect_answer(changed(link, "C 270-00-00", "C 207-00-00"), """
    fails link
    length 600.000
    angles -226800.0 limit 40.0 over
    measured -163.803 +267.302 miss 313.499 ratio 1:1 over
    """)
}
