import ./samples { changed, link, without_foresight }

fn expect_answer(text: Str, lines: Str) { expect answer(text) == "{lines}\n" }

test "a refusal names its line" {
  expect_answer(changed(link, "270-00-00", "270-61-00"), """
    refused link
    line 9: an angle is 0-00-00 to 359-59-59.9
    """)
}

test "a traverse that closes" {
  expect_answer(changed(link, "1400 2200", "1400.006 2199.988"), """
    closes link
    length 600.000
    angles +0.0 limit 40.0 ok
    measured -0.006 +0.012 miss 0.013 ratio 1:44721 ok
    balanced -0.006 +0.012 miss 0.013 ratio 1:44721 ok
    """)
}

test "a traverse with no closing angle" {
  expect_answer(without_foresight(link), """
    closes link
    length 600.000
    angles unchecked
    measured +0.000 +0.000 miss 0.000 ratio exact ok
    """)
}

test "a traverse that fails" {
  expect_answer(changed(link, "C 270-00-00", "C 207-00-00"), """
    fails link
    length 600.000
    angles -226800.0 limit 40.0 over
    measured -163.803 +267.302 miss 313.499 ratio 1:1 over
    """)
}
