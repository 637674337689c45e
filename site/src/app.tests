import test_tabs { css, open_tab }

test "Mr Pell's clock shows ten past" with test_tabs {
  expect open_tab("/").attribute(css(".minute-hand"), "transform") == "rotate(60)"
}
