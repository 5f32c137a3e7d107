import test_tabs { css, open_tab }

test "every tool, ingredient and part has a drawing" with test_tabs {
  expect open_tab("/").count(css("svg.art")) == 7 + 7 + 16
}
