import test_tabs { css, open_tab }

test "the map has its landmarks and its sand in the right squares" with test_tabs {
  tab = open_tab("/")
  expect tab.attribute(css(".outpost"), "transform") == "translate(650 50)"
  expect tab.attribute(css(".depot"), "transform") == "translate(50 350)"
  expect tab.attribute(css(".marker"), "transform") == "translate(650 350)"
  expect tab.count(css(".ripples")) == 7
}
