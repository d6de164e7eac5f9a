import test_tabs { css, open_tab }
import ../driving { orders_shown, tanks }

with test_tabs

test "pointing at a key shows what it would do, and does none of it" {
  tab = open_tab("/")
  tab.hover("West")

  // One joins Three at A2, and Two runs dry at B5. Four and Five are against ridges.
  expect tab.count(css(".arrow")) == 2
  expect tab.attribute(css(".arrow.truck-2"), "transform") == "translate(450,450) rotate(180)"
  expect tab.attribute(css(".arrow.truck-2"), "d")?.contains("H300v") == true
  expect tab.texts(css(".stop[transform='translate(50 150)']")) == ["17–18"]
  expect tab.texts(css(".stop[transform='translate(150 450)']")) == ["EMPTY"]
  expect tab.texts(css(".tank .change")) == ["→ 18", "→ 0", "→ 17", "", ""]
  expect tanks(tab) == "24 3 13 18 16" and orders_shown(tab) == ""

  tab.hover(css("h1"))
  expect tab.count(css(".arrow, .stop")) == 0
}

test "Shift and an arrow key look ahead, until Escape" {
  tab = open_tab("/")
  tab.press("shift+right")
  expect tab.count(css(".arrow")) == 5 and orders_shown(tab) == ""
  tab.press("escape")
  expect tab.count(css(".arrow")) == 0
}
