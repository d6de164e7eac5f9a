import test_tabs { css, open_tab, wait }
import ../driving { orders_shown, tanks }

with test_tabs

test "a route is chosen from the list, even in the middle of a drive, and Back returns" {
  tab = open_tab("/")
  tab.click("East")
  tab.click("Routes")
  tab.click(css("a[href$='route=3']"))
  wait(2s)
  expect tab.count(css("dialog")) == 0 and tab.is_visible("3. Soft Going")
  expect tanks(tab) == "11 20 19 12 22" and tab.is_disabled("Undo")
  expect tab.attribute(css(".board .marker"), "transform") == "translate(650 350)"
  expect tab.count(css(".board .ripples")) == 7
  tab.back()
  expect tab.is_visible("1. Radio Check") and orders_shown(tab) == "→"
}
