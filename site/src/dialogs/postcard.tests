import test_tabs { css, open_tab, wait }
import ../driving { drive, orders_shown, stars_shown }

with test_tabs

test "a win at par earns three stars, and leads on to the next route" {
  tab = open_tab("/")
  drive(tab, "ESW")

  // The three orders burn 17, 11 and 24 cans, of 74.
  expect tab.texts(css(".postcard dd")) == ["3", "52", "22"]
  expect tab.attribute(css(".postcard .stars"), "aria-label") == "3 of 3 stars"
  tab.press("enter")
  expect tab.is_visible("2. Flagged Down") and tab.count(css(".postcard")) == 0
}

test "slower wins earn fewer stars, and the route keeps its best" {
  tab = open_tab("/")
  drive(tab, "WESWW")
  expect tab.texts(css(".orders .over")) == ["←", "←"]
  expect tab.count(css(".postcard .earned")) == 2
  expect tab.is_visible("All five are home. It can be done with 2 orders fewer.")
  tab.click("Drive it again")
  drive(tab, "SNEESW")
  expect tab.count(css(".postcard .earned")) == 1 and stars_shown(tab) == 2
}

test "a convoy that's home takes no more orders" {
  tab = open_tab("/")
  drive(tab, "ESW")
  tab.press("escape")
  tab.press("right")
  expect tab.count(css(".postcard")) == 0 and orders_shown(tab) == "→↓←"
}

test "no card comes if the last order is undone first" {
  tab = open_tab("/")
  drive(tab, "ES")
  tab.click("West")
  wait(1s)
  tab.click("Undo")
  wait(2s)
  expect tab.count(css(".postcard")) == 0
}

test "the last route leads back to the list" {
  tab = open_tab("/?route=12")
  drive(tab, "NESNSNSWSNNESENN")
  tab.click("More routes")
  expect tab.is_visible("3 of 36 stars")
}

test "the card doesn't land on top of the list of routes" {
  tab = open_tab("/")
  drive(tab, "ES")
  tab.click("West")
  tab.click("Routes")
  wait(3s)
  expect tab.texts(css("dialog h2")) == ["Routes"]
}

test "whichever dialog is opened before the card comes, the card waits for it to close" {
  (button, heading) = each(("Routes", "Routes"), ("Rules", "How to play"))
  tab = open_tab("/")
  drive(tab, "ES")
  tab.click("West")
  if each(false, true) {
    for key in ["z", "y"] { tab.press(key) }
  }

  wait(each(0ms, 500ms))
  tab.click(button)
  always(() => tab.texts(css("dialog h2")) == [heading], () => wait(3s))
  tab.press("escape")
  expect tab.texts(css("dialog h2")) == ["The mail got through"]
  tab.press("enter")
  expect tab.is_visible("2. Flagged Down") and tab.count(css("dialog")) == 0
}
