import test_tabs { BrowserTab, css, open_blank_tab, open_tab, wait }
import ./driving { drive, open_saved, orders_shown, stars_shown, tanks }

with test_tabs

test "a reload keeps the orders, and they can still be undone" {
  tab = open_tab("/")
  drive(tab, "ES")
  tab.reload()
  expect tanks(tab) == "14 7 13 6 6"
  tab.click("Undo")
  tab.reload()
  expect orders_shown(tab) == "→"
}

test "two tabs each add their wins, and a slower win doesn't replace the best" {
  first = open_tab("/?route=1")
  second = open_tab("/?route=2")
  drive(first, "ES")
  drive(second, "NESW")
  drive(first, "W")
  first.reload()
  drive(first, "WESWW")
  expect first.is_visible("The mail got through")
  first.reload()
  first.click("Routes")
  expect first.texts(css(".score small"))[..3] == ["Par 3 · best 3", "Par 4 · best 4", "Par 5"]
  expect first.is_visible("6 of 36 stars")
}

test "saved orders that make no sense are dropped" {
  tab = open_saved("/", logbook: `{"unfinished": {"radio-check": ["east", "east", "east"]}}`)
  expect orders_shown(tab) == "→"
  tab.store(:local, "logbook", "not JSON")
  tab.reload()
  expect tanks(tab) == "24 3 13 18 16"
}

test "a logbook that an earlier version saved is still read" {
  saved = `{"best": {"dead-reckoning": 15}, `
    + `"unfinished": {"radio-check": ["south", "east", "north", "west"]}}`
  tab = open_saved("/?route=1", logbook: saved)
  expect orders_shown(tab) == "↓→↑←"
  tab.click("Routes")
  expect tab.texts(css(".score small"))[10] == "Par 14 · best 15"
  expect tab.is_visible("2 of 36 stars")
}

test "a tab that was left open goes on from the drive that another has made since" {
  forgotten = open_tab("/?route=12")
  other = open_tab("/?route=12")
  drive(other, "NESNSN")
  other.close()
  drive(forgotten, "S")
  forgotten.reload()
  expect orders_shown(forgotten) == "↑→↓↑↓↑↓"
}

test "Undo in a tab that was left open takes back one order of the other's drive, and not all" {
  forgotten = open_tab("/?route=12")
  drive(forgotten, "N")
  other = open_tab("/?route=12")
  drive(other, "ESNSN")
  other.close()
  forgotten.click("Undo")
  forgotten.reload()
  expect orders_shown(forgotten) == "↑→↓↑↓"
}

test "a tab that slept through another's drive catches up with it, and doesn't erase it" {
  key = each("up", "left", "z", "r")
  tab = open_tab("/?route=1")
  drive(tab, "ES")
  saved = `{"unfinished": {"radio-check": ["south", "east", "north"]}}`
  tab.store(:local, "logbook", saved, is_heard: false)
  tab.press(key)
  expect orders_shown(tab) == "↓→↑"
  tab.reload()
  expect orders_shown(tab) == "↓→↑"

  // West wins from what the tab was showing, so that still scores.
  expect stars_shown(tab) == (if key == "left" { 3 } else { 0 })
}

test "a win stays in its own tab, and another tab on that route is ready to drive it again" {
  (winner, other) = (open_tab("/?route=1"), open_tab("/?route=1"))
  drive(winner, "ESW")
  drive(open_tab("/?route=2"), "N")
  expect winner.is_visible("The mail got through") and orders_shown(winner) == "→↓←"
  expect orders_shown(other) == "" and stars_shown(other) == 3
}

test "a drive that can't be saved goes on, and the player is told" {
  tab = open_tab("/?route=12")
  drive(tab, "N")
  tab.set_storage_full(true)
  drive(tab, "ES")
  tab.hide()
  tab.show()
  wait(1s)
  expect orders_shown(tab) == "↑→↓"
  expect tab.is_visible("Your changes couldn't be saved on this device.")
}

test "orders that couldn't be saved stay in play when a tab on another route saves" {
  tab = open_tab("/?route=12")
  drive(tab, "N")
  tab.set_storage_full(true)
  drive(tab, "ES")
  tab.set_storage_full(false)
  drive(open_tab("/?route=1"), "E")
  drive(tab, "N")
  expect orders_shown(tab) == "↑→↓↑"
  expect tab.is_visible("Your changes couldn't be saved on this device.")
}
