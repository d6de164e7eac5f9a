import test_tabs { css, open_blank_tab, open_tab, wait }
import ./driving {
  drive, follow, fueled_link, heading, link_to, open_link, open_saved, orders_shown, radio_says,
  small_link, stars_shown, tanks,
}
import ./fixtures { small, vast }

with test_tabs

test "a link opens its route, with a par that the page works out, and it plays like any other" {
  tab = open_link("{small_link}&par=9")
  expect heading(tab) == "A homemade route" and tab.is_visible("Par 5")
  expect tab.texts(css(".tank .place")) == ["A1", "B1", "C1", "A2", "D3"]
  drive(tab, "E")
  tab.click("Hint")
  wait(1s)
  expect radio_says(tab) == "Scout here. You can't finish from here. Undo 1 order."
  tab.click("Undo")
  drive(tab, "NWEWS")
  expect tab.count(css(".postcard .earned")) == 3 and tanks(tab) == "1 0 0 0 0"
  expect tab.texts(css(".postcard dd")) == ["5", "19", "1"]
  tab.click("More routes")
  expect tab.is_visible("0 of 36 stars")
}

test "a score and a drive go with the map, the trucks and the fuel, whatever the title" {
  tab = open_link(small_link)
  drive(tab, "NWEWS")
  tab.click("Drive it again")
  drive(tab, "N")
  follow(tab, "{small_link}&title=%3Cb%3ESalt%20%26%20Sand")
  expect heading(tab) == "<b>Salt & Sand" and tab.count(css("h2 b")) == 0
  expect stars_shown(tab) == 3 and orders_shown(tab) == "↑"

  // The same trucks, written another way.
  follow(tab, "/?trucks=A01.04-B1.4-C1.4-A2.4-D3%2E4&map={small.map}")
  expect stars_shown(tab) == 3 and orders_shown(tab) == "↑"

  follow(tab, fueled_link)
  expect tab.is_visible("Par 4") and stars_shown(tab) == 0 and orders_shown(tab) == ""
  drive(tab, "ESSW")
  expect tanks(tab) == "2 2 2 1 1" and stars_shown(tab) == 3
}

test "a made route's id, which scores are saved under, stays as it is" {
  id = "made:{small.map}:{small.trucks}"
  tab = open_saved(small_link, logbook: `{"best": {"` + id + `": 6}}`)
  wait(1s)
  expect stars_shown(tab) == 2
}

test "an exact copy of one of the twelve has its own score and drive" {
  tab = open_tab("/?route=1")
  drive(tab, "E")
  follow(tab, "/?map=ggggggo-ggggrrg-rrrgrgg-rgggggg-dgggggg&trucks=C2.24-E5.3-A2.13-B4.18-A1.16")
  expect orders_shown(tab) == "" and heading(tab) == "A homemade route"
  drive(tab, "ESW")
  expect stars_shown(tab) == 3
  tab.visit("/?route=1")
  expect orders_shown(tab) == "→" and stars_shown(tab) == 0
}

test "tabs on a made route share its drive, and leave another's alone" {
  (first, second) = (open_link(small_link), open_link("{small_link}&title=Salt"))
  other = open_link(fueled_link)
  drive(first, "N")
  drive(other, "E")
  drive(second, "W")
  expect [first, second, other].map(orders_shown) == ["↑←", "↑←", "→"]
  expect heading(first) == "A homemade route" and heading(second) == "Salt"
}

test "Back returns to a made route and its drive" {
  tab = open_link(small_link)
  drive(tab, "N")
  tab.click("Routes")
  tab.click(css("a[href$='route=3']"))
  tab.back()
  wait(1s)
  expect heading(tab) == "A homemade route" and orders_shown(tab) == "↑"
}

test "trucks that start on one square keep their own fuel until the first order" {
  tab = open_link("/?map=dor-rrr-rrr&trucks=A1.10-A1.0-A1.0-A1.0-A1.0")
  expect tanks(tab) == "10 0 0 0 0" and tab.texts(css(".fuel-tag")) == ["0–10"]
  drive(tab, "N")
  expect tanks(tab) == "2 2 2 2 2" and orders_shown(tab) == "↑"
}

test "a link that can't be played says why, saves nothing, and leads to the first unwon route" {
  set_time_limit(120s)
  (address, notice) = each(
    (small_link.replace("-D3.4", ""), "That link is malformed. It doesn't have five trucks."),
    (
      small_link.replace("A1.4", "A1.25"),
      "That link's route is illegal. Truck 1 has more than 24 cans.",
    ),
    (small_link.replace("A1.4", "C2.4"), "That link's route is illegal. Truck 1 is on a ridge."),
    (
      small_link.replace("gsrg", "gsr"),
      "That link is malformed. Its map's rows aren't all the same length.",
    ),
    (small_link.replace(".4", ".3"), "That link's route is unwinnable. No orders can win it."),
    (small_link.replace("map=", "mop="), "That link is malformed. It has no map."),
    (
      small_link.replace("gsrg", "%ff%g"),
      "That link is malformed. Its map has a letter that stands for no ground.",
    ),
    (
      small_link.replace("D3.4", "D3.x"),
      "That link is malformed. Truck 5's square and fuel can't be read.",
    ),
    (
      small_link.replace("A1.4", "Z9223372036854775807.9223372036854775807"),
      "That link's route is illegal. Truck 1 is off the map. Truck 1 has more than 24 cans.",
    ),
  )
  tab = open_saved(address, logbook: `{"best": {"radio-check": 3}}`)
  wait(1s)
  expect tab.is_visible(notice) and heading(tab) == "2. Flagged Down"
  expect tab.stored_keys(:local) == ["logbook"]
  expect tab.stored(:local, "logbook") == `{"best": {"radio-check": 3}}`
}

test "a link that's too big says so, and the page answers while it's checked" {
  set_time_limit(180s)
  tab = open_tab(link_to(vast))
  tab.press("right")
  tab.click("Rules")
  expect tab.is_visible("How to play") and tab.is_visible("Surveying the desert…")
  tab.press("escape")
  wait(1s)
  expect tab.is_visible("That link's route is too big for the scout to check.")
  expect heading(tab) == "1. Radio Check" and tab.stored_keys(:local) == []
}
