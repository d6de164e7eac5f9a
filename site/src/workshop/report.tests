import json
import test_tabs { BrowserTab, css, open_tab, wait }
import ../driving { drive, heading, open_saved, orders_shown, small_link, stars_shown }
import ../fixtures { fueled, small, vast }
import ../link { Link }
import ../making { enter_workshop, fields, map_shown, put, set_cans, small_fields, start_from }

with test_tabs

fn readout(tab: BrowserTab) -> Text { tab.texts(css(".readout p")).join(" / ") }

fn verdict_of(tab: BrowserTab) -> Text {
  wait(1s)
  readout(tab)
}

fn offers(tab: BrowserTab) -> List<Text> { tab.texts(css(".offers a, .offers button")) }

test "a route that's made from blank gravel gets its par and its link, and keeps them after a reload" {
  set_time_limit(120s)
  tab = open_tab("/")
  start_from(tab, "blank gravel")
  expect readout(tab) == "Not a legal route / There's no outpost. / There's no depot."
  tab.type("Width", "4")
  tab.type("Height", "3")
  for (ground, name) in [("outpost", "D1"), ("sand", "B2"), ("ridge", "C2"), ("depot", "A3")] {
    put(tab, "Paint {ground}", name)
  }

  for truck, name in ["A1", "B1", "C1", "A2", "D3"] {
    put(tab, "Place truck {truck + 1}", name)
    set_cans(tab, truck + 1, 4)
  }

  expect verdict_of(tab) == "Par 5" and offers(tab) == ["Drive it", "Copy link"]
  tab.click("Copy link")
  expect tab.copied()?.ends_with(small_link) == true
  tab.reload()
  expect verdict_of(tab) == "Par 5" and map_shown(tab) == small.map
  expect fields(tab) == small_fields

  // Only opening it for play puts it in the list.
  expect tab.stored_keys(:local) == ["draft"]
}

test "the verdict follows each change and each undo, and only a par can be driven or copied" {
  tab = open_saved("/?workshop", draft: json.encode(small))
  for number in 1..=5 { set_cans(tab, number, 3) }
  expect verdict_of(tab) == "No orders can win this route" and offers(tab) == []
  for _ in 1..=5 { tab.click("Undo") }
  expect verdict_of(tab) == "Par 5"
  tab.type("Width", "3")
  expect readout(tab) == "Not a legal route / There's no outpost. / Truck 5 is off the map."
  expect offers(tab) == []
  tab.click("Undo")
  expect verdict_of(tab) == "Par 5" and map_shown(tab) == small.map
  expect fields(tab) == small_fields
}

test "a copy of route 1 can be driven and changed, and route 1 keeps its par, best and drive" {
  set_time_limit(120s)
  tab = open_tab("/?route=1")
  drive(tab, "ESW")
  tab.click("Drive it again")
  drive(tab, "S")
  start_from(tab, "a copy of Radio Check")
  expect verdict_of(tab) == "Par 3"
  tab.click("Drive it")
  wait(1s)
  expect tab.address()
    == "/?map=ggggggo-ggggrrg-rrrgrgg-rgggggg-dgggggg"
      + "&trucks=C2.24-E5.3-A2.13-B4.18-A1.16&title=Radio%20Check"
  expect heading(tab) == "Radio Check" and orders_shown(tab) == "" and stars_shown(tab) == 0

  if each(false, true) { tab.back() } else { enter_workshop(tab) }
  set_cans(tab, 2, 2)
  expect verdict_of(tab) == "Par 4"
  tab.click("Routes")
  expect tab.texts(css(".score small"))[0] == "Par 3 · best 3"
    and tab.count(css("[aria-current]")) == 0
  tab.click(css("a[href$='route=1']"))
  expect orders_shown(tab) == "↓" and tab.is_visible("Par 3")
}

test "whenever the next change comes, the verdict on the draft before it never shows" {
  set_time_limit(120s)
  tab = open_saved("/?workshop", draft: json.encode(fueled))
  wait(each(0ms, 145ms, 155ms, 1s))
  if each(false, true) {
    tab.store(:local, "draft", json.encode(Link { ..small, trucks: "A1.3-B1.3-C1.3-A2.3-D3.3" }))
  } else {
    put(tab, "Paint ridge", "B3")
    put(tab, "Paint ridge", "C3")
    tab.click("Undo")
    put(tab, "Place truck 4", "B2")
    put(tab, "Paint ridge", "A2")
  }

  always(() => not readout(tab).starts_with("Par") and offers(tab) == [], () => wait(1s))
  expect readout(tab) == "No orders can win this route"
}

test "a new title keeps the verdict, and goes into the link" {
  tab = open_saved("/?workshop", draft: json.encode(small))
  wait(1s)
  always(() => readout(tab) == "Par 5", () => tab.type("Title", "A & B"))
  expect tab.attribute("Drive it", "href")?.ends_with("D3.4&title=A%20%26%20B") == true
}

test "a draft that's too big says so, and the page answers while it's checked" {
  set_time_limit(180s)
  tab = open_saved("/?workshop", draft: json.encode(vast))
  wait(150ms)
  tab.click("Paint sand")
  expect tab.attribute("Paint sand", "aria-pressed") == "true" and readout(tab) == "Having a look…"
  expect verdict_of(tab) == "Too big for the scout to check" and offers(tab) == []
}

test "random clicks and reloads never break the workshop" {
  set_time_limit(180s)
  open_saved("/?workshop", draft: json.encode(small)).run_random_steps(60)
}
