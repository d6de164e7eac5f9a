import test_tabs { css, open_tab }
import ./driving { drive, open_saved, small_link }

with test_tabs

test "an address that names no route opens the first one that isn't won" {
  tab = open_tab(each("/?route=0", "/?route=13", "/?route=x"))
  expect tab.is_visible("1. Radio Check")
  drive(tab, "ESW")
  tab.visit("/")
  expect tab.is_visible("2. Flagged Down")
}

test "of two things that an address names, a link comes first, then the workshop, a run and a haul" {
  set_time_limit(120s)
  (address, opened) = each<(Text, Text)>(
    ("/?route=3&day=2027-01-08", "The run of 2027-01-08"),
    ("/?route=3&haul=2027-03-05", "3. Soft Going"),  // It's a Friday.
    ("/?haul=2027-03-06&day=2027-03-06", "The run of 2027-03-06"),
    ("/?day=2027-01-08&workshop", "Workshop"),
    (small_link.replace("?", "?workshop&"), "A homemade route"),
  )
  expect driving.open_link(address).texts(css("main h2")) == [opened]
}

test "once all twelve are won, an address that names no route opens the first" {
  bests = campaign.routes[..10].map(charted => "\"{charted.id}\": {charted.par}")
    + [`"dead-reckoning": 16`, `"the-last-post": 19`]
  tab = open_saved("/", logbook: `{"best": {` + bests.join(", ") + "}}")
  expect tab.address() == "/?route=1"
  tab.click("Routes")
  expect tab.is_visible("33 of 36 stars")
}
