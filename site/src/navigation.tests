import test_tabs { css, open_blank_tab, open_tab, wait }
import ./driving {
  drive, follow, follow_hints, heading, open_saved, orders_shown, radio_says, small_link, squares,
  stars_shown, tanks,
}

with test_tabs

test "a route is chosen from the list, even in the middle of a drive, and Back returns" {
  tab = open_tab("/")
  tab.click("East")
  tab.click("Routes")
  tab.click(css("a[href$='route=3']"))
  wait(2s)
  expect tab.count(css("dialog")) == 0 and tab.is_visible("3. Soft Going")
  expect tanks(tab) == "11 20 19 12 22" and tab.is_disabled("Undo")
  expect tab.attribute(css(".board .marker"), "transform") == "translate(650 350)"
  expect tab.count(css(".board .ripples")) == 7
  tab.back()
  expect tab.is_visible("1. Radio Check") and orders_shown(tab) == "→"
}

test "an address that names no route opens the first one that isn't won" {
  tab = open_tab(each("/?route=0", "/?route=13", "/?route=x"))
  expect tab.is_visible("1. Radio Check")
  drive(tab, "ESW")
  tab.visit("/")
  expect tab.is_visible("2. Flagged Down")
}

test "today's run opens from the list" {
  tab = open_tab("/")
  tab.click("Routes")
  tab.click(css(".daily"))

  // A key that's pressed meanwhile doesn't go to the route that was left.
  expect tab.is_visible("Surveying the desert…")
  tab.press("right")
  wait(1s)
  expect tab.is_visible("The run of {tab.address().cut('=').1 else ""}")
  tab.back()
  expect tab.is_visible("1. Radio Check") and orders_shown(tab) == ""
}

test "a day's address gives the same route after a reload, and it can be won at par" {
  set_time_limit(120s)
  tab = open_tab("/?day=2027-01-03")
  wait(1s)
  expect tab.is_visible("Par 7")
  follow_hints(tab, 3)
  tab.reload()
  wait(1s)
  follow_hints(tab, 4)
  wait(3s)
  expect tab.count(css(".postcard .earned")) == 3 and tab.is_visible("More routes")
}

// survey.tests pins this day too, but runs as native code, and not as the page's JavaScript.
test "a day's address opens the map that it always has, with the score that was saved for it" {
  tab = open_saved("/?day=2027-01-08", logbook: `{"best": {"day-2027-01-08": 8}}`)
  wait(1s)
  expect tab.texts(css(".tank .place")) == ["F5", "F4", "F6", "C3", "F3"]
  expect tanks(tab) == "16 24 7 24 24" and tab.is_visible("Par 7")
  expect tab.attribute(css(".board .depot"), "transform") == "translate(750 50)"
  expect stars_shown(tab) == 2
}

type OneCandidate {}

OneCandidate is SurveyBudget {
  fn candidates(self) -> Int { 1 }
}

const sandstorm = "A sandstorm has closed that day's route."

test "a day with no route says so, and opens the first route that isn't won"
    with SurveyBudget = OneCandidate {} {
  tab = open_tab("/")
  drive(tab, "ESW")
  tab.visit("/?day=2027-01-08")
  wait(1s)
  expect tab.is_visible(sandstorm) and not tab.is_visible("Surveying the desert…")
  expect tab.is_visible("2. Flagged Down") and tab.address().ends_with("?route=2")
}

test "a survey that's left before it ends opens nothing, and says nothing" {
  tab = open_tab("/?route=3")
  tab.click("Routes")
  tab.click(css(".daily"))
  expect tab.is_visible("Surveying the desert…")
  tab.back()
  wait(2s)
  expect tab.is_visible("3. Soft Going") and not tab.is_visible(sandstorm)
}

test "today's run goes by the player's own date" {
  // The test's clock starts on 1 March, just after 09:00 UTC.
  (zone, query) = each(("Pacific/Honolulu", "?haul=2027-02-28"), ("Asia/Tokyo", "?day=2027-03-01"))
  tab = open_blank_tab()
  tab.set_time_zone(zone)
  tab.visit("/")
  tab.click("Routes")
  expect tab.attribute(css(".daily"), "href")?.ends_with(query) == true
}

test "a long haul and its date's run each keep their own map, score and drive" {
  set_time_limit(120s)
  saved = `{"best": {"day-2027-03-06": 7}, "unfinished": {"day-2027-03-06": ["north", "east"]}}`
  tab = open_saved("/?haul=2027-03-06", logbook: saved)
  wait(1s)
  expect heading(tab) == "The long haul of 2027-03-06" and tab.is_visible("Par 14")
  expect squares(tab) == "F6 H5 H2 G4 G5" and tanks(tab) == "24 24 3 15 24"
  expect orders_shown(tab) == "" and stars_shown(tab) == 0
  drive(tab, "W")

  // This is the run that Saturday had before there were long hauls.
  follow(tab, "/?day=2027-03-06")
  expect heading(tab) == "The run of 2027-03-06" and tab.is_visible("Par 7")
  expect orders_shown(tab) == "↑→" and stars_shown(tab) == 3
  tab.click("Restart")
  expect squares(tab) == "D5 A2 B1 C3 G1" and tanks(tab) == "16 0 22 14 24"
  follow(tab, "/?haul=2027-03-06")
  expect orders_shown(tab) == "←"
}

test "the scout has advice on a long haul that has gone wrong" {
  set_time_limit(120s)
  tab = driving.open_link("/?haul=2027-03-07")
  drive(tab, "NS")
  tab.click("Hint")
  wait(1s)
  expect radio_says(tab) == "Scout here. You can't finish from here. Undo 1 order."
}

test "only a Saturday or a Sunday has a long haul" {
  tab = driving.open_link("/?haul={each("2027-03-05", "2027-03-08", "2027-02-30", "")}")
  expect heading(tab) == "1. Radio Check" and not tab.is_visible(sandstorm)
}

test "a weekend with no long haul gets the same notice as a day with no route"
    with SurveyBudget = OneCandidate {} {
  tab = driving.open_link("/?haul=2027-03-06")
  expect tab.is_visible(sandstorm) and heading(tab) == "1. Radio Check"
}

test "the page answers while a long haul is surveyed, and one that's left opens nothing" {
  set_time_limit(120s)
  tab = open_tab("/?haul=2027-03-07")
  tab.click("Routes")
  expect tab.is_visible("Surveying the desert…")
  tab.click(css("a[href$='route=3']"))
  wait(2s)
  expect heading(tab) == "3. Soft Going"
}

test "of two things that an address names, a link comes first, then the workshop, a run and a haul" {
  set_time_limit(120s)
  (address, opened) = each<(Text, Text)>(
    ("/?route=3&day=2027-01-08", "The run of 2027-01-08"),
    ("/?route=3&haul=2027-03-05", "3. Soft Going"),  // It's a Friday.
    ("/?haul=2027-03-06&day=2027-03-06", "The run of 2027-03-06"),
    ("/?day=2027-01-08&workshop", "Workshop"),
    (small_link.replace("?", "?workshop&"), "A homemade route"),
  )
  expect driving.open_link(address).texts(css("main h2")) == [opened]
}

test "once all twelve are won, an address that names no route opens the first" {
  bests = campaign.routes[..10].map(charted => "\"{charted.id}\": {charted.par}")
    + [`"dead-reckoning": 16`, `"the-last-post": 19`]
  tab = open_saved("/", logbook: `{"best": {` + bests.join(", ") + "}}")
  expect tab.address() == "/?route=1"
  tab.click("Routes")
  expect tab.is_visible("33 of 36 stars")
}
