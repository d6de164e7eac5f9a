// The days' runs and the long hauls, as the page plays them. Their maps are pinned in survey.tests.
import test_tabs { BrowserTab, css, open_tab, wait }
import ./calendar {
  friday, open_todays_run, player_at, saturday, summary, sunday, weekday_words, weekend_words,
}
import ./driving {
  drive, follow, follow_hints, heading, open_link, open_saved, orders_shown, squares, stars_shown,
  tanks,
}
import ./making { fields, map_shown, start_from }
import ./navigation { SurveyBudget }

with test_tabs

test "a day's address gives the same route after a reload, and it can be won at par" {
  set_time_limit(120s)
  tab = open_tab("/?day=2027-01-03")
  wait(1s)
  expect tab.is_visible("Par 7")
  follow_hints(tab, 3)
  tab.reload()
  wait(1s)
  follow_hints(tab, 4)
  wait(3s)
  expect tab.count(css(".postcard .earned")) == 3 and tab.is_visible("More routes")
}

// survey.tests pins this day too, but runs as native code, and not as the page's JavaScript.
test "a day's address opens the map that it always has, with the score that was saved for it" {
  tab = open_saved("/?day=2027-01-08", logbook: `{"best": {"day-2027-01-08": 8}}`)
  wait(1s)
  expect tab.texts(css(".tank .place")) == ["F5", "F4", "F6", "C3", "F3"]
  expect tanks(tab) == "16 24 7 24 24" and tab.is_visible("Par 7")
  expect tab.attribute(css(".board .depot"), "transform") == "translate(750 50)"
  expect stars_shown(tab) == 2
}

test "Friday's run is as it was" {
  set_time_limit(120s)
  tab = player_at("2027-03-05T12:00:00Z")
  open_todays_run(tab, weekday_words)
  expect summary(tab) == friday
  drive(tab, "WNESENE")
  expect tab.is_visible("The mail got through") and tanks(tab) == "2 2 1 1 1"
}

test "the hints win Saturday's long haul at par, for three stars that aren't among the 36" {
  set_time_limit(240s)
  tab = player_at("2027-03-06T12:00:00Z")
  open_todays_run(tab, weekend_words)
  expect summary(tab) == saturday
  follow_hints(tab, 14)
  wait(5s)
  expect tab.count(css(".postcard .earned")) == 3 and tab.is_visible("Orders 14")
  tab.click("More routes")
  expect tab.is_visible("0 of 36 stars")
  tab.reload()
  wait(1s)
  expect stars_shown(tab) == 3
}

test "Sunday has its own long haul, score and drive, and a reload keeps the drive" {
  set_time_limit(120s)
  tab = player_at("2027-03-07T12:00:00Z")
  saved = `{"best": {"haul-2027-03-06": 14}, "unfinished": {"haul-2027-03-06": ["west"]}}`
  tab.store(:local, "logbook", saved)
  open_todays_run(tab, weekend_words)
  expect summary(tab) == sunday and orders_shown(tab) == "" and stars_shown(tab) == 0
  drive(tab, "N")
  tab.reload()
  wait(1s)
  expect heading(tab) == "The long haul of 2027-03-07" and orders_shown(tab) == "↑"
}

test "a long haul and its date's run each keep their own map, score and drive" {
  set_time_limit(120s)
  saved = `{"best": {"day-2027-03-06": 7}, "unfinished": {"day-2027-03-06": ["north", "east"]}}`
  tab = open_saved("/?haul=2027-03-06", logbook: saved)
  wait(1s)
  expect heading(tab) == "The long haul of 2027-03-06" and tab.is_visible("Par 14")
  expect squares(tab) == "F6 H5 H2 G4 G5" and tanks(tab) == "24 24 3 15 24"
  expect orders_shown(tab) == "" and stars_shown(tab) == 0
  drive(tab, "W")

  // This is the run that Saturday had before there were long hauls.
  follow(tab, "/?day=2027-03-06")
  expect heading(tab) == "The run of 2027-03-06" and tab.is_visible("Par 7")
  expect orders_shown(tab) == "↑→" and stars_shown(tab) == 3
  tab.click("Restart")
  expect squares(tab) == "D5 A2 B1 C3 G1" and tanks(tab) == "16 0 22 14 24"
  follow(tab, "/?haul=2027-03-06")
  expect orders_shown(tab) == "←"
}

// The outlines of the sand and the ridges.
fn terrain(tab: BrowserTab) -> List<Text> {
  ["dunes", "ridge-face"].map(
    shape => tab.attribute(css(".board .{shape}"), "d") else panic("it's drawn")
  )
}

test "a long haul's address opens it for a friend on Monday, whose own run is a weekday's" {
  set_time_limit(180s)
  sender = player_at("2027-03-06T12:00:00Z")
  open_todays_run(sender, weekend_words)
  (address, map) = (sender.address(), terrain(sender))
  sender.close()

  friend = player_at("2027-03-08T12:00:00Z", address: address)
  expect summary(friend) == saturday and terrain(friend) == map
  open_todays_run(friend, weekday_words)
  expect heading(friend) == "The run of 2027-03-08" and friend.is_visible("Par 7")
  expect terrain(friend) != map
}

test "a copy of a long haul gets the same par in the workshop" {
  set_time_limit(180s)
  tab = player_at("2027-03-06T12:00:00Z")
  open_todays_run(tab, weekend_words)
  start_from(tab, "a copy of The long haul of 2027-03-06")
  wait(1s)
  expect map_shown(tab) == "oggrgggg-rggrrggg-rmggrrgg-grrggrgg-grrggrgg-ssrrgggd"
  expect fields(tab) == "8x6 F6.24 H5.24 H2.3 G4.15 G5.24"
  expect tab.texts(css(".readout p")) == ["Par 14"]
}

type OneCandidate {}

OneCandidate is SurveyBudget {
  fn candidates(self) -> Int { 1 }
}

const sandstorm = "A sandstorm has closed that day's route."

test "a day with no route says so, and opens the first route that isn't won"
    with SurveyBudget = OneCandidate {} {
  tab = open_tab("/")
  drive(tab, "ESW")
  tab.visit("/?day=2027-01-08")
  wait(1s)
  expect tab.is_visible(sandstorm) and not tab.is_visible("Surveying the desert…")
  expect tab.is_visible("2. Flagged Down") and tab.address().ends_with("?route=2")
}

test "a weekend with no long haul gets the same notice as a day with no route"
    with SurveyBudget = OneCandidate {} {
  tab = open_link("/?haul=2027-03-06")
  expect tab.is_visible(sandstorm) and heading(tab) == "1. Radio Check"
}

test "only a Saturday or a Sunday has a long haul" {
  tab = open_link("/?haul={each("2027-03-05", "2027-03-08", "2027-02-30", "")}")
  expect heading(tab) == "1. Radio Check" and not tab.is_visible(sandstorm)
}

test "a survey that's left before it ends opens nothing, and says nothing" {
  tab = open_tab("/?route=3")
  tab.click("Routes")
  tab.click(css(".daily"))
  expect tab.is_visible("Surveying the desert…")
  tab.back()
  wait(2s)
  expect tab.is_visible("3. Soft Going") and not tab.is_visible(sandstorm)
}

test "the page answers while a long haul is surveyed, and one that's left opens nothing" {
  set_time_limit(120s)
  tab = open_tab("/?haul=2027-03-07")
  tab.click("Routes")
  expect tab.is_visible("Surveying the desert…")
  tab.click(css("a[href$='route=3']"))
  wait(2s)
  expect heading(tab) == "3. Soft Going"
}
