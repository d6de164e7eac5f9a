// What "Today's run" opens through the week.
import test_tabs { BrowserTab, css, open_blank_tab, open_tab, wait }
import time
import ../driving {
  drive, follow, follow_hints, heading, orders_shown, squares, stars_shown, tanks,
}
import ../making { fields, map_shown, start_from }
import ../navigation { SurveyBudget }

with test_tabs

const weekday_words = "A new desert every day"
const weekend_words = "A long haul for the weekend"

fn moment_of(written: Str) -> Moment { time.parse(written) else panic("it's a real time") }

// A new browser, at a moment after 09:00 UTC on 1 March 2027, which is when a test's clock starts.
fn player_at(moment: Str, zone: Str = "UTC", address: Str = "/") -> BrowserTab {
  // The tab comes first, since the page's clock counts a wait twice if no tab is open yet.
  tab = open_blank_tab(browser: moment)
  tab.set_time_zone(zone)
  wait(moment_of(moment) - Clock.now())
  follow(tab, address)
  tab
}

fn open_todays_run(tab: BrowserTab, words: Str) {
  tab.click("Routes")
  expect tab.texts(css(".daily b, .daily small")) == ["Today's run", words]
  tab.click(css(".daily"))
  wait(1s)
}

fn summary(tab: BrowserTab) -> Text {
  "{heading(tab)} / {tab.texts(css(".tally span")).join("")} / {squares(tab)} / {tanks(tab)}"
}

// The outlines of the sand and the ridges.
fn terrain(tab: BrowserTab) -> List<Text> {
  ["dunes", "ridge-face"].map(
    shape => tab.attribute(css(".board .{shape}"), "d") else panic("it's drawn")
  )
}

const friday = "The run of 2027-03-05 / Par 7 / D2 A1 E4 C5 C6 / 24 7 24 16 24"
const saturday = "The long haul of 2027-03-06 / Par 14 / F6 H5 H2 G4 G5 / 24 24 3 15 24"
const sunday = "The long haul of 2027-03-07 / Par 10 / C3 B1 C1 E4 D6 / 2 18 24 24 24"

test "the hints win Saturday's long haul at par, for three stars that aren't among the 36" {
  set_time_limit(240s)
  tab = player_at("2027-03-06T12:00:00Z")
  open_todays_run(tab, weekend_words)
  expect summary(tab) == saturday
  follow_hints(tab, 14)
  wait(5s)
  expect tab.count(css(".postcard .earned")) == 3 and tab.is_visible("Orders 14")
  tab.click("More routes")
  expect tab.is_visible("0 of 36 stars")
  tab.reload()
  wait(1s)
  expect stars_shown(tab) == 3
}

test "Sunday has its own long haul, score and drive, and a reload keeps the drive" {
  set_time_limit(120s)
  tab = player_at("2027-03-07T12:00:00Z")
  saved = `{"best": {"haul-2027-03-06": 14}, "unfinished": {"haul-2027-03-06": ["west"]}}`
  tab.store(:local, "logbook", saved)
  open_todays_run(tab, weekend_words)
  expect summary(tab) == sunday and orders_shown(tab) == "" and stars_shown(tab) == 0
  drive(tab, "N")
  tab.reload()
  wait(1s)
  expect heading(tab) == "The long haul of 2027-03-07" and orders_shown(tab) == "↑"
}

test "Friday's run is as it was" {
  set_time_limit(120s)
  tab = player_at("2027-03-05T12:00:00Z")
  open_todays_run(tab, weekday_words)
  expect summary(tab) == friday
  drive(tab, "WNESENE")
  expect tab.is_visible("The mail got through") and tanks(tab) == "2 2 1 1 1"
}

test "the weekend has begun in Tokyo while it's still Friday in Honolulu" {
  set_time_limit(120s)
  (zone, words, opened) =
    each(("Asia/Tokyo", weekend_words, saturday), ("Pacific/Honolulu", weekday_words, friday))
  tab = player_at("2027-03-06T03:00:00Z", zone: zone)
  open_todays_run(tab, words)
  expect summary(tab) == opened
}

test "a long haul's address opens it for a friend on Monday, whose own run is a weekday's" {
  set_time_limit(180s)
  sender = player_at("2027-03-06T12:00:00Z")
  open_todays_run(sender, weekend_words)
  (address, map) = (sender.address(), terrain(sender))
  sender.close()

  friend = player_at("2027-03-08T12:00:00Z", address: address)
  expect summary(friend) == saturday and terrain(friend) == map
  open_todays_run(friend, weekday_words)
  expect heading(friend) == "The run of 2027-03-08" and friend.is_visible("Par 7")
  expect terrain(friend) != map
}

test "a copy of a long haul gets the same par in the workshop" {
  set_time_limit(180s)
  tab = player_at("2027-03-06T12:00:00Z")
  open_todays_run(tab, weekend_words)
  start_from(tab, "a copy of The long haul of 2027-03-06")
  wait(1s)
  expect map_shown(tab) == "oggrgggg-rggrrggg-rmggrrgg-grrggrgg-grrggrgg-ssrrgggd"
  expect fields(tab) == "8x6 F6.24 H5.24 H2.3 G4.15 G5.24"
  expect tab.texts(css(".readout p")) == ["Par 14"]
}

// survey.tests finds each of these long hauls, which would take minutes in a page test.
test "Routes leads to a long haul on every Saturday and Sunday of 2028" {
  set_time_limit(240s)
  tab = player_at("2027-12-31T12:00:00Z")
  first_saturday = time.Date { year: 2028, month: 1, day: 1 }
  for offset, date in first_saturday.through(time.Date { year: 2028, month: 12, day: 31 }) {
    wait(24h)
    if offset % 7 > 1 { continue }
    tab.click("Routes")
    expect tab.attribute(css(".daily"), "href")?.ends_with("?haul={date}") == true
    tab.click("Close")
  }
}

test "Routes that's left open on Friday night leads to Saturday's long haul in the morning" {
  set_time_limit(120s)
  tab = player_at("2027-03-05T22:00:00Z")
  tab.click("Routes")
  tab.hide()
  wait(11h)
  tab.show()
  expect tab.texts(css(".daily small")) == [weekend_words]
  tab.click(css(".daily"))
  wait(1s)
  expect summary(tab) == saturday
}

test "a press just after midnight opens the new day's run, and a drive in another tab goes on" {
  set_time_limit(120s)
  driver = player_at("2027-03-07T23:59:00Z", address: "/?haul=2027-03-07")
  drive(driver, "N")
  tab = open_tab("/", browser: "2027-03-07T23:59:00Z")
  wait(moment_of("2027-03-07T23:59:57Z") - Clock.now())
  tab.click("Routes")
  wait(5s)
  tab.click(css(".daily"))
  wait(2m)
  expect heading(tab) == "The run of 2027-03-08"
  expect heading(driver) == "The long haul of 2027-03-07" and orders_shown(driver) == "↑"
}

// Midnight between Friday and Saturday, Sunday and Monday, and two weekdays, in UTC. New York's
// clocks went forward on that Sunday.
table Midnight | zone: Str          | moment: Str            | before: Str       | after: Str {
  tokyo        | "Asia/Tokyo"       | "2027-03-05T15:00:00Z" | "day=2027-03-05"  | "haul=2027-03-06"
  new_york     | "America/New_York" | "2027-03-15T04:00:00Z" | "haul=2027-03-14" | "day=2027-03-15"
  delhi        | "Asia/Kolkata"     | "2027-03-02T18:30:00Z" | "day=2027-03-02"  | "day=2027-03-03"
}

// Where only the address matters, this spares the seconds that a survey takes.
type NoCandidates {}

NoCandidates is SurveyBudget {
  fn candidates(self) -> Int { 0 }
}

type Seconds = Int where 2 <= it <= 150

test "however long Routes has been open, Today's run goes by the date at the press" (
  midnight: Midnight,
  opened_before: Seconds,
  open_for: Seconds,
  is_by_key: Bool,
) with SurveyBudget = NoCandidates {} {
  set_time_limit(120s)
  tab = open_blank_tab()
  tab.set_time_zone(midnight.zone)

  // The half second keeps the press clear of midnight itself.
  wait(moment_of(midnight.moment) - 1s * opened_before + 500ms - Clock.now())
  tab.visit("/?route=1")
  tab.click("Routes")
  tab.focus(css(".daily"))
  wait(1s * open_for)
  since = Clock.now() - moment_of(midnight.moment)
  query = if since < 0s { midnight.before } else { midnight.after }
  if since < 0s or since >= 1m {
    words = if query.starts_with("haul") { weekend_words } else { weekday_words }
    expect tab.texts(css(".daily small")) == [words]
  }

  if is_by_key { tab.press("enter") } else { tab.click(css(".daily")) }
  expect tab.address() == "/?{query}" and tab.count(css("dialog")) == 0
}

test "the link's menu has the new day's address just after midnight" {
  tab = player_at("2027-03-07T23:59:57Z")
  tab.click("Routes")
  wait(3s)
  tab.right_click(css(".daily"))
  expect tab.attribute(css(".daily"), "href")?.ends_with("?day=2027-03-08") == true
}
