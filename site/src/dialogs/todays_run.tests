import test_tabs { css, open_blank_tab, open_tab, wait }
import time
import ../calendar {
  friday, moment_of, open_todays_run, player_at, saturday, summary, weekday_words, weekend_words,
}
import ../driving { drive, heading, orders_shown }
import ../navigation { SurveyBudget }

with test_tabs

test "today's run opens from the list" {
  tab = open_tab("/")
  tab.click("Routes")
  tab.click(css(".daily"))

  // A key that's pressed meanwhile doesn't go to the route that was left.
  expect tab.is_visible("Surveying the desert…")
  tab.press("right")
  wait(1s)
  expect tab.is_visible("The run of {tab.address().cut('=').1 else ""}")
  tab.back()
  expect tab.is_visible("1. Radio Check") and orders_shown(tab) == ""
}

test "today's run goes by the player's own date" {
  // The test's clock starts on 1 March, just after 09:00 UTC.
  (zone, query) = each(("Pacific/Honolulu", "?haul=2027-02-28"), ("Asia/Tokyo", "?day=2027-03-01"))
  tab = open_blank_tab()
  tab.set_time_zone(zone)
  tab.visit("/")
  tab.click("Routes")
  expect tab.attribute(css(".daily"), "href")?.ends_with(query) == true
}

test "the weekend has begun in Tokyo while it's still Friday in Honolulu" {
  set_time_limit(120s)
  (zone, words, opened) =
    each(("Asia/Tokyo", weekend_words, saturday), ("Pacific/Honolulu", weekday_words, friday))
  tab = player_at("2027-03-06T03:00:00Z", zone: zone)
  open_todays_run(tab, words)
  expect summary(tab) == opened
}

// survey.tests finds each of these long hauls, which would take minutes in a page test.
test "Routes leads to a long haul on every Saturday and Sunday of 2028" {
  set_time_limit(240s)
  tab = player_at("2027-12-31T12:00:00Z")
  first_saturday = time.Date { year: 2028, month: 1, day: 1 }
  for offset, date in first_saturday.through(time.Date { year: 2028, month: 12, day: 31 }) {
    wait(24h)
    if offset % 7 > 1 { continue }
    tab.click("Routes")
    expect tab.attribute(css(".daily"), "href")?.ends_with("?haul={date}") == true
    tab.click("Close")
  }
}

test "Routes that's left open on Friday night leads to Saturday's long haul in the morning" {
  set_time_limit(120s)
  tab = player_at("2027-03-05T22:00:00Z")
  tab.click("Routes")
  tab.hide()
  wait(11h)
  tab.show()
  expect tab.texts(css(".daily small")) == [weekend_words]
  tab.click(css(".daily"))
  wait(1s)
  expect summary(tab) == saturday
}

test "a press just after midnight opens the new day's run, and a drive in another tab goes on" {
  set_time_limit(120s)
  driver = player_at("2027-03-07T23:59:00Z", address: "/?haul=2027-03-07")
  drive(driver, "N")
  tab = open_tab("/", browser: "2027-03-07T23:59:00Z")
  wait(moment_of("2027-03-07T23:59:57Z") - Clock.now())
  tab.click("Routes")
  wait(5s)
  tab.click(css(".daily"))
  wait(2m)
  expect heading(tab) == "The run of 2027-03-08"
  expect heading(driver) == "The long haul of 2027-03-07" and orders_shown(driver) == "↑"
}

// Midnight between Friday and Saturday, Sunday and Monday, and two weekdays, in UTC. New York's
// clocks went forward on that Sunday.
table Midnight | zone: Str          | moment: Str            | before: Str       | after: Str {
  tokyo        | "Asia/Tokyo"       | "2027-03-05T15:00:00Z" | "day=2027-03-05"  | "haul=2027-03-06"
  new_york     | "America/New_York" | "2027-03-15T04:00:00Z" | "haul=2027-03-14" | "day=2027-03-15"
  delhi        | "Asia/Kolkata"     | "2027-03-02T18:30:00Z" | "day=2027-03-02"  | "day=2027-03-03"
}

// Where only the address matters, this spares the seconds that a survey takes.
type NoCandidates {}

NoCandidates is SurveyBudget {
  fn candidates(self) -> Int { 0 }
}

type Seconds = Int where 2 <= it <= 150

test "however long Routes has been open, Today's run goes by the date at the press" (
  midnight: Midnight,
  opened_before: Seconds,
  open_for: Seconds,
  is_by_key: Bool,
) with SurveyBudget = NoCandidates {} {
  set_time_limit(120s)
  tab = open_blank_tab()
  tab.set_time_zone(midnight.zone)

  // The half second keeps the press clear of midnight itself.
  wait(moment_of(midnight.moment) - 1s * opened_before + 500ms - Clock.now())
  tab.visit("/?route=1")
  tab.click("Routes")
  tab.focus(css(".daily"))
  wait(1s * open_for)
  since = Clock.now() - moment_of(midnight.moment)
  query = if since < 0s { midnight.before } else { midnight.after }
  if since < 0s or since >= 1m {
    words = if query.starts_with("haul") { weekend_words } else { weekday_words }
    expect tab.texts(css(".daily small")) == [words]
  }

  if is_by_key { tab.press("enter") } else { tab.click(css(".daily")) }
  expect tab.address() == "/?{query}" and tab.count(css("dialog")) == 0
}

test "the link's menu has the new day's address just after midnight" {
  tab = player_at("2027-03-07T23:59:57Z")
  tab.click("Routes")
  wait(3s)
  tab.right_click(css(".daily"))
  expect tab.attribute(css(".daily"), "href")?.ends_with("?day=2027-03-08") == true
}
