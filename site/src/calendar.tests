// What the page tests of dates share.
import test_tabs { BrowserTab, css, open_blank_tab, wait }
import time
import ./driving { follow, heading, squares, tanks }

pub const weekday_words = "A new desert every day"
pub const weekend_words = "A long haul for the weekend"

pub fn moment_of(written: Str) -> Moment { time.parse(written) else panic("it's a real time") }

// A new browser, at a moment after 09:00 UTC on 1 March 2027, which is when a test's clock starts.
pub fn player_at(moment: Str, zone: Str = "UTC", address: Str = "/") -> BrowserTab {
  // The tab comes first, since the page's clock counts a wait twice if no tab is open yet.
  tab = open_blank_tab(browser: moment)
  tab.set_time_zone(zone)
  wait(moment_of(moment) - Clock.now())
  follow(tab, address)
  tab
}

pub fn open_todays_run(tab: BrowserTab, words: Str) {
  tab.click("Routes")
  expect tab.texts(css(".daily b, .daily small")) == ["Today's run", words]
  tab.click(css(".daily"))
  wait(1s)
}

pub fn summary(tab: BrowserTab) -> Text {
  "{heading(tab)} / {tab.texts(css(".tally span")).join("")} / {squares(tab)} / {tanks(tab)}"
}

pub const friday = "The run of 2027-03-05 / Par 7 / D2 A1 E4 C5 C6 / 24 7 24 16 24"
pub const saturday = "The long haul of 2027-03-06 / Par 14 / F6 H5 H2 G4 G5 / 24 24 3 15 24"
pub const sunday = "The long haul of 2027-03-07 / Par 10 / C3 B1 C1 E4 D6 / 2 18 24 24 24"
