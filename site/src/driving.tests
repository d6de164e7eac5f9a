// What the page tests share: opening routes, giving orders, and reading the page back.
import test_tabs { BrowserTab, css, open_blank_tab, wait }
import ./fixtures { fueled, orders_of, small }
import ./link { Link }

// Presses the radio's keys, as in "ESW", and waits for the trucks to stop.
pub fn drive(tab: BrowserTab, initials: Str) {
  for way in orders_of(initials) {
    tab.click(way.label)
    wait(2s)
  }
}

// Asks for a hint and gives the order that it lights, this many times.
pub fn follow_hints(tab: BrowserTab, count: Int) {
  for _ in 0..count {
    tab.click("Hint")
    wait(1s)
    tab.click(css(".hinted"))
  }
}

// The squares that the five trucks are drawn on, as in "C2 E5 A2 B4 A1".
pub fn squares(tab: BrowserTab) -> Text {
  [1, 2, 3, 4, 5].map(number => square_of(tab, number)).join(" ")
}

// A truck's style is "translate: Xpx Ypx;".
fn square_of(tab: BrowserTab, number: Int) -> Text {
  style = tab.attribute(css(".truck.truck-{number}"), "style") else panic("it has no style")
  bare = style.replace(";", "").replace("px", "")
  pixels = bare.split(' ').list().filter_map(word => word.to_int())
  column = pixels[0] / 100
  "{"ABCDEFGHIJ"[column..column + 1]}{pixels[1] / 100 + 1}"
}

pub fn tanks(tab: BrowserTab) -> Text { tab.texts(css(".tank .amount")).join(" ") }

pub fn radio_says(tab: BrowserTab) -> Text { tab.texts(css(".chatter p")).join(" ") }

pub fn orders_shown(tab: BrowserTab) -> Text { tab.texts(css(".orders .given")).join("") }

// This is spelled out apart from `Link.address`, so that tests can check that.
pub fn link_to(sent: Link) -> Text { "/?map={sent.map}&trucks={sent.trucks}" }

pub const small_link = link_to(small)
pub const fueled_link = link_to(fueled)

// Goes to a link, and waits for its route to be checked.
pub fn follow(tab: BrowserTab, address: Str) {
  tab.visit(address)
  wait(1s)
}

pub fn open_link(address: Str, browser: Str = "tab") -> BrowserTab {
  tab = open_blank_tab(browser: browser)
  follow(tab, address)
  tab
}

// Opens a tab in a browser that has these saved already. Unlike `open_link`, it doesn't wait.
pub fn open_saved(
  address: Str,
  logbook: Str? = none,
  draft: Str? = none,
  shelf: Str? = none,
) -> BrowserTab {
  tab = open_blank_tab()
  tab.store(:local, "logbook", logbook)
  tab.store(:local, "draft", draft)
  tab.store(:local, "made-routes", shelf)
  tab.visit(address)
  tab
}

pub fn heading(tab: BrowserTab) -> Text { tab.texts(css(".briefing h2")).join("") }

pub fn stars_shown(tab: BrowserTab) -> Int { tab.count(css(".briefing .earned")) }

// Opens Routes, reads each made route's title and score, and closes it.
pub fn listed(tab: BrowserTab) -> List<Text> {
  tab.click("Routes")
  (titles, scores) = (tab.texts(css(".yours b")), tab.texts(css(".yours small")))
  tab.click("Close")
  List.filled_by(titles.size, i => "{titles[i]}: {scores[i]}")
}
