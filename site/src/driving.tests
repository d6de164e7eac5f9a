// What the page tests share: giving orders, and reading the map back.
import test_tabs { BrowserTab, css, open_blank_tab, wait }

// Presses the radio's keys, as in "ESW", and waits for the trucks to stop.
pub fn drive(tab: BrowserTab, initials: Str) {
  for initial in initials.chars {
    tab.click(match initial {
      'N' => "North"
      'E' => "East"
      'S' => "South"
      else => "West"
    })

    wait(2s)
  }
}

// The squares that the five trucks are drawn on, as in "C2 E5 A2 B4 A1".
pub fn squares(tab: BrowserTab) -> Text {
  [1, 2, 3, 4, 5].map(number => square_of(tab, number)).join(" ")
}

// A truck's style is "translate: Xpx Ypx;".
fn square_of(tab: BrowserTab, number: Int) -> Text {
  style = tab.attribute(css(".truck.truck-{number}"), "style") else panic("it has no style")
  bare = style.replace(";", "").replace("px", "")
  pixels = bare.split(' ').list().filter_map(word => word.to_int())
  column = pixels[0] / 100
  "{"ABCDEFGHIJ"[column..column + 1]}{pixels[1] / 100 + 1}"
}

pub fn tanks(tab: BrowserTab) -> Text { tab.texts(css(".tank .amount")).join(" ") }

pub fn radio_says(tab: BrowserTab) -> Text { tab.texts(css(".chatter p")).join(" ") }

pub fn orders_shown(tab: BrowserTab) -> Text { tab.texts(css(".orders .given")).join("") }

// A made route of four squares by three. Its par is 5, and "NWEWS" wins it.
pub const small_link = "/?map=gggo-gsrg-dggg&trucks=A1.4-B1.4-C1.4-A2.4-D3.4"

// The same map with other fuel. Its par is 4, and "ESSW" wins it.
pub const fueled_link = "/?map=gggo-gsrg-dggg&trucks=A1.9-B1.9-C1.9-A2.9-D3.0"

// Goes to a link, and waits for its route to be checked.
pub fn follow(tab: BrowserTab, address: Str) {
  tab.visit(address)
  wait(1s)
}

pub fn open_link(address: Str, browser: Str = "tab") -> BrowserTab {
  tab = open_blank_tab(browser: browser)
  follow(tab, address)
  tab
}

pub fn heading(tab: BrowserTab) -> Text { tab.texts(css(".briefing h2")).join("") }

pub fn stars_shown(tab: BrowserTab) -> Int { tab.count(css(".briefing .earned")) }
