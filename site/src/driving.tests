// What the page tests share: giving orders, and reading the map back.
import test_tabs { BrowserTab, css, wait }

// Presses the radio's keys, as in "ESW", and waits for the trucks to stop.
pub fn drive(tab: BrowserTab, initials: Str) {
  for initial in initials.chars {
    tab.click(match initial {
      'N' => "North"
      'E' => "East"
      'S' => "South"
      else => "West"
    })

    wait(2s)
  }
}

// The squares that the five trucks are drawn on, as in "C2 E5 A2 B4 A1".
pub fn squares(tab: BrowserTab) -> Text {
  [1, 2, 3, 4, 5].map(number => square_of(tab, number)).join(" ")
}

// A truck's style is "translate: Xpx Ypx;".
fn square_of(tab: BrowserTab, number: Int) -> Text {
  style = tab.attribute(css(".truck.truck-{number}"), "style") else panic("it has no style")
  bare = style.replace(";", "").replace("px", "")
  pixels = bare.split(' ').list().filter_map(word => word.to_int())
  column = pixels[0] / 100
  "{"ABCDEFGHI"[column..column + 1]}{pixels[1] / 100 + 1}"
}

pub fn tanks(tab: BrowserTab) -> Text { tab.texts(css(".tank .amount")).join(" ") }

pub fn radio_says(tab: BrowserTab) -> Text { tab.texts(css(".chatter p")).join(" ") }

pub fn orders_shown(tab: BrowserTab) -> Text { tab.texts(css(".orders .given")).join("") }
