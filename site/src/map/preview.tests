import test_tabs { BrowserTab, css, open_tab, wait }
import ../desert { Direction }
import ../driving { drive, open_link, orders_shown, tanks }

with test_tabs

test "pointing at a key shows what it would do, and does none of it" {
  tab = open_tab("/")
  tab.hover("West")

  // One joins Three at A2, and Two runs dry at B5. Four and Five are against ridges.
  expect tab.count(css(".arrow")) == 2
  expect tab.attribute(css(".arrow.truck-2"), "transform") == "translate(450,450) rotate(180)"
  expect tab.attribute(css(".arrow.truck-2"), "d")?.contains("H300v") == true
  expect tab.texts(css(".stop[transform='translate(50 150)']")) == ["17–18"]
  expect tab.texts(css(".stop[transform='translate(150 450)']")) == ["EMPTY"]
  expect tab.texts(css(".tank .change")) == ["→ 18", "→ 0", "→ 17", "", ""]
  expect tanks(tab) == "24 3 13 18 16" and orders_shown(tab) == ""

  tab.hover(css("h1"))
  expect tab.count(css(".arrow, .stop")) == 0
}

test "Shift and an arrow key look ahead, until Escape" {
  tab = open_tab("/")
  tab.press("shift+right")
  expect tab.count(css(".arrow")) == 5 and orders_shown(tab) == ""
  tab.press("escape")
  expect tab.count(css(".arrow")) == 0
}

// How far the middle of one element is to the east of another's, and to the south of it.
fn gap(tab: BrowserTab, from: Str, to: Str) -> (F64, F64) {
  (a, b) = (tab.bounding_box(css(from)), tab.bounding_box(css(to)))
  (b.x + b.width / 2.0 - a.x - a.width / 2.0, b.y + b.height / 2.0 - a.y - a.height / 2.0)
}

test "two trucks that face north each have their own arrow when they look south" {
  tab = open_tab("/?route=10")
  tab.set_reduced_motion(true)
  drive(tab, "WN")
  tab.hover("South")
  expect gap(tab, ".truck-1 .numeral", ".truck-4 .numeral").0 > 0.0
  expect gap(tab, ".arrow.truck-1", ".arrow.truck-4").0 > 0.0
}

test "whichever way a crowd faces and looks, each arrow begins under its own truck" {
  set_time_limit(120s)

  // These leave crowds of two to five, which between them face every way.
  plain = "/?map=dgggo-ggggg-ggmgg-ggggg-ggggg&trucks="
  (address, given) = each(
    ("/?route=1", "E"),
    ("/?route=1", "ES"),
    ("/?route=1", "WN"),
    ("/?route=2", "NEW"),
    ("{plain}C3.24-C3.24-C3.24-C3.24-C2.24", ""),
    ("{plain}C4.24-C4.24-C4.24-C5.24-C5.24", "N"),
  )

  tab = open_link(address)
  tab.set_reduced_motion(true)
  drive(tab, given)
  for way in Direction.all {
    tab.hover(way.label)
    for truck in 1..=5 {
      if tab.count(css(".arrow.truck-{truck}")) == 0 { continue }
      body = tab.bounding_box(css(".truck-{truck} .shade"))
      arrow = tab.bounding_box(css(".arrow.truck-{truck}"))
      (x, y) = (body.x + body.width / 2.0, body.y + body.height / 2.0)
      (tail, middle) = match way {
        :north => (arrow.y + arrow.height, y)
        :east => (arrow.x, x)
        :south => (arrow.y, y)
        :west => (arrow.x + arrow.width, x)
      }

      expect (tail - middle).abs() < 3.0
      expect if way.dx == 0 {
        arrow.x < x < arrow.x + arrow.width
      } else {
        arrow.y < y < arrow.y + arrow.height
      }
    }
  }
}
