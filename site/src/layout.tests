// What layout.css does in windows of each shape. These are all measured in Chromium.
import json
import test_tabs { BrowserTab, css, open_blank_tab, open_tab, wait }
import ./driving { drive, follow, open_link, open_saved, small_link }
import ./fixtures { vast }
import ./link { Link }
import ./making { start_from }

with test_tabs

data Window { width: Int, height: Int }

test "each layout gives the map its size, which is the same to drive as to paint" {
  set_time_limit(120s)
  tab = open_tab(each("/?route=1", "/?workshop"))
  for (window, width, height) in [
    (Window { width: 1280, height: 800 }, 774.0, 575.0),
    (Window { width: 844, height: 390 }, 503.0, 374.0),
    (Window { width: 568, height: 320 }, 258.0, 192.0),
    (Window { width: 559, height: 320 }, 539.0, 401.0),
    (Window { width: 360, height: 740 }, 340.0, 253.0),
    (Window { width: 800, height: 1100 }, 600.0, 446.0),
  ] {
    tab.resize(window.width, window.height)
    map = tab.bounding_box(css(".mat"))
    expect (map.width - width).abs() <= 1.0 and (map.height - height).abs() <= 1.0
  }
}

// A made route that's all gravel, but for a depot and an outpost at the ends of its top row.
fn plain_link(width: Int, height: Int) -> Text {
  rows = "d{"g".repeat(width - 2)}o" + "-{"g".repeat(width)}".repeat(height - 1)
  "/?map={rows}&trucks=B1.24-A2.24-B2.24-A3.24-B3.24"
}

test "a made route of any shape fits the window, even with the longest title" {
  set_time_limit(120s)
  tab = open_link("{plain_link(each(3, 10), each(3, 10))}&title={"W".repeat(40)}")
  board = tab.bounding_box(css(".board"))
  expect board.height <= 620.0 and board.y + board.height <= 800.0
  tab.resize(340, 740)
  expect tab.bounding_box(css(".board")).height <= 481.0
  expect not tab.overflows_horizontally(css("html"))
}

test "the first order is in sight, though the par has more slots than the radio has room for" {
  tab = open_link("/?map=dmmmmmmmmm-rrrrrrrrrm-rrrrrrrrro&trucks=A1.24-A1.24-A1.24-A1.24-A1.24")
  drive(tab, "E")
  expect tab.is_visible("Par 22")
  expect tab.bounding_box(css(".orders .given")).x >= tab.bounding_box(css(".orders")).x
}

test "the largest map fits a phone" {
  tab = open_tab("/?route=12")
  tab.resize(340, 740)
  expect not tab.overflows_horizontally(css("html"))
}

test "the largest draft fits a phone" {
  tab = open_saved("/?workshop", draft: json.encode(Link {
    ..vast,
    map: vast.map.replace("o", "g"),
  }))

  tab.resize(340, 740)
  expect not tab.overflows_horizontally(css("html"))
}

test "Routes fits a narrow phone, even with the longest title" {
  tab = open_link("{small_link}&title={"W".repeat(40)}")
  tab.resize(320, 640)
  tab.click("Routes")
  expect tab.count(css(".yours li")) == 1 and not tab.overflows_horizontally(css("dialog, .make"))
}

test "on a phone, the map's letters and numbers are large enough to read, and none is cut off" {
  set_time_limit(120s)
  tab = open_link(each("/?route=1", "/?route=12", plain_link(10, 10), plain_link(3, 10)))
  tab.resize(360, 740)
  board = tab.bounding_box(css(".board"))

  // A line of text is about a sixth taller than its font's size, so these are 12 and 10 pixels.
  for label in tab.bounding_boxes(css(".margins text")) {
    expect label.height.round() >= 14.0 and label.x >= board.x - 1.0 and label.y >= board.y - 2.0
  }

  // No trucks share a square here. Those that do are drawn smaller, with their numbers.
  for label in tab.bounding_boxes(css(".numeral, .fuel-tag:not(.dry) text")) {
    expect label.height >= 11.5
  }
}

const sideways_phones: List<Window> = [
  Window { width: 667, height: 375 },
  Window { width: 844, height: 390 },
  Window { width: 932, height: 430 },
]

fn open_on_phone(address: Str, window: Window) -> BrowserTab {
  tab = open_blank_tab()
  tab.add_touch_screen()
  tab.resize(window.width, window.height)
  follow(tab, address)
  tab
}

fn is_in_view(tab: BrowserTab, selector: Str, window: Window) -> Bool {
  tab.bounding_boxes(css(selector)).all(
    box => box.x >= 0.0
      and box.y >= 0.0
      and box.x + box.width <= F64(window.width)
      and box.y + box.height <= F64(window.height)
  )
}

test "on a phone held sideways, a route opens with its whole map and the arrows in view" {
  set_time_limit(240s)
  address =
    each("/?route=1", "/?route=12", "/?haul=2027-03-06", plain_link(3, 10), plain_link(10, 10))
  tab = open_on_phone(address, sideways_phones[0])
  for window in sideways_phones {
    tab.resize(window.width, window.height)
    expect is_in_view(tab, ".board, .order", window)
  }
}

test "on a phone held sideways, three taps win the first route" {
  set_time_limit(120s)
  window = each(sideways_phones)
  tab = open_on_phone("/?route=1", window)
  for key in ["East", "South", "West"] {
    tab.tap(key)
    wait(2s)
    expect is_in_view(tab, ".board, .order", window)
  }

  expect tab.is_visible("The mail got through")
}

test "on a phone held sideways, the workshop's map stays in view while a swipe finds the verdict" {
  set_time_limit(120s)
  window = each(sideways_phones)
  tab = open_on_phone(plain_link(10, 10), window)
  start_from(tab, "a copy of A homemade route")
  drafted = tab.stored(:local, "draft")
  expect is_in_view(tab, ".canvas", window)

  tab.finger_down(css(".grounds"), 20.0, 70.0)
  tab.finger_move(css(".grounds"), 20.0, -200.0)
  tab.finger_up()
  expect is_in_view(tab, ".canvas, .readout", window)
  expect drafted is not none and tab.stored(:local, "draft") == drafted

  // The page has been scrolled, and the route still opens with its arrows in view.
  wait(1s)
  tab.tap("Drive it")
  wait(1s)
  expect is_in_view(tab, ".board, .order", window)
}

// The corners of each range of sideways windows that the styles treat alike.
const sideways_windows: List<Window> = [
  Window { width: 667, height: 375 },
  Window { width: 667, height: 666 },
  Window { width: 860, height: 859 },
  Window { width: 1920, height: 375 },
  Window { width: 861, height: 560 },
  Window { width: 861, height: 561 },
  Window { width: 861, height: 860 },
  Window { width: 1920, height: 561 },
  Window { width: 1366, height: 625 },
  Window { width: 3840, height: 2160 },
]

// The map is all in view, lies under nothing, and hasn't been shrunk to nothing to get there.
fn shows_map(tab: BrowserTab, window: Window) -> Bool {
  map = tab.bounding_box(css(".mat"))
  others =
    tab.bounding_boxes(css(".page > header, main > :not(.field, .dashboard), .dashboard > *"))
  is_in_view(tab, ".mat", window)
    and others.all(other => not other.overlaps(map))
    and max(map.width, map.height) >= 320.0
    and not tab.overflows_horizontally(css("html"))
}

test "in any sideways window, a map of any shape is all in view, to drive or to paint" {
  set_time_limit(240s)
  title = "W".repeat(40)
  (width, height) = each((3, 10), (10, 3), (10, 10))
  tab = open_link("{plain_link(width, height)}&title={title}")
  hidden_in_play = sideways_windows.filter(window => {
    tab.resize(window.width, window.height)
    not (shows_map(tab, window) and is_in_view(tab, ".order", window))
  })

  start_from(tab, "a copy of {title}")
  hidden_in_workshop = sideways_windows.filter(window => {
    tab.resize(window.width, window.height)
    not shows_map(tab, window)
  })

  expect (hidden_in_play, hidden_in_workshop) == ([], [])
}
