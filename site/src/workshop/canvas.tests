import test_tabs { BrowserTab, css, open_blank_tab, open_tab }
import ../making { fields, map_shown, put }

with test_tabs

fn shrink(tab: BrowserTab) {
  tab.type("Width", "4")
  tab.type("Height", "3")
}

fn small_workshop() -> BrowserTab {
  tab = open_tab("/?workshop")
  shrink(tab)
  tab
}

test "a click paints any of the six grounds, or places a truck, and each is one change" {
  set_time_limit(120s)
  tab = small_workshop()
  put(tab, "Paint sand", "A1 B1")
  put(tab, "Paint ridge", "C1")
  put(tab, "Paint marker", "D1")
  put(tab, "Paint depot", "A2")
  put(tab, "Paint outpost", "D3")
  put(tab, "Paint gravel", "A1 B3")
  put(tab, "Place truck 2", "B2")
  expect map_shown(tab) == "gsrm-dggg-gggo" and fields(tab) == "4x3 A1.16 B2.16 B2.16 A3.16 C3.16"
  expect tab.attribute(css(".canvas .outpost"), "transform") == "translate(350 250)"
  expect tab.is_visible("B2, gravel, truck 2, truck 3")

  // B3 was gravel already, so that click was no change.
  for _ in 0..2 { tab.click("Undo") }
  expect map_shown(tab) == "ssrm-dggg-gggo" and fields(tab) == "4x3 A1.16 C1.16 B2.16 A3.16 C3.16"
}

test "the keyboard alone can paint, and its cursor stays on the map" {
  tab = small_workshop()
  tab.press_in("Paint outpost", "enter")
  tab.press("tab")
  for key in ["up", "left", "right", "down", "space"] { tab.press(key) }
  for key in ["right", "right", "right", "down", "down", "enter"] { tab.press(key) }
  expect map_shown(tab) == "gggg-gogg-gggo"
  tab.press("tab")
  expect tab.is_focused("Place truck 1")
  for key in ["space", "shift+tab", "left", "space"] { tab.press(key) }
  expect fields(tab) == "4x3 C3.16 C1.16 B2.16 A3.16 C3.16"
  for key in ["z", "z"] { tab.press(key) }
  expect map_shown(tab) == "gggg-gogg-gggg"
}

fn point(tab: BrowserTab, name: Str) { tab.point_at(css("#square-{name}"), 15.0, 15.0) }

test "a quick drag paints all that it crosses, may leave the map, and is one change" {
  tab = small_workshop()
  tab.type("Title", "Salt")
  point(tab, "A1")
  tab.pointer_down()
  point(tab, "D1")
  tab.point_at(css("#square-D1"), 250.0, 15.0)
  tab.point_at(css("#square-D3"), 250.0, 15.0)
  point(tab, "C3")
  tab.pointer_up()
  point(tab, "A2")
  expect map_shown(tab) == "rrrr-gggg-ggrr"
  tab.click("Undo")
  expect map_shown(tab) == "gggg-gggg-gggg" and tab.value("Title") == "Salt"
  tab.click("Redo")
  expect map_shown(tab) == "rrrr-gggg-ggrr"
}

test "a truck that's dragged stays where it's let go" {
  tab = small_workshop()
  tab.click("Place truck 1")
  point(tab, "B1")
  tab.pointer_down()
  point(tab, "D2")
  tab.pointer_up()
  expect fields(tab).starts_with("4x3 D2.16 ")
  tab.click("Undo")
  expect fields(tab).starts_with("4x3 A1.16 ")
}

test "an undo in the middle of a stroke takes it back, and ends it" {
  tab = small_workshop()
  point(tab, "A1")
  tab.pointer_down()
  point(tab, "B1")
  tab.press("z")
  point(tab, "D1")
  tab.pointer_up()
  tab.right_click(css("#square-A2"))
  expect map_shown(tab) == "gggg-gggg-gggg"
  tab.press("y")
  expect map_shown(tab) == "rrgg-gggg-gggg"
}

test "a finger's stroke is one change however it ends, and so is a tap" {
  tab = open_blank_tab()
  tab.add_touch_screen()
  tab.resize(360, 740)
  tab.visit("/?workshop")
  shrink(tab)
  tab.finger_down(css("#square-B1"), 15.0, 15.0)
  tab.finger_move(css("#square-B3"), 15.0, 15.0)
  if each(false, true) { tab.cancel_touch() } else { tab.finger_up() }
  tab.tap(css("#square-D2"))
  expect map_shown(tab) == "grgg-grgr-grgg"
  tab.tap("Undo")
  expect map_shown(tab) == "grgg-grgg-grgg"
  tab.tap("Undo")
  expect map_shown(tab) == "gggg-gggg-gggg" and fields(tab).starts_with("4x3")
}

test "a second finger takes over, and no line is drawn between the two" {
  tab = small_workshop()
  tab.finger_down(css("#square-A1"), 15.0, 15.0)
  tab.finger_down(css("#square-D3"), 15.0, 15.0, finger: 2)
  tab.finger_move(css("#square-A2"), 15.0, 15.0)
  tab.finger_up()
  tab.finger_move(css("#square-D2"), 15.0, 15.0, finger: 2)
  tab.finger_up(finger: 2)
  expect map_shown(tab) == "rggg-gggr-gggr"
}
