import test_tabs { open_tab, wait }
import ./driving { drive, open_link, orders_shown, squares, tanks }

with test_tabs

test "the keys give orders, undo them and redo them" {
  tab = open_tab("/")
  for key in ["down", "right", "up", "left"] { tab.press(key) }
  expect orders_shown(tab) == "↓→↑←"
  for key in ["z", "z", "y"] { tab.press(key) }
  expect orders_shown(tab) == "↓→↑"
  tab.press("r")
  expect orders_shown(tab) == ""
}

test "Undo in the middle of a drive puts back the trucks and their fuel" {
  tab = open_tab("/")
  expect tab.is_disabled("Undo") and tab.is_disabled("Redo") and tab.is_disabled("Restart")
  tab.click("East")
  wait(300ms)
  tab.click("Undo")
  wait(2s)
  expect squares(tab) == "C2 E5 A2 B4 A1" and tanks(tab) == "24 3 13 18 16"
  tab.click("Redo")
  wait(2s)
  expect tanks(tab) == "17 1 16 13 10"
}

test "a restart can be undone, and a new order leaves nothing to redo" {
  tab = open_tab("/")
  drive(tab, "ES")
  tab.click("Restart")
  tab.press("r")
  expect tanks(tab) == "24 3 13 18 16"
  tab.click("Undo")
  expect orders_shown(tab) == "→↓" and tanks(tab) == "14 7 13 6 6"
  drive(tab, "N")
  expect tab.is_disabled("Redo")
}

test "a convoy that has burned all its fuel says so, until an order is undone" {
  tab = open_tab("/")
  for _ in 0..6 { drive(tab, "EW") }
  expect tanks(tab) == "0 0 0 0 0" and tab.is_visible("Mayday! Nobody can move.")
  tab.click("Undo")
  expect not tab.is_visible("Mayday! Nobody can move.")
}

test "the keys still work when the button that has the focus is disabled" {
  tab = open_tab("/")
  drive(tab, "E")
  tab.click("Undo")
  tab.press("down")
  wait(2s)
  expect squares(tab) == "C2 E5 A2 B5 A2"
}

test "an arrow key that's held gives one order" {
  tab = open_link("/?map=dmo-rrr-rrr&trucks=A1.4-A1.4-A1.4-A1.4-A1.4")
  tab.key_down("right")
  for _ in 0..3 {
    wait(1s)
    tab.key_repeat("right")
  }

  tab.key_up("right")
  wait(1s)
  expect orders_shown(tab) == "→" and squares(tab) == "B1 B1 B1 B1 B1" and tanks(tab) == "3 3 3 3 3"
}
