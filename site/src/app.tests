import test_tabs { css, open_tab, wait }
import ./driving { drive, orders_shown, radio_says, squares }

with test_tabs

test "the map has its landmarks and its trucks in the right squares" {
  tab = open_tab("/")
  expect tab.attribute(css(".board .outpost"), "transform") == "translate(650 50)"
  expect tab.attribute(css(".board .depot"), "transform") == "translate(50 450)"
  expect squares(tab) == "C2 E5 A2 B4 A1"
  for number in 1..=5 {
    expect tab.texts(css(".truck-{number} .numeral")) == ["{number}"]
  }

  expect tab.texts(css(".fuel-tag")) == ["24", "3", "13", "18", "16"]
}

test "one order sends every truck, and those that meet share" {
  tab = open_tab("/")
  drive(tab, "E")
  expect squares(tab) == "D2 G5 D2 G4 G1"
  expect tab.texts(css(".fuel-tag")) == ["16–17", "1", "13", "10"]
  expect tab.texts(css(".tally > *")) == ["Orders 1", "Par 3"]
  expect tab.attribute(css(".tracks:first-of-type"), "points")?.starts_with("250,150 350,150")
    == true
}

test "orders that are given while the trucks roll are all carried out" {
  tab = open_tab("/")
  tab.click("East")
  tab.click("South")
  expect squares(tab) != "D5 G5 D5 G5 G5"
  wait(3s)
  expect squares(tab) == "D5 G5 D5 G5 G5" and orders_shown(tab) == "→↓"
  expect tab.texts(css(".fuel-tag")) == ["13–14", "6–7"]
}

test "an order that moves nothing isn't counted" {
  tab = open_tab("/")
  drive(tab, "EE")
  expect radio_says(tab) == "Nobody can go east. That order wasn't counted."
  expect orders_shown(tab) == "→"
}

test "the drivers report once they have stopped" {
  tab = open_tab("/")
  tab.click("East")
  expect radio_says(tab) == "All trucks, head east."
  wait(2s)
  expect radio_says(tab)
    == "Five delivered the mail! One and Three split 33 cans. East: burned 17 cans. Over."
}

test "the rules open and close, and no order goes out meanwhile" {
  tab = open_tab("/")
  tab.click("Rules")
  expect tab.is_visible("How to play") and tab.count(css(".legend li")) == 6
  tab.press("right")
  tab.press("escape")
  expect not tab.is_visible("How to play") and orders_shown(tab) == ""
}

test "the outpost is stamped once the mail is there" {
  tab = open_tab("/")
  expect tab.count(css(".postmark")) == 0
  drive(tab, "ES")
  expect tab.count(css("[transform='translate(650 50)'] > .postmark")) == 1
}

test "random clicks and reloads never break the page" {
  set_time_limit(180s)
  open_tab("/?route=4").run_random_steps(60)
}

test "sound is off until it's asked for, and then it stays on through a reload and a win" {
  tab = open_tab("/")
  expect tab.attribute("Sound", "aria-pressed") == "false"
  tab.click("Sound")
  tab.reload()
  expect tab.attribute("Sound", "aria-pressed") == "true"
  drive(tab, "EESW")
  expect tab.is_visible("The mail got through")
}
