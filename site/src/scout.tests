import test_tabs { css, open_tab, wait }
import ./campaign
import ./driving { drive, follow_hints, open_link, radio_says }

with test_tabs

test "a hint names the next order, and lights its key" {
  tab = open_tab("/")
  tab.click("Hint")
  wait(1s)
  expect radio_says(tab) == "Scout here. Head east. You can finish in 3 orders from here."
  expect tab.attribute(css(".hinted"), "aria-label") == "East"
  drive(tab, "E")
  expect tab.count(css(".hinted")) == 0
}

test "a hint says how far to go back from a lost position" {
  tab = open_tab("/")
  drive(tab, "EWE")
  tab.press("h")
  wait(1s)
  expect radio_says(tab) == "Scout here. You can't finish from here. Undo 2 orders."
  for key in ["z", "z", "h"] { tab.press(key) }
  wait(1s)
  expect radio_says(tab) == "Scout here. Head south. You can finish in 2 orders from here."
}

test "a hint that's overtaken by an order never shows" {
  tab = open_tab("/")
  tab.click("Hint")
  expect radio_says(tab) == "Scout here. Having a look…"
  drive(tab, "S")
  expect tab.count(css(".hinted")) == 0
}

test "a hint that hasn't come is called off when its route is left" {
  tab = open_tab("/?route=1")
  tab.click("Hint")
  tab.click("Routes")
  expect radio_says(tab) == "Scout here. Having a look…"
  tab.click(css(each(".daily", ".make a")))
  tab.back()
  wait(1s)
  expect radio_says(tab).starts_with("Five trucks standing by.")
}

test "following the hints wins a route at par" {
  set_time_limit(120s)
  index = each(0..8)
  tab = open_tab("/?route={index + 1}")
  follow_hints(tab, campaign.routes[index].par)
  wait(3s)
  expect tab.count(css(".postcard .earned")) == 3
}

test "an order that does nothing is still answered after a hint" {
  tab = open_tab("/")
  drive(tab, "E")
  tab.press("h")
  wait(1s)
  drive(tab, "E")
  expect radio_says(tab) == "Nobody can go east. That order wasn't counted."
}

type Call = idle_order | hint | pause

test "of hints and idle orders, the radio always tells of the latest" {
  tab = open_tab("/")
  drive(tab, "E")
  var expected = radio_says(tab), is_looking = false
  for call in [each(Call.all), each(Call.all), each(Call.all)] {
    match call {
      :idle_order => {
        tab.press("right")
        expected = "Nobody can go east. That order wasn't counted."
      }
      :hint => {
        tab.press("h")
        expected = "Scout here. Having a look…"
        is_looking = true
      }
      :pause => {
        wait(1s)
        if is_looking {
          expected = "Scout here. Head south. You can finish in 2 orders from here."
        }

        is_looking = false
      }
    }

    expect radio_says(tab) == expected
  }
}

test "the scout helps after a first order that leaves too much to search" {
  set_time_limit(120s)
  tab = open_tab("/?day=2027-01-08")
  wait(1s)
  drive(tab, "E")
  tab.press("h")
  wait(1s)
  expect radio_says(tab).contains("Undo 1 order")
}

test "a scout that can't see that far sends the player back only to the nearest win that it sees" {
  set_time_limit(240s)
  tab = open_link("/?haul=2027-07-04")
  drive(tab, "SES")
  tab.press("h")
  wait(1s)
  expect radio_says(tab) == "Scout here. I can't see that far. Undo 2 orders, and I know a way."
  for key in ["z", "z", "h"] { tab.press(key) }
  wait(1s)
  expect radio_says(tab) == "Scout here. Head north. You can finish in 10 orders from here."
}

test "the scout names the last order, and has nothing to say once the route is won" {
  tab = open_link("/?map=dmo-rrr-rrr&trucks=A1.4-A1.4-A1.4-A1.4-A1.4")
  drive(tab, "EEW")
  tab.press("h")
  wait(1s)
  expect radio_says(tab) == "Scout here. Head west, and you're home."
  drive(tab, "W")
  expect tab.is_visible("The mail got through")
  tab.press("escape")
  always(
    () => radio_says(tab) == "All five home. Put the kettle on.",
    () => {
      tab.press("h")
      wait(1s)
    },
  )
}

test "the scout has advice on a long haul that has gone wrong" {
  set_time_limit(120s)
  tab = open_link("/?haul=2027-03-07")
  drive(tab, "NS")
  tab.click("Hint")
  wait(1s)
  expect radio_says(tab) == "Scout here. You can't finish from here. Undo 1 order."
}
