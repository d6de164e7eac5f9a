import test_tabs { css, open_tab }
import ../driving { drive }

test "the goals follow the mail and the trucks that are home" with test_tabs {
  tab = open_tab("/")
  expect tab.texts(css(".goals li")) == ["Take the mail to the outpost", "0 of 5 trucks in a depot"]
  drive(tab, "ES")
  expect tab.texts(css(".goals .done")) == ["Mail delivered"]
  drive(tab, "W")
  expect tab.texts(css(".goals .done")) == ["Mail delivered", "5 of 5 trucks in a depot"]
}
