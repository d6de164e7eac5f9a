// What the workshop's page tests share.
import test_tabs { BrowserTab, css }

pub fn enter_workshop(tab: BrowserTab) {
  tab.click("Routes")
  tab.click(css(".make a"))
}

pub fn start_from(tab: BrowserTab, choice: Str) {
  tab.click("Routes")
  tab.click("From {choice}")
}

pub fn set_cans(tab: BrowserTab, number: Int, cans: Int) { tab.type("Truck {number}'s cans", "{cans}") }

// The draft's size and trucks as its fields show them, as in "7x5 C2.24 E5.3 A2.13 B4.18 A1.16".
pub fn fields(tab: BrowserTab) -> Text {
  places = tab.texts(css(".bays .place"))
  trucks = [1, 2, 3, 4, 5].map(number => "{places[number - 1]}.{tab.value("Truck {number}'s cans")}")
  "{tab.value("Width")}x{tab.value("Height")} {trucks.join(" ")}"
}
