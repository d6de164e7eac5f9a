// What the workshop's page tests share.
import test_tabs { BrowserTab, css }
import ./desert { Square }
import ./fixtures { small }

pub fn enter_workshop(tab: BrowserTab) {
  tab.click("Routes")
  tab.click(css(".make a"))
}

pub fn start_from(tab: BrowserTab, choice: Str) {
  tab.click("Routes")
  tab.click("From {choice}")
}

pub fn set_cans(tab: BrowserTab, number: Int, cans: Int) {
  tab.type("Truck {number}'s cans", "{cans}")
}

// Chooses a tool by its label, and clicks squares with it, as in "A1 B2".
pub fn put(tab: BrowserTab, tool: Str, names: Str) {
  tab.click(tool)
  for name in names.split(' ') { tab.click(css("#square-{name}")) }
}

// The draft's map as its squares' labels give it, in the form that a link has.
pub fn map_shown(tab: BrowserTab) -> Text {
  (width, height) = (tab.value("Width").to_int() else 0, tab.value("Height").to_int() else 0)
  rows = List.filled_by(height, y => List.filled_by(width, x => letter_at(tab, Square { x, y })))
  rows.map(row => row.join("")).join("-")
}

fn letter_at(tab: BrowserTab, square: Square) -> Text {
  label = tab.attribute(css("#square-{square.name()}"), "aria-label") else panic("it has no label")
  label.split_text(", ")[1][..1]
}

// The draft's size and trucks as its fields show them, as in "7x5 C2.24 E5.3 A2.13 B4.18 A1.16".
pub fn fields(tab: BrowserTab) -> Text {
  places = tab.texts(css(".bays .place"))
  trucks =
    [1, 2, 3, 4, 5].map(number => "{places[number - 1]}.{tab.value("Truck {number}'s cans")}")
  "{tab.value("Width")}x{tab.value("Height")} {trucks.join(" ")}"
}

// What `fields` gives for the small made route.
pub const small_fields = "4x3 {small.trucks.replace("-", " ")}"
