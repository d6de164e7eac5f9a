import test_tabs { css, open_tab }
import ../driving { drive, tanks }

with test_tabs

test "the panel shows each tank, what was shared, and the sum" {
  tab = open_tab("/")
  expect tab.texts(css(".ledger")) == ["74 in tanks + 0 burned = 74 cans issued"]

  // One arrives at D2 with 23 cans and Three with 10, and the odd can goes to One.
  drive(tab, "E")
  expect tanks(tab) == "17 1 16 13 10"
  expect [1, 2, 3, 4, 5].map(number => tab.count(css(".truck-{number} .can")))
    == [17, 1, 16, 13, 10]
  expect tab.texts(css(".tank .place")) == ["D2", "G5", "D2", "G4", "G1"]
  expect tab.texts(css(".tank .change")) == ["−6", "", "+6", "", ""]
  expect tab.texts(css(".ledger")) == ["57 in tanks + 17 burned = 74 cans issued"]
  expect tab.attribute(css(".split-bar .truck-3"), "style") == "flex-grow: 16;"
  expect tab.attribute(css(".split-bar :last-child"), "style") == "flex-grow: 17;"
}

fn adds_up(ledger: Str) -> Bool {
  [held, burned, issued] =
    ledger.split(' ').list().filter_map(word => word.to_int()) else return false
  held + burned == 74 and issued == 74
}

test "the sum is right in every frame of a drive" {
  tab = open_tab("/")
  always(() => adds_up(tab.texts(css(".ledger"))[0]), () => drive(tab, "SENW"))
}
