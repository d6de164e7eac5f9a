import json
import test_tabs { BrowserTab, css, open_blank_tab, open_tab, wait }
import ./desert { Direction }
import ./driving { drive, open_saved, orders_shown, stars_shown }

with test_tabs

const notice = "Some saved progress couldn't be read."

fn total(tab: BrowserTab) -> Text {
  tab.click("Routes")
  shown = tab.texts(css(".total")).join("")
  tab.click("Close")
  shown
}

const one_bad_drive = `{"best": {"radio-check": 3, "flagged-down": 4}, `
  + `"unfinished": {"dead-reckoning": ["up"], "the-last-post": ["north", "east"]}}`

test "a drive that can't be read costs only itself, and is mentioned until it's set aside" {
  set_time_limit(120s)
  tab = open_saved("/?route=1", logbook: one_bad_drive)
  expect total(tab) == "6 of 36 stars" and tab.is_visible(notice)
  drive(tab, "E")
  tab.reload()
  expect total(tab) == "6 of 36 stars" and not tab.is_visible(notice)
  expect tab.stored(:local, "logbook.unread") == one_bad_drive
  for (number, orders) in [(1, "→"), (11, ""), (12, "↑→")] {
    tab.visit("/?route={number}")
    expect orders_shown(tab) == orders
  }
}

test "the notice shows for a bad best or a logbook that isn't JSON, and not for a sound one" {
  (saved, stars, is_damaged) = each<(Text?, Int, Bool)>(
    (`{"best": {"radio-check": "three", "flagged-down": 4}}`, 3, true),
    ("not JSON", 0, true),
    (`{"best": {"radio-check": 3, "flagged-down": 4}}`, 6, false),
    (none, 0, false),
  )
  tab = open_saved("/?route=1", logbook: saved)
  expect total(tab) == "{stars} of 36 stars" and tab.is_visible(notice) == is_damaged
}

// What may be saved as one route's best, or as its drive.
type Saved = nothing | sound | garbled(Garble) | written_twice
type Garble = word | null | object | fraction | huge | bad_order | deep

fn Garble.text(self) -> Text {
  match self {
    :word => `"three"`
    :null => "null"
    :object => `{"orders": 3}`
    :fraction => "3.5"
    :huge => "1e999"
    :bad_order => `["north", "up"]`
    :deep => "[".repeat(200) + "]".repeat(200)
  }
}

const ids: List<Text> = ["flagged-down", "day-2027-01-08", "haul-2027-03-06"]

fn section(saves: [Saved], sound: Str) -> Text {
  var members = List<Text>()
  for i, saved in saves {
    values: List<Text> = match saved {
      :nothing => []
      :sound => [sound]
      :garbled(garble) => [garble.text()]
      :written_twice => [sound, sound]
    }

    for value in values { members.push("{json.quote(ids[i])}: {value}") }
  }

  "\{{members.join(", ")}}"
}

// The page finds the logbook as it loads, or hears of it, or sleeps through it and then saves.
type Arrival = at_load | heard | unheard

test "whatever is damaged, and whenever, all else is kept, and the player is told" (
  bests: [Saved; 3],
  drives: [Saved; 3],
  arrival: Arrival,
) {
  set_time_limit(120s)
  saved = `{"best": ` + section(bests, "9") + `, "unfinished": ` + section(drives, `["west"]`) + "}"
  tab = open_saved("/?route=1", logbook: if arrival == :at_load { saved } else { none })
  if arrival != :at_load {
    tab.store(:local, "logbook", saved, is_heard: arrival == :heard)
  }

  tab.press("right")

  after = json.decode<Logbook>(tab.stored(:local, "logbook") else panic("the order is saved"))
  expect after.drive_on("radio-check") == [:east]
  for i, id in ids {
    expect after.best.get(id) == if bests[i] == :sound { some(9) } else { none }
    expect after.drive_on(id) == if drives[i] == :sound { [Direction.west] } else { [] }
  }

  is_damaged = [bests, drives].any(saves => saves.any(it => it is :garbled(_) | :written_twice))
  expect tab.count(css("[data-kind=warning]", showing: notice)) == if is_damaged { 1 } else { 0 }
  expect tab.stored(:local, "logbook.unread") == if is_damaged { some(saved) } else { none }
}

test "a whole section that's damaged costs only itself, and one from a later version costs nothing" {
  (best, drives) = (`{"radio-check": 3}`, `{"radio-check": ["east"]}`)
  (members, stars, orders, is_damaged) = each(
    (`"best": 7, "unfinished": ` + drives, 0, "→", true),
    (`"bezt": ` + best + `, "unfinished": ` + drives, 0, "→", true),
    (`"unfinished": [], "best": ` + best, 3, "", true),
    (`"unfinished": null, "best": ` + best, 3, "", false),
    (`"laps": 2, "best": ` + best + `, "unfinished": ` + drives, 3, "→", false),
  )
  tab = open_saved("/?route=1", logbook: "\{{members}}")
  expect (stars_shown(tab), orders_shown(tab)) == (stars, orders)
  expect tab.is_visible(notice) == is_damaged
}

test "a logbook of which nothing can be read is mentioned at once, and a win sets it aside" {
  saved = each("", "null", "[]", `{"best": {"radio-check": 3`)
  tab = open_tab("/?route=1")
  tab.store(:local, "logbook", saved)
  wait(10m)
  expect tab.is_visible(notice)
  drive(tab, "ESW")
  tab.reload()
  expect stars_shown(tab) == 3 and not tab.is_visible(notice)
  expect tab.stored(:local, "logbook.unread") == saved
}

test "a winning order is the first to meet the damage, and still keeps the other scores" {
  tab = open_tab("/?route=1")
  drive(tab, "ES")
  saved = `{"best": {"flagged-down": 4, "soft-going": []}}`
  tab.store(:local, "logbook", saved, is_heard: false)
  tab.press("left")
  expect tab.is_visible(notice) and tab.stored(:local, "logbook.unread") == saved
  tab.reload()
  expect total(tab) == "6 of 36 stars"
}

test "a damaged logbook is still set aside if storage was full when it was found" {
  tab = open_blank_tab()
  tab.store(:local, "logbook", one_bad_drive)
  tab.set_storage_full(true)
  tab.visit("/?route=1")
  drive(tab, "E")
  expect tab.count(css("[data-kind=warning]", showing: notice)) == 1
  tab.set_storage_full(false)
  drive(tab, "S")
  tab.reload()
  expect orders_shown(tab) == "→↓" and total(tab) == "6 of 36 stars"
  expect tab.stored(:local, "logbook.unread") == one_bad_drive
}

test "a section that's written twice is read as one, so only an id that's in both is lost" {
  (extra, is_damaged) = each(("", false), (`, "soft-going": 5`, true))
  saved = `{"best": {"radio-check": 3` + extra + `}, "best": {"flagged-down": 4` + extra + "}}"
  tab = open_saved("/?route=1", logbook: saved)
  expect total(tab) == "6 of 36 stars" and tab.is_visible(notice) == is_damaged
  tab.click("Routes")
  expect tab.texts(css(".score small"))[..3] == ["Par 3 · best 3", "Par 4 · best 4", "Par 5"]
}

test "a notice that's dismissed stays away, until the same damage is done again" {
  tab = open_saved("/?route=1", logbook: "not JSON")
  expect tab.is_visible(notice)
  tab.click(css("[data-kind=warning] button"))
  wait(1s)
  always(() => not tab.is_visible(notice), () => drive(tab, "E"))
  expect orders_shown(tab) == "→"
  tab.store(:local, "logbook", "not JSON")
  expect tab.is_visible(notice) and orders_shown(tab) == ""
}
