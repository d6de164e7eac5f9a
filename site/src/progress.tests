import test_tabs { BrowserTab, css, open_blank_tab, open_tab, wait }
import ./driving { drive, orders_shown, stars_shown, tanks }

with test_tabs

test "a reload keeps the orders, and they can still be undone" {
  tab = open_tab("/")
  drive(tab, "ES")
  tab.reload()
  expect tanks(tab) == "14 7 13 6 6"
  tab.click("Undo")
  tab.reload()
  expect orders_shown(tab) == "→"
}

test "two tabs each add their wins, and a slower win doesn't replace the best" {
  first = open_tab("/?route=1")
  second = open_tab("/?route=2")
  drive(first, "ES")
  drive(second, "NESW")
  drive(first, "W")
  first.reload()
  drive(first, "WESWW")
  expect first.is_visible("The mail got through")
  first.reload()
  first.click("Routes")
  expect first.texts(css(".score small"))[..3] == ["Par 3 · best 3", "Par 4 · best 4", "Par 5"]
  expect first.is_visible("6 of 36 stars")
}

test "saved orders that make no sense are dropped" {
  tab = open_tab("/")
  tab.store(:local, "logbook", `{"unfinished": {"radio-check": ["east", "east", "east"]}}`)
  tab.reload()
  expect orders_shown(tab) == "→"
  tab.store(:local, "logbook", "not JSON")
  tab.reload()
  expect tanks(tab) == "24 3 13 18 16"
}

test "a logbook that an earlier version saved is still read" {
  tab = open_tab("/?route=1")
  saved = `{"best": {"dead-reckoning": 15}, `
    + `"unfinished": {"radio-check": ["south", "east", "north", "west"]}}`
  tab.store(:local, "logbook", saved)
  tab.reload()
  expect orders_shown(tab) == "↓→↑←"
  tab.click("Routes")
  expect tab.texts(css(".score small"))[10] == "Par 14 · best 15"
  expect tab.is_visible("2 of 36 stars")
}

test "a tab that was left open goes on from the drive that another has made since" {
  forgotten = open_tab("/?route=12")
  other = open_tab("/?route=12")
  drive(other, "NESNSN")
  other.close()
  drive(forgotten, "S")
  forgotten.reload()
  expect orders_shown(forgotten) == "↑→↓↑↓↑↓"
}

test "Undo in a tab that was left open takes back one order of the other's drive, and not all" {
  forgotten = open_tab("/?route=12")
  drive(forgotten, "N")
  other = open_tab("/?route=12")
  drive(other, "ESNSN")
  other.close()
  forgotten.click("Undo")
  forgotten.reload()
  expect orders_shown(forgotten) == "↑→↓↑↓"
}

test "a tab that slept through another's drive catches up with it, and doesn't erase it" {
  key = each("up", "left", "z", "r")
  tab = open_tab("/?route=1")
  drive(tab, "ES")
  saved = `{"unfinished": {"radio-check": ["south", "east", "north"]}}`
  tab.store(:local, "logbook", saved, is_heard: false)
  tab.press(key)
  expect orders_shown(tab) == "↓→↑"
  tab.reload()
  expect orders_shown(tab) == "↓→↑"

  // West wins from what the tab was showing, so that still scores.
  expect tab.count(css(".briefing .earned")) == (if key == "left" { 3 } else { 0 })
}

test "a win stays in its own tab, and another tab on that route is ready to drive it again" {
  (winner, other) = (open_tab("/?route=1"), open_tab("/?route=1"))
  drive(winner, "ESW")
  drive(open_tab("/?route=2"), "N")
  expect winner.is_visible("The mail got through") and orders_shown(winner) == "→↓←"
  expect orders_shown(other) == "" and other.count(css(".briefing .earned")) == 3
}

test "a drive that can't be saved goes on, and the player is told" {
  tab = open_tab("/?route=12")
  drive(tab, "N")
  tab.set_storage_full(true)
  drive(tab, "ES")
  tab.hide()
  tab.show()
  wait(1s)
  expect orders_shown(tab) == "↑→↓"
  expect tab.is_visible("Your changes couldn't be saved on this device.")
}

test "orders that couldn't be saved stay in play when a tab on another route saves" {
  tab = open_tab("/?route=12")
  drive(tab, "N")
  tab.set_storage_full(true)
  drive(tab, "ES")
  tab.set_storage_full(false)
  drive(open_tab("/?route=1"), "E")
  drive(tab, "N")
  expect orders_shown(tab) == "↑→↓↑"
  expect tab.is_visible("Your changes couldn't be saved on this device.")
}

const notice = "Some saved progress couldn't be read."

fn open_with(saved: Str?) -> BrowserTab {
  tab = open_blank_tab()
  tab.store(:local, "logbook", saved)
  tab.visit("/?route=1")
  tab
}

fn total(tab: BrowserTab) -> Text {
  tab.click("Routes")
  shown = tab.texts(css(".total")).join("")
  tab.click("Close")
  shown
}

const one_bad_drive = `{"best": {"radio-check": 3, "flagged-down": 4}, `
  + `"unfinished": {"dead-reckoning": ["up"], "the-last-post": ["north", "east"]}}`

test "a drive that can't be read costs only itself, and is mentioned until it's set aside" {
  set_time_limit(120s)
  tab = open_with(one_bad_drive)
  expect total(tab) == "6 of 36 stars" and tab.is_visible(notice)
  drive(tab, "E")
  tab.reload()
  expect total(tab) == "6 of 36 stars" and not tab.is_visible(notice)
  expect tab.stored(:local, "logbook.unread") == one_bad_drive
  for (number, orders) in [(1, "→"), (11, ""), (12, "↑→")] {
    tab.visit("/?route={number}")
    expect orders_shown(tab) == orders
  }
}

test "the notice shows for a bad best or a logbook that isn't JSON, and not for a sound one" {
  (saved, stars, is_damaged) = each<(Text?, Int, Bool)>(
    (`{"best": {"radio-check": "three", "flagged-down": 4}}`, 3, true),
    ("not JSON", 0, true),
    (`{"best": {"radio-check": 3, "flagged-down": 4}}`, 6, false),
    (none, 0, false),
  )
  tab = open_with(saved)
  expect total(tab) == "{stars} of 36 stars" and tab.is_visible(notice) == is_damaged
}

// What may be saved as one route's best, or as its drive.
type Saved = nothing | sound | garbled(Garble) | written_twice
type Garble = word | null | object | fraction | huge | bad_order | deep

fn Garble.text(self) -> Text {
  match self {
    :word => `"three"`
    :null => "null"
    :object => `{"orders": 3}`
    :fraction => "3.5"
    :huge => "1e999"
    :bad_order => `["north", "up"]`
    :deep => "[".repeat(200) + "]".repeat(200)
  }
}

const ids: List<Text> = ["flagged-down", "day-2027-01-08", "haul-2027-03-06"]

fn section(saves: [Saved], sound: Str) -> Text {
  var members = List<Text>()
  for i, saved in saves {
    values: List<Text> = match saved {
      :nothing => []
      :sound => [sound]
      :garbled(garble) => [garble.text()]
      :written_twice => [sound, sound]
    }

    for value in values { members.push("{json.quote(ids[i])}: {value}") }
  }

  "\{{members.join(", ")}}"
}

// The page finds the logbook as it loads, or hears of it, or sleeps through it and then saves.
type Arrival = at_load | heard | unheard

test "whatever is damaged, and whenever, all else is kept, and the player is told" (
  bests: [Saved; 3],
  drives: [Saved; 3],
  arrival: Arrival,
) {
  set_time_limit(120s)
  saved = `{"best": ` + section(bests, "9") + `, "unfinished": ` + section(drives, `["west"]`) + "}"
  tab = open_with(if arrival == :at_load { saved } else { none })
  if arrival != :at_load {
    tab.store(:local, "logbook", saved, is_heard: arrival == :heard)
  }

  tab.press("right")

  after = json.decode<Logbook>(tab.stored(:local, "logbook") else panic("the order is saved"))
  expect after.drive_on("radio-check") == [:east]
  for i, id in ids {
    expect after.best.get(id) == if bests[i] == :sound { some(9) } else { none }
    expect after.drive_on(id) == if drives[i] == :sound { [Direction.west] } else { [] }
  }

  is_damaged = [bests, drives].any(saves => saves.any(it => it is :garbled(_) | :written_twice))
  expect tab.count(css("[data-kind=warning]", showing: notice)) == if is_damaged { 1 } else { 0 }
  expect tab.stored(:local, "logbook.unread") == if is_damaged { some(saved) } else { none }
}

test "a whole section that's damaged costs only itself, and one from a later version costs nothing" {
  (best, drives) = (`{"radio-check": 3}`, `{"radio-check": ["east"]}`)
  (members, stars, orders, is_damaged) = each(
    (`"best": 7, "unfinished": ` + drives, 0, "→", true),
    (`"bezt": ` + best + `, "unfinished": ` + drives, 0, "→", true),
    (`"unfinished": [], "best": ` + best, 3, "", true),
    (`"unfinished": null, "best": ` + best, 3, "", false),
    (`"laps": 2, "best": ` + best + `, "unfinished": ` + drives, 3, "→", false),
  )
  tab = open_with("\{{members}}")
  expect (stars_shown(tab), orders_shown(tab)) == (stars, orders)
  expect tab.is_visible(notice) == is_damaged
}

test "a logbook of which nothing can be read is mentioned at once, and a win sets it aside" {
  saved = each("", "null", "[]", `{"best": {"radio-check": 3`)
  tab = open_with(none)
  tab.store(:local, "logbook", saved)
  wait(10m)
  expect tab.is_visible(notice)
  drive(tab, "ESW")
  tab.reload()
  expect stars_shown(tab) == 3 and not tab.is_visible(notice)
  expect tab.stored(:local, "logbook.unread") == saved
}

test "a winning order is the first to meet the damage, and still keeps the other scores" {
  tab = open_with(none)
  drive(tab, "ES")
  saved = `{"best": {"flagged-down": 4, "soft-going": []}}`
  tab.store(:local, "logbook", saved, is_heard: false)
  tab.press("left")
  expect tab.is_visible(notice) and tab.stored(:local, "logbook.unread") == saved
  tab.reload()
  expect total(tab) == "6 of 36 stars"
}

test "a damaged logbook is still set aside if storage was full when it was found" {
  tab = open_blank_tab()
  tab.store(:local, "logbook", one_bad_drive)
  tab.set_storage_full(true)
  tab.visit("/?route=1")
  drive(tab, "E")
  expect tab.count(css("[data-kind=warning]", showing: notice)) == 1
  tab.set_storage_full(false)
  drive(tab, "S")
  tab.reload()
  expect orders_shown(tab) == "→↓" and total(tab) == "6 of 36 stars"
  expect tab.stored(:local, "logbook.unread") == one_bad_drive
}

test "a section that's written twice is read as one, so only an id that's in both is lost" {
  (extra, is_damaged) = each(("", false), (`, "soft-going": 5`, true))
  tab = open_with(
    `{"best": {"radio-check": 3` + extra + `}, "best": {"flagged-down": 4` + extra + "}}"
  )
  expect total(tab) == "6 of 36 stars" and tab.is_visible(notice) == is_damaged
  tab.click("Routes")
  expect tab.texts(css(".score small"))[..3] == ["Par 3 · best 3", "Par 4 · best 4", "Par 5"]
}

test "a notice that's dismissed stays away, until the same damage is done again" {
  tab = open_with("not JSON")
  expect tab.is_visible(notice)
  tab.click(css("[data-kind=warning] button"))
  wait(1s)
  always(() => not tab.is_visible(notice), () => drive(tab, "E"))
  expect orders_shown(tab) == "→"
  tab.store(:local, "logbook", "not JSON")
  expect tab.is_visible(notice) and orders_shown(tab) == ""
}
