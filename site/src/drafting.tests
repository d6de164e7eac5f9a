import random
import test_tabs { BrowserTab, css, open_blank_tab, open_tab, wait }
import ./driving { drive, follow, heading, open_saved, orders_shown, small_link, stars_shown }
import ./fixtures { saved_members, small }
import ./making { enter_workshop, fields, put, set_cans, small_fields, start_from }

with test_tabs

const blank_fields = "7x5 A1.16 C1.16 B2.16 A3.16 C3.16"
const first_route_fields = "7x5 C2.24 E5.3 A2.13 B4.18 A1.16"

test "a copy is of the route as it starts, and replacing the draft is one change" {
  tab = open_tab("/?route=1")
  drive(tab, "E")
  start_from(tab, "a copy of Radio Check")
  expect fields(tab) == first_route_fields and tab.value("Title") == "Radio Check"
  start_from(tab, "blank gravel")
  expect fields(tab) == blank_fields and tab.count(css(".canvas .pebbles")) == 35
  tab.click("Undo")
  expect fields(tab) == first_route_fields and tab.value("Title") == "Radio Check"
  tab.click("Redo")
  expect fields(tab) == blank_fields and tab.is_disabled("Redo")
  tab.back()
  expect heading(tab) == "1. Radio Check" and orders_shown(tab) == "→"
}

test "the draft survives a reload, and a link that's opened leaves it alone" {
  tab = open_tab("/?workshop")
  tab.type("Width", "10")
  set_cans(tab, 2, 0)
  tab.type("Title", "Salt ")
  tab.reload()
  expect fields(tab) == "10x5 A1.16 C1.0 B2.16 A3.16 C3.16" and tab.is_disabled("Undo")
  follow(tab, small_link)
  enter_workshop(tab)
  expect fields(tab) == "10x5 A1.16 C1.0 B2.16 A3.16 C3.16" and tab.value("Title") == "Salt "
}

test "a truck that a resize leaves off the map isn't drawn" {
  tab = open_tab("/?route=1")
  start_from(tab, "a copy of Radio Check")
  tab.type("Height", "4")
  expect fields(tab) == "7x4 C2.24 Off map.3 A2.13 B4.18 A1.16"
  expect tab.texts(css(".numeral")) == ["5", "4", "3", "1"]
  expect tab.texts(css(".fuel-tag")) == ["24", "13", "18", "16"]
}

test "a spell of typing is one change, and stops at 40 characters" {
  tab = open_tab("/?workshop")
  tab.type("Title", "Salt")
  tab.focus("Width")
  tab.type("Title", "é".repeat(45))
  expect tab.value("Title") == "é".repeat(40)
  tab.click("Undo")
  expect tab.value("Title") == "Salt"
  tab.click("Undo")
  expect tab.value("Title") == "" and tab.is_disabled("Undo")
}

test "the keys undo and redo the draft, and none of them reaches the trucks" {
  tab = open_tab("/?route=1")
  drive(tab, "E")
  logbook = tab.stored(:local, "logbook")
  enter_workshop(tab)
  set_cans(tab, 1, 3)
  tab.press("ctrl+z")
  expect fields(tab) == blank_fields
  tab.focus("Rules")
  for key in ["down", "left", "r", "h", "z", "y"] { tab.press(key) }
  expect tab.value("Truck 1's cans") == "3"
  tab.type("Title", "zyrh")
  expect tab.value("Truck 1's cans") == "3" and tab.stored(:local, "logbook") == logbook
}

test "tabs share the draft, and an undo in one can't erase the other's work" {
  (first, second) = (open_tab("/?workshop"), open_tab("/?workshop"))
  set_cans(first, 1, 1)
  set_cans(second, 2, 2)
  expect first.is_disabled("Undo") and fields(first) == "7x5 A1.1 C1.2 B2.16 A3.16 C3.16"
  second.click("Undo")
  expect second.is_disabled("Undo") and fields(first) == "7x5 A1.1 C1.16 B2.16 A3.16 C3.16"
}

test "a tab that slept through another's changes goes on from them" {
  tab = open_tab("/?workshop")
  set_cans(tab, 1, 1)
  saved = `{"title": "", ` + saved_members(small) + "}"
  tab.store(:local, "draft", saved, is_heard: false)
  if each(false, true) {
    set_cans(tab, 2, 9)
    expect fields(tab) == "4x3 A1.4 B1.9 C1.4 A2.4 D3.4"
  }

  tab.click("Undo")
  expect fields(tab) == small_fields and tab.is_disabled("Undo")
}

test "a draft that can't be saved can still be worked on, and the maker is told" {
  tab = open_tab("/?workshop")
  set_cans(tab, 1, 1)
  tab.set_storage_full(true)
  for number in 2..=4 { set_cans(tab, number, number) }
  tab.click("Undo")
  expect fields(tab) == "7x5 A1.1 C1.2 B2.3 A3.16 C3.16"
  expect tab.is_visible("Your changes couldn't be saved on this device.")
}

test "a damaged draft gives way to blank gravel, and costs no scores" {
  damaged = each("not JSON", `{"map": "gg", "trucks": "A1.4"}`)
  tab = open_saved("/?workshop", logbook: `{"best": {"radio-check": 3}}`, draft: damaged)
  expect fields(tab) == blank_fields
  set_cans(tab, 1, 1)
  tab.visit("/?route=1")
  expect stars_shown(tab) == 3
}

type Deed = paint | fuel | title | afresh | undo | redo | reload

// All that the deeds below can change.
data Sketch { is_sandy: Bool = false, cans: Int = 16, title: Text = "" }

// The plain model keeps every version of the draft that a tab knows, and which of them is current.
data Versions { all: List<Sketch> = [Sketch {}], at: Int = 0 }

fn Versions.current(self) -> Sketch { @all[@at] }

fn Versions.change_to(edit self, next: Sketch) {
  if next == @current() { return }
  @all.truncate(@at + 1)
  @all.push(next)
  @at += 1
}

fn Versions.carry_out(edit self, tab: BrowserTab, deed: Deed, choice: Int) {
  match deed {
    :paint => {
      put(tab, ["Paint sand", "Paint gravel"][choice], "G5")
      @change_to(Sketch { ..@current(), is_sandy: choice == 0 })
    }
    :fuel => {
      set_cans(tab, 1, choice)
      @change_to(Sketch { ..@current(), cans: choice })
    }
    :title => {
      tab.type("Title", ["Salt", "Sand"][choice])
      tab.focus("Rules")
      @change_to(Sketch { ..@current(), title: ["Salt", "Sand"][choice] })
    }
    :afresh => {
      start_from(tab, "blank gravel")
      @change_to(Sketch {})
    }
    :undo => {
      tab.press("ctrl+z")
      @at = max(@at - 1, 0)
    }
    :redo => {
      tab.press("ctrl+y")
      @at = min(@at + 1, @all.size - 1)
    }
    :reload => {
      tab.reload()
      self = Versions { all: [@current()] }
    }
  }
}

test "whatever is done in whichever tab, both show one draft, and each undoes only its own changes" {
  set_time_limit(180s)
  var rng = random.new(each(0..3))
  tabs = [open_tab("/?workshop"), open_tab("/?workshop")]
  var models = List.filled(2, Versions {})
  for _ in 0..30 {
    active = if rng.below(5) == 0 { 1 } else { 0 }
    models[active].carry_out(tabs[active], Deed.all[rng.below(Deed.all.size)], rng.below(2))
    expected = models[active].current()
    wait(10ms)
    for i, tab in tabs {
      if models[i].current() != expected { models[i] = Versions { all: [expected] } }
      expect tab.count(css(".canvas .ripples")) == Int(expected.is_sandy)
      expect tab.value("Truck 1's cans") == "{expected.cans}"
        and tab.value("Title") == expected.title
      expect tab.is_disabled("Undo") == (models[i].at == 0)
      expect tab.is_disabled("Redo") == (models[i].at == models[i].all.size - 1)
    }
  }
}
