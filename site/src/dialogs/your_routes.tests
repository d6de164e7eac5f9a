import random
import test_tabs { BrowserTab, css, open_blank_tab, open_tab, wait }
import ../driving {
  drive, follow, fueled_link, heading, listed, open_link, orders_shown, small_link,
}

with test_tabs

const salt = "&title=%3Cb%3ESalt%20%26%20Sand"

test "each made route is listed once, last opened first, under its latest title" {
  set_time_limit(120s)
  tab = open_tab("/")
  expect listed(tab) == []
  follow(tab, small_link)
  drive(tab, "NWEWS")
  tab.press("escape")
  expect listed(tab) == ["A homemade route: Par 5 · best 5"]
  follow(tab, "{small_link}{salt}")
  expect listed(tab) == ["<b>Salt & Sand: Par 5 · best 5"]
  follow(tab, fueled_link)
  expect listed(tab) == ["A homemade route: Par 4", "<b>Salt & Sand: Par 5 · best 5"]

  tab.click("Routes")
  expect tab.is_visible("0 of 36 stars") and tab.count(css(".yours .thumbnail .outpost")) == 2
  expect tab.count(css(".yours li:first-child .earned")) == 0
  expect tab.count(css(".yours li:last-child .earned")) == 3
  tab.click(css(".yours li:last-child a"))
  wait(1s)
  expect heading(tab) == "<b>Salt & Sand"
  expect listed(tab) == ["<b>Salt & Sand: Par 5 · best 5", "A homemade route: Par 4"]
}

test "a route that's removed keeps its score and its drive" {
  set_time_limit(120s)
  tab = open_link("{small_link}{salt}")
  drive(tab, "NWEWS")
  tab.click("Drive it again")
  drive(tab, "N")
  follow(tab, fueled_link)
  tab.click("Routes")
  tab.click("Remove <b>Salt & Sand")
  follow(tab, "/?route=1")
  expect listed(tab) == ["A homemade route: Par 4"]
  follow(tab, "{small_link}{salt}")
  expect listed(tab) == ["<b>Salt & Sand: Par 5 · best 5", "A homemade route: Par 4"]
  expect orders_shown(tab) == "↑"
}

test "two removals are undone, each to its place, and one that isn't undone lasts" {
  set_time_limit(120s)
  tab = open_link("{small_link}&title=Salt")
  drive(tab, "NWEWS")
  follow(tab, "{fueled_link}&title=Pepper")
  follow(tab, "/?route=1")
  tab.click("Routes")
  tab.click("Remove Salt")
  tab.click("Remove Pepper")
  expect tab.count(css(".yours a")) == 0
  for title in each(["Salt", "Pepper"], ["Pepper", "Salt"]) { tab.click("Undo removing {title}") }
  tab.click("Close")
  expect listed(tab) == ["Pepper: Par 4", "Salt: Par 5 · best 5"]
  tab.reload()
  expect listed(tab) == ["Pepper: Par 4", "Salt: Par 5 · best 5"]

  tab.click("Routes")
  tab.click("Remove Salt")
  tab.reload()
  expect listed(tab) == ["Pepper: Par 4"]
}

// Routes that differ in the fifth truck's fuel, which is also in their titles.
fn numbered_link(number: Int) -> Text {
  "{fueled_link.replace("D3.0", "D3.{number}")}&title=No{number}"
}

// A card is picked by its place. Pressing it removes its route, or undoes that.
type Step = press(place: Int) | open_in_other_tab | close_and_reopen

// The list's styles need Chromium, where a session takes seconds, so there are a few long ones.
fn session(seed: Int) -> List<Step> {
  var rng = random.new(seed)
  List.filled_by(24, _ => match rng.below(12) {
    0 | 1 => Step.open_in_other_tab
    2 => Step.close_and_reopen
    else => Step.press(rng.below(4))
  })
}

data ModelCard { title: Text, is_removed: Bool = false }

fn ModelCard.button(self) -> Text {
  if @is_removed { "Undo removing {@title}" } else { "Remove {@title}" }
}

test "until Routes is closed, whatever was removed can be put back just as it was" {
  set_time_limit(120s)
  (tab, other) = (open_tab("/?route=1"), open_blank_tab())
  for number in 0..3 { follow(other, numbered_link(number)) }
  var cards = [2, 1, 0].map(number => ModelCard { title: "No{number}" }), opened = 3
  tab.click("Routes")
  for step in session(each(0..6)) {
    match step {
      :press(place) => if edit cards.get(place) is some(card) {
        tab.click(card.button())
        card.is_removed = not card.is_removed
      }
      :open_in_other_tab => {
        follow(other, numbered_link(opened))
        cards.insert(0, ModelCard { title: "No{opened}" })
        opened += 1
      }
      :close_and_reopen => {
        tab.click("Close")
        tab.click("Routes")
        cards.retain(card => not card.is_removed)
      }
    }

    expect tab.count(css(".yours button")) == cards.size
    for place, card in cards {
      expect tab.name_of(css(".yours li:nth-child({place + 1}) button")) == card.button()
    }
  }

  tab.reload()
  tab.click("Routes")
  expect tab.texts(css(".yours b"))
    == cards.filter(card => not card.is_removed).map(card => card.title)
}

fn with_salt_and_pepper() -> BrowserTab {
  tab = open_link("{small_link}&title=Salt")
  follow(tab, "{fueled_link}&title=Pepper")
  tab.click("Routes")
  tab
}

test "a finger or the keyboard undoes a removal, and a press that's doubled or held counts once" {
  set_time_limit(120s)
  tab = with_salt_and_pepper()
  hand = each("finger", "keyboard", "double click")
  for (button, titles) in [("Remove Pepper", "Salt"), ("Undo removing Pepper", "Pepper Salt")] {
    match hand {
      "finger" => tab.tap(button)
      "double click" => tab.double_click(button)
      else => {
        if button == "Remove Pepper" { tab.focus(button) }
        tab.key_down("enter")
        tab.key_repeat("enter")
        tab.key_up("enter")
      }
    }

    wait(1s)
    expect tab.texts(css(".yours b")).join(" ") == titles
  }
}

test "an undo leaves a route as it is if another tab has opened it again, even unheard" {
  set_time_limit(120s)
  tab = with_salt_and_pepper()
  tab.click("Remove Salt")
  if each(true, false) {
    _ = open_link("{small_link}&title=Rock")
    expect tab.count(css(".removed")) == 0
  } else {
    elsewhere = open_link("{fueled_link}&title=Pepper", browser: "elsewhere")
    follow(elsewhere, "{small_link}&title=Rock")
    tab.store(:local, "made-routes", elsewhere.stored(:local, "made-routes"), is_heard: false)
    tab.click("Undo removing Salt")
  }

  expect tab.texts(css(".yours b")) == ["Rock", "Pepper"]
}

test "a route that's removed while it's open can still be won, and a reload lists it again" {
  set_time_limit(120s)
  tab = open_link("{small_link}&title=Salt")
  drive(tab, "N")
  tab.click("Routes")
  tab.click("Remove Salt")
  tab.click("Close")
  drive(tab, "WEWS")
  tab.click("More routes")
  expect tab.count(css(".yours li")) == 0
  expect tab.is_visible("Routes that you make or are sent go here, once you open them.")
  tab.reload()
  wait(1s)
  expect listed(tab) == ["Salt: Par 5 · best 5"]
}
