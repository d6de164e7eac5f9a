import test_tabs { css, open_tab, wait }
import ../driving { drive, follow, heading, open_link, orders_shown, small_link, tanks }
import ../making { start_from }

with test_tabs

test "a link that's copied in the middle of a drive opens the same route for a friend" {
  tab = open_link("{small_link}&par=9&title=%3Cb%3ESalt+%26+Sand%2B%23%F0%9F%9A%9A")
  drive(tab, "N")
  tab.click("Copy link")
  expect tab.is_visible("Link copied.") and tab.count(css(".by-hand")) == 0
  (site, some(query)) = (tab.copied() else "").cut('?') else panic("it has no query")
  expect site.starts_with("http") and site.ends_with("/")
  expect "/?{query}" == "{small_link}&title=%3Cb%3ESalt%20%26%20Sand%2B%23%F0%9F%9A%9A"

  friend = open_link("/?{query}", browser: "friend")
  expect heading(friend) == "<b>Salt & Sand+#🚚" and tanks(friend) == "4 4 4 4 4"
}

test "only a made route offers its link" {
  tab = open_link(small_link)
  expect tab.is_visible("Copy link")
  follow(tab, each("/?route=1", "/?day=2027-01-08"))
  expect not tab.is_visible("Copy link")
}

data LockedClipboard {}

LockedClipboard is Copier {
  fn write(self, _text: Str) -> Copier.write { :refused }
}

test "if copying fails, the link is shown, and the arrow keys in it give no order"
    with Copier = LockedClipboard {} {
  tab = open_link(small_link)
  tab.click("Copy link")
  expect tab.value(css(".by-hand textarea")).ends_with(small_link)
  expect not tab.is_visible("Link copied.") and tab.is_focused(css(".by-hand textarea"))
  tab.press("left")
  expect orders_shown(tab) == ""
}

test "a link that was shown to copy by hand goes when the draft changes"
    with Copier = LockedClipboard {} {
  tab = open_tab("/?route=1")
  start_from(tab, "a copy of Radio Check")
  wait(1s)
  tab.click("Copy link")
  expect tab.value(css(".by-hand textarea")).ends_with("A1.16&title=Radio%20Check")
  tab.type("Title", "Salt")
  expect tab.count(css(".by-hand")) == 0
}
