import test_tabs { BrowserTab, css, open_blank_tab, open_tab, wait }
import ../driving { orders_shown }

with test_tabs

test "a drag shows the order, and letting go sends it" {
  (x, y, arrow) =
    each((300.0, 230.0, "→"), (100.0, 170.0, "←"), (230.0, 300.0, "↓"), (170.0, 90.0, "↑"))
  tab = open_tab("/")
  tab.point_at(css(".board"), 200.0, 200.0)
  tab.pointer_down()
  tab.point_at(css(".board"), x, y)
  expect tab.count(css(".arrow")) > 0 and orders_shown(tab) == ""
  tab.pointer_up()
  expect tab.count(css(".arrow")) == 0 and orders_shown(tab) == arrow
}

test "a click sends nothing, and nor does a drag that comes back" {
  tab = open_tab("/")
  tab.click(css(".board"))
  tab.point_at(css(".board"), 200.0, 200.0)
  tab.pointer_down()
  tab.point_at(css(".board"), 300.0, 200.0)
  tab.point_at(css(".board"), 205.0, 200.0)
  tab.pointer_up()
  expect tab.count(css(".arrow")) == 0 and orders_shown(tab) == ""
}

test "Escape calls off a drag" {
  tab = open_tab("/")
  tab.point_at(css(".board"), 200.0, 200.0)
  tab.pointer_down()
  tab.point_at(css(".board"), 300.0, 200.0)
  tab.press("escape")
  tab.pointer_up()
  expect orders_shown(tab) == ""
}

test "a finger's swipe sends an order" {
  tab = open_blank_tab()
  tab.add_touch_screen()
  tab.visit("/")
  tab.finger_down(css(".board"), 200.0, 200.0)
  tab.finger_move(css(".board"), 210.0, 300.0)
  tab.finger_up()
  expect orders_shown(tab) == "↓"
}

test "a drag that Escape called off stays off, though the hand shakes as it lets go" {
  tab = open_tab("/")
  tab.point_at(css(".board"), 200.0, 200.0)
  tab.pointer_down()
  tab.point_at(css(".board"), 300.0, 200.0)
  tab.press("escape")
  tab.point_at(css(".board"), 301.0, 200.0)
  tab.pointer_up()
  expect orders_shown(tab) == ""
}

type Interruption = escape | order | look | undo | restart | other_tab | other_route

fn interrupt(tab: BrowserTab, interruption: Interruption) {
  match interruption {
    :escape => tab.press("escape")
    :order => tab.press("up")
    :look => tab.press("shift+up")
    :undo => tab.press("z")
    :restart => tab.press("r")
    :other_tab => tab.store(:local, "logbook", `{"unfinished": {"radio-check": ["north"]}}`)
    :other_route => tab.back()
  }
}

test "whatever interrupts a drag ends it, wherever it goes on to, and the next drag works" {
  set_time_limit(120s)
  interruption = each(Interruption.all)
  (x, y) = each((303.0, 200.0), (60.0, 200.0))
  tab = open_tab("/?route=2")
  tab.click("Routes")
  tab.click(css("a[href$='route=1']"))
  tab.press("down")

  tab.finger_down(css(".board"), 200.0, 200.0)
  tab.finger_move(css(".board"), 300.0, 200.0)
  interrupt(tab, interruption)
  given = orders_shown(tab)
  tab.finger_move(css(".board"), x, y)
  tab.finger_up()
  expect orders_shown(tab) == given

  tab.finger_down(css(".board"), 200.0, 200.0)
  tab.finger_move(css(".board"), 300.0, 200.0)
  tab.finger_up()
  expect orders_shown(tab) == given + "→"
}

test "a finger that's lifted while a day is being surveyed doesn't spoil later swipes" {
  tab = open_tab("/?day=2027-01-08")
  tab.click("Routes")
  tab.click(css("a[href$='route=1']"))
  tab.finger_down(css(".board"), 200.0, 200.0)
  tab.back()
  expect tab.is_visible("Surveying the desert…")
  tab.finger_up()
  wait(1s)
  tab.finger_down(css(".board"), 200.0, 200.0)
  tab.finger_move(css(".board"), 200.0, 300.0)
  tab.finger_up()
  expect orders_shown(tab) == "↓"
}

type Meanwhile = nothing | second_finger | dialog | survey

test "however a touch ends, and whatever happened during it, the next swipe sends its order" {
  set_time_limit(120s)
  (meanwhile, is_canceled) = (each(Meanwhile.all), each(false, true))
  tab = open_tab("/?day=2027-01-08")
  tab.click("Routes")
  tab.click(css("a[href$='route=1']"))
  tab.finger_down(css(".board"), 200.0, 200.0)
  match meanwhile {
    :nothing => {}
    :second_finger => {
      tab.finger_down(css(".board"), 300.0, 300.0, finger: 2)
      tab.finger_up(finger: 2)
    }
    :dialog => tab.press_in("Rules", "enter")
    :survey => tab.back()
  }

  if is_canceled { tab.cancel_touch() } else { tab.finger_up() }
  tab.press("escape")
  wait(1s)
  tab.finger_down(css(".board"), 200.0, 200.0)
  tab.finger_move(css(".board"), 200.0, 300.0)
  tab.finger_up()
  expect orders_shown(tab) == "↓"
}
