import random
import test_tabs { css, open_tab, wait }
import ./driving { orders_shown, tanks }

with test_tabs

type Press = up | right | down | left | z | y | r | reload

// The plain model keeps every list of orders that there has been, and which of them is current.
data Session { versions: List<List<Direction>> = [[]], at: Int = 0 }

fn Session.given(self) -> List<Direction> { @versions[@at] }

fn Session.change_to(edit self, given: List<Direction>) {
  if given == @given() { return }
  @versions.truncate(@at + 1)
  @versions.push(given)
  @at += 1
}

// What the browser keeps. A drive that has won is over.
fn Session.kept(self, charted: Route) -> List<Direction> {
  if Trip(charted.land, charted.start, @given()).trucks.has_won(charted.land) {
    []
  } else {
    @given()
  }
}

fn resumed(kept: [Direction]) -> Session {
  var session = Session {}
  for count in 1..=kept.size { session.change_to(kept[..count]) }
  session
}

fn Session.arrows(self) -> Text { @given().map(way => ["↑", "→", "↓", "←"][Int(way)]).join("") }

fn Session.press(edit self, charted: Route, press: Press) {
  match press {
    :z => @at = max(@at - 1, 0)
    :y => @at = min(@at + 1, @versions.size - 1)
    :r => @change_to([])
    :reload => self = resumed(@kept(charted))
    else =>
      @change_to(Trip(charted.land, charted.start, @given() + [Direction.all[Int(press)]]).orders())
  }
}

test "whatever is pressed while the trucks roll, the page ends up showing what the rules give" (
  bursts: [[Press; 4]; 3],
) {
  set_time_limit(180s)
  charted = campaign.routes[3]
  tab = open_tab("/?route=4")
  var session = Session {}
  for burst in bursts {
    for press in burst {
      if press == :reload { tab.reload() } else { tab.press(press.name) }
      session.press(charted, press)
      wait(150ms)
    }

    wait(4s)
    trucks = Trip(charted.land, charted.start, session.given()).trucks
    expect orders_shown(tab) == session.arrows()
    expect tab.texts(css(".tank .place")) == trucks.places.map(place => place.name())
    expect tanks(tab) == trucks.tanks.map(cans => "{cans}").join(" ")
  }
}

test "whatever is pressed in whichever tab, each route has one drive, and the rest are left alone" {
  set_time_limit(180s)
  var rng = random.new(each(0..8))
  indexes = [0, 0, 3]
  tabs = indexes.map(index => open_tab("/?route={index + 1}"))
  var sessions = List.filled(3, Session {})
  for _ in 0..60 {
    (active, press) = (rng.below(tabs.size), Press.all[rng.below(Press.all.size)])
    charted = campaign.routes[indexes[active]]
    if press == :reload { tabs[active].reload() } else { tabs[active].press(press.name) }
    sessions[active].press(charted, press)
    kept = sessions[active].kept(charted)
    wait(10ms)
    for i, tab in tabs {
      if indexes[i] == indexes[active] and sessions[i].kept(charted) != kept {
        sessions[i] = resumed(kept)
      }

      expect orders_shown(tab) == sessions[i].arrows()
    }
  }
}
