import test_tabs { css, open_tab, wait }
import ./driving { orders_shown, tanks }

with test_tabs

type Press = up | right | down | left | z | y | r | reload

// The plain model keeps every list of orders that there has been, and which of them is current.
data Session { versions: List<List<Direction>> = [[]], at: Int = 0 }

fn Session.given(self) -> List<Direction> { @versions[@at] }

fn Session.change_to(edit self, given: List<Direction>) {
  if given == @given() { return }
  @versions.truncate(@at + 1)
  @versions.push(given)
  @at += 1
}

fn Session.press(edit self, charted: Route, press: Press) {
  match press {
    :z => @at = max(@at - 1, 0)
    :y => @at = min(@at + 1, @versions.size - 1)
    :r => @change_to([])
    :reload => {
      kept = if Trip(charted, @given()).trucks.has_won(charted.land) {
        List<Direction>()
      } else {
        @given()
      }

      self = Session {}
      for count in 1..=kept.size { @change_to(kept[..count]) }
    }
    else => @change_to(Trip(charted, @given() + [Direction.all[Int(press)]]).orders())
  }
}

test "whatever is pressed while the trucks roll, the page ends up showing what the rules give" (
  bursts: [[Press; 4]; 3],
) {
  set_time_limit(180s)
  charted = campaign.routes[3]
  tab = open_tab("/?route=4")
  var session = Session {}
  for burst in bursts {
    for press in burst {
      if press == :reload { tab.reload() } else { tab.press(press.name) }
      session.press(charted, press)
      wait(150ms)
    }

    wait(4s)
    trucks = Trip(charted, session.given()).trucks
    expect orders_shown(tab) == session.given().map(way => ["↑", "→", "↓", "←"][Int(way)]).join("")
    expect tab.texts(css(".tank .place")) == trucks.places.map(place => place.name())
    expect tanks(tab) == trucks.tanks.map(cans => "{cans}").join(" ")
  }
}
