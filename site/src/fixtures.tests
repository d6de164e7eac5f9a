// Small deserts and convoys for the tests of the rules.
import codec
import sha256
import ./convoy { Convoy }
import ./desert { Desert, Square }
import ./link { Link }
import ./plan { Plan }
import ./route { Route }
import ./sharing { Tanks }

pub fn desert_of(drawing: Str) -> Desert { Desert.parse(drawing) else panic("it's a bad map") }

// A convoy in the top row, with a column for each truck.
pub fn convoy_along(columns: [Int; 5], tanks: Tanks) -> Convoy {
  var places = [Square { x: 0, y: 0 }; 5]
  for truck, x in columns { places[truck].x = x }
  Convoy(places, tanks)
}

pub fn columns_of(trucks: Convoy) -> List<Int> { trucks.places.map(place => place.x) }

pub fn route_of(drawing: Str, start: Convoy) -> Route {
  Route { id: "test", title: "Test", briefing: "", land: desert_of(drawing), start, par: 2 }
}

// The trucks are written as in campaign.stet.
pub fn plan_of(drawing: Str, trucks: Str) -> Plan {
  start = route.parse_convoy(trucks) else panic("they're bad trucks")
  Plan { land: desert_of(drawing), places: start.places, tanks: start.tanks }
}

// A map of four squares by three, which is the one in most tests of made routes.
pub const small_map = "...O\n.~#.\nD..."

// It has no win among its nearest 400,000 positions, and more lie beyond them.
pub const vast = Link {
  map: "dsmmmggggm-ggmgmggggm-ggsmmgmggm-mgsgggggms-ggmggmgsgm-"
    + "ggsgggmgmg-gggmsmggmm-mggmgmmsgs-mmgggsgmsg-smgggmmggo",
  trucks: "C2.24-E5.24-H2.24-B8.24-G7.24",
}

// A route's par, trucks and map, in the form that campaign.stet writes them.
pub fn picture_of(charted: Route) -> Text {
  start = charted.start
  trucks = [0, 1, 2, 3, 4].map(truck => "{start.places[truck].name()}:{start.tanks[truck]}")
  rows = charted.land.rows.map(row => row.map(ground => "{ground.symbol}").join(""))
  "par {charted.par}\n{trucks.join(" ")}\n{rows.join("\n")}"
}

pub fn fingerprint(text: Str) -> Text { codec.hex(sha256.sha256(text)[..6]) }
