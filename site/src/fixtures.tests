// The deserts, convoys, orders and made routes that tests share.
import codec
import sha256
import ./convoy { Convoy }
import ./desert { Desert, Direction, Square }
import ./link { Link }
import ./plan { Plan }
import ./route { Route }
import ./sharing { Places, Tanks }

pub fn desert_of(drawing: Str) -> Desert { Desert.parse(drawing) else panic("it's a bad map") }

// Squares in the top row, with a column for each truck.
pub fn places_along(columns: [Int; 5]) -> Places {
  var places = [Square { x: 0, y: 0 }; 5]
  for truck, x in columns { places[truck].x = x }
  places
}

pub fn convoy_along(columns: [Int; 5], tanks: Tanks) -> Convoy {
  Convoy(places_along(columns), tanks)
}

// Reads orders by their initials, as in "ESW".
pub fn orders_of(initials: Str) -> List<Direction> {
  initials.bytes.map(initial => match initial {
    'N' => Direction.north
    'E' => Direction.east
    'S' => Direction.south
    'W' => Direction.west
    else => panic("it's no direction's initial")
  })
}

pub fn columns_of(trucks: Convoy) -> List<Int> { trucks.places.map(place => place.x) }

pub fn route_of(drawing: Str, start: Convoy) -> Route {
  Route { id: "test", title: "Test", briefing: "", land: desert_of(drawing), start, par: 2 }
}

// The trucks are written as in campaign.stet.
pub fn plan_of(drawing: Str, trucks: Str) -> Plan {
  start = route.parse_convoy(trucks) else panic("they're bad trucks")
  Plan { land: desert_of(drawing), places: start.places, tanks: start.tanks }
}

// The made route that most tests use. Its par is 5, and "NWEWS" wins it. The plan and the link are
// each written by hand, so that one can be checked against the other.
pub const small_map = "...O\n.~#.\nD..."
pub const small_plan = plan_of(small_map, "A1:4 B1:4 C1:4 A2:4 D3:4")
pub const small = Link { map: "gggo-gsrg-dggg", trucks: "A1.4-B1.4-C1.4-A2.4-D3.4" }

// The same map with other fuel. Its par is 4, and "ESSW" wins it.
pub const fueled = Link { ..small, trucks: "A1.9-B1.9-C1.9-A2.9-D3.0" }

// A link's map and trucks as members of a JSON object, in the form that browsers have saved.
pub fn saved_members(sent: Link) -> Text {
  "\"map\": \"{sent.map}\", \"trucks\": \"{sent.trucks}\""
}

// It has no win among its nearest 400,000 positions, and more lie beyond them.
pub const vast = Link {
  map: "dsmmmggggm-ggmgmggggm-ggsmmgmggm-mgsgggggms-ggmggmgsgm-"
    + "ggsgggmgmg-gggmsmggmm-mggmgmmsgs-mmgggsgmsg-smgggmmggo",
  trucks: "C2.24-E5.24-H2.24-B8.24-G7.24",
}

// A route's par, trucks and map, in the form that campaign.stet writes them.
pub fn picture_of(charted: Route) -> Text {
  start = charted.start
  trucks = [0, 1, 2, 3, 4].map(truck => "{start.places[truck].name()}:{start.tanks[truck]}")
  rows = charted.land.rows.map(row => row.map(ground => "{ground.symbol}").join(""))
  "par {charted.par}\n{trucks.join(" ")}\n{rows.join("\n")}"
}

pub fn fingerprint(text: Str) -> Text { codec.hex(sha256.sha256(text)[..6]) }
