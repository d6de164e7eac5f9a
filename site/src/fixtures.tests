// Small deserts and convoys for the tests of the rules.
import ./convoy { Convoy }
import ./desert { Desert, Square }
import ./route { Route }
import ./sharing { Tanks }

pub fn desert_of(drawing: Str) -> Desert { Desert.parse(drawing) else panic("it's a bad map") }

// A convoy in the top row, with a column for each truck.
pub fn convoy_along(columns: [Int; 5], tanks: Tanks) -> Convoy {
  var places = [Square { x: 0, y: 0 }; 5]
  for truck, x in columns { places[truck].x = x }
  Convoy(places, tanks)
}

pub fn columns_of(trucks: Convoy) -> List<Int> { trucks.places.map(place => place.x) }

pub fn route_of(drawing: Str, start: Convoy) -> Route {
  Route { id: "test", title: "Test", briefing: "", land: desert_of(drawing), start, par: 2 }
}
