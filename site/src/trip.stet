// One attempt at a route, worked out from the list of orders that were given.
import ./convoy { Convoy }
import ./desert { Direction }
import ./leg { Leg }
import ./route { Route }

pub type Trip { pub readonly legs: List<Leg>, pub readonly trucks: Convoy }

// An order that does nothing isn't counted, and nor is one that comes after the win.
pub fn Trip.new(route: Route, orders: [Direction]) -> Trip {
  claim result.trucks.tanks.sum() + result.trucks.burned == route.start.issued
  claim every leg in result.legs { not leg.is_idle() }

  var legs = List<Leg>(), trucks = route.start
  for way in orders {
    if trucks.has_won(route.land) { break }
    leg = Leg(route.land, trucks, way)
    if leg.is_idle() { continue }
    trucks = leg.end
    legs.push(leg)
  }

  Trip { legs, trucks }
}

pub fn Trip.orders(self) -> List<Direction> { @legs.map(leg => leg.way) }
