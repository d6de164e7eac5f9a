// One attempt at a route, worked out from the list of orders that were given.
import ./convoy { Convoy }
import ./desert { Desert, Direction }
import ./leg { Leg }

pub type Trip { pub readonly legs: List<Leg>, pub readonly trucks: Convoy }

// The convoy after these orders. One that has won takes no more.
pub spec fn played(land: Desert, start: Convoy, orders: [Direction]) -> Convoy {
  way = orders.last() else return start
  before = played(land, start, orders[..orders.size - 1])
  if before.has_won(land) { before } else { Leg(land, before, way).end }
}

pub spec fn wins(land: Desert, start: Convoy, orders: [Direction]) -> Bool {
  played(land, start, orders).has_won(land)
}

pub spec fn can_be_won(land: Desert, start: Convoy) -> Bool {
  any orders: List<Direction> { wins(land, start, orders) }
}

pub spec fn takes_at_least(land: Desert, start: Convoy, count: Int) -> Bool {
  every orders: List<Direction> {
    if wins(land, start, orders) { orders.size >= count }
  }
}

// Some orders win in exactly par, and none win in fewer.
pub spec fn is_true_par(land: Desert, start: Convoy, par: Int) -> Bool {
  takes_at_least(land, start, par)
    and any orders: List<Direction> { orders.size == par and wins(land, start, orders) }
}

// The orders that changed something.
spec fn counted(land: Desert, start: Convoy, orders: [Direction]) -> [Direction] {
  way = orders.last() else return []
  earlier = orders[..orders.size - 1]
  is_wasted = played(land, start, orders) == played(land, start, earlier)
  counted(land, start, earlier) + (if is_wasted { [] } else { [way] })
}

// Each leg is one order's drive, from where the leg before it ended.
spec fn are_legs_from(land: Desert, start: Convoy, legs: [Leg]) -> Bool {
  every i, leg in legs {
    leg == Leg(land, if i == 0 { start } else { legs[i - 1].end }, leg.way)
  }
}

// An order that does nothing isn't counted, and nor is one that comes after the win.
pub fn Trip.new(land: Desert, start: Convoy, orders: [Direction]) -> Trip {
  claim result.trucks.tanks.sum() + result.trucks.burned == start.issued
  claim every leg in result.legs { not leg.is_idle() }

  // A trip is made of just its orders, in the order that they were given.
  claim result.trucks == played(land, start, orders)
  claim result.orders() == counted(land, start, orders)
  claim are_legs_from(land, start, result.legs)
  claim result.trucks == (result.legs.last()?.end else start)

  // The orders that were counted lead to the same place again, so they're all that a save needs.
  claim played(land, start, result.orders()) == result.trucks

  var legs = List<Leg>(), trucks = start
  for given, way in orders {
    invariant trucks == played(land, start, orders[..given])
    invariant legs.map(leg => leg.way) == counted(land, start, orders[..given])

    // The legs join up, and the trucks are at the end of the last.
    invariant are_legs_from(land, start, legs)
    invariant trucks == (legs.last()?.end else start)

    if trucks.has_won(land) {
      proof stays_won(land, start, orders, given)
      break
    }

    leg = Leg(land, trucks, way)
    if leg.is_idle() { continue }
    trucks = leg.end
    legs.push(leg)
  }

  Trip { legs, trucks }
}

pub fn Trip.orders(self) -> List<Direction> { @legs.map(leg => leg.way) }

proof fn stays_won(land: Desert, start: Convoy, orders: [Direction], given: Int) {
  require 0 <= given <= orders.size and played(land, start, orders[..given]).has_won(land)
  claim played(land, start, orders) == played(land, start, orders[..given])
  claim counted(land, start, orders) == counted(land, start, orders[..given])

  if given < orders.size { stays_won(land, start, orders[..orders.size - 1], given) }
}

// Orders that are given in two goes lead to the same place, so the rest of a win still wins.
pub proof fn plays_on_from(land: Desert, start: Convoy, orders: [Direction], given: Int) {
  require 0 <= given <= orders.size
  claim played(land, played(land, start, orders[..given]), orders[given..])
    == played(land, start, orders)

  if given < orders.size { plays_on_from(land, start, orders[..orders.size - 1], given) }
}
