// What the search keeps true as it goes. None of this runs.
part of solver

spec fn is_on_track(land: Desert, start: Convoy, visits: [Visit], from: Int) -> Bool {
  from >= 0
    and are_traceable(visits)
    and are_unwon_positions(land, start, visits)
    and is_breadth_first(visits, from)
}

// Following a visit's approaches back spells out its path.
spec fn are_traceable(visits: [Visit]) -> Bool {
  every at, visit in visits {
    if visit.approach is some(approach) {
      0 <= approach.from < at and visit.path == visits[approach.from].path + [approach.way]
    } else {
      visit.path.is_empty()
    }
  }
}

// Each visit is where its path leads, and none is a win.
spec fn are_unwon_positions(land: Desert, start: Convoy, visits: [Visit]) -> Bool {
  every visit in visits {
    visit.trucks == played(land, start, visit.path) and not visit.trucks.has_won(land)
  }
}

// The paths never get shorter, and none is more than one order longer than the next to explore.
spec fn is_breadth_first(visits: [Visit], from: Int) -> Bool {
  every later, visit in visits {
    (every earlier in 0..later { visits[earlier].path.size <= visit.path.size })
      and (not 0 <= from < visits.size or visit.path.size <= visits[from].path.size + 1)
  }
}

// The position has been visited, by a path of at most this many orders.
spec fn is_reached(visits: [Visit], trucks: Convoy, depth: Int) -> Bool {
  any visit in visits { visit.trucks == trucks and visit.path.size <= depth }
}

// Every order has been tried from each of the first `count` visits.
spec fn are_explored(land: Desert, visits: [Visit], count: Int) -> Bool {
  every at, visit in visits {
    every way: Direction {
      if at < count {
        is_reached(visits, Leg(land, visit.trucks, way).end, visit.path.size + 1)
      }
    }
  }
}

// Any orders that go no deeper than the search has got lead to a position that it has visited.
proof fn nothing_is_missed(
  land: Desert,
  start: Convoy,
  visits: [Visit],
  from: Int,
  orders: [Direction],
) {
  require 0 <= from <= visits.size and is_reached(visits, start, 0)
  require is_breadth_first(visits, from) and are_explored(land, visits, from)
  require from == visits.size or orders.size <= visits[from].path.size
  claim is_reached(visits, played(land, start, orders), orders.size)

  if orders.size > 0 {
    nothing_is_missed(land, start, visits, from, orders[..orders.size - 1])
  }
}

proof fn no_win_is_nearer(land: Desert, start: Convoy, visits: [Visit], from: Int) {
  require 0 <= from < visits.size and is_reached(visits, start, 0)
  require is_breadth_first(visits, from) and are_explored(land, visits, from)
  require are_unwon_positions(land, start, visits)
  claim takes_at_least(land, start, visits[from].path.size + 1)

  prove every orders: List<Direction> {
    if orders.size <= visits[from].path.size { not wins(land, start, orders) }
  } by {
    nothing_is_missed(land, start, visits, from, orders)
  }
}

proof fn no_win_is_left(land: Desert, start: Convoy, visits: [Visit]) {
  require is_reached(visits, start, 0)
  require is_breadth_first(visits, visits.size) and are_explored(land, visits, visits.size)
  require are_unwon_positions(land, start, visits)
  claim not can_be_won(land, start)

  prove every orders: List<Direction> { not wins(land, start, orders) } by {
    nothing_is_missed(land, start, visits, visits.size, orders)
  }
}
