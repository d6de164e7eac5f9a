import ./convoy { Convoy }
import ./solver

test "each route can be won in its par, and in no fewer orders" {
  set_time_limit(120s)
  for charted in routes {
    :found(orders) = solver.solve(charted.land, charted.start) else panic("a route can't be won")
    expect orders.size == charted.par
  }
}

test "each route has one outpost, and its trucks begin on open ground" {
  for charted in routes {
    expect charted.land.squares_of(:outpost).size == 1
    expect charted.start.places.all(place => charted.land.ground_at(place) is :gravel | :sand)
  }
}

expect Set.of(routes.map(charted => charted.id)).size == 12

test "the last route would take four orders with fuel to spare, as its briefing says" {
  last = routes[11]
  expect solver.solve(last.land, Convoy(last.start.places, [99; 5])) is :found([_, _, _, _])
}
