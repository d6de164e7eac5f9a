fn day_of_2027(offset: Int) -> time.Date {
  time.Date.parse("2027-01-01")?.plus_days(offset) else panic("it's a real day")
}

test "each day of a year has a route that can be won at its par" {
  set_time_limit(240s)
  for offset in 0..365 {
    charted = route_for(day_of_2027(offset)) else panic("a day has no route")
    :found(orders) = solver.solve(charted.land, charted.start) else panic("it can't be won")
    expect orders.size == charted.par and charted.par >= 7
    expect Trip(charted, orders).trucks.has_won(charted.land)
  }
}

test "a day always has the same route, and the next day has another" {
  expect route_for(day_of_2027(7)) == route_for(day_of_2027(7))
  expect route_for(day_of_2027(7))?.land != route_for(day_of_2027(8))?.land
}
