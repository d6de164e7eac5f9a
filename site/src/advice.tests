import time
import ./campaign
import ./fixtures { convoy_along, orders_of, route_of }
import ./survey

// East and back takes all six cans, so any other order loses.
const road = route_of("D~O\n.##", convoy_along([0; 5], [6; 5]))

test "the scout gives the next order, or else the fewest to undo" {
  expect advise(road, []) == :head(:east, 2)
  expect advise(road, [:east]) == :head(:west, 1)
  expect advise(road, [:south]) == :surely_lost(1)
  expect advise(road, [:south, :north, :east]) == :surely_lost(3)
}

test "the scout has no advice once the route is won, or if it never could be" {
  expect advise(road, [:east, :west]) == :already_won
  expect advise(route_of("D~O", convoy_along([0; 5], [5; 5])), [:east]) == :no_win_in_sight
}

test "a search that's cut short leads back to a win, without saying that there's none from here" {
  // Going south puts the win an order further off, so it takes a longer search than the start does.
  fueled = Route { ..road, start: convoy_along([0; 5], [20; 5]) }
  expect advise(fueled, [:south]) == :head(:north, 3)
  expect advise(fueled, [], limit: 3) == :head(:east, 2)
  expect advise(fueled, [:south], limit: 3) == :maybe_lost(1)
  expect advise(fueled, [:south], limit: 0) == :no_win_in_sight
}

test "searches that each end within the limit still add up to the hint's" {
  // The six lost positions take searches of 1, 2, 4, 5, 7 and 8 positions.
  shuttle = orders_of("SNSNSN")
  expect advise(road, shuttle, limit: 14) == :surely_lost(6)
  expect advise(road, shuttle, limit: 8) == :maybe_lost(6)
}

test "at the hint's limit, the orders that began the scout's own win aren't undone" {
  // The win is east and west. After east, the shuttle runs between the outpost and the square
  // below.
  lane = route_of("D~O\n##.", convoy_along([0; 5], [9; 5]))
  expect advise(lane, orders_of("ESNSNSN"), limit: 4) == :maybe_lost(6)
}

test "a drive that leaves too much to search at every order is all undone, and hints then win" {
  set_time_limit(240s)
  haul = survey.route_for(time.Date { year: 2027, month: 7, day: 4 }, kind: :haul)
    else panic("it has a long haul")
  expect advise(haul, orders_of("ENENSNSNSENS")) == :maybe_lost(12)

  var orders = List<Direction>()
  while advise(haul, orders) is :head(way, _) { orders.push(way) }
  expect orders.size == 11
    and haul.par == 11
    and Trip(haul.land, haul.start, orders).trucks.has_won(haul.land)
}

test "the last route's hints are found within the limit" {
  set_time_limit(240s)
  last = campaign.routes[11]
  expect advise(last, orders_of("NESNSN")) == :head(:south, 10)
  expect advise(last, orders_of("NESNW")) == :surely_lost(1)
}

expect Advice.head(:west, 1).words() == "Head west, and you're home."
expect Advice.surely_lost(1).words() == "You can't finish from here. Undo 1 order."
expect Advice.maybe_lost(2).words() == "I can't see that far. Undo 2 orders, and I know a way."
expect Advice.no_win_in_sight.words() == "I can't see that far."
