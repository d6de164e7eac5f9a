import ./fixtures { convoy_along, route_of }

// East and back takes all six cans, so any other order loses.
const road = route_of("D~O\n.##", convoy_along([0; 5], [6; 5]))

test "the scout gives the next order, or else the fewest to undo" {
  expect advise(road, []) == :head(:east, 2)
  expect advise(road, [:east]) == :head(:west, 1)
  expect advise(road, [:south]) == :undo(1)
  expect advise(road, [:south, :north, :east]) == :undo(3)
}

test "the scout has no advice once the route is won, or if it never could be" {
  expect advise(road, [:east, :west]) == :unsure
  expect advise(route_of("D~O", convoy_along([0; 5], [5; 5])), [:east]) == :unsure
}

test "a search that's cut short leads back to a win, without saying that there's none from here" {
  // Going south puts the win an order further off, so it takes a longer search than the start does.
  fueled = Route { ..road, start: convoy_along([0; 5], [20; 5]) }
  expect advise(fueled, [:south]) == :head(:north, 3)
  expect advise(fueled, [], limit: 3) == :head(:east, 2)
  expect advise(fueled, [:south], limit: 3) == :turn_back(1)
  expect advise(fueled, [:south], limit: 0) == :unsure
}

expect Advice.head(:west, 1).words() == "Head west, and you're home."
expect Advice.undo(1).words() == "You can't finish from here. Undo 1 order."
expect Advice.turn_back(2).words() == "I can't see that far. Undo 2 orders, and I know a way."
expect Advice.unsure.words() == "I can't see that far."
