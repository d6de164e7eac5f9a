import ./fixtures { convoy_along, route_of }

test "orders into a ridge, and orders after the win, aren't counted" {
  road = route_of("D~O", convoy_along([0; 5], [9; 5]))
  trip = Trip(road.land, road.start, [:north, :east, :east, :west, :east])
  expect trip.orders() == [:east, :west]
  expect trip.trucks.tanks == [3; 5] and trip.trucks.burned == 30
}
