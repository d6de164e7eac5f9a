import ./fixtures { columns_of, convoy_along, route_of }
import ./trip { Trip }

test "a drive is shown a square at a time, and then the fuel changes hands" {
  road = route_of("....#.", convoy_along([0, 3, 5, 5, 5], [0, 9, 1, 1, 1]))
  frames = film(road.start, Trip(road.land, road.start, [:west]).legs)
  expect frames.map(frame => columns_of(frame.trucks)[1]) == [3, 2, 1, 1]
  expect frames.map(frame => frame.trucks.tanks[1]) == [9, 8, 7, 3]
  expect frames.map(frame => frame.gains[0]) == [0, 0, 0, 4]
  expect frames.map(frame => frame.legs_done) == [0, 0, 0, 1]

  // The empty truck doesn't turn until it has been helped.
  expect frames.map(frame => frame.angles[0]) == [0, 0, 0, 180]
  expect frames.map(frame => frame.angles[1]) == [0, 180, 180, 180]
}

expect (turned(0, :north), turned(270, :east), turned(360, :south)) == (-90, 360, 450)
