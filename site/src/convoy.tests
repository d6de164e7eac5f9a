import ./fixtures { columns_of, convoy_along, desert_of }

test "gravel costs one can and sand two, and a truck that can't pay stays put" {
  after = convoy_along([0, 1, 1, 1, 4], [5, 5, 2, 1, 0]).rolled(desert_of("..~..."), :east, true)
  expect columns_of(after) == [1, 2, 2, 1, 4]
  expect after.tanks == [4, 3, 0, 1, 0]
  expect (after.burned, after.issued) == (5, 13)
}

test "each reason to halt is told apart" {
  road = desert_of("..!.#.~")
  trucks = convoy_along([0, 1, 2, 3, 5], [3, 0, 3, 3, 1])
  reasons = [0, 1, 2, 3, 4].filter_map(truck => trucks.halt(road, truck, :east, false))
  expect reasons == [:stranded_truck, :empty, :marker, :ridge, :short_of_fuel]
  expect trucks.halt(road, 2, :east, true) is none
}

test "a truck helps the queue of empty ones that it faces, and none behind it" {
  trucks = convoy_along([0, 3, 2, 1, 5], [0, 0, 0, 8, 0])
  expect trucks.shared(:east).tanks == [0, 3, 3, 2, 0]
  expect trucks.shared(:west).tanks == [4, 0, 0, 4, 0]
  expect trucks.shared(:north).tanks == [0, 0, 0, 8, 0]
}

test "neighbors that both have fuel don't share" {
  expect convoy_along([0, 1, 2, 3, 4], [9, 1, 7, 1, 5]).shared(:east).tanks == [9, 1, 7, 1, 5]
}

test "a win takes the mail delivered and all five in a depot" {
  road = desert_of("DO.#.")
  start = convoy_along([0; 5], [2; 5])
  out = start.rolled(road, :east, true)
  expect not start.has_won(road) and out.has_delivered and not out.has_won(road)
  expect out.rolled(road, :west, true).has_won(road)

  four = convoy_along([0, 0, 0, 0, 4], [2; 5]).rolled(road, :east, true).rolled(road, :west, true)
  expect four.home_count(road) == 4 and not four.has_won(road)
}
