import ./fixtures { convoy_along, desert_of }
import ./sharing { Tanks }

fn eastward(drawing: Str, columns: [Int; 5], tanks: Tanks) -> List<Text> {
  land = desert_of(drawing)
  reports(land, Leg(land, convoy_along(columns, tanks), :east))
}

test "each kind of news names the right trucks" {
  expect eastward(".O#..#.~#..", [0, 3, 6, 9, 10], [5, 1, 1, 5, 0]) == [
    "One delivered the mail!",
    "Two ran dry.",
    "Five got help.",
    "Three couldn't pay for the sand.",
    "Four and Five split 5 cans.",
    "East: burned 2 cans. Over.",
  ]
}

test "trucks whose tanks are even already report no sharing" {
  expect eastward(".!#..", [0, 0, 0, 3, 3], [3, 3, 3, 2, 6]) == [
    "Four and Five split 6 cans.",
    "One, Two and Three held at a marker.",
    "East: burned 5 cans. Over.",
  ]
}

expect names([0, 1, 2, 3, 4]) == "All five"

test "a truck that can't pay its way off a marker says so, though another drives on" {
  expect eastward("!~#..#.", [0, 3, 6, 6, 6], [1, 5, 2, 2, 2])
    == ["One couldn't pay for the sand.", "East: burned 1 can. Over."]
}
