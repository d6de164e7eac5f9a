test "a drawing is read row by row" {
  desert = Desert.parse("D.~\n#!O") else panic("it's a good map")
  expect (desert.width(), desert.height()) == (3, 2)
  expect desert.rows == [[:depot, :gravel, :sand], [:ridge, :marker, :outpost]]
  expect desert.ground_at(Square { x: 2, y: 0 }) == :sand
  expect desert.squares_of(:outpost).map(square => square.name()) == ["C2"]
}

test "a drawing that's empty, ragged or has a strange symbol is refused" {
  expect Desert.parse(each("", "..\n.", ".x")) is none
}

test "a ridge runs all round the map" {
  desert = Desert.parse(".") else panic("it's a good map")
  expect desert.ground_at(Square { x: 0, y: 0 }.toward(each(Direction.all))) == :ridge
}

expect Direction.all.map(way => Square { x: 1, y: 1 }.toward(way).name())
  == ["B1", "C2", "B3", "A2"]

expect Square.parse("C4") == Square { x: 2, y: 3 }

// Page tests find the radio's keys by these.
expect Direction.all.map(way => way.label) == ["North", "East", "South", "West"]
