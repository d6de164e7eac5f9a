// The land that the convoy drives over: its squares, and what each costs to enter.
import json { Json }

pub table Direction | label: Str | dx: Int | dy: Int {
  north             | "North"    | 0       | -1
  east              | "East"     | 1       | 0
  south             | "South"    | 0       | 1
  west              | "West"     | -1      | 0
}

pub Direction is Json

// The north-west corner is (0, 0).
pub data Square { x: Int, y: Int }

pub fn Square.toward(self, direction: Direction) -> Square {
  Square { x: @x + direction.dx, y: @y + direction.dy }
}

const column_letters = "ABCDEFGHIJKLMNOPQRSTUVWXYZ"

pub fn column_name(x: Int) -> Text { column_letters[x..x + 1] }

// The name that the map's margins give it, such as "C4".
pub fn Square.name(self) -> Text { "{column_name(@x)}{@y + 1}" }

pub fn Square.parse(name: Str) -> Square? {
  x = try column_letters.bytes.find(try name.bytes.first())
  Square { x, y: (try name[1..].bytes.parse_digits(10)) - 1 }
}

// The cost is in cans. Depots and the outpost each fly a marker, so trucks stop there too.
// The symbol is for the maps in this code, and the letter is for links.
pub table Ground | symbol: Char | letter: Ascii | cost: Int | has_marker: Bool {
  gravel         | '.'          | 'g'           | 1         | false
  sand           | '~'          | 's'           | 2         | false
  ridge          | '#'          | 'r'           | 0         | false
  marker         | '!'          | 'm'           | 1         | true
  depot          | 'D'          | 'd'           | 1         | true
  outpost        | 'O'          | 'o'           | 1         | true
}

claim every ground: Ground {
  ground == :ridge or ground.cost == (if ground == :sand { 2 } else { 1 })
}

claim every ground: Ground { ground.has_marker == (ground is :marker | :depot | :outpost) }

pub data Desert { rows: List<List<Ground>> }

// Reads a map that has a line of symbols for each row.
pub fn Desert.parse(drawing: Str) -> Desert? {
  var rows = List<List<Ground>>()
  for line in drawing.lines() {
    var row = List<Ground>()
    for symbol in line.chars {
      row.push(try Ground.all.first_where(ground => ground.symbol == symbol))
    }

    rows.push(row)
  }

  width = (try rows.first()).size
  if width > column_letters.size or rows.any(row => row.size != width) { return none }
  Desert { rows }
}

pub fn Desert.width(self) -> Int { @rows.first()?.size else 0 }

pub fn Desert.height(self) -> Int { @rows.size }

pub fn Desert.has(self, square: Square) -> Bool {
  0 <= square.y < @rows.size and 0 <= square.x < @rows[square.y].size
}

// Everything beyond the map's edge is ridge.
pub fn Desert.ground_at(self, square: Square) -> Ground {
  if @has(square) { @rows[square.y][square.x] } else { :ridge }
}

pub fn Desert.count_of(self, wanted: Ground) -> Int {
  @rows.sum(row => row.count(ground => ground == wanted))
}

// The squares that have this ground, in reading order.
pub fn Desert.squares_of(self, wanted: Ground) -> List<Square> {
  var squares = List<Square>()
  for y, row in @rows {
    for x, ground in row {
      if ground == wanted { squares.push(Square { x, y }) }
    }
  }

  squares
}
