// Where things go in the drawing of the map.
import ../desert { Desert, Direction, Square }

pub const square_size = 100

// The band of rock round the map, which carries its letters and numbers.
pub const margin = 40

pub data Point { x: Int, y: Int }

pub fn center(square: Square) -> Point {
  Point { x: square.x * square_size + square_size / 2, y: square.y * square_size + square_size / 2 }
}

pub fn Point.moved(self, way: Direction, distance: Int) -> Point {
  Point { x: @x + way.dx * distance, y: @y + way.dy * distance }
}

pub fn Point.pair(self) -> Text { "{@x},{@y}" }

pub fn full_width(land: Desert) -> Int { land.width() * square_size + 2 * margin }

pub fn full_height(land: Desert) -> Int { land.height() * square_size + 2 * margin }

// A number from -reach to reach, which looks random but is the same on every visit.
pub fn wobble(square: Square, salt: Int, reach: Int) -> Int {
  seed = (square.x * 7919 + square.y * 6271 + salt * 3571 + 12_345).floor_mod(30_011)
  seed * seed / 97 % (2 * reach + 1) - reach
}
