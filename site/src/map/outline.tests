// A point is inside if a line that runs east from it crosses the rings an odd number of times.
fn is_inside(point: Point, shores: [List<Point>]) -> Bool {
  var crossings = 0
  for ring in shores {
    for i, a in ring {
      b = ring[(i + 1) % ring.size]
      if (a.y > point.y) == (b.y > point.y) { continue }
      if a.x + (point.y - a.y) * (b.x - a.x) / (b.y - a.y) > point.x { crossings += 1 }
    }
  }

  crossings % 2 == 1
}

test "an outline covers the middle of each of its squares, and of no other" (chosen: [Bool; 16]) {
  grid = List.filled_by(16, i => Square { x: i % 4, y: i / 4 })
  squares = grid.filter(square => chosen[square.y * 4 + square.x])
  shores = rings(squares, 4)
  expect grid.filter(square => is_inside(center(square), shores)) == squares
}

expect jagged([], 0) == "" and smooth([], 0) == ""
