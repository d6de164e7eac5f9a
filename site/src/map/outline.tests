import test_tabs { BrowserTab, css, open_tab }

// A point is inside if a line that runs east from it crosses the rings an odd number of times.
fn is_inside(point: Point, shores: [List<Point>]) -> Bool {
  var crossings = 0
  for ring in shores {
    for i, a in ring {
      b = ring[(i + 1) % ring.size]
      if (a.y > point.y) == (b.y > point.y) { continue }
      if a.x + (point.y - a.y) * (b.x - a.x) / (b.y - a.y) > point.x { crossings += 1 }
    }
  }

  crossings % 2 == 1
}

test "an outline covers the middle of each of its squares, and of no other" (chosen: [Bool; 16]) {
  grid = List.filled_by(16, i => Square { x: i % 4, y: i / 4 })
  squares = grid.filter(square => chosen[square.y * 4 + square.x])
  shores = rings(squares, 4)
  expect grid.filter(square => is_inside(center(square), shores)) == squares
}

expect jagged([], 0) == "" and smooth([], 0) == ""

// Reads a path back as rings. A curve is taken as the lines between its control points.
fn rings_of(path: Str) -> List<List<Point>> {
  plain = path.replace("L", " ").replace("Q", " ").replace("Z", "")
  plain.split('M').list().map(ring => ring.split(' ').list().filter_map(pair => point_of(pair)))
}

fn point_of(pair: Str) -> Point? {
  (x, some(y)) = pair.cut(',') else return none
  Point { x: try x.to_int(), y: try y.to_int() }
}

// The squares of a map, seven by five, whose middles are under the path with this class.
fn squares_under(tab: BrowserTab, class: Str) -> Text {
  shores = rings_of(tab.attribute(css(".board .{class}"), "d") else panic("it has no path"))
  grid = List.filled_by(35, i => Square { x: i % 7, y: i / 7 })
  grid.filter(square => is_inside(center(square), shores)).map(square => square.name()).join(" ")
}

test "the page draws ridges and dunes over just the squares that have them" with test_tabs {
  tab = open_tab("/?route=3")
  expect squares_under(tab, "ridge-face") == "B1 C2 D2 F2 E5 F5 G5"
  expect squares_under(tab, "dunes") == "A2 B2 A3 B3 C3 D3 E3"
}
