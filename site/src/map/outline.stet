// Traces a rough line round a set of squares, so that neighbors are drawn as one ridge or dune.
import ../desert { Direction, Square }
import ./geometry { Point, center, square_size, wobble }

data Edge { square: Square, side: Direction }

table clockwise(way: Direction) -> Direction {
  :north => :east
  :east  => :south
  :south => :west
  :west  => :north
}

fn counterclockwise(way: Direction) -> Direction { clockwise(clockwise(clockwise(way))) }

// A ring of points for each shore of the region, about `inset` inside its squares.
fn rings(squares: [Square], inset: Int) -> List<List<Point>> {
  region = Set.of(squares)
  var traced = Set<Edge>(), found = List<List<Point>>()
  for square in squares {
    for side in Direction.all {
      var edge = Edge { square, side }, ring = List<Point>()
      if region.has(square.toward(side)) or traced.has(edge) { continue }
      while not traced.has(edge) {
        traced.add(edge)
        ring.append(edge.points(inset))
        edge = edge.next(region)
      }

      found.push(ring)
    }
  }

  found
}

// The edge that follows this one, for someone who walks with the region on their right.
fn Edge.next(self, region: Set<Square>) -> Edge {
  ahead = @square.toward(clockwise(@side))
  if not region.has(ahead) { return Edge { square: @square, side: clockwise(@side) } }

  corner = ahead.toward(@side)
  if region.has(corner) {
    return Edge { square: corner, side: counterclockwise(@side) }
  }

  Edge { square: ahead, side: @side }
}

fn Edge.points(self, inset: Int) -> List<Point> {
  reach = square_size / 2 - inset
  [-1, 0, 1].map(along => {
    salt = Int(@side) * 3 + along
    center(@square)
      .moved(@side, reach + wobble(@square, salt, 4))
      .moved(clockwise(@side), along * reach * 7 / 10 + wobble(@square, salt + 20, 4))
  })
}

// An SVG path with sharp corners, for rock.
pub fn jagged(squares: [Square], inset: Int) -> Text {
  rings(squares, inset).map(ring => "M{ring.map(point => point.pair()).join("L")}Z").join("")
}

// An SVG path that curves from the middle of each side to the middle of the next, for sand.
pub fn smooth(squares: [Square], inset: Int) -> Text {
  var path = ""
  for ring in rings(squares, inset) {
    path.add("M{midway(ring[ring.size - 1], ring[0]).pair()}")
    for i, point in ring {
      path.add("Q{point.pair()} {midway(point, ring[(i + 1) % ring.size]).pair()}")
    }

    path.add("Z")
  }

  path
}

fn midway(a: Point, b: Point) -> Point { Point { x: (a.x + b.x) / 2, y: (a.y + b.y) / 2 } }
