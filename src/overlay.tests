import ./geometry { Coordinate, Point }

fn box(left: Coordinate, bottom: Coordinate, right: Coordinate, top: Coordinate) -> Outline {
  corners = [(left, bottom), (right, bottom), (right, top), (left, top)]
  Outline.new(corners.map(((x, y)) => Point { x, y }))
}

const eastward = Edge { from: Point { x: 0, y: 0 }, to: Point { x: 8, y: 0 } }

test "an edge is split by an outline that crosses it" {
  expect pieces(eastward, [box(2, -1, 4, 1), box(0, 0, 8, 8)]) == [
    Piece { start: 0.0, end: 0.25, left: [1], right: [] },
    Piece { start: 0.25, end: 0.5, left: [0, 1], right: [0] },
    Piece { start: 0.5, end: 1.0, left: [1], right: [] },
  ]
}

test "neighbors that meet on an edge leave no gap" {
  expect pieces(eastward, [box(0, 0, 8, 8), box(-5, -3, 4, 0), box(4, -3, 20, 0)]) == [
    Piece { start: 0.0, end: 0.5, left: [0], right: [1] },
    Piece { start: 0.5, end: 1.0, left: [0], right: [2] },
  ]
}

// On so small a grid, corners often fall on other edges, and edges often run along each other.
type Small = Int where 0 <= it <= 4

const scale = 1_000_000

test "a piece has the outlines that hold the points beside it" (
  triangles: [[(Small, Small); 3]; 3],
) {
  var outlines = List<Outline>()
  for corners in triangles {
    points = corners.map(((x, y)) => Point { x: x * scale, y: y * scale })
    outlines.push(Outline.new(points) catch _ { continue })
  }

  for edge in outlines.flat_map(outline => outline.edges) {
    east = edge.to.x - edge.from.x
    north = edge.to.y - edge.from.y
    for piece in pieces(edge, outlines) {
      middle = (piece.start + piece.end) / 2.0
      x = edge.from.x + ((F64(east) * middle).to_int() else panic("it's on the grid"))
      y = edge.from.y + ((F64(north) * middle).to_int() else panic("it's on the grid"))
      (step_x, step_y) = (-north / scale * 3, east / scale * 3)
      for index, outline in outlines {
        expect piece.left.has(index) == outline.contains(Point { x: x + step_x, y: y + step_y })
        expect piece.right.has(index) == outline.contains(Point { x: x - step_x, y: y - step_y })
      }
    }
  }
}

test "two shares that are almost equal keep their order as floats" {
  earlier = Share { numerator: 31_056_057_083_071_630, denominator: 35_316_395_236_831_063 }
  later = Share { numerator: 31_056_057_083_071_637, denominator: 35_316_395_236_831_070 }
  expect earlier.is_before(later) and earlier.to_float() <= later.to_float()
}
