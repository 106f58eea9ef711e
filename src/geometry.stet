// Points and outlines on the mutual's flat grid. Coordinates are whole metres, so every test of
// what touches or contains what is exact.
part proofs/geometry

// This is wider than the Earth, and small enough that a product of two distances fits in an Int.
pub type Coordinate = Int where -100_000_000 <= it <= 100_000_000

pub data Point { x: Coordinate, y: Coordinate }
pub data Edge { from: Point, to: Point }

// No two points of the grid are farther apart.
pub const max_metres = 3e8

pub type SquareMetres = Int where 0 <= it <= 80_000_000_000_000_000

pub fn Point.square_to(self, other: Point) -> SquareMetres {
  (east, north) = (other.x - @x, other.y - @y)
  east * east + north * north
}

fn root(square: SquareMetres) -> F64 {
  claim 0.0 <= result <= max_metres

  F64(square).sqrt()
}

pub fn Point.metres_to(self, other: Point) -> F64 { root(@square_to(other)) }

// A rectangle along the grid, including its sides.
pub data Bounds { left: Int, right: Int, bottom: Int, top: Int }

pub fn Bounds.contains(self, point: Point) -> Bool {
  @left <= point.x <= @right and @bottom <= point.y <= @top
}

pub fn Bounds.overlaps(self, other: Bounds) -> Bool {
  @left <= other.right and other.left <= @right and @bottom <= other.top and other.bottom <= @top
}

pub fn Bounds.union(self, other: Bounds) -> Bounds {
  Bounds {
    left: min(@left, other.left),
    right: max(@right, other.right),
    bottom: min(@bottom, other.bottom),
    top: max(@top, other.top),
  }
}

// Returns the distance to the nearest point of the rectangle.
pub fn Bounds.metres_to(self, point: Point) -> F64 {
  point.metres_to(Point { x: point.x.clamp(@left, @right), y: point.y.clamp(@bottom, @top) })
}

// Items that follow each other along an outline, so that one test of the bounds can skip them all.
pub data Group<T> { bounds: Bounds, items: List<T> }

const group_size = 32

pub fn grouped<T: Copy>(items: [T], bounds_of: fn(T) -> Bounds) -> List<Group<T>> {
  var groups = List<Group<T>>()
  for chunk in items.chunks(group_size) {
    var bounds = bounds_of(chunk[0])
    for item in chunk { bounds = bounds.union(bounds_of(item)) }
    groups.push(Group { bounds, items: copy chunk })
  }

  groups
}

pub fn Edge.bounds(self) -> Bounds {
  Bounds {
    left: min(@from.x, @to.x),
    right: max(@from.x, @to.x),
    bottom: min(@from.y, @to.y),
    top: max(@from.y, @to.y),
  }
}

// This is positive for a point to the left of the edge's line, negative for one to the right, and
// zero for one on it. Its size is the distance from that line times the edge's length.
pub fn Edge.side_of(self, point: Point) -> Int {
  (@to.x - @from.x) * (point.y - @from.y) - (@to.y - @from.y) * (point.x - @from.x)
}

// Whether all of the rectangle is on one side of the edge's line, and none of it on that line.
pub fn Edge.line_misses(self, bounds: Bounds) -> Bool {
  claim if result {
    (every point: Point {
      if bounds.contains(point) { @side_of(point) > 0 }
    })
      or every point: Point {
        if bounds.contains(point) { @side_of(point) < 0 }
      }
  }

  (east, north) = (@to.x - @from.x, @to.y - @from.y)
  (bottom, top) = (east * (bounds.bottom - @from.y), east * (bounds.top - @from.y))
  (left, right) = (north * (bounds.left - @from.x), north * (bounds.right - @from.x))
  min(bottom, top) > max(left, right) or max(bottom, top) < min(left, right)
}

fn Edge.contains(self, point: Point) -> Bool { @side_of(point) == 0 and @bounds().contains(point) }

fn Edge.meets(self, other: Edge) -> Bool {
  @bounds().overlaps(other.bounds())
    and @side_of(other.from).sign() * @side_of(other.to).sign() <= 0
    and other.side_of(@from).sign() * other.side_of(@to).sign() <= 0
}

// A ring of edges that doesn't touch itself.
pub type Outline {
  pub readonly edges: List<Edge>,
  pub readonly bounds: Bounds,
  pub readonly groups: List<Group<Edge>>,
}

pub type OutlineError = too_few_corners | touches_itself(near: Point)

// The corners may go around either way, and the first may be repeated at the end.
pub fn Outline.new(corners: [Point]) -> Outline {
  var edges = List<Edge>()
  for at, from in corners {
    to = corners[(at + 1) % corners.size]
    if from != to { edges.push(Edge { from, to }) }
  }

  if edges.size < 3 { fail OutlineError.too_few_corners }

  groups = grouped(edges, edge => edge.bounds())
  if find_self_contact(edges, groups) is some(corner) { fail OutlineError.touches_itself(corner) }

  var bounds = edges[0].bounds()
  for edge in edges { bounds = bounds.union(edge.bounds()) }
  Outline { edges, bounds, groups }
}

// Returns a corner of an edge that meets another anywhere but at the corner that they share.
fn find_self_contact(ring: [Edge], groups: [Group<Edge>]) -> Point? {
  for at, edge in ring {
    next = ring[(at + 1) % ring.size]
    if edge.contains(next.to) or next.contains(edge.from) { return edge.to }

    // The last edge is the first one's neighbor.
    end = if at == 0 { ring.size - 1 } else { ring.size }
    for index in at / group_size..groups.size {
      if not groups[index].bounds.overlaps(edge.bounds()) { continue }
      for later in max(at + 2, index * group_size)..min(end, (index + 1) * group_size) {
        if edge.meets(ring[later]) { return edge.from }
      }
    }
  }

  none
}

// A point on the outline itself is inside, as a berth on a quay is.
pub fn Outline.contains(self, point: Point) -> Bool {
  if not @bounds.contains(point) { return false }

  // A ray that goes east from a point inside crosses an odd number of edges.
  ray = Bounds { left: point.x, right: @bounds.right, bottom: point.y, top: point.y }
  var is_inside = false
  for group in @groups {
    if not group.bounds.overlaps(ray) { continue }
    for edge in group.items {
      if edge.contains(point) { return true }
      ends_above = edge.to.y > point.y
      if (edge.from.y > point.y) != ends_above and (edge.side_of(point) > 0) == ends_above {
        is_inside = not is_inside
      }
    }
  }

  is_inside
}
