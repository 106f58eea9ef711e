fn outline(corners: [(Coordinate, Coordinate)]) -> Outline {
  Outline.new(corners.map(((x, y)) => Point { x, y }))
}

test "an outline with a notch holds its own edges, whichever way it's drawn" {
  corners = [(0, 0), (9, 0), (9, 9), (6, 9), (6, 3), (3, 3), (3, 9), (0, 9)]
  drawn = each(corners.reversed(), corners.reversed().reversed())
  notched = Outline.new(drawn.map(((x, y)) => Point { x, y }))
  for x in -1..=10 {
    for y in -1..=10 {
      is_in_notch = 3 < x < 6 and y > 3
      expect notched.contains(Point { x, y }) == (0 <= x <= 9 and 0 <= y <= 9 and not is_in_notch)
    }
  }
}

test "a ray through a corner is counted once" {
  diamond = outline([(0, -4), (4, 0), (0, 4), (-4, 0)])
  for x in -5..=5 {
    for y in -5..=5 {
      expect diamond.contains(Point { x, y }) == (x.abs() + y.abs() <= 4)
    }
  }
}

test "one metre matters even on the largest outline" {
  far = 100_000_000
  triangle = outline([(-far, -far), (far, -far), (far, far)])
  expect triangle.contains(Point { x: 7, y: 7 })
  expect not triangle.contains(Point { x: 7, y: 8 })
}

test "repeated corners, and corners along a straight side, are allowed" {
  expect outline([(0, 0), (2, 0), (2, 0), (4, 0), (4, 4), (0, 0)]).edges.size == 4
}

test "an outline has to enclose something, and can't touch itself" {
  expect outline([]) fails :too_few_corners
  expect outline([(0, 0), (5, 5), (0, 0)]) fails :too_few_corners
  expect outline([(0, 0), (1, 1), (2, 2)]) fails :touches_itself(_)
  expect outline([(0, 0), (4, 4), (4, 0), (0, 4)]) fails :touches_itself(_)
  expect outline([(0, 0), (4, 0), (4, 4), (2, 0), (0, 4)]) fails :touches_itself(_)
}

test "an outline with many groups of edges holds just what a plain one does" {
  var corners = List<(Coordinate, Coordinate)>()
  for step in 0..40 { corners.push((step, step - 40)) }
  for step in 0..40 { corners.push((40 - step, step)) }
  for step in 0..40 { corners.push((-step, 40 - step)) }
  for step in 0..40 { corners.push((step - 40, -step)) }
  diamond = outline(corners)
  for x in -41..=41 {
    for y in -41..=41 {
      expect diamond.contains(Point { x, y }) == (x.abs() + y.abs() <= 40)
    }
  }
}

test "an outline with many groups of edges can't touch itself anywhere" {
  // It's a long strip, with one corner of its south side pulled north.
  var corners = List<(Coordinate, Coordinate)>()
  for step in 0..50 { corners.push((2 * step, 0)) }
  for step in reverse 0..50 { corners.push((2 * step - 1, 2)) }
  for pulled in 0..49 {
    var bent = copy corners
    bent[pulled] = (2 * pulled, 1)
    expect outline(bent).edges.size == 100
    bent[pulled] = (2 * pulled, 2)
    expect outline(bent) fails :touches_itself(_)
  }
}
