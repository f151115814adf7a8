type Coordinate = Int where -300 <= it <= 300

fn hull_of(pairs: [(Int, Int)]) -> Hull {
  Hull.of(pairs.map(((x, y)) => Point { x, y })) else panic("there are points")
}

// The plain version lays a rectangle along every pair of points, and measures every point for each.
fn plain_smallest(points: [(Int, Int)]) -> Rectangle {
  var best: Rectangle? = none
  for (ax, ay) in points {
    for (bx, by) in points {
      (dx, dy) = (bx - ax, by - ay)
      if dx == 0 and dy == 0 { continue }
      along = points.map(((x, y)) => x * dx + y * dy).sorted()
      across = points.map(((x, y)) => y * dx - x * dy).sorted()
      norm = F64(dx * dx + dy * dy).sqrt()
      found = Rectangle {
        along: F64(along[points.size - 1] - along[0]) / norm,
        across: F64(across[points.size - 1] - across[0]) / norm,
      }

      if best is not some(so_far) or found.area() < so_far.area() { best = found }
    }
  }

  best else Rectangle { along: 0.0, across: 0.0 }
}

test "a crooked box has its own sides" {
  found = smallest_rectangle(hull_of([(0, 0), (400, 300), (280, 460), (-120, 160)]))
  expect (found.length(), found.width()) == (500.0, 200.0)
}

test "hulls with no area" {
  expect smallest_rectangle(hull_of([(7, 7)])) == Rectangle { along: 0.0, across: 0.0 }
  expect smallest_rectangle(hull_of([(0, 0), (3, 4)])) == Rectangle { along: 5.0, across: 0.0 }
}

test "the calipers find the plain version's area" (pairs: [(Coordinate, Coordinate)]) {
  points: List<(Int, Int)> = pairs.map(((x, y)) => (Int(x), Int(y)))
  if points.is_empty() { return }
  expect (smallest_rectangle(hull_of(points)).area() - plain_smallest(points).area()).abs() < 1e-6
}

fn Interval.has(self, value: F64) -> Bool { @low <= value <= @high }

test "bounds around a crooked box are close to its sides" {
  inner = hull_of([(0, 0), (400, 300), (280, 460), (-120, 160)])
  outer = hull_of([(-1, -7), (407, 299), (281, 467), (-127, 161)])  // 5 more on every side
  sides = bound_sides(inner, outer)
  expect 499.0 < sides.length.low <= 500.0 and 510.0 <= sides.length.high < 514.0
  expect 199.0 < sides.width.low <= 200.0 and 210.0 <= sides.width.high < 214.0
}

test "a right triangle has two smallest rectangles, and the bounds cover both" {
  triangle = hull_of([(0, 0), (400, 0), (0, 300)])
  sides = bound_sides(triangle, triangle)
  expect sides.length.has(400.0) and sides.width.has(300.0)
  expect sides.length.has(500.0) and sides.width.has(240.0)
}

test "with no outer hull there's no upper bound" {
  sides = bound_sides(hull_of([(0, 0), (500, 0), (500, 200), (0, 200)]), none)
  expect sides.length.high == F64.infinity() and sides.width.high == F64.infinity()
  expect 199.0 < sides.width.low <= 200.0
}

test "any shape between two hulls is within the bounds" (
  first: (Coordinate, Coordinate),
  inner: [(Coordinate, Coordinate)],
  middle: [(Coordinate, Coordinate)],
  outer: [(Coordinate, Coordinate)],
) {
  var points: List<(Int, Int)> = [(first.0, first.1)]
  for (x, y) in inner { points.push((x, y)) }
  inner_hull = hull_of(points)
  for (x, y) in middle.first_items(2) { points.push((x, y)) }
  truth = plain_smallest(points)
  for (x, y) in outer.first_items(2) { points.push((x, y)) }
  outer_hull = hull_of(points)
  if outer_hull.corners.size < 3 { return }

  sides = bound_sides(inner_hull, outer_hull)
  expect sides.length.has(truth.length()) and sides.width.has(truth.width())
}
