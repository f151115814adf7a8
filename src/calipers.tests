type Coordinate = Int where -300 <= it <= 300

fn hull_of(pairs: [(Int, Int)]) -> Hull {
  Hull.of(pairs.map(((x, y)) => Point { x, y })) else panic("there are points")
}

// The plain version lays a rectangle along every pair of points, and measures every point for each.
fn plain_smallest(points: [(Int, Int)]) -> Rectangle {
  var best: Rectangle? = none
  for (ax, ay) in points {
    for (bx, by) in points {
      (dx, dy) = (bx - ax, by - ay)
      if dx == 0 and dy == 0 { continue }
      along = points.map(((x, y)) => x * dx + y * dy).sorted()
      across = points.map(((x, y)) => y * dx - x * dy).sorted()
      norm = F64(dx * dx + dy * dy).sqrt()
      found = Rectangle {
        along: F64(along[points.size - 1] - along[0]) / norm,
        across: F64(across[points.size - 1] - across[0]) / norm,
      }

      if best is not some(so_far) or found.area() < so_far.area() { best = found }
    }
  }

  best else Rectangle { along: 0.0, across: 0.0 }
}

test "a crooked box has its own sides" {
  found = smallest_rectangle(hull_of([(0, 0), (400, 300), (280, 460), (-120, 160)]))
  expect (found.length(), found.width()) == (500.0, 200.0)
}

test "hulls with no area" {
  expect smallest_rectangle(hull_of([(7, 7)])) == Rectangle { along: 0.0, across: 0.0 }
  expect smallest_rectangle(hull_of([(0, 0), (3, 4)])) == Rectangle { along: 5.0, across: 0.0 }
}

test "the calipers find the plain version's area" (pairs: [(Coordinate, Coordinate)]) {
  points: List<(Int, Int)> = pairs.map(((x, y)) => (Int(x), Int(y)))
  if points.is_empty() { return }
  expect (smallest_rectangle(hull_of(points)).area() - plain_smallest(points).area()).abs() < 1e-6
}
