// A small grid makes repeated points and points in line common.
type Coordinate = Int where -4 <= it <= 4

fn points_of(pairs: [(Int, Int)]) -> List<Point> { pairs.map(((x, y)) => Point { x, y }) }

fn corners_of(pairs: [(Int, Int)]) -> List<Point> {
  hull = Hull.of(points_of(pairs)) else return []
  hull.corners
}

test "points inside, on a side or repeated aren't corners" {
  expect corners_of([(2, 2), (0, 4), (4, 4), (2, 0), (0, 0), (4, 0), (4, 4)])
    == points_of([(0, 0), (4, 0), (4, 4), (0, 4)])
}

test "hulls with no area" {
  expect corners_of([]).is_empty()
  expect corners_of([(1, 2), (1, 2)]) == points_of([(1, 2)])
  expect corners_of([(3, 3), (1, 1), (2, 2)]) == points_of([(1, 1), (3, 3)])
}

test "no point is outside a side, and each corner is a point" (pairs: [(Coordinate, Coordinate)]) {
  points = pairs.map(((x, y)) => Point { x, y })
  hull = Hull.of(points) else return
  for index, a in hull.corners {
    b = hull.corners[hull.index_after(index)]
    expect points.has(a)
    expect points.all(p => (b.x - a.x) * (p.y - a.y) >= (b.y - a.y) * (p.x - a.x))
  }
}
