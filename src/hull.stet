// Convex hulls, in exact integers.

// A point, or a direction.
pub data Point { x: Int, y: Int }

pub fn Point.dot(self, other: Point) -> Int { @x * other.x + @y * other.y }
pub fn Point.minus(self, other: Point) -> Point { Point { x: @x - other.x, y: @y - other.y } }
pub fn Point.turned_left(self) -> Point { Point { x: -@y, y: @x } }
pub fn Point.norm(self) -> F64 { F64(@dot(self)).sqrt() }

// The corners run counterclockwise, and no three are in line. There may be just one or two.
pub type Hull { pub readonly corners: List<Point> } where corners.size > 0

fn turns_left(a: Point, b: Point, c: Point) -> Bool { b.minus(a).turned_left().dot(c.minus(a)) > 0 }

// Adds the side of the hull that runs from the first point up to, but not including, the last.
fn add_chain(edit corners: List<Point>, points: [Point]) {
  start = corners.size
  for point in points {
    while corners.size >= start + 2
        and not turns_left(corners[corners.size - 2], corners[corners.size - 1], point) {
      _ = corners.pop()
    }

    corners.push(point)
  }

  _ = corners.pop()
}

// Andrew's monotone chain. Returns none if there are no points.
pub fn Hull.of(take points: List<Point>) -> Hull? {
  points.sort_by(point => (point.x, point.y))
  points.dedup()
  if points.is_empty() { return none }
  if points.size == 1 { return Hull { corners: points } }

  var corners = List<Point>()
  add_chain(edit corners, points)
  points.reverse()
  add_chain(edit corners, points)
  Hull { corners }
}

pub fn Hull.index_after(self, index: Size) -> Size {
  if index + 1 < @corners.size { index + 1 } else { 0 }
}
