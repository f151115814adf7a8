// Convex hulls, in exact integers.
part proofs/hull

// A point, or a direction.
pub data Point { x: Int, y: Int }

pub fn Point.dot(self, other: Point) -> Int {
  claim result == progress(self, other.direction())

  @x * other.x + @y * other.y
}

pub fn Point.minus(self, other: Point) -> Point { Point { x: @x - other.x, y: @y - other.y } }
pub fn Point.turned_left(self) -> Point { Point { x: -@y, y: @x } }
pub fn Point.norm(self) -> F64 { F64(@dot(self)).sqrt() }

// A direction for claims, whose numbers can't overflow. It may have any length.
pub spec data Direction { x: Int, y: Int }

pub spec fn Point.direction(self) -> Direction { Direction { x: @x, y: @y } }
pub spec fn Direction.left(self) -> Direction { Direction { x: -@y, y: @x } }
pub spec fn Direction.dot(self, other: Direction) -> Int { @x * other.x + @y * other.y }
pub spec fn Direction.cross(self, other: Direction) -> Int { @x * other.y - @y * other.x }

// How far a point lies in a direction, times that direction's length.
pub spec fn progress(point: Point, toward: Direction) -> Int {
  opaque
  point.x * toward.x + point.y * toward.y
}

// The same, for the farthest of some points.
pub spec fn reach(points: [Point], toward: Direction) -> Int {
  claim every point in points { progress(point, toward) <= result }
  claim points.is_empty() or any point in points { progress(point, toward) == result }

  last = points.last() else return 0
  if points.size == 1 { return progress(last, toward) }
  max(reach(points[..points.size - 1], toward), progress(last, toward))
}

// Positive if c is to the left of the line from a to b, and zero if it's on that line.
pub spec fn turn(a: Point, b: Point, c: Point) -> Int {
  opaque
  (b.x - a.x) * (c.y - a.y) - (b.y - a.y) * (c.x - a.x)
}

spec fn precedes(a: Point, b: Point) -> Bool { a.x < b.x or (a.x == b.x and a.y < b.y) }

pub spec fn next(corners: [Point], index: Int) -> Int {
  if index + 1 < corners.size { index + 1 } else { 0 }
}

// Whether the point is inside the polygon or on it.
pub spec fn encloses(corners: [Point], point: Point) -> Bool {
  corners.size > 0
    and (every i in 0..corners.size { turn(corners[i], corners[next(corners, i)], point) >= 0 })
    and (if corners.size <= 2 {
      not precedes(point, corners[0]) and not precedes(corners[corners.size - 1], point)
    })
}

pub spec fn is_convex(corners: [Point]) -> Bool {
  (every corner in corners { encloses(corners, corner) })
    and (if corners.size == 2 { corners[0] != corners[1] })
    and (if corners.size >= 3 {
      every i in 0..corners.size {
        j = next(corners, i)
        turn(corners[i], corners[j], corners[next(corners, j)]) > 0
      }
    })
}

pub type Hull { pub readonly corners: List<Point> } where corners.size > 0
  // The corners run counterclockwise, and no three are in line. There may be just one or two.
  claim is_convex(@corners)

fn turns_left(a: Point, b: Point, c: Point) -> Bool {
  claim result == (turn(a, b, c) > 0)

  b.minus(a).turned_left().dot(c.minus(a)) > 0
}

// Returns the side of the hull that runs from the first point to the last.
fn chain_of(points: [Point], is_rising: ProofOnly<Bool>) -> List<Point> {
  proved require points.size >= 2 and is_in_order(points, is_rising)
  claim is_chain(result, points, is_rising)

  var chain = List<Point>()
  for at, point in points {
    // The chain is finished for the points so far.
    invariant if at == 0 { chain.is_empty() } else { is_chain(chain, points[..at], is_rising) }

    while chain.size >= 2 and not turns_left(chain[chain.size - 2], chain[chain.size - 1], point) {
      // A side from the corner that's now last to the new point would cut off no later point.
      invariant if at == 0 {
        chain.is_empty()
      } else {
        is_open_to(chain, points[..at], point, is_rising)
      }

      proof pop_keeps_open(chain, points[..at], point, is_rising)
      _ = chain.pop()
    }

    prove if at > 0 { is_chain(chain + [point], points[..at] + [point], is_rising) } by {
      push_closes(chain, points[..at], point, is_rising)
    }

    chain.push(point)
  }

  chain
}

// Andrew's monotone chain. Returns none if there are no points.
pub fn Hull.of(take points: List<Point>) -> Hull? {
  claim (result is none) == (old points).is_empty()

  // No point is left out, and no corner is made up.
  claim if result is some(hull) {
    (every point in old points { encloses(hull.corners, point) })
      and (every corner in hull.corners { (old points).has(corner) })
  }

  // So in every direction, it reaches just as far as the points do.
  claim every toward: Direction {
    result is not some(hull) or reach(hull.corners, toward) == reach(old points, toward)
  } by {
    if result is some(hull) { reaches_as_far(hull.corners, old points, toward) }
  }

  points.sort_by(point => (point.x, point.y))
  points.dedup()
  if points.is_empty() { return none }
  if points.size == 1 { return Hull { corners: points } }

  spec rising = points
  lower = chain_of(points, proof_only(true))
  points.reverse()
  upper = chain_of(points, proof_only(false))
  proof chains_join(lower, upper, rising, points)
  Hull { corners: lower[..lower.size - 1] + upper[..upper.size - 1] }
}

pub fn Hull.index_after(self, index: Size) -> Size {
  if index + 1 < @corners.size { index + 1 } else { 0 }
}

// Goes counterclockwise from a corner to the one that's farthest in a direction. The corner at
// `start` has to be the farthest in one that's less than half a turn before it.
pub inline fn Hull.climb(self, start: Size, toward: Point, earlier: ProofOnly<Direction>) -> Size {
  proved require start < @corners.size
    and progress(@corners[start], earlier) == reach(@corners, earlier)
  proved require earlier == toward.direction() or earlier.cross(toward.direction()) > 0
  claim result < @corners.size
  claim progress(@corners[result], toward.direction()) == reach(@corners, toward.direction())

  var at = start
  while @corners[@index_after(at)].dot(toward) > @corners[at].dot(toward) {
    invariant at == start
      or progress(@corners[previous(@corners, at)], toward.direction())
        <= progress(@corners[at], toward.direction())

    at = @index_after(at)
  }

  proof if at == start { stays_a_peak(@corners, at, earlier, toward.direction()) }
  proof peak_is_farthest(@corners, at, toward.direction())
  at
}
