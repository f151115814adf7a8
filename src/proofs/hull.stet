// Why Andrew's monotone chain gives a convex polygon around its points.
part of hull

// The lower chain takes the points in rising order, and the upper one in falling order.
spec fn is_before(a: Point, b: Point, is_rising: Bool) -> Bool {
  if is_rising { precedes(a, b) } else { precedes(b, a) }
}

spec fn is_in_order(points: [Point], is_rising: Bool) -> Bool {
  every j in 0..points.size {
    every i in 0..j { is_before(points[i], points[j], is_rising) }
  }
}

// Some of the points, from the first on, that always turn left and have none of them on the right.
spec fn is_partial_chain(chain: [Point], points: [Point], is_rising: Bool) -> Bool {
  chain.size > 0
    and points.size > 0
    and chain[0] == points[0]
    and is_in_order(chain, is_rising)
    and (every corner in chain { points.has(corner) })
    and (every i in 2..chain.size { turn(chain[i - 2], chain[i - 1], chain[i]) > 0 })
    and (every i in 1..chain.size {
      every point in points { turn(chain[i - 1], chain[i], point) >= 0 }
    })
}

spec fn is_chain(chain: [Point], points: [Point], is_rising: Bool) -> Bool {
  is_partial_chain(chain, points, is_rising) and chain[chain.size - 1] == points[points.size - 1]
}

// Whether a side from the chain's end to `new` would have none of the later points on its right.
spec fn is_open_to(chain: [Point], points: [Point], new: Point, is_rising: Bool) -> Bool {
  is_partial_chain(chain, points, is_rising) and every point in points {
    end = chain[chain.size - 1]
    is_before(point, end, is_rising) or turn(end, new, point) >= 0
  }
}

spec fn points_forward(x: Int, y: Int, is_rising: Bool) -> Bool {
  if is_rising { x > 0 or (x == 0 and y > 0) } else { x < 0 or (x == 0 and y < 0) }
}

// Among directions within half a turn, "to the left of" is transitive.
proof fn left_of_left(ux: Int, uy: Int, vx: Int, vy: Int, wx: Int, wy: Int, is_rising: Bool) {
  require not points_forward(ux, uy, not is_rising), not points_forward(wx, wy, not is_rising)
  require points_forward(vx, vy, is_rising)
  require ux * vy - uy * vx >= 0, vx * wy - vy * wx >= 0
  claim ux * wy - uy * wx >= 0

  // The three x's have the same sign, so this gives the first cross product that of the other two.
  prove (ux * wy - uy * wx) * vx == (ux * vy - uy * vx) * wx + (vx * wy - vy * wx) * ux
}

proof fn turn_at_own_point(a: Point, b: Point) {
  about turn
  claim turn(a, b, a) == 0 and turn(a, b, b) == 0
}

proof fn stays_left_behind(a: Point, b: Point, new: Point, point: Point, is_rising: Bool) {
  require is_before(a, b, is_rising), is_before(b, new, is_rising), is_before(point, b, is_rising)
  require turn(a, b, point) >= 0, turn(a, b, new) >= 0
  claim turn(b, new, point) >= 0

  left_of_left(
    b.x - point.x,
    b.y - point.y,
    b.x - a.x,
    b.y - a.y,
    new.x - b.x,
    new.y - b.y,
    is_rising,
  )
}

proof fn stays_left_ahead(a: Point, b: Point, new: Point, point: Point, is_rising: Bool) {
  require is_before(a, b, is_rising),
    is_before(a, new, is_rising),
    not is_before(point, a, is_rising)
  require turn(a, b, point) >= 0, turn(a, b, new) <= 0
  claim turn(a, new, point) >= 0

  left_of_left(
    new.x - a.x,
    new.y - a.y,
    b.x - a.x,
    b.y - a.y,
    point.x - a.x,
    point.y - a.y,
    is_rising,
  )
}

proof fn is_left_of_earlier_side(a: Point, b: Point, end: Point, new: Point, is_rising: Bool) {
  require is_before(a, b, is_rising),
    not is_before(end, b, is_rising),
    is_before(end, new, is_rising)
  require turn(a, b, end) >= 0, turn(end, new, a) >= 0, turn(end, new, b) >= 0
  claim turn(a, b, new) >= 0

  if b != end {
    left_of_left(
      b.x - a.x,
      b.y - a.y,
      end.x - b.x,
      end.y - b.y,
      new.x - end.x,
      new.y - end.y,
      is_rising,
    )
  }
}

proof fn pop_keeps_open(chain: [Point], points: [Point], new: Point, is_rising: Bool) {
  require is_open_to(chain, points, new, is_rising), chain.size >= 2
  require every point in points { is_before(point, new, is_rising) }
  require turn(chain[chain.size - 2], chain[chain.size - 1], new) <= 0
  claim is_open_to(chain[..chain.size - 1], points, new, is_rising)

  (a, b) = (chain[chain.size - 2], chain[chain.size - 1])
  prove every point in points {
    if not is_before(point, a, is_rising) { turn(a, new, point) >= 0 }
  } by {
    stays_left_ahead(a, b, new, point, is_rising)
  }
}

proof fn push_closes(chain: [Point], points: [Point], new: Point, is_rising: Bool) {
  require is_open_to(chain, points, new, is_rising), is_in_order(points, is_rising)
  require every point in points { is_before(point, new, is_rising) }
  require chain.size < 2 or turn(chain[chain.size - 2], chain[chain.size - 1], new) > 0
  claim is_chain(chain + [new], points + [new], is_rising)

  end = chain[chain.size - 1]
  prove every point in points { turn(end, new, point) >= 0 } by {
    if is_before(point, end, is_rising) {
      stays_left_behind(chain[chain.size - 2], end, new, point, is_rising)
    }
  }

  prove every i in 1..chain.size { turn(chain[i - 1], chain[i], new) >= 0 } by {
    is_left_of_earlier_side(chain[i - 1], chain[i], end, new, is_rising)
  }
}

// Two chains meet at a true corner, unless all the points are in line.
proof fn meet_at_a_corner(a: Point, end: Point, b: Point, point: Point, is_rising: Bool) {
  require is_before(a, end, is_rising), is_before(b, end, is_rising)
  require turn(a, end, b) >= 0, turn(a, end, point) >= 0, turn(end, b, point) >= 0
  require turn(a, end, point) > 0 or turn(end, b, point) > 0
  claim turn(a, end, b) > 0

  (ux, uy, vx, vy) = (end.x - a.x, end.y - a.y, end.x - b.x, end.y - b.y)
  prove turn(a, end, point) * vx + turn(end, b, point) * ux == turn(a, end, b) * (end.x - point.x)
}

proof fn chains_meet(one: [Point], other: [Point], is_rising: Bool) {
  require one.size >= 2, other.size >= 2, one.size + other.size > 4, one[one.size - 1] == other[0]
  require is_in_order(one, is_rising), is_in_order(other, not is_rising)
  require one.size == 2 or turn(one[one.size - 3], one[one.size - 2], other[0]) > 0
  require other.size == 2 or turn(other[0], other[1], other[2]) > 0
  require every point in other { turn(one[one.size - 2], other[0], point) >= 0 }
  require every point in one { turn(other[0], other[1], point) >= 0 }
  claim turn(one[one.size - 2], other[0], other[1]) > 0

  (a, end, b) = (one[one.size - 2], other[0], other[1])
  if one.size > 2 {
    meet_at_a_corner(a, end, b, one[one.size - 3], is_rising)
  } else {
    meet_at_a_corner(a, end, b, other[2], is_rising)
  }
}

proof fn chains_join(lower: [Point], upper: [Point], rising: [Point], falling: [Point]) {
  require rising.size >= 2, is_in_order(rising, true), falling == rising.reversed()
  require is_chain(lower, rising, true), is_chain(upper, falling, false)
  claim is_convex(lower[..lower.size - 1] + upper[..upper.size - 1])
  claim every point in rising {
    encloses(lower[..lower.size - 1] + upper[..upper.size - 1], point)
  }

  claim every corner in lower[..lower.size - 1] + upper[..upper.size - 1] { rising.has(corner) }

  corners = lower[..lower.size - 1] + upper[..upper.size - 1]
  prove lower.size >= 2 and upper.size >= 2
  prove lower[lower.size - 1] == upper[0] and upper[upper.size - 1] == lower[0]
  prove every point in rising { encloses(corners, point) }
  prove every corner in corners { rising.has(corner) }
  if corners.size >= 3 {
    chains_meet(lower, upper, true)
    chains_meet(upper, lower, false)
  }
}

spec fn previous(corners: [Point], index: Int) -> Int {
  if index > 0 { index - 1 } else { corners.size - 1 }
}

// Whether a corner is at least as far in a direction as both of its neighbors.
spec fn is_peak(corners: [Point], at: Int, toward: Direction) -> Bool {
  0 <= at < corners.size
    and progress(corners[previous(corners, at)], toward) <= progress(corners[at], toward)
    and progress(corners[next(corners, at)], toward) <= progress(corners[at], toward)
}

proof fn wedge_is_behind_tip(a: Point, tip: Point, b: Point, point: Point, toward: Direction) {
  require turn(a, tip, b) > 0, turn(a, tip, point) >= 0, turn(tip, b, point) >= 0
  require progress(a, toward) <= progress(tip, toward), progress(b, toward) <= progress(tip, toward)
  claim progress(point, toward) <= progress(tip, toward)

  top = progress(tip, toward)
  prove turn(a, tip, b) * (top - progress(point, toward))
    == turn(tip, b, point) * (top - progress(a, toward))
      + turn(a, tip, point) * (top - progress(b, toward))
}

proof fn segment_is_behind_end(a: Point, b: Point, point: Point, toward: Direction) {
  require not precedes(point, a), not precedes(b, point)
  require turn(a, b, point) >= 0, turn(b, a, point) >= 0
  claim progress(point, toward) <= max(progress(a, toward), progress(b, toward))

  (on_a, on_b, here) = (progress(a, toward), progress(b, toward), progress(point, toward))
  prove turn(a, b, point) == 0
  if a.x < b.x {
    prove (b.x - point.x) * (on_a - here) + (point.x - a.x) * (on_b - here)
      == -turn(a, b, point) * toward.y
  }
}

proof fn is_behind_peak(corners: [Point], at: Int, point: Point, toward: Direction) {
  require is_convex(corners), is_peak(corners, at, toward), encloses(corners, point)
  claim progress(point, toward) <= progress(corners[at], toward)

  before = previous(corners, at)
  if corners.size >= 3 {
    wedge_is_behind_tip(corners[before], corners[at], corners[next(corners, at)], point, toward)
  } else {
    segment_is_behind_end(corners[0], corners[corners.size - 1], point, toward)
  }
}

proof fn peak_is_farthest(corners: [Point], at: Int, toward: Direction) {
  require is_convex(corners), is_peak(corners, at, toward)
  claim progress(corners[at], toward) == reach(corners, toward)

  prove every corner in corners { progress(corner, toward) <= progress(corners[at], toward) } by {
    is_behind_peak(corners, at, corner, toward)
  }
}

proof fn reaches_as_far(corners: [Point], points: [Point], toward: Direction) {
  require is_convex(corners), corners.size > 0
  require every point in points { encloses(corners, point) }
  require every corner in corners { points.has(corner) }
  claim reach(corners, toward) == reach(points, toward)

  at = corners.find_where(corner => progress(corner, toward) == reach(corners, toward)) else 0
  prove every point in points { progress(point, toward) <= progress(corners[at], toward) } by {
    is_behind_peak(corners, at, point, toward)
  }
}

proof fn tip_stays_ahead(a: Point, tip: Point, b: Point, earlier: Direction, toward: Direction) {
  require turn(a, tip, b) > 0, earlier.cross(toward) > 0
  require progress(a, earlier) <= progress(tip, earlier),
    progress(b, earlier) <= progress(tip, earlier)
  require progress(b, toward) <= progress(tip, toward)
  claim progress(a, toward) <= progress(tip, toward)

  prove (progress(tip, earlier) - progress(a, earlier)) * (
    progress(b, toward) - progress(tip, toward)
  )
      - (progress(tip, toward) - progress(a, toward)) * (
        progress(b, earlier) - progress(tip, earlier)
      )
    == turn(a, tip, b) * earlier.cross(toward)
}

// After less than half a turn to the left, a jaw never has to move backward.
proof fn stays_a_peak(corners: [Point], at: Int, earlier: Direction, toward: Direction) {
  require is_convex(corners), 0 <= at < corners.size
  require progress(corners[at], earlier) == reach(corners, earlier)
  require earlier == toward or earlier.cross(toward) > 0
  require progress(corners[next(corners, at)], toward) <= progress(corners[at], toward)
  claim is_peak(corners, at, toward)

  before = previous(corners, at)
  if corners.size >= 3 and earlier != toward {
    tip_stays_ahead(corners[before], corners[at], corners[next(corners, at)], earlier, toward)
  }
}
