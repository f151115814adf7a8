// Why the directions that the calipers try can stand for all the others.
part of calipers

// Whether the sine of the angle between two directions is at most 1 / steps.
spec fn is_close(one: Direction, other: Direction, steps: Int) -> Bool {
  opaque
  sine = one.cross(other).abs() * steps
  sine * sine <= one.dot(one) * other.dot(other)
}

proof fn is_within_extent(points: [Point], a: Point, b: Point, toward: Direction) {
  require points.has(a), points.has(b)
  claim (progress(a, toward) - progress(b, toward)).abs() <= extent(points, toward)
}

proof fn resolve(a: Point, b: Point, toward: Direction, axis: Direction) {
  claim (progress(a, toward) + progress(b, toward.left().left())) * axis.dot(axis)
    == axis.dot(toward) * (progress(a, axis) - progress(b, axis))
      + axis.cross(toward) * (progress(a, axis.left()) - progress(b, axis.left()))
}

proof fn product_is_within(factor: Int, value: Int, limit: Int) {
  require value.abs() <= limit
  claim factor * value <= factor.abs() * limit
}

// The points fit in their rectangle along `axis`, which limits their extent in any direction.
proof fn extent_after_turn(points: [Point], toward: Direction, axis: Direction) {
  require points.size > 0
  claim extent(points, toward) >= 0
  claim extent(points, toward) * axis.dot(axis)
    <= axis.dot(toward).abs() * extent(points, axis)
      + axis.cross(toward).abs() * extent(points, axis.left())

  back = toward.left().left()
  a = points.first_where(point => progress(point, toward) == reach(points, toward)) else points[0]
  b = points.first_where(point => progress(point, back) == reach(points, back)) else points[0]
  prove extent(points, toward) == progress(a, toward) + progress(b, back)
  is_within_extent(points, a, b, axis.left())
  resolve(a, b, toward, axis)
  product_is_within(axis.dot(toward), progress(a, axis) - progress(b, axis), extent(points, axis))
}

proof fn extent_is_limited(points: [Point], toward: Direction) {
  require is_within_10_m(points), is_usable(toward)
  claim 0 <= extent(points, toward) <= 40_000_000_000
  claim 1 <= toward.dot(toward) <= 2_000_000_000_000

  extent_after_turn(points, toward, east.direction())
}

proof fn pythagoras(one: Direction, other: Direction) {
  claim one.dot(other).abs() * one.dot(other).abs() <= one.dot(one) * other.dot(other)
  claim is_close(one, other, 1)

  prove one.dot(other) * one.dot(other) + one.cross(other) * one.cross(other)
    == one.dot(one) * other.dot(other)
}

proof fn breadth_after_turn(points: [Point], toward: Direction, axis: Direction, steps: Int) {
  require is_within_10_m(points), is_usable(toward), is_usable(axis)
  require 1 <= steps <= 1_000_000, is_close(axis, toward, steps)
  claim breadth(points, toward)
    <= (breadth(points, axis) + breadth(points, axis.left()) / F64(steps)) * (1.0 + 3e-12) + 1e-11

  extent_is_limited(points, toward)
  extent_is_limited(points, axis)
  extent_is_limited(points, axis.left())
  extent_after_turn(points, toward, axis)
  floats.divide_by_lengths(
    extent(points, toward),
    extent(points, axis),
    extent(points, axis.left()),
    toward.dot(toward),
    axis.dot(axis),
    axis.dot(toward).abs(),
    axis.cross(toward).abs(),
    steps,
  )
}

proof fn breadth_is_limited(points: [Point], toward: Direction) {
  require is_within_10_m(points), is_usable(toward)
  claim 0.0 <= breadth(points, toward) <= 40_001.0

  axis = east.direction()
  extent_is_limited(points, toward)
  extent_is_limited(points, axis)
  extent_is_limited(points, axis.left())
  breadth_after_turn(points, toward, axis, 1)
}

proof fn breadth_is_within_diameter(
  points: [Point],
  toward: Direction,
  axis: Direction,
  diameter: Int,
) {
  require is_within_10_m(points), is_usable(toward), is_usable(axis), 0 <= diameter <= 90_000
  require breadth(points, axis) + breadth(points, axis.left()) <= F64(diameter)
  claim 0.0 <= breadth(points, toward) <= F64(diameter) + 1e-6

  breadth_is_limited(points, toward)
  breadth_is_limited(points, axis)
  breadth_is_limited(points, axis.left())
  pythagoras(axis, toward)
  breadth_after_turn(points, toward, axis, 1)
}

proof fn is_within_slack(side: F64, along: F64, across: F64, diameter: Int, steps: Int) {
  require 0 <= diameter <= 90_000, steps == steps_per_unit * (diameter + 1), 0.0 <= side <= 40_001.0
  require 0.0 <= along <= 40_001.0, 0.0 <= across <= F64(diameter) + 1e-6
  require side <= (along + across / F64(steps)) * (1.0 + 3e-12) + 1e-11
  claim side - slack <= along and side <= along + slack

  // Counting the steps from one more than the diameter leaves this much room for rounding.
  prove across / F64(steps) <= slack - 1e-6
}

proof fn side_changes_little(
  points: [Point],
  toward: Direction,
  axis: Direction,
  diameter: Int,
  steps: Int,
) {
  require is_within_10_m(points), is_usable(toward), is_usable(axis)
  require 0 <= diameter <= 90_000,
    steps == steps_per_unit * (diameter + 1),
    is_close(axis, toward, steps)
  require breadth(points, axis.left()) <= F64(diameter) + 1e-6
  claim breadth(points, toward) - slack <= breadth(points, axis)
  claim breadth(points, toward) <= breadth(points, axis) + slack

  breadth_is_limited(points, axis.left())
  breadth_after_turn(points, toward, axis, steps)
  is_within_slack(
    breadth(points, toward),
    breadth(points, axis),
    breadth(points, axis.left()),
    diameter,
    steps,
  )
}

proof fn stay_close(one: Direction, other: Direction, steps: Int) {
  require is_close(one, other, steps)
  claim is_close(other, one, steps)
  claim is_close(one.left(), other.left(), steps) and is_close(other.left(), one.left(), steps)
}

spec fn nearest_step(along: Direction, steps: Int) -> Int {
  sum = max(along.x + along.y, 1)
  (2 * steps * along.y + sum) / (2 * sum)
}

proof fn squares_multiply(n: Int, a: Int, b: Int, aa: Int, bb: Int) {
  require 0 <= 2 * n <= a * b, a * a <= 2 * aa, b * b <= 2 * bb
  claim n * n <= aa * bb

  prove (2 * n) * (2 * n) <= (a * b) * (a * b)
}

proof fn some_step_is_close(along: Direction, steps: Int) {
  require is_usable(along), along.x >= 0, along.y >= 0, steps >= 1
  claim 0 <= nearest_step(along, steps) <= steps
  claim is_close(along, tried(nearest_step(along, steps), steps), steps)

  (step, sum) = (nearest_step(along, steps), along.x + along.y)
  near = tried(step, steps)

  // One step changes the cross product by `sum`, so the nearest is within half of that of zero.
  prove 2 * along.cross(near).abs() <= sum
  squares_multiply(along.cross(near).abs() * steps, sum, steps, along.dot(along), near.dot(near))
}

// Wherever the true rectangle lies, the nearest direction that's tried stands for it.
proof fn nearest_step_stands_for(
  truth: Rectangle,
  along: Direction,
  inner: [Point],
  widest: [Point],
  most_area: F64?,
  axis: Direction,
  diameter: Int,
  steps: Int,
) {
  require is_within_10_m(inner), is_within_10_m(widest), is_usable(axis)
  require is_usable(along), along.x >= 0, along.y >= 0, truth.covers(fitted(inner, along))
  require if most_area is some(area) {
    fitted(widest, along).covers(truth) and truth.area() <= area
  } else {
    widest == inner
  }

  require 0 <= diameter <= 90_000, steps == steps_per_unit * (diameter + 1)
  require breadth(widest, axis) + breadth(widest, axis.left()) <= F64(diameter)
  require most_area is not some(area) or area <= 1e10
  claim 0 <= nearest_step(along, steps) <= steps
  claim is_near(truth, inner, widest, most_area, tried(nearest_step(along, steps), steps))

  near = tried(nearest_step(along, steps), steps)
  some_step_is_close(along, steps)
  stay_close(along, near, steps)
  breadth_is_within_diameter(widest, along, axis, diameter)
  breadth_is_within_diameter(widest, along.left(), axis, diameter)
  breadth_is_within_diameter(widest, near, axis, diameter)
  breadth_is_within_diameter(widest, near.left(), axis, diameter)
  breadth_is_limited(inner, along)
  breadth_is_limited(inner, along.left())
  side_changes_little(inner, near, along, diameter, steps)
  side_changes_little(inner, near.left(), along.left(), diameter, steps)
  side_changes_little(widest, along, near, diameter, steps)
  side_changes_little(widest, along.left(), near.left(), diameter, steps)
}

proof fn side_is_usable(corners: [Point], index: Int) {
  require is_within_10_m(corners), hull.is_convex(corners), 0 <= index < corners.size
  claim is_usable(side_of(corners, index))

  (from, to) = (corners[index], corners[hull.next(corners, index)])
  is_within_extent(corners, from, to, east.direction())
  is_within_extent(corners, from, to, east.direction().left())
}

// The side of the hull that a rectangle lies along.
spec fn axis_of(rectangle: Rectangle, corners: [Point]) -> Direction {
  index = range_list(0, corners.size)
    .first_where(at => identical(rectangle, fitted(corners, side_of(corners, at))))
  side_of(corners, index else 0)
}

proof fn rectangle_is_limited(rectangle: Rectangle, corners: [Point], axis: Direction) {
  require is_within_10_m(corners), hull.is_convex(corners), axis == axis_of(rectangle, corners)
  require any index in 0..corners.size {
    identical(rectangle, fitted(corners, side_of(corners, index)))
  }

  claim is_usable(axis) and identical(rectangle, fitted(corners, axis))
  claim 0.0 <= rectangle.along <= 40_001.0 and 0.0 <= rectangle.across <= 40_001.0
  claim rectangle.area() <= 1e10

  prove every index in 0..corners.size { is_usable(side_of(corners, index)) } by {
    side_is_usable(corners, index)
  }

  prove is_usable(axis) and identical(rectangle, fitted(corners, axis))

  breadth_is_limited(corners, axis)
  breadth_is_limited(corners, axis.left())
}

// A rectangle can't tell some points from their hull.
pub proof fn hull_fits_alike(
  truth: Rectangle,
  along: Direction,
  points: [Point],
  corners: [Point],
) {
  require corners.size > 0,
    every toward: Direction { reach(corners, toward) == reach(points, toward) }
  claim if fits_around(truth, along, points) { fits_around(truth, along, corners) }
  claim if fits_within(truth, along, points) { fits_within(truth, along, corners) }
}
