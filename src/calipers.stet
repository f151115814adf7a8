// Rotating calipers, which find the smallest rectangle around a hull.
part proofs/calipers

import ./hull { Direction, Hull, Point, progress, reach }
import ./proofs/floats

pub data Rectangle { along: F64, across: F64 }

pub fn Rectangle.area(self) -> F64 { @along * @across }
pub fn Rectangle.length(self) -> F64 { max(@along, @across) }
pub fn Rectangle.width(self) -> F64 { min(@along, @across) }

// The distance between two jaws that close on the points, times the direction's length.
pub spec fn extent(points: [Point], toward: Direction) -> Int {
  reach(points, toward) + reach(points, toward.left().left())
}

// A number that doesn't fit would have overflowed in the code, so any value does for it.
spec fn as_float(number: Int) -> F64 {
  if Int.min_value() <= number <= Int.max_value() { F64(number) } else { 0.0 }
}

pub spec fn breadth(points: [Point], toward: Direction) -> F64 {
  as_float(extent(points, toward)) / as_float(toward.dot(toward)).sqrt()
}

// The rectangle that lies along a direction, and just encloses the points.
pub spec fn fitted(points: [Point], along: Direction) -> Rectangle {
  Rectangle { along: breadth(points, along), across: breadth(points, along.left()) }
}

spec fn quarter_turns(direction: Direction, count: Int) -> Direction {
  match count {
    0 => direction
    1 => direction.left()
    2 => direction.left().left()
    else => direction.left().left().left()
  }
}

spec fn rests_on(corners: [Point], jaw: Int, facing: Direction) -> Bool {
  0 <= jaw < corners.size and progress(corners[jaw], facing) == reach(corners, facing)
}

// Four jaws at right angles, each of which rests on a corner of the hull.
type Calipers { hull: read Hull, jaws: [Size; 4], direction: ProofOnly<Direction> }
  claim every side, jaw in @jaws {
    rests_on(@hull.corners, jaw, quarter_turns(@direction, side))
  }

fn Calipers.new(hull: Hull, direction: Point) -> Calipers {
  claim result.hull == hull and result.direction == direction.direction()

  var jaws: [Size; 4] = [0; 4], facing = direction
  for side in 0..4 {
    jaws[side] =
      hull.corners.find_max_by(corner => corner.dot(facing)) else panic("a hull has a corner")
    facing = facing.turned_left()
  }

  Calipers { hull, jaws, direction: proof_only(direction.direction()) }
}

// Returns the enclosing rectangle that lies along `direction`. The jaws only move forward, so that
// has to be counterclockwise from the last direction, by less than half a turn.
fn Calipers.turn_to(edit self, direction: Point) -> Rectangle {
  proved require @direction == direction.direction() or @direction.cross(direction.direction()) > 0
  claim @hull == old @hull and @direction == direction.direction()
  claim identical(result, fitted(@hull.corners, direction.direction()))

  var reaches = [0; 4], facing = direction
  for side in 0..4 {
    @jaws[side] = @hull.climb(@jaws[side], facing, proof_only(quarter_turns(@direction, side)))
    reaches[side] = @hull.corners[@jaws[side]].dot(facing)
    facing = facing.turned_left()
  }

  @direction = proof_only(direction.direction())
  norm = direction.norm()
  Rectangle {
    along: F64(reaches[0] + reaches[2]) / norm,
    across: F64(reaches[1] + reaches[3]) / norm,
  }
}

const east = Point { x: 1, y: 0 }

// The direction of the side that starts at a corner.
spec fn side_of(corners: [Point], index: Int) -> Direction {
  if not (0 <= index < corners.size and corners.size > 1) { return east.direction() }
  (from, to) = (corners[index], corners[hull.next(corners, index)])
  Direction { x: to.x - from.x, y: to.y - from.y }
}

// The rectangle of least area has a side on one of the hull's, so only those are tried.
pub fn smallest_rectangle(around: Hull) -> Rectangle {
  claim any index in 0..around.corners.size {
    identical(result, fitted(around.corners, side_of(around.corners, index)))
  }

  claim if around.corners.size >= 3 {
    every index in 0..around.corners.size {
      not (fitted(around.corners, side_of(around.corners, index)).area() < result.area())
    }
  }

  corners = around.corners
  first_side = if corners.size == 1 { east } else { corners[1].minus(corners[0]) }
  var calipers = Calipers(around, first_side), best = calipers.turn_to(first_side)
  if corners.size <= 2 { return best }

  for index in 1..corners.size {
    invariant calipers.hull == around and calipers.direction == side_of(corners, index - 1)

    rectangle = calipers.turn_to(corners[around.index_after(index)].minus(corners[index]))
    if rectangle.area() < best.area() { best = rectangle }
  }

  best
}

// `high` is infinite if there's no upper bound.
pub data Interval { low: F64, high: F64 }
pub data Sides { length: Interval, width: Interval }

// Rounding may leave the upper end short by a millionth.
pub spec fn Interval.holds(self, value: F64) -> Bool { @low <= value and value - 1e-6 <= @high }

pub spec fn Sides.hold(self, truth: Rectangle) -> Bool {
  @length.holds(max(truth.along, truth.across)) and @width.holds(min(truth.along, truth.across))
}

pub spec fn Sides.has_no_limit(self) -> Bool {
  @length.high == F64.infinity() and @width.high == F64.infinity()
}

pub spec fn Sides.are_finite(self) -> Bool { @length.high <= 1e5 and @width.high <= 1e5 }

pub spec fn Sides.are_numbers(self) -> Bool {
  @length.low >= 0.0 and @length.high >= 0.0 and @width.low >= 0.0 and @width.high >= 0.0
}

fn Interval.widen(edit self, low: F64, high: F64) {
  if low < @low { @low = low }
  if high > @high { @high = high }
}

// Directions are tried so close together that no side changes by more than `slack` between one of
// them and the directions that it stands for.
const steps_per_unit = 4
const slack = 1.0 / F64(steps_per_unit)

spec fn tried(step: Int, steps: Int) -> Direction { Direction { x: steps - step, y: step } }

pub spec fn Rectangle.covers(self, other: Rectangle) -> Bool {
  @along >= other.along and @across >= other.across
}

// Whether `truth` is one of the rectangles that this direction stands for.
spec fn is_near(
  truth: Rectangle,
  inner: [Point],
  widest: [Point],
  most_area: F64?,
  along: Direction,
) -> Bool {
  is_between(truth, fitted(inner, along), fitted(widest, along), most_area)
}

spec fn is_between(truth: Rectangle, small: Rectangle, large: Rectangle, most_area: F64?) -> Bool {
  0.0 <= truth.along
    and small.along - slack <= truth.along
    and 0.0 <= truth.across
    and small.across - slack <= truth.across
    and if most_area is some(area) {
      truth.along <= large.along + slack
        and truth.across <= large.across + slack
        and 0.0 <= large.along <= 1e5
        and 0.0 <= large.across <= 1e5
        and truth.area() <= area <= 1e10
    }
}

// The most that one side can be, if the other is at least `other`.
fn longest_side(limit: F64, most_area: F64, other: F64) -> F64 {
  claim not (result > limit)
  claim every side: F64, across: F64 {
    if 0.0 <= side <= limit <= 2e5
        and 0.0 <= other <= across <= 2e5
        and side * across <= most_area <= 1e10 {
      side - 1e-6 <= result
    }
  }

  if other > 1e-9 { min(limit, most_area / other) } else { limit }
}

// Takes in every rectangle from `small` to `large`, give or take the slack, that isn't too big.
fn Sides.admit(edit self, small: Rectangle, large: Rectangle, most_area: F64?) {
  proved require @are_numbers()
  claim @are_numbers() and (if most_area is none { @has_no_limit() })
  claim if most_area is not none
      and (old self).are_finite()
      and 0.0 <= large.along <= 5e4
      and 0.0 <= large.across <= 5e4 {
    @are_finite()
  }

  claim every truth: Rectangle {
    if (old self).hold(truth) or is_between(truth, small, large, most_area) { @hold(truth) }
  }

  least = Rectangle { along: max(small.along - slack, 0.0), across: max(small.across - slack, 0.0) }
  most = if most_area is some(area) {
    if least.area() > area { return }
    Rectangle {
      along: longest_side(large.along + slack, area, least.across),
      across: longest_side(large.across + slack, area, least.along),
    }
  } else {
    Rectangle { along: F64.infinity(), across: F64.infinity() }
  }

  @length.widen(least.length(), most.length())
  @width.widen(least.width(), most.width())
}

// Turns calipers on both hulls through a quarter of a turn.
fn sweep(inner: Hull, widest: Hull, most_area: F64?, steps: Int) -> Sides {
  require steps > 0

  claim every truth: Rectangle, step: Size {
    if step <= steps
        and is_near(truth, inner.corners, widest.corners, most_area, tried(step, steps)) {
      result.hold(truth)
    }
  }

  claim result.are_numbers() and (if most_area is none { result.has_no_limit() })
  claim if most_area is not none and is_within_10_m(widest.corners) and steps <= 1_000_000 {
    result.are_finite()
  }

  start = Point { x: steps, y: 0 }
  nothing = Interval { low: F64.infinity(), high: 0.0 }
  var on_inner = Calipers(inner, start), on_widest = Calipers(widest, start)
  var sides = Sides { length: nothing, width: nothing }
  for step in 0..steps + 1 {
    invariant every truth: Rectangle, done: Size {
      if done < step
          and is_near(truth, inner.corners, widest.corners, most_area, tried(done, steps)) {
        sides.hold(truth)
      }
    }

    direction = Point { x: steps - step, y: step }
    proof if is_within_10_m(widest.corners) and steps <= 1_000_000 {
      breadth_is_limited(widest.corners, tried(step, steps))
      breadth_is_limited(widest.corners, tried(step, steps).left())
    }

    sides.admit(on_inner.turn_to(direction), on_widest.turn_to(direction), most_area)
  }

  sides
}

// The claims cover directions to about a millionth of a radian, and outlines of up to 10 m.
pub spec fn is_usable(direction: Direction) -> Bool {
  direction.x.abs() <= 1_000_000
    and direction.y.abs() <= 1_000_000
    and (direction.x != 0 or direction.y != 0)
}

pub spec fn is_within_10_m(points: [Point]) -> Bool {
  points.size > 0
    and extent(points, Direction { x: 1, y: 0 }) <= 20_000
    and extent(points, Direction { x: 0, y: 1 }) <= 20_000
}

// What's true of the smallest rectangle around any shape whose hull holds the inner points. One
// of a rectangle's four sides always points between east and north, and `along` is that one.
pub spec fn fits_around(truth: Rectangle, along: Direction, inner: [Point]) -> Bool {
  is_within_10_m(inner)
    and is_usable(along)
    and along.x >= 0
    and along.y >= 0
    and truth.covers(fitted(inner, along))
}

// And what's true of it if the shape lies within the hull of the outer points.
pub spec fn fits_within(truth: Rectangle, along: Direction, outer: [Point]) -> Bool {
  is_within_10_m(outer) and fitted(outer, along).covers(truth) and every other: Direction {
    if is_usable(other) { truth.area() <= fitted(outer, other).area() }
  }
}

// No two points in the rectangle are farther apart.
fn Rectangle.most_diameter(self) -> Size {
  claim if 0.0 <= @along <= 40_001.0 and 0.0 <= @across <= 40_001.0 {
    result <= 90_000 and @along + @across <= F64(result)
  }

  (@along + @across).ceil().to_int() else panic("a hull is finite")
}

// Bounds the sides of the smallest rectangle around any shape whose hull holds `inner` and lies
// within `outer`. With no `outer`, the shape may be of any size.
//
// Measuring the two hulls wouldn't do, since a larger shape can have a rectangle that lies another
// way and has a shorter side. So this covers every direction in which the shape's could lie: those
// in which `inner` needs no more area than `outer` does at its best.
pub fn bound_sides(inner: Hull, outer: Hull?) -> Sides {
  require outer is not some(around) or around.corners.size >= 3

  claim every truth: Rectangle, along: Direction {
    if fits_around(truth, along, inner.corners)
        and (outer is not some(around) or fits_within(truth, along, around.corners)) {
      result.hold(truth)
    }
  }

  claim result.are_numbers() and (if outer is none { result.has_no_limit() })
  claim if outer is some(around) and is_within_10_m(around.corners) { result.are_finite() }

  widest = outer else inner
  smallest = smallest_rectangle(widest)
  proof if is_within_10_m(widest.corners) {
    rectangle_is_limited(smallest, widest.corners, axis_of(smallest, widest.corners))
  }

  most_area: F64? = if outer is none { none } else { smallest.area() }

  // No direction is more than 1 / steps radians from one of those that are tried.
  diameter = smallest.most_diameter()
  steps = steps_per_unit * (diameter + 1)
  sides = sweep(inner, widest, most_area, steps)
  prove every truth: Rectangle, along: Direction {
    if fits_around(truth, along, inner.corners)
        and (outer is none or fits_within(truth, along, widest.corners)) {
      sides.hold(truth)
    }
  } by {
    axis = axis_of(smallest, widest.corners)
    nearest_step_stands_for(
      truth, along, inner.corners, widest.corners, most_area, axis, diameter, steps,
    )
  }

  sides
}
