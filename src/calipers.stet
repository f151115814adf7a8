// Rotating calipers, which find the smallest rectangle around a hull.
import ./hull { Direction, Hull, Point, progress, reach }

pub data Rectangle { along: F64, across: F64 }

pub fn Rectangle.area(self) -> F64 { @along * @across }
pub fn Rectangle.length(self) -> F64 { max(@along, @across) }
pub fn Rectangle.width(self) -> F64 { min(@along, @across) }

// The distance between two jaws that close on the points, times the direction's length.
pub spec fn extent(points: [Point], toward: Direction) -> Int {
  reach(points, toward) + reach(points, toward.left().left())
}

// A number that doesn't fit would have overflowed in the code, so any value does for it.
spec fn as_float(number: Int) -> F64 {
  if Int.min_value() <= number <= Int.max_value() { F64(number) } else { 0.0 }
}

pub spec fn breadth(points: [Point], toward: Direction) -> F64 {
  as_float(extent(points, toward)) / as_float(toward.dot(toward)).sqrt()
}

// The rectangle that lies along a direction, and just encloses the points.
pub spec fn fitted(points: [Point], along: Direction) -> Rectangle {
  Rectangle { along: breadth(points, along), across: breadth(points, along.left()) }
}

spec fn quarter_turns(direction: Direction, count: Int) -> Direction {
  match count {
    0 => direction
    1 => direction.left()
    2 => direction.left().left()
    else => direction.left().left().left()
  }
}

spec fn rests_on(corners: [Point], jaw: Int, facing: Direction) -> Bool {
  0 <= jaw < corners.size and progress(corners[jaw], facing) == reach(corners, facing)
}

// Four jaws at right angles, each of which rests on a corner of the hull.
type Calipers { hull: read Hull, jaws: [Size; 4], direction: ProofOnly<Direction> }
  claim every side, jaw in @jaws {
    rests_on(@hull.corners, jaw, quarter_turns(@direction, side))
  }

fn Calipers.new(hull: Hull, direction: Point) -> Calipers {
  claim result.hull == hull and result.direction == direction.direction()

  var jaws: [Size; 4] = [0; 4], facing = direction
  for side in 0..4 {
    jaws[side] =
      hull.corners.find_max_by(corner => corner.dot(facing)) else panic("a hull has a corner")
    facing = facing.turned_left()
  }

  Calipers { hull, jaws, direction: proof_only(direction.direction()) }
}

// Returns the enclosing rectangle that lies along `direction`. The jaws only move forward, so that
// has to be counterclockwise from the last direction, by less than half a turn.
fn Calipers.turn_to(edit self, direction: Point) -> Rectangle {
  proved require @direction == direction.direction() or @direction.cross(direction.direction()) > 0
  claim @hull == old @hull and @direction == direction.direction()
  claim identical(result, fitted(@hull.corners, direction.direction()))

  var reaches = [0; 4], facing = direction
  for side in 0..4 {
    @jaws[side] = @hull.climb(@jaws[side], facing, proof_only(quarter_turns(@direction, side)))
    reaches[side] = @hull.corners[@jaws[side]].dot(facing)
    facing = facing.turned_left()
  }

  @direction = proof_only(direction.direction())
  norm = direction.norm()
  Rectangle {
    along: F64(reaches[0] + reaches[2]) / norm,
    across: F64(reaches[1] + reaches[3]) / norm,
  }
}

const east = Point { x: 1, y: 0 }

// The direction of the side that starts at a corner.
spec fn side_of(corners: [Point], index: Int) -> Direction {
  if not (0 <= index < corners.size and corners.size > 1) { return east.direction() }
  (from, to) = (corners[index], corners[hull.next(corners, index)])
  Direction { x: to.x - from.x, y: to.y - from.y }
}

// The rectangle of least area has a side on one of the hull's, so only those are tried.
pub fn smallest_rectangle(around: Hull) -> Rectangle {
  claim any index in 0..around.corners.size {
    identical(result, fitted(around.corners, side_of(around.corners, index)))
  }

  claim if around.corners.size >= 3 {
    every index in 0..around.corners.size {
      not (fitted(around.corners, side_of(around.corners, index)).area() < result.area())
    }
  }

  corners = around.corners
  first_side = if corners.size == 1 { east } else { corners[1].minus(corners[0]) }
  var calipers = Calipers(around, first_side), best = calipers.turn_to(first_side)
  if corners.size <= 2 { return best }

  for index in 1..corners.size {
    invariant calipers.hull == around and calipers.direction == side_of(corners, index - 1)

    rectangle = calipers.turn_to(corners[around.index_after(index)].minus(corners[index]))
    if rectangle.area() < best.area() { best = rectangle }
  }

  best
}

// `high` is infinite if there's no upper bound.
pub data Interval { low: F64, high: F64 }
pub data Sides { length: Interval, width: Interval }

fn Interval.widen(edit self, low: F64, high: F64) {
  (@low, @high) = (min(@low, low), max(@high, high))
}

// Directions are tried so close together that no side changes by more than `slack` between one of
// them and the directions that it stands for.
const steps_per_unit = 4
const slack = 1.0 / F64(steps_per_unit)

// Bounds the sides of the smallest rectangle around any shape whose hull holds `inner` and lies
// within `outer`. With no `outer`, the shape may be of any size.
//
// Measuring the two hulls wouldn't do, since a larger shape can have a rectangle that lies another
// way and has a shorter side. So this covers every direction in which the shape's could lie: those
// in which `inner` needs no more area than `outer` does at its best.
pub fn bound_sides(inner: Hull, outer: Hull?) -> Sides {
  require outer is not some(hull) or hull.corners.size >= 3

  widest = outer else inner
  around = smallest_rectangle(widest)
  most_area = if outer is none { F64.infinity() } else { around.area() }

  // No direction is more than 1 / steps radians from one of those that are tried.
  diameter: Size = (around.along + around.across).ceil().to_int() else panic("a hull is finite")
  steps = steps_per_unit * (diameter + 1)

  start = Point { x: steps, y: 0 }
  var on_inner = Calipers(inner, start), on_widest = Calipers(widest, start)
  var length = Interval { low: F64.infinity(), high: 0.0 }, width = length
  for step in 0..steps + 1 {
    invariant on_inner.direction == Direction { x: steps - max(step - 1, 0), y: max(step - 1, 0) }
    invariant on_widest.direction == on_inner.direction

    direction = Point { x: steps - step, y: step }
    small = on_inner.turn_to(direction)
    large = on_widest.turn_to(direction)
    least = Rectangle {
      along: max(small.along - slack, 0.0),
      across: max(small.across - slack, 0.0),
    }

    if least.area() > most_area { continue }

    most = if outer is none {
      Rectangle { along: F64.infinity(), across: F64.infinity() }
    } else {
      Rectangle {
        along: min(large.along + slack, most_area / least.across),
        across: min(large.across + slack, most_area / least.along),
      }
    }

    length.widen(least.length(), most.length())
    width.widen(least.width(), most.width())
  }

  Sides { length, width }
}
