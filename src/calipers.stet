// Rotating calipers, which find the smallest rectangle around a hull.
import ./hull { Hull, Point }

pub data Rectangle { along: F64, across: F64 }

pub fn Rectangle.area(self) -> F64 { @along * @across }
pub fn Rectangle.length(self) -> F64 { max(@along, @across) }
pub fn Rectangle.width(self) -> F64 { min(@along, @across) }

// Four jaws at right angles, each of which rests on a corner of the hull.
type Calipers { hull: read Hull, jaws: [Size; 4] }

fn Calipers.new(hull: Hull, direction: Point) -> Calipers {
  var jaws: [Size; 4] = [0; 4], facing = direction
  for edit jaw in jaws {
    jaw = hull.corners.find_max_by(corner => corner.dot(facing)) else panic("a hull has a corner")
    facing = facing.turned_left()
  }

  Calipers { hull, jaws }
}

// Returns the enclosing rectangle that lies along `direction`. The jaws only move forward, so that
// has to be counterclockwise from the last direction, by less than half a turn.
fn Calipers.turn_to(edit self, direction: Point) -> Rectangle {
  var reach = [0; 4], facing = direction
  for side, edit jaw in @jaws {
    while @hull.corners[@hull.index_after(jaw)].dot(facing) > @hull.corners[jaw].dot(facing) {
      jaw = @hull.index_after(jaw)
    }

    reach[side] = @hull.corners[jaw].dot(facing)
    facing = facing.turned_left()
  }

  norm = direction.norm()
  Rectangle { along: F64(reach[0] + reach[2]) / norm, across: F64(reach[1] + reach[3]) / norm }
}

// The rectangle of least area has a side on one of the hull's, so only those are tried.
pub fn smallest_rectangle(hull: Hull) -> Rectangle {
  corners = hull.corners
  if corners.size == 1 { return Rectangle { along: 0.0, across: 0.0 } }

  first_side = corners[1].minus(corners[0])
  if corners.size == 2 { return Rectangle { along: first_side.norm(), across: 0.0 } }

  var calipers = Calipers(hull, first_side), best = calipers.turn_to(first_side)
  for index in 1..corners.size {
    rectangle = calipers.turn_to(corners[hull.index_after(index)].minus(corners[index]))
    if rectangle.area() < best.area() { best = rectangle }
  }

  best
}

// `high` is infinite if there's no upper bound.
pub data Interval { low: F64, high: F64 }
pub data Sides { length: Interval, width: Interval }

fn Interval.widen(edit self, low: F64, high: F64) {
  (@low, @high) = (min(@low, low), max(@high, high))
}

// Directions are tried so close together that no side changes by more than `slack` between one of
// them and the directions that it stands for.
const steps_per_unit = 4
const slack = 1.0 / F64(steps_per_unit)

// Bounds the sides of the smallest rectangle around any shape whose hull holds `inner` and lies
// within `outer`. With no `outer`, the shape may be of any size.
//
// Measuring the two hulls wouldn't do, since a larger shape can have a rectangle that lies another
// way and has a shorter side. So this covers every direction in which the shape's could lie: those
// in which `inner` needs no more area than `outer` does at its best.
pub fn bound_sides(inner: Hull, outer: Hull?) -> Sides {
  require outer is not some(hull) or hull.corners.size >= 3

  widest = outer else inner
  around = smallest_rectangle(widest)
  most_area = if outer is none { F64.infinity() } else { around.area() }

  // No direction is more than 1 / steps radians from one of those that are tried.
  diameter = (around.along + around.across).ceil().to_int() else panic("a hull is finite")
  steps = steps_per_unit * (diameter + 1)

  east = Point { x: 1, y: 0 }
  var on_inner = Calipers(inner, east), on_widest = Calipers(widest, east)
  var length = Interval { low: F64.infinity(), high: 0.0 }, width = length
  for step in 0..=steps {
    direction = Point { x: steps - step, y: step }
    small = on_inner.turn_to(direction)
    large = on_widest.turn_to(direction)
    least = Rectangle {
      along: max(small.along - slack, 0.0),
      across: max(small.across - slack, 0.0),
    }

    if least.area() > most_area { continue }

    most = if outer is none {
      Rectangle { along: F64.infinity(), across: F64.infinity() }
    } else {
      Rectangle {
        along: min(large.along + slack, most_area / least.across),
        across: min(large.across + slack, most_area / least.along),
      }
    }

    length.widen(least.length(), most.length())
    width.widen(least.width(), most.width())
  }

  Sides { length, width }
}
