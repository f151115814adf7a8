// Rotating calipers, which find the smallest rectangle around a hull.
import ./hull { Hull, Point }

pub data Rectangle { along: F64, across: F64 }

pub fn Rectangle.area(self) -> F64 { @along * @across }
pub fn Rectangle.length(self) -> F64 { max(@along, @across) }
pub fn Rectangle.width(self) -> F64 { min(@along, @across) }

// Four jaws at right angles, each of which rests on a corner of the hull.
type Calipers { hull: read Hull, jaws: [Size; 4] }

fn Calipers.new(hull: Hull, direction: Point) -> Calipers {
  var jaws: [Size; 4] = [0; 4], facing = direction
  for edit jaw in jaws {
    jaw = hull.corners.find_max_by(corner => corner.dot(facing)) else panic("a hull has a corner")
    facing = facing.turned_left()
  }

  Calipers { hull, jaws }
}

// Returns the enclosing rectangle that lies along `direction`. The jaws only move forward, so that
// has to be counterclockwise from the last direction, by less than half a turn.
fn Calipers.turn_to(edit self, direction: Point) -> Rectangle {
  var reach = [0; 4], facing = direction
  for side, edit jaw in @jaws {
    while @hull.corners[@hull.index_after(jaw)].dot(facing) > @hull.corners[jaw].dot(facing) {
      jaw = @hull.index_after(jaw)
    }

    reach[side] = @hull.corners[jaw].dot(facing)
    facing = facing.turned_left()
  }

  norm = direction.norm()
  Rectangle { along: F64(reach[0] + reach[2]) / norm, across: F64(reach[1] + reach[3]) / norm }
}

// The rectangle of least area has a side on one of the hull's, so only those are tried.
pub fn smallest_rectangle(hull: Hull) -> Rectangle {
  corners = hull.corners
  if corners.size == 1 { return Rectangle { along: 0.0, across: 0.0 } }

  first_side = corners[1].minus(corners[0])
  if corners.size == 2 { return Rectangle { along: first_side.norm(), across: 0.0 } }

  var calipers = Calipers(hull, first_side), best = calipers.turn_to(first_side)
  for index in 1..corners.size {
    rectangle = calipers.turn_to(corners[hull.index_after(index)].minus(corners[index]))
    if rectangle.area() < best.area() { best = rectangle }
  }

  best
}
