// What the simulated belt carries, and what happens to it. Distances are in millimeters.
//
// A place on the belt is named by how far the belt has run when it passes the top frame.
import ./rig { Beam, Frame, Level, beam_count, beam_pitch, ticks_per_mm }

const belt_center = F64(beam_count * beam_pitch) / F64(2 * ticks_per_mm)

pub const usual_grams = 500

// A drum stands upright, and its length and width are both its diameter.
pub type Shape = box | drum

// `along` and `across` place its center, on the parcel's own axes.
pub data Part {
  shape: Shape = :box,
  length: F64,
  width: F64,
  height: F64,
  along: F64 = 0.0,
  across: F64 = 0.0,
}

pub type Parts = List<Part> where it.size > 0

// `turn` is in degrees from the belt's direction, and `shift` is from the belt's center line.
pub data Parcel {
  parts: Parts,
  front: F64,
  turn: F64 = 0.0,
  shift: F64 = 0.0,
  grams: Int = usual_grams,
}

pub type Condition = dead | dim | revived | dazzled | shaded
pub type Speed = Int where 1 <= it <= 5000  // millimeters per second

pub type Action =
  | speed(Speed)
  | stop(Duration)
  | light(level: Level, flicker: Level)
  | beams(frame: Frame, first: Beam, last: Beam, condition: Condition)
  | scale(is_working: Bool)

pub data Event { at: F64, action: Action }
pub data Scene { parcels: List<Parcel> = [], events: List<Event> = [] }

// A part as it lies on the belt, with its center at (x, y).
pub type Solid {
  part: Part,
  x: F64,
  y: F64,
  cos: F64,
  sin: F64,
  pub readonly front: F64,
  pub readonly back: F64,
}

// How far a turned part extends from its center, in the belt's direction.
fn Part.reach(self, cos: F64, sin: F64) -> F64 {
  match @shape {
    :box => (@length * cos.abs() + @width * sin.abs()) / 2.0
    :drum => @length / 2.0
  }
}

pub fn Parcel.solids(self) -> List<Solid> {
  (cos, sin) = (@turn.to_radians().cos(), @turn.to_radians().sin())
  var lead = F64.infinity()
  for part in @parts {
    lead = min(lead, part.along * cos - part.across * sin - part.reach(cos, sin))
  }

  @parts.map(part => {
    x = @front - lead + part.along * cos - part.across * sin
    y = belt_center + @shift + part.along * sin + part.across * cos
    reach = part.reach(cos, sin)
    Solid { part, x, y, cos, sin, front: x - reach, back: x + reach }
  })
}

pub fn Parcel.back(self) -> F64 {
  var back = @front
  for solid in @solids() { back = max(back, solid.back) }
  back
}

// Whether it blocks a beam at `x` along the belt, and at `position` in the frame.
pub fn Solid.blocks(self, frame: Frame, x: F64, position: F64) -> Bool {
  if frame is :side { return @front <= x <= @back and position <= @part.height }

  (dx, dy) = (x - @x, position - @y)
  match @part.shape {
    :box => (dx * @cos + dy * @sin).abs() <= @part.length / 2.0
      and (dy * @cos - dx * @sin).abs() <= @part.width / 2.0
    :drum => dx * dx + dy * dy <= @part.length * @part.length / 4.0
  }
}
