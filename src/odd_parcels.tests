// Random parcels and trouble for the tests to play, and each parcel's true size.
import math { pi }
import random { Rng }
import ./rig { Frame }
import ./scene { Event, Parcel, Part, Scene }

pub fn draw(edit rng: Rng, low: F64, high: F64) -> F64 { low + (high - low) * rng.float() }

// One part in eight ends near the side frame's top beam, at 767 mm, or above it.
fn random_height(edit rng: Rng) -> F64 {
  match rng.below(16) {
    0 => draw(edit rng, 755.0, 775.0)
    1 => draw(edit rng, 767.0, 1000.0)
    2 | 3 => draw(edit rng, 400.0, 767.0)
    else => draw(edit rng, 0.2, 400.0)
  }
}

// Up to three boxes and drums, each of which is centered somewhere in the one before it.
fn random_parts(edit rng: Rng) -> List<Part> {
  var parts = List<Part>(), along = 0.0, across = 0.0
  for _ in 0..rng.between(1, 3) {
    (length, height) = (draw(edit rng, 30.0, 250.0), random_height(edit rng))
    if rng.chance(0.25) {
      parts.push(Part { shape: :drum, length, width: length, height, along, across })
      (radius, angle) = (draw(edit rng, 0.0, length / 2.0), draw(edit rng, -pi, pi))
      along += radius * angle.cos()
      across += radius * angle.sin()
    } else {
      most = if rng.chance(0.3) { 35.0 } else { 250.0 }
      width = draw(edit rng, 30.0, most)
      parts.push(Part { length, width, height, along, across })
      along += draw(edit rng, -length, length) / 2.0
      across += draw(edit rng, -width, width) / 2.0
    }
  }

  parts
}

pub fn random_parcel(edit rng: Rng, front: F64) -> Parcel {
  turn = if rng.chance(0.3) { draw(edit rng, -2.0, 2.0) } else { draw(edit rng, -180.0, 180.0) }
  Parcel { parts: random_parts(edit rng), front, turn, shift: draw(edit rng, -100.0, 100.0) }
}

// Trouble that starts at power-on, or between two places on the belt.
pub fn random_trouble(edit rng: Rng, count: Int, from: F64, to: F64) -> List<Event> {
  var events = List<Event>()
  for _ in 0..count {
    at = if rng.chance(0.3) { 0.0 } else { draw(edit rng, from, to) }
    frame: Frame = if rng.chance(0.7) { :top } else { :side }
    first = rng.between(0, if frame is :top { 280 } else { 383 })
    last = min(first + rng.below(if rng.chance(0.1) { 100 } else { 6 }), 383)
    match rng.below(7) {
      0 => events.push(Event { at, action: :stop(30ms) })
      1 => events.push(Event { at, action: :speed(rng.between(200, 1500)) })
      2 => events.push(Event { at, action: :light(rng.below(2500), rng.below(1000)) })
      3 => events.push(Event { at, action: :beams(frame, first, last, :dim) })
      4 => {
        shaded_at = at + draw(edit rng, 1.0, 60.0)
        events.push(Event { at, action: :beams(frame, first, last, :dazzled) })
        events.push(Event { at: shaded_at, action: :beams(frame, first, last, :shaded) })
      }
      else => events.push(Event { at, action: :beams(frame, first, last, :dead) })
    }
  }

  events
}

// Parcels 60 to 100 mm apart. Besides the trouble anywhere, some is aimed at the gaps.
pub fn random_close_line(edit rng: Rng) -> Scene {
  var parcels = List<Parcel>()
  var events = [Event { at: 0.0, action: :speed(rng.between(300, 1100)) }] + List<Event>()
  var front = draw(edit rng, 50.0, 60.0)
  for _ in 0..rng.between(3, 5) {
    parcel = random_parcel(edit rng, front)
    back = parcel.back()
    front = back + if rng.chance(0.3) { 60.0 } else { draw(edit rng, 60.0, 100.0) }
    events += random_trouble(edit rng, rng.below(3), back - 5.0, front + 5.0)
    parcels.push(parcel)
  }

  events += random_trouble(edit rng, rng.below(8), 30.0, front)
  Scene { parcels, events }
}

// A beam that has just died looks like a shadow with two edges, so a comb of them puts nearly
// every beam near an edge.
pub fn comb_of_dying_beams(edit rng: Rng, place: F64) -> List<Event> {
  var events = List<Event>()
  for frame in Frame.all {
    for tooth in 0..rig.beam_count / 12 {
      beam = tooth * 12 + rng.below(6)
      events.push(Event { at: place, action: :beams(frame, beam, beam, :dead) })
    }
  }

  events
}

// How far the parts extend in a direction, on the parcel's own axes.
fn extent(parts: [Part], angle: F64) -> F64 {
  (cos, sin) = (angle.cos(), angle.sin())
  var low = F64.infinity(), high = -F64.infinity()
  for part in parts {
    center = part.along * cos + part.across * sin
    size = match part.shape {
      :box => part.length * cos.abs() + part.width * sin.abs()
      :drum => part.length
    }

    (low, high) = (min(low, center - size / 2.0), max(high, center + size / 2.0))
  }

  high - low
}

// The smallest rectangle lies along two of the boxes' corners, unless it rests on a drum. Then
// the best of every twentieth of a degree is as small as makes no difference.
fn likely_angles(parts: [Part]) -> List<F64> {
  var corners = List<(F64, F64)>()
  for part in parts {
    for (x, y) in [(-0.5, -0.5), (-0.5, 0.5), (0.5, -0.5), (0.5, 0.5)] {
      corners.push((part.along + x * part.length, part.across + y * part.width))
    }
  }

  var angles = List.filled_by(1800, step => (F64(step) / 20.0).to_radians())
  for (ax, ay) in corners {
    for (bx, by) in corners { angles.push((by - ay).atan2(bx - ax)) }
  }

  angles
}

// The sides of the smallest rectangle around the footprint, in either order, and the height.
pub fn true_size(parcel: Parcel) -> (F64, F64, F64) {
  var best = (1e9, 1e9), height = 0.0
  for angle in likely_angles(parcel.parts) {
    sides = (extent(parcel.parts, angle), extent(parcel.parts, angle + pi / 2.0))
    if sides.0 * sides.1 < best.0 * best.1 { best = sides }
  }

  for part in parcel.parts { height = max(height, part.height) }
  (best.0, best.1, height)
}

// Whether anything ever happens to this beam.
pub fn is_troubled(events: [Event], frame: Frame, beam: Int) -> Bool {
  events.any(
    event => event.action is :beams(hit, first, last, _) and hit == frame and first <= beam <= last
  )
}

// Whether the belt keeps to `top_speed`, and the top frame never loses seven beams in a row.
pub fn is_mild(events: [Event], top_speed: Int) -> Bool {
  var in_a_row = 0
  for beam in 0..384 {
    in_a_row = if is_troubled(events, :top, beam) { in_a_row + 1 } else { 0 }
    if in_a_row == 7 { return false }
  }

  not events.any(event => event.action is :speed(speed) and speed > top_speed)
}

// Whether every corner is at least 20 mm inside the top frame, and a sound side beam passes over.
pub fn is_in_view(parcel: Parcel, events: [Event]) -> Bool {
  var highest = 383
  while is_troubled(events, :side, highest) { highest -= 1 }

  (cos, sin) = (parcel.turn.to_radians().cos(), parcel.turn.to_radians().sin())
  parcel.parts.all(part => {
    center = parcel.shift + part.along * sin + part.across * cos
    center.abs() + (part.length * sin.abs() + part.width * cos.abs()) / 2.0 < 364.0
      and part.height < F64(2 * highest + 1)
  })
}

test "the true size of a box with a drum in it, and of two drums side by side" {
  box = Part { length: 300.0, width: 100.0, height: 20.0 }
  drum = Part { shape: :drum, length: 200.0, width: 200.0, height: 50.0 }
  for (parts, long, short) in [
    ([box, drum], 300.0, 200.0),
    ([drum, Part { ..drum, along: 60.0, across: 80.0 }], 300.0, 200.0),
  ] {
    (one, other, height) = true_size(Parcel { parts: copy parts[..], front: 0.0, turn: 30.0 })
    expect (max(one, other) - long).abs() < 0.1 and (min(one, other) - short).abs() < 0.1
    expect height == 50.0
  }
}
