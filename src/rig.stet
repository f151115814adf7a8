// The hardware: two frames of beams around a belt, an encoder on its roller and a scale under it.

// The top frame's beams run down through a slot in the belt, and see the footprint. The side
// frame's run across the belt, and see the height.
pub type Frame = top | side

// Every distance in the scanner is in ticks of the encoder.
pub const ticks_per_mm = 2
pub const beam_count = 384
pub const beam_pitch = 2 * ticks_per_mm

// How far down the belt a frame stands.
pub table offset(frame: Frame) -> Int {
  :top  => 0
  :side => 60 * ticks_per_mm
}

pub type Beam = Int where 0 <= it < beam_count

// The distance from the belt's left edge in the top frame, or from its surface in the side frame.
pub fn position(beam: Beam) -> Int { beam * beam_pitch + beam_pitch / 2 }

// A receiver has a 12-bit converter.
pub const full_scale = 4095
pub type Level = Int where 0 <= it <= full_scale

// How far down the belt the scale's platform begins and ends.
pub const platform_start = 200 * ticks_per_mm
pub const platform_end = 1400 * ticks_per_mm

// The scale reads in grams. It rounds down to a step, and reads `max_load` for anything heavier.
pub const load_step = 10
pub const max_load = 30_000
pub type Load = Int where 0 <= it <= max_load

pub port Rig {
  // Reads one receiver, with its emitter on or off. This takes 3 microseconds.
  sample(frame: Frame, beam: Beam, is_lit: Bool) -> Level

  // The encoder's count at the latest sample. It wraps around, and the belt never runs backward.
  encoder() -> u16

  // All that's on the platform at the latest sample, or 0 if the scale is dead. This takes no time.
  load() -> Load

  // False once the last parcel of the day has left the frames.
  expects_parcels() -> Bool
}
