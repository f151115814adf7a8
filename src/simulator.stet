// A simulated rig, which plays a scene. Its time passes only as samples are taken.
import random
import ./rig { Beam, Frame, Level, Load, Rig, beam_count, full_scale, ticks_per_mm }
import ./scene { Action, Condition, Event, Scene, Solid, Speed }

const sample_micros = 3
const nanometers_per_mm = 1_000_000
const flicker_samples = 10_000 / sample_micros  // Lamps flicker at 100 Hz.
const first_count = 65_000                      // The encoder wraps around soon after power-on.
const run_out_mm = 100.0

// What an emitter adds to its receiver's level.
const full_strength = 1200
const dim_strength = 200

data Channel { strength: Int = full_strength, is_dazzled: Bool = false }

// A parcel's weight, which is spread evenly over the belt from `front` to `back`.
data Burden { front: F64, back: F64, grams: F64 }

pub type Simulator {
  solids: List<Solid>,    // in order of their fronts
  burdens: List<Burden>,  // likewise
  events: List<Event>,    // the next one last
  end: F64,
  passed: Size = 0,    // how many solids have left both frames
  unloaded: Size = 0,  // how many burdens have left the scale
  is_scale_working: Bool = true,
  channels: [[Channel; beam_count]; 2] = [[Channel {}; beam_count]; 2],
  nanometers: Int = 0,
  speed: Speed = 400,
  stopped_samples: Int = 0,
  room: Level = 500,
  flicker: Level = 100,
  samples: Size = 0,
  noise: random.Rng = random.new(1),
}

pub fn Simulator.new(played: Scene) -> Simulator {
  solids = played.parcels.flat_map(parcel => parcel.solids()).sorted_by(solid => solid.front)
  burdens = played.parcels
    .map(parcel => Burden { front: parcel.front, back: parcel.back(), grams: F64(parcel.grams) })
    .sorted_by(burden => burden.front)
  events = played.events.sorted_by(event => event.at).reversed()
  var last = 0.0
  for solid in solids { last = max(last, solid.back) }
  for event in events { last = max(last, event.at) }
  Simulator { solids, burdens, events, end: last + run_out_mm }
}

fn to_mm(ticks: Int) -> F64 { F64(ticks) / F64(ticks_per_mm) }

fn Simulator.travel(self) -> F64 { F64(@nanometers) * (1.0 / F64(nanometers_per_mm)) }

fn Channel.enter(edit self, condition: Condition) {
  match condition {
    :dead => @strength = 0
    :dim => @strength = min(@strength, dim_strength)
    :revived => @strength = full_strength
    :dazzled => @is_dazzled = true
    :shaded => @is_dazzled = false
  }
}

fn Simulator.apply(edit self, action: Action) {
  match action {
    :speed(speed) => @speed = speed
    :stop(duration) => @stopped_samples += duration.micros() / sample_micros
    :light(level, flicker) => (@room, @flicker) = (level, flicker)
    :beams(frame, first, last, condition) => for beam in first..=last {
      @channels[Int(frame)][beam].enter(condition)
    }
    :scale(is_working) => @is_scale_working = is_working
  }
}

fn Simulator.advance(edit self) {
  @samples += 1
  if @stopped_samples > 0 { @stopped_samples -= 1 } else { @nanometers += @speed * sample_micros }

  while @events.last() is some(event) and event.at <= @travel() {
    action = event.action
    _ = @events.pop()
    @apply(action)
  }
}

fn Simulator.is_blocked(edit self, frame: Frame, beam: Beam) -> Bool {
  exit = @travel() - to_mm(rig.offset(:side))
  while @passed < @solids.size and @solids[@passed].back < exit { @passed += 1 }

  x = @travel() - to_mm(rig.offset(frame))
  for solid in @solids[@passed..] {
    if solid.front > x { break }
    if solid.blocks(frame, x, to_mm(rig.position(beam))) { return true }
  }

  false
}

fn Simulator.grams_on_platform(edit self) -> F64 {
  (first, last) = (@travel() - to_mm(rig.platform_end), @travel() - to_mm(rig.platform_start))
  while @unloaded < @burdens.size and @burdens[@unloaded].back < first { @unloaded += 1 }

  var total = 0.0
  for Burden { front, back, grams } in @burdens[@unloaded..] {
    if front > last { break }

    // The share comes first, so that it's exactly 1 for a parcel that's wholly on the platform.
    share = max(min(back, last) - max(front, first), 0.0) / (back - front)
    total += share * grams
  }

  total
}

// A steady level, with a triangle wave on top of it, and noise of up to 16 either way.
fn Simulator.room_light(edit self) -> Int {
  wave = (2 * (@samples % flicker_samples) - flicker_samples).abs()
  @room + @flicker * wave / flicker_samples + Int(@noise.next() >> 59) - 16
}

pub Simulator is Rig {
  fn sample(edit self, frame: Frame, beam: Beam, is_lit: Bool) -> Level {
    @advance()
    channel = @channels[Int(frame)][beam]
    if channel.is_dazzled { return full_scale }

    arriving = if is_lit and not @is_blocked(frame, beam) { channel.strength } else { 0 }
    (@room_light() + arriving).clamp(0, full_scale)
  }

  fn encoder(self) -> u16 {
    u16.wrap(first_count + @nanometers * ticks_per_mm / nanometers_per_mm)
  }

  fn load(edit self) -> Load {
    if not @is_scale_working { return 0 }

    grams = @grams_on_platform().floor().to_int_clamped(0, rig.max_load)
    grams - grams % rig.load_step
  }

  fn expects_parcels(self) -> Bool { @travel() < @end }
}
