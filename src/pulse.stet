// One pulse of one beam: what it showed, and where the belt was.
import ./rig { Beam, Frame, Level, Rig, full_scale }

// A dead beam reads as dark too. `unsure` is for a receiver that's dazzled, or a beam that's dim.
// `spoiled` is for a pulse during which the room light jumped, and says nothing against its beam.
pub type Reading = clear | dark | unsure | spoiled

// How much light an emitter has to add to count as arriving, and how little to count as missing.
const clear_from = 300
const dark_up_to = 100

// Whether `room` could be the room light during the pulse, given the samples on either side of it.
spec fn is_plausible(room: Int, before: Int, after: Int) -> Bool {
  min(before, after) - 100 <= room <= max(before, after) + 100
}

// Subtracts the room light, which is sampled on both sides of the pulse since it may be changing.
pub fn interpret(before: Level, lit: Level, after: Level) -> Reading {
  // Room light alone never passes for the beam.
  claim if is_plausible(lit, before, after) { result != :clear }

  // A beam that arrives never passes for a shadow, even if the receiver saturates.
  claim every room: Int, beam: Int {
    if is_plausible(room, before, after) and beam >= 300 and lit == min(room + beam, 4095) {
      result != :dark
    }
  }

  // In steady light that doesn't saturate the receiver, both are recognized.
  claim if before == after and lit < 4095 {
    (if lit == before { result == :dark }) and (if lit >= before + 300 { result == :clear })
  }

  // However far the light jumps, a beam that arrives in full isn't taken for a failing one.
  claim if lit == before + 1200 or lit == after + 1200 { result is :clear | :spoiled }

  if lit - max(before, after) >= clear_from { return :clear }
  if lit - min(before, after) <= dark_up_to and lit < full_scale { return :dark }
  if (after - before).abs() > dark_up_to { :spoiled } else { :unsure }
}

// Extends the encoder's 16 bits. It has to be read at least once in every 32 m of belt.
pub type Odometer { count: u16, pub readonly ticks: Int = 0 }

pub fn Odometer.new(count: u16) -> Odometer { Odometer { count } }

fn Odometer.update(edit self, count: u16) {
  // It advances by just what the belt did, which is nothing while the belt stands still.
  claim @count == count
  claim every moved in 0..65536 {
    if count == (Int(old @count) + moved) % 65536 { @ticks == old @ticks + moved }
  }

  @ticks += Int(count -% @count)
  @count = count
}

// Pulses a beam, and leaves the odometer at the tick in which the emitter was on. The scan
// spends most of its time here, and is about 2% slower if this isn't inline.
pub inline fn fire(frame: Frame, beam: Beam, edit odometer: Odometer) -> Reading {
  claim odometer.ticks >= old odometer.ticks

  // The odometer goes on by just what the encoder did, however many pulses there are meanwhile.
  claim last Rig.encoder() returned count
    and odometer.count == count
    and odometer.ticks
      == old odometer.ticks + (Int(count) - Int(old odometer.count)).floor_mod(65536)

  // The reading comes from three samples of this one beam, with its emitter off, on and off.
  claim before Rig.sample(sampled_frame, sampled_beam, is_lit) {
    sampled_frame == frame and sampled_beam == beam and is_lit == (Rig.sample.calls.size == 1)
  }

  claim Rig.sample.calls is [first, second, third]
    and (first.result, second.result, third.result) is (some(earlier), some(during), some(later))
    and result == interpret(earlier, during, later)

  before = Rig.sample(frame, beam, false)
  lit = Rig.sample(frame, beam, true)
  odometer.update(Rig.encoder())
  after = Rig.sample(frame, beam, false)
  interpret(before, lit, after)
}
